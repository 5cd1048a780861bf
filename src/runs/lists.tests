// Runs with --list.
import server/scenarios { CommandResult, read_file, run_command, write_file }
import /src/main {
  Dike, crest_book, crest_marks, crest_section, is_untouched, main_and_spur, text_of, with_dike,
}
import /src/samples { flat_route, route }

const access_book = route("ramp", ["CR-2|0.400", "R 1|0.900|1.900|40", "A||0.7494|60"])

test "the list follows today's marks, changes no book, and serves the next section" with scenarios {
  with_dike(crest_section, () => {
    write_file("dike/access.book", access_book)
    command = each("--list dike", "--list --dry-run dike")
    first = """
      R 1 | 1.8490 | access.book:4
      CR-1 | 3.3992 | crest.book:5
      CR-2 | 3.3488 | crest.book:6

      """
    expect run_command(command) == CommandResult { stdout: first }
    expect text_of("crest.book") == crest_book
    expect text_of("access.book") == access_book

    filled = """
      crest.book:1: route crest: error +2.0 mm, limit 6.0 mm; 5 heights filled in
      crest.book:4:   K1 is 10.8 mm below design height
      crest.book:6:   CR-2 is 51.2 mm below design height
      access.book:1: route ramp: error -0.6 mm, limit 3.7 mm; 3 heights filled in
      2 routes, 0 out of tolerance, 0 not updated; 2 crest points below design height
      updated access.book
      updated crest.book

      """
    expect run_command("dike") == CommandResult { stdout: filled }

    write_file("dike/marks.txt", "A | 2.0000\nB | 2.4970\n")
    revised = """
      R 1 | 1.8480 | access.book:4
      CR-1 | 3.3980 | crest.book:5
      CR-2 | 3.3470 | crest.book:6

      """
    expect run_command(command) == CommandResult { stdout: revised }
    expect text_of("crest.book").contains("| 3.3992 |")

    write_file("next/marks.txt", revised)
    write_file("next/east.book", route("east", ["CR-1|1.000", "CR-2||1.050|50"]))
    next = """
      east.book:1: route east: error +1.0 mm, limit 2.6 mm; 2 heights filled in
      1 route, 0 out of tolerance, 0 not updated; 0 crest points below design height
      would update east.book

      """
    expect run_command("-n next") == CommandResult { stdout: next }
  })
}

test "the list goes by book and line, and leaves out a name that's shared" with scenarios {
  out = route("out", [
    "A|1.500", "TP|1.200|0.100|100", "CR-9||IS 1.300", "CR-9|1.000|1.250|50", "B||1.850|100",
  ])
  back = route("back", ["B|1.000", "TP|1.000|1.200|80", "CR-10|1.000|1.200|80", "A||1.100|80"])
  ditch =
    route("ditch", ["TP @ out|0.100", "D-1|0.500|3.750|30", "D-2|2.900|0.250|30", "A||0.900|30"])
  files: Dike = [
    ("marks.txt", crest_marks),
    ("crest.book", "{out}\n{back}"),
    ("Polder/ditch.book", ditch),
  ]
  with_dike(files, () => {
    expected = """
      D-1 | -0.2500 | Polder/ditch.book:4
      D-2 | 0.0000 | Polder/ditch.book:5
      CR-9 | 3.3500 | crest.book:6
      CR-10 | 2.1000 | crest.book:13

      """
    expect run_command("--list --dry-run dike") == CommandResult { stdout: expected }
  })
}

test "a tie in the total of the corrections goes to the even tenth" with scenarios {
  flat = flat_route("flat", ["A", "P1", "P2", "P3", "B"])
  with_dike([("marks.txt", "A | 2.0000\nB | 2.0006\n"), ("flat.book", flat)], () => {
    expected = """
      P1 | 2.0002 | flat.book:4
      P2 | 2.0003 | flat.book:5
      P3 | 2.0004 | flat.book:6

      """
    expect run_command("--list dike") == CommandResult { stdout: expected }
  })
}

test "with no point to list, nothing is printed" with scenarios {
  tie = route("tie", ["A|1.500", "K1||IS 0.110||3.400", "B||1.001|100"])
  with_dike([("marks.txt", crest_marks), ("tie.book", tie)], () => {
    expect run_command("--list dike") == CommandResult {}
  })
}

test "a list is refused just as a dry run is" with scenarios {
  with_dike(crest_section, () => {
    (name, contents, complaint): (Text, Text, Text) = each(
      ("access.book", access_book.replace("CR-2", "CR-7"), "CR-7"),
      ("access.book", access_book.replace("|40", "|4,0"), "access.book:4"),
      ("crest.book", "", "no field books"),
      ("marks.txt", "A", "marks.txt:1"),
      ("east/marks.txt", crest_marks, "east/marks.txt"),
    )
    write_file("dike/{name}", contents)
    if contents.is_empty() { scenarios.remove_file("dike/{name}") }
    refusal = run_command("--list dike")
    expect refusal.exit_code == 2 and refusal.stdout == "" and refusal.stderr.contains(complaint)
    expect refusal == run_command("--dry-run dike")
  })
}

test "a list says that it leaves out flagged routes, and the exit code is 1" with scenarios {
  with_dike(main_and_spur, () => {
    write_file("dike/marks.txt", "A | 0\nB | 0.2\n")
    write_file("dike/loop.book", flat_route("loop", ["B", "R", "B"]))
    expect run_command("--list dike") == CommandResult {
      exit_code: 1,
      stdout: "R | 0.2000 | loop.book:4\n",
      stderr: "levelbook: routes that are OUT OF TOLERANCE or NOT UPDATED aren't listed; "
        + "--dry-run names them\n",
    }

    expect is_untouched()
  })
}

test "a book's name can't break a line of the list" with scenarios {
  files: Dike = [
    ("marks.txt", crest_marks),
    ("a|\nX | 9\r.book", flat_route("loop", ["A", "P", "A"])),
  ]
  with_dike(files, () => {
    expect run_command("--list dike")
      == CommandResult { stdout: "P | 2.0000 | a|\u{fffd}X | 9\u{fffd}.book:4\n" }
  })
}

// Few enough that names are often shared, and each is awkward at the start of a line or a cell.
const name_pieces: List<Text> = ["P", "é", " ", "\u{1680}", "\u{2061}", "\u{fffd}", "#", "-1"]

type Pieces = List<u8> where 1 <= it.size <= 3
type Names = List<Pieces> where it.size <= 6

fn point_name(pieces: Pieces) -> Text {
  name = pieces.map(piece => name_pieces[Int(piece) % name_pieces.size]).join("").trim()
  if name.is_empty() or name.starts_with("#") { "P{name}" } else { name }
}

test "whatever its points are called, the list is the next folder's marks" (drawn: Names)
    with scenarios {
  names = drawn.map(pieces => point_name(pieces))
  files: Dike = [
    ("marks.txt", crest_marks),
    ("loop.book", flat_route("loop", ["B"] + names + ["B"])),
  ]
  with_dike(files, () => {
    listed = run_command("--list dike")
    expect listed.exit_code == 0

    own = names.filter(name => names.count(other => other == name) == 1)
    expect listed.stdout.count("\n") == own.size
    write_file("next/marks.txt", listed.stdout)
    routes = List.filled_by(own.size, at => flat_route("r{at}", [own[at], own[at]]))
    write_file("next/next.book", routes.join(""))
    expect run_command("next").exit_code == 0
    expect read_file("next/next.book")?.count("| 2.5000 |") == 2 * own.size
  })
}

test "whatever fails, a list changes no book, and is whole if the exit code is 0" with scenarios {
  with_dike(main_and_spur, () => {
    outcome = simulate(() => run_command("--list dike"))
    expect is_untouched()
    if outcome.exit_code == 0 {
      expect outcome.stdout == "Q | 0.0005 | 2026/spur.book:4\nP | 0.0010 | main.book:4\n"
    }
  })
}
