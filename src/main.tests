// These tests run the real main on a simulated machine.
import file_details
import sim
import system
import server/scenarios {
  CommandResult, check_all_or_nothing, check_concurrent, read_file, run_command, main_host,
  start_command, write_file,
}
import ./samples { flat_route, route }

// The files of a folder, each with its name and its text.
type Dike = List<(Text, Text)>

// Plays the scene on a machine that has these files in the folder "dike".
fn with_dike(files: Dike, scene: fn()) {
  scenarios.run(main, autostart: false, () => {
    for (name, contents) in files { write_file("dike/{name}", contents) }
    scene()
  })
}

fn text_of(name: Str) -> Text { read_file("dike/{name}") else panic("{name} is gone") }

fn edit_file(name: Str, from: Str, to: Str) {
  expect text_of(name).contains(from)
  write_file("dike/{name}", text_of(name).replace(from, to))
}

fn set_mode(path: Path, mode: Int) {
  main_host().edit_disk(disk => {
    with Fs, Disk, FileInfo, FileControl = edit disk {
      file_details.chmod(path, mode) catch e { panic("{e}") }
    }
  })
}

// Every kind of run has to print just these lines, and leave every file as it is.
fn expect_refusal(lines: [Text]) {
  before = all_files()
  for command in ["dike", "-n dike", "--dry-run dike", "--list dike"] {
    expect run_command(command) == CommandResult { exit_code: 2, stderr: "{lines.join("\n")}\n" }
    expect all_files() == before
  }
}

fn expect_mistake(mistake: Str) { expect_refusal([mistake, "levelbook: no book was changed"]) }

fn all_files() -> Map<Text, List<u8>> { main_host().edit_disk(disk => copy disk.files) }

const main_book = flat_route("main", ["A", "P", "B"])
const spur_book = route("spur", ["P|1.5", "Q|1.5|1.5|50|0.001||||sheep", "A||1.5|50"])

const main_and_spur: Dike = [
  ("marks.txt", "A | 0\nB | 0.002\n"),
  ("main.book", main_book),
  ("2026/spur.book", spur_book),
]

const updated_main_book = """
  route main
  point|back|fore|distance|design| corr mm | height | note                        |remark
  A|1.5||||         | 0.0000 |                             |
  P|1.5|1.5|50||    +1.0 | 0.0010 |                             |
  B||1.5|50||    +1.0 | 0.0020 | error -2.0 mm, limit 3.7 mm |

  """

const updated_spur_book = """
  route spur
  point|back|fore|distance|design| corr mm | height | note                        |remark
  P|1.5||||         | 0.0010 |                             |
  Q|1.5|1.5|50|0.001|    -0.5 | 0.0005 | LOW by 0.5 mm               |sheep
  A||1.5|50||    -0.5 | 0.0000 | error +1.0 mm, limit 3.7 mm |

  """

const report = """
  main.book:1: route main: error -2.0 mm, limit 3.7 mm; 3 heights filled in
  2026/spur.book:1: route spur: error +1.0 mm, limit 3.7 mm; 3 heights filled in
  2026/spur.book:4:   Q is 0.5 mm below design height
  2 routes, 0 out of tolerance, 0 not updated; 1 crest point below design height

  """

fn is_untouched() -> Bool {
  text_of("main.book") == main_book and text_of("2026/spur.book") == spur_book
}

fn is_updated() -> Bool {
  text_of("main.book") == updated_main_book and text_of("2026/spur.book") == updated_spur_book
}

const crest_marks = "A | 2.0000\nB | 2.5000\n"

const crest_book = """
  route crest
  point | back | fore | distance | design | corr mm | height | note | remark
  A | 1.500 |  |  |  |  |  |  |
  K1 |  | IS 0.110 |  | 3.400 |  |  |  |
  CR-1 | 1.200 | 0.100 | 100 |  |  |  |  |
  CR-2 | 1.000 | 1.250 | 50 | 3.400 |  |  |  |
  B |  | 1.848 | 100 |  |  |  |  |

  """

const crest_section: Dike = [("marks.txt", crest_marks), ("crest.book", crest_book)]

const example_files: [(Str, [u8])] = embed "../example/"
const example: Dike = example_files.map(((name, contents)) => ("{name}", contents.utf8_lossy()))

test "a run updates the books in a folder and below it, once" with scenarios {
  with_dike(main_and_spur, () => {
    expect run_command("dike")
      == CommandResult { stdout: "{report}updated 2026/spur.book\nupdated main.book\n" }
    expect text_of("2026/spur.book") == updated_spur_book
    expect text_of("marks.txt") == "A | 0\nB | 0.002\n"
    expect run_command("dike").stdout.ends_with("\nno book needed a change\n")
  })
}

test "a dry run reports the same, and changes nothing" with scenarios {
  with_dike(main_and_spur, () => {
    before = all_files()
    expect run_command("--dry-run dike")
      == CommandResult { stdout: "{report}would update 2026/spur.book\nwould update main.book\n" }
    expect all_files() == before
    expect run_command("dike").exit_code == 0 and all_files() != before
  })
}

test "a route outside tolerance is saved with its flag, and the exit code is 1" with scenarios {
  with_dike(main_and_spur, () => {
    write_file("dike/marks.txt", "A | 0\nB | 0.2\n")
    expect run_command("dike").exit_code == 1
    expect text_of("main.book").count("OUT OF TOLERANCE") == 3
    expect text_of("2026/spur.book").count("|        | NOT UPDATED |") == 3
  })
}

test "a mistake in one book changes none" with scenarios {
  with_dike(main_and_spur, () => {
    write_file("dike/NEW.BOOK", flat_route("new", ["A", "X"]))
    expect_mistake("NEW.BOOK:4: X is neither in marks.txt nor between the ends of any route")
  })
}

test "hidden files and other files aren't books" with scenarios {
  with_dike(main_and_spur, () => {
    write_file("dike/{each(".#main.book", "2026/.x.book", ".old/x.book", "main.book~")}", "junk")
    expect run_command("dike").exit_code == 0
  })
}

test "a book is found whatever its folder is called" with scenarios {
  with_dike(main_and_spur, () => {
    name = "{each("old.book", "a.b/c/d")}/twig.book"
    write_file("dike/{name}", flat_route("twig", ["Q", "A"]))
    expect run_command("dike").exit_code == 0
    expect text_of(name).contains("| 0.0005 |")
  })
}

const old_marks = "A | 1.0000\nB | 2.0000\n"
const lowered_marks = "A | 0.9700\nB | 1.9700\n"
const east_book = route("east", ["A|1.5", "C|1.5|1.0|50|1.49||||by the stile", "B||1.0|50"])

const east_section: Dike = [("marks.txt", old_marks), ("east/e.book", east_book)]

fn marks_in_subfolder(name: Str) -> Text {
  "levelbook: {name}: only FOLDER's own marks.txt counts; "
    + "merge the two, rename this one, or run the subfolder by itself"
}

test "marks in a subfolder stop the run, until the subfolder is run by itself" with scenarios {
  with_dike(east_section, () => {
    write_file("dike/east/marks.txt", lowered_marks)
    expect_refusal([marks_in_subfolder("east/marks.txt")])

    expected = """
      e.book:1: route east: error 0.0 mm, limit 3.7 mm; 3 heights filled in
      e.book:4:   C is 20.0 mm below design height
      1 route, 0 out of tolerance, 0 not updated; 1 crest point below design height
      updated e.book

      """
    expect run_command("dike/east") == CommandResult { stdout: expected }
  })
}

test "marks in a subfolder stop the run even if they agree, and have no books" with scenarios {
  with_dike(east_section, () => {
    write_file("dike/archive/2025/Marks.TXT", old_marks)
    expect_refusal([marks_in_subfolder("archive/2025/Marks.TXT")])
  })
}

test "the marks of every subfolder are named, even if the folder has none" with scenarios {
  with_dike(east_section, () => {
    write_file("dike/east/marks.txt", lowered_marks)
    write_file("dike/west/marks.txt", lowered_marks)
    write_file("dike/west/w.book", flat_route("west", ["A", "W", "B"]))
    if each(false, true) { scenarios.remove_file("dike/marks.txt") }
    expect_refusal([marks_in_subfolder("east/marks.txt"), marks_in_subfolder("west/marks.txt")])
  })
}

test "marks in a hidden folder or under another name are passed over" with scenarios {
  with_dike(east_section, () => {
    write_file("dike/.old/marks.txt", lowered_marks)
    write_file("dike/east/old-marks.txt", lowered_marks)
    expected = """
      east/e.book:1: route east: error 0.0 mm, limit 3.7 mm; 3 heights filled in
      1 route, 0 out of tolerance, 0 not updated; 0 crest points below design height
      updated east/e.book

      """
    expect run_command("dike") == CommandResult { stdout: expected }
  })
}

test "marks in other capitals beside the folder's own stop the run" with scenarios {
  with_dike(main_and_spur, () => {
    name = each("Marks.TXT", "MARKS.TXT", "marks.txT")
    write_file("dike/{name}", each(lowered_marks, "A | 0\nB | 0.002\n"))
    beside =
      "levelbook: {name}: only FOLDER's own marks.txt counts; merge the two, or rename this one"
    expect_refusal([beside])

    write_file("dike/west/marks.txt", lowered_marks)
    expect_refusal([beside, marks_in_subfolder("west/marks.txt")])
  })
}

test "a name that's only like the folder's own marks is passed over" with scenarios {
  with_dike(main_and_spur, () => {
    name = each("Old-Marks.TXT", "Marks.TXT.bak", ".Marks.TXT", "Marks.TXT/photo.jpg")
    write_file("dike/{name}", lowered_marks)
    expect run_command("dike").exit_code == 0 and is_updated()
  })
}

test "marks in other capitals aren't a second list if there's no first" with scenarios {
  with_dike(main_and_spur, () => {
    scenarios.remove_file("dike/marks.txt")
    write_file("dike/Marks.TXT", lowered_marks)
    expect_refusal(["levelbook: dike/marks.txt: no such file or folder"])
  })
}

table Subfolder | path: Str   | is_hidden: Bool {
  plain         | "east"      | false
  dotted        | "v1.2"      | false
  like_a_book   | "old.book"  | false
  like_marks    | "mArKs.TxT" | false
  hidden        | ".old"      | true
}

table FileName | path: Str       | is_marks: Bool {
  lower        | "marks.txt"     | true
  upper        | "MARKS.TXT"     | true
  mixed        | "Marks.txt"     | true
  prefixed     | "old-marks.txt" | false
  suffixed     | "marks.txt.bak" | false
  hidden       | ".marks.txt"    | false
}

data ExtraFile { below: List<Subfolder>, name: FileName } where 1 <= below.size <= 4
type ExtraFiles = List<ExtraFile> where it.size <= 5

test "a run is refused just when a visible subfolder has marks, and names them all" (
  files: ExtraFiles,
) with scenarios {
  with_dike(main_and_spur, () => {
    var others = Set<Text>()
    for file in files {
      name = "{file.below.map(subfolder => subfolder.path).join("/")}/{file.name.path}"
      write_file("dike/{name}", "A | 0.001\nB | 0.003\n")
      if file.name.is_marks and not file.below.any(subfolder => subfolder.is_hidden) {
        others.add(name)
      }
    }

    if others.is_empty() {
      expect run_command("dike").exit_code == 0 and is_updated()
    } else {
      expect_refusal(others.keys().sorted().map(name => marks_in_subfolder(name)))
    }
  })
}

test "a book or a folder that can't be read stops the run" with scenarios {
  with_dike(main_and_spur, () => {
    path: Path = each("dike/2026", "dike/2026/spur.book")
    set_mode(path, 0)
    expect run_command("dike")
      == CommandResult { exit_code: 2, stderr: "levelbook: {path.display()}: access is denied\n" }

    set_mode(path, 0o700)
    expect is_untouched()
  })
}

test "a folder that isn't a dike's is refused" with scenarios {
  with_dike(main_and_spur, () => {
    expect run_command("").exit_code == 2
    expect run_command("nowhere").exit_code == 2
    expect run_command("dike/2026") == CommandResult {
      exit_code: 2,
      stderr: "levelbook: dike/2026/marks.txt: no such file or folder\n",
    }

    write_file("bare/marks.txt", "")
    expect run_command("bare") == CommandResult {
      exit_code: 2,
      stderr: "levelbook: the folder has no field books (*.book)\n",
    }
  })
}

test "a reader that goes away doesn't stop the books from being saved" with scenarios {
  with_dike(main_and_spur, () => {
    process = start_command("dike")
    process.close_output()
    expect process.wait_for_exit(1m) == 141
    expect text_of("2026/spur.book") == updated_spur_book
    expect text_of("main.book") != main_book
  })
}

test "whatever fails, each book is whole, and another run finishes the work" with scenarios {
  with_dike(main_and_spur, () => {
    outcome = simulate(() => run_command("dike"))
    expect text_of("main.book") == main_book or text_of("main.book") == updated_main_book
    expect text_of("2026/spur.book") == spur_book or text_of("2026/spur.book") == updated_spur_book
    if outcome.exit_code == 0 { expect is_updated() }
    if outcome.exit_code == 2 { expect is_untouched() }
    for (name, was) in [("main.book", main_book), ("2026/spur.book", spur_book)] {
      if text_of(name) == was { expect not outcome.stdout.contains("updated {name}\n") }
    }

    expect run_command("dike").exit_code == 0
    expect is_updated()
  })
}

test "one book's update is all or nothing, even if the power fails twice" with scenarios {
  with_dike(main_and_spur, () => {
    write_file("dike/main.book", updated_main_book)
    check_all_or_nothing("dike")
  })
}

test "two runs at once act as if one came after the other" with scenarios {
  with_dike(
    main_and_spur,
    () => check_concurrent(each("dike", "-n dike"), each("dike", "-n dike", "--list dike")),
  )
}

// What becomes of a remark that an editor saves during a run.
type Race = read_by_run | stops_run | lost | saved_after_run

// Editors take no lock, so there's a gap between the library's last comparison of the file and its
// rename, which is five file operations. The owner has accepted that, as NOTES.md says.
test "an edit during a run is kept, unless it comes just as the book is replaced" with scenarios {
  remark = "# Gate locked.\n"
  var races = List<Race>()
  for operation in 1..=60 {
    with_dike(main_and_spur, () => {
      write_file("dike/2026/spur.book", updated_spur_book)
      (run, edited) = sim.pause_at_file_operation(
        operation,
        1m,
        () => run_command("dike"),
        _ => write_file("dike/main.book", main_book + remark),
      )
      if operation == 60 { expect edited is none }  // So no operation was left out.
      if edited is none { return }

      book = text_of("main.book")
      races.push(match run.exit_code {
        0 if book == updated_main_book + remark => :read_by_run
        3 if book == main_book + remark => :stops_run
        0 if book == updated_main_book => :lost
        0 if book == main_book + remark => :saved_after_run
        else => panic("exit code {run.exit_code}, with {book}")
      })
    })
  }

  expect races.count(race => race is :lost) <= 5
  races.dedup()
  expect races == [:read_by_run, :stops_run, :lost, :saved_after_run]
}

const sighted_crest = """
  route crest
  point | back | fore | distance | design | corr mm | height | note | remark
  A | 1.500 | | | | | | |
  K1 | | IS 0.110 | | 3.400 | | | | sheep track
  K2 | | IS 0.095 | | 3.400 | | | |
  TP | 1.200 | 0.100 | 100 | | | | |
  K3 | | IS 1.203 | | 3.395 | | | |
  B | | 2.098 | 150 | | | | |

  """

const sighted_ramp = """
  route ramp
  point | back | fore | distance | design | corr mm | height | note | remark
  TP | 1.000 | | | | | | |
  K2 | | IS 1.000 | | 3.400 | | | |
  C | | IS 2.400 | | | | | |
  K1 | 1.300 | 1.400 | 20 | | | | |
  TP | | 0.901 | 20 | | | | |

  """

const sighted_steps = """
  route steps
  point | back | fore | distance | design | corr mm | height | note | remark
  K1 | 1.000 | | | | | | |
  S | | IS -0.500 | | 4.500 | | | |
  K1 | | 1.000 | 10 | | | | |

  """

const sighted_section: Dike = [
  ("marks.txt", "A | 2.0000\nB | 2.5000\nC | 1.9980\n"),
  ("crest.book", sighted_crest),
  ("ramp.book", sighted_ramp),
]

test "sights and checks follow revisions, until their route is held" with scenarios {
  with_dike(sighted_section, () => {
    filled = """
      crest.book:1: route crest: error +2.0 mm, limit 6.0 mm; 6 heights filled in
      crest.book:4:   K1 is 10.8 mm below design height
      ramp.book:1: route ramp: error -1.0 mm, limit 2.4 mm; 5 heights filled in
      ramp.book:4:   K2 is 0.3 mm below design height
      ramp.book:5:   C reads +1.7 mm from its official height
      2 routes, 0 out of tolerance, 0 not updated; 2 crest points below design height
      updated crest.book
      updated ramp.book

      """
    expect run_command("dike") == CommandResult { stdout: filled }
    expect text_of("crest.book").contains("|         | 3.3892 | LOW by 10.8 mm ")
    expect text_of("ramp.book").contains("|         | 1.9997 | check +1.7 mm ")

    write_file("dike/marks.txt", "A | 2.0000\nB | 2.4960\nC | 1.9980\n")
    revised = """
      crest.book:1: route crest: error +6.0 mm, limit 6.0 mm; 5 heights changed, by up to -4.0 mm
      crest.book:4:   K1 is 12.4 mm below design height
      crest.book:7:   K3 is 4.0 mm below design height
      ramp.book:1: route ramp: error -1.0 mm, limit 2.4 mm; 5 heights changed, by up to -1.6 mm
      ramp.book:4:   K2 is 1.9 mm below design height
      ramp.book:5:   C reads +0.1 mm from its official height
      2 routes, 0 out of tolerance, 0 not updated; 3 crest points below design height
      updated crest.book
      updated ramp.book

      """
    expect run_command("dike") == CommandResult { stdout: revised }

    write_file("dike/marks.txt", "A | 2.0000\nB | 2.4800\nC | 1.9900\n")
    held = """
      crest.book:1: route crest: OUT OF TOLERANCE; error +22.0 mm, limit 6.0 mm; 5 heights changed, by up to -16.0 mm
      crest.book:4:   K1 is 18.8 mm below design height (OUT OF TOLERANCE)
      crest.book:5:   K2 is 3.8 mm below design height (OUT OF TOLERANCE)
      crest.book:7:   K3 is 20.0 mm below design height (OUT OF TOLERANCE)
      ramp.book:1: route ramp: NOT UPDATED; it gets no height from crest
      ramp.book:4:   K2 is 1.9 mm below design height (NOT UPDATED)
      ramp.book:5:   C reads +8.1 mm from its official height (NOT UPDATED)
      2 routes, 1 out of tolerance, 1 not updated; 4 crest points below design height
      updated crest.book
      updated ramp.book

      """
    expect run_command("dike") == CommandResult { exit_code: 1, stdout: held }
    expect text_of("ramp.book").contains("| 1.9981 | NOT UPDATED; check +8.1 mm ")
  })
}

test "a survey starts on the turning point, and not the sight, of the same name" with scenarios {
  with_dike(sighted_section, () => {
    write_file("dike/steps.book", sighted_steps)
    expected = """
      crest.book:1: route crest: error +2.0 mm, limit 6.0 mm; 6 heights filled in
      crest.book:4:   K1 is 10.8 mm below design height
      ramp.book:1: route ramp: error -1.0 mm, limit 2.4 mm; 5 heights filled in
      ramp.book:4:   K2 is 0.3 mm below design height
      ramp.book:5:   C reads +1.7 mm from its official height
      steps.book:1: route steps: error 0.0 mm, limit 1.2 mm; 3 heights filled in
      steps.book:4:   S is 0.3 mm below design height
      3 routes, 0 out of tolerance, 0 not updated; 3 crest points below design height
      would update crest.book
      would update ramp.book
      would update steps.book

      """
    expect run_command("-n dike") == CommandResult { stdout: expected }

    scenarios.remove_file("dike/ramp.book")
    refusal = "K1 is an intermediate sight, at crest.book:4, so no route can start or end on it"
    expect_mistake("steps.book:3: {refusal}\nsteps.book:5: {refusal}")
  })
}

test "a row that's half a sight and half a turning point stops the run" with scenarios {
  with_dike(sighted_section, () => {
    write_file("dike/crest.book", sighted_crest.replace("IS 0.095 | |", "IS 0.095 | 25 |"))
    expect_mistake("crest.book:5: an intermediate sight has no back reading, no distance and no @")

    write_file("dike/crest.book", sighted_crest.replace("IS 1.203 | |", "1.203 | 25 |"))
    expect_mistake("crest.book:7: the back reading is missing")
  })
}

const access_book = route("ramp", ["CR-2|0.400", "R 1|0.900|1.900|40", "A||0.7494|60"])

test "the list follows today's marks, changes no book, and serves the next section" with scenarios {
  with_dike(crest_section, () => {
    write_file("dike/access.book", access_book)
    command = each("--list dike", "--list --dry-run dike")
    first = """
      R 1 | 1.8490 | access.book:4
      CR-1 | 3.3992 | crest.book:5
      CR-2 | 3.3488 | crest.book:6

      """
    expect run_command(command) == CommandResult { stdout: first }
    expect text_of("crest.book") == crest_book
    expect text_of("access.book") == access_book

    filled = """
      crest.book:1: route crest: error +2.0 mm, limit 6.0 mm; 5 heights filled in
      crest.book:4:   K1 is 10.8 mm below design height
      crest.book:6:   CR-2 is 51.2 mm below design height
      access.book:1: route ramp: error -0.6 mm, limit 3.7 mm; 3 heights filled in
      2 routes, 0 out of tolerance, 0 not updated; 2 crest points below design height
      updated access.book
      updated crest.book

      """
    expect run_command("dike") == CommandResult { stdout: filled }

    write_file("dike/marks.txt", "A | 2.0000\nB | 2.4970\n")
    revised = """
      R 1 | 1.8480 | access.book:4
      CR-1 | 3.3980 | crest.book:5
      CR-2 | 3.3470 | crest.book:6

      """
    expect run_command(command) == CommandResult { stdout: revised }
    expect text_of("crest.book").contains("| 3.3992 |")

    write_file("next/marks.txt", revised)
    write_file("next/east.book", route("east", ["CR-1|1.000", "CR-2||1.050|50"]))
    next = """
      east.book:1: route east: error +1.0 mm, limit 2.6 mm; 2 heights filled in
      1 route, 0 out of tolerance, 0 not updated; 0 crest points below design height
      would update east.book

      """
    expect run_command("-n next") == CommandResult { stdout: next }
  })
}

test "the list goes by book and line, and leaves out a name that's shared" with scenarios {
  out = route("out", [
    "A|1.500", "TP|1.200|0.100|100", "CR-9||IS 1.300", "CR-9|1.000|1.250|50", "B||1.850|100",
  ])
  back = route("back", ["B|1.000", "TP|1.000|1.200|80", "CR-10|1.000|1.200|80", "A||1.100|80"])
  ditch =
    route("ditch", ["TP @ out|0.100", "D-1|0.500|3.750|30", "D-2|2.900|0.250|30", "A||0.900|30"])
  files: Dike = [
    ("marks.txt", crest_marks),
    ("crest.book", "{out}\n{back}"),
    ("Polder/ditch.book", ditch),
  ]
  with_dike(files, () => {
    expected = """
      D-1 | -0.2500 | Polder/ditch.book:4
      D-2 | 0.0000 | Polder/ditch.book:5
      CR-9 | 3.3500 | crest.book:6
      CR-10 | 2.1000 | crest.book:13

      """
    expect run_command("--list --dry-run dike") == CommandResult { stdout: expected }
  })
}

test "with no point to list, nothing is printed" with scenarios {
  tie = route("tie", ["A|1.500", "K1||IS 0.110||3.400", "B||1.001|100"])
  with_dike([("marks.txt", crest_marks), ("tie.book", tie)], () => {
    expect run_command("--list dike") == CommandResult {}
  })
}

test "a list is refused just as a dry run is" with scenarios {
  with_dike(crest_section, () => {
    (name, contents, complaint): (Text, Text, Text) = each(
      ("access.book", access_book.replace("CR-2", "CR-7"), "CR-7"),
      ("access.book", access_book.replace("|40", "|4,0"), "access.book:4"),
      ("crest.book", "", "no field books"),
      ("marks.txt", "A", "marks.txt:1"),
      ("east/marks.txt", old_marks, "east/marks.txt"),
    )
    write_file("dike/{name}", contents)
    if contents.is_empty() { scenarios.remove_file("dike/{name}") }
    refusal = run_command("--list dike")
    expect refusal.exit_code == 2 and refusal.stdout == "" and refusal.stderr.contains(complaint)
    expect refusal == run_command("--dry-run dike")
  })
}

test "a list says that it leaves out flagged routes, and the exit code is 1" with scenarios {
  with_dike(main_and_spur, () => {
    write_file("dike/marks.txt", "A | 0\nB | 0.2\n")
    write_file("dike/loop.book", flat_route("loop", ["B", "R", "B"]))
    expect run_command("--list dike") == CommandResult {
      exit_code: 1,
      stdout: "R | 0.2000 | loop.book:4\n",
      stderr: "levelbook: routes that are OUT OF TOLERANCE or NOT UPDATED aren't listed; "
        + "--dry-run names them\n",
    }

    expect is_untouched()
  })
}

test "a book's name can't break a line of the list" with scenarios {
  files: Dike = [
    ("marks.txt", crest_marks),
    ("a|\nX | 9\r.book", flat_route("loop", ["A", "P", "A"])),
  ]
  with_dike(files, () => {
    expect run_command("--list dike")
      == CommandResult { stdout: "P | 2.0000 | a|\u{fffd}X | 9\u{fffd}.book:4\n" }
  })
}

// Few enough that names are often shared, and each is awkward at the start of a line or a cell.
const name_pieces: List<Text> = ["P", "é", " ", "\u{1680}", "\u{2061}", "\u{fffd}", "#", "-1"]

type Pieces = List<u8> where 1 <= it.size <= 3
type Names = List<Pieces> where it.size <= 6

fn point_name(pieces: Pieces) -> Text {
  name = pieces.map(piece => name_pieces[Int(piece) % name_pieces.size]).join("").trim()
  if name.is_empty() or name.starts_with("#") { "P{name}" } else { name }
}

test "whatever its points are called, the list is the next folder's marks" (drawn: Names)
    with scenarios {
  names = drawn.map(pieces => point_name(pieces))
  files: Dike = [
    ("marks.txt", crest_marks),
    ("loop.book", flat_route("loop", ["B"] + names + ["B"])),
  ]
  with_dike(files, () => {
    listed = run_command("--list dike")
    expect listed.exit_code == 0

    own = names.filter(name => names.count(other => other == name) == 1)
    expect listed.stdout.count("\n") == own.size
    write_file("next/marks.txt", listed.stdout)
    routes = List.filled_by(own.size, at => flat_route("r{at}", [own[at], own[at]]))
    write_file("next/next.book", routes.join(""))
    expect run_command("next").exit_code == 0
    expect read_file("next/next.book")?.count("| 2.5000 |") == 2 * own.size
  })
}

test "whatever fails, a list changes no book, and is whole if the exit code is 0" with scenarios {
  with_dike(main_and_spur, () => {
    outcome = simulate(() => run_command("--list dike"))
    expect is_untouched()
    if outcome.exit_code == 0 {
      expect outcome.stdout == "Q | 0.0005 | 2026/spur.book:4\nP | 0.0010 | main.book:4\n"
    }
  })
}

test "the example is up to date, and its revision goes as README.md says" with scenarios {
  with_dike(example, () => {
    expect run_command("dike").stdout.ends_with("\nno book needed a change\n")
    listed = """
      CR-1 | 3.4568 | north.book:5
      CR-2 | 3.3682 | north.book:8
      R-1 | 3.4025 | ramp.book:5
      TP | 2.7507 | ramp.book:7

      """
    expect run_command("--list dike") == CommandResult { stdout: listed }

    edit_file("marks.txt", "2.6452", "2.6412")
    expected = """
      north.book:2: route crest: error +5.0 mm, limit 6.0 mm; 5 heights changed, by up to -4.0 mm
      north.book:6:   K-1 is 5.0 mm below design height
      north.book:8:   CR-2 is 35.0 mm below design height
      ramp.book:2: route ramp: error -1.0 mm, limit 4.4 mm; 5 heights changed, by up to -3.2 mm
      ramp.book:5:   R-1 is 0.7 mm below design height
      ramp.book:8:   BM-101 reads -2.0 mm from its official height
      2 routes, 0 out of tolerance, 0 not updated; 3 crest points below design height
      updated north.book
      updated ramp.book

      """
    expect run_command("dike") == CommandResult { stdout: expected }
  })
}

fn unseen(code: Str) -> Text {
  "a name can't contain {code}, which is hard to see; type the name again"
}

test "a second height for a mark can't hide behind a byte-order mark" with scenarios {
  with_dike(example, () => {
    write_file("dike/marks.txt", text_of("marks.txt") + "\u{feff}BM-102 | 2.6412\n")
    expect_mistake("marks.txt:4: {unseen("U+FEFF")}")
  })

  with_dike(crest_section, () => {
    write_file("dike/marks.txt", "A | 2.0000\nB | 2.5000\n\u{feff}B | 2.4960\n")
    expect_mistake("marks.txt:3: {unseen("U+FEFF")}")
  })
}

test "a no-break space can't take away a check" with scenarios {
  with_dike(example, () => {
    edit_file("ramp.book", "BM-101", "BM-101\u{a0}")
    expect_mistake("ramp.book:8: {unseen("U+00A0")}")
  })

  with_dike(crest_section, () => {
    edit_file("crest.book", "B |", "A\u{a0} |  | IS 2.349 |  |  |  |  |  |\nB |")
    expect_mistake("crest.book:7: {unseen("U+00A0")}")
  })
}

test "a file may start with a byte-order mark, and a remark may hold anything" with scenarios {
  with_dike(crest_section, () => {
    write_file("dike/marks.txt", "\u{feff}A | 2.0000 | bolt\u{a0}7\nB | 2.5000\n")
    edit_file("crest.book", "route", "\u{feff}# Levelled at 9\u{a0}am\nroute")
    edit_file("crest.book", "CR-1", "Brücke 1")
    edit_file("crest.book", "|\nCR-2", "| 2\u{202f}m from the\u{200b} rail\nCR-2")
    expect run_command("--list dike") == CommandResult {
      stdout: "Brücke 1 | 3.3992 | crest.book:6\nCR-2 | 3.3488 | crest.book:7\n",
    }
  })
}

fn still_needs(name: Str, advice: Str, cause: Str) -> Text {
  "levelbook: {name} still needs its change; {advice} (dike/{name}: {cause})\n"
}

fn still_denied(name: Str) -> Text {
  still_needs(name, "make it writable, as well as its folder, and run again", "access is denied")
}

test "a read-only book doesn't hold up the others" with scenarios {
  with_dike(example, () => {
    old_book = flat_route("old", ["BM-102", "X", "BM-102"])
    write_file("dike/2019.book", old_book)
    set_mode("dike/2019.book", 0o444)
    edit_file("marks.txt", "2.6452", "2.6412")
    planned = run_command("-n dike")
    expect planned.exit_code == 0 and planned.stdout.contains("would update 2019.book\n")

    (whole_report, _) = planned.stdout.cut_text("would update")
    expect run_command("dike") == CommandResult {
      exit_code: 3,
      stdout: "{whole_report}updated north.book\nupdated ramp.book\n",
      stderr: still_denied("2019.book"),
    }

    expect text_of("2019.book") == old_book
    expect text_of("north.book").contains("| 2.6412 |")
    expect text_of("ramp.book").contains("| 3.3650 |")
  })
}

test "a book that isn't saved is named, with exit code 3, even if the reader went away"
    with scenarios {
  with_dike(main_and_spur, () => {
    set_mode("dike/2026/spur.book", 0o444)
    before = scenarios.checkpoint()
    process = start_command("dike")
    process.close_output()
    expect process.wait_for_exit(1m) == 3
    expect before.was_logged("2026/spur.book still needs its change")
    expect text_of("main.book") == updated_main_book
  })
}

test "on a full disk, the report is printed, and each book is named" with scenarios {
  with_dike(main_and_spur, () => {
    main_host().edit_disk(disk => { disk.free_bytes = 0 })
    expect run_command("dike") == CommandResult {
      exit_code: 3,
      stdout: report,
      stderr: ["2026/spur.book", "main.book"]
        .map(name => still_needs(name, "run again to finish", "the disk is full"))
        .join(""),
    }

    expect is_untouched()
  })
}

type Obstacle = nothing | read_only | read_only_folder | busy
data DrawnBook { obstacle: Obstacle, is_up_to_date: Bool }
type DrawnBooks = List<DrawnBook> where 1 <= it.size <= 4

fn open_to_write(path: Path) -> system.OpenFile {
  main_host().edit_disk(disk => {
    with Fs, Disk, FileInfo, FileControl = edit disk {
      :ok(file) = Disk.open(:path(path), :write, :default) else panic("the book can't be opened")
      file
    }
  })
}

test "each book that can be saved gets what it would in a run where all can" (
  books: DrawnBooks,
  is_flagged: Bool,
) with scenarios {
  with_dike([], () => {
    // Each book takes a height from the one before it. The folder "free" has no obstacles.
    names = List.filled_by(books.size, at => "s{at}/b.book")
    official = "A | 0\nP0 | {if is_flagged { "0.2" } else { "0.002" }}\n"
    for top in ["dike", "free"] { write_file("{top}/marks.txt", official) }
    for at, name in names {
      write_file("free/{name}", flat_route("r{at}", ["P{at}", "P{at + 1}", "A"]))
    }

    new = names.map(name => read_file("free/{name}"))
    expect run_command("free").exit_code == if is_flagged { 1 } else { 0 }
    filled = names.map(name => read_file("free/{name}"))

    var open_files = List<system.OpenFile>()
    var expected = List<Text?>()
    var updates = ""
    var complaints = ""
    for at, book in books {
      before = if book.is_up_to_date { filled[at] } else { new[at] }
      write_file("dike/{names[at]}", before else panic("the book was written"))
      match book.obstacle {
        :nothing => {}
        :read_only => set_mode("dike/s{at}/b.book", 0o444)
        :read_only_folder => set_mode("dike/s{at}", 0o555)
        :busy => open_files.push(open_to_write("dike/s{at}/b.book"))
      }

      expected.push(if book.obstacle is :nothing { filled[at] } else { before })
      if book.is_up_to_date { continue }
      match book.obstacle {
        :nothing => updates.add("updated {names[at]}\n")
        :read_only | :read_only_folder => complaints.add(still_denied(names[at]))
        :busy => complaints.add(
          still_needs(names[at], "close the program that has it open, and run again", "it's busy")
        )
      }
    }

    planned = run_command("-n dike")
    expect planned.exit_code == if is_flagged { 1 } else { 0 }
    expect run_command("--list dike") == run_command("--list free")
    expect run_command("dike") == CommandResult {
      exit_code: if complaints.is_empty() { planned.exit_code } else { 3 },
      stdout: planned.stdout.cut_text("would update").0 + updates,
      stderr: complaints,
    }

    expect names.map(name => read_file("dike/{name}")) == expected
    open_files.clear()
  })
}

const stray =
  "expected \"route NAME\", \"route NAME tolerance MM\", a row, " + "or a remark that starts with #"

test "a stray line is named, and not the correct line before it" with scenarios {
  with_dike(example, () => {
    (name, from, to, line) = each(
      ("ramp.book", "# The staff", "The staff", 6),
      ("north.book", "\nK-2", "\nWindy here.\nK-2", 7),
      ("north.book", "\nBM-101", "\n--------\nBM-101", 4),
      ("north.book", "\npoint", "\nObserver: Jan\npoint", 3),
    )
    edit_file(name, from, to)
    expect_mistake("{name}:{line}: {stray}")
  })

  with_dike(crest_section, () => {
    (next, text, line) =
      each(("CR-2", "The staff was wiped here.", 6), ("point", "Observer: Jan", 2))
    edit_file("crest.book", next, "{text}\n{next}")
    expect_mistake("crest.book:{line}: {stray}")
  })
}

fn misread(what: Str, cell: Str) -> Text {
  "the {what} \"{cell}\" isn't a number of meters such as 1.523, with up to 4 decimals, "
    + "within 100 km of 0"
}

test "of two mistakes in a book, the earlier is named" with scenarios {
  with_dike(example, () => {
    edit_file("north.book", "0.812", "0,812")
    edit_file("north.book", "0.830", "0,830")
    expect_mistake("north.book:5: {misread("back reading", "0,812")}")
  })

  with_dike(crest_section, () => {
    edit_file("crest.book", "1.200", "1,200")
    edit_file("crest.book", "1.848 | 100 |  |  |  |  |", "1.848 | 100")
    expect_mistake("crest.book:5: {misread("back reading", "1,200")}")
  })
}

test "of two mistakes in the marks, the earlier is named" with scenarios {
  with_dike(crest_section, () => {
    height = each("1,5", "2,0000")
    write_file("dike/marks.txt", "A | {height}\n#3 | 2.0\nB | 2.5000\n")
    expect_mistake("marks.txt:1: {misread("height", height)}")
  })
}

test "a folder's name may end in /." with scenarios {
  with_dike(crest_section, () => {
    expected = """
      crest.book:1: route crest: error +2.0 mm, limit 6.0 mm; 5 heights filled in
      crest.book:4:   K1 is 10.8 mm below design height
      crest.book:6:   CR-2 is 51.2 mm below design height
      1 route, 0 out of tolerance, 0 not updated; 2 crest points below design height
      updated crest.book

      """
    expect run_command("dike/.") == CommandResult { stdout: expected }
  })
}
