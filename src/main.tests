// These tests run the real main on a simulated machine. So do those in runs/, which have a file for
// each subject, and share the helpers and the dikes that are here.
import file_details
import server/scenarios { CommandResult, main_host, read_file, run_command, write_file }
import ./samples { flat_route, route }

// The files of a folder, each with its name and its text.
pub type Dike = List<(Text, Text)>

// Plays the scene on a machine that has these files in the folder "dike".
pub fn with_dike(files: Dike, scene: fn()) {
  scenarios.run(main, autostart: false, () => {
    for (name, contents) in files { write_file("dike/{name}", contents) }
    scene()
  })
}

pub fn text_of(name: Str) -> Text { read_file("dike/{name}") else panic("{name} is gone") }

pub fn edit_file(name: Str, from: Str, to: Str) {
  expect text_of(name).contains(from)
  write_file("dike/{name}", text_of(name).replace(from, to))
}

pub fn set_mode(path: Path, mode: Int) {
  main_host().edit_disk(disk => {
    with Fs, Disk, FileInfo, FileControl = edit disk {
      file_details.chmod(path, mode) catch e { panic("{e}") }
    }
  })
}

// Every kind of run has to print just these lines, and leave every file as it is.
pub fn expect_refusal(lines: [Text]) {
  before = all_files()
  for command in ["dike", "-n dike", "--dry-run dike", "--list dike"] {
    expect run_command(command) == CommandResult { exit_code: 2, stderr: "{lines.join("\n")}\n" }
    expect all_files() == before
  }
}

pub fn expect_mistake(mistake: Str) { expect_refusal([mistake, "levelbook: no book was changed"]) }

fn all_files() -> Map<Text, List<u8>> { main_host().edit_disk(disk => copy disk.files) }

pub const main_book = flat_route("main", ["A", "P", "B"])
pub const spur_book = route("spur", ["P|1.5", "Q|1.5|1.5|50|0.001||||sheep", "A||1.5|50"])

pub const main_and_spur: Dike = [
  ("marks.txt", "A | 0\nB | 0.002\n"),
  ("main.book", main_book),
  ("2026/spur.book", spur_book),
]

pub const updated_main_book = """
  route main
  point|back|fore|distance|design| corr mm | height | note                        |remark
  A|1.5||||         | 0.0000 |                             |
  P|1.5|1.5|50||    +1.0 | 0.0010 |                             |
  B||1.5|50||    +1.0 | 0.0020 | error -2.0 mm, limit 3.7 mm |

  """

pub const updated_spur_book = """
  route spur
  point|back|fore|distance|design| corr mm | height | note                        |remark
  P|1.5||||         | 0.0010 |                             |
  Q|1.5|1.5|50|0.001|    -0.5 | 0.0005 | LOW by 0.5 mm               |sheep
  A||1.5|50||    -0.5 | 0.0000 | error +1.0 mm, limit 3.7 mm |

  """

pub const report = """
  main.book:1: route main: error -2.0 mm, limit 3.7 mm; 3 heights filled in
  2026/spur.book:1: route spur: error +1.0 mm, limit 3.7 mm; 3 heights filled in
  2026/spur.book:4:   Q is 0.5 mm below design height
  2 routes, 0 out of tolerance, 0 not updated; 1 crest point below design height

  """

pub fn is_untouched() -> Bool {
  text_of("main.book") == main_book and text_of("2026/spur.book") == spur_book
}

pub fn is_updated() -> Bool {
  text_of("main.book") == updated_main_book and text_of("2026/spur.book") == updated_spur_book
}

pub const crest_marks = "A | 2.0000\nB | 2.5000\n"

pub const crest_book = """
  route crest
  point | back | fore | distance | design | corr mm | height | note | remark
  A | 1.500 |  |  |  |  |  |  |
  K1 |  | IS 0.110 |  | 3.400 |  |  |  |
  CR-1 | 1.200 | 0.100 | 100 |  |  |  |  |
  CR-2 | 1.000 | 1.250 | 50 | 3.400 |  |  |  |
  B |  | 1.848 | 100 |  |  |  |  |

  """

pub const crest_section: Dike = [("marks.txt", crest_marks), ("crest.book", crest_book)]

const example_files: [(Str, [u8])] = embed "../example/"
pub const example: Dike = example_files.map(((name, contents)) => ("{name}", contents.utf8_lossy()))

test "a run updates the books in a folder and below it, once" with scenarios {
  with_dike(main_and_spur, () => {
    expect run_command("dike")
      == CommandResult { stdout: "{report}updated 2026/spur.book\nupdated main.book\n" }
    expect text_of("2026/spur.book") == updated_spur_book
    expect text_of("marks.txt") == "A | 0\nB | 0.002\n"
    expect run_command("dike").stdout.ends_with("\nno book needed a change\n")
  })
}

test "a dry run reports the same, and changes nothing" with scenarios {
  with_dike(main_and_spur, () => {
    before = all_files()
    expect run_command("--dry-run dike")
      == CommandResult { stdout: "{report}would update 2026/spur.book\nwould update main.book\n" }
    expect all_files() == before
    expect run_command("dike").exit_code == 0 and all_files() != before
  })
}

test "a route outside tolerance is saved with its flag, and the exit code is 1" with scenarios {
  with_dike(main_and_spur, () => {
    write_file("dike/marks.txt", "A | 0\nB | 0.2\n")
    expect run_command("dike").exit_code == 1
    expect text_of("main.book").count("OUT OF TOLERANCE") == 3
    expect text_of("2026/spur.book").count("|        | NOT UPDATED |") == 3
  })
}

test "a route at its limit supplies heights, and one that's 0.1 mm over doesn't" with scenarios {
  files: Dike = [
    ("marks.txt", crest_marks),
    ("crest.book", route("crest tolerance 2.5", ["A|1.5", "P|1.2|0.1|400|3.4", "B||2.0975|600"])),
    ("ramp.book", route("ramp", ["P|1.0", "R|1.3|1.4|20|3.0", "P||0.89|20"])),
    ("sluice.book", route("sluice", ["A|1.0", "L|0.5|0.5|125", "A||1.0|125"])),
  ]
  with_dike(files, () => {
    at_limit = """
      crest.book:1: route crest: error +2.5 mm, limit 2.5 mm; 3 heights filled in
      crest.book:4:   P is 1.0 mm below design height
      ramp.book:1: route ramp: OUT OF TOLERANCE; error +10.0 mm, limit 2.4 mm; 3 heights filled in
      ramp.book:4:   R is 6.0 mm below design height (OUT OF TOLERANCE)
      sluice.book:1: route sluice: error 0.0 mm, limit 6.0 mm; 3 heights filled in
      3 routes, 1 out of tolerance, 0 not updated; 2 crest points below design height
      updated crest.book
      updated ramp.book
      updated sluice.book

      """
    expect run_command("dike") == CommandResult { exit_code: 1, stdout: at_limit }

    edit_file("marks.txt", "2.5000", "2.4999")
    over_limit = """
      crest.book:1: route crest: OUT OF TOLERANCE; error +2.6 mm, limit 2.5 mm; 1 height changed, by up to -0.1 mm
      crest.book:4:   P is 1.0 mm below design height (OUT OF TOLERANCE)
      ramp.book:1: route ramp: OUT OF TOLERANCE and NOT UPDATED; it gets no height from crest
      ramp.book:4:   R is 6.0 mm below design height (OUT OF TOLERANCE and NOT UPDATED)
      sluice.book:1: route sluice: error 0.0 mm, limit 6.0 mm; no height changed
      3 routes, 1 out of tolerance, 1 not updated; 2 crest points below design height
      updated crest.book
      updated ramp.book

      """
    expect run_command("dike") == CommandResult { exit_code: 1, stdout: over_limit }

    listed = run_command("--list dike")
    expect listed.exit_code == 1 and listed.stderr.contains("aren't listed")
    expect listed.stdout == "L | 2.5000 | sluice.book:4\n"
  })
}

test "the example is up to date, and its revision goes as README.md says" with scenarios {
  with_dike(example, () => {
    expect run_command("dike").stdout.ends_with("\nno book needed a change\n")
    listed = """
      CR-1 | 3.4568 | north.book:5
      CR-2 | 3.3682 | north.book:8
      R-1 | 3.4025 | ramp.book:5
      TP | 2.7507 | ramp.book:7

      """
    expect run_command("--list dike") == CommandResult { stdout: listed }

    edit_file("marks.txt", "2.6452", "2.6412")
    expected = """
      north.book:2: route crest: error +5.0 mm, limit 6.0 mm; 5 heights changed, by up to -4.0 mm
      north.book:6:   K-1 is 5.0 mm below design height
      north.book:8:   CR-2 is 35.0 mm below design height
      ramp.book:2: route ramp: error -1.0 mm, limit 4.4 mm; 5 heights changed, by up to -3.2 mm
      ramp.book:5:   R-1 is 0.7 mm below design height
      ramp.book:8:   BM-101 reads -2.0 mm from its official height
      2 routes, 0 out of tolerance, 0 not updated; 3 crest points below design height
      updated north.book
      updated ramp.book

      """
    expect run_command("dike") == CommandResult { stdout: expected }
  })
}
