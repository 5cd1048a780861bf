// Which of a folder's files a run reads, and which stop it.
import server/scenarios { CommandResult, run_command, write_file }
import /src/main {
  Dike, crest_section, expect_refusal, is_untouched, is_updated, main_and_spur, set_mode, text_of,
  with_dike,
}
import /src/samples { flat_route, route }

test "hidden files and other files aren't books" with scenarios {
  with_dike(main_and_spur, () => {
    write_file("dike/{each(".#main.book", "2026/.x.book", ".old/x.book", "main.book~")}", "junk")
    expect run_command("dike").exit_code == 0
  })
}

test "a book is found whatever its folder is called" with scenarios {
  with_dike(main_and_spur, () => {
    name = "{each("old.book", "a.b/c/d")}/twig.book"
    write_file("dike/{name}", flat_route("twig", ["Q", "A"]))
    expect run_command("dike").exit_code == 0
    expect text_of(name).contains("| 0.0005 |")
  })
}

test "a book or a folder that can't be read stops the run" with scenarios {
  with_dike(main_and_spur, () => {
    path: Path = each("dike/2026", "dike/2026/spur.book")
    set_mode(path, 0)
    expect run_command("dike")
      == CommandResult { exit_code: 2, stderr: "levelbook: {path.display()}: access is denied\n" }

    set_mode(path, 0o700)
    expect is_untouched()
  })
}

test "a folder that isn't a dike's is refused" with scenarios {
  with_dike(main_and_spur, () => {
    expect run_command("").exit_code == 2
    expect run_command("nowhere").exit_code == 2
    expect run_command("dike/2026") == CommandResult {
      exit_code: 2,
      stderr: "levelbook: dike/2026/marks.txt: no such file or folder\n",
    }

    write_file("bare/marks.txt", "")
    expect run_command("bare") == CommandResult {
      exit_code: 2,
      stderr: "levelbook: the folder has no field books (*.book)\n",
    }
  })
}

test "a folder's name may end in /." with scenarios {
  with_dike(crest_section, () => {
    expected = """
      crest.book:1: route crest: error +2.0 mm, limit 6.0 mm; 5 heights filled in
      crest.book:4:   K1 is 10.8 mm below design height
      crest.book:6:   CR-2 is 51.2 mm below design height
      1 route, 0 out of tolerance, 0 not updated; 2 crest points below design height
      updated crest.book

      """
    expect run_command("dike/.") == CommandResult { stdout: expected }
  })
}

const old_marks = "A | 1.0000\nB | 2.0000\n"
const lowered_marks = "A | 0.9700\nB | 1.9700\n"
const east_book = route("east", ["A|1.5", "C|1.5|1.0|50|1.49||||by the stile", "B||1.0|50"])

const east_section: Dike = [("marks.txt", old_marks), ("east/e.book", east_book)]

fn marks_in_subfolder(name: Str) -> Text {
  "levelbook: {name}: only FOLDER's own marks.txt counts; "
    + "merge the two, rename this one, or run the subfolder by itself"
}

test "marks in a subfolder stop the run, until the subfolder is run by itself" with scenarios {
  with_dike(east_section, () => {
    write_file("dike/east/marks.txt", lowered_marks)
    expect_refusal([marks_in_subfolder("east/marks.txt")])

    expected = """
      e.book:1: route east: error 0.0 mm, limit 3.7 mm; 3 heights filled in
      e.book:4:   C is 20.0 mm below design height
      1 route, 0 out of tolerance, 0 not updated; 1 crest point below design height
      updated e.book

      """
    expect run_command("dike/east") == CommandResult { stdout: expected }
  })
}

test "marks in a subfolder stop the run even if they agree, and have no books" with scenarios {
  with_dike(east_section, () => {
    write_file("dike/archive/2025/Marks.TXT", old_marks)
    expect_refusal([marks_in_subfolder("archive/2025/Marks.TXT")])
  })
}

test "the marks of every subfolder are named, even if the folder has none" with scenarios {
  with_dike(east_section, () => {
    write_file("dike/east/marks.txt", lowered_marks)
    write_file("dike/west/marks.txt", lowered_marks)
    write_file("dike/west/w.book", flat_route("west", ["A", "W", "B"]))
    if each(false, true) { scenarios.remove_file("dike/marks.txt") }
    expect_refusal([marks_in_subfolder("east/marks.txt"), marks_in_subfolder("west/marks.txt")])
  })
}

test "marks in a hidden folder or under another name are passed over" with scenarios {
  with_dike(east_section, () => {
    write_file("dike/.old/marks.txt", lowered_marks)
    write_file("dike/east/old-marks.txt", lowered_marks)
    expected = """
      east/e.book:1: route east: error 0.0 mm, limit 3.7 mm; 3 heights filled in
      1 route, 0 out of tolerance, 0 not updated; 0 crest points below design height
      updated east/e.book

      """
    expect run_command("dike") == CommandResult { stdout: expected }
  })
}

test "marks in other capitals beside the folder's own stop the run" with scenarios {
  with_dike(main_and_spur, () => {
    name = each("Marks.TXT", "MARKS.TXT", "marks.txT")
    write_file("dike/{name}", each(lowered_marks, "A | 0\nB | 0.002\n"))
    beside =
      "levelbook: {name}: only FOLDER's own marks.txt counts; merge the two, or rename this one"
    expect_refusal([beside])

    write_file("dike/west/marks.txt", lowered_marks)
    expect_refusal([beside, marks_in_subfolder("west/marks.txt")])
  })
}

test "a name that's only like the folder's own marks is passed over" with scenarios {
  with_dike(main_and_spur, () => {
    name = each("Old-Marks.TXT", "Marks.TXT.bak", ".Marks.TXT", "Marks.TXT/photo.jpg")
    write_file("dike/{name}", lowered_marks)
    expect run_command("dike").exit_code == 0 and is_updated()
  })
}

test "marks in other capitals aren't a second list if there's no first" with scenarios {
  with_dike(main_and_spur, () => {
    scenarios.remove_file("dike/marks.txt")
    write_file("dike/Marks.TXT", lowered_marks)
    expect_refusal(["levelbook: dike/marks.txt: no such file or folder"])
  })
}

table Subfolder | path: Str   | is_hidden: Bool {
  plain         | "east"      | false
  dotted        | "v1.2"      | false
  like_a_book   | "old.book"  | false
  like_marks    | "mArKs.TxT" | false
  hidden        | ".old"      | true
}

table FileName | path: Str       | is_marks: Bool {
  lower        | "marks.txt"     | true
  upper        | "MARKS.TXT"     | true
  mixed        | "Marks.txt"     | true
  prefixed     | "old-marks.txt" | false
  suffixed     | "marks.txt.bak" | false
  hidden       | ".marks.txt"    | false
}

data ExtraFile { below: List<Subfolder>, name: FileName } where 1 <= below.size <= 4
type ExtraFiles = List<ExtraFile> where it.size <= 5

test "a run is refused just when a visible subfolder has marks, and names them all" (
  files: ExtraFiles,
) with scenarios {
  with_dike(main_and_spur, () => {
    var others = Set<Text>()
    for file in files {
      name = "{file.below.map(subfolder => subfolder.path).join("/")}/{file.name.path}"
      write_file("dike/{name}", "A | 0.001\nB | 0.003\n")
      if file.name.is_marks and not file.below.any(subfolder => subfolder.is_hidden) {
        others.add(name)
      }
    }

    if others.is_empty() {
      expect run_command("dike").exit_code == 0 and is_updated()
    } else {
      expect_refusal(others.keys().sorted().map(name => marks_in_subfolder(name)))
    }
  })
}
