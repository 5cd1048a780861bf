// What a run says of a mistake in the books or the marks.
import server/scenarios { CommandResult, run_command, write_file }
import /src/main {
  crest_marks, crest_section, edit_file, example, expect_mistake, main_and_spur, text_of, with_dike,
}
import /src/samples { flat_route, route }

test "a mistake in one book changes none" with scenarios {
  with_dike(main_and_spur, () => {
    write_file("dike/NEW.BOOK", flat_route("new", ["A", "X"]))
    expect_mistake("NEW.BOOK:4: X is neither in marks.txt nor between the ends of any route")
  })
}

fn unseen(code: Str) -> Text {
  "a name can't contain {code}, which is hard to see; type the name again"
}

test "a second height for a mark can't hide behind a byte-order mark" with scenarios {
  with_dike(example, () => {
    write_file("dike/marks.txt", text_of("marks.txt") + "\u{feff}BM-102 | 2.6412\n")
    expect_mistake("marks.txt:4: {unseen("U+FEFF")}")
  })

  with_dike(crest_section, () => {
    write_file("dike/marks.txt", "A | 2.0000\nB | 2.5000\n\u{feff}B | 2.4960\n")
    expect_mistake("marks.txt:3: {unseen("U+FEFF")}")
  })
}

test "a no-break space can't take away a check" with scenarios {
  with_dike(example, () => {
    edit_file("ramp.book", "BM-101", "BM-101\u{a0}")
    expect_mistake("ramp.book:8: {unseen("U+00A0")}")
  })

  with_dike(crest_section, () => {
    edit_file("crest.book", "B |", "A\u{a0} |  | IS 2.349 |  |  |  |  |  |\nB |")
    expect_mistake("crest.book:7: {unseen("U+00A0")}")
  })
}

test "a file may start with a byte-order mark, and a remark may hold anything" with scenarios {
  with_dike(crest_section, () => {
    write_file("dike/marks.txt", "\u{feff}A | 2.0000 | bolt\u{a0}7\nB | 2.5000\n")
    edit_file("crest.book", "route", "\u{feff}# Levelled at 9\u{a0}am\nroute")
    edit_file("crest.book", "CR-1", "Brücke 1")
    edit_file("crest.book", "|\nCR-2", "| 2\u{202f}m from the\u{200b} rail\nCR-2")
    expect run_command("--list dike") == CommandResult {
      stdout: "Brücke 1 | 3.3992 | crest.book:6\nCR-2 | 3.3488 | crest.book:7\n",
    }
  })
}

const stray =
  "expected \"route NAME\", \"route NAME tolerance MM\", a row, " + "or a remark that starts with #"

test "a stray line is named, and not the correct line before it" with scenarios {
  with_dike(example, () => {
    (name, from, to, line) = each(
      ("ramp.book", "# The staff", "The staff", 6),
      ("north.book", "\nK-2", "\nWindy here.\nK-2", 7),
      ("north.book", "\nBM-101", "\n--------\nBM-101", 4),
      ("north.book", "\npoint", "\nObserver: Jan\npoint", 3),
    )
    edit_file(name, from, to)
    expect_mistake("{name}:{line}: {stray}")
  })

  with_dike(crest_section, () => {
    (next, text, line) =
      each(("CR-2", "The staff was wiped here.", 6), ("point", "Observer: Jan", 2))
    edit_file("crest.book", next, "{text}\n{next}")
    expect_mistake("crest.book:{line}: {stray}")
  })
}

const short_crest = route("crest", ["A|1.500", "P|1.200|0.100|400|3.400", "B||2.0975|600"])

test "a stray line is named if it looks like a title, or comes after the last row" with scenarios {
  with_dike([("marks.txt", crest_marks)], () => {
    write_file("dike/crest.book", short_crest.replace("B|", "route closed\nB|"))
    expect_mistake("crest.book:5: {stray}")

    write_file("dike/crest.book", "{short_crest}Signed at the sluice.\n")
    expect_mistake("crest.book:6: {stray}")
  })
}

fn misread(what: Str, cell: Str) -> Text {
  "the {what} \"{cell}\" isn't a number of meters such as 1.523, with up to 4 decimals, "
    + "within 100 km of 0"
}

test "of two mistakes in a book, the earlier is named" with scenarios {
  with_dike(example, () => {
    edit_file("north.book", "0.812", "0,812")
    edit_file("north.book", "0.830", "0,830")
    expect_mistake("north.book:5: {misread("back reading", "0,812")}")
  })

  with_dike(crest_section, () => {
    edit_file("crest.book", "1.200", "1,200")
    edit_file("crest.book", "1.848 | 100 |  |  |  |  |", "1.848 | 100")
    expect_mistake("crest.book:5: {misread("back reading", "1,200")}")
  })
}

test "of two mistakes in the marks, the earlier is named" with scenarios {
  with_dike(crest_section, () => {
    height = each("1,5", "2,0000")
    write_file("dike/marks.txt", "A | {height}\n#3 | 2.0\nB | 2.5000\n")
    expect_mistake("marks.txt:1: {misread("height", height)}")
  })
}

test "a route's name that's used twice is named before a mistake in its table" with scenarios {
  book = short_crest + route("crest", ["A|1,000", "A||1.000|50"])
  with_dike([("marks.txt", crest_marks), ("crest.book", book)], () => {
    expect_mistake("crest.book:6: there's already a route crest, at crest.book:1")
  })
}

test "routes that take their heights from each other stop the run" with scenarios {
  book = route("crest", ["A|1.500", "P|1.200|0.100|400|3.400", "Q||1.200|50"])
    + route("ramp", ["P|1.000", "Q|1.000|1.000|50", "B||1.900|50"])
  circle = "the route crest depends on its own heights: crest -> ramp -> crest"
  with_dike([("marks.txt", crest_marks), ("crest.book", book)], () => {
    expect_mistake("crest.book:1: {circle}")
  })
}
