import ./samples { flat_route, route }
import ./text_file { Mistakes, unseen_ranges }

// The spur's book comes first, though it has to be recalculated last.
fn new_books() -> List<List<u8>> {
  spur = route("spur", ["P|1.5", "Q|1.5|1.5|50|0.001", "A||1.5|50"])
  [copy spur.bytes, copy flat_route("main", ["A", "P", "B"]).bytes, copy "# No routes yet.".bytes]
}

fn plan_for(official: Str, books: [List<u8>]) -> Plan {
  plan(official, List.filled_by(books.size, at => BookFile { name: "b{at}", contents: books[at] }))
}

fn mistakes_in(official: Str, books: [Text]) -> List<Text> {
  _ = plan_for(official, books.map(book => copy book.bytes)) catch Mistakes(found) {
    return found.all.map(mistake => "{mistake}")
  }

  []
}

fn places_of(mistakes: [Text]) -> List<Text> {
  mistakes.map(mistake => "{mistake.cut_text(": ").0}")
}

test "a first run fills in the heights, and a second changes nothing" {
  first = plan_for("A|0\nB|0.002", new_books())
  expect first.report.to_lines() == [
    "b1:1: route main: error -2.0 mm, limit 3.7 mm; 3 heights filled in",
    "b0:1: route spur: error +1.0 mm, limit 3.7 mm; 3 heights filled in",
    "b0:4:   Q is 0.5 mm below design height",
    "2 routes, 0 out of tolerance, 0 not updated; 1 crest point below design height",
  ]
  expect not first.report.has_flags()
  expect first.new_contents[2] == new_books()[2]

  second = plan_for("A|0\nB|0.002", first.new_contents)
  expect second.new_contents == first.new_contents
  expect second.report.to_lines()[0].ends_with("; no height changed")
}

test "a revision beyond tolerance leaves the dependent heights, and taking it back clears the flags" {
  before = plan_for("A|0\nB|0.002", new_books()).new_contents
  revised = plan_for("A|0\nB|-0.010", before)
  expect revised.report.to_lines() == [
    "b1:1: route main: OUT OF TOLERANCE; error +10.0 mm, limit 3.7 mm; 2 heights changed, by up to -12.0 mm",
    "b0:1: route spur: NOT UPDATED; it gets no height from main",
    "b0:4:   Q is 0.5 mm below design height (NOT UPDATED)",
    "2 routes, 1 out of tolerance, 1 not updated; 1 crest point below design height",
  ]
  expect revised.report.has_flags()
  expect revised.new_contents[0].contains("|    -0.5 | 0.0005 | NOT UPDATED; LOW by 0.5 mm |")
  expect plan_for("A|0\nB|0.002", revised.new_contents).new_contents == before
}

test "a route stays flagged as outside tolerance while it waits for another" {
  blunder = route("loop", ["P|1.5", "Q|1.5|1.5|50", "P||1.0|50"])
  var books = plan_for("A|0\nB|0.002", [copy blunder.bytes, new_books()[1]]).new_contents
  expect books[0].utf8_lossy().count("OUT OF TOLERANCE") == 3

  for _ in 0..2 {
    waiting = plan_for("A|0\nB|-0.010", books)
    books = waiting.new_contents
    expect books[0].contains("| -0.2490 |")
    expect books[0].utf8_lossy().count("NOT UPDATED") == 3
    expect books[0].utf8_lossy().count("OUT OF TOLERANCE") == 3
    expect waiting.report.to_lines()[1]
      == "b0:1: route loop: OUT OF TOLERANCE and NOT UPDATED; it gets no height from main"
  }

  books[0] = books[0].replace("|1.0|", "|1.5|")
  expect not plan_for("A|0\nB|0.002", books).new_contents[0].contains("OUT OF TOLERANCE")
}

test "a loop's own error isn't judged while it waits for another route" {
  blunder = route("loop", ["P|1.5", "Q|1.5|1.5|50", "P||1.0|50"])
  waiting = plan_for("A|0\nB|-0.010", [copy blunder.bytes, new_books()[1]])
  expect waiting.report.to_lines()[1]
    == "b0:1: route loop: NOT UPDATED; it gets no height from main"
  expect not waiting.new_contents[0].contains("OUT OF TOLERANCE")
}

test "a number in the height column is replaced, even in a new route" {
  slipped = route("main", ["A|1.5", "P|1.5|1.5|50|||3.455", "B||1.5|50"])
  updated = plan_for("A|0\nB|0.002", [copy slipped.bytes]).new_contents[0]
  expect updated.contains("| 0.0010 |") and not updated.contains("3.455")
}

test "the report counts a sight among the heights and the low crest points" {
  sighted = route("main", ["A|1.5", "K||IS 1.4||0.102", "P|1.5|1.5|50", "B||1.5|50"])
  first = plan_for("A|0\nB|0.002", [copy sighted.bytes])
  expect first.report.to_lines() == [
    "b0:1: route main: error -2.0 mm, limit 3.7 mm; 4 heights filled in",
    "b0:4:   K is 1.0 mm below design height",
    "1 route, 0 out of tolerance, 0 not updated; 1 crest point below design height",
  ]

  reread = first.new_contents[0].replace("IS 1.4", "IS 1.3")
  expect plan_for("A|0\nB|0.002", [reread]).report
    .to_lines()[0]
    .ends_with("; 1 height changed, by up to +100.0 mm")
}

test "a check is reported in row order, flags nothing, and lasts while its name is a mark's" {
  sighted =
    route("main", ["A|1.5", "C||IS 1.4", "D||IS 1.5||0.001", "K||IS 1.5||0.002", "B||1.5|50"])
  first = plan_for("A|0\nB|0\nC|5\nD|-0.0017", [copy sighted.bytes])
  expect first.report.to_lines()[1..] == [
    "b0:4:   C reads -4900.0 mm from its official height",
    "b0:5:   D is 1.0 mm below design height",
    "b0:5:   D reads +1.7 mm from its official height",
    "b0:6:   K is 2.0 mm below design height",
    "1 route, 0 out of tolerance, 0 not updated; 2 crest points below design height",
  ]
  expect not first.report.has_flags()

  later = plan_for("A|0\nB|0\nD|0.0004", first.new_contents).new_contents[0].utf8_lossy()
  expect later.contains("| LOW by 1.0 mm; check -0.4 mm |") and later.count("check") == 1
}

test "each file's first mistake is reported" {
  mistakes = mistakes_in("A", ["oops\nagain", flat_route("main", ["A", "P", "B"]), "route r"])
  expect places_of(mistakes) == ["marks.txt:1", "b0:1", "b2:1"]
}

// Every place that has a name, and the line that it's on.
table NamePlace | place: Str {
  mark          | "marks.txt:2"
  title         | "b0:1"
  long_title    | "b0:1"
  start         | "b0:3"
  source        | "b0:3"
  sight         | "b0:4"
  turning_point | "b0:5"
  end           | "b0:6"
}

// The mistakes in a folder that has this name in this place, and no other fault.
fn mistakes_with_name(name: Str, place: NamePlace) -> List<Text> {
  title = match place {
    :title => "{name}"
    :long_title => "{name} tolerance 5"
    else => "r"
  }

  start = match place {
    :start => "{name}"
    :source => "Q @ {name}"
    else => "A"
  }

  first = route(title, [
    "{start}|1",
    "{if place is :sight { name } else { "K" }}||IS 1",
    "{if place is :turning_point { name } else { "P" }}|1|1|50",
    "{if place is :end { name } else { "A" }}||1|50",
  ])
  second = flat_route(if place is :source { name } else { "other" }, [
    "A",
    "Q",
    if place is :start | :end { "{name}" } else { "R" },
    "A",
  ])
  official = "A|0\n{if place is :mark { name } else { "B" }}|0"
  mistakes_in(official, [first + second])
}

test "an unseen character is refused wherever it stands in any name, and those near it aren't" {
  place = each(NamePlace.all)
  for (low, high) in unseen_ranges {
    for code in low..=high + 1 {
      char = Char.of(u32(code)) else panic("no range has a surrogate")
      for name in ["{char}", "{char}X", "X{char}Y", "X{char}"] {
        mistakes = mistakes_with_name(name, place)
        if code > high {
          expect mistakes.is_empty()
        } else {
          expect mistakes.size == 1 and mistakes[0].starts_with("{place.place}: ")
          expect mistakes[0].contains("U+{code.hex(4).upper_ascii()},")
        }
      }
    }
  }
}

test "two routes of one name in a book count among the mistakes that it shows by itself" {
  sound = flat_route("r", ["A", "A"])
  faulty = sound.replace("50", "5,0")
  repeat = "b0:5: there's already a route r, at b0:1"
  expect mistakes_in("A|0", [sound + faulty]) == [repeat]
  expect places_of(mistakes_in("A|0", [faulty + sound])) == ["b0:4"]
  expect mistakes_in("A", [sound + sound])
    == ["marks.txt:1: expected a mark's name, a | and its height", repeat]

  // By itself, it doesn't keep the other names from being checked.
  expect mistakes_in("A|0", [sound + sound, flat_route("s", ["A", "X"])]).size == 2
}

test "while a file can't be read, only a book's own first repeat is named, after the other mistakes" {
  sound = flat_route("r", ["A", "A"])
  expect places_of(mistakes_in("A|0", [sound.repeat(3), sound])) == ["b0:5", "b0:9", "b1:1"]
  expect places_of(mistakes_in("A|0", [sound.repeat(3), sound, "oops"])) == ["b2:1", "b0:5"]
  expect places_of(mistakes_in("A|0", [sound + sound + "oops", "oops"])) == ["b0:5", "b1:1"]
}

test "a title's other mistake is named before its repeated name" {
  expect mistakes_in("A|0", [flat_route("r", ["A", "A"]) + "route r"])
    == ["b0:5: the route r has no table"]
}
