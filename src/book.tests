import tasks
import ./samples { heading, route }

fn mistake_in(contents: [u8]) -> Text {
  _ = parse("b", contents) catch mistake { return "{mistake}" }
  "none"
}

fn mistake_in_rows(rows: [Text]) -> Text { mistake_in(route("r", rows)) }

const two_routes = """
  # North dike
  route crest tolerance 2.5
  point | back  | fore  | distance | design | corr mm | height | note | remark
  A     | 1.523 |       |          |        |         |        |      | bolt | rusty
  # Rain from here on.

  C 1   | 0.812 | 0.411 | 50       | 3.5    | -0.2    | 3.4568 |      |
  B     |       | -0.9  | 150.25   |        |         |        |      |
  route spur
  point|back|fore|distance|design|corr mm|height|note|
  C 1 @ crest|1|||||||
  A||2|10|||||
  """

test "a book's routes are read around its remarks" {
  routes = parse("b", two_routes)
  [crest, spur] = routes else panic("expected two routes")
  expect (crest.name, crest.tolerance, crest.heading_line) == ("crest", 25, 3)
  expect crest.legs == [
    Leg { back: 15_230, fore: 4_110, distance: 50_000 },
    Leg { back: 8_120, fore: -9_000, distance: 150_250 },
  ]
  expect crest.points[1] == Point {
    place: Place { file: "b", line: 7 },
    name: "C 1",
    source_route: none,
    design: 35_000,
    sight: none,
    legs_before: 1,
    old_correction: -2,
    old_height: 34_568,
    was_out_of_tolerance: false,
  }

  expect spur.tolerance == 120
  expect spur.start().name == "C 1" and spur.start().source_route == "crest"
  expect spur.end().name == "A"
}

test "a book may have no routes yet" { expect parse("b", each("", "# planned\n")).is_empty() }

test "a mistake in a book's outline is reported with its line" {
  expect mistake_in(heading)
    == "b:1: a line \"route NAME\" has to come before a table; a remark starts with #"
  expect mistake_in(each("rain", "route", "route a b", "route a tolerence 3"))
    .starts_with("b:1: expected \"route NAME\"")
  expect mistake_in("route a tolerance -1").starts_with("b:1: the tolerance \"-1\" isn't")
  expect mistake_in("route a") == "b:1: the route a has no table"
  rows = "A|1|||||||\nB||1|5|||||"
  expect mistake_in("route a\n{heading.replace("back|fore", "fore|back")}\n{rows}")
    .starts_with("b:2: expected the heading")
  expect mistake_in("route a\n{heading.replace("|remark", "")}\n{rows}")
    .starts_with("b:2: expected the heading")
  expect mistake_in("route a\n{heading}\nA|1||||||\nB||1|5|||||")
    .starts_with("b:3: a row needs 8 bars")
  expect mistake_in_rows(["A|1"]) == "b:1: the route r needs at least two points"
}

test "a mistake in a row is reported with its line" {
  expect mistake_in_rows(["A", "B||1|5"]) == "b:3: the back reading is missing"
  expect mistake_in_rows(["A|1", "B|||5"]) == "b:4: the fore reading is missing"
  expect mistake_in_rows(["A|1", "B||1"]) == "b:4: the distance is missing"
  expect mistake_in_rows(["A|1", "B||1|0"]).starts_with("b:4: the distance \"0\" isn't")
  expect mistake_in_rows(["A|1", "B||1|5|high"]).starts_with("b:4: the design height \"high\"")
  expect mistake_in_rows([each("A|1|1", "A|1||5"), "B||1|5"]).starts_with("b:3: a route's first")
  expect mistake_in_rows(["A|1", "B|1|1|5"]) == "b:4: a route's last point has no back reading"
  expect mistake_in_rows([each("|1", "A@|1", "@r|1"), "B||1|5"]) == "b:3: a name is missing"
  expect mistake_in_rows(["A|1", "P@r|1|1|5", "B||1|5"]).starts_with("b:4: only a route's first")
}

test "a leg runs past the sights in it" {
  rows: List<Text> = ["A|1.5", "K||IS 0.11", "L||IS   -.5", "P|1.2|0.1|100", "M||IS +2", "B||2|150"]
  crest = parse("b", route("r", rows))[0]
  expect crest.legs == [
    Leg { back: 15_000, fore: 1_000, distance: 100_000 },
    Leg { back: 12_000, fore: 20_000, distance: 150_000 },
  ]
  expect crest.points.map(point => point.sight) == [none, 1_100, -5_000, none, 20_000, none]
  expect crest.points.map(point => point.legs_before) == [0, 0, 0, 1, 1, 2]
  expect crest.end().name == "B"
}

test "a mistake in a sight is reported with its line" {
  expect mistake_in_rows(["A|1", each("K|1|IS 1", "K||IS 1|5", "K @ r||IS 1"), "B||1|5"])
    == "b:4: an intermediate sight has no back reading, no distance and no @"
  at_end = "a route can't start or end with an intermediate sight"
  expect mistake_in_rows(["K||IS 1", "A|1", "B||1|5"]) == "b:3: {at_end}"
  expect mistake_in_rows(["A|1", "B|1|1|5", "K||IS 1"]) == "b:5: {at_end}"
}

test "a sight's reading follows the usual rules" {
  reading = each("1,5", "0.00001", "100001", "1e3", "1 5", "IS 1", "\t1")
  expect mistake_in_rows(["A|1", "K||IS {reading}", "B||1|5"])
    .starts_with("b:4: the sight's reading \"{reading}\" isn't")
}

test "a row without IS and a space is no sight" {
  fore = each("IS", "IS1", "is 1", "IS\t1", "1 IS")
  expect mistake_in_rows(["A|1", "K||{fore}", "B||1|5"])
    .starts_with("b:4: the fore reading \"{fore}\" isn't")
  expect mistake_in_rows(["A|1", "K||1|5", "L||IS 1", "B||1|5"])
    == "b:4: the back reading is missing"
}

test "what was written in the wrong column is refused" {
  expect mistake_in_rows(["A|1", "B||1|5||3.5"])
    == "b:4: \"3.5\" would be overwritten in the corr mm column; move it or remove it"
  expect mistake_in_rows(["A|1", "B||1|5|||muddy"]).contains("overwritten in the height column")
  expect mistake_in_rows(["A|1", "B||1|5||||muddy"]).contains("overwritten in the note column")
}

test "a check is the program's own note only in a sight's row" {
  note = each("check +1.7 mm", "NOT UPDATED; LOW by 1.0 mm; check 0.0 mm")
  expect mistake_in_rows(["A|1", "K||IS 1||||2.0|{note}", "B||1|5"]) == "none"
  expect mistake_in_rows(["A|1", "K|1|1|5|||2.0|{note}", "B||1|5"])
    == "b:4: \"{note}\" would be overwritten in the note column; move it or remove it"
}

test "a design height below the datum isn't taken for a correction" {
  expect mistake_in_rows(["A|1", "B||1|5||-1.5"])
    == "b:4: \"-1.5\" would be overwritten in the corr mm column; move it or remove it"
}

test "a damaged book is read or refused" (position: u16, new_byte: u8?) {
  var contents = copy two_routes.bytes
  index = Int(position) % contents.size
  if new_byte is some(byte) { contents[index] = byte } else { contents.truncate(index) }
  _ = tasks.isolated(
    limits: tasks.Limits { cpu: :total(1s), memory: 1 << 28 },
    () => parse("b", contents).size catch text_file.Mistake(_) { 0 },
  )
}

// A book with no mistake, and with every kind of line. Its last route has as few as it may.
const correct_lines: List<Text> = [
  "# North dike",
  "route crest tolerance 5",
  heading,
  "A|1.5|||||||",
  "K||IS 1.4||||||",
  "P|1.5|1.5|50|3.4||||",
  "",
  "Q|1.5|1.5|50|||||",
  "L||IS 1.4||||||",
  "R @ spur||1.5|50|||||",
  "route spur",
  heading,
  "P @ crest|1.5|||||||",
  "A||1.5|50|||||",
]

const stray_lines: List<List<u8>> = [
  "Windy here.",
  "Observer: Jan",
  "route was flooded here",
  "Route ditch",
  "B 1.5 1.5 50",
  "--------",
  "-----|----|----|----|----|----|----|----|----",
  "Windy | 5 Bft",
  "#3 | 1.5 | 1.5 | 50",
  concat(["Caf", [0xe9], " closed"]),
]

test "a stray line is named wherever it stands, with how a remark starts" {
  expect mistake_in(correct_lines.join("\n")) == "none"
  has_second = each(false, true)
  for stray in stray_lines {
    for at in 0..=correct_lines.size {
      var lines = correct_lines.map(line => copy line.bytes)
      lines.insert(at, stray)
      if has_second { lines.insert(at + 1, copy "More of the same.".bytes) }
      mistake = mistake_in(lines.join(['\n']))
      expect mistake.starts_with("b:{at + 1}: ") and mistake.contains("#")
    }
  }
}

test "a stray line between two rows is named even if it has a title's form" {
  number = each(5, 6, 7, 8, 9, 10, 14)
  var lines = copy correct_lines
  lines.insert(number - 1, "route closed")
  expect mistake_in(lines.join("\n")).starts_with("b:{number}: expected \"route NAME\"")
}

test "an unseen character is named if it spoils a title" {
  (title, code) = each(("\u{feff}route s", "U+FEFF"), ("route s\u{a0}tolerance 5", "U+00A0"))
  mistake = mistake_in(route("r", ["A|1", "B||1|5"]) + "{title}\n{heading}")
  expect mistake.starts_with("b:5: expected \"route NAME\"")
  expect mistake.ends_with("; the line has {code}, which is hard to see")
}

// Each of these is a mistake when it takes the place of that one of the correct lines.
const faults: List<(Int, Text)> = [
  (1, "Windy here."),
  (1, "# North\rdike"),
  (2, "route crest tolerance 5,0"),
  (2, "route cr\u{ad}est"),
  (3, "point|fore|back|distance|design|corr mm|height|note|remark"),
  (4, "A|1,5|||||||"),
  (4, "A||||||||"),
  (4, "A|1.5|1.5||||||"),
  (4, "A|1.5"),
  (5, "K||IS 1,4||||||"),
  (5, "K|1.5|IS 1.4||||||"),
  (5, "#3||IS 1.4||||||"),
  (6, "P|1,5|1.5|50|3.4||||"),
  (6, "P||1.5|50|3.4||||"),
  (6, "P @ spur|1.5|1.5|50|3.4||||"),
  (6, "P @ spur||1.5|50|3.4||||"),
  (6, "P|1.5|1.5|50|3,4||||"),
  (7, "Windy here."),
  (7, "Windy | 5 Bft"),
  (7, "-----|-----"),
  (7, "# Rain\rfrom here"),
  (8, "Q||1.5|50|||||"),
  (8, "Q|1.5||50|||||"),
  (8, "Q|1.5|1.5|0|||||"),
  (8, "Q|1.5|1.5|50"),
  (8, "#Q|1.5|1.5|50|||||"),
  (9, "L||IS 1.4|||||muddy|"),
  (9, "L\u{a0}||IS 1.4||||||"),
  (10, "R|1.5|1.5|50|||||"),
  (10, "R||IS 1.5||||||"),
  (10, "R||1,5|50|||||"),
  (10, "R||1.5|50"),
  (10, "R||1.5|50|||||\r# CR"),
  (11, "route spur tolerance -1"),
  (12, "point|back"),
  (13, "|1.5|||||||"),
  (13, "P|1,5|||||||"),
  (14, "A||1.5|50||3.5|||"),
  (14, "A||1.5"),
]

fn mistake_with(chosen: [(Int, Text)]) -> Text {
  var lines = copy correct_lines
  for (number, line) in chosen { lines[number - 1] = line }
  mistake_in(lines.join("\n"))
}

// With a sight in its last row, the route might as well end at the turning point before.
fn hides(later: (Int, Text), earlier: (Int, Text)) -> Bool {
  later.1 == "R||IS 1.5||||||" and earlier.1 == "Q||1.5|50|||||"
}

test "of any two mistakes, the earlier is named just as it would be alone" {
  for earlier in faults {
    alone = mistake_with([earlier])
    expect alone.starts_with("b:{earlier.0}: ")
    for later in faults {
      if later.0 <= earlier.0 { continue }
      expect mistake_with([earlier, later])
        == if hides(later, earlier) { mistake_with([later]) } else { alone }
    }
  }
}

test "a route with one point is named before any mistake in its table" {
  table = each(
    "{heading}\nA|1,5|||||||",
    "{heading}\nA|1.5",
    "{heading.replace("back|fore", "fore|back")}\nA|1.5|||||||",
    "A|1.5|||||||",
  )
  expect mistake_in("route r\n{table}") == "b:1: the route r needs at least two points"
  expect mistake_in("route r\nA|1.5|||||||\nB||1.5|50|||||")
    .starts_with("b:2: expected the heading")
}

test "a route's last row isn't blamed for a line that shouldn't follow it" {
  extra = each(heading, "||||||||", "K||IS 1||||||", "C|1.5|||||||", "# old\rC||1|5|||||")
  expect mistake_in(route("r", ["A|1", "B @ s||1|5"]) + extra).starts_with("b:5: ")
}
