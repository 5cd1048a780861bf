import ./inputs { BookFile }
import ./marks
import ./samples { flat_route, route }
import ./update

fn listing_of(official: Str, books: [(Text, Text)]) -> Listing {
  update.list_heights(official, books.map(book => BookFile { name: book.0, contents: book.1 }))
}

fn lines_of(official: Str, routes: [Text]) -> List<Text> {
  listing_of(official, [("b", routes.join(""))]).to_lines()
}

test "the turning points are listed by line, and not in the order that they're worked out" {
  spur = route("spur", ["P|1.5", "K||IS 1.4", "Q|1.5|1.5|50", "A||1.5|50"])
  expect lines_of("A|0\nB|0.002", [spur, flat_route("main", ["A", "P", "B"])])
    == ["Q | 0.0005 | b:5", "P | 0.0010 | b:10"]
}

test "books go by the bytes of their names" {
  names: List<Text> = [
    "B",
    "a-b",
    "a.b",
    "a/b",
    "a10",
    "a9",
    system.decode_file_name([0x80]),
    "é",
    system.decode_file_name([0xe9]),
    "\u{ff21}",
  ]
  books =
    List.filled_by(names.size, at => (copy names[at], flat_route("r{at}", ["A", "P{at}", "A"])))
  expect listing_of("A|0", books.reversed()).marks.map(mark => mark.place.file) == names
}

test "a name that turning points share is left out, but sights and ends don't count" {
  sighted = route("one", ["A|1.5", "P||IS 1.4", "P|1.5|1.5|50", "T|1.5|1.5|50", "A||1.5|50"])
  expect lines_of("A|0", [sighted, flat_route("two", ["P", "T", "U", "U", "P @ one"])])
    == ["P | 0.0000 | b:5"]
}

test "a flagged route gives no heights, though its names still count as shared" {
  book = flat_route("main", ["A", "P", "T", "B"])
    + flat_route("spur", ["P", "Q", "U", "A"])
    + flat_route("loop", ["A", "T", "U", "R", "A"])
  before = listing_of("A|0\nB|0", [("b", book)])
  expect before.marks.map(mark => mark.name) == ["P", "Q", "R"] and not before.has_flags

  // The spur keeps the heights that a run has entered, but they aren't from today's marks.
  filled = update.plan("A|0\nB|0", [BookFile { name: "b", contents: book }]).new_contents[0]
  after = listing_of("A|0\nB|0.1", [("b", each(book, filled.utf8_lossy()))])
  expect after.to_lines() == ["R | 0.0000 | b:18"] and after.has_flags
}

test "a height that marks.txt would refuse is left out" {
  sign = each("", "-")
  peak = route("peak", [
    "A|{sign}100000",
    "P|{sign}0.0001|0|50",
    "Q|0|0|50",
    "R|0|{sign}100000|50",
    "A||{sign}0.0001|50",
  ])
  lines = lines_of("A|0", [peak])
  expect lines == ["P | {sign}100000.0000 | b:4", "R | {sign}0.0001 | b:6"]
  expect marks.parse(lines.join("\n")).keys() == ["P", "R"]
}

test "a name that starts with a byte-order mark, which a reader would drop, is never listed" {
  name = "\u{feff}{each("", "P", "#3", "# P", " P", "\u{feff}P")}"
  expect lines_of("A|0", [flat_route("loop", ["A", name, "P", "A"])]) fails text_file.Mistakes {
    ..,
  }
}
