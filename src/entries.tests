import ./leveling
import ./samples

// P is a crest point that had a height of 0.9 m, and Q one that has never had a height.
fn crest_route() -> Route {
  rows: List<Text> = ["A|1", "P|1|1|50|1.0|+0.3|0.9", "Q|1|1|50|1.001", "B||1|50"]
  book.parse("b", samples.route("r", rows))[0]
}

fn notes_of(outcome: Outcome) -> List<Text> {
  List.filled_by(4, at => entry_for(crest_route(), outcome, Map(), at).note.text())
}

fn between(start: Tenths, end: Tenths) -> Outcome {
  :adjusted(leveling.adjust(crest_route().legs, start, end, 120))
}

test "a crest point gets a note only while it's below its design height" {
  closure = "error 0.0 mm, limit 4.6 mm"
  expect notes_of(between(9_999, 9_999)) == ["", "LOW by 0.1 mm", "LOW by 1.1 mm", closure]
  expect notes_of(between(10_000, 10_000)) == ["", "", "LOW by 1.0 mm", closure]
  expect notes_of(between(10_011, 10_011)) == ["", "", "", closure]
}

test "a route outside tolerance is flagged on every row, and keeps its crest notes" {
  expect notes_of(between(9_960, 10_020)) == [
    "OUT OF TOLERANCE",
    "OUT OF TOLERANCE; LOW by 2.0 mm",
    "OUT OF TOLERANCE; LOW by 1.0 mm",
    "OUT OF TOLERANCE; error -6.0 mm, limit 4.6 mm",
  ]
}

test "a held survey keeps its numbers, and its crest notes go by those" {
  entry = entry_for(crest_route(), :held, Map(), 1)
  expect entry.correction == 3 and entry.height == 9_000
  expect notes_of(:held)
    == ["NOT UPDATED", "NOT UPDATED; LOW by 100.0 mm", "NOT UPDATED", "NOT UPDATED"]
}

// K was a faked turning point, and still has its numbers from then. L has never had a height.
fn sighted_route() -> Route {
  rows: List<Text> = [
    "A|1.5",
    "K||IS 0.11||3.4|-0.3|3.3",
    "P|1.2|0.1|100",
    "L||IS 1.203",
    "B||2.098|150",
  ]
  book.parse("b", samples.route("r", rows))[0]
}

fn sighted_entries(end: Tenths, official: Marks = Map()) -> List<Entry> {
  route = sighted_route()
  entries_for(route, :adjusted(leveling.adjust(route.legs, 20_000, end, 120)), official)
}

test "a sight's height has the whole correction of its stretch, and its own cell has none" {
  rows = sighted_entries(25_000)
  expect rows.map(row => row.height) == [20_000, 33_892, 33_992, 33_950, 25_000]
  expect rows.map(row => row.correction) == [none, none, -8, none, -12]
  expect rows.map(row => row.note.text())
    == ["", "LOW by 10.8 mm", "", "", "error +2.0 mm, limit 6.0 mm"]
}

test "a sight gets its route's flags, and keeps its numbers while the route is held" {
  expect sighted_entries(24_800)[1].note.text() == "OUT OF TOLERANCE; LOW by 18.8 mm"

  held = entries_for(sighted_route(), :held, Map())
  expect held[1].correction == -3 and held[1].height == 33_000
  expect held[1].note.text() == "NOT UPDATED; LOW by 100.0 mm"
  expect held[3].height is none and held[3].note.text() == "NOT UPDATED"
}

test "a sight on an official mark gets its measured height, and a check after its other notes" {
  official = marks.parse("A | 2\nK | 3.3875\nL | 3.395\nB | 2.5")
  rows = sighted_entries(25_000, official)
  expect rows[1].height == 33_892
  expect rows.map(row => row.note.text())
    == ["", "LOW by 10.8 mm; check +1.7 mm", "", "check 0.0 mm", "error +2.0 mm, limit 6.0 mm"]
  expect sighted_entries(24_800, official)[3].note.text() == "OUT OF TOLERANCE; check -20.0 mm"
}

test "a held sight's check goes by its old height, and there's none without a height" {
  held = entries_for(sighted_route(), :held, marks.parse("K | 3.2919\nL | 3.395"))
  expect held[1].note.text() == "NOT UPDATED; LOW by 100.0 mm; check +8.1 mm"
  expect held[3].note.text() == "NOT UPDATED"
}
