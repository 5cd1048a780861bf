import ./leveling
import ./samples

// P is a crest point that had a height of 0.9 m, and Q one that has never had a height.
fn crest_route() -> Route {
  rows: List<Text> = ["A|1", "P|1|1|50|1.0|+0.3|0.9", "Q|1|1|50|1.001", "B||1|50"]
  book.parse("b", samples.route("r", rows))[0]
}

fn notes_of(outcome: Outcome) -> List<Text> {
  List.filled_by(4, at => entry_for(crest_route(), outcome, at).note.text())
}

fn between(start: Tenths, end: Tenths) -> Outcome {
  :adjusted(leveling.adjust(crest_route().legs, start, end, 120))
}

test "a crest point gets a note only while it's below its design height" {
  closure = "error 0.0 mm, limit 4.6 mm"
  expect notes_of(between(9_999, 9_999)) == ["", "LOW by 0.1 mm", "LOW by 1.1 mm", closure]
  expect notes_of(between(10_000, 10_000)) == ["", "", "LOW by 1.0 mm", closure]
  expect notes_of(between(10_011, 10_011)) == ["", "", "", closure]
}

test "a route outside tolerance is flagged on every row, and keeps its crest notes" {
  expect notes_of(between(9_960, 10_020)) == [
    "OUT OF TOLERANCE",
    "OUT OF TOLERANCE; LOW by 2.0 mm",
    "OUT OF TOLERANCE; LOW by 1.0 mm",
    "OUT OF TOLERANCE; error -6.0 mm, limit 4.6 mm",
  ]
}

test "a held survey keeps its numbers, and its crest notes go by those" {
  entry = entry_for(crest_route(), :held, 1)
  expect entry.correction == 3 and entry.height == 9_000
  expect notes_of(:held)
    == ["NOT UPDATED", "NOT UPDATED; LOW by 100.0 mm", "NOT UPDATED", "NOT UPDATED"]
}
