import ./book
import ./marks
import ./samples { flat_route }

// Every route is flat and 100 m long, so its limit is 3.7 mm.
fn outcomes_with(official: Str) -> List<Outcome> {
  routes = [
    flat_route("main", ["A", "P", "B"]),
    flat_route("spur", ["P", "Q", "C"]),
    flat_route("twig", ["C", "R", "Q"]),
    flat_route("apart", ["A", "S", "C"]),
  ]
  recalculate(network.link(marks.parse(official), book.parse("b", routes.join(""))))
}

fn heights(outcome: Outcome) -> List<Tenths> {
  if outcome is :adjusted(adjustment) { adjustment.heights } else { [] }
}

test "a revised mark is followed from survey to survey" {
  outcomes = outcomes_with("A | 0\nB | 0.0032\nC | 0")
  expect outcomes.map(heights) == [[0, 16, 32], [16, 8, 0], [0, 4, 8], [0, 0, 0]]
  expect outcomes.all(outcome => outcome.is_accepted())
}

test "a route outside tolerance holds all that depend on it, by either end, and no others" {
  outcomes = outcomes_with("A | 0\nB | 0.0038\nC | 0")
  expect outcomes.map(heights) == [[0, 19, 38], [], [], [0, 0, 0]]
  expect outcomes.map(outcome => outcome.is_accepted()) == [false, false, false, true]
}

test "a revision can put a dependent survey outside tolerance" {
  outcomes = outcomes_with("A | 0.0030\nB | 0.0060\nC | 0")
  expect outcomes.map(heights) == [[30, 45, 60], [45, 23, 0], [], [30, 15, 0]]
  expect outcomes.map(outcome => outcome.is_accepted()) == [true, false, false, true]
}
