import ./samples { flat_route }

fn link_book(routes: [Text]) -> List<Survey> {
  link(marks.parse("A | 1\nB | 2"), book.parse("b", routes.join("")))
}

fn mistakes_in(routes: [Text]) -> List<Text> {
  _ = link_book(routes) catch Mistakes(found) { return found.all.map(mistake => "{mistake}") }
  []
}

fn at(route: Size, legs_before: Size) -> Anchor { :surveyed(PointId { route, legs_before }) }

test "a route comes after those that it takes heights from" {
  surveys = link_book([
    flat_route("third", ["R", "P"]),
    flat_route("first", ["A", "P", "Q", "B"]),
    flat_route("second", ["Q", "R", "Q"]),
  ])
  expect surveys.map(survey => survey.route.name) == ["first", "second", "third"]
  expect surveys.map(survey => (survey.start, survey.end))
    == [(:mark(10_000), :mark(20_000)), (at(0, 2), at(0, 2)), (at(1, 1), at(0, 1))]
}

test "a point may be measured twice, but a route that uses it has to choose" {
  twice = flat_route("spring", ["A", "P", "B"]) + flat_route("fall", ["A", "T", "P", "B"])
  expect mistakes_in([twice]).is_empty()
  expect link_book([twice, flat_route("spur", ["P @ fall", "B"])])[2].start == at(1, 2)
  expect mistakes_in([twice, flat_route("spur", ["P", "B"])])
    == ["b:14: both spring and fall measure P; choose one, as in \"P @ spring\""]
  expect mistakes_in([flat_route("out", ["A", "P", "P", "A"]), flat_route("spur", ["P@out", "B"])])
    == ["b:9: the route out has more than one point P, so they need different names"]
}

test "a sight may share its name with any point, and is passed over when an end is looked up" {
  sighted = samples.route("crest", [
    "A|1", "P||IS 1", "B||IS 1", "P|1|1|50", "P||IS 1", "Q||IS 1", "B||1|50",
  ])
  surveys = link_book([
    sighted,
    flat_route("other", ["A", "Q", "B"]),
    flat_route("spur", [each("P", "P @ crest"), "Q"]),
    flat_route("twig", ["B", "A"]),
  ])
  expect (surveys[2].start, surveys[2].end) == (at(0, 1), at(1, 1))
  expect surveys[3].start == :mark(20_000)
}

test "a route can't start or end on a sight" {
  sighted = samples.route("crest", ["A|1", "K||IS 1", "K||IS 1", "B||IS 1", "B||1|50"])
  refusal = "is an intermediate sight, at b:4, so no route can start or end on it"
  end = each("K", "K @ crest")
  expect mistakes_in([sighted, flat_route("spur", [end, "A"])]) == ["b:10: K {refusal}"]
  expect mistakes_in([sighted, flat_route("spur", ["A", end])]) == ["b:11: K {refusal}"]
}

test "an end with an @ means just that route's points and sights" {
  routes = samples.route("crest", ["A|1", "K||IS 1", "B||IS 1", "B||1|50"])
    + flat_route("other", ["A", "K", "B"])
    + flat_route("bare", ["A", "B"])
  expect mistakes_in([routes, flat_route("spur", ["K @ crest", "B @ crest"])]) == [
    "b:18: K is an intermediate sight, at b:4, so no route can start or end on it",
    "b:19: B is an intermediate sight, at b:5, so no route can start or end on it",
  ]
  expect mistakes_in([routes, flat_route("spur", ["K @ bare", "K @ other"])])
    == ["b:18: there's no route bare with a point K between its ends"]
}

test "every name that's wrong is reported" {
  expect mistakes_in([flat_route("r", ["X", "B", "A @ r"]), flat_route("r", ["A", "B"])]) == [
    "b:4: B is an official mark, so end the route here and start another",
    "b:6: there's already a route r, at b:1",
    "b:3: X is neither in marks.txt nor between the ends of any route",
    "b:5: there's no route r with a point A between its ends",
  ]
}

test "routes can't take their heights from each other" {
  expect mistakes_in([flat_route("r", ["A", "P", "P"])])
    == ["b:1: the route r depends on its own heights: r -> r"]
  expect mistakes_in([
    flat_route("r", ["A", "P", "Q"]),
    flat_route("s", ["R", "Q", "B"]),
    flat_route("t", ["P", "R", "B"]),
  ]) == ["b:1: the route r depends on its own heights: r -> s -> t -> r"]
}

// The claims of `link` would still hold if it refused everything. Here each end of three routes is
// the mark (3) or the point of any of the routes, in every combination.
test "routes are refused just when they depend on each other in a circle" {
  for choice in 0..4.pow(6) {
    sources = List.filled_by(3, at => [choice / 16.pow(at) % 4, choice / 16.pow(at) / 4 % 4])
    var is_known = [false, false, false, true]
    for _ in 0..3 {
      for at, ends in sources { is_known[at] = is_known[ends[0]] and is_known[ends[1]] }
    }

    names: List<Text> = ["P0", "P1", "P2", "A"]
    mistakes = mistakes_in(List.filled_by(3, at => {
      flat_route("r{at}", [names[sources[at][0]], names[at], names[sources[at][1]]])
    }))

    if is_known.has(false) {
      expect mistakes is [only] and only.contains("depends on its own heights")
    } else {
      expect mistakes.is_empty()
    }
  }
}
