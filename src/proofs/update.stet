// How the claims of each step add up to those of `plan`.
part of update

spec fn is_laid_out(
  route: Route,
  outcome: Outcome,
  official: Marks,
  replacements: rewrite.Replacements,
) -> Bool {
  every at, point in route.points {
    replacements.get(point.place.line) is some(text) and any entry: Entry {
      entries.is_entry_for(entry, route, outcome, official, at) and rewrite.shows(text, 0, entry)
    }
  }
}

spec fn is_filled(
  route: Route,
  positions: Map<Text, Size>,
  outcomes: [Outcome],
  official: Marks,
  contents: [u8],
) -> Bool {
  positions.get(route.name) is some(at)
    and at < outcomes.size
    and is_written(route, outcomes[at], official, contents)
}

proof fn book_is_filled(
  file: BookFile,
  routes: [Route],
  surveys: [Survey],
  positions: Map<Text, Size>,
  outcomes: [Outcome],
  official: Marks,
  filled: [u8],
) {
  require book.are_read_from(routes, file.name, file.contents), outcomes.size == surveys.size
  require every route in routes {
    any survey in surveys { survey.route == route }
  }

  require every at, survey in surveys { positions.get(survey.route.name) == at }
  require every route in routes { is_filled(route, positions, outcomes, official, filled) }
  claim shows_outcomes(file, surveys, outcomes, official, filled)
}
