// Works out a whole run from the files' contents, without touching the files.
part proofs/update

import ./book { Route }
import ./cascade { Outcome }
import ./entries { Entry }
import ./inputs { BookFile }
import ./layout
import ./listing { Listing }
import ./marks { Marks }
import ./network { Survey }
import ./report { Report }
import ./rewrite

pub data Plan {
  new_contents: List<List<u8>>,  // one for each book, in the order that they were given
  report: Report,
  official: ProofOnly<Marks>,
  surveys: ProofOnly<List<Survey>>,
  outcomes: ProofOnly<List<Outcome>>,  // one for each survey
}

// The surveys are routes of these books. Each end is tied to the mark or the point that its row
// names, and the outcomes follow from those heights.
spec fn Plan.is_calculated_from(self, marks_file: [u8], books: [BookFile]) -> Bool {
  (every survey in @surveys {
    any file in books { book.is_read_from(survey.route, file.name, file.contents) }
  })
    and marks.are_read_from(@official, marks_file)
    and network.are_tied(@surveys, @official)
    and inputs.have_own_names(network.routes_of(@surveys))
    and network.is_in_order(@surveys)
    and cascade.are_settled(@surveys, @outcomes)
}

// Every row of the book belongs to one of the surveys, whose outcome the new contents show.
spec fn shows_outcomes(
  file: BookFile,
  surveys: [Survey],
  outcomes: [Outcome],
  official: Marks,
  new_contents: [u8],
) -> Bool {
  outcomes.size == surveys.size and every number in 1..layout.lines(file.contents).size + 1 {
    if layout.is_row(layout.line_at(file.contents, number)) {
      any at, survey in surveys {
        survey.route.has_line(number)
          and book.is_read_from(survey.route, file.name, file.contents)
          and is_written(survey.route, outcomes[at], official, new_contents)
      }
    }
  }
}

pub fn plan(marks_file: [u8], books: [BookFile]) -> Plan {
  claim if succeeds { result.is_calculated_from(marks_file, books) }
  claim if succeeds { result.new_contents.size == books.size }
  claim if succeeds {
    every at, file in books {
      shows_outcomes(
        file,
        result.surveys,
        result.outcomes,
        result.official,
        result.new_contents[at],
      )
    }
  }

  // No reading and no remark changes, so the audit never has to stop a save.
  claim if succeeds {
    every at, file in books {
      layout.has_same_field_data(file.contents, result.new_contents[at])
    }
  }

  claim if succeeds {
    result.report.has_flags() == any outcome in result.outcomes { not outcome.is_accepted() }
  }

  files = inputs.parse(marks_file, books)
  surveys = network.link(files.official, files.routes)
  outcomes = cascade.recalculate(surveys)
  report = report_on(surveys, outcomes, files.official)
  positions = positions_by_name(surveys)

  // The surveys hold a second copy of every route, which needn't stay while the books are written.
  spec linked = surveys
  _ = take surveys

  new_contents = List.filled_by(books.size, at => {
    fill_book(books[at], files.routes_of(at), positions, outcomes, files.official)
  })

  prove every at, file in books {
    shows_outcomes(file, linked, outcomes, files.official, new_contents[at])
  } by {
    book_is_filled(
      file,
      files.routes_of(at),
      linked,
      positions,
      outcomes,
      files.official,
      new_contents[at],
    )
  }

  Plan {
    new_contents,
    report,
    official: proof_only(files.official),
    surveys: proof_only(linked),
    outcomes: proof_only(outcomes),
  }
}

// Works out the same heights as `plan`, and fails with the same mistakes, but fills in no book.
pub fn list_heights(marks_file: [u8], books: [BookFile]) -> Listing {
  files = inputs.parse(marks_file, books)
  surveys = network.link(files.official, files.routes)
  Listing.new(surveys, cascade.recalculate(surveys))
}

// The list is made from the very surveys and outcomes that a run would write into the books.
// This only states that rule, and nothing calls it.
pub fn list_agrees_with_run(marks_file: [u8], books: [BookFile]) -> ProofOnly<Bool> {
  claim if succeeds { result }

  run = plan(marks_file, books)
  listed = list_heights(marks_file, books)
  proof_only(listed.is_of(run.surveys, run.outcomes))
}

fn positions_by_name(surveys: [Survey]) -> Map<Text, Size> {
  proved require inputs.have_own_names(network.routes_of(surveys))
  claim every at, survey in surveys { result.get(survey.route.name) == at }

  var positions = Map<Text, Size>()
  for at, survey in surveys { positions[survey.route.name] = at }

  positions
}

fn report_on(surveys: [Survey], outcomes: [Outcome], official: Marks) -> Report {
  require outcomes.size == surveys.size
  claim result.has_flags() == any outcome in outcomes { not outcome.is_accepted() }

  var report = Report.new()
  for at, survey in surveys {
    report.add(surveys, outcomes, at, entries.entries_for(survey.route, outcomes[at], official))
  }

  report
}

// The rows of the route's points show the entries that follow from its outcome.
spec fn is_written(route: Route, outcome: Outcome, official: Marks, contents: [u8]) -> Bool {
  every at, point in route.points {
    any entry: Entry {
      entries.is_entry_for(entry, route, outcome, official, at)
        and rewrite.shows(layout.line_at(contents, point.place.line), 5, entry)
    }
  }
}

// `positions` says, by a route's name, which of the outcomes is its own.
fn fill_book(
  file: BookFile,
  routes: [Route],
  positions: Map<Text, Size>,
  outcomes: [Outcome],
  official: Marks,
) -> List<u8> {
  proved require book.are_read_from(routes, file.name, file.contents)
  claim layout.has_same_field_data(file.contents, result)
  claim every route in routes { is_filled(route, positions, outcomes, official, result) }

  var replacements: rewrite.Replacements = Map()
  for count, route in routes {
    invariant rewrite.are_for_rows(replacements, file.contents)
    invariant every done in 0..count {
      positions.get(routes[done].name) is some(at)
        and at < outcomes.size
        and is_laid_out(routes[done], outcomes[at], official, replacements)
    }

    at = positions.get(route.name) else panic("every route is in a survey")
    rewrite.add_route(edit replacements, route, entries.entries_for(route, outcomes[at], official))
  }

  rewrite.apply(file.contents, replacements)
}
