// The heights of a folder's turning points, as the list of marks for another folder.
part proofs/listing

import system
import ./book { Point, Route }
import ./cascade { Outcome }
import ./entries { Entry }
import ./network { Survey }
import ./text_file { Place }
import ./units { Level }

pub data Mark { name: Text, height: Level, place: Place }

pub data Listing {
  marks: List<Mark>,
  has_flags: Bool,  // whether some route is outside tolerance or not updated, and so gives no marks
}

spec fn is_named(route: Route, position: Int, name: Text) -> Bool {
  0 < position < route.points.size - 1
    and route.points[position].sight is none
    and route.points[position].name == name
}

// This row is a turning point, and no other in any route has its name.
spec fn has_own_name(surveys: [Survey], at: Int, position: Int) -> Bool {
  surveys.get(at) is some(own)
    and own.route.points.get(position) is some(point)
    and every other_at, survey in surveys {
      every other in 0..survey.route.points.size {
        is_named(survey.route, other, point.name) == (other_at == at and other == position)
      }
    }
}

// The point's height, if its route supplies heights.
spec fn supplied_height(point: Point, outcome: Outcome) -> Int? {
  :adjusted(adjustment) = outcome else return none
  if outcome.is_accepted() and adjustment.heights.get(point.legs_before) is some(height) {
    height
  } else {
    none
  }
}

spec fn is_mark_of(mark: Mark, point: Point, outcome: Outcome) -> Bool {
  mark.name == point.name
    and mark.place == point.place
    and supplied_height(point, outcome) == mark.height
}

spec fn is_from(mark: Mark, surveys: [Survey], outcomes: [Outcome]) -> Bool {
  outcomes.size == surveys.size and any at, survey in surveys {
    any position, point in survey.route.points {
      has_own_name(surveys, at, position) and is_mark_of(mark, point, outcomes[at])
    }
  }
}

// If the route supplies a height for the point, within 100 km of 0, the marks have it.
spec fn is_among(marks: [Mark], point: Point, outcome: Outcome) -> Bool {
  if supplied_height(point, outcome) is some(height) and height.abs() <= 1_000_000_000 {
    any mark in marks { is_mark_of(mark, point, outcome) }
  } else {
    true
  }
}

// The marks are just the turning points that have names of their own, and heights to supply.
pub spec fn Listing.is_of(self, surveys: [Survey], outcomes: [Outcome]) -> Bool {
  outcomes.size == surveys.size
    and (every mark in @marks { is_from(mark, surveys, outcomes) })
    and (every at, survey in surveys {
      every position, point in survey.route.points {
        if has_own_name(surveys, at, position) { is_among(@marks, point, outcomes[at]) }
      }
    })
    and @has_flags == any outcome in outcomes { not outcome.is_accepted() }
}

// A mark's height is the one that a run enters in its point's row, and never beside a flag.
pub proof fn mark_agrees_with_row(
  mark: Mark,
  entry: Entry,
  route: Route,
  outcome: Outcome,
  official: Map<Text, Level>,
  position: Int,
) {
  require entries.is_entry_for(entry, route, outcome, official, position)
  require is_named(route, position, mark.name), is_mark_of(mark, route.points[position], outcome)
  claim entry.height is some(height) and height == mark.height
  claim entry.note.flag is none
}

spec fn have_own_names(marks: [Mark]) -> Bool {
  every later in 0..marks.size {
    every earlier in 0..later { marks[earlier].name != marks[later].name }
  }
}

pub fn Listing.new(surveys: [Survey], outcomes: [Outcome]) -> Listing {
  require outcomes.size == surveys.size
  claim result.is_of(surveys, outcomes)
  claim have_own_names(result.marks)

  rows = find_names(surveys)
  var marks = List<Mark>()
  for _, row in rows {
    invariant every mark in marks {
      is_from(mark, surveys, outcomes) and not _rest.has(mark.name)
    }

    invariant have_own_names(marks)
    invariant every at, survey in surveys {
      every position, point in survey.route.points {
        if has_own_name(surveys, at, position) and not _rest.has(point.name) {
          is_among(marks, point, outcomes[at])
        }
      }
    }

    if row is some((at, position))
        and mark_for(surveys[at].route.points[position], outcomes[at]) is some(mark) {
      marks.push(mark)
    }
  }

  // A name that isn't UTF-8 has other bytes on the disk than in its text.
  marks.sort_by(mark => (system.raw_name_bytes(mark.place.file), mark.place.line))
  Listing { marks, has_flags: outcomes.any(outcome => not outcome.is_accepted()) }
}

// For each name of a turning point, the positions of its survey and its row, or none if it's
// shared.
type NamedRows = Map<Text, (Size, Size)?>

fn find_names(surveys: [Survey]) -> NamedRows {
  claim every name, row in result {
    if row is some((at, position)) {
      has_own_name(surveys, at, position) and surveys[at].route.points[position].name == name
    }
  }

  claim every at, survey in surveys {
    every position, point in survey.route.points {
      if has_own_name(surveys, at, position) {
        result.get(point.name) is some(some(row)) and row.0 == at and row.1 == position
      }
    }
  }

  var rows: NamedRows = Map()
  for at, survey in surveys {
    invariant are_found(rows, surveys, at, 0)

    for position, point in survey.route.points {
      invariant are_found(rows, surveys, at, position)

      if not survey.route.has_turning_point_at(position) { continue }
      row: (Size, Size)? = if rows.has(point.name) { none } else { (at, position) }
      rows[point.name] = row
    }
  }

  rows
}

// A flagged route supplies no heights, to another folder's surveys any more than to this one's.
// A height that isn't a Level would have the whole list refused there.
fn mark_for(point: Point, outcome: Outcome) -> Mark? {
  :adjusted(adjustment) = outcome else return none
  if not adjustment.is_within_tolerance() { return none }
  height = try Level.of(adjustment.heights[point.legs_before])
  Mark { name: point.name, height, place: point.place }
}

pub fn Listing.to_lines(self) -> List<Text> {
  @marks.map(mark => "{mark.name} | {units.meters(mark.height)} | {mark.place}")
}
