// Decides what goes in the three cells of a row that this program fills.
import ./book { Point, Route }
import ./cascade { Outcome }
import ./leveling { Adjustment, Leg }
import ./marks { Marks }
import ./notes { Closure, Flag, Note }
import ./units { Level, Tenths }

pub data Entry { correction: Tenths?, height: Tenths?, note: Note }

// What belongs in the row of the route's point at this position.
pub spec fn is_entry_for(
  entry: Entry,
  route: Route,
  outcome: Outcome,
  official: Marks,
  at: Int,
) -> Bool {
  0 <= at < route.points.size
    and has_numbers_of(entry, route.points[at], route.legs, outcome)
    and has_flag_of(entry.note, route.points[at], outcome)
    and has_closure_of(entry.note, outcome, is_last: at == route.points.size - 1)
    and has_crest_note(entry, route.points[at].design)
    and has_check_of(entry, route.points[at], official)
}

// A survey that's held gets no new numbers, and any other gets those of its adjustment.
spec fn has_numbers_of(entry: Entry, point: Point, legs: [Leg], outcome: Outcome) -> Bool {
  :adjusted(adjustment) = outcome
    else return entry.height == point.old_height and entry.correction == point.old_correction

  at = point.legs_before
  height = entry.height else return false
  if point.sight is some(reading) {
    entry.correction is none
      and adjustment.heights.get(at) is some(above)
      and legs.get(at) is some(leg)
      and adjustment.corrections.get(at) is some(share)
      and height == above + leg.back - reading + share
  } else {
    adjustment.heights.get(at) == height
      and if entry.correction is some(share) {
        adjustment.corrections.get(at - 1) == share
      } else {
        at == 0
      }
  }
}

// Numbers from a route outside tolerance have that flag for as long as they're in the book.
spec fn has_flag_of(note: Note, point: Point, outcome: Outcome) -> Bool {
  is_unreliable = if outcome is :held {
    point.was_out_of_tolerance
  } else {
    not outcome.is_accepted()
  }

  (note.flag is some(:not_updated | :both)) == (outcome is :held)
    and (note.flag is some(:out_of_tolerance | :both)) == is_unreliable
}

// The last row of a recalculated route, and no other, states its closing error and its limit.
spec fn has_closure_of(note: Note, outcome: Outcome, is_last: Bool) -> Bool {
  if outcome is :adjusted(adjustment) and is_last {
    note.closure == Closure { error: adjustment.closing_error, limit: adjustment.limit }
  } else {
    note.closure is none
  }
}

// The crest note goes by the height that's entered beside it.
spec fn has_crest_note(entry: Entry, design: Level?) -> Bool {
  if design is some(wanted) and entry.height is some(height) and height < wanted {
    entry.note.shortfall == wanted - height
  } else {
    entry.note.shortfall is none
  }
}

// So does the check, which only a sight on an official mark gets.
spec fn has_check_of(entry: Entry, point: Point, official: Marks) -> Bool {
  if point.sight is not none
      and official.get(point.name) is some(known)
      and entry.height is some(height) {
    entry.note.check == height - known
  } else {
    entry.note.check is none
  }
}

pub fn entries_for(route: Route, outcome: Outcome, official: Marks) -> List<Entry> {
  claim result.size == route.points.size
  claim every at, entry in result { is_entry_for(entry, route, outcome, official, at) }

  List.filled_by(route.points.size, at => entry_for(route, outcome, official, at))
}

pub fn entry_for(route: Route, outcome: Outcome, official: Marks, at: Size) -> Entry {
  claim is_entry_for(result, route, outcome, official, at)
  claim result.note.is_possible(is_sight: route.points[at].sight is not none)

  point = route.points[at]
  :adjusted(adjustment) = outcome else return held_entry(point, official)
  (correction, height) = new_numbers(point, route.legs, adjustment)
  closure = Closure { error: adjustment.closing_error, limit: adjustment.limit }
  Entry {
    correction,
    height,
    note: Note {
      flag: if adjustment.is_within_tolerance() { none } else { Flag.out_of_tolerance },
      shortfall: shortfall(point.design, height),
      check: check(point, height, official),
      closure: if at == route.points.size - 1 { closure } else { none },
    },
  }
}

// A row's correction and height. A sight shows no correction, so that the column still cancels the
// closing error.
fn new_numbers(point: Point, legs: [Leg], adjustment: Adjustment) -> (Tenths?, Tenths) {
  at = point.legs_before
  if point.sight is some(reading) { return (none, adjustment.sight_height(legs, at, reading)) }
  (if at == 0 { none } else { adjustment.corrections[at - 1] }, adjustment.heights[at])
}

fn held_entry(point: Point, official: Marks) -> Entry {
  Entry {
    correction: point.old_correction,
    height: point.old_height,
    note: Note {
      flag: if point.was_out_of_tolerance { Flag.both } else { Flag.not_updated },
      shortfall: shortfall(point.design, point.old_height),
      check: check(point, point.old_height, official),
      closure: none,
    },
  }
}

fn shortfall(design: Level?, height: Tenths?) -> Tenths? {
  gap = (try design) - (try height)
  if gap > 0 { gap } else { none }
}

fn check(point: Point, height: Tenths?, official: Marks) -> Tenths? {
  if point.sight is none { return none }
  (try height) - (try official.get(point.name))
}
