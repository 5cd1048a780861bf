// What a surveyor relies on when reading intermediate sights. It follows from the claims of the
// other modules, and none of it runs.
import ./book { Point, Route }
import ./cascade { Outcome }
import ./entries { Entry }
import ./layout { line_at, text_in }
import ./leveling { Adjustment }
import ./marks { Marks }
import ./network { Survey }
import ./units

// The rows from `first` on are sights, and the one at `end` ends their stretch.
spec fn are_sights_up_to(route: Route, first: Int, end: Int) -> Bool {
  0 <= first <= end < route.points.size
    and route.points[end].sight is none
    and every at in first..end { route.points[at].sight is not none }
}

// A sight's height differs from that of the point that ends its stretch by exactly the difference
// of the readings in their rows.
pub proof fn sight_agrees_with_end_of_stretch(
  route: Route,
  contents: [u8],
  adjustment: Adjustment,
  official: Marks,
  rows: [Entry],
  at: Int,
  end: Int,
) {
  require book.is_read_from(route, route.place.file, contents)
  require leveling.is_adjustment_of(adjustment, route.legs, route.tolerance)
  require rows.size == route.points.size
  require every position, row in rows {
    entries.is_entry_for(row, route, :adjusted(adjustment), official, position)
  }

  require at < end, are_sights_up_to(route, at, end)
  claim rows[at].height is some(sight_height)
    and rows[end].height is some(end_height)
    and route.points[at].sight is some(reading)
    and units.read_level(text_in(line_at(contents, route.points[end].place.line), 2)) is some(fore)
    and sight_height - end_height == fore - reading

  sights_share_a_leg(route, at, end)
}

proof fn sights_share_a_leg(route: Route, at: Int, end: Int) {
  require route.is_joined_by_legs(), at < end, are_sights_up_to(route, at, end)
  claim route.points[end].legs_before == route.points[at].legs_before + 1
  decreases end - at

  if at + 1 < end { sights_share_a_leg(route, at + 1, end) }
}

// The two surveys may have any sights, but the same legs, tolerance and known heights.
spec fn differ_only_in_rows(one: Survey, other: Survey) -> Bool {
  one.route.legs == other.route.legs
    and one.route.tolerance == other.route.tolerance
    and one.start == other.start
    and one.end == other.end
}

// No sight has a say in whether a survey is recalculated, in its error or in its corrections.
pub proof fn sights_change_no_outcome(one: Survey, other: Survey, earlier: [Outcome]) {
  require differ_only_in_rows(one, other)
  claim cascade.outcome_of(one, earlier) == cascade.outcome_of(other, earlier)
}

// Given that outcome, a row gets the same correction, height and note wherever it has moved to,
// and whatever sights stand around it.
pub proof fn sights_change_no_other_row(
  route: Route,
  at: Size,
  other: Route,
  other_at: Size,
  entry: Entry,
  other_entry: Entry,
  outcome: Outcome,
  official: Marks,
) {
  require route.is_joined_by_legs(), other.is_joined_by_legs(), route.legs == other.legs
  require entries.is_entry_for(entry, route, outcome, official, at)
  require entries.is_entry_for(other_entry, other, outcome, official, other_at)
  require route.points[at] == Point { ..other.points[other_at], place: route.points[at].place }
  claim entry == other_entry

  only_last_row_ends_route(route, at)
  only_last_row_ends_route(other, other_at)
}

proof fn only_last_row_ends_route(route: Route, at: Int) {
  require route.is_joined_by_legs(), 0 <= at < route.points.size
  claim (route.points[at].legs_before < route.legs.size) == (at < route.points.size - 1)
  decreases route.points.size - at

  if at + 1 < route.points.size { only_last_row_ends_route(route, at + 1) }
}
