// What a run tells the surveyor about each route.
import ./book { Point, Route }
import ./cascade { Outcome }
import ./entries { Entry }
import ./network { Survey }
import ./notes { Closure, Flag }
import ./units

pub type Report {
  lines: List<Text> = [],
  routes: Int = 0,
  out_of_tolerance: Size = 0,
  held: Size = 0,
  low_points: Int = 0,
}

pub fn Report.new() -> Report { Report {} }

// Adds the survey at this position, whose rows get these entries.
pub fn Report.add(edit self, surveys: [Survey], outcomes: [Outcome], at: Size, rows: [Entry]) {
  claim @has_flags() == ((old self).has_flags() or not outcomes[at].is_accepted())

  route = surveys[at].route
  @routes += 1
  var status = ""
  if outcomes[at] is :adjusted(adjustment) {
    if not adjustment.is_within_tolerance() {
      @out_of_tolerance += 1
      status.add("{Flag.out_of_tolerance.text}; ")
    }

    closure = Closure { error: adjustment.closing_error, limit: adjustment.limit }
    status.add("{closure.text()}; {describe_changes(route, rows)}")
  } else {
    @held += 1
    sources = failed_sources(surveys, outcomes, at).join(" or ")
    flag: Flag = if rows.any(row => row.note.flag is some(:both)) { :both } else { :not_updated }
    status.add("{flag.text}; it gets no height from {sources}")
  }

  @lines.push("{route.place}: route {route.name}: {status}")
  for position, point in route.points {
    note = rows[position].note
    if note.shortfall is some(amount) {
      @low_points += 1
      @lines.push(
        point_line(point, "is {units.millimeters(amount)} mm below design height", note.flag)
      )
    }

    if note.check is some(amount) {
      finding = "reads {units.signed_millimeters(amount)} mm from its official height"
      @lines.push(point_line(point, finding, note.flag))
    }
  }
}

fn point_line(point: Point, finding: Str, flag: Flag?) -> Text {
  caution = if flag is some(raised) { " ({raised.text})" } else { "" }
  "{point.place}:   {point.name} {finding}{caution}"
}

pub fn Report.has_flags(self) -> Bool { @out_of_tolerance + @held > 0 }

pub fn Report.to_lines(self) -> List<Text> {
  routes = @routes.with_noun("route", "routes")
  low_points = @low_points.with_noun("crest point", "crest points")
  flags = "{@out_of_tolerance} out of tolerance, {@held} not updated"
  @lines + ["{routes}, {flags}; {low_points} below design height"]
}

fn failed_sources(surveys: [Survey], outcomes: [Outcome], at: Size) -> List<Text> {
  var names = List<Text>()
  for anchor in [surveys[at].start, surveys[at].end] {
    if anchor is :surveyed(id) and not outcomes[id.route].is_accepted() {
      names.push_unique(surveys[id.route].route.name)
    }
  }

  names
}

fn describe_changes(route: Route, rows: [Entry]) -> Text {
  var added = 0, shifts = List<Int>()
  for at, point in route.points {
    new_height = rows[at].height else panic("every row of a recalculated route has a height")
    match point.old_height {
      none => added += 1
      some(height) => if height != new_height { shifts.push(new_height - height) }
    }
  }

  var parts = List<Text>()
  if added > 0 {
    parts.push("{added.with_noun("height", "heights")} filled in")
  }

  if shifts.max_by(shift => shift.abs()) is some(largest) {
    count = shifts.size.with_noun("height", "heights")
    parts.push("{count} changed, by up to {units.signed_millimeters(largest)} mm")
  }

  if parts.is_empty() { "no height changed" } else { parts.join(", ") }
}
