// Reads a field book. README.md describes the format.
import ./leveling { Leg, Legs }
import ./notes
import ./text_file { Line, Place }
import ./units { Level, Tolerance, Written }

pub data Point {
  place: Place,
  name: Text,
  source_route: Text?,  // the ROUTE of "NAME @ ROUTE", which only a route's ends may have
  design: Level?,       // only a crest point has one
  old_correction: Written?,
  old_height: Written?,
}

pub data Route {
  place: Place,
  name: Text,
  tolerance: Tolerance,
  heading_line: Int,
  points: List<Point>,
  legs: Legs,
} where points.size == legs.size + 1

pub fn Route.start(self) -> read Point { @points[0] }

pub fn Route.end(self) -> read Point { @points[@legs.size] }

const default_tolerance: Tolerance = 120

// The remark comes after these. It's last so that it may contain anything, even a |.
pub const headings: List<Text> = [
  "point", "back", "fore", "distance", "design", "corr mm", "height", "note",
]

data Row {
  place: Place,
  point: Text,
  back: Text,
  fore: Text,
  distance: Text,
  design: Text,
  correction: Text,
  height: Text,
  note: Text,
}

// Fails at the first mistake.
pub fn parse(file: Str, contents: [u8]) -> List<Route> {
  lines = text_file.data_lines(file, contents)
  var routes = List<Route>(), first = 0
  for next in 1..=lines.size {
    if next < lines.size and is_row(lines[next]) { continue }
    routes.push(parse_route(lines[first], lines[first + 1..next]))
    first = next
  }

  routes
}

fn is_row(line: Line) -> Bool { line.bytes.has('|') }

fn parse_route(title: Line, table: [Line]) -> Route {
  (name, tolerance) = parse_title(title)
  heading = table.first() else fail title.place.mistake("the route {name} has no table")
  if heading.cells(headings.size) != headings or not has_every_column(heading) {
    fail heading.place.mistake("expected the heading \"{headings.join(" | ")} | remark\"")
  }

  rows = table[1..].map(line => split_row(line))
  if rows.size < 2 {
    fail title.place.mistake("the route {name} needs at least two points")
  }

  var points = List<Point>(), legs = List<Leg>()
  for at, row in rows {
    is_first = at == 0
    is_last = at == rows.size - 1
    if is_first and not (row.fore.is_empty() and row.distance.is_empty()) {
      fail row.place.mistake("a route's first point has no fore reading and no distance")
    }

    if is_last and not row.back.is_empty() {
      fail row.place.mistake("a route's last point has no back reading")
    }

    if not is_first { legs.push(parse_leg(rows[at - 1], row)) }
    points.push(parse_point(row, is_end: is_first or is_last))
  }

  Route { place: title.place, name, tolerance, heading_line: heading.place.line, points, legs }
}

fn parse_title(title: Line) -> (Text, Tolerance) {
  if is_row(title) {
    fail title.place.mistake("a line \"route NAME\" has to come before a table")
  }

  text = title.text()
  (name, tolerance) = match text.words().list() {
    ["route", word] => (word, default_tolerance)
    ["route", word, "tolerance", number] => (
      word,
      units.read_tolerance(number)
        else fail misread(title.place, "tolerance", number, units.tolerance_form),
    )
    else => fail title.place.mistake(
      "expected \"route NAME\", \"route NAME tolerance MM\", a row, or a remark that starts with #"
    )
  }

  text_file.check_name(title.place, name)
  (name, tolerance)
}

fn has_every_column(line: Line) -> Bool { line.bytes.count(byte => byte == '|') >= headings.size }

fn split_row(line: Line) -> Row {
  if not has_every_column(line) {
    fail line.place.mistake(
      "a row needs {headings.size} bars (|), even if its last cells are empty"
    )
  }

  cells = line.cells(headings.size)
  [point, back, fore, distance, design, correction, height, note] =
    cells else panic("the bars were counted")
  Row { place: line.place, point, back, fore, distance, design, correction, height, note }
}

fn parse_leg(from: Row, to: Row) -> Leg {
  Leg {
    back: parse_level(from.place, "back reading", from.back),
    fore: parse_level(to.place, "fore reading", to.fore),
    distance: units.read_distance(to.distance)
      else fail misread(to.place, "distance", to.distance, units.distance_form),
  }
}

fn parse_point(row: Row, is_end: Bool) -> Point {
  (name, source) = row.point.cut('@')
  text_file.check_name(row.place, name.trim())
  if source is some(route) {
    if not is_end {
      fail row.place.mistake("only a route's first and last points can have an @")
    }

    text_file.check_name(row.place, route.trim())
  }

  if not notes.is_generated(row.note) { fail misplaced(row.place, "note", row.note) }

  Point {
    place: row.place,
    name: name.trim(),
    source_route: source?.trim(),
    design: if row.design.is_empty() {
      none
    } else {
      parse_level(row.place, "design height", row.design)
    },
    old_correction: parse_old_correction(row),
    old_height: parse_old_height(row),
  }
}

fn parse_level(place: Place, what: Str, cell: Str) -> Level {
  units.read_level(cell) else fail misread(place, what, cell, units.level_form)
}

// This cell gets overwritten, so a design height that has slipped into it must not pass.
fn parse_old_correction(row: Row) -> Written? {
  if row.correction.is_empty() { return none }
  if units.read_millimeters(row.correction) is some(amount)
      and units.signed_millimeters(amount) == row.correction
      and Written.of(amount) is some(correction) {
    return correction
  }

  fail misplaced(row.place, "corr mm", row.correction)
}

fn parse_old_height(row: Row) -> Written? {
  if row.height.is_empty() { return none }
  if units.read_meters(row.height) is some(amount) and Written.of(amount) is some(height) {
    return height
  }

  fail misplaced(row.place, "height", row.height)
}

fn misread(place: Place, what: Str, cell: Str, form: Str) -> text_file.Mistake {
  if cell.is_empty() { return place.mistake("the {what} is missing") }
  place.mistake("the {what} \"{cell}\" isn't {form}")
}

fn misplaced(place: Place, column: Str, cell: Str) -> text_file.Mistake {
  place.mistake("\"{cell}\" would be overwritten in the {column} column; move it or remove it")
}
