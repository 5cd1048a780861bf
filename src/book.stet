// Reads a field book. README.md describes the format.
part proofs/book

import ./layout { line_at, text_in }
import ./leveling { Leg, Legs }
import ./notes
import ./outline { Column, sight_prefix }
import ./text_file { Line, Place }
import ./units { Level, Tolerance, Written }

pub data Point {
  place: Place,
  name: Text,
  source_route: Text?,  // the ROUTE of "NAME @ ROUTE", which only a route's ends may have
  design: Level?,       // only a crest point has one
  sight: Level?,        // the reading of an intermediate sight, which takes no part in the legs
  legs_before: Size,    // how many of the route's legs end in this row or above it
  old_correction: Written?,
  old_height: Written?,
  was_out_of_tolerance: Bool,  // whether the row's note says so of those two numbers
}

pub data Route {
  place: Place,
  name: Text,
  tolerance: Tolerance,
  heading_line: Int,
  points: List<Point>,  // one for each row
  legs: Legs,           // from each point that isn't a sight to the next such point
} where points.size > legs.size and points[points.size - 1].sight is none

pub fn Route.start(self) -> read Point { @points[0] }

pub fn Route.end(self) -> read Point { @points[@points.size - 1] }

// A turning point ends one leg and starts the next, so it's neither an end of its route nor a
// sight.
pub fn Route.has_turning_point_at(self, position: Size) -> Bool {
  0 < position < @points.size - 1 and @points[position].sight is none
}

const default_tolerance: Tolerance = 120

// A line that isn't a row may have been meant as a remark, even if it has a bar.
const remark_hint = "a remark starts with #"

pub const headings: List<Text> = Column.all.map(column => "{column.heading}")

data Row {
  place: Place,
  point: Text,
  back: Text,
  fore: Text,
  distance: Text,
  design: Text,
  correction: Text,
  height: Text,
  note: Text,
}

// The point has the name and the numbers that are in this row, each from its own column.
pub spec fn is_point_in(point: Point, row: [u8]) -> Bool {
  (name, source) = layout.cell(row, 0).cut('@')
  point.name == name.trim()
    and (if source is some(route) {
      point.source_route is some(named) and named == route.trim()
    } else {
      point.source_route is none
    })
    and point.design == units.read_level(text_in(row, 4))
    and (point.design is none) == text_in(row, 4).is_empty()
    and point.sight == sight_in(row)
    and point.old_correction == units.read_millimeters(text_in(row, 5))
    and point.old_height == units.read_meters(text_in(row, 6))
    and point.was_out_of_tolerance == notes.is_warning(layout.cell(row, 7))
    and may_be_overwritten(row)
}

spec fn sight_in(row: [u8]) -> Level? {
  units.read_level((try text_in(row, 2).strip_prefix("IS ")).trim_chars(" "))
}

// The three cells that this program fills hold a height, and otherwise only what it could have
// written. It never writes a correction without a height.
spec fn may_be_overwritten(row: [u8]) -> Bool {
  (text_in(row, 5).is_empty()
      or (is_correction(text_in(row, 5)) and not text_in(row, 6).is_empty()))
    and (text_in(row, 6).is_empty() or units.read_meters(text_in(row, 6)) is not none)
    and notes.is_wording(layout.cell(row, 7), is_sight: sight_in(row) is not none)
}

spec fn is_correction(text: Str) -> Bool {
  units.read_millimeters(text) is some(amount) and text == units.signed_text(amount)
}

// The back reading is on the point that a leg leaves, and the rest on the one that it reaches.
spec fn has_readings_of(legs: [Leg], point: Point, row: [u8]) -> Bool {
  if point.sight is not none { return true }
  (if legs.get(point.legs_before) is some(left) { units.read_level(text_in(row, 1)) == left.back })
    and if legs.get(point.legs_before - 1) is some(reached) {
      units.read_level(text_in(row, 2)) == reached.fore
        and units.read_distance(text_in(row, 3)) == reached.distance
    }
}

// After the first point, each that isn't a sight ends one more leg.
spec fn count_legs(points: [Point]) -> Bool {
  every at, point in points {
    if at == 0 {
      point.sight is none and point.legs_before == 0
    } else {
      point.legs_before == points[at - 1].legs_before + if point.sight is none { 1 } else { 0 }
    }
  }
}

// The legs run from the first point to the last, through every point that isn't a sight.
pub spec fn Route.is_joined_by_legs(self) -> Bool {
  count_legs(@points) and @points[@points.size - 1].legs_before == @legs.size
}

// The line is "route NAME" or "route NAME tolerance MM". Without a tolerance, that's 12 mm.
spec fn is_title(line: [u8], name: Text, tolerance: Int) -> Bool {
  words = line.trim().word_list()
  words.size >= 2
    and words[1] == name
    and if words.size == 4 {
      units.read_tolerance(layout.as_text(words[3])) == tolerance
    } else {
      words.size == 2 and tolerance == 120
    }
}

// The route's title comes first, and it has every line from there to its end that isn't a remark.
spec fn is_under_title(route: Route, contents: [u8]) -> Bool {
  title = line_at(contents, route.place.line)
  route.place.line < route.heading_line
    and layout.has_data(title)
    and is_title(title, route.name, route.tolerance)
    and every number in route.place.line + 1..route.last_line() {
      if layout.has_data(line_at(contents, number)) { route.has_line(number) }
    }
}

pub spec fn has_row_at(contents: [u8], number: Int) -> Bool {
  2 <= number <= layout.lines(contents).size and layout.is_row(line_at(contents, number))
}

// The route's heading and points are rows of the book, in order, and its numbers are theirs.
pub spec fn is_read_from(route: Route, file: Str, contents: [u8]) -> Bool {
  route.place.file == file
    and is_under_title(route, contents)
    and has_row_at(contents, route.heading_line)
    and route.is_in_line_order()
    and route.is_joined_by_legs()
    and every point in route.points {
      has_row_at(contents, point.place.line)
        and is_point_in(point, line_at(contents, point.place.line))
        and has_readings_of(route.legs, point, line_at(contents, point.place.line))
    }
}

pub spec fn Route.is_in_line_order(self) -> Bool {
  every at, point in @points {
    @heading_line < point.place.line <= @last_line()
      and every earlier in 0..at { @points[earlier].place.line < point.place.line }
  }
}

pub spec fn Route.last_line(self) -> Int { @points[@points.size - 1].place.line }

pub spec fn Route.has_line(self, number: Int) -> Bool {
  number == @heading_line or any point in @points { point.place.line == number }
}

// No two of the routes share a row.
spec fn are_apart(routes: [Route]) -> Bool {
  every later in 0..routes.size {
    every earlier in 0..later { routes[earlier].last_line() < routes[later].heading_line }
  }
}

// Every row of the book is in one of the routes.
spec fn cover_rows(routes: [Route], contents: [u8]) -> Bool {
  every number in 1..layout.lines(contents).size + 1 {
    if layout.is_row(line_at(contents, number)) {
      any route in routes { route.has_line(number) }
    }
  }
}

pub spec fn are_read_from(routes: [Route], file: Str, contents: [u8]) -> Bool {
  (every route in routes { is_read_from(route, file, contents) })
    and are_apart(routes)
    and cover_rows(routes, contents)
}

// Fails at the mistake on the earliest line, so each line is judged in full before the next.
pub fn parse(file: Str, contents: [u8]) -> List<Route> {
  claim if succeeds { are_read_from(result, file, contents) }

  lines = text_file.lines_to_judge(file, contents)
  var routes = List<Route>(), first = 0
  while first < lines.size {
    invariant are_apart(routes)
    invariant if first < lines.size {
      every route in routes { route.last_line() < lines[first].place.line }
    }

    invariant every done in 0..first {
      if lines[done].bytes.has('|') {
        any route in routes { route.has_line(lines[done].place.line) }
      }
    }

    // Only a title ends a route, so that a stray line can't cut one short.
    var next = first + 1
    while next < lines.size and not outline.starts_route(lines[next..]) { next += 1 }
    route = parse_route(lines[first], lines[first + 1..next])
    proof table_is_in_book(route, lines, first, next, file, contents)
    routes.push(route)
    first = next
  }

  prove every number in 1..layout.lines(contents).size + 1 {
    if layout.is_row(line_at(contents, number)) {
      line_at(contents, number).has('|') and layout.has_data(line_at(contents, number))
    }
  }

  routes
}

fn parse_route(title: Line, table: [Line]) -> Route {
  claim if succeeds { result.place == title.place and not title.bytes.has('|') }
  claim if succeeds { is_title(title.bytes, result.name, result.tolerance) }
  claim if succeeds {
    not layout.is_remark(title.bytes) and is_table_of(result, table)
  }

  (name, tolerance) = parse_title(title)
  heading = table.first() else fail title.place.mistake("the route {name} has no table")
  if outline.is_too_short(table) {
    fail title.place.mistake("the route {name} needs at least two points")
  }

  check_heading(heading)

  // `back` is the reading on the latest point that isn't a sight.
  var points = List<Point>(), legs = List<Leg>(), back: Level? = none
  for at, line in table[1..] {
    invariant at == 0 or points[at - 1].legs_before == legs.size
    invariant every done, point in points {
      point.legs_before <= legs.size
        and if point.sight is none and point.legs_before == legs.size and back is not none {
          units.read_level(text_in(table[done + 1].bytes, 1)) == back
        }
    }

    row = split_row(line)
    below = table[at + 2..]
    is_start = at == 0
    if is_start { check_first_row(row) }
    if below.is_empty() { check_last_row(row) }
    sight = parse_sight(row)

    // The route ends at a row that has no back reading and no leg below it. If the table goes on
    // past that row, the mistake is further down.
    is_end =
      not is_start and sight is none and row.back.is_empty() and not outline.has_next_leg(below)
    if sight is none {
      if not is_start { legs.push(parse_leg(back, row)) }
      back = if is_end { none } else { parse_level(row.place, "back reading", row.back) }
    }

    points.push(
      parse_point(row, sight, legs_before: legs.size, may_have_source: is_start or is_end)
    )
  }

  Route { place: title.place, name, tolerance, heading_line: heading.place.line, points, legs }
}

fn refuse_stray_in_table(line: Line) {
  line.refuse_lone_cr_or_leading_hash()
  if not outline.fits_table(line) { fail stray(line) }
}

fn check_heading(line: Line) {
  claim if succeeds { layout.is_row(line.bytes) }

  refuse_stray_in_table(line)
  if line.cells(headings.size) != headings or not outline.has_every_column(line) {
    fail line.place.mistake(
      "expected the heading \"{headings.join(" | ")} | remark\"; {remark_hint}"
    )
  }
}

fn parse_title(title: Line) -> (Text, Tolerance) {
  claim if succeeds {
    is_title(title.bytes, result.0, result.1) and not title.bytes.has('|')
  }

  title.refuse_lone_cr_or_leading_hash()
  if title.bytes.has('|') {
    fail title.place.mistake("a line \"route NAME\" has to come before a table; {remark_hint}")
  }

  written = outline.title_in(title) else fail stray(title)
  name = written.name.utf8() else fail stray(title)
  tolerance = if written.tolerance is some(word) {
    number = word.utf8() else fail stray(title)
    units.read_tolerance(number)
      else fail misread(title.place, "tolerance", number, units.tolerance_form)
  } else {
    default_tolerance
  }

  text_file.check_name(title.place, name)
  (name, tolerance)
}

fn split_row(line: Line) -> Row {
  claim if succeeds { result.is_split_from(line) }

  refuse_stray_in_table(line)
  if not outline.has_every_column(line) {
    fail line.place.mistake(
      "a row needs {headings.size} bars (|), even if its last cells are empty; {remark_hint}"
    )
  }

  cells = line.cells(headings.size)
  [point, back, fore, distance, design, correction, height, note] =
    cells else panic("the bars were counted")
  Row { place: line.place, point, back, fore, distance, design, correction, height, note }
}

fn check_first_row(row: Row) {
  refuse_sight(row)
  if not row.fore.is_empty() or not row.distance.is_empty() {
    fail row.place.mistake("a route's first point has no fore reading and no distance")
  }
}

fn check_last_row(row: Row) {
  refuse_sight(row)
  if not row.back.is_empty() {
    fail row.place.mistake("a route's last point has no back reading")
  }
}

fn refuse_sight(end: Row) {
  if end.fore.starts_with(sight_prefix) {
    fail end.place.mistake("a route can't start or end with an intermediate sight")
  }
}

fn parse_leg(back: Level?, to: Row) -> Leg {
  fore = parse_level(to.place, "fore reading", to.fore)
  distance = units.read_distance(to.distance)
    else fail misread(to.place, "distance", to.distance, units.distance_form)
  Leg { back: back else panic("a route that goes on has a back reading"), fore, distance }
}

// Returns the row's reading if it's an intermediate sight.
fn parse_sight(row: Row) -> Level? {
  claim if succeeds {
    every line: Line {
      if row.is_split_from(line) { result == sight_in(line.bytes) }
    }
  }

  reading = try row.fore.strip_prefix(sight_prefix)
  if not row.back.is_empty() or not row.distance.is_empty() or row.point.has('@') {
    fail row.place.mistake("an intermediate sight has no back reading, no distance and no @")
  }

  parse_level(row.place, "sight's reading", reading.trim_chars(" "))
}

fn parse_point(row: Row, sight: Level?, legs_before: Size, may_have_source: Bool) -> Point {
  claim if succeeds { result.sight == sight and result.legs_before == legs_before }
  claim if succeeds {
    every line: Line {
      if row.is_split_from(line) and sight == sight_in(line.bytes) {
        result.place == line.place and is_point_in(result, line.bytes)
      }
    }
  }

  (name, source) = row.point.cut('@')
  text_file.check_name(row.place, name.trim())
  if source is some(route) {
    if not may_have_source {
      fail row.place.mistake("only a route's first and last points can have an @")
    }

    text_file.check_name(row.place, route.trim())
  }

  if not notes.is_generated(row.note, is_sight: sight is not none) {
    fail misplaced(row.place, "note", row.note)
  }

  Point {
    place: row.place,
    name: name.trim(),
    source_route: source?.trim(),
    design: if row.design.is_empty() {
      none
    } else {
      parse_level(row.place, "design height", row.design)
    },
    sight,
    legs_before,
    old_correction: parse_old_correction(row),
    old_height: parse_old_height(row),
    was_out_of_tolerance: row.note.starts_with(notes.Flag.out_of_tolerance.text),
  }
}

fn parse_level(place: Place, what: Str, cell: Str) -> Level {
  units.read_level(cell) else fail misread(place, what, cell, units.level_form)
}

// This cell gets overwritten, so a design height that has slipped into it must not pass. One
// such as -1.5 looks like a correction, but has no height beside it.
fn parse_old_correction(row: Row) -> Written? {
  if row.correction.is_empty() { return none }
  if not row.height.is_empty()
      and units.read_millimeters(row.correction) is some(amount)
      and units.signed_millimeters(amount) == row.correction
      and Written.of(amount) is some(correction) {
    return correction
  }

  fail misplaced(row.place, "corr mm", row.correction)
}

fn parse_old_height(row: Row) -> Written? {
  if row.height.is_empty() { return none }
  if units.read_meters(row.height) is some(amount) and Written.of(amount) is some(height) {
    return height
  }

  fail misplaced(row.place, "height", row.height)
}

fn stray(line: Line) -> text_file.Mistake {
  if line.bytes.utf8() is none {
    return line.place.mistake("everything but a remark has to be UTF-8; {remark_hint}")
  }

  line.unexpected(
    "\"route NAME\", \"route NAME tolerance MM\", a row, or a remark that starts with #"
  )
}

fn misread(place: Place, what: Str, cell: Str, form: Str) -> text_file.Mistake {
  if cell.is_empty() { return place.mistake("the {what} is missing") }
  place.mistake("the {what} \"{cell}\" isn't {form}")
}

fn misplaced(place: Place, column: Str, cell: Str) -> text_file.Mistake {
  place.mistake("\"{cell}\" would be overwritten in the {column} column; move it or remove it")
}
