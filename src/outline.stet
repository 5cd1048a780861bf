// Makes out a book's routes from the look of its lines, any of which may have a mistake. The reader
// looks ahead with these functions, so that it blames the line that's wrong and not one near it.
// Nothing here refuses a line.
import ./layout
import ./text_file { Line }

// The remark comes after these. It's last so that it may contain anything, even a |.
pub table Column | heading: Str {
  point          | "point"
  back           | "back"
  fore           | "fore"
  distance       | "distance"
  design         | "design"
  correction     | "corr mm"
  height         | "height"
  note           | "note"
}

pub const sight_prefix = "IS "

// The NAME and MM of "route NAME" or "route NAME tolerance MM", as they're written.
pub data Title { name: [u8], tolerance: [u8]? }

pub fn title_in(line: Line) -> Title? {
  if line.bytes.has('|') { return none }
  match line.bytes.trim().words().list() {
    ["route", name] => Title { name, tolerance: none }
    ["route", name, "tolerance", tolerance] => Title { name, tolerance }
    else => none
  }
}

// Whether the first of these lines starts a route. A remark such as "route closed" that has lost
// its
// # has a title's form, but a row with a fore reading can't start a table.
pub fn starts_route(lines: [Line]) -> Bool {
  title_in(lines[0]) is not none
    and not (lines.get(1) is some(next)
      and fits_table(next)
      and has_every_column(next)
      and has_number(next, :fore))
}

// Whether a line can be a heading or a row. One that's ruled with dashes can't, even with bars.
pub fn fits_table(line: Line) -> Bool {
  line.bytes.has('|')
    and not line.bytes.trim().starts_with("#")
    and not (line.bytes.all(byte => byte is '-' | '=' | '+' | ':' | '|' or byte.is_space())
      and line.bytes.any(byte => byte is '-' | '='))
}

pub fn has_every_column(line: Line) -> Bool {
  claim result == (layout.cells(line.bytes).size > 8)

  line.bytes.count(byte => byte == '|') >= Column.all.size
}

// Whether a table has fewer than two points, however its lines are mended.
pub fn is_too_short(table: [Line]) -> Bool {
  lacks_heading = table.first() is some(line) and has_number(line, :back)
  rows = if lacks_heading { table.size } else { table.size - 1 }
  rows < 2 and table.all(line => fits_table(line) and not line.has_lone_cr())
}

// Whether the first point in these lines that isn't a sight ends a leg. If it doesn't, or there's
// none, a misplaced line may be all that keeps the row above them from being its route's last.
pub fn has_next_leg(below: [Line]) -> Bool {
  for line in below {
    if not fits_table(line) or peek(line, :fore).starts_with(sight_prefix) { continue }
    if has_number(line, :fore) or has_number(line, :distance) { return true }
    if has_every_column(line) { return false }
  }

  false
}

// A line that has too few bars has nothing in its last columns.
fn peek(line: Line, column: Column) -> [u8] {
  (line.bytes.split('|').get(Int(column)) else []).trim()
}

fn has_number(line: Line, column: Column) -> Bool {
  peek(line, column).any(byte => byte.is_digit())
}
