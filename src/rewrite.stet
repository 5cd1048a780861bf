// Puts new entries into a book's text. Every other byte is copied, and no line is added or removed.
import ./book { Route }
import ./entries { Entry }
import ./units

// This program's three cells lie between these two bars of a row, counted from 1.
const opening_bar = 5
const closing_bar = 8

// By line number, the text to put between those bars.
pub type Replacements = Map<Int, Text>

data Cells { correction: Text, height: Text, note: Text }

// Lays out a route's cells. The heading's are included, so that the columns line up.
pub fn add_route(edit replacements: Replacements, route: Route, rows: [Entry]) {
  require rows.size == route.points.size

  heading = Cells {
    correction: book.headings[opening_bar],
    height: book.headings[opening_bar + 1],
    note: book.headings[opening_bar + 2],
  }

  var table: List<(Int, Cells)> = [(route.heading_line, heading)]
  for at, point in route.points { table.push((point.place.line, cells_of(rows[at]))) }

  var correction_width = 0, height_width = 0, note_width = 0
  for (_, cells) in table {
    correction_width = max(correction_width, cells.correction.size)
    height_width = max(height_width, cells.height.size)
    note_width = max(note_width, cells.note.size)
  }

  for (line, cells) in table {
    correction = cells.correction.pad_start(correction_width)
    height = cells.height.pad_start(height_width)
    replacements[line] = " {correction} | {height} | {cells.note.pad_end(note_width)} "
  }
}

fn cells_of(entry: Entry) -> Cells {
  Cells {
    correction: entry.correction.map(amount => units.signed_millimeters(amount)) else "",
    height: entry.height.map(amount => units.meters(amount)) else "",
    note: entry.note.text(),
  }
}

pub fn apply(contents: [u8], replacements: Replacements) -> List<u8> {
  var output = List<u8>()
  for index, line in contents.split('\n').list() {
    if index > 0 { output.push('\n') }
    if replacements.get(index + 1) is some(cells) {
      output.extend(line[..=find_bar(line, opening_bar)])
      output.extend(cells)
      output.extend(line[find_bar(line, closing_bar)..])
    } else {
      output.extend(line)
    }
  }

  output
}

fn find_bar(row: [u8], number: Int) -> Size {
  var seen = 0
  for at, byte in row {
    if byte == '|' { seen += 1 }
    if seen == number { return at }
  }

  panic("a row that was read has all of its bars")
}
