// Puts new entries into a book's text. Every other byte is copied, and no line is added or removed.
part proofs/rewrite

import ./book { Route }
import ./entries { Entry }
import ./layout
import ./units

// This program's three cells lie between these two bars of a row, counted from 1.
const opening_bar = 5
const closing_bar = 8

// By line number, the text to put between those bars.
pub type Replacements = Map<Int, Text>

data Cells { correction: Text, height: Text, note: Text }

// Lays out a route's cells. The heading's are included, so that the columns line up.
pub fn add_route(edit replacements: Replacements, route: Route, rows: [Entry]) {
  require rows.size == route.points.size

  heading = Cells {
    correction: book.headings[opening_bar],
    height: book.headings[opening_bar + 1],
    note: book.headings[opening_bar + 2],
  }

  var table: List<(Int, Cells)> = [(route.heading_line, heading)]
  for at, point in route.points { table.push((point.place.line, cells_of(rows[at]))) }

  var correction_width = 0, height_width = 0, note_width = 0
  for (_, cells) in table {
    correction_width = max(correction_width, cells.correction.size)
    height_width = max(height_width, cells.height.size)
    note_width = max(note_width, cells.note.size)
  }

  for (line, cells) in table {
    correction = cells.correction.pad_start(correction_width)
    height = cells.height.pad_start(height_width)
    replacements[line] = " {correction} | {height} | {cells.note.pad_end(note_width)} "
  }
}

fn cells_of(entry: Entry) -> Cells {
  Cells {
    correction: entry.correction.map(amount => units.signed_millimeters(amount)) else "",
    height: entry.height.map(amount => units.meters(amount)) else "",
    note: entry.note.text(),
  }
}

// A replacement is three cells, for a row of the book.
pub spec fn are_for_rows(replacements: Replacements, contents: [u8]) -> Bool {
  every number, text in replacements { book.has_row_at(contents, number) and is_three_cells(text) }
}

spec fn is_three_cells(text: [u8]) -> Bool { layout.cells(text).size == 3 and not text.has('\n') }

pub fn apply(contents: [u8], replacements: Replacements) -> List<u8> {
  spec is_valid = are_for_rows(replacements, contents)
  claim if is_valid { layout.has_same_field_data(contents, result) }
  claim if is_valid {
    every number, text in replacements {
      every column in 0..3 {
        layout.cell(layout.line_at(result, number), 5 + column) == layout.cell(text, column)
      }
    }
  }

  var output = List<u8>()
  lines = contents.split('\n').list()
  for index, line in lines {
    invariant if index == 0 { output.is_empty() }
    invariant if is_valid and index > 0 {
      layout.lines(output).size == index and every done in 0..index {
        is_applied(replacements, done + 1, lines[done], layout.lines(output)[done])
      }
    }

    spec before = output
    prove not line.has('\n')
    if index > 0 { output.push('\n') }
    if replacements.get(index + 1) is some(cells) {
      opening = find_bar(line, opening_bar)
      closing = find_bar(line, closing_bar)
      output.extend(line[..=opening])
      output.extend(cells)
      output.extend(line[closing..])
      spec spliced = line[..=opening] + cells + line[closing..]
      proof splice_keeps_cells(line, opening, cells, closing)
      proof parts_join(before, '\n', spliced)
      prove output == if index == 0 { spliced } else { before + ['\n'] + spliced }
    } else {
      output.extend(line)
      proof parts_join(before, '\n', line)
    }
  }

  output
}

fn find_bar(row: [u8], number: Int) -> Size {
  require number > 0
  claim is_bar(row, result, number)

  var seen = 0
  for at, byte in row {
    invariant seen < number and seen == row[..at].count(earlier => earlier == '|')

    if byte == '|' { seen += 1 }
    if seen == number { return at }
  }

  panic("a row that was read has all of its bars")
}
