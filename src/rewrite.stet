// Puts new entries into a book's text. Every other byte is copied, and no line is added or removed.
part proofs/rewrite

import ./book { Route }
import ./entries { Entry }
import ./layout
import ./units

// This program's three cells lie between these two bars of a row, counted from 1.
const opening_bar = 5
const closing_bar = 8

// By line number, the text to put between those bars.
pub type Replacements = Map<Int, Text>

type Cells { correction: Text, height: Text, note: Text }
  claim layout.fits_cell(@correction) and layout.fits_cell(@height) and layout.fits_cell(@note)

data Widths { correction: Int, height: Int, note: Int }

// The three cells from this column on say what the entry does.
pub spec fn shows(line: [u8], column: Int, entry: Entry) -> Bool {
  correction: [u8] = if entry.correction is some(amount) { units.signed_text(amount) } else { "" }
  height: [u8] = if entry.height is some(amount) { fixed_point_text(amount, 4) } else { "" }
  layout.cell(line, column) == correction
    and layout.cell(line, column + 1) == height
    and layout.cell(line, column + 2) == entry.note.wording()
}

// Whatever a row shows, the next run reads as the same correction, height and tolerance flag.
pub proof fn row_reads_back(row: [u8], entry: Entry, point: book.Point) {
  require shows(row, 5, entry), book.is_point_in(point, row)
  claim point.old_correction == entry.correction and point.old_height == entry.height
  claim point.was_out_of_tolerance == (entry.note.flag is some(:out_of_tolerance | :both))

  if entry.correction is some(amount) {
    prove layout.text_in(row, 5) == units.signed_millimeters(amount)
  }

  if entry.height is some(amount) { prove layout.text_in(row, 6) == units.meters(amount) }
}

// Lays out a route's cells. The heading's are included, so that the columns line up.
pub fn add_route(edit replacements: Replacements, route: Route, rows: [Entry]) {
  require rows.size == route.points.size
  proved require route.is_in_line_order()
  claim every number: Int {
    if route.has_line(number) {
      replacements.get(number) is some(text) and is_three_cells(text)
    } else {
      replacements.get(number) == (old replacements).get(number)
    }
  }

  claim every at, point in route.points {
    replacements.get(point.place.line) is some(text) and shows(text, 0, rows[at])
  }

  heading = Cells {
    correction: book.headings[opening_bar],
    height: book.headings[opening_bar + 1],
    note: book.headings[opening_bar + 2],
  }

  table = rows.map(entry => cells_of(entry))
  var widths = Widths {
    correction: heading.correction.size,
    height: heading.height.size,
    note: heading.note.size,
  }

  for cells in table {
    widths.correction = max(widths.correction, cells.correction.size)
    widths.height = max(widths.height, cells.height.size)
    widths.note = max(widths.note, cells.note.size)
  }

  replacements[route.heading_line] = heading.padded(widths)
  for at, point in route.points {
    invariant every number: Int {
      if number == route.heading_line
          or any done in 0..at { route.points[done].place.line == number } {
        replacements.get(number) is some(text) and is_three_cells(text)
      } else {
        replacements.get(number) == (old replacements).get(number)
      }
    }

    invariant every done in 0..at {
      replacements.get(route.points[done].place.line) is some(text) and shows(text, 0, rows[done])
    }

    replacements[point.place.line] = table[at].padded(widths)
  }
}

fn Cells.padded(self, widths: Widths) -> Text {
  claim is_three_cells(result)
  claim layout.cell(result, 0) == @correction
    and layout.cell(result, 1) == @height
    and layout.cell(result, 2) == @note

  correction = @correction.pad_start(widths.correction)
  height = @height.pad_start(widths.height)
  note = @note.pad_end(widths.note)
  proof padding_is_trimmed(@correction, widths.correction)
  proof padding_is_trimmed(@height, widths.height)
  proof padding_is_trimmed(@note, widths.note)
  proof three_cells(" " + correction.bytes + " ", " " + height.bytes + " ", " " + note.bytes + " ")
  " {correction} | {height} | {note} "
}

fn cells_of(entry: Entry) -> Cells {
  Cells {
    correction: entry.correction.map(amount => units.signed_millimeters(amount)) else "",
    height: entry.height.map(amount => units.meters(amount)) else "",
    note: entry.note.text(),
  }
}

// A replacement is three cells, for a row of the book.
pub spec fn are_for_rows(replacements: Replacements, contents: [u8]) -> Bool {
  every number, text in replacements { book.has_row_at(contents, number) and is_three_cells(text) }
}

spec fn is_three_cells(text: [u8]) -> Bool { layout.cells(text).size == 3 and not text.has('\n') }

pub fn apply(contents: [u8], replacements: Replacements) -> List<u8> {
  spec is_valid = are_for_rows(replacements, contents)
  claim if is_valid { layout.has_same_field_data(contents, result) }
  claim if is_valid {
    every number, text in replacements {
      every column in 0..3 {
        layout.cell(layout.line_at(result, number), 5 + column) == layout.cell(text, column)
      }
    }
  }

  var output = List<u8>()
  lines = contents.split('\n').list()
  for index, line in lines {
    invariant if index == 0 { output.is_empty() }
    invariant if is_valid and index > 0 {
      layout.lines(output).size == index and every done in 0..index {
        is_applied(replacements, done + 1, lines[done], layout.lines(output)[done])
      }
    }

    spec before = output
    prove not line.has('\n')
    if index > 0 { output.push('\n') }
    if replacements.get(index + 1) is some(cells) {
      opening = find_bar(line, opening_bar)
      closing = find_bar(line, closing_bar)
      output.extend(line[..=opening])
      output.extend(cells)
      output.extend(line[closing..])
      spec spliced = line[..=opening] + cells + line[closing..]
      proof splice_keeps_cells(line, opening, cells, closing)
      proof parts_join(before, '\n', spliced)
      prove output == if index == 0 { spliced } else { before + ['\n'] + spliced }
    } else {
      output.extend(line)
      proof parts_join(before, '\n', line)
    }
  }

  output
}

fn find_bar(row: [u8], number: Int) -> Size {
  require number > 0
  claim is_bar(row, result, number)

  var seen = 0
  for at, byte in row {
    invariant seen < number and seen == row[..at].count(earlier => earlier == '|')

    if byte == '|' { seen += 1 }
    if seen == number { return at }
  }

  panic("a row that was read has all of its bars")
}
