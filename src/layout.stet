// How a person sees a book's text: as lines, and a row as cells between bars. Only claims use these
// terms, so the reader, the writer and the audit are all measured against one description.

pub spec fn lines(contents: [u8]) -> List<List<u8>> { contents.parts('\n') }

// The line with this number, counted from 1. A byte-order mark isn't part of the first.
pub spec fn line_at(contents: [u8], number: Int) -> [u8] {
  if not 1 <= number <= lines(contents).size { return [] }
  line = lines(contents)[number - 1]
  if number == 1 and line.starts_with([0xef, 0xbb, 0xbf]) { line[3..] } else { line }
}

// The cells are point, back, fore, distance, design, corr mm, height and note. The rest is a
// remark.
pub spec fn cells(line: [u8]) -> List<List<u8>> { line.parts('|') }

// What a cell says, without the space around it.
pub spec fn cell(line: [u8], column: Int) -> [u8] {
  if 0 <= column < cells(line).size { cells(line)[column].trim() } else { [] }
}

// The same, as text that code can be given.
pub spec fn text_in(line: [u8], column: Int) -> Str { as_text(cell(line, column)) }

pub spec fn as_text(bytes: [u8]) -> Str {
  if bytes.size <= Size.max_items() and bytes.utf8() is some(text) { text } else { "" }
}

// The text can't end a cell or a line, and has no space at its ends that a reader would trim.
pub spec fn fits_cell(text: [u8]) -> Bool {
  not text.has('|')
    and not text.has('\n')
    and (text.is_empty() or not (text[0].is_space() or text[text.size - 1].is_space()))
}

pub spec fn is_remark(line: [u8]) -> Bool { line.trim().starts_with("#") }

pub spec fn has_data(line: [u8]) -> Bool { line.trim().size > 0 and not is_remark(line) }

// A table's heading, or one of its points.
pub spec fn is_row(line: [u8]) -> Bool { cells(line).size > 8 and not is_remark(line) }

// Every line is kept byte for byte, but for the corr mm, height and note cells of a row. The first
// line can't be a row, since a table comes after its title.
pub spec fn has_same_field_data(before: [u8], after: [u8]) -> Bool {
  lines(after).size == lines(before).size and every at, line in lines(before) {
    lines(after)[at] == line or (at > 0 and is_refilled(line, lines(after)[at]))
  }
}

pub spec fn is_refilled(before: [u8], after: [u8]) -> Bool {
  is_row(before)
    and cells(after).size == cells(before).size
    and every at, kept in cells(before) { 5 <= at <= 7 or cells(after)[at] == kept }
}
