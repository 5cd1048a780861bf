// How a person sees a book's text: as lines, and a row as cells between bars. Only claims use these
// terms, so the reader, the writer and the audit are all measured against one description.

// Lines are counted from 0 here, and from 1 in a Place.
pub spec fn lines(contents: [u8]) -> List<List<u8>> { contents.parts('\n') }

// The cells are point, back, fore, distance, design, corr mm, height and note. The rest is a
// remark.
pub spec fn cells(line: [u8]) -> List<List<u8>> { line.parts('|') }

pub spec fn is_remark(line: [u8]) -> Bool { line.trim().starts_with("#") }

// A table's heading, or one of its points.
pub spec fn is_row(line: [u8]) -> Bool { cells(line).size > 8 and not is_remark(line) }

// Every line is kept byte for byte, but for the corr mm, height and note cells of a row. The first
// line can't be a row, since a table comes after its title.
pub spec fn has_same_field_data(before: [u8], after: [u8]) -> Bool {
  lines(after).size == lines(before).size and every at, line in lines(before) {
    lines(after)[at] == line or (at > 0 and is_refilled(line, lines(after)[at]))
  }
}

pub spec fn is_refilled(before: [u8], after: [u8]) -> Bool {
  is_row(before)
    and cells(after).size == cells(before).size
    and every at, cell in cells(before) { 5 <= at <= 7 or cells(after)[at] == cell }
}
