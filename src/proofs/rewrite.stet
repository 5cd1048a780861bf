// Why copying the bytes around two bars keeps the cells around them.
part of rewrite

spec fn is_spliced(before: [u8], text: [u8], after: [u8]) -> Bool {
  cells = layout.cells(before)
  cells.size > 8 and layout.cells(after) == cells[..5] + layout.cells(text) + cells[8..]
}

spec fn is_applied(replacements: Replacements, number: Int, before: [u8], after: [u8]) -> Bool {
  if replacements.get(number) is some(text) {
    is_spliced(before, text, after)
  } else {
    after == before
  }
}

spec fn is_bar(row: [u8], at: Int, number: Int) -> Bool {
  0 <= at < row.size and row[at] == '|' and row[..at].count(byte => byte == '|') == number - 1
}

proof fn splice_keeps_cells(row: [u8], opening: Int, text: [u8], closing: Int) {
  require is_bar(row, opening, 5), is_bar(row, closing, 8)
  claim is_spliced(row, text, row[..=opening] + text + row[closing..])

  cells_around_bar(row, opening, 5)
  cells_around_bar(row, closing, 8)
}

proof fn cells_around_bar(row: [u8], at: Int, number: Int) {
  require is_bar(row, at, number)
  claim 0 < number < layout.cells(row).size
  claim layout.cells(row[..at]) == layout.cells(row)[..number]
  claim layout.cells(row[at + 1..]) == layout.cells(row)[number..]

  prove row == row[..at] + ['|'] + row[at + 1..]
}

proof fn three_cells(a: [u8], b: [u8], c: [u8]) {
  require not a.has('|'), not b.has('|'), not c.has('|')
  claim layout.cells(a + "|" + b + "|" + c) == [a, b, c]
}

proof fn padding_is_trimmed(text: [u8], width: Int) {
  require layout.fits_cell(text)
  claim (" " + text.pad_start(width, ' ') + " ").trim() == text
  claim (" " + text.pad_end(width, ' ') + " ").trim() == text
}
