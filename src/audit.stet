// The last check before a book is saved. It shares no code with the book's reader or its writer,
// so that a slip in those can't hide itself.

// Whether two versions of a book differ only in the three cells of a row that this program fills.
pub fn keeps_field_data(before: [u8], after: [u8]) -> Bool {
  field_data(before) == field_data(after)
}

fn field_data(book: [u8]) -> List<u8> {
  var kept = List<u8>(), bars = 0, has_text = false, is_remark_line = false
  for at, byte in book {
    if byte == '\n' { (bars, has_text, is_remark_line) = (0, false, false) }
    is_byte_order_mark = at < 3 and book.starts_with("\u{feff}")
    if not (has_text or byte.is_space() or is_byte_order_mark) {
      (has_text, is_remark_line) = (true, byte == '#')
    }

    if byte == '|' { bars += 1 }
    if is_remark_line or byte == '|' or bars < 5 or bars >= 8 { kept.push(byte) }
  }

  kept
}
