// The last check before a book is saved. It shares no code with the book's reader or its writer,
// so that a slip in those can't hide itself.
import ./layout

// Whether two versions of a book differ only in the three cells of a row that this program fills.
pub fn keeps_field_data(before: [u8], after: [u8]) -> Bool {
  claim result == layout.has_same_field_data(before, after)

  old_lines = before.split('\n').list()
  new_lines = after.split('\n').list()
  if new_lines.size != old_lines.size or new_lines[0] != old_lines[0] { return false }
  every at in 1..old_lines.size {
    new_lines[at] == old_lines[at] or keeps_row(old_lines[at], new_lines[at])
  }
}

fn keeps_row(before: [u8], after: [u8]) -> Bool {
  claim result == layout.is_refilled(before, after)

  old_cells = before.split('|').list()
  new_cells = after.split('|').list()
  old_cells.size > 8
    and not before.trim().starts_with("#")
    and new_cells.size == old_cells.size
    and new_cells[..5] == old_cells[..5]
    and new_cells[8..] == old_cells[8..]
}
