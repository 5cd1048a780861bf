// What the field books and the list of marks share: lines, remarks, cells and names.
//
// Files are handled as bytes, so that a remark may be in any encoding.
import ./layout

pub data Place { file: Text, line: Int }

pub Place is Shown {
  fn text(self) -> Text { "{@file}:{@line}" }
}

// Something in the user's files that has to be mended before any book is updated.
pub data Mistake { place: Place, message: Text }

pub Mistake is Shown {
  fn text(self) -> Text { "{@place}: {@message}" }
}

pub fn Place.mistake(self, message: Str) -> Mistake { Mistake { place: self, message } }

// All that a refused run has found.
pub data Mistakes { all: List<Mistake> }

pub data Line { place: Place, bytes: [u8] }

const byte_order_mark: [u8] = [0xef, 0xbb, 0xbf]

// Each of these is a line of the file that isn't blank, and they're in order.
pub spec fn are_lines_of(lines: [Line], file: Str, contents: [u8]) -> Bool {
  (every line in lines {
    line.place.file == file
      and 1 <= line.place.line <= layout.lines(contents).size
      and line.bytes == layout.line_at(contents, line.place.line)
      and line.bytes.trim().size > 0
  })
    and every later in 0..lines.size {
      every earlier in 0..later { lines[earlier].place.line < lines[later].place.line }
    }
}

// Only blank lines and remarks are left out, among the file's first `count`.
pub spec fn has_all_data(lines: [Line], contents: [u8], count: Int) -> Bool {
  every number in 1..count + 1 {
    if layout.has_data(layout.line_at(contents, number)) {
      any line in lines { line.place.line == number }
    }
  }
}

// Returns the lines that are neither blank nor plain remarks, so each is data or a mistake. A
// reader judges them in turn, starting with `refuse_lone_cr_or_leading_hash`, and so meets the
// mistakes in order.
pub fn lines_to_judge(file: Str, contents: [u8]) -> List<Line> {
  claim are_lines_of(result, file, contents)
  claim has_all_data(result, contents, layout.lines(contents).size)

  var lines = List<Line>()
  for index, whole_line in contents.split('\n').list() {
    invariant every line in lines { line.place.line <= index }

    place = Place { file, line: index + 1 }
    unmarked = if index == 0 {
      whole_line.strip_prefix(byte_order_mark) else whole_line
    } else {
      whole_line
    }

    bytes = unmarked.trim()
    if not bytes.is_empty() and not is_plain_remark(bytes) {
      lines.push(Line { place, bytes: unmarked })
    }
  }

  lines
}

// Whether a trimmed line is a remark that can't be hiding a row.
fn is_plain_remark(bytes: [u8]) -> Bool {
  // A point called "#3" mustn't drop out of its route unnoticed.
  is_like_row = bytes is ['#', next, ..] and not next.is_space() and bytes.has('|')
  bytes.starts_with("#") and not is_like_row and not bytes.has('\r')
}

// An editor would show a new line there, which could be taken for part of a remark.
pub fn Line.has_lone_cr(self) -> Bool { @bytes.trim().has('\r') }

// With either of these, data could pass for a remark.
pub fn Line.refuse_lone_cr_or_leading_hash(self) {
  claim if succeeds { not layout.is_remark(@bytes) }

  if @has_lone_cr() {
    fail @place.mistake("lines have to end with LF or CR LF, not CR alone")
  }

  if @bytes.trim().starts_with("#") {
    fail @place.mistake(
      "a name can't start with #; to make this line a remark, add a space after the #"
    )
  }
}

// Returns the first `count` cells, trimmed, or fewer if the line has fewer. The rest is a remark.
pub fn Line.cells(self, count: Size) -> List<Text> {
  claim if succeeds {
    result.size == min(count, layout.cells(@bytes).size)
      and every column, text in result { text == layout.cell(@bytes, column) }
  }

  var cells = List<Text>()
  for cell in @bytes.split('|') {
    invariant _rest.remaining() == layout.cells(@bytes)[cells.size..]

    if cells.size == count { break }
    cells.push(@decode(cell.trim()))
  }

  cells
}

fn Line.decode(self, bytes: [u8]) -> Text {
  bytes.utf8() else fail @place.mistake("everything but a remark has to be UTF-8")
}

// The mistake of a line that has no known form. With an unseen character, it may look as if it had.
pub fn Line.unexpected(self, wanted: Str) -> Mistake {
  unseen = @bytes.utf8_lossy().char_list().filter(is_unseen)
  hint = if unseen.first() is some(char) { "; the line has {describe_unseen(char)}" } else { "" }
  @place.mistake("expected {wanted}{hint}")
}

pub fn check_name(place: Place, name: Str) {
  if name.is_empty() { fail place.mistake("a name is missing") }
  chars = name.char_list()
  if chars.first_where(is_unseen) is some(char) {
    fail place.mistake("a name can't contain {describe_unseen(char)}; type the name again")
  }

  if chars.any(char => char == '@' or char.is_unsafe_to_print()) {
    fail place.mistake("a name can't contain @ or a control character")
  }
}

// These show as a plain space or not at all, so a name that has one looks like another name.
fn is_unseen(char: Char) -> Bool {
  Int(char) is 0xa0 | 0xad | 0x2000..=0x200f | 0x2028..=0x202f | 0x205f | 0x2060 | 0x3000 | 0xfeff
}

fn describe_unseen(char: Char) -> Text {
  "U+{Int(char).hex(4).upper_ascii()}, which is hard to see"
}
