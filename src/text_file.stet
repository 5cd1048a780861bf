// What the field books and the list of marks share: lines, remarks, cells and names.
//
// Files are handled as bytes, so that a remark may be in any encoding.

pub data Place { file: Text, line: Int }

pub Place is Shown {
  fn text(self) -> Text { "{@file}:{@line}" }
}

// Something in the user's files that has to be mended before any book is updated.
pub data Mistake { place: Place, message: Text }

pub Mistake is Shown {
  fn text(self) -> Text { "{@place}: {@message}" }
}

pub fn Place.mistake(self, message: Str) -> Mistake { Mistake { place: self, message } }

pub data Line { place: Place, bytes: [u8] }

const byte_order_mark: [u8] = [0xef, 0xbb, 0xbf]

// Returns the lines that are neither blank nor remarks, without the space around them.
pub fn data_lines(file: Str, contents: [u8]) -> List<Line> {
  unmarked = contents.strip_prefix(byte_order_mark) else contents
  var lines = List<Line>()
  for index, whole_line in unmarked.split('\n').list() {
    place = Place { file, line: index + 1 }
    bytes = whole_line.trim()

    // An editor would show a new line there, which would be taken for part of a remark.
    if bytes.has('\r') {
      fail place.mistake("lines have to end with LF or CR LF, not CR alone")
    }

    // A point called "#3" mustn't drop out of its route unnoticed.
    if bytes is ['#', next, ..] and not next.is_space() and bytes.has('|') {
      fail place.mistake(
        "a name can't start with #; to make this line a remark, add a space after the #"
      )
    }

    if not bytes.is_empty() and not bytes.starts_with("#") { lines.push(Line { place, bytes }) }
  }

  lines
}

pub fn Line.text(self) -> Text { @decode(@bytes) }

// Returns the first `count` cells, trimmed, or fewer if the line has fewer. The rest is a remark.
pub fn Line.cells(self, count: Size) -> List<Text> {
  var cells = List<Text>()
  for cell in @bytes.split('|') {
    if cells.size == count { break }
    cells.push(@decode(cell.trim()))
  }

  cells
}

fn Line.decode(self, bytes: [u8]) -> Text {
  bytes.utf8() else fail @place.mistake("everything but a remark has to be UTF-8")
}

pub fn check_name(place: Place, name: Str) {
  if name.is_empty() { fail place.mistake("a name is missing") }
  if name.char_list().any(char => char == '@' or char.is_unsafe_to_print()) {
    fail place.mistake("a name can't contain @ or a control character")
  }
}
