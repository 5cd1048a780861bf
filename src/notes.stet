// What the note column says.
import ./layout
import ./units { Tenths }

pub table Flag     | text: Str {
  out_of_tolerance | "OUT OF TOLERANCE"
  not_updated      | "NOT UPDATED"
  both             | "OUT OF TOLERANCE and NOT UPDATED"
}

pub data Closure { error: Tenths, limit: Tenths }

pub data Note {
  flag: Flag?,         // on every row of its route, so that no height is copied without it
  shortfall: Tenths?,  // how far a crest point is below its design height
  check: Tenths?,      // how far a sight on an official mark is above the official height
  closure: Closure?,   // on a route's last row
}

// Whether some route could give a row this note. A sight may have had any other place in its route
// before, but no other row has a check.
pub fn Note.is_possible(self, is_sight: Bool) -> Bool {
  if @check is not none and not (is_sight and @closure is none) { return false }
  if @shortfall is some(amount) and amount <= 0 { return false }
  Closure { error, limit } = @closure else return true
  if limit < 0 { return false }
  if -limit <= error <= limit { @flag is none } else { @flag is some(:out_of_tolerance) }
}

const separator = "; "

// Whether a note warns that the numbers beside it come from a route outside tolerance.
pub spec fn is_warning(text: [u8]) -> Bool { text.starts_with("OUT OF TOLERANCE") }

// What a note says, word for word.
pub spec fn Note.wording(self) -> [u8] {
  flag: [u8] = match @flag {
    some(:out_of_tolerance) => "OUT OF TOLERANCE"
    some(:not_updated) => "NOT UPDATED"
    some(:both) => "OUT OF TOLERANCE and NOT UPDATED"
    none => ""
  }

  low: [u8] = if @shortfall is some(amount) {
    "LOW by " + fixed_point_text(amount, 1) + " mm"
  } else {
    ""
  }

  check: [u8] = if @check is some(amount) {
    "check " + units.signed_text(amount) + " mm"
  } else {
    ""
  }

  closing: [u8] = if @closure is some(closure) { closure.wording() } else { "" }
  joined(joined(joined(flag, low), check), closing)
}

spec fn Closure.wording(self) -> [u8] {
  "error " + units.signed_text(@error) + " mm, limit " + fixed_point_text(@limit, 1) + " mm"
}

spec fn joined(first: [u8], second: [u8]) -> [u8] {
  if first.is_empty() or second.is_empty() { first + second } else { first + "; " + second }
}

pub fn Closure.text(self) -> Text {
  claim result == @wording() and layout.fits_cell(result)

  "error {units.signed_millimeters(@error)} mm, limit {units.millimeters(@limit)} mm"
}

pub fn Note.text(self) -> Text {
  claim result == @wording() and layout.fits_cell(result)

  var parts = List<Text>()
  if @flag is some(flag) { parts.push(flag.text) }
  if @shortfall is some(amount) { parts.push("LOW by {units.millimeters(amount)} mm") }
  if @check is some(amount) { parts.push("check {units.signed_millimeters(amount)} mm") }
  if @closure is some(closure) { parts.push(closure.text()) }
  parts.join(separator)
}

pub spec fn is_wording(text: [u8], is_sight: Bool) -> Bool {
  any note: Note { note.is_possible(is_sight) and text == note.wording() }
}

// Whether the text is a note of this program's, and not a person's remark in the wrong column.
pub fn is_generated(text: Str, is_sight: Bool) -> Bool {
  claim if result { is_wording(text, is_sight) }

  note = guess_note(text)
  note.is_possible(is_sight) and note.text() == text
}

// Returns the note that has this text, if there is one.
fn guess_note(text: Str) -> Note {
  var note = Note { flag: none, shortfall: none, check: none, closure: none }
  for part in text.split_text(separator) {
    match part.words().list() {
      ["LOW", "by", amount, "mm"] => note.shortfall = units.read_millimeters(amount)
      ["check", amount, "mm"] => note.check = units.read_millimeters(amount)
      ["error", error, "mm,", "limit", limit, "mm"] => note.closure = read_closure(error, limit)
      else => note.flag = Flag.all.first_where(flag => flag.text == part)
    }
  }

  note
}

fn read_closure(error: Str, limit: Str) -> Closure? {
  Closure { error: try units.read_millimeters(error), limit: try units.read_millimeters(limit) }
}
