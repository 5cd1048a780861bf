// The numbers in a field book. All of them are whole counts of a small unit, so sums are exact.

// A height, or a difference of heights, in tenths of a millimeter.
pub type Tenths = Int

// The ranges below are far beyond any survey. They only keep the arithmetic from overflowing.

// A staff reading, an official height or a design height, in tenths of a millimeter.
pub type Level = Int where -1_000_000_000 <= it <= 1_000_000_000

// A height or a correction that an earlier run wrote, which may be the sum of many Levels.
pub type Written = Int where -1_000_000_000_000_000_000 <= it <= 1_000_000_000_000_000_000

// The distance between two neighboring points, in millimeters.
pub type Distance = Int where 1 <= it <= 100_000_000

// The closing error that's allowed over one kilometer, in tenths of a millimeter.
pub type Tolerance = Int where 0 <= it <= 10_000

// How messages describe the numbers that the readers below accept.
pub const level_form = "a number of meters such as 1.523, with up to 4 decimals, within 100 km of 0"
pub const distance_form = "a number of meters such as 60.5, from 0.001 to 100000"

pub const tolerance_form =
  "a number of millimeters such as 2.5, with up to 1 decimal, from 0 to 1000"

type OnePlace = Decimal(1)
type ThreePlaces = Decimal(3)
type FourPlaces = Decimal(4)

// Decimal's reader also takes an exponent, but in a field book "1e3" is a slip of the finger.
fn is_plain_number(text: Str) -> Bool {
  text.bytes.all(byte => byte is '0'..='9' | '.' | '+' | '-')
}

// None of these readers rounds: a number that's finer than its unit is refused.
pub fn read_meters(text: Str) -> Tenths? {
  claim if text.is_empty() { result is none }

  if is_plain_number(text) { FourPlaces.read(text)?.units } else { none }
}

pub fn read_millimeters(text: Str) -> Tenths? {
  claim if text.is_empty() { result is none }

  if is_plain_number(text) { OnePlace.read(text)?.units } else { none }
}

pub fn read_level(text: Str) -> Level? {
  claim every level: Level {
    if text == fixed_point_text(level, 4) { result == level }
  }

  Level.of(try read_meters(text))
}

pub fn read_tolerance(text: Str) -> Tolerance? {
  claim every tolerance: Tolerance {
    if text == fixed_point_text(tolerance, 1) { result == tolerance }
  }

  Tolerance.of(try read_millimeters(text))
}

pub fn read_distance(text: Str) -> Distance? {
  claim every distance: Distance {
    if text == fixed_point_text(distance, 3) { result == distance }
  }

  if not is_plain_number(text) { return none }
  meters = try ThreePlaces.read(text)
  Distance.of(meters.units)
}

// What's written reads back as the same number. A route that's NOT UPDATED relies on that, since
// its numbers are read and written again on every run.
pub fn meters(amount: Tenths) -> Text {
  claim result == fixed_point_text(amount, 4) and is_numeral(result)
  claim read_meters(result) == amount

  FourPlaces.units(amount).text()
}

pub fn millimeters(amount: Tenths) -> Text {
  claim result == fixed_point_text(amount, 1) and is_numeral(result)
  claim read_millimeters(result) == amount

  OnePlace.units(amount).text()
}

pub fn signed_millimeters(amount: Tenths) -> Text {
  claim result == signed_text(amount) and is_numeral(result)
  claim read_millimeters(result) == amount

  if amount > 0 { "+{millimeters(amount)}" } else { millimeters(amount) }
}

pub spec fn signed_text(amount: Int) -> [u8] {
  if amount > 0 { ['+'] + fixed_point_text(amount, 1) } else { fixed_point_text(amount, 1) }
}

// Such a text can't end a cell or a line, and has no space that a reader would trim.
pub spec fn is_numeral(text: [u8]) -> Bool {
  text.size > 0 and every byte in text { byte is '0'..='9' | '.' | '+' | '-' }
}
