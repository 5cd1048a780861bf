test "meters are read exactly" {
  expect read_level("1.523") == 15_230
  expect read_level("-0.0001") == -1
  expect read_level("+4") == 40_000
  expect read_distance("60.25") == 60_250
  expect read_tolerance("2.5") == 25
}

type Digit = Int where 0 <= it <= 9
type Digits = List<Digit> where it.size <= 6

fn typed(digits: Digits) -> Text { digits.map(digit => "{digit}").join("") }

// The number in units of its last place, or none if it has a digit beyond that.
fn value_of(whole: Digits, fraction: Digits, places: Int) -> Int? {
  if fraction.size > places and fraction[places..].any(digit => digit != 0) { return none }
  var value = 0
  for digit in whole { value = value * 10 + digit }
  for at in 0..places { value = value * 10 + (fraction.get(at) else 0) }
  value
}

test "a typed number is read at its value, however it's spelled" (whole: Digits, fraction: Digits) {
  if whole.is_empty() and fraction.is_empty() { return }
  (sign, factor) = each(("", 1), ("+", 1), ("-", -1))
  point = if fraction.is_empty() { each("", ".") } else { "." }
  text = "{sign}{typed(whole)}{point}{typed(fraction)}"

  expect read_level(text)
    == if value_of(whole, fraction, 4) is some(value) { Level.of(factor * value) } else { none }
  expect read_distance(text)
    == if value_of(whole, fraction, 3) is some(value) { Distance.of(factor * value) } else { none }
  expect read_tolerance(text)
    == if value_of(whole, fraction, 1) is some(value) { Tolerance.of(factor * value) } else { none }
}

test "what isn't a plain number in range is refused" {
  expect read_level(each("", "-", ".", "1,523", "1e3", "1.2.3", "1.00005", "100000.0001")) is none
  expect read_distance(each("0", "-5", "0.0004", "1e3", "100000.001")) is none
  expect read_tolerance(each("-1", "2.55", "1000.1")) is none
}

test "small and negative amounts keep their sign and their zeros" {
  expect meters(-5) == "-0.0005"
  expect signed_millimeters(-5) == "-0.5"
  expect signed_millimeters(0) == "0.0"
  expect signed_millimeters(120) == "+12.0"
}

test "what is written reads back the same" (amount: Written) {
  expect read_meters(meters(amount)) == amount
  expect read_millimeters(signed_millimeters(amount)) == amount
}
