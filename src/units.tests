test "meters are read exactly" {
  expect read_level("1.523") == 15_230
  expect read_level("-0.0001") == -1
  expect read_level("+4") == 40_000
  expect read_distance("60.25") == 60_250
  expect read_tolerance("2.5") == 25
}

test "what isn't a plain number in range is refused" {
  expect read_level(each("", "-", ".", "1,523", "1e3", "1.2.3", "1.00005", "100000.0001")) is none
  expect read_distance(each("0", "-5", "0.0004", "1e3", "100000.001")) is none
  expect read_tolerance(each("-1", "2.55", "1000.1")) is none
}

test "small and negative amounts keep their sign and their zeros" {
  expect meters(-5) == "-0.0005"
  expect signed_millimeters(-5) == "-0.5"
  expect signed_millimeters(0) == "0.0"
  expect signed_millimeters(120) == "+12.0"
}

test "what is written reads back the same" (amount: Written) {
  expect read_meters(meters(amount)) == amount
  expect read_millimeters(signed_millimeters(amount)) == amount
}
