fn level_leg(distance: Distance) -> Leg { Leg { back: 15_000, fore: 15_000, distance } }

test "a route that was worked out by hand" {
  legs: Legs = [
    Leg { back: 15_230, fore: 4_110, distance: 50_000 },
    Leg { back: 8_120, fore: 9_000, distance: 150_000 },
    Leg { back: 5_000, fore: 12_228, distance: 50_000 },
  ]
  expect adjust(legs, 23_450, 26_452, 120) == Adjustment {
    closing_error: 10,
    limit: 60,
    corrections: [-2, -6, -2],
    heights: [23_450, 34_568, 33_682, 26_452],
  }
}

test "an error that doesn't divide evenly is still canceled" {
  legs: Legs = [level_leg(50_000), level_leg(50_000), level_leg(50_000)]
  expect adjust(legs, 0, 1, 120).corrections == [0, 1, 0]
  expect adjust(legs, 0, -10, 120).corrections == [-3, -4, -3]
}

test "an error at the limit passes, and a tenth more doesn't" {
  sign = each(1, -1)
  expect adjust([level_leg(250_000)], 0, sign * 60, 120).is_within_tolerance()
  expect not adjust([level_leg(250_000)], 0, sign * 61, 120).is_within_tolerance()
  expect not adjust([level_leg(249_999)], 0, sign * 60, 120).is_within_tolerance()
}

test "no correction adds to the closing error" (legs: Legs, start: Level, end: Level) {
  adjusted = adjust(legs, start, end, 120)
  expect adjusted.corrections.all(share => share.sign() * adjusted.closing_error.sign() <= 0)
  if adjusted.closing_error == 0 { expect adjusted.corrections.all(share => share == 0) }
}

test "when both marks sink alike, so does every point" (
  legs: Legs,
  start: Level,
  end: Level,
  sunk: Level,
) {
  before = adjust(legs, start, end, 120)
  after = adjust(legs, start - sunk, end - sunk, 120)
  expect after.heights == before.heights.map(height => height - sunk)
}
