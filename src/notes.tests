test "a note says all that applies" {
  expect Note { flag: none, shortfall: none, check: none, closure: none }.text() == ""
  expect Note {
    flag: :out_of_tolerance,
    shortfall: 1,
    check: none,
    closure: Closure { error: 75, limit: 60 },
  }.text() == "OUT OF TOLERANCE; LOW by 0.1 mm; error +7.5 mm, limit 6.0 mm"
}

test "the next run knows a note as its own just when a route can get it" (
  note: Note,
  is_sight: Bool,
) {
  expect is_generated(note.text(), is_sight) == note.is_possible(is_sight)
}

test "a person's words aren't taken for a note" {
  expect not is_generated(
    each("sheep", "12", "LOW by some mm", "LOW by 1.0 mm; told Anna", "NOT UPDATED?", "check this"),
    is_sight: each(false, true),
  )
}

test "nor is a note that this program would have spelled differently" {
  expect not is_generated(
    each(
      "LOW by 12 mm",
      "LOW by +1.0 mm",
      "LOW  by 1.0 mm",
      "error 3.0 mm, limit 5.0 mm",
      "LOW by 1.0 mm; LOW by 2.0 mm",
      "LOW by 1.0 mm; NOT UPDATED",
      "check 1.7 mm",
      "check +1.7 mm; LOW by 1.0 mm",
    ),
    is_sight: each(false, true),
  )
}

test "nor is one that no route could have got" {
  expect not is_generated(
    each(
      "LOW by -3.0 mm",
      "LOW by 0.0 mm",
      "error +1.0 mm, limit -5.0 mm",
      "error +9.0 mm, limit 5.0 mm",
      "OUT OF TOLERANCE; error +1.0 mm, limit 5.0 mm",
      "NOT UPDATED; error +1.0 mm, limit 5.0 mm",
      "check +1.7 mm; error +1.0 mm, limit 5.0 mm",
    ),
    is_sight: each(false, true),
  )
}
