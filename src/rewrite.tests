import ./leveling

fn rewritten(contents: [u8]) -> List<u8> {
  var replacements = Map<Int, Text>()
  for route in book.parse("b", contents) {
    adjustment = leveling.adjust(route.legs, -5_000, 100_000, route.tolerance)
    rows = List.filled_by(
      route.points.size,
      at => entries.entry_for(route, :adjusted(adjustment), Map(), at),
    )
    add_route(edit replacements, route, rows)
  }

  apply(contents, replacements)
}

const blank_book = """
  route r
  point | back | fore | distance | design |corr mm|height|note| remark
  A     | 6    |      |          |        |||| a | b
  # P   | 1    | 1    | 1        |        | x | y | z | struck out
  P     | +6.0 | .5   | 125      | 5      | +9.9 | 1 | NOT UPDATED |
  B     |      | 0.999| 125.0    |        ||||gate
  """

const filled_book = """
  route r
  point | back | fore | distance | design | corr mm |  height | note                        | remark
  A     | 6    |      |          |        |         | -0.5000 |                             | a | b
  # P   | 1    | 1    | 1        |        | x | y | z | struck out
  P     | +6.0 | .5   | 125      | 5      |    -0.5 |  4.9995 | LOW by 0.5 mm               |
  B     |      | 0.999| 125.0    |        |    -0.5 | 10.0000 | error +1.0 mm, limit 6.0 mm |gate
  """

test "three columns are filled and lined up, and the rest stays as it was typed" {
  expect rewritten(blank_book) == filled_book.bytes
  expect rewritten(filled_book) == filled_book.bytes
}

test "line ends, a byte-order mark and remarks that aren't UTF-8 are kept" {
  start = each("", "\u{feff}")
  line_end = each("\n", "\r\n")
  end = each("", line_end)
  expect rewritten(concat([start, blank_book.replace("\n", line_end), [0xe9], end]))
    == concat([start, filled_book.replace("\n", line_end), [0xe9], end])
}
