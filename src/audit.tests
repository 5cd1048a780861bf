const row = "P|1|2|3|4|c|h|n|r|s\n"

test "only the sixth, seventh and eighth cells of a row may change" {
  at = each(0..row.size)
  changed = "{row[..at]}X{row[at + 1..]}"
  expect keeps_field_data(row + row, row + changed) == (row[at] is 'c' | 'h' | 'n')
}

test "nothing in a remark line may change, even if it looks like a row" {
  start = each("# ", " \t# ", "\u{feff}# ", "route r\n# ", "route r\n \t# ")
  expect not keeps_field_data(start + row, start + row.replace("h", "X"))
}

test "no line and no bar may be added or lost" {
  title = each("", "route r\n")
  changed = each("", row + row, row + "\n", row.replace("h", "h|"), row.replace("h", "h\n"))
  expect not keeps_field_data(title + row, title + changed)
}

test "nothing may change in a line that has too few bars to be a row" {
  line = each("P|1|2|3|4|c", "P|1|2|3|4|c|h", "P|1|2|3|4|c|h|n")
  expect not keeps_field_data(row + line, row + line.replace("c", "X"))
}
