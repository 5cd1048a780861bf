fn mistake_in(contents: [u8]) -> Text {
  _ = parse(contents) catch mistake { return "{mistake}" }
  "none"
}

test "marks are read around remarks, whatever their line ends and encoding" {
  contents = concat([
    "\u{feff}# Official heights\r\n\r\nBM 1 | 2.345\r\n  # old | 9\nBrücke|-0.5 | caf",
    [0xe9],
    " | bolt",
  ])
  expect parse(contents) == Map.of_pairs([("BM 1", 23_450), ("Brücke", -5_000)])
}

test "a mistake is reported with its line" {
  expect mistake_in("A | 1\n\nA | 1") == "marks.txt:3: the mark A is listed twice"
  expect mistake_in("A 1") == "marks.txt:1: expected a mark's name, a | and its height"
  expect mistake_in(" | 1") == "marks.txt:1: a name is missing"
  expect mistake_in(each("A@b | 1", "A\u{1b}b | 1")).contains("a name can't contain")
  expect mistake_in("A | 1,5").starts_with("marks.txt:1: the height \"1,5\" isn't a number")
  expect mistake_in(concat([[0xe9], " | 1"])).contains("has to be UTF-8")
}

test "a line can't hide in a remark" {
  expect mistake_in("# heights\rA | 1\r").contains("not CR alone")
  expect mistake_in("#3 | 1").contains("a name can't start with #")
}

test "of any two mistakes, the earlier is named just as it would be alone" {
  faults: List<List<u8>> = [
    "B | 1,5",
    "B 1",
    " | 1",
    "A | 2",
    "B\u{a0} | 1",
    "#3 | 2.0",
    "# old\rB | 1",
    "B | 1\rC | 2",
    concat([[0xe9], " | 1"]),
  ]
  for earlier in faults {
    alone = mistake_in(concat(["A | 1\n", earlier]))
    expect alone.starts_with("marks.txt:2: ")
    for later in faults {
      expect mistake_in(concat(["A | 1\n", earlier, "\n", later])) == alone
    }
  }
}

test "a byte-order mark is named if a joined file starts with a remark" {
  expect mistake_in("A | 1\n\u{feff}# Revised\nB | 2")
    == "marks.txt:2: expected a mark's name, a | and its height; "
      + "the line has U+FEFF, which is hard to see"
}
