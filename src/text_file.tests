// The characters that README.md rules out of a name, since they're hard to see.
pub const unseen_ranges = [
  (0xa0, 0xa0),
  (0xad, 0xad),
  (0x2000, 0x200f),
  (0x2028, 0x202f),
  (0x205f, 0x2060),
  (0x3000, 0x3000),
  (0xfeff, 0xfeff),
]

test "any other character that can be printed may be in a name, but for @" {
  for code in 0..=0x1_ffff {
    char = Char.of(u32(code)) else continue
    is_refused = {
      check_name(Place { file: "b", line: 1 }, "X{char}")
      false
    } catch _ {
      true
    }

    is_unseen = unseen_ranges.any(((low, high)) => low <= code <= high)
    expect is_refused == (is_unseen or char == '@' or char.is_unsafe_to_print())
  }
}
