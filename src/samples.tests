// Field books for the other tests.

pub const heading = "point|back|fore|distance|design|corr mm|height|note|remark"

// A route's lines. Each row needs only the cells that it fills.
pub fn route(title: Str, rows: [Text]) -> Text {
  var text = "route {title}\n{heading}\n"
  for row in rows { text.add("{row}{"|".repeat(max(8 - row.count("|"), 0))}\n") }
  text
}
