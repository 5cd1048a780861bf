// Field books for the other tests.

pub const heading = "point|back|fore|distance|design|corr mm|height|note|remark"

// A route's lines. Each row needs only the cells that it fills.
pub fn route(title: Str, rows: [Text]) -> Text {
  var text = "route {title}\n{heading}\n"
  for row in rows { text.add("{row}{"|".repeat(max(8 - row.count("|"), 0))}\n") }
  text
}

// A route over flat ground, with 50 m between its points.
pub fn flat_route(title: Str, points: [Text]) -> Text {
  var rows = List<Text>()
  for at, point in points {
    back = if at + 1 < points.size { "1.5" } else { "" }
    rows.push(if at == 0 { "{point}|{back}" } else { "{point}|{back}|1.5|50" })
  }

  route(title, rows)
}
