// How the rows of one table add up to the claims of `parse`.
part of book

spec fn Row.is_split_from(self, line: Line) -> Bool {
  @place == line.place
    and layout.is_row(line.bytes)
    and @point == layout.cell(line.bytes, 0)
    and @back == text_in(line.bytes, 1)
    and @fore == text_in(line.bytes, 2)
    and @distance == text_in(line.bytes, 3)
    and @design == text_in(line.bytes, 4)
    and @correction == text_in(line.bytes, 5)
    and @height == text_in(line.bytes, 6)
    and @note == layout.cell(line.bytes, 7)
}

spec fn is_table_of(route: Route, table: [Line]) -> Bool {
  table.size == route.points.size + 1
    and route.heading_line == table[0].place.line
    and (every line in table { layout.is_row(line.bytes) })
    and route.is_joined_by_legs()
    and every at, point in route.points {
      point.place == table[at + 1].place
        and is_point_in(point, table[at + 1].bytes)
        and has_readings_of(route.legs, point, table[at + 1].bytes)
    }
}

proof fn table_is_in_book(
  route: Route,
  lines: [Line],
  first: Int,
  next: Int,
  file: Str,
  contents: [u8],
) {
  require 0 <= first < next <= lines.size, text_file.are_lines_of(lines, file, contents)
  require text_file.has_all_data(lines, contents, layout.lines(contents).size)
  require not layout.is_remark(lines[first].bytes)
  require is_title(lines[first].bytes, route.name, route.tolerance)
  require route.place == lines[first].place, is_table_of(route, lines[first + 1..next])
  claim is_read_from(route, file, contents)
  claim lines[first].place.line < route.heading_line
    and route.last_line() == lines[next - 1].place.line
  claim every at in first + 1..next { route.has_line(lines[at].place.line) }

  prove every at, point in route.points { point.place == lines[first + 2 + at].place }
  prove every at in first + 2..next { route.points[at - first - 2].place == lines[at].place }
}
