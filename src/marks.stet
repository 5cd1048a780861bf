// The list of official heights, which has a line such as "BM-101 | 2.3450 | remark" for each mark.
import ./text_file
import ./units { Level }

pub type Marks = Map<Text, Level>

pub const file_name = "marks.txt"

pub fn parse(contents: [u8]) -> Marks {
  var marks = Map<Text, Level>()
  for line in text_file.data_lines(file_name, contents) {
    cells = line.cells(2)
    [name, height] =
      cells else fail line.place.mistake("expected a mark's name, a | and its height")
    text_file.check_name(line.place, name)
    if marks.has(name) { fail line.place.mistake("the mark {name} is listed twice") }
    marks[name] = units.read_level(height)
      else fail line.place.mistake("the height \"{height}\" isn't {units.level_form}")
  }

  marks
}
