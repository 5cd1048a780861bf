// The list of official heights, which has a line such as "BM-101 | 2.3450 | remark" for each mark.
import ./layout
import ./text_file
import ./units { Level }

pub type Marks = Map<Text, Level>

pub const file_name = "marks.txt"

spec fn gives(line: [u8], name: Text, height: Int) -> Bool {
  layout.has_data(line)
    and layout.cell(line, 0) == name
    and units.read_level(layout.text_in(line, 1)) == height
}

// The marks are those that the file's lines give, and no line is passed over.
pub spec fn are_read_from(marks: Marks, contents: [u8]) -> Bool {
  numbers_end = layout.lines(contents).size + 1
  (every name, height in marks {
    any number in 1..numbers_end { gives(layout.line_at(contents, number), name, height) }
  })
    and every number in 1..numbers_end {
      line = layout.line_at(contents, number)
      if layout.has_data(line) {
        any name, height in marks { gives(line, name, height) }
      }
    }
}

pub fn parse(contents: [u8]) -> Marks {
  claim if succeeds { are_read_from(result, contents) }

  var marks = Map<Text, Level>()
  lines = text_file.lines_to_judge(file_name, contents)
  for at, line in lines {
    invariant every name, height in marks {
      any done in 0..at { gives(lines[done].bytes, name, height) }
    }

    invariant every done in 0..at {
      any name, height in marks { gives(lines[done].bytes, name, height) }
    }

    line.refuse_lone_cr_or_leading_hash()
    cells = line.cells(2)
    [name, height] = cells else fail line.unexpected("a mark's name, a | and its height")
    text_file.check_name(line.place, name)
    if marks.has(name) { fail line.place.mistake("the mark {name} is listed twice") }
    marks[name] = units.read_level(height)
      else fail line.place.mistake("the height \"{height}\" isn't {units.level_form}")
  }

  marks
}
