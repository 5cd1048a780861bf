// The heights of a folder's turning points, as the list of marks for another folder.
import system
import ./book { Point, Route }
import ./cascade { Outcome }
import ./network { Survey }
import ./text_file { Place }
import ./units { Level }

pub data Mark { name: Text, height: Level, place: Place }

pub data Listing {
  marks: List<Mark>,
  has_flags: Bool,  // whether some route is outside tolerance or not updated, and so gives no marks
}

pub fn Listing.new(surveys: [Survey], outcomes: [Outcome]) -> Listing {
  require outcomes.size == surveys.size

  uses = count_names(surveys)
  var marks = List<Mark>()
  for at, survey in surveys {
    for position, point in survey.route.points {
      if is_turning_point(survey.route, position)
          and uses.get(point.name) == 1
          and mark_for(point, outcomes[at]) is some(mark) {
        marks.push(mark)
      }
    }
  }

  // A name that isn't UTF-8 has other bytes on the disk than in its text.
  marks.sort_by(mark => (system.raw_name_bytes(mark.place.file), mark.place.line))
  Listing { marks, has_flags: outcomes.any(outcome => not outcome.is_accepted()) }
}

fn is_turning_point(route: Route, position: Int) -> Bool {
  0 < position < route.points.size - 1 and route.points[position].sight is none
}

// How many turning points have each name.
fn count_names(surveys: [Survey]) -> Map<Text, Int> {
  var uses = Map<Text, Int>()
  for survey in surveys {
    for position, point in survey.route.points {
      if is_turning_point(survey.route, position) { uses.increment(point.name) }
    }
  }

  uses
}

// A flagged route supplies no heights, to another folder's surveys any more than to this one's.
// A height that isn't a Level would have the whole list refused there.
fn mark_for(point: Point, outcome: Outcome) -> Mark? {
  :adjusted(adjustment) = outcome else return none
  if not adjustment.is_within_tolerance() { return none }
  height = try Level.of(adjustment.heights[point.legs_before])
  Mark { name: point.name, height, place: point.place }
}

const byte_order_mark = "\u{feff}"

pub fn Listing.to_lines(self) -> List<Text> {
  var lines = @marks.map(mark => "{mark.name} | {units.meters(mark.height)} | {mark.place}")

  // A name that was pasted into a book may start with one, and a reader drops a file's first.
  if lines.first() is some(line) and line.starts_with(byte_order_mark) {
    lines[0] = byte_order_mark + line
  }

  lines
}
