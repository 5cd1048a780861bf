// Decides what goes in the three cells of a row that this program fills.
import ./book { Point, Route }
import ./cascade { Outcome }
import ./notes { Closure, Flag, Note }
import ./units { Level, Tenths }

pub data Entry { correction: Tenths?, height: Tenths?, note: Note }

// Returns the entry for the route's point at this position.
pub fn entry_for(route: Route, outcome: Outcome, at: Size) -> Entry {
  // A survey that's held gets no new numbers, and any other gets those of its adjustment.
  claim match outcome {
    :held => result.height == route.points[at].old_height
      and result.correction == route.points[at].old_correction
    :adjusted(adjustment) => result.height == adjustment.heights[at]
      and if at == 0 {
        result.correction is none
      } else {
        result.correction == adjustment.corrections[at - 1]
      }
  }

  claim (result.note.flag == :not_updated) == (outcome is :held)
  claim (result.note.flag is none) == outcome.is_accepted()

  // The last row of a recalculated route, and no other, states its closing error and its limit.
  claim if outcome is :adjusted(adjustment) and at == route.legs.size {
    result.note.closure == Closure { error: adjustment.closing_error, limit: adjustment.limit }
  } else {
    result.note.closure is none
  }

  // The crest note goes by the height that's entered beside it.
  claim if route.points[at].design is some(design)
      and result.height is some(height)
      and height < design {
    result.note.shortfall == design - height
  } else {
    result.note.shortfall is none
  }

  point = route.points[at]
  :adjusted(adjustment) = outcome else return held_entry(point)
  height = adjustment.heights[at]
  closure = Closure { error: adjustment.closing_error, limit: adjustment.limit }
  Entry {
    correction: if at == 0 { none } else { adjustment.corrections[at - 1] },
    height,
    note: Note {
      flag: if adjustment.is_within_tolerance() { none } else { Flag.out_of_tolerance },
      shortfall: shortfall(point.design, height),
      closure: if at == route.legs.size { closure } else { none },
    },
  }
}

fn held_entry(point: Point) -> Entry {
  Entry {
    correction: point.old_correction,
    height: point.old_height,
    note: Note {
      flag: :not_updated,
      shortfall: shortfall(point.design, point.old_height),
      closure: none,
    },
  }
}

fn shortfall(design: Level?, height: Tenths?) -> Tenths? {
  gap = (try design) - (try height)
  if gap > 0 { gap } else { none }
}
