// Recalculates the surveys in turn, each from the heights that those before it supply.
import ./leveling { Adjustment }
import ./network { Anchor, Survey }
import ./units { Tenths }

pub type Outcome =
  | adjusted(Adjustment)  // both ends are known, though the route may be outside tolerance
  | held                  // an end is on a route that supplies no heights

pub fn Outcome.is_accepted(self) -> Bool {
  claim never panics

  self is :adjusted(adjustment) and adjustment.is_within_tolerance()
}

// Returns an outcome for each survey.
pub fn recalculate(surveys: [Survey]) -> List<Outcome> {
  proved require network.is_in_order(surveys)
  claim result.size == surveys.size

  // A survey is recalculated just when both of its ends are official marks or points of surveys
  // that were recalculated and are within tolerance.
  claim every at, survey in surveys {
    (result[at] is :adjusted(_))
      == (is_sound(survey.start, result) and is_sound(survey.end, result))
  }

  // Its ends then have the very heights that those marks and points have now.
  claim every at, survey in surveys {
    if result[at] is :adjusted(adjustment) {
      has_height(survey.start, adjustment.heights[0], result)
        and has_height(survey.end, adjustment.heights[survey.route.legs.size], result)
    }
  }

  // Between them it keeps every rule of a route, by its own readings and its own tolerance.
  claim every at, survey in surveys {
    if result[at] is :adjusted(adjustment) {
      leveling.is_adjustment_of(adjustment, survey.route.legs, survey.route.tolerance)
    }
  }

  // The same, in one term for callers.
  claim are_settled(surveys, result)

  var outcomes = List<Outcome>()
  for at, survey in surveys {
    invariant every done in 0..at { is_settled(surveys[done], outcomes[done], outcomes) }

    outcomes.push(outcome_of(survey, outcomes))
  }

  outcomes
}

pub fn outcome_of(survey: Survey, earlier: [Outcome]) -> Outcome {
  claim is_settled(survey, result, earlier)

  start = known_height(survey.start, earlier) else return :held
  end = known_height(survey.end, earlier) else return :held
  :adjusted(leveling.adjust(survey.route.legs, start, end, survey.route.tolerance))
}

fn known_height(anchor: Anchor, earlier: [Outcome]) -> Tenths? {
  match anchor {
    :mark(height) => height
    :surveyed(id) => match earlier[id.route] {
      :adjusted(source) if source.is_within_tolerance() => source.heights[id.legs_before]
      :adjusted(_) | :held => none
    }
  }
}

spec fn is_sound(anchor: Anchor, outcomes: [Outcome]) -> Bool {
  match anchor {
    :mark(_) => true
    :surveyed(id) => id.route < outcomes.size and outcomes[id.route].is_accepted()
  }
}

spec fn has_height(anchor: Anchor, height: Int, outcomes: [Outcome]) -> Bool {
  match anchor {
    :mark(official) => height == official
    :surveyed(id) => outcomes.get(id.route) is some(:adjusted(source))
      and source.heights.get(id.legs_before) == height
  }
}

pub spec fn are_settled(surveys: [Survey], outcomes: [Outcome]) -> Bool {
  outcomes.size == surveys.size
    and every at, survey in surveys { is_settled(survey, outcomes[at], outcomes) }
}

spec fn is_settled(survey: Survey, outcome: Outcome, outcomes: [Outcome]) -> Bool {
  has_known_ends = is_sound(survey.start, outcomes) and is_sound(survey.end, outcomes)
  match outcome {
    :held => not has_known_ends
    :adjusted(adjustment) => has_known_ends
      and leveling.is_adjustment_of(adjustment, survey.route.legs, survey.route.tolerance)
      and has_height(survey.start, adjustment.heights[0], outcomes)
      and has_height(survey.end, adjustment.heights[survey.route.legs.size], outcomes)
  }
}
