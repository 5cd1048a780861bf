// The arithmetic of one route: its closing error, the limit on it, and the adjusted heights.
import ./units { Distance, Level, Tenths, Tolerance }

// The step from one point to the next. The instrument stands between them, and reads the staff
// backward on the first and forward on the second.
pub data Leg { back: Level, fore: Level, distance: Distance }

pub type Legs = List<Leg> where it.size >= 1

pub type Limit = Tenths where it >= 0

pub data Adjustment {
  closing_error: Tenths,      // the measured height of the last point, less its known height
  limit: Limit,               // the largest closing error that's within tolerance
  corrections: List<Tenths>,  // one for each leg
  heights: List<Tenths>,      // one for each end of a leg, from the route's start to its end
}

pub spec fn measured_rise(legs: [Leg]) -> Int { legs.sum(leg => leg.back - leg.fore) }

pub spec fn length(legs: [Leg]) -> Int { legs.sum(leg => leg.distance) }

// Whether error <= tolerance * sqrt(kilometers). It's squared, so that nothing is rounded.
pub spec fn is_tolerable(error: Int, tolerance: Int, millimeters: Int) -> Bool {
  error * error * 1_000_000 <= tolerance * tolerance * millimeters
}

pub fn Adjustment.is_within_tolerance(self) -> Bool {
  claim never panics

  -@limit <= @closing_error <= @limit
}

// All the rules of one route, from whichever heights it starts and ends on.
pub spec fn is_adjustment_of(adjustment: Adjustment, legs: [Leg], tolerance: Int) -> Bool {
  Adjustment { closing_error, limit, corrections, heights } = adjustment
  corrections.size == legs.size
    and heights.size == legs.size + 1
    and closing_error == heights[0] + measured_rise(legs) - heights[legs.size]
    // The limit is the largest error that the formula allows.
    and is_tolerable(limit, tolerance, length(legs))
    and not is_tolerable(limit + 1, tolerance, length(legs))
    and adjustment.is_within_tolerance() == is_tolerable(closing_error, tolerance, length(legs))
    // The corrections cancel the closing error, and go by distance.
    and corrections.sum() == -closing_error
    and is_proportional(corrections, -closing_error, legs)
    // No correction makes the error worse, and a route that closes is left as it was measured.
    and (every share in corrections { is_part_of(share, -closing_error) })
    // Each height follows from the one before it, the readings and the correction.
    and every at, leg in legs {
      heights[at + 1] == heights[at] + leg.back - leg.fore + corrections[at]
    }
}

// Levels a route between two known heights.
pub fn adjust(legs: Legs, start: Tenths, end: Tenths, tolerance: Tolerance) -> Adjustment {
  claim is_adjustment_of(result, legs, tolerance)
  claim result.heights[0] == start and result.heights[legs.size] == end

  closing_error = start + legs.sum(leg => leg.back - leg.fore) - end
  corrections = spread(-closing_error, legs)
  Adjustment {
    closing_error,
    limit: error_limit(tolerance, legs.sum(leg => leg.distance)),
    heights: carry_heights(start, legs, corrections),
    corrections,
  }
}

// The height of an intermediate sight in the leg at this position. It has the leg's whole
// correction, since it was read from the same setup as the leg's end.
pub fn Adjustment.sight_height(self, legs: [Leg], at: Size, reading: Level) -> Tenths {
  @heights[at] + legs[at].back - reading + @corrections[at]
}

// Closing errors are whole tenths, so rounding the limit down doesn't change which of them pass.
fn error_limit(tolerance: Tolerance, millimeters: Int) -> Limit {
  require millimeters >= 0
  claim not is_tolerable(result + 1, tolerance, millimeters)
  claim every error: Int {
    (-result <= error <= result) == is_tolerable(error, tolerance, millimeters)
  }

  square = millimeters.mul_div(tolerance * tolerance, 1_000_000, :floor)
    else panic("no route is that long")
  square.isqrt()
}

// Up to each point, the shares add up to within half a tenth of amount * distance / length.
pub spec fn is_proportional(shares: [Int], amount: Int, legs: [Leg]) -> Bool {
  shares.size == legs.size and every count in 0..=legs.size {
    is_nearest(shares[..count].sum(), amount * length(legs[..count]), length(legs))
  }
}

spec fn is_nearest(value: Int, numerator: Int, denominator: Int) -> Bool {
  -denominator <= 2 * (value * denominator - numerator) <= denominator
}

spec fn is_part_of(share: Int, amount: Int) -> Bool { 0 <= share <= amount or amount <= share <= 0 }

// Divides an amount among the legs by their distances. It rounds the running total and not each
// share, so that rounding errors don't pile up along the route, and nothing is left at its end.
fn spread(amount: Tenths, legs: Legs) -> List<Tenths> {
  claim result.sum() == amount
  claim is_proportional(result, amount, legs)
  claim every share in result { is_part_of(share, amount) }

  total_distance = legs.sum(leg => leg.distance)
  var shares = List<Tenths>(), walked = 0, given = 0
  for at, leg in legs {
    invariant shares.size == at and walked == length(legs[..at]) and given == shares.sum()
    invariant is_part_of(given, amount)
    invariant every share in shares { is_part_of(share, amount) }
    invariant every count in 0..=at {
      is_nearest(shares[..count].sum(), amount * length(legs[..count]), total_distance)
    }

    walked += leg.distance
    due = prorate(amount, walked, total_distance)
    proof totals_grow(amount, total_distance, given, walked - leg.distance, due, walked)
    shares.push(due - given)
    given = due
  }

  shares
}

fn prorate(amount: Tenths, part: Int, whole: Int) -> Tenths {
  require 0 < part <= whole
  claim is_nearest(result, amount * part, whole) and is_part_of(result, amount)

  amount.mul_div(part, whole, :half_even) else panic("a share is no larger than the amount")
}

// Farther along the route, the rounded total is no closer to zero.
proof fn totals_grow(amount: Int, whole: Int, given: Int, near: Int, due: Int, far: Int) {
  require 0 <= near < far <= whole
  require is_nearest(given, amount * near, whole), is_nearest(due, amount * far, whole)
  claim if amount > 0 { given <= due }
  claim if amount < 0 { given >= due }
}

fn carry_heights(start: Tenths, legs: [Leg], corrections: [Tenths]) -> List<Tenths> {
  require corrections.size == legs.size
  claim result.size == legs.size + 1 and result[0] == start
  claim result[legs.size] == start + measured_rise(legs) + corrections.sum()
  claim every at, leg in legs {
    result[at + 1] == result[at] + leg.back - leg.fore + corrections[at]
  }

  var heights: List<Tenths> = [start]
  for at, leg in legs {
    heights.push(heights[at] + leg.back - leg.fore + corrections[at])
  }

  heights
}
