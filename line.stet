// The line through a point along a direction, and the steps in t that a search takes on it.

import random
import ./origin { Origin }
import ./samples { Bounds }
import ./stencil { Side }
import ./steps { steps_around }

// However short the direction is, a few steps in t have to fit in an F64.
const largest_scale = 1e306

// On an uneven line, the steps below this part of the scale aren't rounded to the coarse grain.
const uneven_ratio = 1e-4

// A slope takes one call at the point, and at most four at each step, so this keeps it below 200.
pub const usual_step_count = 48

// A variable's grain is its size in units of t. Rounding moves it along the line by about that
// many epsilons. A search's grain is a power of two, so that adding a step to it is exact.
pub type Line {
  pub readonly origin: Origin,
  pub readonly direction: List<F64>,
  room: Bounds,  // The values of t at which every variable is within its bounds.
  pub readonly scale: F64,  // The least t that moves a variable by the larger of its size and 1.
  pub readonly coarse_grain: F64,  // The largest grain, up to about the scale.
  pub readonly fine_grain: F64,  // The smallest.
  pub readonly is_uneven: Bool = false,
}

// The direction has to be finite, and not all 0.
pub fn Line.new(take origin: Origin, direction: [F64]) -> Line {
  require direction.size == origin.point.size
  claim identical(result.origin, old origin) and identical(result.direction[..], direction)

  var scale = largest_scale, coarse = 0.0, fine = largest_scale, room = Bounds {}
  for variable, speed in direction {
    if speed == 0.0 { continue }
    x = origin.point[variable]
    ends = finite(origin.bounds[variable])
    shifts = finite(Bounds { low: ends.low - x, high: ends.high - x })
    room.low = max(room.low, min(shifts.low / speed, shifts.high / speed))
    room.high = min(room.high, max(shifts.low / speed, shifts.high / speed))

    // A coordinate of 0 says nothing about its variable's size, but its bounds may.
    scale = min(scale, max(x.abs(), 1.0) / speed.abs())
    coarse = max(coarse, (if x == 0.0 { reach(shifts) } else { x.abs() }) / speed.abs())
    fine = min(fine, x.abs() / speed.abs())
  }

  Line {
    origin,
    direction,
    room,
    scale,
    coarse_grain: power_of_two_above(min(coarse, scale)),
    fine_grain: power_of_two_above(fine),
  }
}

// Returns the part of a range that floats can reach.
fn finite(bounds: Bounds) -> Bounds {
  Bounds { low: max(bounds.low, -F64.max_value()), high: min(bounds.high, F64.max_value()) }
}

// Returns the distance from 0 to the further end of a range around it.
fn reach(range: Bounds) -> F64 { max(-range.low, range.high) }

fn power_of_two_above(size: F64) -> F64 {
  if size == 0.0 { 0.0 } else { 1.0.ldexp(size.frexp().1) }
}

// Returns the line as it looks if each variable's scale is its own size, and not at least 1. For a
// coordinate of 0, that's the size of its component.
pub fn Line.zoomed(self) -> Line {
  var scale = @scale
  for variable, speed in @direction {
    x = @origin.point[variable]
    if speed != 0.0 {
      scale = min(scale, if x == 0.0 { 1.0 } else { (x / speed).abs() })
    }
  }

  // Below the normal floats, there are too few for a search's steps.
  scale = max(scale, min(@scale, F64.smallest_normal()))
  Line { ..self, scale, coarse_grain: power_of_two_above(scale) }
}

// Steps that are rounded to the coarse grain can all be whole numbers of a function's stairs. Then
// exp(x) is off by the same amount at each, and exp(x) - 1 - x seems exact. These steps aren't.
pub fn Line.uneven(self) -> Line { Line { ..self, is_uneven: true } }

// Returns the part of the line that's on one side of the origin.
pub fn Line.half(self, side: Side) -> Line {
  room = if side == :left { Bounds { ..@room, high: 0.0 } } else { Bounds { ..@room, low: 0.0 } }
  Line { ..self, room }
}

// Returns how far t can go on the side that has less room.
pub fn Line.least_room(self) -> F64 { min(-@room.low, @room.high) }

// Returns the bounds on `grain + t`.
pub fn Line.bounds(self, grain: F64) -> Bounds {
  Bounds { low: grain + @room.low, high: grain + @room.high }
}

// The first of these steps moves no variable further than its own first step would.
fn Line.steps(self, grain: F64) -> List<F64> { steps_around(grain, @bounds(grain), @scale) }

// Returns the steps at the coarse grain, until `count` of them have had room.
pub fn Line.first_steps(self, count: Int) -> List<F64> {
  all = @all_steps().first_items(@steps(@coarse_grain).size)
  all.first_items(all.count(step => step > reach(@room)) + count)
}

// These are enough for almost every function.
pub fn Line.usual_steps(self) -> List<F64> { @first_steps(usual_step_count) }

// Returns the steps at the coarse grain, and then those that only the fine one has.
pub fn Line.all_steps(self) -> List<F64> {
  coarse = @steps(@coarse_grain).filter(step => not @is_uneven or step >= uneven_ratio * @scale)
  fine = @steps(@fine_grain)
  coarse + fine[min(coarse.size, fine.size)..]
}

// Returns as many of those steps as a slope can take within this many calls.
pub fn Line.steps_within(self, calls: Int) -> List<F64> {
  var left = calls, steps = List<F64>()
  for step in @all_steps() {
    left -= [-step, step].count(t => @room.allows(t))
    if left < 0 { break }
    steps.push(step)
  }

  steps
}

// Returns the whole point at t.
pub fn Line.point(self, t: F64) -> List<F64> {
  claim @keeps_still(result)

  List.filled_by(@direction.size, variable => @coordinate(variable, t))
}

// Returns a point beside the origin, where each moving variable is off by up to this many of its
// roundings. Variables that move as one stay equal.
pub fn Line.nudged(self, roundings: F64, draw: Int) -> List<F64> {
  claim @keeps_still(result)

  List.filled_by(@direction.size, variable => {
    (x, speed) = (@origin.point[variable], @direction[variable])
    if speed == 0.0 { return x }

    var rng = random.stream(3 * i128(x.bits()) + i128(speed.bits()), draw)
    rounding = max(F64.epsilon() * x.abs(), F64.epsilon() * @coarse_grain * speed.abs())
    @confined(variable, x + (2.0 * rng.float() - 1.0) * roundings * rounding)
  })
}

fn Line.confined(self, variable: Int, x: F64) -> F64 {
  ends = finite(@origin.bounds[variable])
  x.clamp(ends.low, ends.high)
}

fn Line.coordinate(self, variable: Int, t: F64) -> F64 {
  x = @origin.point[variable]
  speed = @direction[variable]

  // Adding 0 would turn -0 into 0, which a function can tell apart.
  if speed == 0.0 or t == 0.0 { return x }

  // At the very end of the line, rounding can carry a coordinate just past its bound.
  @confined(variable, scattered_sum(x, t * speed))
}

// Rounds x + shift up or down, as if at random, and never back to x. Rounding to the nearest float
// would freeze a variable at small steps, and the search would find the other variables' slope
// there, with a tiny error. This way the rounding shows at every step, and is measured as noise.
fn scattered_sum(x: F64, shift: F64) -> F64 {
  nearest = x + shift
  lost = shift - (nearest - x)
  if lost == 0.0 or not nearest.is_finite() { return nearest }

  // A variable that would be frozen always errs the same way, so it needs a wider scatter.
  var rng = random.new(shift.bits()), sum = nearest
  floats = if nearest == x { 1 + rng.below(4) } else { rng.below(2) }
  for _ in 0..floats { sum = sum.nextafter(F64.infinity().copysign(lost)) }
  sum
}

// Each variable whose component is 0 is exactly as it is at the origin.
pub spec fn Line.keeps_still(self, point: [F64]) -> Bool {
  point.size == @direction.size and every i in 0..point.size {
    if @direction[i] == 0.0 {
      i < @origin.point.size and identical(point[i], @origin.point[i])
    }
  }
}
