// Chooses the steps that a search goes down.

import ./samples { Bounds }
import ./stencil { Side }

// Each step is about 1.73 times the next. Halving would reuse points, but then a periodic function
// that looked flat at one step would often look flat at the next few too.
pub const log_step_ratio = 0.55

// With fewer steps than this inside the bounds, a failure to settle says nothing about the
// function.
pub const fewest_telling_steps = 10

// A row from a wider step than its side's would have stepped over a tail or a narrow curve, so it
// doesn't count.
pub data WidestSteps { left: F64 = F64.infinity(), right: F64 = F64.infinity() }

pub fn WidestSteps.on(self, side: Side) -> F64 {
  match side {
    :left => @left
    :right => @right
    :central => min(@left, @right)
  }
}

pub fn WidestSteps.within(self, other: WidestSteps) -> WidestSteps {
  WidestSteps { left: min(@left, other.left), right: min(@right, other.right) }
}

pub fn WidestSteps.up_to(self, step: F64) -> WidestSteps {
  @within(WidestSteps { left: step, right: step })
}

// Returns the steps to try, from the largest. The function's own scale is unknown, so they start at
// the larger of the two likely ones, |x| and 1, unless a scale is given.
pub fn steps_around(x: F64, bounds: Bounds, scale: F64? = none) -> List<F64> {
  largest = 0.4 * (scale else max(x.abs(), 1.0))

  // A step has to span a few hundred floats, or the rounding of x + step would hide even a jump.
  // Floats don't thin out like that around 0, where the steps end 30 digits below the first.
  room = min(max(bounds.high - x, x - bounds.low), largest)
  floor = max((scale else 1.0) * F64.smallest_normal(), 256.0 * stencil.smallest_float)
  smallest = max(if x == 0.0 { room.ldexp(-100) } else { x.abs().ldexp(-44) }, floor)
  count = ((largest / smallest).ln() / log_step_ratio).to_int() else panic("the ratio is finite")

  List.filled_by(count, i => {
    // Rounding the step to the spacing of the floats at x makes x + step exact, where that can be.
    step = largest * (-log_step_ratio * F64(i)).exp()
    reach = x.abs() + step
    if reach.is_finite() { reach - x.abs() } else { step }
  })
}
