// Reads a function's shape along a line from its plain values, with no search. In each of these,
// `along` is the function of t.

import ./line { Line }
import ./sizes { zero_ratio }
import ./stencil { Side }

// What rises by the same amount at this many steps, from about 1e-3 of the scale, is like a jump.
const jump_steps = 12

// A lost jump's rise is steady for at least this many steps, and falls by this factor when it ends.
const steady_steps = 3
const jump_fall = 100.0

// A jump of up to this many roundings is only a stair.
const stair_roundings = 100.0

// Whether the function is far smaller at the point than one step away, which a search samples
// anyway. Unlike `Sizes.is_near_zero`, this holds in a tail too, and if all three values are 0.
pub fn starts_small<E>(along: fn(F64) -> F64 fails E, path: Line) -> Bool fails E {
  center = along(0.0).abs()
  if not center.is_finite() { return false }
  step = path.first_steps(1).last() else return false
  values = [-step, 0.0, step].filter(t => path.bounds(0.0).allows(t)).map(t => along(t).abs())
  zero_ratio * center <= (values.max() else 0.0)
}

// Returns how far the function moves in the first step.
pub fn first_rise<E>(along: fn(F64) -> F64 fails E, path: Line) -> F64 fails E {
  step = path.first_steps(1).last() else return 0.0
  ends = [-step, step].filter(t => path.bounds(0.0).allows(t))
  ends.map(t => (along(t) - along(0.0)).abs()).max() else 0.0
}

// A function that's narrower than the points beside the line has all of its shape taken for their
// rounding. To the usual steps, it looks like a jump.
pub fn looks_like_jump<E>(along: fn(F64) -> F64 fails E, path: Line, side: Side) -> Bool fails E {
  sign = side.sign()
  rises = path.first_steps(2 * jump_steps)
    .filter(step => path.bounds(0.0).allows(sign * step))
    .last_items(jump_steps)
    .map(step => along(sign * step) - along(0.0))
  not rises.is_empty() and rises.all(rise => 0.5 < rise / rises[0] < 2.0)
}

// Whether a jump ends all at once, at about the step where the coarse variables stop following the
// line. A closer look would take it for a jump that's only near the point.
pub fn is_jump_lost<E>(along: fn(F64) -> F64 fails E, path: Line, side: Side) -> Bool fails E {
  sign = side.sign()
  rises = path.all_steps()
    .filter(step => path.coarse_grain.ldexp(-60) < step < path.coarse_grain.ldexp(-34))
    .filter(step => path.bounds(0.0).allows(sign * step))
    .map(step => (along(sign * step) - along(0.0)).abs())
  end = rises.find_where(rise => not rise.is_near(rises[0], rises[0] / jump_fall)) else return false

  wide =
    path.usual_steps().first_where(step => path.bounds(0.0).allows(sign * step)) else return false
  rises[0] > stair_roundings * F64.epsilon() * min(1.0, along(sign * wide).abs())
    and end >= steady_steps
    and jump_fall * rises[end] < rises[0]
}
