// Searches a line for a derivative. A first attempt is cheap, and almost always enough. Only a
// function that it can't settle, or that turns out to be narrow, gets a closer look.

import ./derivatives { Estimate, Problem, Side }
import ./line { Line }
import ./origin { Trail }
import ./partials { Partial, entry_of, problem_entry }

// A well-behaved slope has to take fewer than 200 calls.
const most_calls = 199

// A slope takes one call at the point, and at most four at each step.
const usual_steps = 48

// A step that's this small a part of the line's scale means that the function is narrow.
const narrow_ratio = 1e-4

// An estimate whose error is this small a part of it needs no more digits.
const good_error = 1e-11

// When a jump ends, the function's rise falls by at least this factor in one step.
const cliff_ratio = 100.0

// How many points beside the line are tried, and how many roundings away. That's nearer than the
// usual steps reach, but far enough that a jump stands clear of the noise that it's taken for.
const nudges = 6
const nudge_size = 4096.0

data TooCostly {}

pub fn estimate<E>(f: fn([F64]) -> List<F64> fails E, path: Line, order: Int, noise: F64) -> Partial
    fails E {
  var trail = Trail(path.origin)
  first = first_look(t => value_at(f, path, edit trail, path.point(t)), path, order, noise)
  if first is :smooth(found) and not is_blurred(found, path) { return first }

  if first is :unsettled(stuck) {
    rounding = rounding_noise(point => value_at(f, path, edit trail, point), path)
    second =
      first_look(t => value_at(f, path, edit trail, path.point(t)), path, order, noise + rounding)
    if second is :smooth(_) | :kink(_) { return second }
    if is_jump_lost(t => value_at(f, path, edit trail, path.point(t)), path, stuck.side) {
      return first
    }
  }

  // If there's an estimate already, more digits aren't worth going over the limit.
  look_closer(t => {
    if first is :smooth(_) and trail.size() >= most_calls * order { fail TooCostly {} }
    value_at(f, path, edit trail, path.point(t))
  }, path, order, noise) catch TooCostly {} {
    first
  }
}

fn value_at<E>(
  f: fn([F64]) -> List<F64> fails E,
  path: Line,
  edit trail: Trail,
  point: [F64],
) -> F64 fails E {
  // allow(slow-guard): checking the bounds costs no more than making the point.
  trail.at(f, path.origin, point)
}

fn first_look<E>(along: fn(F64) -> F64 fails E, path: Line, order: Int, noise: F64) -> Partial
    fails E {
  attempt(along, path, path.coarse_grain, path.steps(path.coarse_grain, usual_steps), order, noise)
}

// Returns how far rounding a point can move the function. Along a level line, such as a constraint
// that's met, that can be all there is to see. Only points beside the line can tell it from detail.
fn rounding_noise<E>(f: fn([F64]) -> F64 fails E, path: Line) -> F64 fails E {
  rises = List.filled_by(
    nudges,
    draw => (f(path.nudged(nudge_size, draw)) - path.origin.outputs[0]).abs(),
  )
  (rises.filter(rise => rise.is_finite()).max() else 0.0) / nudge_size * 2.0
}

// Whether an estimate lacks digits because the function is narrow. A slope of 0 can improve at
// every step, however wide the function is. So a small step only counts if the estimate has a
// digit, or the whole point is as small.
fn is_blurred(found: Estimate, path: Line) -> Bool {
  width = narrow_ratio * path.scale
  size = found.value.abs()
  found.step < width
    and found.error > good_error * size
    and (found.error < size or path.coarse_grain < width)
}

// Whether a jump ends all at once, at about the step where the coarse variables stop following the
// line. A closer look would take it for a jump that's only near the point.
fn is_jump_lost<E>(along: fn(F64) -> F64 fails E, path: Line, side: Side) -> Bool fails E {
  sign = if side == :left { -1.0 } else { 1.0 }
  rises = path.all_steps()
    .filter(step => path.coarse_grain.ldexp(-60) < step < path.coarse_grain.ldexp(-38))
    .filter(step => path.bounds(0.0).allows(sign * step))
    .map(step => (along(sign * step) - along(0.0)).abs())
  any i in 1..rises.size {
    rises[i - 1].is_near(rises[0], rises[0] / cliff_ratio) and cliff_ratio * rises[i] < rises[0]
  }
}

// Goes down as far as the finest variable can. The steps begin with those of the first attempt, so
// those calls aren't made again.
fn look_closer<E>(along: fn(F64) -> F64 fails E, path: Line, order: Int, noise: F64) -> Partial
    fails E {
  attempt(along, path, path.fine_grain, path.all_steps(), order, noise)
}

// A search expects rounding in proportion to its point. So it's given `grain + t` in place of t.
fn attempt<E>(
  along: fn(F64) -> F64 fails E,
  path: Line,
  grain: F64,
  steps: [F64],
  order: Int,
  noise: F64,
) -> Partial fails E {
  derivative = derivatives.estimate_down(
    position => along(position - grain),
    grain,
    order,
    path.bounds(grain),
    noise,
    steps,
  ) catch Problem(problem) {
    return problem_entry(problem, position => path.point(position - grain))
  }

  entry_of(derivative)
}
