// Searches a line for a derivative. A first attempt is cheap, and almost always enough. Only a
// function that it can't settle, or that turns out to be narrow, gets a closer look.

import ./agreement { disagree }
import ./derivatives { Estimate, Problem, Side }
import ./line { Line }
import ./origin { Trail }
import ./partials { Partial, entry_of, problem_entry }
import ./sizes { tiny_size, zero_ratio }

// A well-behaved slope has to take fewer than 200 calls.
const most_calls = 199

// A slope takes one call at the point, and at most four at each step.
const usual_steps = 48

// A step that's this small a part of the line's scale means that the function is narrow.
const narrow_ratio = 1e-4

// A side whose room is this small a part of the line's scale has too few of the usual steps to
// show a kink or a jump.
const cramped_ratio = 1e-8

// A variable that's this small a part of the line's scale is below all the usual steps.
const tiny_ratio = 1e-11

// Errors, as parts of the value. A good one needs no more digits, and a fair one shows that the
// steps weren't far too small for the function.
const good_error = 1e-11
const fair_error = 1e-6

// A narrow function's estimate is worth more calls than the limit, if it's poor or hopeless.
const poor_error = 1e-7
const hopeless_error = 0.1

// A jump's rise is level for at least this many steps, and falls by this factor when it ends.
const level_steps = 3
const jump_fall = 100.0

// What rises by the same amount at this many steps, from about 1e-3 of the scale, is like a jump.
const jump_steps = 12

// How many points beside the line are tried, and how many roundings away. That's nearer than the
// usual steps reach, but far enough that a jump stands clear of the noise that it's taken for.
const nudges = 6
const nudge_size = 4096.0

// A line is level if the function moves by less than this many times the rounding of a point.
const level_ratio = 100.0

data TooCostly {}

pub fn estimate<E>(
  f: fn([F64]) -> List<F64> fails E,
  given: Line,
  order: Int,
  noise: F64,
) -> Partial fails E {
  var trail = Trail(given.origin), level = noise
  var is_swamped = false
  is_small = starts_small(t => value_at(f, given, edit trail, given.point(t)), given)
  path = if is_small { given.uneven() } else { given }
  var first = first_look(t => value_at(f, path, edit trail, path.point(t)), path, order, noise)
  if first is :unsettled(stuck) {
    level += rounding_noise(point => value_at(f, path, edit trail, point), path)
    again = first_look(t => value_at(f, path, edit trail, path.point(t)), path, order, level)
    if again is :kink(_) { return again }
    if again is :smooth(_) {
      first = again
      is_swamped =
        looks_like_jump(t => value_at(f, path, edit trail, path.point(t)), path, stuck.side)
    } else if is_jump_lost(t => value_at(f, path, edit trail, path.point(t)), path, stuck.side) {
      return first
    }
  }

  :smooth(found) = first else return look_closer(
    t => value_at(f, path, edit trail, path.point(t)),
    path,
    order,
    noise,
    first,
    path.all_steps(),
  )

  if is_swamped {
    return unswamped(t => value_at(f, path, edit trail, path.point(t)), path, order, noise, found)
  }

  if level == noise
      and is_small
      and on_level_line(f, path, edit trail, order, noise, found) is some(again) {
    return :smooth(again)
  }

  // There's an estimate already, so a better one is seldom worth going over the limit.
  used_every_step = trail.size() > 2 * usual_steps
  {
    if cramped_flaw(t => thrifty_at(f, path, edit trail, t, order), path, order, level)
        is some(flaw) {
      return flaw
    }

    refined(
      t => thrifty_at(f, path, edit trail, t, order),
      path,
      order,
      noise,
      found,
      used_every_step,
      affordable_steps(path),
    )
  } catch TooCostly {} {
    past_limit(
      t => value_at(f, path, edit trail, path.point(t)),
      path,
      order,
      noise,
      found,
      used_every_step,
    )
  }
}

fn affordable_steps(path: Line) -> List<F64> { path.steps_within(most_calls - 1 - nudges) }

fn thrifty_at<E>(
  f: fn([F64]) -> List<F64> fails E,
  path: Line,
  edit trail: Trail,
  t: F64,
  order: Int,
) -> F64 fails TooCostly | E {
  if trail.size() >= most_calls * order { fail TooCostly {} }
  value_at(f, path, edit trail, path.point(t))
}

fn value_at<E>(
  f: fn([F64]) -> List<F64> fails E,
  path: Line,
  edit trail: Trail,
  point: [F64],
) -> F64 fails E {
  proved require path.keeps_still(point)

  // allow(slow-guard): checking the bounds costs no more than making the point.
  trail.at(f, path.origin, point)
}

// Whether the function is far smaller at the point than one step away, which a search samples
// anyway. Unlike `Sizes.is_near_zero`, this holds in a tail too, and if all three values are 0.
fn starts_small<E>(along: fn(F64) -> F64 fails E, path: Line) -> Bool fails E {
  center = along(0.0).abs()
  if not center.is_finite() { return false }
  step = path.first_steps(1).last() else return false
  values = [-step, 0.0, step].filter(t => path.bounds(0.0).allows(t)).map(t => along(t).abs())
  zero_ratio * center <= (values.max() else 0.0)
}

fn first_look<E>(along: fn(F64) -> F64 fails E, path: Line, order: Int, noise: F64) -> Partial
    fails E {
  attempt(along, path, path.coarse_grain, path.first_steps(usual_steps), order, noise)
}

// Returns how far rounding a point can move the function. Along a level line, such as a constraint
// that's met, that can be all there is to see. Only points beside the line can tell it from detail.
fn rounding_noise<E>(f: fn([F64]) -> F64 fails E, path: Line) -> F64 fails E {
  rises = List.filled_by(
    nudges,
    draw => (f(path.nudged(nudge_size, draw)) - path.origin.outputs[0]).abs(),
  )
  (rises.filter(rise => rise.is_finite()).max() else 0.0) / nudge_size * 2.0
}

// On a level line, rounding can also make a clean slope that isn't there. If the function moves no
// more than rounding a point would move it, this estimates again, and allows for that.
fn on_level_line<E>(
  f: fn([F64]) -> List<F64> fails E,
  path: Line,
  edit trail: Trail,
  order: Int,
  noise: F64,
  found: Estimate,
) -> Estimate? fails E {
  rise = first_rise(t => value_at(f, path, edit trail, path.point(t)), path)
  is_borne_out = found.error < fair_error * found.value.abs()
    and found.value.abs() * path.scale.powi(order) < level_ratio * rise
  if not rise < tiny_size or is_borne_out { return none }

  beside = rounding_noise(point => value_at(f, path, edit trail, point), path)
  if level_ratio * beside <= rise { return none }
  again = first_look(t => value_at(f, path, edit trail, path.point(t)), path, order, noise + beside)
  if again is :smooth(level) { level } else { none }
}

// Returns how far the function moves in the first step.
fn first_rise<E>(along: fn(F64) -> F64 fails E, path: Line) -> F64 fails E {
  step = path.first_steps(1).last() else return 0.0
  ends = [-step, step].filter(t => path.bounds(0.0).allows(t))
  ends.map(t => (along(t) - along(0.0)).abs()).max() else 0.0
}

// A function that's narrower than the points beside the line has all of its shape taken for their
// rounding. To the usual steps, it looks like a jump.
fn looks_like_jump<E>(along: fn(F64) -> F64 fails E, path: Line, side: Side) -> Bool fails E {
  sign = if side == :left { -1.0 } else { 1.0 }
  rises = path.first_steps(2 * jump_steps)
    .filter(step => path.bounds(0.0).allows(sign * step))
    .last_items(jump_steps)
    .map(step => along(sign * step) - along(0.0))
  not rises.is_empty() and rises.all(rise => 0.5 < rise / rises[0] < 2.0)
}

// Such a function's first estimate may be far off, so a closer look takes the calls that it needs.
fn unswamped<E>(
  along: fn(F64) -> F64 fails E,
  path: Line,
  order: Int,
  noise: F64,
  found: Estimate,
) -> Partial fails E {
  closer = refined(along, path, order, noise, found, true, affordable_steps(path))
  if closer != :smooth(found) { return closer }
  refined(along, path, order, noise, found, true, path.all_steps())
}

// A narrow function may have used up its calls on steps that were too coarse for it. If those left
// it few digits or none, this goes on.
fn past_limit<E>(
  along: fn(F64) -> F64 fails E,
  path: Line,
  order: Int,
  noise: F64,
  found: Estimate,
  used_every_step: Bool,
) -> Partial fails E {
  if noise > 0.0 or found.error <= poor_error * found.value.abs() { return :smooth(found) }
  if found.error >= hopeless_error * found.value.abs() {
    is_swamped = used_every_step and looks_like_jump(along, path, :left)
    return if is_swamped { unswamped(along, path, order, noise, found) } else { :smooth(found) }
  }

  if path.is_uneven or found.step >= narrow_ratio * path.scale { return :smooth(found) }
  closer = attempt(along, path, path.fine_grain, path.steps_within(most_calls), order, noise)
  if closer is :smooth(finer) and finer.error < found.error { closer } else { :smooth(found) }
}

// Returns a kink or a problem that the first look missed, because a side had too little room.
fn cramped_flaw<E>(along: fn(F64) -> F64 fails E, path: Line, order: Int, noise: F64) -> Partial?
    fails E {
  if not (0.0 < path.least_room() < cramped_ratio * path.scale) { return none }
  closer = deep_look(along, path, order, noise)
  if closer is :smooth(_) { none } else { closer }
}

// Improves on a first estimate, if it lacks digits because the function is narrow.
fn refined<E>(
  along: fn(F64) -> F64 fails E,
  path: Line,
  order: Int,
  noise: F64,
  found: Estimate,
  used_every_step: Bool,
  steps: [F64],
) -> Partial fails E {
  // Near a zero, steps that ran out may all have been on one tread, where the error looks good.
  is_suspect = used_every_step and path.is_uneven
  if found.error <= good_error * found.value.abs() and not is_suspect { return :smooth(found) }

  width = narrow_ratio * path.scale
  if found.step < width {
    closer = look_closer(along, path, order, noise, :smooth(found), steps)
    is_better = closer is :kink(_)
      or (closer is :smooth(finer)
        and finer.error < max(found.error, fair_error * finer.value.abs()))
    return if is_better { closer } else { :smooth(found) }
  }

  // Noise that lasted through every step may be a wave that's narrower still.
  if used_every_step
      and attempt(along, path, path.fine_grain, steps, order, noise) is :smooth(closer)
      and closer.step < width
      and closer.error < closer.value.abs() {
    return :smooth(closer)
  }

  :smooth(found)
}

// Whether a jump ends all at once, at about the step where the coarse variables stop following the
// line. A closer look would take it for a jump that's only near the point.
fn is_jump_lost<E>(along: fn(F64) -> F64 fails E, path: Line, side: Side) -> Bool fails E {
  sign = if side == :left { -1.0 } else { 1.0 }
  rises = path.all_steps()
    .filter(step => path.coarse_grain.ldexp(-60) < step < path.coarse_grain.ldexp(-34))
    .filter(step => path.bounds(0.0).allows(sign * step))
    .map(step => (along(sign * step) - along(0.0)).abs())
  end = rises.find_where(rise => not rise.is_near(rises[0], rises[0] / jump_fall)) else return false

  // A jump of a few roundings is only a stair.
  wide = path.first_steps(usual_steps).first_where(step => path.bounds(0.0).allows(sign * step))
    else return false
  rises[0] > level_ratio * F64.epsilon() * min(1.0, along(sign * wide).abs())
    and end >= level_steps
    and jump_fall * rises[end] < rises[0]
}

// It's a long way down to a tiny variable, so that one's own scale is tried first.
fn look_closer<E>(
  along: fn(F64) -> F64 fails E,
  path: Line,
  order: Int,
  noise: F64,
  first: Partial,
  steps: [F64],
) -> Partial fails E {
  zoomed = path.zoomed()
  if zoomed.scale < tiny_ratio * path.scale
      and attempt(along, zoomed, zoomed.coarse_grain, zoom_steps(path, zoomed, first), order, noise)
        is :smooth(found)
      and (found.step < zoomed.scale or first is not :smooth(_))
      and is_sharp(along, found, order) {
    return :smooth(found)
  }

  deep = attempt(along, path, path.fine_grain, steps, order, noise)
  if deep is :smooth(_) and not has_cleared(along, path, noise, first) { first } else { deep }
}

// A tiny variable's own steps may all fit on one tread. So if the usual steps found the function
// smooth, they come first, to show its noise.
fn zoom_steps(path: Line, zoomed: Line, first: Partial) -> List<F64> {
  own = zoomed.first_steps(usual_steps)
  if first is not :smooth(_) { return own }
  path.first_steps(usual_steps).filter(step => step > 1.5 * (own.first() else 0.0)) + own
}

// Whether smaller steps show that the first look's kink or problem was only near the point. If they
// don't, a deep look that finds none has just lost it in the noise.
fn has_cleared<E>(along: fn(F64) -> F64 fails E, path: Line, noise: F64, first: Partial) -> Bool
    fails E {
  match first {
    :kink(kink) => [kink.left, kink.right].any(
      seen => deep_look(along, path.half(seen.side), kink.order, noise) is :smooth(found)
        and disagree(found, seen)
    )
    :unsettled(stuck) => deep_look(along, path.half(stuck.side), stuck.order, noise)
        is :smooth(found)
      and found.step < narrow_ratio * path.scale
    else => true
  }
}

// Goes down as far as the finest variable can. The steps begin with those of the first look, so
// those calls aren't made again.
fn deep_look<E>(along: fn(F64) -> F64 fails E, path: Line, order: Int, noise: F64) -> Partial
    fails E {
  attempt(along, path, path.fine_grain, path.all_steps(), order, noise)
}

// Whether an estimate has several digits. A slope may be 0, so it's compared with that of a chord.
fn is_sharp<E>(along: fn(F64) -> F64 fails E, found: Estimate, order: Int) -> Bool fails E {
  t = if found.side == :left { -found.step } else { found.step }
  size = if order == 1 { (along(t) - along(0.0)) / t } else { found.value }
  found.error < fair_error * size.abs()
}

// A search expects rounding in proportion to its point. So it's given `grain + t` in place of t.
fn attempt<E>(
  along: fn(F64) -> F64 fails E,
  path: Line,
  grain: F64,
  steps: [F64],
  order: Int,
  noise: F64,
) -> Partial fails E {
  derivative = derivatives.estimate_down(
    position => along(offset_at(position, grain, steps, order)),
    grain,
    order,
    path.bounds(grain),
    noise,
    steps.map(step => if (grain + step).is_finite() { (grain + step) - grain } else { step }),
  ) catch Problem(problem) {
    return problem_entry(problem, position => path.point(offset_at(position, grain, steps, order)))
  }

  entry_of(derivative)
}

// Returns the t that a search's point stands for. The grain has rounded an uneven step, but by no
// more than the search expects of any point.
fn offset_at(position: F64, grain: F64, steps: [F64], order: Int) -> F64 {
  t = position - grain
  for count in 1..=max(order, 2) {
    multiple = F64(count).copysign(t)
    if steps.first_where(step => grain + multiple * ((grain + step) - grain) == position)
        is some(step) {
      return multiple * step
    }
  }

  t
}
