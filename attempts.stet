// Searches a line for a derivative. A first attempt is cheap, and almost always enough. Only a
// function that it can't settle, or that turns out to be narrow, gets a closer look.

import ./agreement { disagree }
import ./derivatives { Estimate, Kink, Problem }
import ./line { Line, usual_step_count }
import ./rises
import ./sizes { tiny_size }
import ./walk { OutOfCalls, Walk, nudges }

// A well-behaved slope has to take fewer than 200 calls.
const most_calls = 199

// A step that's this small a part of the line's scale means that the function is narrow.
const narrow_ratio = 1e-4

// A side whose room is this small a part of the line's scale has too few of the usual steps to
// show a kink or a jump.
const cramped_ratio = 1e-8

// A variable that's this small a part of the line's scale is below all the usual steps.
const tiny_ratio = 1e-11

// Errors, as parts of the value. A good one needs no more digits, and a fair one shows that the
// steps weren't far too small for the function.
const good_error = 1e-11
const fair_error = 1e-6

// A narrow function's estimate is worth more calls than the limit, if it's poor or hopeless.
const poor_error = 1e-7
const hopeless_error = 0.1

// A line is level if the function moves by less than this many times the rounding of a point.
const level_ratio = 100.0

// What a search along the line came to. A point that's not finite is named by its t.
pub type Finding = smooth(Estimate) | kink(Kink) | problem(Problem)

pub fn estimate<E>(
  f: fn([F64]) -> List<F64> fails E,
  given: Line,
  order: Int,
  noise: F64,
) -> Finding fails E {
  var walk = Walk(given), level = noise
  var is_swamped = false
  is_small = rises.starts_small(t => walk.at(f, t), given)
  path = if is_small { given.uneven() } else { given }
  var first = first_look(t => walk.at(f, t), path, order, noise)
  if first is :problem(:unsettled(stuck)) {
    level += walk.sample_rounding(f)
    again = first_look(t => walk.at(f, t), path, order, level)
    if again is :kink(_) { return again }
    if again is :smooth(_) {
      first = again
      is_swamped = rises.looks_like_jump(t => walk.at(f, t), path, stuck.side)
    } else if rises.is_jump_lost(t => walk.at(f, t), path, stuck.side) {
      return first
    }
  }

  :smooth(found) =
    first else return look_closer(t => walk.at(f, t), path, order, noise, first, path.all_steps())

  if is_swamped {
    return unswamped(t => walk.at(f, t), path, order, noise, found)
  }

  if level == noise
      and is_small
      and on_level_line(f, path, edit walk, order, noise, found) is some(again) {
    return :smooth(again)
  }

  // There's an estimate already, so a better one is seldom worth going over the limit.
  used_every_step = walk.call_count() > 2 * usual_step_count
  {
    if cramped_flaw(t => walk.at_within(f, t, most_calls * order), path, order, level)
        is some(flaw) {
      return flaw
    }

    refined(
      t => walk.at_within(f, t, most_calls * order),
      path,
      order,
      noise,
      found,
      used_every_step,
      affordable_steps(path),
    )
  } catch OutOfCalls {} {
    past_limit(t => walk.at(f, t), path, order, noise, found, used_every_step)
  }
}

fn affordable_steps(path: Line) -> List<F64> { path.steps_within(most_calls - 1 - nudges) }

fn first_look<E>(along: fn(F64) -> F64 fails E, path: Line, order: Int, noise: F64) -> Finding
    fails E {
  attempt(along, path, path.coarse_grain, path.usual_steps(), order, noise)
}

// On a level line, rounding can also make a clean slope that isn't there. If the function moves no
// more than rounding a point would move it, this estimates again, and allows for that.
fn on_level_line<E>(
  f: fn([F64]) -> List<F64> fails E,
  path: Line,
  edit walk: Walk,
  order: Int,
  noise: F64,
  found: Estimate,
) -> Estimate? fails E {
  rise = rises.first_rise(t => walk.at(f, t), path)
  is_borne_out = found.error < fair_error * found.value.abs()
    and found.value.abs() * path.scale.powi(order) < level_ratio * rise
  if not rise < tiny_size or is_borne_out { return none }

  beside = walk.sample_rounding(f)
  if level_ratio * beside <= rise { return none }
  again = first_look(t => walk.at(f, t), path, order, noise + beside)
  if again is :smooth(level) { level } else { none }
}

// Such a function's first estimate may be far off, so a closer look takes the calls that it needs.
fn unswamped<E>(
  along: fn(F64) -> F64 fails E,
  path: Line,
  order: Int,
  noise: F64,
  found: Estimate,
) -> Finding fails E {
  closer = refined(along, path, order, noise, found, true, affordable_steps(path))
  if closer != :smooth(found) { return closer }
  refined(along, path, order, noise, found, true, path.all_steps())
}

// A narrow function may have used up its calls on steps that were too coarse for it. If those left
// it few digits or none, this goes on.
fn past_limit<E>(
  along: fn(F64) -> F64 fails E,
  path: Line,
  order: Int,
  noise: F64,
  found: Estimate,
  used_every_step: Bool,
) -> Finding fails E {
  if noise > 0.0 or found.error <= poor_error * found.value.abs() { return :smooth(found) }
  if found.error >= hopeless_error * found.value.abs() {
    is_swamped = used_every_step and rises.looks_like_jump(along, path, :left)
    return if is_swamped { unswamped(along, path, order, noise, found) } else { :smooth(found) }
  }

  if path.is_uneven or found.step >= narrow_ratio * path.scale { return :smooth(found) }
  closer = attempt(along, path, path.fine_grain, path.steps_within(most_calls), order, noise)
  if closer is :smooth(finer) and finer.error < found.error { closer } else { :smooth(found) }
}

// Returns a kink or a problem that the first look missed, because a side had too little room.
fn cramped_flaw<E>(along: fn(F64) -> F64 fails E, path: Line, order: Int, noise: F64) -> Finding?
    fails E {
  if not (0.0 < path.least_room() < cramped_ratio * path.scale) { return none }
  closer = deep_look(along, path, order, noise)
  if closer is :smooth(_) { none } else { closer }
}

// Improves on a first estimate, if it lacks digits because the function is narrow.
fn refined<E>(
  along: fn(F64) -> F64 fails E,
  path: Line,
  order: Int,
  noise: F64,
  found: Estimate,
  used_every_step: Bool,
  steps: [F64],
) -> Finding fails E {
  // Near a zero, steps that ran out may all have been on one tread, where the error looks good.
  is_suspect = used_every_step and path.is_uneven
  if found.error <= good_error * found.value.abs() and not is_suspect { return :smooth(found) }

  width = narrow_ratio * path.scale
  if found.step < width {
    closer = look_closer(along, path, order, noise, :smooth(found), steps)
    is_better = closer is :kink(_)
      or (closer is :smooth(finer)
        and finer.error < max(found.error, fair_error * finer.value.abs()))
    return if is_better { closer } else { :smooth(found) }
  }

  // Noise that lasted through every step may be a wave that's narrower still.
  if used_every_step
      and attempt(along, path, path.fine_grain, steps, order, noise) is :smooth(closer)
      and closer.step < width
      and closer.error < closer.value.abs() {
    return :smooth(closer)
  }

  :smooth(found)
}

// It's a long way down to a tiny variable, so that one's own scale is tried first.
fn look_closer<E>(
  along: fn(F64) -> F64 fails E,
  path: Line,
  order: Int,
  noise: F64,
  first: Finding,
  steps: [F64],
) -> Finding fails E {
  zoomed = path.zoomed()
  if zoomed.scale < tiny_ratio * path.scale
      and attempt(along, zoomed, zoomed.coarse_grain, zoom_steps(path, zoomed, first), order, noise)
        is :smooth(found)
      and (found.step < zoomed.scale or first is not :smooth(_))
      and is_sharp(along, found, order) {
    return :smooth(found)
  }

  deep = attempt(along, path, path.fine_grain, steps, order, noise)
  if deep is :smooth(_) and not has_cleared(along, path, noise, first) { first } else { deep }
}

// A tiny variable's own steps may all fit on one tread. So if the usual steps found the function
// smooth, they come first, to show its noise.
fn zoom_steps(path: Line, zoomed: Line, first: Finding) -> List<F64> {
  own = zoomed.usual_steps()
  if first is not :smooth(_) { return own }
  path.usual_steps().filter(step => step > 1.5 * (own.first() else 0.0)) + own
}

// Whether smaller steps show that the first look's kink or problem was only near the point. If they
// don't, a deep look that finds none has just lost it in the noise.
fn has_cleared<E>(along: fn(F64) -> F64 fails E, path: Line, noise: F64, first: Finding) -> Bool
    fails E {
  match first {
    :kink(kink) => [kink.left, kink.right].any(
      seen => deep_look(along, path.half(seen.side), kink.order, noise) is :smooth(found)
        and disagree(found, seen)
    )
    :problem(:unsettled(stuck)) => deep_look(along, path.half(stuck.side), stuck.order, noise)
        is :smooth(found)
      and found.step < narrow_ratio * path.scale
    else => true
  }
}

// Goes down as far as the finest variable can. The steps begin with those of the first look, so
// those calls aren't made again.
fn deep_look<E>(along: fn(F64) -> F64 fails E, path: Line, order: Int, noise: F64) -> Finding
    fails E {
  attempt(along, path, path.fine_grain, path.all_steps(), order, noise)
}

// Whether an estimate has several digits. A slope may be 0, so it's compared with that of a chord.
fn is_sharp<E>(along: fn(F64) -> F64 fails E, found: Estimate, order: Int) -> Bool fails E {
  t = if found.side == :left { -found.step } else { found.step }
  size = if order == 1 { (along(t) - along(0.0)) / t } else { found.value }
  found.error < fair_error * size.abs()
}

// A search expects rounding in proportion to its point. So it's given `grain + t` in place of t.
fn attempt<E>(
  along: fn(F64) -> F64 fails E,
  path: Line,
  grain: F64,
  steps: [F64],
  order: Int,
  noise: F64,
) -> Finding fails E {
  derivative = derivatives.estimate_down(
    position => along(offset_at(position, grain, steps, order)),
    grain,
    order,
    path.bounds(grain),
    noise,
    steps.map(step => if (grain + step).is_finite() { (grain + step) - grain } else { step }),
  ) catch Problem(problem) {
    :not_finite(position) = problem else return :problem(problem)
    return :problem(:not_finite(offset_at(position, grain, steps, order)))
  }

  match derivative {
    :smooth(found) => :smooth(found)
    :kink(kink) => :kink(kink)
  }
}

// Returns the t that a search's point stands for. The grain has rounded an uneven step, but by no
// more than the search expects of any point.
fn offset_at(position: F64, grain: F64, steps: [F64], order: Int) -> F64 {
  t = position - grain
  for count in 1..=max(order, 2) {
    multiple = F64(count).copysign(t)
    if steps.first_where(step => grain + multiple * ((grain + step) - grain) == position)
        is some(step) {
      return multiple * step
    }
  }

  t
}
