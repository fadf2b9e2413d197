// Chooses the attempts at a derivative along a line. They come in two rounds.
//
// The first takes the usual steps, which is cheap and almost always enough. It takes them again,
// with the rounding of the line's points as noise, if they don't settle or if the line is level.
//
// The second takes finer steps, and depends on what the first found:
// - A kink or a problem is rechecked, since it may only be near the point.
// - An estimate is improved, if a side is cramped or the function may be narrow. That stops at the
//   limit on calls, and only goes on if the estimate has too few digits.
// - An estimate that only settled because that rounding swamped the function's shape is replaced,
//   however many calls it takes.

import ./derivatives { Estimate, Unsettled }
import ./line { Line, usual_step_count }
import ./narrow { fair_error, is_narrow }
import ./request { Finding, Request }
import ./rises
import ./sizes { tiny_size }
import ./walk { OutOfCalls, Walk, nudges }

// A well-behaved slope has to take fewer than 200 calls.
const most_calls = 199

// A side whose room is this small a part of the line's scale has too few of the usual steps to
// show a kink or a jump.
const cramped_ratio = 1e-8

// A narrow function's estimate is worth more calls than the limit, if it's poor or hopeless.
const poor_error = 1e-7
const hopeless_error = 0.1

// A line is level if the function moves by less than this many times the rounding of a point.
const level_ratio = 100.0

type FirstRound =
  | sure(Finding)    // Finer steps could only spoil this.
  | flawed(Finding)  // A kink or a problem.
  | settled(Settled)
  | swamped(Estimate)  // That rounding may have hidden all of the function's shape.

data Settled {
  found: Estimate,
  rounding: F64,          // The rounding that had to count as noise, or else 0.
  used_every_step: Bool,  // If so, the function may have detail below the usual steps.
}

fn Settled.new(found: Estimate, rounding: F64, walk: Walk) -> Settled {
  Settled { found, rounding, used_every_step: walk.call_count() > 2 * usual_step_count }
}

pub fn estimate<E>(
  f: fn([F64]) -> List<F64> fails E,
  given: Line,
  order: Int,
  noise: F64,
) -> Finding fails E {
  var walk = Walk(given)
  path = if rises.starts_small(t => walk.at(f, t), given) { given.uneven() } else { given }
  request = Request { path, order, noise }
  match first_round(f, edit walk, request) {
    :sure(finding) => finding
    :flawed(flaw) => narrow.recheck_flaw(t => walk.at(f, t), request, flaw)
    :settled(first) => improve(f, edit walk, request, first)
    :swamped(found) => replace_swamped(t => walk.at(f, t), request, found)
  }
}

fn first_round<E>(
  f: fn([F64]) -> List<F64> fails E,
  edit walk: Walk,
  request: Request,
) -> FirstRound fails E {
  match request.at_usual_steps(t => walk.at(f, t)) {
    :smooth(found) => retry_if_level(f, edit walk, request, found)
    :problem(:unsettled(stuck)) => retry_unsettled(f, edit walk, request, stuck)
    flaw => :flawed(flaw)
  }
}

// On a level line, rounding can make a clean slope that isn't there. So if the function is near a
// zero, and moves no more than rounding a point would move it, this allows for that.
fn retry_if_level<E>(
  f: fn([F64]) -> List<F64> fails E,
  edit walk: Walk,
  request: Request,
  found: Estimate,
) -> FirstRound fails E {
  if suspect_rise(t => walk.at(f, t), request, found) is some(rise) {
    rounding = walk.sample_rounding(f)
    if rise < level_ratio * rounding
        and request.with_more_noise(rounding).at_usual_steps(t => walk.at(f, t)) is :smooth(level) {
      return :sure(:smooth(level))
    }
  }

  :settled(Settled(found, 0.0, walk))
}

// Returns how far the function moves in the first step, if that's so little that the line may be
// level, and the estimate isn't borne out by it. Only a line that's near a zero is uneven.
fn suspect_rise<E>(along: fn(F64) -> F64 fails E, request: Request, found: Estimate) -> F64?
    fails E {
  if not request.path.is_uneven { return none }

  rise = rises.first_rise(along, request.path)
  is_borne_out = found.error < fair_error * found.value.abs()
    and found.value.abs() * request.path.scale.powi(request.order) < level_ratio * rise
  if rise < tiny_size and not is_borne_out { rise } else { none }
}

// The rounding of the line's points may be all that kept the estimates from settling.
fn retry_unsettled<E>(
  f: fn([F64]) -> List<F64> fails E,
  edit walk: Walk,
  request: Request,
  stuck: Unsettled,
) -> FirstRound fails E {
  rounding = walk.sample_rounding(f)
  match request.with_more_noise(rounding).at_usual_steps(t => walk.at(f, t)) {
    :kink(kink) => :sure(:kink(kink))
    :smooth(found) => {
      is_swamped = rises.looks_like_jump(t => walk.at(f, t), request.path, stuck.side)
      if is_swamped { :swamped(found) } else { :settled(Settled(found, rounding, walk)) }
    }
    :problem(_) => {
      flaw = Finding.problem(:unsettled(stuck))
      is_lost = rises.is_jump_lost(t => walk.at(f, t), request.path, stuck.side)
      if is_lost { :sure(flaw) } else { :flawed(flaw) }
    }
  }
}

// There's an estimate already, so a better one is seldom worth going over the limit on calls.
fn improve<E>(
  f: fn([F64]) -> List<F64> fails E,
  edit walk: Walk,
  request: Request,
  first: Settled,
) -> Finding fails E {
  limit = most_calls * request.order
  improve_cheaply(t => walk.at_within(f, t, limit), request, first) catch OutOfCalls {} {
    improve_at_any_cost(t => walk.at(f, t), request, first)
  }
}

fn improve_cheaply<E>(along: fn(F64) -> F64 fails E, request: Request, first: Settled) -> Finding
    fails E {
  if flaw_on_cramped_side(along, request.with_more_noise(first.rounding)) is some(flaw) {
    return flaw
  }

  steps = affordable_steps(request.path)
  if first.used_every_step {
    narrow.seek_missed_detail(along, request, first.found, steps)
  } else {
    narrow.seek_digits(along, request, first.found, steps)
  }
}

// Returns a kink or a problem that the usual steps missed, because a side had too little room.
fn flaw_on_cramped_side<E>(along: fn(F64) -> F64 fails E, request: Request) -> Finding? fails E {
  path = request.path
  if not (0.0 < path.least_room() < cramped_ratio * path.scale) { return none }
  fine = request.at_fine_steps(along, path.all_steps())
  if fine is :smooth(_) { none } else { fine }
}

// A narrow function may have used up its calls on steps that were too coarse for it. If those left
// it few digits or none, this goes on.
fn improve_at_any_cost<E>(
  along: fn(F64) -> F64 fails E,
  request: Request,
  first: Settled,
) -> Finding fails E {
  path = request.path
  found = first.found
  if request.noise > 0.0 or found.error <= poor_error * found.value.abs() { return :smooth(found) }
  if found.error >= hopeless_error * found.value.abs() {
    is_swamped = first.used_every_step and rises.looks_like_jump(along, path, :left)
    return if is_swamped { replace_swamped(along, request, found) } else { :smooth(found) }
  }

  if path.is_uneven or not is_narrow(found, path) { return :smooth(found) }
  fine = request.at_fine_steps(along, path.steps_within(most_calls))
  if fine is :smooth(finer) and finer.error < found.error { fine } else { :smooth(found) }
}

// A swamped estimate may be far off. So if the affordable steps don't replace it, this tries all.
fn replace_swamped<E>(along: fn(F64) -> F64 fails E, request: Request, found: Estimate) -> Finding
    fails E {
  cheap = narrow.seek_missed_detail(along, request, found, affordable_steps(request.path))
  if cheap != :smooth(found) { return cheap }
  narrow.seek_missed_detail(along, request, found, request.path.all_steps())
}

fn affordable_steps(path: Line) -> List<F64> { path.steps_within(most_calls - 1 - nudges) }
