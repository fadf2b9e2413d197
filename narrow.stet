// Attempts for a function that may be too narrow for a line's usual steps. Each starts from what
// those steps found, and returns that if it finds nothing better. attempts.stet says which to make.

import ./agreement { disagree }
import ./derivatives { Estimate, Side }
import ./line { Line }
import ./request { Finding, Request }

// A step that's this small a part of the line's scale means that the function is narrow.
const narrow_ratio = 1e-4

// A variable that's this small a part of the line's scale is below all the usual steps.
const tiny_ratio = 1e-11

// Errors, as parts of the value. A good one needs no more digits, and a fair one shows that the
// steps weren't far too small for the function.
const good_error = 1e-11
pub const fair_error = 1e-6

pub fn is_narrow(found: Estimate, path: Line) -> Bool { found.step < narrow_ratio * path.scale }

fn is_good(found: Estimate) -> Bool { found.error <= good_error * found.value.abs() }

// A kink or a problem may only be near the point, or be the shape of a narrow curve.
pub fn recheck_flaw<E>(along: fn(F64) -> F64 fails E, request: Request, flaw: Finding) -> Finding
    fails E {
  if zoomed_to_tiny(request.path) is some(zoomed)
      and request.attempt(along, zoomed.coarse_grain, zoomed.usual_steps()) is :smooth(found)
      and is_sharp(along, found, request.order) {
    return :smooth(found)
  }

  fine = request.at_fine_steps(along, request.path.all_steps())
  if fine is :smooth(_) and not is_only_nearby(along, request, flaw) { flaw } else { fine }
}

// Whether smaller steps show that a flaw was only near the point. If they don't, an attempt that
// finds none has just lost it in the noise.
fn is_only_nearby<E>(along: fn(F64) -> F64 fails E, request: Request, flaw: Finding) -> Bool
    fails E {
  match flaw {
    :kink(kink) => [kink.left, kink.right].any(
      seen => on_one_side(along, request, seen.side, kink.order) is :smooth(found)
        and disagree(found, seen)
    )
    :problem(:unsettled(stuck)) => on_one_side(along, request, stuck.side, stuck.order)
        is :smooth(found)
      and is_narrow(found, request.path)
    else => true
  }
}

fn on_one_side<E>(
  along: fn(F64) -> F64 fails E,
  request: Request,
  side: Side,
  order: Int,
) -> Finding fails E {
  half = request.path.half(side)
  Request { path: half, order, noise: request.noise }.at_fine_steps(along, half.all_steps())
}

// Seeks more digits, for an estimate that lacks them because its function is narrow.
pub fn seek_digits<E>(
  along: fn(F64) -> F64 fails E,
  request: Request,
  found: Estimate,
  steps: [F64],
) -> Finding fails E {
  if is_good(found) or not is_narrow(found, request.path) { return :smooth(found) }
  estimate_again(along, request, found, steps)
}

// Seeks detail that the usual steps may have missed altogether, or taken for noise.
pub fn seek_missed_detail<E>(
  along: fn(F64) -> F64 fails E,
  request: Request,
  found: Estimate,
  steps: [F64],
) -> Finding fails E {
  // A line is uneven near a zero, where the steps may all have been on one tread. The error then
  // looks good.
  if is_good(found) and not request.path.is_uneven { return :smooth(found) }
  if is_narrow(found, request.path) { return estimate_again(along, request, found, steps) }

  // Noise that lasted through every step may be a wave that's narrower still.
  fine = request.at_fine_steps(along, steps)
  is_wave =
    fine is :smooth(wave) and is_narrow(wave, request.path) and wave.error < wave.value.abs()
  if is_wave { fine } else { :smooth(found) }
}

// Estimates a function that's known to be narrow, at a tiny variable's steps or else at these.
fn estimate_again<E>(
  along: fn(F64) -> F64 fails E,
  request: Request,
  found: Estimate,
  steps: [F64],
) -> Finding fails E {
  again: Finding = if down_to_tiny(along, request) is some(tiny) {
    :smooth(tiny)
  } else {
    request.at_fine_steps(along, steps)
  }

  is_better = again is :kink(_)
    or (again is :smooth(finer) and finer.error < max(found.error, fair_error * finer.value.abs()))
  if is_better { again } else { :smooth(found) }
}

// A tiny variable's own steps may all fit on one tread. So the usual steps, which found the
// function smooth, come first to show its noise.
fn down_to_tiny<E>(along: fn(F64) -> F64 fails E, request: Request) -> Estimate? fails E {
  zoomed = try zoomed_to_tiny(request.path)
  own = zoomed.usual_steps()
  steps = request.path.usual_steps().filter(step => step > 1.5 * (own.first() else 0.0)) + own
  :smooth(found) = request.attempt(along, zoomed.coarse_grain, steps) else return none
  if found.step < zoomed.scale and is_sharp(along, found, request.order) { found } else { none }
}

// It's a long way down to a tiny variable, so if the line has one, its own scale is tried first.
fn zoomed_to_tiny(path: Line) -> Line? {
  zoomed = path.zoomed()
  if zoomed.scale < tiny_ratio * path.scale { zoomed } else { none }
}

// Whether an estimate has several digits. A slope may be 0, so it's compared with that of a chord.
fn is_sharp<E>(along: fn(F64) -> F64 fails E, found: Estimate, order: Int) -> Bool fails E {
  t = if found.side == :left { -found.step } else { found.step }
  size = if order == 1 { (along(t) - along(0.0)) / t } else { found.value }
  found.error < fair_error * size.abs()
}
