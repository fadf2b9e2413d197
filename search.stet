// Searches around a point for a function's derivatives, one side and one order at a time.
// survey.stet measures the noise first, and probe.stet then runs each stencil down the steps.

import ./probe { Outcome, Probe }
import ./samples { Bounds, Samples }
import ./stencil { Side, Stencil }
import ./steps { steps_around }
import ./survey
import ./tableau { Row }
import ./verdict

// Noise that's this many times the rounding of f(x) calls for wider steps in a mixed entry.
const heavy_ratio = 100.0

// A probe whose noise has been measured.
pub type Search { pub readonly probe: Probe }

// Measures f's noise around x, and how wide a step may be. The noise is at least the stated one.
// Returns none if f(x) isn't finite. It chooses its own steps, unless it's given some.
pub fn Search.start<E>(
  f: fn(F64) -> F64 fails E,
  x: F64,
  bounds: Bounds,
  stated: F64 = 0.0,
  take steps: List<F64>? = none,
  seeks_knots: Bool = true,
) -> Search? fails E {
  require bounds.allows(x)
  claim if succeeds and result is none {
    any samples.call(_, point) returned value { identical(point, x) and not value.is_finite() }
  }

  var probe = Probe { x, steps: steps else steps_around(x, bounds), samples: Samples(bounds) }
  center = probe.sample(f, x)
  if not center.is_finite() { return none }

  Search { probe: survey.calibrated(f, probe, center, stated, seeks_knots) }
}

// Allows for noise that was found elsewhere.
pub fn Search.allow_for(edit self, level: F64) { @probe.noise.raise_to(level) }

// Gets ready to search at this order. A curve may have a shape that only a higher order shows.
pub fn Search.prepare<E>(edit self, f: fn(F64) -> F64 fails E, order: Int) fails E {
  if @probe.noise.is_stated and order > 1 {
    detail = @probe.detail(f, :central)
    survey.narrow_to_shape(f, edit @probe, order, detail)
  }
}

// Estimates a derivative from one side, or from both at once.
pub fn Search.run<E>(edit self, f: fn(F64) -> F64 fails E, side: Side, order: Int) -> Outcome
    fails E {
  claim if succeeds and result is :found(found) { found.side == side }
  claim if succeeds and result is :not_finite(point) {
    @probe.samples.value_at(point) is some(value) and not value.is_finite()
  }

  stencil = Stencil.of(side, order) else return :overflow
  var depth = @probe.detail(f, side)
  if order > 1 {
    survey.allow_for_deep_noise(f, edit @probe, stencil, depth)
  } else if side != :central {
    depth = min(depth, @probe.slope_depth)
  }

  descent = @probe.descend(f, stencil, depth)
  @probe.outcome_of(descent, side)
}

// Where a descent can begin on one side. From `widest` on, the steps are within the function's
// scale. The most accurate slope starts at `best`, which is smaller if the rounding shrinks too.
pub data Reach { widest: F64, best: F64 }

// Returns none if this side has no slope.
pub fn Search.reach<E>(edit self, f: fn(F64) -> F64 fails E, side: Side) -> Reach? fails E {
  rows = @probe.slope(f, side).rows
  choice = try verdict.choose(rows, @probe.noise.is_stated)

  // A fractional power has no scale, and tiny steps would only let the rounding hide it.
  if verdict.start_of_drift(rows, @probe.noise.is_stated) is some(at) {
    step = @first_step(rows, at)
    return Reach { widest: step, best: step }
  }

  // Where the noise shrinks with the step, many rows are about as good. A second derivative does
  // far better at the widest of them.
  is_heavy = @probe.noise.profile.at(rows[choice.index].step)
    > heavy_ratio * F64.epsilon() * @probe.size.center
  best = if is_heavy and not @probe.noise.is_stated {
    verdict.widest_good(rows, choice)
  } else {
    choice.index
  }

  loud_end = verdict.course(rows, @probe.noise.is_stated).loud_end
  Reach { widest: @first_step(rows, min(loud_end, choice.index)), best: @first_step(rows, best) }
}

// Returns the widest step that one of the rows rests on, as far as the limits on the steps allow.
fn Search.first_step(self, rows: [Row], at: Int) -> F64 {
  @probe.steps[max(@position_of(rows[at]) - rows[at].column, @position_of(rows[0])) - 2]
}

fn Search.position_of(self, row: Row) -> Int {
  @probe.steps.find(row.step) else panic("a row comes from one of the steps")
}
