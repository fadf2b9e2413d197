// Runs a stencil down the steps around a point, until rounding noise takes over. It allows for the
// noise that it's told of, and keeps to the limits on the steps, but measures neither.

import ./agreement { Uncertain }
import ./allowance { Allowance }
import ./descent { Obstacle }
import ./misfit { Misfits, Sample }
import ./samples { Samples }
import ./sizes { Sizes }
import ./stencil { Side, Stencil }
import ./steps { WidestSteps }
import ./tableau { Row, Tableau }
import ./verdict

pub data Estimate {
  value: F64,
  error: F64,  // The true derivative is very likely within this distance of the value.
  step: F64,   // The smallest spacing that the value was extrapolated from.
  side: Side,  // Where the stencil lay.
} where value.is_finite() and error.is_finite() and error >= 0.0 and step > 0.0

pub Estimate is Uncertain {
  fn value_and_error(self) -> (F64, F64) { (@value, @error) }
}

pub type Outcome = descent.Outcome<Estimate, F64>
pub type Descent = descent.Descent<F64>

// Every stencil goes down the same steps, so that they share their samples.
pub data Probe {
  x: F64,
  steps: List<F64>,
  samples: Samples,
  size: Sizes = Sizes {},
  noise: Allowance = Allowance {},
  widest: WidestSteps = WidestSteps {},
  slope_depth: F64 = F64.infinity(),  // The one-sided slopes go down at least to this step.
}

// Returns f's value at a point that's known to be within the bounds.
pub fn Probe.sample<E>(edit self, f: fn(F64) -> F64 fails E, point: F64) -> F64 fails E {
  (@samples.at(f, [point]) else panic("the point is within the bounds"))[0]
}

// Doesn't stop at a step that's larger than `depth`, or if it's thorough, while the rounding
// shrinks.
pub fn Probe.descend<E>(
  edit self,
  f: fn(F64) -> F64 fails E,
  stencil: Stencil,
  depth: F64 = F64.infinity(),
  is_thorough: Bool = false,
) -> Descent fails E {
  var tableau = Tableau(stencil.order, stencil.side.power), descent = Descent {}
  for step in @steps {
    points = stencil.points(@x, step)
    values = @samples.at(f, points) else {
      descent.met_edge = true
      continue
    }

    descent.steps_taken += 1
    row = tableau.add(step, @noise.difference(stencil, step, points, values)) else {
      descent.obstacle = obstacle_in(points, values)
      level = @noise.level_on(stencil, step, values)
      if stencil.is_too_steep(step, points, values, level) { descent.is_too_steep = true }
      continue
    }

    descent.obstacle = none
    if step > @widest.on(stencil.side) { continue }
    descent.rows.push(row)
    if is_thorough and verdict.is_shrinking(descent.rows) { continue }
    if step <= depth and @is_finished(descent.rows) { break }
  }

  descent
}

// Near a zero, a few more steps may show that a drift was only a steep curve's.
fn Probe.is_finished(self, rows: [Row]) -> Bool {
  verdict.is_finished(rows)
    and not (@size.is_small() and not @noise.is_stated and verdict.may_level_off(rows))
}

fn obstacle_in(points: [F64], values: [F64]) -> Obstacle<F64> {
  if values.find_where(value => not value.is_finite()) is some(at) {
    :not_finite(points[at])
  } else {
    :overflow
  }
}

pub fn Probe.slope<E>(
  edit self,
  f: fn(F64) -> F64 fails E,
  side: Side,
  depth: F64 = F64.infinity(),
) -> Descent fails E {
  @descend(f, Stencil.slope(side), if side == :central { depth } else { min(depth, @slope_depth) })
}

pub fn Probe.outcome_of(self, descent: Descent, side: Side) -> Outcome {
  descent.outcome(@noise.is_stated, side == :central, choice => {
    row = descent.rows[choice.index]
    Estimate { value: row.value, error: choice.error, step: row.step, side }
  })
}

// Returns a step that's small enough to see the function's shape, going by its one-sided slopes.
// At larger ones, a central stencil can step over a spike, and a high order can miss a wave.
pub fn Probe.detail<E>(edit self, f: fn(F64) -> F64 fails E, side: Side) -> F64 fails E {
  var step = F64.infinity()
  for slope_side in [Side.left, :right] {
    if side != slope_side and side != :central { continue }
    if @outcome_of(@slope(f, slope_side), slope_side) is :found(slope) {
      step = min(step, 4.0 * slope.step)
    }
  }

  step
}

// Returns the misfits of the values behind a slope's rows, after the last that wasn't finite.
pub fn Probe.misfits(self, rows: [Row], side: Side) -> Misfits {
  stencil = Stencil.slope(side)
  last = rows.last()?.step else F64.infinity()
  var beside = List<Sample>()
  for step in @steps.filter(step => step >= last) {
    points = stencil.points(@x, step)
    values = @samples.recorded(points) else continue
    difference = stencil.difference(step, points, values, @noise.apart_from_profile(values))
    rounding = difference.rounding / difference.gain
    if rounding.is_finite() {
      beside.push(Sample { step, rise: values[1] - values[0], rounding })
    } else {
      beside.clear()
    }
  }

  Misfits(beside)
}
