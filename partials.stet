// Estimates the derivatives of a function of several variables.

pub module

import ./derivatives { Bounds, Estimate, Kink, Problem, Unsettled }
import ./ladder { Ladder }
import ./mixed
import ./origin { Axis, Origin, Pair }
import ./plane

pub type Mixed = mixed.Mixed
pub type MixedEstimate = plane.MixedEstimate
pub type MixedKink = mixed.MixedKink

// A derivative in one variable, while the others are held fixed. It's what `derivatives.estimate`
// returns, or else the problem that it met.
pub type Partial =
  | smooth(Estimate)
  | kink(Kink)
  | no_room
  | unsettled(Unsettled)
  | not_finite(List<F64>)  // The whole point where the function was infinite or NaN.
  | overflow

// An entry of a Hessian.
pub type Second = diagonal(Partial) | mixed(Mixed)

// Why a whole request failed. Variables are numbered from 0.
pub type Refusal =
  | empty_point
  | wrong_bounds_count  // There are bounds, but not one for each variable.
  | out_of_bounds(Int)  // The first variable that isn't a finite number within its bounds.
  | invalid_noise       // A stated noise is negative, NaN or infinite.
  | wrong_noise_count   // There are noises, but not one for each output.
  | outputs_changed     // The function didn't return the same number of outputs each time.

pub Refusal is Shown {
  fn text(self) -> Text {
    match self {
      :empty_point => "the point has no coordinates"
      :wrong_bounds_count => "there have to be bounds for each variable, or for none"
      :out_of_bounds(variable) => "variable {variable} isn't a finite number within its bounds"
      :invalid_noise => "a noise has to be a finite number that isn't negative"
      :wrong_noise_count => "there has to be a noise for each output, or for none"
      :outputs_changed => "the function's number of outputs changed between calls"
    }
  }
}

// Estimates f's slope in each variable, and only calls f within the bounds. If f fails, so does
// this. `noise` is the most that any of f's values may be off from the surface that's meant.
pub fn gradient<E>(
  f: fn([F64]) -> F64 fails E,
  point: [F64],
  bounds: [Bounds]? = none,
  noise: F64 = 0.0,
) -> List<Partial> fails Refusal | E {
  jacobian(at => [f(at)], point, bounds, [noise])[0]
}

// Returns the gradient of each of f's outputs, as a row. Each output has its own noise.
pub fn jacobian<E>(
  f: fn([F64]) -> List<F64> fails E,
  point: [F64],
  bounds: [Bounds]? = none,
  noises: [F64]? = none,
) -> List<List<Partial>> fails Refusal | E {
  limits = checked_bounds(point, bounds)
  if noises is some(given) and not given.all(is_valid) { fail Refusal.invalid_noise }

  origin = Origin.sample(f, point, limits)
  stated = if noises is some(given) { copy given } else { List.filled(origin.outputs.size, 0.0) }
  if stated.size != origin.outputs.size { fail Refusal.wrong_noise_count }

  // Every output's search goes down the same steps, so they share the calls along an axis.
  var rows = List.filled(stated.size, List<Partial>())
  for variable in 0..point.size {
    var axis = Axis(origin, variable)
    for output, noise in stated {
      rows[output].push(
        partial(
          t => axis.at(f, origin, t, output) else fail Refusal.outputs_changed,
          origin,
          variable,
          1,
          noise,
        )
      )
    }
  }

  rows
}

// Estimates f's second derivatives, with a row and a column for each variable. The two entries for
// a pair of variables are the same.
pub fn hessian<E>(
  f: fn([F64]) -> F64 fails E,
  point: [F64],
  bounds: [Bounds]? = none,
  noise: F64 = 0.0,
) -> List<List<Second>> fails Refusal | E {
  limits = checked_bounds(point, bounds)
  if not is_valid(noise) { fail Refusal.invalid_noise }

  second_derivatives(at => [f(at)], point, limits, noise)
}

fn second_derivatives<E>(
  f: fn([F64]) -> List<F64> fails E,
  point: [F64],
  bounds: [Bounds],
  noise: F64,
) -> List<List<Second>> fails E {
  origin = Origin.sample(f, point, bounds)
  var axes = List.filled_by(point.size, variable => Axis(origin, variable))
  var ladders = List<Ladder?>(), rows = List<List<Second>>()

  // Each variable adds a row and a column to the Hessian of those before it.
  for variable, x in point {
    diagonal = partial(t => axes[variable].value(f, origin, t), origin, variable, 2, noise)
    ladders.push(
      if diagonal is :smooth(_) {
        Ladder.measure(t => axes[variable].value(f, origin, t), x, bounds[variable], noise)
      } else {
        none
      }
    )

    var row = List<Second>()
    for earlier in 0..variable {
      entry = Second.mixed(mixed_entry(f, origin, edit axes, ladders, earlier, variable, noise))
      rows[earlier].push(entry)
      row.push(entry)
    }

    row.push(:diagonal(diagonal))
    rows.push(row)
  }

  rows
}

// A variable only has a ladder if its diagonal entry is smooth.
fn mixed_entry<E>(
  f: fn([F64]) -> List<F64> fails E,
  origin: Origin,
  edit axes: [Axis],
  ladders: [Ladder?],
  earlier: Int,
  later: Int,
  noise: F64,
) -> Mixed fails E {
  first = ladders[earlier] else return :spoiled_by(earlier)
  second = ladders[later] else return :spoiled_by(later)
  var pair = Pair(earlier, later)
  entry = mixed.estimate((s, t) => pair.at(f, origin, edit axes, s, t), first, second, noise)
  if entry is :not_finite([s, t]) { :not_finite(pair.point(origin, s, t)) } else { entry }
}

// Returns the bounds of each variable, if the point is within them.
fn checked_bounds(point: [F64], bounds: [Bounds]?) -> List<Bounds> fails Refusal {
  if point.is_empty() { fail :empty_point }

  limits = if bounds is some(given) { copy given } else { List.filled(point.size, Bounds {}) }
  if limits.size != point.size { fail :wrong_bounds_count }
  for variable, x in point {
    if not limits[variable].allows(x) { fail :out_of_bounds(variable) }
  }

  limits
}

fn is_valid(noise: F64) -> Bool { noise.is_finite() and noise >= 0.0 }

// `along` is the function with every other variable held at the origin.
fn partial<E>(
  along: fn(F64) -> F64 fails E,
  origin: Origin,
  variable: Int,
  order: Int,
  noise: F64,
) -> Partial fails E {
  derivative = derivatives.estimate(
    along,
    origin.point[variable],
    order,
    origin.bounds[variable],
    noise,
  ) catch Problem(problem) {
    return match problem {
      :no_room => :no_room
      :unsettled(stuck) => :unsettled(stuck)
      :not_finite(t) => :not_finite(origin.moved(variable, t))
      :overflow => :overflow
      :order_below_one | :out_of_bounds | :invalid_noise => panic("the request was checked")
    }
  }

  match derivative {
    :smooth(found) => :smooth(found)
    :kink(kink) => :kink(kink)
  }
}
