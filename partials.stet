// Estimates the derivatives of a function of several variables.

pub module

import ./attempts
import ./derivatives { Bounds, Derivative, Estimate, Kink, Problem, Unsettled }
import ./ladder { Ladder }
import ./line { Line }
import ./mixed
import ./origin { Axis, Origin, OutputsChanged, Pair, call }
import ./plane

pub type Mixed = mixed.Mixed
pub type MixedEstimate = plane.MixedEstimate
pub type MixedKink = mixed.MixedKink

// A derivative in one variable, while the others are held fixed, or along one direction. It's what
// `derivatives.estimate` returns, or else the problem that it met.
pub type Partial =
  | smooth(Estimate)
  | kink(Kink)
  | no_room
  | unsettled(Unsettled)
  | not_finite(List<F64>)  // The whole point where the function was infinite or NaN.
  | overflow

// An entry of a Hessian.
pub type Second = diagonal(Partial) | mixed(Mixed)

// Why a whole request failed. Variables are numbered from 0.
pub type Refusal =
  | empty_point
  | wrong_bounds_count         // There are bounds, but not one for each variable.
  | out_of_bounds(Int)         // The first variable that isn't a finite number within its bounds.
  | invalid_noise              // A stated noise is negative, NaN or infinite.
  | wrong_noise_count          // There are noises, but not one for each output.
  | outputs_changed            // The function didn't return the same number of outputs each time.
  | wrong_direction_count      // The direction doesn't have one component for each variable.
  | direction_not_finite(Int)  // The first variable whose component is infinite or NaN.
  | zero_direction             // Every component is 0.
  | order_below_one

pub Refusal is Shown {
  fn text(self) -> Text {
    match self {
      :empty_point => "the point has no coordinates"
      :wrong_bounds_count => "there have to be bounds for each variable, or for none"
      :out_of_bounds(variable) => "variable {variable} isn't a finite number within its bounds"
      :invalid_noise => "a noise has to be a finite number that isn't negative"
      :wrong_noise_count => "there has to be a noise for each output, or for none"
      :outputs_changed => "the function's number of outputs changed between calls"
      :wrong_direction_count => "the direction has to have a component for each variable"
      :direction_not_finite(variable) => "the direction isn't finite in variable {variable}"
      :zero_direction => "every component of the direction is 0"
      :order_below_one => "the order of a derivative has to be at least 1"
    }
  }
}

// Estimates f's slope in each variable, and only calls f within the bounds. If f fails, so does
// this. `noise` is the most that any of f's values may be off from the surface that's meant.
pub fn gradient<E>(
  f: fn([F64]) -> F64 fails E,
  point: [F64],
  bounds: [Bounds]? = none,
  noise: F64 = 0.0,
) -> List<Partial> fails Refusal | E {
  claim if first_fault(point, bounds, [noise]) is some(fault) {
    call never called and fails Refusal(reason) and reason == fault
  }

  claim if succeeds { result.size == point.size }

  jacobian(at => [f(at)], point, bounds, [noise])[0]
}

// Returns the gradient of each of f's outputs, as a row. Each output has its own noise.
pub fn jacobian<E>(
  f: fn([F64]) -> List<F64> fails E,
  point: [F64],
  bounds: [Bounds]? = none,
  noises: [F64]? = none,
) -> List<List<Partial>> fails Refusal | E {
  claim if first_fault(point, bounds, noises else []) is some(fault) {
    call never called and fails Refusal(reason) and reason == fault
  }

  claim if fails Refusal(reason) {
    first_fault(point, bounds, noises else []) == reason
      or reason is :wrong_noise_count | :outputs_changed
  }

  claim if succeeds and noises is some(given) { result.size == given.size }
  claim if succeeds {
    every row in result { row.size == point.size }
  }

  limits = checked_bounds(point, bounds)
  if noises is some(given) and not given.all(is_valid) { fail Refusal.invalid_noise }

  origin = Origin.sample(f, point, limits)
  stated = if noises is some(given) { copy given } else { List.filled(origin.outputs.size, 0.0) }
  if stated.size != origin.outputs.size { fail Refusal.wrong_noise_count }

  // Every output's search goes down the same steps, so they share the calls along an axis.
  var rows = List.filled(stated.size, List<Partial>())
  for variable in 0..point.size {
    invariant rows.size == stated.size and every row in rows { row.size == variable }

    var axis = Axis(origin, variable)
    for output, noise in stated {
      invariant every i in 0..rows.size {
        rows[i].size == if i < output { variable + 1 } else { variable }
      }

      entry = partial(
        t => axis.at(f, origin, t, output),
        origin,
        variable,
        1,
        noise,
      ) catch OutputsChanged {} {
        fail Refusal.outputs_changed
      }

      rows[output].push(entry)
    }
  }

  rows
}

// Estimates f's second derivatives, with a row and a column for each variable. The two entries for
// a pair of variables are the same.
pub fn hessian<E>(
  f: fn([F64]) -> F64 fails E,
  point: [F64],
  bounds: [Bounds]? = none,
  noise: F64 = 0.0,
) -> List<List<Second>> fails Refusal | E {
  claim if first_fault(point, bounds, [noise]) is some(fault) {
    call never called and fails Refusal(reason) and reason == fault
  }

  claim if fails Refusal(reason) { first_fault(point, bounds, [noise]) == reason }

  claim if succeeds { is_hessian(result, point.size) }

  limits = checked_bounds(point, bounds)
  if not is_valid(noise) { fail Refusal.invalid_noise }

  second_derivatives(at => [f(at)], point, limits, noise)
}

fn second_derivatives<E>(
  f: fn([F64]) -> List<F64> fails E,
  point: [F64],
  bounds: [Bounds],
  noise: F64,
) -> List<List<Second>> fails E {
  claim if succeeds { is_hessian(result, point.size) }

  origin = Origin.sample(f, point, bounds)
  var axes = List.filled_by(point.size, variable => Axis(origin, variable))
  var ladders = List<Ladder?>(), rows = List<List<Second>>()

  // Each variable adds a row and a column to the Hessian of those before it.
  for variable, x in point {
    invariant is_hessian(rows, variable) and ladders.size == variable
    invariant every i in 0..variable { (ladders[i] is not none) == is_smooth(rows[i][i]) }

    diagonal = partial(t => axes[variable].value(f, origin, t), origin, variable, 2, noise)
    ladders.push(
      if diagonal is :smooth(_) {
        Ladder.measure(t => axes[variable].value(f, origin, t), x, bounds[variable], noise)
      } else {
        none
      }
    )

    var row = List<Second>()
    for earlier in 0..variable {
      invariant row.size == earlier
      invariant every i in 0..earlier {
        row[i] is :mixed(entry)
          and names_culprit(
            entry,
            i,
            ladders[i] is not none,
            variable,
            ladders[variable] is not none,
          )
      }

      row.push(:mixed(mixed_entry(f, origin, edit axes, ladders, earlier, variable, noise)))
    }

    row.push(:diagonal(diagonal))
    add_row(edit rows, row)
  }

  rows
}

// Adds a row to a symmetric matrix, and the same entries as a column.
fn add_row(edit rows: List<List<Second>>, take row: List<Second>) {
  require row.size == rows.size + 1
  proved require every other in rows { other.size == rows.size }
  spec last = (old rows).size
  claim rows.size == last + 1 and every other in rows { other.size == last + 1 }
  claim every i in 0..last {
    every j in 0..last { identical(rows[i][j], (old rows)[i][j]) }
  }

  claim every i in 0..=last {
    identical(rows[last][i], (old row)[i]) and identical(rows[i][last], (old row)[i])
  }

  for i in 0..rows.size { rows[i].push(row[i]) }

  rows.push(row)
}

// A variable only has a ladder if its diagonal entry is smooth.
fn mixed_entry<E>(
  f: fn([F64]) -> List<F64> fails E,
  origin: Origin,
  edit axes: [Axis],
  ladders: [Ladder?],
  earlier: Int,
  later: Int,
  noise: F64,
) -> Mixed fails E {
  require 0 <= earlier < later < ladders.size
  claim if succeeds {
    names_culprit(result, earlier, ladders[earlier] is not none, later, ladders[later] is not none)
  }

  first = ladders[earlier] else return :spoiled_by(earlier)
  second = ladders[later] else return :spoiled_by(later)
  var pair = Pair(earlier, later)
  entry = mixed.estimate((s, t) => pair.at(f, origin, edit axes, s, t), first, second, noise)
  if entry is :not_finite([s, t]) { :not_finite(pair.point(origin, s, t)) } else { entry }
}

// Estimates the derivative of f(point + t * direction) in t, at 0. The step is in units of t, and
// the right side is where t is positive.
pub fn directional<E>(
  f: fn([F64]) -> F64 fails E,
  point: [F64],
  direction: [F64],
  order: Int = 1,
  bounds: [Bounds]? = none,
  noise: F64 = 0.0,
) -> Partial fails Refusal | E {
  claim if first_fault_along(point, direction, order, bounds, noise) is some(fault) {
    call never called and fails Refusal(reason) and reason == fault
  }

  claim if fails Refusal(reason) {
    first_fault_along(point, direction, order, bounds, noise) == reason
  }

  limits = checked_bounds(point, bounds)
  if not is_valid(noise) { fail Refusal.invalid_noise }
  if direction.size != point.size { fail Refusal.wrong_direction_count }
  if direction.find_where(speed => not speed.is_finite()) is some(variable) {
    fail Refusal.direction_not_finite(variable)
  }

  if direction.all(speed => speed == 0.0) { fail Refusal.zero_direction }
  if order < 1 { fail Refusal.order_below_one }

  path = Line(Origin.sample(at => [f(at)], point, limits), direction)
  match attempts.estimate(at => [f(at)], path, order, noise) {
    :smooth(found) => :smooth(found)
    :kink(kink) => :kink(kink)
    :problem(problem) => problem_entry(problem, t => path.point(t))
  }
}

// Returns the bounds of each variable, if the point is within them.
fn checked_bounds(point: [F64], bounds: [Bounds]?) -> List<Bounds> fails Refusal {
  claim fails == (first_fault(point, bounds, []) is not none)
  claim if fails Refusal(reason) { first_fault(point, bounds, []) == reason }
  claim if succeeds {
    result.size == point.size and if bounds is some(given) { identical(result[..], given) }
  }

  if point.is_empty() { fail :empty_point }

  limits = if bounds is some(given) { copy given } else { List.filled(point.size, Bounds {}) }
  if limits.size != point.size { fail :wrong_bounds_count }
  for variable, x in point {
    if not limits[variable].allows(x) { fail :out_of_bounds(variable) }
  }

  limits
}

fn is_valid(noise: F64) -> Bool { noise.is_finite() and noise >= 0.0 }

// `along` is the function with every other variable held at the origin.
fn partial<E>(
  along: fn(F64) -> F64 fails E,
  origin: Origin,
  variable: Int,
  order: Int,
  noise: F64,
) -> Partial fails E {
  derivative = derivatives.estimate(
    along,
    origin.point[variable],
    order,
    origin.bounds[variable],
    noise,
  ) catch Problem(problem) {
    return problem_entry(problem, t => origin.moved(variable, t))
  }

  match derivative {
    :smooth(found) => :smooth(found)
    :kink(kink) => :kink(kink)
  }
}

fn problem_entry(problem: Problem, whole_point: fn(F64) -> List<F64>) -> Partial {
  match problem {
    :no_room => :no_room
    :unsettled(stuck) => :unsettled(stuck)
    :not_finite(t) => :not_finite(whole_point(t))
    :overflow => :overflow
    :order_below_one | :out_of_bounds | :invalid_noise => panic("the request was checked")
  }
}

// The rest of this file defines the words in the claims.

// Why a request has to be refused before any call, if it does.
spec fn first_fault(point: [F64], bounds: [Bounds]?, noises: [F64]) -> Refusal? {
  if point.size == 0 { return :empty_point }
  if bounds is some(given) and given.size != point.size { return :wrong_bounds_count }
  if range_list(0, point.size).find_where(i => not is_inside(point, bounds, i)) is some(variable) {
    return :out_of_bounds(variable)
  }

  if every noise in noises { noise.is_finite() and noise >= 0.0 } { none } else { :invalid_noise }
}

// A gradient's reasons come first.
spec fn first_fault_along(
  point: [F64],
  direction: [F64],
  order: Int,
  bounds: [Bounds]?,
  noise: F64,
) -> Refusal? {
  if first_fault(point, bounds, [noise]) is some(fault) { return fault }
  if direction.size != point.size { return :wrong_direction_count }
  if direction.find_where(component => not component.is_finite()) is some(variable) {
    return :direction_not_finite(variable)
  }

  if every component in direction { component == 0.0 } { return :zero_direction }
  if order < 1 { :order_below_one } else { none }
}

spec fn is_inside(point: [F64], bounds: [Bounds]?, i: Int) -> Bool {
  0 <= i < point.size
    and point[i].is_finite()
    and if bounds is some(given) { i < given.size and given[i].low <= point[i] <= given[i].high }
}

// The rows are square and symmetric, and each mixed entry follows from its two diagonal entries.
spec fn is_hessian(rows: [List<Second>], size: Int) -> Bool {
  rows.size == size
    and (every row in rows { row.size == size })
    and (every i in 0..size { rows[i][i] is :diagonal(_) })
    and every j in 0..size {
      every i in 0..j {
        identical(rows[i][j], rows[j][i])
          and rows[i][j] is :mixed(entry)
          and names_culprit(entry, i, is_smooth(rows[i][i]), j, is_smooth(rows[j][j]))
      }
    }
}

spec fn is_smooth(entry: Second) -> Bool { entry is :diagonal(:smooth(_)) }

// An entry is spoiled by the earlier variable that isn't smooth, and by none if both are.
spec fn names_culprit(
  entry: Mixed,
  earlier: Int,
  is_earlier_smooth: Bool,
  later: Int,
  is_later_smooth: Bool,
) -> Bool {
  if entry is :spoiled_by(culprit) {
    if is_earlier_smooth { not is_later_smooth and culprit == later } else { culprit == earlier }
  } else {
    is_earlier_smooth and is_later_smooth
  }
}
