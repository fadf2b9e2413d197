// Tries functions that are 0 at the point, or nearly so, as they are where a fit or a search ends.

import derivatives { Bounds, Unsettled, estimate }
import random
import derivatives/partials
import ./helpers {
  Edge, between, covers, covers_each, draw_residual, is_kink, mixed_of, near_zero, power_of_ten,
  signed_power, single,
}

test "a kink at a zero is reported, though one side is nearly flat" {
  order = each(1, 2)
  expect is_kink(estimate(x => x.abs() + 1.01 * x + x * x, 0.0, order), 1, 1.01 - 1.0, 2.01)
  expect is_kink(
    estimate(x => x.abs() + x * (x + 0.1).cos(), 0.0, order),
    1,
    0.1.cos() - 1.0,
    0.1.cos() + 1.0,
  )
  expect is_kink(estimate(x => 3.0 * x.abs() + 2.9 * x, 0.0, order), 1, 2.9 - 3.0, 5.9)
}

test "a gradient reports a kink at a zero, though one side is nearly flat" {
  entries = partials.gradient(p => 3.0 * p[0].abs() + 2.9 * p[0] + p[1] * p[1], [0.0, 0.0])
  expect is_kink(entries[0], 1, 2.9 - 3.0, 5.9)
}

// Curves that are 0 at 0, and have a slope of 1 there.
type Rise = line | parabola | sine | growth

fn Rise.at(self, u: F64) -> F64 {
  match self {
    :line => u
    :parabola => u + u * u
    :sine => u.sin()
    :growth => u.expm1()
  }
}

test "every kink at a zero is reported with both slopes, however they compare" {
  (rise, sign) = (each(Rise.all), each(-1.0, 1.0))
  var rng = random.new(2033)
  for i in 0..100 {
    x = if i % 2 == 0 { 0.0 } else { power_of_ten(edit rng, -20.0, 0.0) }
    fold = between(edit rng, 0.3, 3.0)
    slope = sign * fold * (1.0 + signed_power(edit rng, -4.0, 0.0))
    result = estimate(t => fold * (t - x).abs() + slope * rise.at(t - x), x, 1 + rng.below(2))
    expect is_kink(result, 1, slope - fold, slope + fold)
  }
}

test "an exact fit on a bound has its curvature" {
  bounds = Bounds { low: 0.0 }
  expect covers(estimate(x => (10.0 * x.exp() - 10.0).powi(2), 0.0, 2, bounds), 200.0, 1e-3)
  expect covers(estimate(x => (10.0 * (1.0 + x) - 10.0).powi(2), 0.0, 2, bounds), 200.0, 1e-3)
}

test "every entry of the Hessian of an exact fit on a bound has its curvature" {
  rows = partials.hessian(
    p => (p[0] + p[1].exp() - 2.0).powi(2),
    [1.0, 0.0],
    [Bounds {}, Bounds { low: 0.0 }],
  )
  expect covers(mixed_of(rows), 2.0, 1e-5)
  for i in 0..2 {
    expect rows[i][i] is :diagonal(entry) and covers(entry, 2.0, 1e-5)
  }
}

test "a close fit on a bound has its slope" {
  x = -2e-8
  result = estimate(
    t => (t.exp() - 0.99999).powi(2) + ((2.0 * t).exp() - 1.0).powi(2),
    x,
    1,
    Bounds { low: x },
  )
  truth = 2.0 * (x.expm1() + (1.0 - 0.99999)) * x.exp() + 4.0 * (2.0 * x).expm1() * (2.0 * x).exp()
  expect truth.is_near(1.97999996e-5, 1e-13)
  expect covers(result, truth, 1e-9)
}

// An error that was always huge would cover the truth too, so each has a limit.
test "a squared residual has its derivatives, at its zero or beside it, on a bound or not" {
  set_time_limit(120s)
  (edge, order) = (each(Edge.all), each(1, 2))
  var rng = random.new(2033)
  for _ in 0..60 {
    (residual, x) = (draw_residual(edit rng), near_zero(edit rng))
    result = estimate(t => residual.at(t).powi(2), x, order, edge.at(x))
    expect covers(result, residual.of_square(x, order), 1e-4 * residual.size.powi(2))
  }
}

test "a sum of squares that can't quite reach 0 has its derivatives, on a bound or not" {
  set_time_limit(120s)
  (edge, order) = (each(Edge.all), each(1, 2))
  var rng = random.new(2033)
  for _ in 0..60 {
    (one, other) = (draw_residual(edit rng), draw_residual(edit rng))
    (x, offset) = (near_zero(edit rng), signed_power(edit rng, -12.0, -1.0))
    result = estimate(t => (one.at(t) + offset).powi(2) + other.at(t).powi(2), x, order, edge.at(x))
    truth = one.of_square(x, order, offset) + other.of_square(x, order)
    expect covers(result, truth, 1e-4 * (one.size + other.size).powi(2))
  }
}

test "a real kink on top of a squared residual is still reported" {
  set_time_limit(120s)
  var rng = random.new(2033)
  for _ in 0..100 {
    (residual, fold) = (draw_residual(edit rng), power_of_ten(edit rng, -4.0, 1.0))
    result = estimate(t => residual.at(t).powi(2) + fold * t.abs(), 0.0, 1 + rng.below(2))
    expect is_kink(result, 1, -fold, fold)
  }
}

test "single precision is allowed for at each distance from a zero" {
  expect covers(estimate(x => single(5.0 * x * x), 1e-10, 2), 10.0, 0.1)
  expect covers(estimate(x => single(x * x - 4.0), 2.0, 2), 2.0, 0.1)
  expect estimate(x => single(x + 10.0 * max(x, 0.0).powi(2)), 0.0, 2) is :kink(kink)
    and kink.order == 2
  along = partials.directional(p => single(p[0] * p[0] - p[1]), [0.0, 0.0], [1.0, 2.0], 2)
  expect covers(along, 2.0, 0.1)
}

// The squared distance from (a, 0) to a point on the unit circle. Its slope is 2a sin(x).
fn distance(x: F64, a: F64) -> F64 { (x.cos() - a).powi(2) + x.sin().powi(2) }

test "just beside a minimum, a slope is within its error" {
  (a, x) = each((1.001, -2e-7), (0.99999, 5.6e-6))
  expect covers(estimate(t => distance(t, a), x), 2.0 * a * x.sin(), 1e-10)
}

test "just beside a minimum, a second derivative keeps its digits" {
  expect covers(estimate(t => distance(t, 0.999999), 1e-5, 2), 2.0 * 0.999999 * 1e-5.cos(), 1e-6)
  rows = partials.hessian(p => (p[0] + p[1] - 1.0) * (p[0] + p[1] - 1.0), [1.0, -3e-16])
  expect covers(mixed_of(rows), 2.0, 1e-6)
}

test "derivatives beside a minimum keep their digits, however low it is and however near" {
  set_time_limit(120s)
  (edge, order) = (each(Edge.all), each(1, 2))
  var rng = random.new(2033)
  for _ in 0..100 {
    (a, x) = (1.0 + signed_power(edit rng, -10.0, -2.0), signed_power(edit rng, -10.0, -2.0))
    truth = 2.0 * a * (if order == 1 { x.sin() } else { x.cos() })
    expect covers(estimate(t => distance(t, a), x, order, edge.at(x)), truth, 1e-6)
  }
}

test "a mixed entry keeps its digits where a constraint is all but met" {
  set_time_limit(120s)
  edge = each(Edge.all)
  var rng = random.new(2033)
  for _ in 0..30 {
    (residual, y) = (draw_residual(edit rng), near_zero(edit rng))
    weight = residual.size * between(edit rng, 0.3, 2.0)
    rows = partials.hessian(
      p => (weight * (p[0] - 1.0) + residual.at(p[1])).powi(2),
      [1.0, y],
      [Bounds {}, edge.at(y)],
    )
    truth = 2.0 * weight * residual.jet(y)[1]
    expect covers(mixed_of(rows), truth, 1e-4 * truth.abs())
  }
}

// The values can't tell such a ripple from rounding, unless they're looked at closely.
test "a faint ripple at a zero isn't taken for noise" {
  set_time_limit(120s)
  var rng = random.new(2033)
  for _ in 0..100 {
    (width, height) = (power_of_ten(edit rng, -9.0, -4.0), power_of_ten(edit rng, -12.0, -10.0))
    phase = between(edit rng, 0.0, 6.0)
    result = estimate(t => t - 1.0 + height * ((t - 1.0) / width + phase).sin(), 1.0)
    expect covers(result, 1.0 + height / width * phase.cos())
  }
}

test "a penalty is smooth just short of where it begins" {
  expect covers(estimate(x => max(x - 1.0, 0.0).powi(2), 0.999999999), 0.0, 1e-8)
}

test "near where any penalty begins, the derivatives are those of the piece that x is on" {
  set_time_limit(120s)
  (edge, order, power) = (each(Edge.all), each(1, 2), each(2, 3))
  var rng = random.new(2033), errors = List<F64>()
  for _ in 0..40 {
    knot = [0.0, 1.0, between(edit rng, -2.0, 2.0)][rng.below(3)]
    (weight, sign) = (power_of_ten(edit rng, -2.0, 4.0), [-1.0, 1.0][rng.below(2)])
    x = knot + signed_power(edit rng, -10.0, -2.0)
    depth = sign * (x - knot)
    factor = if order == 1 { sign * F64(power) } else { F64(power * (power - 1)) }
    truth = if depth > 0.0 { weight * factor * depth.powi(power - order) } else { 0.0 }
    result = estimate(t => weight * max(sign * (t - knot), 0.0).powi(power), x, order, edge.at(x))
    :smooth(found) = result else panic("a knot near {x} was called a kink")
    expect found.value.is_near(truth, found.error)
    errors.push(found.error / weight)
  }

  // A knot that's very near leaves a one-sided stencil few steps, so the typical error has the
  // limit.
  errors.sort_by(error => error)
  expect errors[errors.size * 3 / 4] < 1e-8
}

test "a knot isn't taken for the noise of a fit that it's added to" {
  x = -0.0008
  result = estimate(t => max(t, 0.0).powi(2) + ((1.5 + t).powi(2) - 2.25).powi(2), x)
  expect covers(result, 4.0 * x * (3.0 + x) * (1.5 + x), 1e-9)
}

fn entropy(x: F64) -> F64 { -x * x.ln() - (1.0 - x) * (1.0 - x).ln() }

test "an entropy has a second derivative very near the end of its range" {
  x = 0.9999999985
  truth = -1.0 / (x * (1.0 - x))
  expect covers(estimate(entropy, x, 2, Bounds { low: 0.0, high: 1.0 }), truth, -truth / 5.0)
}

test "an entropy is smooth at any distance from either end, with the truth within its error" {
  set_time_limit(120s)
  (is_high, order) = (each(false, true), each(1, 2))
  var rng = random.new(2033)
  for _ in 0..100 {
    (gap, size) = (power_of_ten(edit rng, -10.0, -1.0), power_of_ten(edit rng, -2.0, 2.0))
    x = if is_high { 1.0 - gap } else { gap }
    truth = size * (if order == 1 { ((1.0 - x) / x).ln() } else { -1.0 / (x * (1.0 - x)) })
    expect covers(estimate(t => size * entropy(t), x, order, Bounds { low: 0.0, high: 1.0 }), truth)
  }
}

test "a Jacobian keeps its digits at the solution of its equations" {
  rows = partials.jacobian(p => [p[0].exp() + p[1] - 1.0, p[0] - (1.0 + p[1]).ln()], [0.0, 0.0])
  expect covers_each(rows[0], [1.0, 1.0], 1e-11)
  expect covers_each(rows[1], [1.0, -1.0], 1e-11)
}

fn penalty(p: [F64]) -> F64 { max(p[0] + p[1] - 1.0, 0.0).powi(2) }

test "where a penalty begins, a direction has a slope of 0 and a kink of order 2" {
  expect covers(partials.directional(penalty, [0.5, 0.5], [1.0, 2.0]), 0.0)
  expect is_kink(partials.directional(penalty, [0.5, 0.5], [1.0, 2.0], 2), 2, 0.0, 18.0)
}

test "where a penalty begins, kinks on the Hessian's diagonal spoil its mixed entry" {
  rows = partials.hessian(penalty, [0.5, 0.5])
  expect is_kink(rows[0][0], 2, 0.0, 2.0) and is_kink(rows[1][1], 2, 0.0, 2.0)
  expect rows[0][1] == :mixed(:spoiled_by(0))
}

fn exact_fit(x: F64) -> F64 { (x.exp() - 1.0).powi(2) }

test "the Hessian of an exact fit in a corner keeps its digits, and takes 200 to 600 calls" {
  var calls = 0
  rows = partials.hessian(
    p => {
      calls += 1
      exact_fit(p[0]) + (p[0] + p[1].exp() - 1.0).powi(2)
    },
    [0.0, 0.0],
    [Bounds { low: 0.0 }, Bounds { low: 0.0 }],
  )

  expect covers_each(rows[0], [4.0, 2.0], 1e-8)
  expect covers_each(rows[1], [2.0, 2.0], 1e-8)
  expect 200 <= calls <= 600
}

test "an exact fit has its derivatives up to order 4" {
  (order, truth) = each((1, 0.0), (2, 2.0), (3, 6.0), (4, 14.0))
  expect covers(estimate(exact_fit, 0.0, order), truth, 1e-6)
}

test "a jump at an exact fit is refused, on the side that has it" {
  expect estimate(x => exact_fit(x) + (if x > 0.0 { 0.001 } else { 0.0 }), 0.0) fails :unsettled(
    Unsettled { order: 1, side: :right }
  )
}

// With one level of noise for all the steps, this error would be about seven times as large.
test "noise that shrinks toward a zero isn't taken for one level" {
  x = 1e-6
  expect covers(estimate(t => t * (t.exp() - 1.0), x), x.expm1() + x * x.exp(), 3e-15)
}
