// Compares estimates with derivatives that are known in closed form, on thousands of drawn
// problems.

import derivatives { Bounds, Unsettled }
import random { Rng }
import ./helpers {
  Ends, between, covers, draw_bounds, estimate_within, falling_factorial, hermite, power_of_ten,
  room_around, sine_derivative,
}

// The shapes of function. In each, k is a parameter.
type Shape =
  | wave          // sin(k x)
  | rippled_line  // x + sin(k x)
  | growth        // exp(k x)
  | power         // x^k
  | bell          // 1 + exp(-(k x)^2)
  | near_kink     // exp(x) + |x - k|
  | near_jump     // exp(x), plus 1 above k
  | cancelled     // (k + sin(x)) - k
  | single        // sin(k x), rounded to an F32
  | jittered      // exp(x), plus noise of up to k

data Case { shape: Shape, k: F64, x: F64, bounds: Bounds = Bounds {} }

fn Case.at(self, x: F64) -> F64 {
  match @shape {
    :wave => (@k * x).sin()
    :rippled_line => x + (@k * x).sin()
    :growth => (@k * x).exp()
    :power => x.pow(@k)
    :bell => 1.0 + (-(@k * x).powi(2)).exp()
    :near_kink => x.exp() + (x - @k).abs()
    :near_jump => x.exp() + (if x > @k { 1.0 } else { 0.0 })
    :cancelled => (@k + x.sin()) - @k
    :single => F64(F32((@k * x).sin()))
    :jittered => {
      var rng = random.new(x.bits())
      x.exp() + @k * between(edit rng, -1.0, 1.0)
    }
  }
}

fn Case.truth(self, order: Int) -> F64 {
  slope_only = if order == 1 { 1.0 } else { 0.0 }
  match @shape {
    :wave | :single => @k.powi(order) * sine_derivative(@k * @x, order)
    :rippled_line => slope_only + @k.powi(order) * sine_derivative(@k * @x, order)
    :growth => @k.powi(order) * (@k * @x).exp()
    :power => falling_factorial(@k, order) * @x.pow(@k) / @x.powi(order)
    :bell => (-@k).powi(order) * hermite(@k * @x, order) * (-(@k * @x).powi(2)).exp()
    :near_kink => @x.exp() + slope_only * (@x - @k).sign()
    :near_jump | :jittered => @x.exp()
    :cancelled => sine_derivative(@x, order)
  }
}

fn draw(edit rng: Rng, shape: Shape) -> Case {
  x = between(edit rng, -3.0, 3.0)
  var case = match shape {
    :wave => Case { shape, k: power_of_ten(edit rng, -3.0, 6.0), x }
    :rippled_line => Case { shape, k: 1.0, x: power_of_ten(edit rng, 0.0, 8.0) }
    :growth => Case { shape, k: power_of_ten(edit rng, -6.0, 2.0), x }
    :power => Case { shape, k: x, x: power_of_ten(edit rng, -10.0, 10.0) }
    :bell => {
      k = power_of_ten(edit rng, -3.0, 6.0)
      Case { shape, k, x: x / k }
    }
    :near_kink | :near_jump => Case { shape, k: x + power_of_ten(edit rng, -9.0, -1.0), x }
    :cancelled => Case { shape, k: power_of_ten(edit rng, 0.0, 9.0), x }
    :single => Case { shape, k: power_of_ten(edit rng, -1.0, 1.0), x }
    :jittered => Case { shape, k: power_of_ten(edit rng, -16.0, -5.0), x }
  }

  // A third of the points are at or near an edge.
  if rng.below(3) == 0 {
    case.bounds.low = case.x - case.x.abs() * power_of_ten(edit rng, -17.0, 0.0)
  }

  case
}

// Returns the estimate's error as a part of the derivative, once it has checked that it's covered.
fn checked_relative_error(case: Case, order: Int) -> F64 {
  result = derivatives.estimate(x => case.at(x), case.x, order, case.bounds)
  :smooth(found) = result else panic("a false kink for {case}: {result}")
  truth = case.truth(order)
  expect found.value.is_near(truth, found.error)
  found.error / truth.abs()
}

// An error that was always huge would cover the truth too, so the typical one has a limit.
table typical_error(shape: Shape, order: Int) -> F64 {
  :single                 | 1 => 1e-4
  :single                 | 2 => 1e-2
  :single                 | _ => 1.0
  :cancelled or :jittered | 1 => 1e-6
  :cancelled or :jittered | 2 => 1e-4
  :cancelled or :jittered | _ => 1e-2
  :rippled_line           | 1 => 1e-7
  _                       | 1 => 1e-10
  _                       | 2 => 1e-6
  _                       | _ => 1e-1
}

test "the truth is within the error, and the error is small" {
  set_time_limit(120s)
  shape = each(Shape.all)
  order = each(1..=4)
  var rng = random.new(2027), errors = List<F64>()
  for _ in 0..400 {
    errors.push(checked_relative_error(draw(edit rng, shape), order))
  }

  errors.sort_by(error => error)
  expect errors[200] <= typical_error(shape, order)
}

test "an upper bound does as well as a lower one" {
  set_time_limit(120s)
  shape = each(Shape.all)
  order = each(1..=4)
  var rng = random.new(2028), errors = List<F64>()
  for _ in 0..100 {
    var case = draw(edit rng, shape)
    case.bounds = Bounds { high: case.x + (case.x - case.bounds.low) }
    errors.push(checked_relative_error(case, order))
  }

  errors.sort_by(error => error)
  expect errors[50] <= typical_error(shape, order)
}

// Two of the shapes come out as stairs. By the rule in NOTES.md, those only count as noise if
// they're low, and if the bounds leave room for enough of them.
fn Case.shows_its_stairs(self) -> Bool {
  size = @at(@x).abs()
  height = match @shape {
    :single => size * F64(F32.epsilon())
    :cancelled => (@k + 1.0) * F64.epsilon()
    else => return false
  }

  room = room_around(@x, @bounds)
  rise = @truth(1).abs() * min(room, 1.0)
  room.is_finite() and (rise < 200.0 * height or height > 1e-6 * size)
}

test "the truth is within the error wherever the bounds are" {
  set_time_limit(120s)
  shape = each(Shape.all)
  order = each(1..=4)
  ends = each(Ends.all)
  var rng = random.new(2028)
  for _ in 0..100 {
    var case = draw(edit rng, shape)
    case.bounds = draw_bounds(edit rng, ends, case.x, case.x)
    if case.shows_its_stairs() { continue }
    result = estimate_within(x => case.at(x), case.x, order, case.bounds) else continue
    expect covers(result, case.truth(order))
  }
}

// Longer runs of the first test found each of these.
test "problems that once went wrong" {
  (case, order) = each(
    // The drift from a nearby kink was taken for an infinite slope, and its plateau for noise.
    (Case { shape: :near_kink, k: 1.6589924397461244, x: 1.6589924380792969 }, 1),
    (Case { shape: :near_kink, k: 2.206467239809616, x: 2.206373251759465 }, 1),
    // A high order stopped before its steps were clear of the kink.
    (Case { shape: :near_kink, k: 0.9480977585285831, x: 0.948097756325835 }, 5),
    // The noise was taken for a trend, and the slope of one stair was reported.
    (
      Case {
        shape: :single,
        k: 0.9407751392373159,
        x: 0.1668985844587052,
        bounds: Bounds { low: 0.1668985179824735 },
      },
      1,
    ),
    // The noise was a little above its measure, so the rows never turned quiet.
    (
      Case {
        shape: :jittered,
        k: 3.4328572241272714e-6,
        x: -1.5579298485676798,
        bounds: Bounds { low: -1.5579298485676805 },
      },
      3,
    ),
  )

  _ = checked_relative_error(case, order)
}

test "a kink of any size above the noise is found, with both slopes" {
  set_time_limit(120s)
  var rng = random.new(2027)
  for _ in 0..300 {
    at = between(edit rng, -3.0, 3.0)
    bend = power_of_ten(edit rng, -8.0, 2.0)
    result = derivatives.estimate(x => x.sin() + bend * (x - at).abs(), at, 1 + rng.below(3))
    :kink(kink) = result else panic("missed a bend of {bend} at {at}")
    expect kink.order == 1
    expect kink.left.value.is_near(at.cos() - bend, kink.left.error)
    expect kink.right.value.is_near(at.cos() + bend, kink.right.error)
  }
}

test "a kink or a jump is still found between bounds" {
  set_time_limit(120s)
  var rng = random.new(2028)
  for _ in 0..200 {
    at = between(edit rng, -3.0, 3.0)
    size = power_of_ten(edit rng, -4.0, 2.0)
    low = at - power_of_ten(edit rng, -6.0, 1.0)
    high = at + power_of_ten(edit rng, -6.0, 1.0)
    bounds = Bounds { low, high }
    result =
      derivatives.estimate(x => x.sin() + size * (x - at).abs(), at, 1 + rng.below(3), bounds)
    :kink(kink) = result else panic("missed a bend of {size} at {at}, from {low} to {high}")
    expect kink.order == 1
    expect kink.left.value.is_near(at.cos() - size, kink.left.error)
    expect kink.right.value.is_near(at.cos() + size, kink.right.error)
    expect derivatives.estimate(
      x => x.sin() + (if x < at { size } else { 0.0 }),
      at,
      1,
      bounds,
    ) fails :unsettled(Unsettled { order: 1, side: :left })
  }
}

test "a jump or a cusp is never given a slope" {
  set_time_limit(120s)
  var rng = random.new(2027)
  for _ in 0..100 {
    at = between(edit rng, -3.0, 3.0)
    jump = power_of_ten(edit rng, -8.0, 2.0)
    power = between(edit rng, 0.1, 0.9)
    expect derivatives.estimate(
      x => x.sin() + (if x > at { jump } else { 0.0 }),
      at,
    ) fails :unsettled(_)
    expect derivatives.estimate(x => x.sin() + (x - at).abs().pow(power), at) fails :unsettled(_)
  }
}

// The treads of these stairs aren't flat, since they follow the curve that's added to them.
fn curve_with_stairs(x: F64, k: F64) -> F64 { x.exp() + F64(F32(1.0 + k * x.sin())) }

test "a term in single precision isn't left out of a sum's slope" {
  (x, k) = (-1.9706104429096545, 0.03656226211859935)
  expect covers(derivatives.estimate(t => curve_with_stairs(t, k), x), x.exp() + k * x.cos(), 1e-4)
}

test "low stairs count as noise when a curve is added to them" {
  set_time_limit(120s)
  order = each(1, 2)
  var rng = random.new(2029)
  for _ in 0..500 {
    x = between(edit rng, -3.0, 3.0)
    k = power_of_ten(edit rng, -2.0, 0.0)
    level = power_of_ten(edit rng, 2.0, 9.0)
    rounded = derivatives.estimate(t => curve_with_stairs(t, k), x, order)
    expect covers(rounded, x.exp() + k * sine_derivative(x, order))
    cancelled = derivatives.estimate(t => t.exp() + ((level + t.sin()) - level), x, order)
    expect covers(cancelled, x.exp() + sine_derivative(x, order))
  }
}
