// Counts the calls of the user's function, against the figures that README.md gives.

import derivatives { Bounds }
import random
import derivatives/partials
import ./helpers { between }

fn calls(f: fn(F64) -> F64, x: F64, order: Int = 1, noise: F64 = 0.0) -> Int {
  var count = 0
  _ = derivatives.estimate(t => {
    count += 1
    f(t)
  }, x, order, noise: noise) catch :unsettled(_) {}

  count
}

test "a slope takes 20 to 30 calls, and each further order about 20 more" {
  order = each(1..=4)
  var rng = random.new(2028)
  for _ in 0..100 {
    k = between(edit rng, 0.5, 2.0)
    x = between(edit rng, 0.5, 3.0)
    expect 19 * order <= calls(t => (k * t).exp(), x, order) <= 5 + 25 * order
    expect 19 * order <= calls(t => (k * t).sin(), x, order) <= 5 + 25 * order
    expect 19 * order <= calls(t => 1.0 + (-t).exp(), 20.0 + 3.0 * x, order) <= 30 * order
  }
}

test "detail that's ten times narrower takes about 8 more calls for each order" {
  order = each(1, 2)
  digits = each(1..=8)
  k = 10.0.powi(digits)
  extra = calls(t => (k * t).atan(), 0.7 / k, order) - calls(t => t.atan(), 0.7, order)
  expect 6 * digits * order <= extra <= 10 * digits * order
}

test "a noisy slope takes about 100 calls, and each further order about 20 more" {
  order = each(1..=4)
  var rng = random.new(2028)
  for _ in 0..50 {
    x = between(edit rng, 0.5, 3.0)
    limit = 100 + 20 * order
    expect calls(t => F64(F32(t.sin())), x, order) <= limit
    expect calls(t => (1e6 + t.sin()) - 1e6, x, order) <= limit
    expect calls(t => t.exp() + 1e-8 * random.new(t.bits()).float(), x, order) <= limit
  }
}

test "stating the noise takes no more calls than measuring it" {
  order = each(1..=4)
  var rng = random.new(2030)
  for _ in 0..50 {
    x = between(edit rng, 0.5, 3.0)
    limit = 100 + 20 * order
    expect calls(t => (100.0 * t.exp()).round() / 100.0, x, order, 0.005) <= limit
    expect calls(t => t.exp() + 1e-8 * random.new(t.bits()).float(), x, order, 1e-8) <= limit
    expect calls(t => t.exp(), x, order, 1e-8) <= 5 + 25 * order
  }
}

test "a tail that levels off to zero takes about 30 more calls than other curves" {
  order = each(1..=4)
  for i in 0..20 {
    x = 20.0 + 0.5 * F64(i)
    expect calls(t => (-t).exp(), x, order) <= 30 + 30 * order
  }
}

test "a jump, or a function that's 0 all around, uses every step" {
  x = each(1.0, 2.5, 1e10)
  expect 100 <= calls(t => if t > x { 1.0 } else { 0.0 }, x) <= 110
  expect 100 <= calls(_ => 0.0, x) <= 110
}

test "where x is 0 or tiny, a slope can take hundreds or thousands of calls" {
  expect calls(t => t.exp(), each(0.0, 1e-200)) <= 30
  expect 200 <= calls(t => t * t, 0.0) <= 260
  expect 1000 <= calls(t => t.ln(), 1e-200) <= 1800
}

test "at a zero of a function that subtracts, a slope takes 70 to 180 calls, and order 2 up to 280" {
  expect 70 <= calls(t => (t.exp() - 1.0).powi(2), 0.0) <= 180
  expect calls(t => (t.exp() - 1.0).powi(2), 0.0, 2) <= 280
}

test "a kink at a zero takes up to 280 calls" {
  expect calls(t => t.abs() + 1.01 * t + t * t, 0.0) <= 280
}

// Returns the calls that a mixed entry adds to those of its two diagonal entries.
fn mixed_calls(
  f: fn(F64, F64) -> F64,
  x: F64,
  y: F64,
  noise: F64 = 0.0,
  bounds: Bounds = Bounds {},
) -> Int {
  var count = 0
  _ = partials.hessian(p => {
    count += 1
    f(p[0], p[1])
  }, [x, y], [bounds, bounds], noise)

  // The diagonal entries share the call at the point itself.
  count += 1
  _ = derivatives.estimate(s => {
    count -= 1
    f(s, y)
  }, x, 2, bounds, noise)

  _ = derivatives.estimate(t => {
    count -= 1
    f(x, t)
  }, y, 2, bounds, noise)

  count
}

test "a mixed entry adds up to about 130 calls, however far apart the scales are" {
  (a, b) = (10.0.powi(each(-9, 0, 9)), 10.0.powi(each(-9, 0, 9)))
  var rng = random.new(2031)
  for _ in 0..20 {
    (u, v) = (between(edit rng, 0.5, 2.0), between(edit rng, 0.5, 2.0))
    expect mixed_calls((x, y) => (a * x * b * y).sin(), u / a, v / b) <= 130
    expect mixed_calls((x, y) => (a * x + b * y).exp(), u / a, v / b) <= 130
  }
}

test "a noisy mixed entry adds up to about 250 calls" {
  var rng = random.new(2031)
  for _ in 0..50 {
    (u, v) = (between(edit rng, 0.5, 2.0), between(edit rng, 0.5, 2.0))
    expect mixed_calls((x, y) => F64(F32((x * y).sin())), u, v) <= 250
    expect mixed_calls((x, y) => (1e6 + (x * y).sin()) - 1e6, u, v) <= 250
    expect mixed_calls((x, y) => (100.0 * (x * y).exp()).round() / 100.0, u, v, 0.005) <= 250
  }
}

test "a mixed entry adds at most 300 calls at a zero of any order, or if all values are 0" {
  x = each(0.0, 1.0, 1e10)
  bounds = each(Bounds {}, Bounds { low: x }, Bounds { low: x - 1e-3 })
  expect mixed_calls((_, _) => 0.0, x, x, 0.0, bounds) <= 300
  for m in 0..=4 {
    for n in 0..=4 {
      expect mixed_calls((s, t) => (s - x).powi(m) * (t - x).powi(n), x, x, 0.0, bounds) <= 300
      expect mixed_calls((s, t) => (s - x).powi(m) + (t - x).powi(n), x, x, 0.0, bounds) <= 300
    }
  }
}

test "a mixed entry adds at most 300 calls where the axes hide a noise or the scales" {
  k = 10.0.powi(each(0, 4, 9))
  expect mixed_calls((x, y) => (k * x).sin() * (k * y).atan(), 0.0, 0.0) <= 300
  expect mixed_calls((x, y) => (k * x * y).exp() - 1.0, 0.0, 0.0) <= 300
}

test "a mixed entry adds at most 300 calls for a polynomial whose scales are tiny" {
  k = 10.0.powi(each(9, 20))
  expect mixed_calls((x, y) => (k * x).powi(4) + (k * y).powi(4), 1.0 / k, 2.0 / k) <= 300
}
