// Counts the calls of the user's function, against the figures that README.md gives.

import derivatives
import random
import ./helpers { between }

fn calls(f: fn(F64) -> F64, x: F64, order: Int = 1, noise: F64 = 0.0) -> Int {
  var count = 0
  _ = derivatives.estimate(t => {
    count += 1
    f(t)
  }, x, order, noise: noise) catch :unsettled(_) {}

  count
}

test "a slope takes 20 to 30 calls, and each further order about 20 more" {
  order = each(1..=4)
  var rng = random.new(2028)
  for _ in 0..100 {
    k = between(edit rng, 0.5, 2.0)
    x = between(edit rng, 0.5, 3.0)
    expect 19 * order <= calls(t => (k * t).exp(), x, order) <= 5 + 25 * order
    expect 19 * order <= calls(t => (k * t).sin(), x, order) <= 5 + 25 * order
    expect 19 * order <= calls(t => 1.0 + (-t).exp(), 20.0 + 3.0 * x, order) <= 30 * order
  }
}

test "detail that's ten times narrower takes about 8 more calls for each order" {
  order = each(1, 2)
  digits = each(1..=8)
  k = 10.0.powi(digits)
  extra = calls(t => (k * t).atan(), 0.7 / k, order) - calls(t => t.atan(), 0.7, order)
  expect 6 * digits * order <= extra <= 10 * digits * order
}

test "a noisy slope takes about 100 calls, and each further order about 20 more" {
  order = each(1..=4)
  var rng = random.new(2028)
  for _ in 0..50 {
    x = between(edit rng, 0.5, 3.0)
    limit = 100 + 20 * order
    expect calls(t => F64(F32(t.sin())), x, order) <= limit
    expect calls(t => (1e6 + t.sin()) - 1e6, x, order) <= limit
    expect calls(t => t.exp() + 1e-8 * random.new(t.bits()).float(), x, order) <= limit
  }
}

test "stating the noise takes no more calls than measuring it" {
  order = each(1..=4)
  var rng = random.new(2030)
  for _ in 0..50 {
    x = between(edit rng, 0.5, 3.0)
    limit = 100 + 20 * order
    expect calls(t => (100.0 * t.exp()).round() / 100.0, x, order, 0.005) <= limit
    expect calls(t => t.exp() + 1e-8 * random.new(t.bits()).float(), x, order, 1e-8) <= limit
    expect calls(t => t.exp(), x, order, 1e-8) <= 5 + 25 * order
  }
}

test "a tail that levels off to zero takes about 30 more" {
  order = each(1..=4)
  for i in 0..20 {
    x = 20.0 + 0.5 * F64(i)
    expect calls(t => (-t).exp(), x, order) <= 30 + 30 * order
  }
}

test "a jump, or a function that's 0 all around, uses every step" {
  x = each(1.0, 2.5, 1e10)
  expect 100 <= calls(t => if t > x { 1.0 } else { 0.0 }, x) <= 110
  expect 100 <= calls(_ => 0.0, x) <= 110
}

test "where x is 0 or tiny, it can take hundreds or thousands" {
  expect calls(t => t.exp(), each(0.0, 1e-200)) <= 30
  expect 200 <= calls(t => t * t, 0.0) <= 260
  expect 1000 <= calls(t => t.ln(), 1e-200) <= 1800
}
