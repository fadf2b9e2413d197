// Tries each side of the thresholds in NOTES.md, which decide what counts as noise. The noise is
// measured from a few samples, so each threshold is a band, and these tests keep just outside it.

import derivatives { Bounds, Unsettled, estimate }
import random { Rng }
import ./helpers { between, covers, power_of_ten }

// Returns a point on the tread that's about this many stairs up.
fn on_tread(edit rng: Rng, stairs: F64) -> F64 {
  (stairs * between(edit rng, 1.0, 1.2)).floor() + between(edit rng, 0.1, 0.9)
}

test "low stairs have the slope of their curve, and tall ones that of a tread" {
  (stairs, slope, tolerance) =
    each((1e1, 0.0, 1e-9), (1e4, 0.0, 1e-8), (3e5, 1.0, 1e-2), (1e7, 1.0, 1e-3))
  var rng = random.new(2028)
  for _ in 0..100 {
    height = power_of_ten(edit rng, 0.0, 6.0)
    x = height * on_tread(edit rng, stairs)
    expect covers(estimate(t => height * (t / height).floor(), x), slope, tolerance)
  }
}

test "low stairs only count as noise if the bounds hold enough of them" {
  (room, slope) = each((0.4, 0.0), (3.0, 0.0), (100.0, 1.0))
  var rng = random.new(2028)
  for _ in 0..100 {
    x = on_tread(edit rng, 1e7)
    expect covers(
      estimate(t => t.floor(), x, 1, Bounds { low: x - room, high: x + room }),
      slope,
      0.5,
    )
  }
}

// This falls from 1 to 0, around 30.
fn falling(x: F64) -> F64 { 1.0 / (1.0 + (x - 30.0).exp()) }

test "in a tail that levels off to zero, stairs are compared with the largest value" {
  (height, is_noise) = each((1e-9, true), (1e-6, true), (2e-4, false))
  var rng = random.new(2028)
  for _ in 0..100 {
    // The value at x is at most a few hundred stairs, so they're tall beside it.
    x = 30.0 - (height * between(edit rng, 40.0, 400.0)).ln()
    result = estimate(t => height * (falling(t) / height).round(), x)
    slope = -falling(x) * (1.0 - falling(x))
    expect covers(result, if is_noise { slope } else { 0.0 }, slope.abs())
  }
}

// Returns exp(x), off by up to this part of itself.
fn rough_exp(x: F64, roughness: F64) -> F64 {
  var rng = random.new(x.bits())
  x.exp() * (1.0 + roughness * between(edit rng, -1.0, 1.0))
}

test "slight roughness is noise, and more is a failure" {
  var rng = random.new(2028)
  for _ in 0..100 {
    x = between(edit rng, 0.5, 3.0)
    expect covers(estimate(t => rough_exp(t, 1e-4), x), x.exp(), 0.5 * x.exp())
    expect estimate(t => rough_exp(t, 5e-3), x) fails :unsettled(Unsettled { order: 1, .. })
  }
}

// Returns a value that's off by this many roundings, if it's a stray one.
fn off_by(value: F64, roundings: F64, is_stray: Bool) -> F64 {
  if is_stray { value * (1.0 + roundings * F64.epsilon()) } else { value }
}

test "in a tail that levels off to zero, a stray value at x is noise, unless it's far off" {
  sign = each(-1.0, 1.0)
  for i in 0..20 {
    x = 20.0 + 0.25 * F64(i)
    slope = -((-x).exp())
    expect covers(
      estimate(t => off_by((-t).exp(), sign * 3e4, t == x), x),
      slope,
      1e-6 * slope.abs(),
    )
    expect estimate(t => off_by((-t).exp(), sign * 3e6, t == x), x) fails :unsettled(_)

    // Outside such a tail, there's no allowance.
    expect estimate(t => off_by(t.ln(), sign * 3e4, t == x), x) fails :unsettled(_)
  }
}

test "in a tail that levels off to zero, a tiny jump is only noise if x is on an edge" {
  sign = each(-1.0, 1.0)
  for i in 0..20 {
    x = 20.0 + 0.25 * F64(i)
    slope = -((-x).exp())
    edge = Bounds { low: x }
    expect covers(
      estimate(t => off_by((-t).exp(), sign * 3e4, t > x), x, 1, edge),
      slope,
      1e-6 * slope.abs(),
    )
    expect estimate(t => off_by((-t).exp(), sign * 3e6, t > x), x, 1, edge) fails :unsettled(_)
    expect estimate(t => off_by((-t).exp(), sign * 3e4, t > x), x) fails :unsettled(Unsettled {
      order: 1,
      side: :right,
    })
  }
}

test "in a tail that levels off to zero, a tiny jump on an upper edge is noise" {
  for i in 0..20 {
    x = -20.0 - 0.25 * F64(i)
    result = estimate(t => off_by(t.exp(), 3e4, t < x), x, 1, Bounds { high: x })
    expect covers(result, x.exp(), 1e-6 * x.exp())
  }
}

test "a curve that only falls a hundredfold gets no allowance for a tail's stray values" {
  x = each(8.0, 10.0, 12.0)
  expect estimate(t => off_by((-t).exp(), 3e4, t == x), x) fails :unsettled(_)
}

test "a kink is at x if rounding hides the distance, and beside x if some steps are clear of it" {
  for i in 0..20 {
    x = 0.5 + 0.13 * F64(i)
    expect estimate(t => (t - x * (1.0 + 1e-14)).abs(), x) is :kink(_)
    expect estimate(t => (t - x * (1.0 + 1e-13)).abs(), x) fails :unsettled(Unsettled {
      order: 1,
      side: :right,
    })

    expect covers(estimate(t => (t - x * (1.0 + 3e-12)).abs(), x), -1.0, 1e-2)
  }
}

test "a NaN or an infinity that a smaller step avoids isn't a failure" {
  bad = each(F64.nan(), F64.infinity(), -F64.infinity())
  distance = each(1e-1, 1e-6)
  result = estimate(t => if (t - 1.0).abs() > distance { bad } else { t.exp() }, 1.0)
  expect covers(result, 1.0.exp(), 1e-6)
}

test "a NaN or an infinity all along a side is a failure, which names a point there" {
  bad = each(F64.nan(), F64.infinity(), -F64.infinity())
  expect estimate(t => if t > 1.0 { bad } else { t }, 1.0) fails :not_finite(point) and point > 1.0
}
