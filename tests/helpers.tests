// What the tests in this folder share.

import derivatives { Bounds, Derivative }
import random { Rng }
import derivatives/partials { Second }

// Whether a result is smooth, has the truth within its error, and has an error below the tolerance.
pub fn covers(result: Derivative, truth: F64, tolerance: F64 = F64.infinity()) -> Bool {
  result is :smooth(found) and found.value.is_near(truth, found.error) and found.error < tolerance
}

pub fn hermite(x: F64, degree: Int) -> F64 {
  var before = 0.0, current = 1.0
  for i in 0..degree {
    next = 2.0 * x * current - 2.0 * F64(i) * before
    before = current
    current = next
  }

  current
}

pub fn sine_derivative(x: F64, order: Int) -> F64 {
  [x.sin(), x.cos(), -x.sin(), -x.cos()][order % 4]
}

pub fn falling_factorial(k: F64, count: Int) -> F64 {
  var product = 1.0
  for i in 0..count { product *= k - F64(i) }
  product
}

pub fn between(edit rng: Rng, low: F64, high: F64) -> F64 { low + (high - low) * rng.float() }

pub fn power_of_ten(edit rng: Rng, low: F64, high: F64) -> F64 {
  10.0.pow(between(edit rng, low, high))
}

// Which ends a drawn problem's bounds have.
pub type Ends = low | high | both

// Each end is anywhere from x itself to ten times `scale` away.
pub fn draw_bounds(edit rng: Rng, ends: Ends, x: F64, scale: F64) -> Bounds {
  low = x - scale.abs() * power_of_ten(edit rng, -17.0, 1.0)
  high = x + scale.abs() * power_of_ten(edit rng, -17.0, 1.0)
  match ends {
    :low => Bounds { low }
    :high => Bounds { high }
    :both => Bounds { low, high }
  }
}

// Returns the distance to the further bound.
pub fn room_around(x: F64, bounds: Bounds) -> F64 { max(x - bounds.low, bounds.high - x) }

// Returns none if there's no room, which it only allows within the limit that README.md gives.
pub fn estimate_within(f: fn(F64) -> F64, x: F64, order: Int, bounds: Bounds) -> Derivative? {
  derivatives.estimate(f, x, order, bounds) catch :no_room {
    expect room_around(x, bounds) < 1e-10 * x.abs()
    return none
  }
}

// Whether the mixed entry for the first two variables is smooth, has the truth within its error,
// and has an error below the tolerance.
pub fn mixed_covers(rows: [List<Second>], truth: F64, tolerance: F64 = F64.infinity()) -> Bool {
  rows[0][1] is :mixed(:smooth(found))
    and found.value.is_near(truth, found.error)
    and found.error < tolerance
}
