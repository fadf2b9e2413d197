// What the tests of the package's public calls share.

import derivatives { Bounds, Derivative, Kink }
import random { Rng }
import derivatives/partials { Partial, Second }

// Anything that the package gives as a derivative.
pub trait Answer {
  value_and_error(self) -> (F64, F64)?  // It's none unless the answer is smooth.
  kink_between_sides(self) -> Kink? { none }
}

pub Derivative is Answer {
  fn value_and_error(self) -> (F64, F64)? {
    if self is :smooth(found) { (found.value, found.error) } else { none }
  }

  fn kink_between_sides(self) -> Kink? {
    if self is :kink(kink) { kink } else { none }
  }
}

pub Partial is Answer {
  fn value_and_error(self) -> (F64, F64)? {
    if self is :smooth(found) { (found.value, found.error) } else { none }
  }

  fn kink_between_sides(self) -> Kink? {
    if self is :kink(kink) { kink } else { none }
  }
}

pub Second is Answer {
  fn value_and_error(self) -> (F64, F64)? {
    match self {
      :diagonal(entry) => entry.value_and_error()
      :mixed(:smooth(found)) => (found.value, found.error)
      :mixed(_) => none
    }
  }

  fn kink_between_sides(self) -> Kink? {
    if self is :diagonal(:kink(kink)) { kink } else { none }
  }
}

// Whether an answer is smooth, has the truth within its error, and has an error below the
// tolerance.
pub fn covers(answer: any Answer, truth: F64, tolerance: F64 = F64.infinity()) -> Bool {
  (value, error) = answer.value_and_error() else return false
  value.is_near(truth, error) and error < tolerance
}

// Whether an answer is a kink of this order, whose sides cover these two derivatives.
pub fn is_kink(
  answer: any Answer,
  order: Int,
  left: F64,
  right: F64,
  tolerance: F64 = F64.infinity(),
) -> Bool {
  kink = answer.kink_between_sides() else return false
  kink.order == order
    and covers(Derivative.smooth(kink.left), left, tolerance)
    and covers(Derivative.smooth(kink.right), right, tolerance)
}

// Whether a row has an entry for each truth, which covers it.
pub fn covers_each<T: Answer>(row: [T], truths: [F64], tolerance: F64 = F64.infinity()) -> Bool {
  row.size == truths.size and every i in 0..row.size { covers(row[i], truths[i], tolerance) }
}

// Returns a Hessian's entry for the first two variables.
pub fn mixed_of(rows: [List<Second>]) -> Second {
  expect rows[0][1] is :mixed(_)
  rows[0][1]
}

pub fn hermite(x: F64, degree: Int) -> F64 {
  var before = 0.0, current = 1.0
  for i in 0..degree {
    next = 2.0 * x * current - 2.0 * F64(i) * before
    before = current
    current = next
  }

  current
}

pub fn sine_derivative(x: F64, order: Int) -> F64 {
  [x.sin(), x.cos(), -x.sin(), -x.cos()][order % 4]
}

pub fn falling_factorial(k: F64, count: Int) -> F64 {
  var product = 1.0
  for i in 0..count { product *= k - F64(i) }
  product
}

pub fn between(edit rng: Rng, low: F64, high: F64) -> F64 { low + (high - low) * rng.float() }

pub fn power_of_ten(edit rng: Rng, low: F64, high: F64) -> F64 {
  10.0.pow(between(edit rng, low, high))
}

// Which ends a drawn problem's bounds have.
pub type Ends = low | high | both

// Each end is anywhere from x itself to ten times `scale` away.
pub fn draw_bounds(edit rng: Rng, ends: Ends, x: F64, scale: F64) -> Bounds {
  low = x - scale.abs() * power_of_ten(edit rng, -17.0, 1.0)
  high = x + scale.abs() * power_of_ten(edit rng, -17.0, 1.0)
  match ends {
    :low => Bounds { low }
    :high => Bounds { high }
    :both => Bounds { low, high }
  }
}

// Returns the distance to the further bound.
pub fn room_around(x: F64, bounds: Bounds) -> F64 { max(x - bounds.low, bounds.high - x) }

// Returns none if there's no room, which it only allows within the limit that README.md gives.
pub fn estimate_within(f: fn(F64) -> F64, x: F64, order: Int, bounds: Bounds) -> Derivative? {
  derivatives.estimate(f, x, order, bounds) catch :no_room {
    expect room_around(x, bounds) < 1e-10 * x.abs()
    return none
  }
}
