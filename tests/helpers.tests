// What the tests of the package's public calls share.

import derivatives { Bounds, Derivative, Kink }
import random { Rng }
import derivatives/partials { Partial, Second }

// Anything that the package gives as a derivative.
pub trait Answer {
  value_and_error(self) -> (F64, F64)?  // It's none unless the answer is smooth.
  kink_between_sides(self) -> Kink? { none }
}

pub Derivative is Answer {
  fn value_and_error(self) -> (F64, F64)? {
    if self is :smooth(found) { (found.value, found.error) } else { none }
  }

  fn kink_between_sides(self) -> Kink? {
    if self is :kink(kink) { kink } else { none }
  }
}

pub Partial is Answer {
  fn value_and_error(self) -> (F64, F64)? {
    if self is :smooth(found) { (found.value, found.error) } else { none }
  }

  fn kink_between_sides(self) -> Kink? {
    if self is :kink(kink) { kink } else { none }
  }
}

pub Second is Answer {
  fn value_and_error(self) -> (F64, F64)? {
    match self {
      :diagonal(entry) => entry.value_and_error()
      :mixed(:smooth(found)) => (found.value, found.error)
      :mixed(_) => none
    }
  }

  fn kink_between_sides(self) -> Kink? {
    if self is :diagonal(:kink(kink)) { kink } else { none }
  }
}

// Whether an answer is smooth, has the truth within its error, and has an error below the
// tolerance.
pub fn covers(answer: any Answer, truth: F64, tolerance: F64 = F64.infinity()) -> Bool {
  (value, error) = answer.value_and_error() else return false
  value.is_near(truth, error) and error < tolerance
}

// Whether an answer is a kink of this order, whose sides cover these two derivatives.
pub fn is_kink(
  answer: any Answer,
  order: Int,
  left: F64,
  right: F64,
  tolerance: F64 = F64.infinity(),
) -> Bool {
  kink = answer.kink_between_sides() else return false
  kink.order == order
    and covers(Derivative.smooth(kink.left), left, tolerance)
    and covers(Derivative.smooth(kink.right), right, tolerance)
}

// Whether a row has an entry for each truth, which covers it.
pub fn covers_each<T: Answer>(row: [T], truths: [F64], tolerance: F64 = F64.infinity()) -> Bool {
  row.size == truths.size and every i in 0..row.size { covers(row[i], truths[i], tolerance) }
}

// Returns a Hessian's entry for the first two variables.
pub fn mixed_of(rows: [List<Second>]) -> Second {
  expect rows[0][1] is :mixed(_)
  rows[0][1]
}

// Rounds to single precision.
pub fn single(value: F64) -> F64 { F64(F32(value)) }

// The monthly payment in whole cents on a loan over five years, given its amount and its yearly
// rate.
pub fn payment(p: [F64]) -> F64 {
  monthly = p[1] / 12.0
  (100.0 * p[0] * monthly / (1.0 - (1.0 + monthly).powi(-60))).round() / 100.0
}

pub fn hermite(x: F64, degree: Int) -> F64 {
  var before = 0.0, current = 1.0
  for i in 0..degree {
    next = 2.0 * x * current - 2.0 * F64(i) * before
    before = current
    current = next
  }

  current
}

pub fn sine_derivative(x: F64, order: Int) -> F64 {
  [x.sin(), x.cos(), -x.sin(), -x.cos()][order % 4]
}

pub fn falling_factorial(k: F64, count: Int) -> F64 {
  var product = 1.0
  for i in 0..count { product *= k - F64(i) }
  product
}

pub fn between(edit rng: Rng, low: F64, high: F64) -> F64 { low + (high - low) * rng.float() }

pub fn power_of_ten(edit rng: Rng, low: F64, high: F64) -> F64 {
  10.0.pow(between(edit rng, low, high))
}

// Draws a power of ten, with either sign.
pub fn signed_power(edit rng: Rng, low: F64, high: F64) -> F64 {
  [-1.0, 1.0][rng.below(2)] * power_of_ten(edit rng, low, high)
}

// Draws a number that's of about the size of 1, with either sign.
pub fn ordinary(edit rng: Rng) -> F64 { [-1.0, 1.0][rng.below(2)] * between(edit rng, 0.3, 2.0) }

// Draws 0, or a number that's within a stair of it, or one that's many stairs away.
pub fn near_zero(edit rng: Rng) -> F64 {
  [0.0, signed_power(edit rng, -20.0, -1.0), signed_power(edit rng, -9.0, -1.0)][rng.below(3)]
}

// Which end of the bounds is at the point, if either is.
pub type Edge = free | low | high

pub fn Edge.at(self, x: F64) -> Bounds {
  match self {
    :free => Bounds {}
    :low => Bounds { low: x }
    :high => Bounds { high: x }
  }
}

// Which ends a drawn problem's bounds have.
pub type Ends = low | high | both

// Each end is anywhere from x itself to ten times `scale` away.
pub fn draw_bounds(edit rng: Rng, ends: Ends, x: F64, scale: F64) -> Bounds {
  low = x - scale.abs() * power_of_ten(edit rng, -17.0, 1.0)
  high = x + scale.abs() * power_of_ten(edit rng, -17.0, 1.0)
  match ends {
    :low => Bounds { low }
    :high => Bounds { high }
    :both => Bounds { low, high }
  }
}

// Returns the distance to the further bound.
pub fn room_around(x: F64, bounds: Bounds) -> F64 { max(x - bounds.low, bounds.high - x) }

// Returns none if there's no room, which it only allows within the limit that README.md gives.
pub fn estimate_within(f: fn(F64) -> F64, x: F64, order: Int, bounds: Bounds) -> Derivative? {
  derivatives.estimate(f, x, order, bounds) catch :no_room {
    expect room_around(x, bounds) < 1e-10 * x.abs()
    return none
  }
}

pub type Form = growth | line | logarithm | root | reciprocal

// A function that's 0 at 0 because it subtracts, as the residual of an exact fit does. It's a form
// of rate * x, times the size.
pub data Residual { form: Form, rate: F64, size: F64 }

// This loses digits near 0, as a caller's code would.
pub fn Residual.at(self, x: F64) -> F64 {
  u = @rate * x
  match @form {
    :growth => @size * u.exp() - @size
    :line => @size * (1.0 + u) - @size
    :logarithm => @size * (1.0 + u).ln()
    :root => @size * ((1.0 + u).sqrt() - 1.0)
    :reciprocal => @size * (1.0 / (1.0 + u) - 1.0)
  }
}

// Returns the true value and the first two derivatives, which lose none.
pub fn Residual.jet(self, x: F64) -> [F64; 3] {
  u = @rate * x
  v = 1.0 + u
  (value, slope, bend) = match @form {
    :growth => (u.expm1(), u.exp(), u.exp())
    :line => (u, 1.0, 0.0)
    :logarithm => (u.log1p(), 1.0 / v, -1.0 / (v * v))
    :root => (u / (v.sqrt() + 1.0), 0.5 / v.sqrt(), -0.25 / (v * v.sqrt()))
    :reciprocal => (-u / v, -1.0 / (v * v), 2.0 / (v * v * v))
  }

  [@size * value, @size * @rate * slope, @size * @rate * @rate * bend]
}

// Returns a true derivative of (residual + offset)², of order 1 or 2.
pub fn Residual.of_square(self, x: F64, order: Int, offset: F64 = 0.0) -> F64 {
  jet = @jet(x)
  value = jet[0] + offset
  if order == 1 { 2.0 * value * jet[1] } else { 2.0 * (jet[1] * jet[1] + value * jet[2]) }
}

// Round numbers matter, since their roundings line up in ways that others' don't.
pub fn draw_residual(edit rng: Rng) -> Residual {
  Residual {
    form: Form.all[rng.below(Form.all.size)],
    rate: [1.0, 1.0, 2.0, between(edit rng, 0.3, 2.0)][rng.below(4)],
    size: [1.0, 5.0, 10.0, power_of_ten(edit rng, -2.0, 3.0)][rng.below(4)],
  }
}
