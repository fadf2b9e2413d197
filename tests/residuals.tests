// Functions that are 0 at 0 because they subtract, as the residual of an exact fit does.

import derivatives { Bounds }
import random { Rng }
import ./helpers { between, power_of_ten }

pub type Form = growth | line | logarithm | root | reciprocal

// A form of rate * x, times the size.
pub data Residual { form: Form, rate: F64, size: F64 }

// This loses digits near 0, as a caller's code would.
pub fn Residual.at(self, x: F64) -> F64 {
  u = @rate * x
  match @form {
    :growth => @size * u.exp() - @size
    :line => @size * (1.0 + u) - @size
    :logarithm => @size * (1.0 + u).ln()
    :root => @size * ((1.0 + u).sqrt() - 1.0)
    :reciprocal => @size * (1.0 / (1.0 + u) - 1.0)
  }
}

// Returns the true value and the first two derivatives, which lose none.
pub fn Residual.jet(self, x: F64) -> [F64; 3] {
  u = @rate * x
  v = 1.0 + u
  (value, slope, bend) = match @form {
    :growth => (u.expm1(), u.exp(), u.exp())
    :line => (u, 1.0, 0.0)
    :logarithm => (u.log1p(), 1.0 / v, -1.0 / (v * v))
    :root => (u / (v.sqrt() + 1.0), 0.5 / v.sqrt(), -0.25 / (v * v.sqrt()))
    :reciprocal => (-u / v, -1.0 / (v * v), 2.0 / (v * v * v))
  }

  [@size * value, @size * @rate * slope, @size * @rate * @rate * bend]
}

// Returns a true derivative of (residual + offset)², of order 1 or 2.
pub fn Residual.of_square(self, x: F64, order: Int, offset: F64 = 0.0) -> F64 {
  jet = @jet(x)
  value = jet[0] + offset
  if order == 1 { 2.0 * value * jet[1] } else { 2.0 * (jet[1] * jet[1] + value * jet[2]) }
}

// Round numbers matter, since their roundings line up in ways that others' don't.
pub fn draw_residual(edit rng: Rng) -> Residual {
  Residual {
    form: Form.all[rng.below(Form.all.size)],
    rate: [1.0, 1.0, 2.0, between(edit rng, 0.3, 2.0)][rng.below(4)],
    size: [1.0, 5.0, 10.0, power_of_ten(edit rng, -2.0, 3.0)][rng.below(4)],
  }
}

pub fn signed_power(edit rng: Rng, low: F64, high: F64) -> F64 {
  [-1.0, 1.0][rng.below(2)] * power_of_ten(edit rng, low, high)
}

// Draws 0, or a number that's within a stair of it, or one that's many stairs away.
pub fn near_zero(edit rng: Rng) -> F64 {
  [0.0, signed_power(edit rng, -20.0, -1.0), signed_power(edit rng, -9.0, -1.0)][rng.below(3)]
}

// Which end of the bounds is at the point, if either is.
pub type Edge = free | low | high

pub fn Edge.at(self, x: F64) -> Bounds {
  match self {
    :free => Bounds {}
    :low => Bounds { low: x }
    :high => Bounds { high: x }
  }
}
