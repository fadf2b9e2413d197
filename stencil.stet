// The smallest stencil for each side and order. Extrapolation supplies the accuracy.

import math
import ./weights

// A difference that's this many times its rounding is the function's own.
pub const steep_ratio = 100.0

pub const smallest_float = 5e-324

// Where a stencil's points lie. Its error is a series in the step, and `power` is the difference
// between one term's exponent and the next. Symmetry cancels the odd terms of a central stencil.
pub table Side | power: Int {
  left         | 1
  right        | 1
  central      | 2
}

// Returns which way a one-sided stencil lies from the point.
internal fn Side.sign(self) -> F64 {
  if self == :left { -1.0 } else { 1.0 }
}

// The offsets are in steps from the point, and rise by one.
pub data Stencil { side: Side, order: Int, offsets: List<F64>, weights: List<F64> }

// A plain estimate of a derivative, from one step.
pub data Difference {
  value: F64,
  rounding: F64,   // A bound on how far noise in the function's values could have moved it.
  gain: F64,       // How far it could move if each value were off by 1.
  magnitude: F64,  // The size of the largest of those values.
}

// Returns none if a weight is too large for an F64, which takes an order above 1,000.
pub fn Stencil.of(side: Side, order: Int) -> Stencil? {
  require order >= 1

  half = order.ceil_div(2)
  (first, last) = match side {
    :left => (-order, 0)
    :right => (0, order)
    :central => (-half, half)
  }

  offsets = List.filled_by(last - first + 1, i => F64(first + i))
  rounded = weights.rounded(offsets, order) catch problem {
    if problem is :overflow { return none }
    panic("these offsets are distinct, and there are enough of them")
  }

  Stencil { side, order, offsets, weights: rounded }
}

pub fn Stencil.slope(side: Side) -> Stencil {
  Stencil.of(side, 1) else panic("a slope's weights are small")
}

// Returns a slope's stencil that starts one step out on a side, and so leaves out the point itself.
pub fn Stencil.beyond(side: Side) -> Stencil {
  require side != :central

  first = if side == :left { -2.0 } else { 1.0 }
  Stencil { side, order: 1, offsets: [first, first + 1.0], weights: [-1.0, 1.0] }
}

// Adding an offset of 0 would turn -0 into 0, which a function can tell apart.
pub fn Stencil.points(self, x: F64, step: F64) -> List<F64> {
  @offsets.map(offset => if offset == 0.0 { x } else { x + offset * step })
}

// Returns the derivative that the values at the stencil's points suggest. The weights add up to 0,
// so taking one value from all of them changes nothing, and spares the sum a large common part.
pub fn Stencil.apply(self, values: [F64], step: F64) -> F64 {
  var total = 0.0
  for i, weight in @weights { total += weight * (values[i] - values[0]) }
  @per_step(total, step)
}

// Returns amount / step^order. The power alone could overflow where the quotient doesn't.
pub fn Stencil.per_step(self, amount: F64, step: F64) -> F64 {
  var quotient = amount
  for _ in 0..@order { quotient /= step }
  quotient
}

// `noise` is how far the values are known to be off, apart from their own rounding.
pub fn Stencil.difference(self, step: F64, points: [F64], values: [F64], noise: F64) -> Difference {
  Difference {
    value: @apply(values, step),
    // The difference is rounded too, which matters where it underflows.
    rounding: max(@per_step(@rounding_of_sum(step, points, values, noise), step), smallest_float),
    gain: @per_step(math.sum_of(@weights, weight => weight.abs()), step),
    magnitude: values.map(value => value.abs()).max() else panic("a stencil has points"),
  }
}

// Whether the plain difference overflows, and not just because a tiny step magnifies its rounding.
pub fn Stencil.is_too_steep(self, step: F64, points: [F64], values: [F64], noise: F64) -> Bool {
  not @apply(values, step).is_finite()
    and @apply(values, 1.0).abs() > steep_ratio * @rounding_of_sum(step, points, values, noise)
}

// Supposes that each value is off in its last place, and that its point is too. A function such as
// sin(1000 * x) rounds its argument before it does anything else.
fn Stencil.rounding_of_sum(self, step: F64, points: [F64], values: [F64], noise: F64) -> F64 {
  var rise = 0.0
  for i in 1..values.size { rise = max(rise, (values[i] - values[i - 1]).abs()) }

  var total = 0.0
  for i, weight in @weights {
    from_value = F64.epsilon() * values[i].abs()
    from_point = F64.epsilon() * (points[i].abs() / step) * rise
    total += weight.abs() * max(from_value + from_point, max(noise, smallest_float))
  }

  total
}
