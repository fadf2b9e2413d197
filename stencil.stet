// The smallest stencil for each side and order. Extrapolation supplies the accuracy.

import ./weights

// Where a stencil's points lie. Its error is a series in the step, and `power` is the difference
// between one term's exponent and the next. Symmetry cancels the odd terms of a central stencil.
pub table Side | power: Int {
  left         | 1
  right        | 1
  central      | 2
}

// The offsets are in steps from the point, and rise by one.
pub data Stencil { side: Side, order: Int, offsets: List<F64>, weights: List<F64> }

// Returns none if a weight is too large for an F64, which takes an order above 1,000.
pub fn Stencil.of(side: Side, order: Int) -> Stencil? {
  require order >= 1

  half = order.ceil_div(2)
  (first, last) = match side {
    :left => (-order, 0)
    :right => (0, order)
    :central => (-half, half)
  }

  offsets = List.filled_by(last - first + 1, i => F64(first + i))
  rounded = weights.rounded(offsets, order) catch problem {
    if problem is :overflow { return none }
    panic("these offsets are distinct, and there are enough of them")
  }

  Stencil { side, order, offsets, weights: rounded }
}

// Returns a slope's stencil that starts one step out on a side, and so leaves out the point itself.
pub fn Stencil.beyond(side: Side) -> Stencil {
  require side != :central

  first = if side == :left { -2.0 } else { 1.0 }
  Stencil { side, order: 1, offsets: [first, first + 1.0], weights: [-1.0, 1.0] }
}

// Adding an offset of 0 would turn -0 into 0, which a function can tell apart.
pub fn Stencil.points(self, x: F64, step: F64) -> List<F64> {
  @offsets.map(offset => if offset == 0.0 { x } else { x + offset * step })
}

// Returns the derivative that the values at the stencil's points suggest. The weights add up to 0,
// so taking one value from all of them changes nothing, and spares the sum a large common part.
pub fn Stencil.apply(self, values: [F64], step: F64) -> F64 {
  var total = 0.0
  for i, weight in @weights { total += weight * (values[i] - values[0]) }
  @per_step(total, step)
}

// Returns amount / step^order. The power alone could overflow where the quotient doesn't.
pub fn Stencil.per_step(self, amount: F64, step: F64) -> F64 {
  var quotient = amount
  for _ in 0..@order { quotient /= step }
  quotient
}
