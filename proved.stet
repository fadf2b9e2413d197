// This file is only here for its proofs, and the package's users can't import it.

import ./derivatives { Bounds, Derivative }

// Stands for any function at all: it may return anything, and something else the next time.
pub port BlackBox {
  at(point: F64) -> F64
  try_at(point: F64) -> F64?
}

pub data Refused {}

// The claim sees every call of the closure, by whatever route the package makes it.
pub fn estimate_black_box(x: F64, order: Int, bounds: Bounds, noise: F64) -> Derivative {
  claim before BlackBox.at(point) { point.is_finite() and bounds.low <= point <= bounds.high }

  derivatives.estimate(point => BlackBox.at(point), x, order, bounds, noise)
}

// The same holds for a function that may fail at any call. This also has `estimate`'s own claims
// proved for such a function.
pub fn estimate_failing_box(x: F64, order: Int, bounds: Bounds, noise: F64) -> Derivative {
  claim before BlackBox.try_at(point) { point.is_finite() and bounds.low <= point <= bounds.high }

  derivatives.estimate(
    point => BlackBox.try_at(point) else fail Refused {},
    x,
    order,
    bounds,
    noise,
  )
}
