// This file is only here for its proofs, and the package's users can't import it.

import ./derivatives { Bounds, Derivative }

// Stands for any function at all: it may return anything, and something else the next time.
pub port BlackBox {
  at(point: F64) -> F64
}

// The claim sees every call of the closure, by whatever route the package makes it.
pub fn estimate_black_box(x: F64, order: Int, bounds: Bounds) -> Derivative {
  claim before BlackBox.at(point) { point.is_finite() and bounds.low <= point <= bounds.high }

  derivatives.estimate(point => BlackBox.at(point), x, order, bounds)
}
