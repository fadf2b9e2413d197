// This file is only here for its proofs, and the package's users can't import it.

import ./derivatives { Bounds, Derivative }
import ./partials { Partial }

// Stands for any function at all: it may return anything, and something else the next time.
pub port BlackBox {
  at(point: F64) -> F64
  try_at(point: F64) -> F64?
  try_value(point: [F64]) -> F64?
  try_outputs(point: [F64]) -> List<F64>?
}

pub data Refused {}

// The claim sees every call of the closure, by whatever route the package makes it.
pub fn estimate_black_box(x: F64, order: Int, bounds: Bounds, noise: F64) -> Derivative {
  claim before BlackBox.at(point) { point.is_finite() and bounds.low <= point <= bounds.high }

  derivatives.estimate(point => BlackBox.at(point), x, order, bounds, noise)
}

// The same holds for a function that may fail at any call. This also has `estimate`'s own claims
// proved for such a function.
pub fn estimate_failing_box(x: F64, order: Int, bounds: Bounds, noise: F64) -> Derivative {
  claim before BlackBox.try_at(point) { point.is_finite() and bounds.low <= point <= bounds.high }

  derivatives.estimate(
    point => BlackBox.try_at(point) else fail Refused {},
    x,
    order,
    bounds,
    noise,
  )
}

// The same holds for a gradient and a Jacobian. For a Hessian, the search for this proof didn't end
// in eight minutes, so that relies on the checks in origin.stet.
pub fn gradient_box(point: [F64], bounds: [Bounds]?, noise: F64) -> List<Partial> {
  claim before BlackBox.try_value(at) { is_allowed(at, point.size, bounds) }

  partials.gradient(at => BlackBox.try_value(at) else fail Refused {}, point, bounds, noise)
}

pub fn jacobian_box(point: [F64], bounds: [Bounds]?, noises: [F64]?) -> List<List<Partial>> {
  claim before BlackBox.try_outputs(at) { is_allowed(at, point.size, bounds) }

  partials.jacobian(at => BlackBox.try_outputs(at) else fail Refused {}, point, bounds, noises)
}

spec fn is_allowed(at: [F64], count: Int, bounds: [Bounds]?) -> Bool {
  at.size == count and every i in 0..count {
    at[i].is_finite()
      and if bounds is some(given) {
        given.size == count and given[i].low <= at[i] <= given[i].high
      }
  }
}
