// What the tests in this folder share.

import derivatives { Derivative }
import random { Rng }

// Whether a result is smooth, has the truth within its error, and has an error below the tolerance.
pub fn covers(result: Derivative, truth: F64, tolerance: F64 = F64.infinity()) -> Bool {
  result is :smooth(found) and found.value.is_near(truth, found.error) and found.error < tolerance
}

pub fn hermite(x: F64, degree: Int) -> F64 {
  var before = 0.0, current = 1.0
  for i in 0..degree {
    next = 2.0 * x * current - 2.0 * F64(i) * before
    before = current
    current = next
  }

  current
}

pub fn between(edit rng: Rng, low: F64, high: F64) -> F64 { low + (high - low) * rng.float() }

pub fn power_of_ten(edit rng: Rng, low: F64, high: F64) -> F64 {
  10.0.pow(between(edit rng, low, high))
}
