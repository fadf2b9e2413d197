// What the tests of drawn problems share.

import random { Rng }

pub fn hermite(x: F64, degree: Int) -> F64 {
  var before = 0.0, current = 1.0
  for i in 0..degree {
    next = 2.0 * x * current - 2.0 * F64(i) * before
    before = current
    current = next
  }

  current
}

pub fn between(edit rng: Rng, low: F64, high: F64) -> F64 { low + (high - low) * rng.float() }

pub fn power_of_ten(edit rng: Rng, low: F64, high: F64) -> F64 {
  10.0.pow(between(edit rng, low, high))
}
