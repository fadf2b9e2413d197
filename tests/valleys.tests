// Tries directions at points where the function or its slope is 0, or nearly so, as they are where
// a line search ends.

import derivatives/partials { Partial, directional }

fn covers(answer: Partial, truth: F64, tolerance: F64 = F64.infinity()) -> Bool {
  answer is :smooth(found) and found.value.is_near(truth, found.error) and found.error < tolerance
}

test "a slope is right where the function's own terms cancel" {
  growth = directional(p => p[0].exp() - 1.0 - p[0] + p[1] * p[1], [0.001, 1e-6], [1.0, 1.0])
  expect covers(growth, 0.001.expm1() + 2e-6, 1e-9)
  logarithm = directional(p => p[0] - (1.0 + p[0]).ln() + p[1] * p[1], [0.01, 1e-6], [1.0, 1.0])
  expect covers(logarithm, 0.01 / 1.01 + 2e-6, 1e-9)
  expect covers(directional(p => p[0].exp() - 1.0 - p[0], [0.0], [1.0]), 0.0, 1e-9)
  expect covers(directional(p => p[0].exp() - 1.0 + p[1], [0.0, 0.0], [1.0, -1.0]), 0.0, 1e-9)
}
