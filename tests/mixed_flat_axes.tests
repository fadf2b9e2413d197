// Tries mixed derivatives of functions that are flat on an axis, which hides a scale or a noise.

import derivatives/partials { hessian }
import ./helpers { covers, mixed_of }

test "a variable's scale is found where the other one multiplies it by 0" {
  k = 10.0.powi(each(0..=9))
  level = each(0.0, 1.0)
  truth = k * 0.3.cos()
  rows = hessian(p => level + (p[0] - 1.0) * (k * p[1]).sin(), [1.0, 0.3 / k])
  expect covers(mixed_of(rows), truth, 1e-8 * truth)
  swapped = hessian(p => level + (p[1] - 1.0) * (k * p[0]).sin(), [0.3 / k, 1.0])
  expect covers(mixed_of(swapped), truth, 1e-8 * truth)
}

test "both variables' scales are found where both axes are flat" {
  (a, b) = (10.0.powi(each(0, 3, 9)), 10.0.powi(each(0, 3, 9)))
  rows = hessian(p => 1.0 + (a * p[0]).sin() * (b * p[1]).atan(), [0.0, 0.0])
  expect covers(mixed_of(rows), a * b, 1e-8 * a * b)
  expect covers(
    mixed_of(hessian(p => (a * b * p[0] * p[1]).exp(), [0.0, 0.0])),
    a * b,
    1e-8 * a * b,
  )
}

test "a scale that's far below the usual steps is found beside a flat axis" {
  x = each(1e-11, 1e-13, 1e-20, 1e-200)
  expect covers(mixed_of(hessian(p => p[1] * p[0].ln(), [x, 0.0])), 1.0 / x, 1e-8 / x)
}

test "digits that are only lost off the axes count as noise" {
  expect covers(mixed_of(hessian(p => (p[0] * p[1]).exp() - 1.0, [0.0, 0.0])), 1.0, 1e-8)
  expect covers(mixed_of(hessian(p => (1.0 + p[0] * p[1]).ln(), [0.0, 0.0])), 1.0, 1e-8)
  expect covers(mixed_of(hessian(p => (1e6 + (p[0] * p[1]).sin()) - 1e6, [0.0, 0.0])), 1.0, 1e-4)
  expect covers(mixed_of(hessian(p => F64(F32(1.0 + p[0] * p[1].sin())), [0.0, 0.0])), 1.0, 1e-2)
}

test "a fast wave off the axes isn't taken for the stated noise" {
  rows = hessian(p => 1.0 + p[0] * (1e6 * p[1]).sin(), [0.0, 3e-7], noise: 1e-6)
  expect covers(mixed_of(rows), 1e6 * 0.3.cos(), 1e4)
}

test "a variable at a zero of the function doesn't cramp the steps" {
  x = each(0.0, 1e-12)
  expect covers(
    mixed_of(hessian(p => p[0].powi(3) + p[1].sin() + p[0] * p[1], [x, 0.0])),
    1.0,
    1e-8,
  )
  expect covers(
    mixed_of(hessian(p => p[1].powi(3) + p[0].sin() + p[0] * p[1], [0.0, x])),
    1.0,
    1e-8,
  )
}

test "a fractional power on an axis doesn't cramp the steps" {
  level = each(0.0, 1.0)
  rows = hessian(p => level + p[0].abs().pow(2.5) + p[1].sin() + p[0] * p[1], [0.0, 0.0])
  expect covers(mixed_of(rows), 1.0, 1e-8)
}

test "a slope of 0 beside the axis leaves enough steps to settle" {
  rows = hessian(p => (4e7 * p[0]).powi(2).log1p() * (4e7 * p[1]).atan(), [0.0, 0.0])
  expect covers(mixed_of(rows), 0.0, 1e-8 * 4e7 * 4e7)
}

// Its axes are so smooth that any step would do for them, but the rounding grows with the step.
test "a polynomial keeps its digits when both scales are tiny" {
  k = 10.0.powi(each(3, 9, 20))
  rows =
    hessian(p => (k * p[0]).powi(4) + (k * p[1]).powi(4) + k * p[0] * k * p[1], [1.0 / k, 2.0 / k])
  expect covers(mixed_of(rows), k * k, 1e-8 * k * k)
}

// The scale of any line beside an axis is its distance from the point, until that's within the
// width.
test "detail around the point is found where both axes are flat, down to README.md's limit" {
  k = 10.0.powi(each(0..=4))

  // On top of a level, a narrow bell leaves no trace at the first steps, in one variable too.
  (shape, level) = each((0, 0.0), (0, 1.0), (1, 0.0), (1, 1.0), (2, 0.0))
  rows = hessian(
    p => {
      (u, v) = (k * p[0], k * p[1])
      s = u * u + v * v
      level + u * v * [1.0 / (1.0 + s), (1.0 + s).sqrt(), (-s).exp()][shape]
    },
    [0.0, 0.0],
  )

  expect covers(mixed_of(rows), k * k, 1e-6 * k * k)
}
