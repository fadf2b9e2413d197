import ./stencil { Side }

fn each_arm(x: F64, step: F64) -> Arm { Arm(Stencil.slope(each(Side.all)), x, step) }

test "a cross gives the factor of x y, whatever is added in one variable alone" {
  cross = Cross.sample(
    (x, y) => 7.0 * x * y + x.powi(3) - y * y,
    each_arm(3.0, 0.5),
    each_arm(-1.0, 0.25),
  )
  expect cross.difference(0.0).value == 7.0
}

test "the rounding is as far as the noise can move the difference" {
  right = Stencil.slope(:right)
  cross = Cross.sample(
    (x, y) => if (x == 0.0) == (y == 0.0) { 1e-3 } else { -1e-3 },
    Arm(right, 0.0, 0.5),
    Arm(right, 0.0, 0.25),
  )
  expect cross.difference(1e-3)
    == Difference { value: 0.032, rounding: 0.032, gain: 32.0, magnitude: 1e-3 }
}

test "the rounding allows for a function that rounds either coordinate" {
  (x, y) = each((1e6, 0.1), (0.1, 1e6))
  cross = Cross.sample((s, t) => (s + t) - 1e6, each_arm(x, 0.1), each_arm(y, 0.1))
  difference = cross.difference(0.0)
  expect difference.value.abs() <= difference.rounding < 1e-6
}

test "steps of any size overflow only if the difference does" {
  (h, k, size) = each(
    (1e200, 1e-200, 1e-200),
    (1e-200, 1e200, 1e200),
    (1e200, 1e200, 1e300),
    (1e-200, 1e-200, 1e-300),
  )
  cross = Cross.sample((x, y) => size * (x / h) * (y / k), each_arm(0.0, h), each_arm(0.0, k))
  expect (cross.difference(0.0).value.ln() - (size.ln() - h.ln() - k.ln())).abs() < 1e-12
}

test "a cross names a point where the function isn't finite" {
  (first, second) = (Arm(Stencil.slope(:left), 1.0, 0.5), Arm(Stencil.slope(:right), 3.0, 1.0))
  expect Cross.sample((x, y) => 1.0 / (x * y - 2.0), first, second).bad_point() == (0.5, 4.0)
  expect Cross.sample((x, y) => x * y, first, second).bad_point() is none
}
