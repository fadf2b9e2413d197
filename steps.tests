type Finite = F64 where it.is_finite()

test "the steps fall from 0.4 of the point's size to 2^-44 of it" (x: Finite) {
  steps = steps_around(x, Bounds {})
  size = max(x.abs(), 1.0)
  expect steps[0].is_near(0.4 * size, 1e-15 * size)
  expect every i in 1..steps.size { 1.7 < steps[i - 1] / steps[i] < 1.8 }

  limit = max(if x == 0.0 { 0.4 * 7.9e-31 } else { x.abs().ldexp(-44) }, F64.smallest_normal())
  expect limit <= steps[steps.size - 1] <= 3.1 * limit
}

test "at 0, the steps end 30 digits below the room that the bounds leave" {
  room = each(1e-3, 1e-100)
  steps = steps_around(0.0, Bounds { low: -room, high: room / 10.0 })
  expect 1e-30 * room < steps[steps.size - 1] < 3e-30 * room
}
