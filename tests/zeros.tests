// Tries functions that are 0 at the point, or nearly so, as they are where a fit or a search ends.

import derivatives { Derivative, estimate }
import derivatives/partials

fn is_kink(result: Derivative, left: F64, right: F64) -> Bool {
  result is :kink(kink)
    and kink.order == 1
    and kink.left.value.is_near(left, kink.left.error)
    and kink.right.value.is_near(right, kink.right.error)
}

test "a kink at a zero is reported, though one side is nearly flat" {
  order = each(1, 2)
  expect is_kink(estimate(x => x.abs() + 1.01 * x + x * x, 0.0, order), 1.01 - 1.0, 2.01)
  expect is_kink(
    estimate(x => x.abs() + x * (x + 0.1).cos(), 0.0, order),
    0.1.cos() - 1.0,
    0.1.cos() + 1.0,
  )
  expect is_kink(estimate(x => 3.0 * x.abs() + 2.9 * x, 0.0, order), 2.9 - 3.0, 5.9)
}

test "a gradient reports it too" {
  entries = partials.gradient(p => 3.0 * p[0].abs() + 2.9 * p[0] + p[1] * p[1], [0.0, 0.0])
  :kink(kink) = entries[0] else panic("the kink was missed")
  expect is_kink(:kink(kink), 2.9 - 3.0, 5.9)
}
