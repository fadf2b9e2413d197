// Tries functions that are 0 at the point, or nearly so, as they are where a fit or a search ends.

import derivatives { Derivative, estimate }
import random
import derivatives/partials
import ./helpers { between, power_of_ten }

fn is_kink(result: Derivative, left: F64, right: F64) -> Bool {
  result is :kink(kink)
    and kink.order == 1
    and kink.left.value.is_near(left, kink.left.error)
    and kink.right.value.is_near(right, kink.right.error)
}

test "a kink at a zero is reported, though one side is nearly flat" {
  order = each(1, 2)
  expect is_kink(estimate(x => x.abs() + 1.01 * x + x * x, 0.0, order), 1.01 - 1.0, 2.01)
  expect is_kink(
    estimate(x => x.abs() + x * (x + 0.1).cos(), 0.0, order),
    0.1.cos() - 1.0,
    0.1.cos() + 1.0,
  )
  expect is_kink(estimate(x => 3.0 * x.abs() + 2.9 * x, 0.0, order), 2.9 - 3.0, 5.9)
}

test "a gradient reports it too" {
  entries = partials.gradient(p => 3.0 * p[0].abs() + 2.9 * p[0] + p[1] * p[1], [0.0, 0.0])
  :kink(kink) = entries[0] else panic("the kink was missed")
  expect is_kink(:kink(kink), 2.9 - 3.0, 5.9)
}

// Curves that are 0 at 0, and have a slope of 1 there.
type Rise = line | parabola | sine | growth

fn Rise.at(self, u: F64) -> F64 {
  match self {
    :line => u
    :parabola => u + u * u
    :sine => u.sin()
    :growth => u.expm1()
  }
}

test "every kink at a zero is reported with both slopes, however they compare" {
  (rise, sign) = (each(Rise.all), each(-1.0, 1.0))
  var rng = random.new(2033)
  for i in 0..100 {
    x = if i % 2 == 0 { 0.0 } else { power_of_ten(edit rng, -20.0, 0.0) }
    fold = between(edit rng, 0.3, 3.0)
    slope = sign * fold * (1.0 + [-1.0, 1.0][rng.below(2)] * power_of_ten(edit rng, -4.0, 0.0))
    result = estimate(t => fold * (t - x).abs() + slope * rise.at(t - x), x, 1 + rng.below(2))
    expect is_kink(result, slope - fold, slope + fold)
  }
}
