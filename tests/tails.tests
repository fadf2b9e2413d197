// Tries smooth curves in their tails, where they level off to a flat or a straight line.

import derivatives { Unsettled, estimate }
import ./helpers { covers }

test "a curve that levels off isn't taken for a jump" {
  expect covers(estimate(x => (x - 100.0).tanh(), 113.0), 2.0436356112e-11, 1e-10)
}

test "a real kink in a tail is reported" {
  result = estimate(x => (x - 100.0).tanh() + 1e-9 * (x - 113.0).abs(), 113.0)
  :kink(kink) = result else panic("expected a kink")
  expect kink.order == 1
  expect kink.left.value.is_near(-9.7956364389e-10, kink.left.error)
  expect kink.right.value.is_near(1.0204363561e-9, kink.right.error)
}

test "a real jump in a tail is refused" {
  expect estimate(
    x => (x - 100.0).tanh() + (if x > 113.0 { 1e-9 } else { 0.0 }),
    113.0,
  ) fails :unsettled(Unsettled { order: 1, side: :right })
}
