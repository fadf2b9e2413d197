// Everyday functions that round their result or lose digits, with their noise stated.

import derivatives { Bounds, Unsettled, estimate }
import ./helpers { covers, is_kink, payment }

fn cents(amount: F64) -> F64 { (100.0 * amount).round() / 100.0 }

const rates = Bounds { low: 0.001, high: 0.2 }

test "a payment that's rounded to cents has the derivatives of its formula" {
  expect covers(estimate(r => payment([10_000.0, r]), 0.05, 1, rates, 0.005), 458.143995, 10.0)
  expect covers(estimate(r => payment([10_000.0, r]), 0.05, 2, rates, 0.005), 685.6569)
}

test "with no noise stated, a payment that's rounded to cents has the slope of a tread" {
  expect estimate(r => payment([10_000.0, r]), 0.05, 1, rates) is :smooth(flat)
    and flat.value == 0.0
}

test "a price with tax has the slope of its line, even if the bounds hold a single tread" {
  expect covers(estimate(x => cents(1.0725 * x), 19.99, noise: 0.005), 1.0725, 0.05)
  tread = Bounds { low: 19.989, high: 19.991 }
  expect covers(estimate(x => cents(1.0725 * x), 19.99, 1, tread, 0.005), 1.0725)
}

test "a minimum that's rounded to cents has the derivatives of its formula" {
  (order, truth, tolerance) = each((1, 0.0, 0.1), (2, 2000.0, 5.0))
  result = estimate(x => cents(1000.0 * (x - 2.0).powi(2)), 2.0, order, noise: 0.005)
  expect covers(result, truth, tolerance)
}

test "the stairs that a subtraction leaves count as noise, in a tail too" {
  dilation = estimate(x => 1.0 / (1.0 - (x / 3e8).powi(2)).sqrt() - 1.0, 1000.0, noise: 3e-16)
  expect covers(dilation, 1.1111111e-14, 1e-15)
  tail = estimate(x => 1.0 - x.tanh(), 14.0, 1, Bounds { low: 14.0 }, 3e-16)
  expect covers(tail, -2.76576e-12, 1e-12) and tail is :smooth(found) and found.side == :right
}

test "a vertical tangent is a failure, and so is a curve that the noise can't tell from one" {
  (x, noise) = each((0.0, 1e-4), (1e-12, 1e-7))
  expect estimate(t => t.sqrt(), x, 1, Bounds { low: 0.0 }, noise) fails :unsettled(_)
  expect covers(estimate(t => t.sqrt(), 1e-12, 1, Bounds { low: 0.0 }, 1e-8), 5e5)
}

test "a noise whose error overflows is a failure" {
  expect covers(estimate(x => x.exp(), 1.0, 2, noise: 1e300), 1.0.exp())
  expect estimate(x => x.exp(), 1.0, noise: F64.max_value()) fails :overflow
  expect estimate(
    x => x.exp(),
    1.0,
    1,
    Bounds { low: 0.9, high: 1.1 },
    F64.max_value(),
  ) fails :no_room
}

test "a logarithm that's rounded to cents isn't taken for a vertical tangent near 0" {
  x = each(1e-2, 1e-3, 1e-4, 1e-6)
  expect covers(estimate(t => cents(t.ln()), x, 1, Bounds { low: x }, 0.005), 1.0 / x)
}

test "a smooth ripple within the noise counts as noise" {
  expect covers(estimate(x => x.sin() + 0.01 * (1e9 * x).sin(), 1.0, noise: 0.01), 0.540302, 0.5)
}

test "a kink and a jump are still reported in a function that's rounded" {
  expect is_kink(estimate(x => cents(max(x - 100.0, 0.0)), 100.0, noise: 0.005), 1, 0.0, 1.0)
  expect estimate(
    x => cents(1.0725 * x) + (if x > 20.0 { 10.0 } else { 0.0 }),
    20.0,
    noise: 0.005,
  ) fails :unsettled(Unsettled { order: 1, side: :right })
}

test "more noise than was stated is still measured" {
  expect covers(estimate(x => (1e8 * x.exp()).round() / 1e8, 1.0, noise: 1e-15), 2.718281828, 1e-4)
}
