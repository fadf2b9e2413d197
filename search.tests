import random

// Noise makes the rows differ, so that a value can be traced to its own step.
fn noisy_exp(x: F64) -> F64 {
  var rng = random.new(x.bits())
  x.exp() + 1e-9 * rng.float()
}

// The plain difference of this order. Each order takes the slopes between the last one's values.
fn difference(x: F64, side: Side, order: Int, step: F64) -> F64 {
  first = match side {
    :left => -order
    :right => 0
    :central => -order.ceil_div(2)
  }

  // A central stencil of an odd order has one more point, and averages two differences.
  count = if side == :central { 1 - 2 * first } else { order + 1 }
  var values = List.filled_by(count, i => noisy_exp(x + F64(first + i) * step))
  for _ in 0..order {
    values = List.filled_by(values.size - 1, i => (values[i + 1] - values[i]) / step)
  }

  (values[0] + values[values.size - 1]) / 2.0
}

// Takes the differences at these steps to a step of 0, by Lagrange's formula.
fn extrapolated(x: F64, side: Side, order: Int, steps: [F64]) -> F64 {
  power = if side == :central { 2 } else { 1 }
  var total = 0.0
  for step in steps {
    var term = difference(x, side, order, step)
    for other in steps.filter(other => other != step) { term /= 1.0 - (step / other).powi(power) }
    total += term
  }

  total
}

test "the step is the smallest that the value was extrapolated from" {
  side = each(Side.all)
  order = each(1..=3)
  for i in 0..20 {
    x = 0.3 * F64(i) - 3.0
    var search = Search.start(noisy_exp, x, Bounds {}) else panic("the function is finite")
    :found(found) = search.run(noisy_exp, side, order) else panic("the function is smooth")
    at = search.steps.find(found.step) else panic("{found.step} isn't one of the steps")
    expect any first in 0..=at {
      extrapolated(x, side, order, search.steps[first..at + 1])
        .is_near(found.value, 1e-4 * found.error)
    }
  }
}

type Finite = F64 where it.is_finite()

test "the steps fall from 0.4 of the point's size to 2^-44 of it" (x: Finite) {
  steps = steps_around(x, Bounds {})
  size = max(x.abs(), 1.0)
  expect steps[0].is_near(0.4 * size, 1e-15 * size)
  expect every i in 1..steps.size { 1.7 < steps[i - 1] / steps[i] < 1.8 }

  limit = max(if x == 0.0 { 0.4 * 7.9e-31 } else { x.abs().ldexp(-44) }, F64.smallest_normal())
  expect limit <= steps[steps.size - 1] <= 3.1 * limit
}

test "at 0, the steps end 30 digits below the room that the bounds leave" {
  room = each(1e-3, 1e-100)
  steps = steps_around(0.0, Bounds { low: -room, high: room / 10.0 })
  expect 1e-30 * room < steps[steps.size - 1] < 3e-30 * room
}
