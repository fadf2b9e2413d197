import random

// Noise makes the rows differ, so that a value can be traced to its own step.
fn noisy_exp(x: F64) -> F64 {
  var rng = random.new(x.bits())
  x.exp() + 1e-9 * rng.float()
}

// The plain difference of this order. Each order takes the slopes between the last one's values.
fn difference(x: F64, side: Side, order: Int, step: F64) -> F64 {
  first = match side {
    :left => -order
    :right => 0
    :central => -order.ceil_div(2)
  }

  // A central stencil of an odd order has one more point, and averages two differences.
  count = if side == :central { 1 - 2 * first } else { order + 1 }
  var values = List.filled_by(count, i => noisy_exp(x + F64(first + i) * step))
  for _ in 0..order {
    values = List.filled_by(values.size - 1, i => (values[i + 1] - values[i]) / step)
  }

  (values[0] + values[values.size - 1]) / 2.0
}

// Takes the differences at these steps to a step of 0, by Lagrange's formula.
fn extrapolated(x: F64, side: Side, order: Int, steps: [F64]) -> F64 {
  power = if side == :central { 2 } else { 1 }
  var total = 0.0
  for step in steps {
    var term = difference(x, side, order, step)
    for other in steps.filter(other => other != step) { term /= 1.0 - (step / other).powi(power) }
    total += term
  }

  total
}

test "the step is the smallest that the value was extrapolated from" {
  side = each(Side.all)
  order = each(1..=3)
  for i in 0..20 {
    x = 0.3 * F64(i) - 3.0
    var search = Search.start(noisy_exp, x, Bounds {}) else panic("the function is finite")
    :found(found) = search.run(noisy_exp, side, order) else panic("the function is smooth")
    at = search.probe.steps.find(found.step) else panic("{found.step} isn't one of the steps")
    expect any first in 0..=at {
      extrapolated(x, side, order, search.probe.steps[first..at + 1])
        .is_near(found.value, 1e-4 * found.error)
    }
  }
}
