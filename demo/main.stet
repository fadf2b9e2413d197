// A program that uses the package.

import derivatives { Bounds, Derivative, Estimate }
import derivatives/partials
import derivatives/weights

fn describe(estimate: Estimate) -> Text {
  "{estimate.value.to_fixed(9)} ± {round_up(estimate.error)}"
}

// Returns the next power of ten, which is all that an error needs.
fn round_up(error: F64) -> Text { "1e{error.log10().ceil()}" }

fn report(title: Str, derivative: Derivative) {
  match derivative {
    :smooth(found) =>
      Console.print("{title}: {describe(found)} ({found.side.name}, step {found.step.to_fixed(4)})")
    :kink(kink) =>
      Console.print("{title}: a kink, {describe(kink.left)} then {describe(kink.right)}")
  }
}

// A tax of 20%, and of 40% above 50,000.
fn tax(income: F64) -> F64 { 0.2 * income + 0.2 * max(income - 50_000.0, 0.0) }

fn main() {
  report("slope of gamma at 1", derivatives.estimate(x => x.gamma(), 1.0))
  report("third derivative of tan at 0", derivatives.estimate(x => x.tan(), 0.0, order: 3))
  report("slope of exp at its edge", derivatives.estimate(x => x.exp(), 0.0, bounds: Bounds {
    low: 0.0,
  }))

  report("marginal tax at 50,000", derivatives.estimate(tax, 50_000.0))

  _ = derivatives.estimate(x => x.sqrt(), 0.0, bounds: Bounds { low: 0.0 }) catch problem {
    Console.print("slope of sqrt at 0: {problem}")
  }

  rows = partials.hessian(p => p[0] * p[1].exp(), [2.0, 0.0], [Bounds {}, Bounds { low: 0.0 }])
  if rows[0][1] is :mixed(:smooth(found)) {
    Console.print(
      "x exp(y) in x and y: {found.value.to_fixed(6)} ± {round_up(found.error)} {found.sides}"
    )
  }

  Console.print("five-point weights: {weights.exact([-2, -1, 0, 1, 2], 1)}")
}
