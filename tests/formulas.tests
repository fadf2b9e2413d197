// Tries drawn formulas, whose derivatives come from the rules of calculus. No constant was tuned on
// these, so they show how the package does on functions that it hasn't met. Keep it that way: if
// one fails, move that case to accuracy.tests before you tune for it.

import derivatives { Bounds }
import random { Rng }
import ./helpers { Ends, between, covers, draw_bounds, estimate_within, power_of_ten }

// The functions that formulas are built from. Each is smooth for every u.
type Curve =
  | cosine      // cos(u)
  | arctangent  // atan(u)
  | bump        // 1 / (1 + u^2)
  | logarithm   // ln(1 + u^2)
  | hyperbola   // sqrt(1 + u^2)
  | cubic       // u^3 - u

// A value, followed by its first four derivatives.
type Jet = [F64; 5]

fn Curve.jet(self, u: F64) -> Jet {
  s = u * u
  b = 1.0 / (1.0 + s)
  match self {
    :cosine => [u.cos(), -u.sin(), -u.cos(), u.sin(), u.cos()]
    :arctangent => {
      bump = Curve.bump.jet(u)
      [u.atan(), bump[0], bump[1], bump[2], bump[3]]
    }
    :bump => [
      b,
      -2.0 * u * b.powi(2),
      (6.0 * s - 2.0) * b.powi(3),
      24.0 * u * (1.0 - s) * b.powi(4),
      24.0 * (1.0 + s * (5.0 * s - 10.0)) * b.powi(5),
    ]
    :logarithm => [
      s.log1p(),
      2.0 * u * b,
      2.0 * (1.0 - s) * b.powi(2),
      4.0 * u * (s - 3.0) * b.powi(3),
      -12.0 * (1.0 + s * (s - 6.0)) * b.powi(4),
    ]
    :hyperbola => {
      r = (1.0 + s).sqrt()
      [r, u / r, b / r, -3.0 * u * b.powi(2) / r, (12.0 * s - 3.0) * b.powi(3) / r]
    }
    :cubic => [u * (s - 1.0), 3.0 * s - 1.0, 6.0 * u, 6.0, 0.0]
  }
}

type Formula =
  | line(F64, F64)  // A slope and a level.
  | sum(Formula, Formula)
  | product(Formula, Formula)
  | curve(Curve, Formula)

fn Formula.jet(self, x: F64) -> Jet {
  match self {
    :line(slope, level) => [slope * x + level, slope, 0.0, 0.0, 0.0]
    :sum(first, second) => {
      (f, g) = (first.jet(x), second.jet(x))
      [f[0] + g[0], f[1] + g[1], f[2] + g[2], f[3] + g[3], f[4] + g[4]]
    }
    :product(first, second) => product_rule(first.jet(x), second.jet(x))
    :curve(curve, inner) => {
      u = inner.jet(x)
      chain_rule(curve.jet(u[0]), u)
    }
  }
}

fn product_rule(f: Jet, g: Jet) -> Jet {
  [
    f[0] * g[0],
    f[1] * g[0] + f[0] * g[1],
    f[2] * g[0] + 2.0 * f[1] * g[1] + f[0] * g[2],
    f[3] * g[0] + 3.0 * (f[2] * g[1] + f[1] * g[2]) + f[0] * g[3],
    f[4] * g[0] + 4.0 * (f[3] * g[1] + f[1] * g[3]) + 6.0 * f[2] * g[2] + f[0] * g[4],
  ]
}

fn chain_rule(f: Jet, u: Jet) -> Jet {
  [
    f[0],
    f[1] * u[1],
    f[2] * u[1].powi(2) + f[1] * u[2],
    f[3] * u[1].powi(3) + 3.0 * f[2] * u[1] * u[2] + f[1] * u[3],
    f[4] * u[1].powi(4)
      + 6.0 * f[3] * u[1].powi(2) * u[2]
      + f[2] * (3.0 * u[2].powi(2) + 4.0 * u[1] * u[3])
      + f[1] * u[4],
  ]
}

// Draws a formula whose features are about `scale` wide, and within a few of those widths of 0.
fn draw(edit rng: Rng, depth: Int, scale: F64) -> Formula {
  if depth == 0 {
    return :line(between(edit rng, -2.0, 2.0) / scale, between(edit rng, -2.0, 2.0))
  }

  inner = draw(edit rng, depth - 1, scale)
  match rng.below(4) {
    0 => :sum(inner, draw(edit rng, depth - 1, scale))
    1 => :product(inner, draw(edit rng, depth - 1, scale))
    else => :curve(Curve.all[rng.below(Curve.all.size)], inner)
  }
}

data Case { formula: Formula, scale: F64, x: F64 }

fn draw_case(edit rng: Rng) -> Case {
  scale = power_of_ten(edit rng, -4.0, 4.0)
  depth = 1 + rng.below(3)
  Case { formula: draw(edit rng, depth, scale), scale, x: scale * between(edit rng, -2.0, 2.0) }
}

fn Case.at(self, x: F64) -> F64 { @formula.jet(x)[0] }

fn Case.truth(self, order: Int) -> F64 { @formula.jet(@x)[order] }

test "a formula's derivative is within the error, and has the digits that README.md gives" {
  set_time_limit(120s)
  (order, typical_error) = each((1, 1e-11), (2, 1e-9), (3, 1e-7), (4, 1e-5))
  var rng = random.new(2028), errors = List<F64>()
  for _ in 0..500 {
    case = draw_case(edit rng)
    result = derivatives.estimate(x => case.at(x), case.x, order)
    :smooth(found) = result else panic("a false kink for {case}")
    expect found.value.is_near(case.truth(order), found.error)
    errors.push(found.error / case.truth(order).abs())
  }

  errors.sort_by(error => error)
  expect errors[250] <= typical_error
}

test "a formula's derivative is within the error wherever the bounds are" {
  set_time_limit(120s)
  order = each(1..=4)
  ends = each(Ends.all)
  var rng = random.new(2028)
  for _ in 0..250 {
    case = draw_case(edit rng)
    bounds = draw_bounds(edit rng, ends, case.x, case.scale)
    result = estimate_within(x => case.at(x), case.x, order, bounds) else continue
    expect covers(result, case.truth(order))
  }
}

test "a kink in any derivative of a formula is reported at its own order" {
  set_time_limit(120s)
  (kinked, factorial) = each((1, 1.0), (2, 2.0), (3, 6.0))
  var rng = random.new(2028)
  for _ in 0..100 {
    case = draw_case(edit rng)
    size =
      (1.0 + case.at(case.x).abs()) * power_of_ten(edit rng, -1.0, 1.0) / case.scale.powi(kinked)
    order = kinked + rng.below(2)
    result = derivatives.estimate(
      x => case.at(x) + size * max(x - case.x, 0.0).powi(kinked),
      case.x,
      order,
    )
    :kink(kink) = result else panic("missed a kink of {size} in {case}")
    expect kink.order == kinked
    expect kink.left.value.is_near(case.truth(kinked), kink.left.error)
    expect kink.right.value.is_near(case.truth(kinked) + factorial * size, kink.right.error)
  }
}

// These approach their lines as a power of the distance does, unlike the tails in tails.tests.
test "a slow tail is smooth and covered, with or without bounds" {
  set_time_limit(120s)
  curve = each(Curve.arctangent, Curve.bump, Curve.hyperbola)
  order = each(1..=4)
  ends = each<Ends?>(none, :low, :high, :both)
  var rng = random.new(2028)
  for _ in 0..50 {
    scale = power_of_ten(edit rng, -4.0, 4.0)
    formula = Formula.sum(:curve(curve, draw(edit rng, 0, scale)), draw(edit rng, 0, scale * 1e6))
    case = Case { formula, scale, x: scale * power_of_ten(edit rng, 1.0, 6.0) }
    bounds = if ends is some(chosen) {
      draw_bounds(edit rng, chosen, case.x, case.x)
    } else {
      Bounds {}
    }

    result = estimate_within(x => case.at(x), case.x, order, bounds) else continue
    expect covers(result, case.truth(order))
  }
}
