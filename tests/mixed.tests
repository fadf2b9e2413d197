// Compares mixed entries with derivatives that come from the rules of calculus, on drawn surfaces.

import derivatives { Bounds, Side }
import random { Rng }
import derivatives/partials { Mixed, hessian }
import ./helpers { between, ordinary, power_of_ten }

// The last three level off to 0.
type Curve = sine | arctangent | hyperbola | cubic | decay | bell | logistic

// Returns the value, and its first two derivatives.
fn Curve.jet(self, u: F64) -> (F64, F64, F64) {
  b = 1.0 / (1.0 + u * u)
  match self {
    :sine => (u.sin(), u.cos(), -u.sin())
    :arctangent => (u.atan(), b, -2.0 * u * b * b)
    :hyperbola => (1.0 / b.sqrt(), u * b.sqrt(), b * b.sqrt())
    :cubic => (u * (u * u - 1.0), 3.0 * u * u - 1.0, 6.0 * u)
    :decay => ((-u).exp(), -((-u).exp()), (-u).exp())
    :bell => {
      e = (-u * u).exp()
      (e, -2.0 * u * e, (4.0 * u * u - 2.0) * e)
    }
    :logistic => {
      p = 1.0 / (1.0 + u.exp())
      (p, -p * (1.0 - p), p * (1.0 - p) * (1.0 - 2.0 * p))
    }
  }
}

// A function of u and v, which are the two variables in units of their scales.
type Formula =
  | flat(F64, F64, F64)  // A slope in each, and a level.
  | sum(Formula, Formula)
  | product(Formula, Formula)
  | curve(Curve, Formula)

// Returns the value, the two slopes and the mixed derivative.
fn Formula.jet(self, u: F64, v: F64) -> [F64; 4] {
  match self {
    :flat(a, b, level) => [a * u + b * v + level, a, b, 0.0]
    :sum(first, second) => {
      (f, g) = (first.jet(u, v), second.jet(u, v))
      [f[0] + g[0], f[1] + g[1], f[2] + g[2], f[3] + g[3]]
    }
    :product(first, second) => {
      (f, g) = (first.jet(u, v), second.jet(u, v))
      cross = f[3] * g[0] + f[1] * g[2] + f[2] * g[1] + f[0] * g[3]
      [f[0] * g[0], f[1] * g[0] + f[0] * g[1], f[2] * g[0] + f[0] * g[2], cross]
    }
    :curve(curve, inner) => {
      f = inner.jet(u, v)
      (value, slope, bend) = curve.jet(f[0])
      [value, slope * f[1], slope * f[2], bend * f[1] * f[2] + slope * f[3]]
    }
  }
}

fn draw_formula(edit rng: Rng, depth: Int) -> Formula {
  if depth == 0 {
    return :flat(ordinary(edit rng), ordinary(edit rng), ordinary(edit rng))
  }

  inner = draw_formula(edit rng, depth - 1)
  match rng.below(4) {
    0 => :sum(inner, draw_formula(edit rng, depth - 1))
    1 => :product(inner, draw_formula(edit rng, depth - 1))
    else => :curve(Curve.all[rng.below(4)], inner)
  }
}

// The ways in which a value can be off. The noise is stated for the last five.
type Flaw = exact | cancelled | single | measured | overstated | stairs | jitter | ripple | worst

data Case {
  formula: Formula,
  scales: [F64; 2],
  point: [F64; 2],
  flaw: Flaw = :exact,
  noise: F64 = 0.0,
  bounds: List<Bounds> = [Bounds {}, Bounds {}],
}

fn Case.jet(self, p: [F64]) -> [F64; 4] { @formula.jet(p[0] / @scales[0], p[1] / @scales[1]) }

fn Case.at(self, p: [F64]) -> F64 {
  value = @jet(p)[0]
  var rng = random.new(p[0].bits() ^ random.new(p[1].bits()).float().bits())
  match @flaw {
    :exact | :overstated => value
    :cancelled => (@noise / F64.epsilon() + value) - @noise / F64.epsilon()
    :single => F64(F32(value))
    :stairs => 2.0 * @noise * (value / (2.0 * @noise)).round()
    :measured | :jitter => value + @noise * between(edit rng, -1.0, 1.0)
    :ripple => value + @noise * (1e4 * (p[0] / @scales[0] + 0.7 * p[1] / @scales[1])).sin()

    // This moves a quadrant's difference as far as it can go.
    :worst => value + (if (p[0] == @point[0]) == (p[1] == @point[1]) { @noise } else { -@noise })
  }
}

fn Case.stated(self) -> F64 {
  if Int(@flaw) >= Int(Flaw.overstated) { @noise } else { 0.0 }
}

fn Case.area(self) -> F64 { @scales[0] * @scales[1] }

fn Case.truth(self) -> F64 { @jet(@point)[3] / @area() }

// Returns the mixed entry, once `extra` has been added to the function.
fn Case.entry_with(self, extra: fn(F64, F64) -> F64) -> Mixed {
  rows = hessian(
    p => @at(p) + extra((p[0] - @point[0]) / @scales[0], (p[1] - @point[1]) / @scales[1]),
    @point,
    @bounds,
    @stated(),
  )

  :mixed(entry) = rows[0][1] else panic("this is off the diagonal")
  entry
}

// Returns the entry's error, once it has checked that the truth is within it.
fn Case.checked_error(self) -> F64 {
  entry = @entry_with((_, _) => 0.0)
  :smooth(found) = entry else panic("{entry} for {self}")
  expect found.value.is_near(@truth(), found.error)
  found.error
}

fn draw(edit rng: Rng, depth: Int) -> Case {
  scales = [power_of_ten(edit rng, -8.0, 8.0), power_of_ten(edit rng, -8.0, 8.0)]
  formula = Formula.curve(Curve.all[rng.below(4)], draw_formula(edit rng, depth))
  Case { formula, scales, point: [scales[0] * ordinary(edit rng), scales[1] * ordinary(edit rng)] }
}

// Puts each variable on an edge, near one, or between close bounds, or leaves it free.
fn with_bounds(edit rng: Rng, case: Case) -> Case {
  bounds = List.filled_by(2, i => {
    x = case.point[i]
    low = x - case.scales[i] * power_of_ten(edit rng, -9.0, 1.0)
    high = x + case.scales[i] * power_of_ten(edit rng, -3.0, 1.0)
    [
      Bounds { low: x },
      Bounds { high: x },
      Bounds { low },
      Bounds { low, high },
      Bounds {},
    ][rng.below(5)]
  })

  Case { ..case, bounds }
}

test "a mixed entry has eight digits, however far apart the scales are" {
  set_time_limit(120s)
  var rng = random.new(2031), errors = List<F64>()
  for i in 0..1000 {
    case = draw(edit rng, i % 3)
    errors.push(case.checked_error() / case.truth().abs())
  }

  errors.sort_by(error => error)
  expect errors[500] <= 1e-9 and errors[950] <= 1e-8
}

test "a mixed entry has about seven digits in a corner" {
  set_time_limit(120s)
  var rng = random.new(2031), errors = List<F64>()
  for i in 0..400 {
    var case = draw(edit rng, i % 3)
    case.bounds = case.point.map(x => [Bounds { low: x }, Bounds { high: x }][rng.below(2)])
    errors.push(case.checked_error() / case.truth().abs())
  }

  errors.sort_by(error => error)
  expect errors[200] <= 3e-8 and errors[360] <= 1e-6
}

test "the truth is within the error, with any bounds and any kind of noise" {
  set_time_limit(120s)
  flaw = each(Flaw.all)
  var rng = random.new(2031)
  for i in 0..400 {
    drawn = draw(edit rng, i % 2)
    most = if flaw is :cancelled | :measured { -8.0 } else { -2.5 }
    noisy = Case { ..drawn, flaw, noise: power_of_ten(edit rng, -14.0, most) }
    _ = with_bounds(edit rng, noisy).checked_error()
  }
}

// An error that was always huge would cover the truth too.
test "the error is as small as the noise allows" {
  flaw = each(Flaw.measured, Flaw.stairs, Flaw.jitter)
  (noise, typical_error) = each((1e-12, 1e-6), (1e-8, 1e-3))
  var rng = random.new(2031), errors = List<F64>()
  for _ in 0..50 {
    case = Case { ..draw(edit rng, 0), flaw, noise }
    errors.push(case.checked_error() * case.area())
  }

  errors.sort_by(error => error)
  expect errors[25] <= typical_error
}

test "a noise that hides the derivative gives a large error, and no kink" {
  flaw = each(Flaw.stairs, Flaw.jitter, Flaw.worst)
  var rng = random.new(2031)
  for _ in 0..100 {
    case = draw(edit rng, 0)
    noise = power_of_ten(edit rng, -1.0, 4.0)
    _ = Case { ..case, scales: [2.0, 3.0], point: [0.7, -1.1], flaw, noise }.checked_error()
  }
}

test "a tail is smooth, with the truth within its error" {
  set_time_limit(120s)
  curve = each(Curve.decay, Curve.bell, Curve.logistic)
  (level, deepest) = each((0.0, 600.0), (1.0, 26.0))
  var rng = random.new(2031)
  for i in 0..200 {
    var case = draw(edit rng, 0)
    depth = between(edit rng, 3.0, deepest)
    (a, b) = (ordinary(edit rng) * power_of_ten(edit rng, 0.0, 2.0), ordinary(edit rng))
    offset = (if curve is :bell { depth.sqrt() } else { depth })
      - a * case.point[0] / case.scales[0]
      - b * case.point[1] / case.scales[1]
    case.formula = :sum(:flat(0.0, 0.0, level), :curve(curve, :flat(a, b, offset)))
    _ = (if i % 2 == 0 { case } else { with_bounds(edit rng, case) }).checked_error()
  }
}

fn each_side() -> (Side, F64) { each((Side.left, -1.0), (Side.right, 1.0)) }

test "a quadrant that bends on its own makes a kink, with both derivatives" {
  set_time_limit(120s)
  ((first, a), (second, b)) = (each_side(), each_side())
  (flaw, least) = each((Flaw.exact, -4.0), (Flaw.stairs, -1.0))
  var rng = random.new(2031)
  for _ in 0..40 {
    case = Case { ..draw(edit rng, 0), flaw, noise: 1e-10 }
    bend = power_of_ten(edit rng, least, 2.0)
    entry = case.entry_with((u, v) => if a * u > 0.0 and b * v > 0.0 { bend * u * v } else { 0.0 })
    :kink(kink) = entry else panic("{entry} for a bend of {bend} in {case}")
    expect [kink.one, kink.other].count(found => found.sides == (first, second)) == 1
    for found in [kink.one, kink.other] {
      extra = if found.sides == (first, second) { bend / case.area() } else { 0.0 }
      expect found.value.is_near(case.truth() + extra, found.error)
    }
  }
}

// Adds a power of the distance from the axes, in one quadrant, and expects that to be unsettled.
fn expect_unsettled(case: Case, size: F64, power: F64, first: (Side, F64), second: (Side, F64)) {
  entry = case.entry_with((u, v) => {
    depth = min(first.1 * u, second.1 * v)
    if depth > 0.0 { size * depth.pow(power) } else { 0.0 }
  })

  expect entry == :unsettled(first.0, second.0)
}

test "a quadrant with a jump, a ridge or a cusp is unsettled" {
  set_time_limit(120s)
  (first, second) = (each_side(), each_side())
  (flaw, power) = each(
    (Flaw.exact, 0.0),
    (Flaw.exact, 1.0),
    (Flaw.exact, 1.5),
    (Flaw.stairs, 0.0),
    (Flaw.stairs, 1.0),
  )
  var rng = random.new(2031)
  for _ in 0..15 {
    case = Case { ..draw(edit rng, 0), flaw, noise: 1e-10 }
    expect_unsettled(case, power_of_ten(edit rng, -1.0, 2.0), power, first, second)
  }
}

// As in one variable, a stated noise can hide a cusp that's smaller than the surface's own bend, or
// much narrower than the first step. README.md gives that limit.
test "a quadrant with a cusp that stands clear of a stated noise is unsettled" {
  (first, second) = (each_side(), each_side())
  var rng = random.new(2031)
  for _ in 0..15 {
    drawn = draw(edit rng, 0)
    case = Case { ..drawn, scales: [2.0, 3.0], point: [0.7, -1.1], flaw: :stairs, noise: 1e-10 }
    expect_unsettled(case, power_of_ten(edit rng, 1.0, 2.0), 1.5, first, second)
  }
}
