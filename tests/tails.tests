// Tries smooth curves in their tails, where they level off to a flat or a straight line.

import derivatives { Bounds, Unsettled, estimate }
import math { pi }
import random { Rng }
import ./helpers {
  Ends, between, covers, draw_bounds, estimate_within, hermite, is_kink, power_of_ten, signed_power,
}

// The ways to level off. Each goes to 0 as u grows.
type Shape =
  | decay     // exp(-u)
  | logistic  // 1 / (1 + exp(u))
  | softplus  // ln(1 + exp(-u))
  | bell      // exp(-u^2)
  | erfc      // erfc(u)
  | gompertz  // exp(-exp(u))

fn Shape.at(self, u: F64) -> F64 {
  match self {
    :decay => (-u).exp()
    :logistic => (-max(u, 0.0)).exp() / (1.0 + (-u.abs()).exp())
    :softplus => max(-u, 0.0) + (-u.abs()).exp().log1p()
    :bell => (-u * u).exp()
    :erfc => u.erfc()
    :gompertz => (-u.exp()).exp()
  }
}

// Needs u to be at least 3 for the logistic and softplus shapes, and an order of at least 1.
fn Shape.derivative(self, u: F64, order: Int) -> F64 {
  match self {
    :decay => (-1.0).powi(order) * (-u).exp()
    :logistic => logistic_derivative(u, order)
    :softplus => -logistic_derivative(u, order - 1)
    :bell => bell_derivative(u, order)
    :erfc => -2.0 / pi.sqrt() * bell_derivative(u, order - 1)
    :gompertz => {
      t = -u.exp()
      t * t.exp() * [1.0, 1.0 + t, 1.0 + t * (3.0 + t), 1.0 + t * (7.0 + t * (6.0 + t))][order - 1]
    }
  }
}

fn bell_derivative(u: F64, order: Int) -> F64 {
  (-1.0).powi(order) * hermite(u, order) * (-u * u).exp()
}

// Differentiates the series exp(-u) - exp(-2 u) + exp(-3 u) - …
fn logistic_derivative(u: F64, order: Int) -> F64 {
  var total = 0.0
  for k in reverse 1..30 {
    total -= (-1.0).powi(k) * F64(-k).powi(order) * (F64(-k) * u).exp()
  }

  total
}

// Returns the u at which the shape has fallen to about exp(-depth).
fn Shape.reach(self, depth: F64) -> F64 {
  match self {
    :decay | :logistic | :softplus => depth
    :bell | :erfc => depth.sqrt()
    :gompertz => depth.ln()
  }
}

// A shape on top of a straight line, and a point x in its tail. A negative width turns it around.
data Tail { shape: Shape, center: F64, width: F64, level: F64, slope: F64, x: F64 }

fn Tail.u(self, x: F64) -> F64 { (x - @center) / @width }

fn Tail.at(self, x: F64) -> F64 { @level + @slope * x + @shape.at(@u(x)) }

// Returns the rounding of the largest term of the value at the point.
fn Tail.rounding(self) -> F64 {
  line = max(@level.abs(), (@slope * @x).abs())
  F64.epsilon() * max(line, max(@shape.at(@u(@x)), F64.smallest_normal()))
}

fn Tail.truth(self, order: Int) -> F64 {
  curve = @shape.derivative(@u(@x), order) / @width.powi(order)
  if order == 1 { @slope + curve } else { curve }
}

// This is the limit that README.md gives.
fn Tail.is_lost_in_rounding(self) -> Bool { @shape.at(@u(@x)) < 100.0 * @rounding() }

// The depths run from where the curve is plain to see, to far below its rounding. The minus signs
// only decide which tails a seed draws.
fn draw(edit rng: Rng, shape: Shape) -> Tail {
  center = -signed_power(edit rng, -2.0, 3.0)
  width = -signed_power(edit rng, -3.0, 2.0)
  level = -signed_power(edit rng, -2.0, 2.0)
  slope = if rng.below(2) == 0 { 0.0 } else { -signed_power(edit rng, -2.0, 1.0) }
  x = center + width * shape.reach(between(edit rng, 3.0, 50.0))
  Tail { shape, center, width, level, slope, x }
}

fn expect_smooth(tail: Tail, order: Int) {
  result = estimate(x => tail.at(x), tail.x, order)
  expect result is :smooth(found) and found.error > 0.0
  expect covers(result, tail.truth(order)) or tail.is_lost_in_rounding()
}

test "a smooth tail gets a smooth estimate, with the truth within its error" {
  set_time_limit(120s)
  shape = each(Shape.all)
  order = each(1..=4)
  var rng = random.new(2027)
  for _ in 0..400 { expect_smooth(draw(edit rng, shape), order) }
}

test "a tail that levels off to zero is smooth and covered, all the way to underflow" {
  set_time_limit(120s)
  shape = each(Shape.all)
  order = each(1, 2)
  (shallowest, deepest) = each((3.0, 700.0), (700.0, 760.0))
  var rng = random.new(2027)
  for _ in 0..100 {
    var tail = Tail { ..draw(edit rng, shape), level: 0.0, slope: 0.0 }
    tail.x = tail.center + tail.width * shape.reach(between(edit rng, shallowest, deepest))
    expect_smooth(tail, order)
  }
}

// A bound may hide the side where the curve is plain to see, which matters most if it's faint.
type Depth = varied | faint | tiny | underflowing

fn draw_at_depth(edit rng: Rng, shape: Shape, depth: Depth) -> Tail {
  var tail = draw(edit rng, shape)
  if depth is :tiny | :underflowing { tail = Tail { ..tail, level: 0.0, slope: 0.0 } }
  fall = match depth {
    :varied => return tail
    :faint => {
      far = Tail { ..tail, x: tail.center + tail.width * shape.reach(30.0) }
      -(far.rounding() * power_of_ten(edit rng, 2.0, 3.0)).ln()
    }
    :tiny => between(edit rng, 3.0, 700.0)
    :underflowing => between(edit rng, 725.0, 745.0)
  }

  Tail { ..tail, x: tail.center + tail.width * shape.reach(fall) }
}

test "a tail is smooth and covered wherever the bounds are" {
  set_time_limit(120s)
  shape = each(Shape.all)
  depth = each(Depth.all)
  ends = each(Ends.all)
  var rng = random.new(2028)
  for _ in 0..100 {
    tail = draw_at_depth(edit rng, shape, depth)
    bounds = draw_bounds(edit rng, ends, tail.x, tail.width)
    order = 1 + rng.below(if tail.level == 0.0 { 2 } else { 4 })
    result = estimate_within(x => tail.at(x), tail.x, order, bounds) else continue
    expect result is :smooth(found) and found.error > 0.0
    expect covers(result, tail.truth(order)) or tail.is_lost_in_rounding()
  }
}

test "a faint tail at an edge isn't taken for noise on its line" {
  (tail, order) = each(
    (
      Tail {
        shape: :softplus,
        center: -5.963495670202421,
        width: 0.03183182922343295,
        level: -0.04645261502818469,
        slope: 0.0,
        x: -4.865929320444664,
      },
      3,
    ),
    (
      Tail {
        shape: :decay,
        center: -8.776506793355319,
        width: 0.04829154572781005,
        level: 0.19360016448489703,
        slope: -5.346559920723882,
        x: -7.478282516594973,
      },
      1,
    ),
    (
      Tail {
        shape: :gompertz,
        center: 5.600739396521721,
        width: 3.0093440290970674,
        level: -0.02272727612154649,
        slope: 0.033436045218146714,
        x: 15.974233310582967,
      },
      3,
    ),
  )

  expect covers(estimate(x => tail.at(x), tail.x, order, Bounds { low: tail.x }), tail.truth(order))
}

// A longer run found this. The tail is as wide as the first steps, and their rounding already hides
// a fourth derivative, so the error is a little too small. README.md says to rely on neither.
test "a faint tail with no digits left has an error that's larger than its value" {
  tail = Tail {
    shape: :decay,
    center: -2.2719459870947794,
    width: 0.08405735806125321,
    level: -0.27581658405679876,
    slope: 0.0,
    x: 0.46767479938672807,
  }

  result = estimate(x => tail.at(x), tail.x, 4, Bounds { low: tail.x })
  expect result is :smooth(found)
    and found.error > found.value.abs()
    and found.value.is_near(tail.truth(4), 2.0 * found.error)
}

test "a wide tail at an edge keeps its slope where the differences underflow" {
  result = estimate(x => (-x / 81.0).exp(), 59635.0, bounds: Bounds { low: 59635.0 })
  expect covers(result, -((-59635.0 / 81.0).exp()) / 81.0, 1e-321)
}

test "a slope isn't refused because all but its last steps underflow" {
  x = 1e12 * F64(each(1..=20))
  expect covers(estimate(t => 1e-310 * (t / 1e12).sin(), x), 1e-310 * (x / 1e12).cos() / 1e12)
}

test "taking a tail's level away from it leaves its derivatives" {
  set_time_limit(120s)
  shape = each(Shape.all)
  order = each(1, 2)
  var rng = random.new(2027)
  for _ in 0..200 {
    x = shape.reach(between(edit rng, 3.0, 50.0))
    tail = Tail { shape, center: 0.0, width: 1.0, level: 1.0, slope: 0.0, x }
    result = estimate(t => tail.at(t) - tail.level, x, order)
    expect result is :smooth(_)
    expect covers(result, tail.truth(order)) or tail.is_lost_in_rounding()
  }
}

// An error that was always huge would cover the truth too.
test "the error of a tail's slope is in proportion to its rounding" {
  shape = each(Shape.all)
  var rng = random.new(2027), errors = List<F64>()
  for _ in 0..100 {
    tail = draw(edit rng, shape)
    :smooth(found) = estimate(x => tail.at(x), tail.x) else panic("a false kink for {tail}")
    errors.push(found.error * tail.width.abs() / tail.rounding())
  }

  errors.sort_by(error => error)
  expect errors[50] <= 1e4
}

test "a kink in any tail is found, with both slopes" {
  set_time_limit(120s)
  shape = each(Shape.all)
  var rng = random.new(2027)
  for _ in 0..100 {
    tail = draw(edit rng, shape)
    bend = tail.rounding() / tail.width * power_of_ten(edit rng, 9.0, 12.0)
    result = estimate(x => tail.at(x) + bend * (x - tail.x).abs(), tail.x, 1 + rng.below(2))
    :kink(kink) = result else panic("missed a bend of {bend} in {tail}")
    expect kink.order == 1
    if tail.is_lost_in_rounding() { continue }
    expect kink.left.value.is_near(tail.truth(1) - bend, kink.left.error)
    expect kink.right.value.is_near(tail.truth(1) + bend, kink.right.error)
  }
}

test "a jump in any tail is refused, on the side that has it" {
  set_time_limit(120s)
  shape = each(Shape.all)
  var rng = random.new(2027)
  for _ in 0..100 {
    tail = draw(edit rng, shape)
    jump = tail.rounding() * -signed_power(edit rng, 6.0, 12.0)
    expect estimate(
      x => tail.at(x) + (if x > tail.x { jump } else { 0.0 }),
      tail.x,
    ) fails :unsettled(Unsettled { order: 1, side: :right })
  }
}

test "a curve that levels off isn't taken for a jump" {
  expect covers(estimate(x => (x - 100.0).tanh(), 113.0), 2.0436356112e-11, 1e-10)
}

test "a curve that levels off isn't taken for the line that it approaches" {
  expect covers(estimate(x => 1.0 + (-x * x).exp(), 5.55), -4.6555093152e-13, 1e-10)
  expect covers(estimate(x => x.erf(), 5.35, 2), -4.4796597507e-12, 1e-8)
}

test "a real kink in a tail is reported" {
  result = estimate(x => (x - 100.0).tanh() + 1e-9 * (x - 113.0).abs(), 113.0)
  expect is_kink(result, 1, -9.7956364389e-10, 1.0204363561e-9)
}

test "a real jump in a tail is refused" {
  expect estimate(
    x => (x - 100.0).tanh() + (if x > 113.0 { 1e-9 } else { 0.0 }),
    113.0,
  ) fails :unsettled(Unsettled { order: 1, side: :right })
}

test "a slope that underflows still has an error" {
  width = 93.01009022991803
  expect covers(estimate(x => (x / width).exp(), -68786.65379134906), 5e-324)
}

test "a tail that's left by a subtraction isn't taken for a staircase" {
  expect covers(estimate(x => 1.0 - 1.0 / (1.0 + (-x).exp()), 29.0), -((-29.0).exp()), 1e-12)
  expect covers(estimate(x => 1.0 - x.tanh(), 14.5), -4.0 * (-29.0).exp(), 1e-11)
}

test "a tail in single precision has no kink, though few steps can see it" {
  width = each(0.5, 0.75, 1.0)
  for i in 0..250 {
    x = width * (0.08 + 0.0002 * F64(i))
    result = estimate(t => F64(F32(60.0 + (-width / max(t, 0.0)).exp())), x, 2)
    expect result is :smooth(_)
  }
}

test "a tail that's barely wider than the smallest steps isn't refused" {
  center = each(100.0, 500.0)
  for i in 0..100 {
    x = center + 1e-2 / (700.0 + 0.4 * F64(i))
    expect estimate(t => (-1e-2 / max(t - center, 0.0)).exp(), x) is :smooth(_)
  }
}
