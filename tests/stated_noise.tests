// Draws smooth curves, spoils them with each kind of noise, and states that noise.

import derivatives { Bounds, Derivative, Unsettled, estimate }
import random { Rng }
import ./helpers { between, covers, falling_factorial, hermite, power_of_ten, sine_derivative }

// The shapes of curve. In each, k is a parameter.
type Shape =
  | line       // k x
  | wave       // sin(k x)
  | raised     // 1000 + sin(k x)
  | growth     // exp(k x)
  | power      // x^k
  | bell       // exp(-(k x)^2)
  | logarithm  // ln(x)

// The ways in which a value can be off.
type Flaw =
  | exact    // It isn't, so the noise is overstated.
  | stairs   // It's rounded.
  | jitter   // By any amount within the noise.
  | extreme  // By all of the noise, up or down.
  | ripple   // By a smooth wave.
  | stray    // By all of the noise, upward at x and downward everywhere else.

data Case {
  shape: Shape,
  k: F64,
  x: F64,
  flaw: Flaw = :exact,
  noise: F64 = 0.0,
  frequency: F64 = 1.0,  // The ripple's.
  bounds: Bounds = Bounds {},
}

// Returns a derivative of the curve. That of order 0 is its value.
fn Case.curve(self, t: F64, order: Int) -> F64 {
  u = @k * t
  match @shape {
    :line => [u, @k, 0.0][min(order, 2)]
    :wave => @k.powi(order) * sine_derivative(u, order)
    :raised => (if order == 0 { 1000.0 } else { 0.0 }) + @k.powi(order) * sine_derivative(u, order)
    :growth => @k.powi(order) * u.exp()
    :power => falling_factorial(@k, order) * t.pow(@k) / t.powi(order)
    :bell => (-@k).powi(order) * hermite(u, order) * (-u * u).exp()
    :logarithm => if order == 0 {
      t.ln()
    } else {
      falling_factorial(-1.0, order - 1) / t.powi(order)
    }
  }
}

fn Case.at(self, t: F64) -> F64 {
  value = @curve(t, 0)
  var rng = random.new(t.bits())
  match @flaw {
    :exact => value
    :stairs => 2.0 * @noise * (value / (2.0 * @noise)).round()
    :jitter => value + @noise * between(edit rng, -1.0, 1.0)
    :extreme => value + @noise * [-1.0, 1.0][rng.below(2)]
    :ripple => value + @noise * (@frequency * t + 1.0).sin()
    :stray => value + (if t == @x { @noise } else { -@noise })
  }
}

fn Case.result(self, order: Int) -> Derivative { estimate(t => @at(t), @x, order, @bounds, @noise) }

fn Case.is_covered(self, order: Int) -> Bool { covers(@result(order), @curve(@x, order)) }

// Draws a curve that's no narrower than the first steps, with no bounds, and a noise from 10^least
// to 10^most times its size.
fn draw(edit rng: Rng, shape: Shape, flaw: Flaw, least: F64, most: F64) -> Case {
  x = between(edit rng, -3.0, 3.0)
  k = between(edit rng, 0.3, 3.0)
  case = match shape {
    :line | :wave | :raised | :growth => Case { shape, k, x }
    :power => Case { shape, k: -k, x: power_of_ten(edit rng, 0.0, 6.0) }
    :bell => Case { shape, k: k / 3.0, x }
    :logarithm => Case { shape, k, x: power_of_ten(edit rng, 0.0, 6.0) }
  }

  size = if shape is :growth | :power { case.curve(case.x, 0) } else { 1.0 }
  noise = size * power_of_ten(edit rng, least, most)
  Case { ..case, flaw, noise, frequency: power_of_ten(edit rng, 0.0, 9.0) }
}

// Puts the point at an edge, near one, or between close bounds, or leaves it free.
fn with_bounds(edit rng: Rng, case: Case) -> Case {
  scale = max(case.x.abs(), 1.0)
  low = case.x - scale * power_of_ten(edit rng, -9.0, 0.0)
  high = case.x + scale * power_of_ten(edit rng, -9.0, 0.0)
  bounds = match rng.below(6) {
    0 => Bounds { low: case.x }
    1 => Bounds { high: case.x }
    2 => Bounds { low }
    3 => Bounds { low, high }
    else => Bounds {}
  }

  Case { ..case, bounds }
}

test "the curve's derivative is within the error, however large the noise is" {
  set_time_limit(120s)
  shape = each(Shape.all)
  flaw = each(Flaw.all)
  var rng = random.new(2030)
  for i in 0..240 {
    drawn = draw(edit rng, shape, flaw, -12.0, 4.0)
    case = with_bounds(edit rng, drawn)
    expect case.is_covered(1 + i % 4)
  }
}

// Curves whose detail is much narrower than the first step.
type Narrow = fast_wave | spike | tail | bell_tail | pole | logarithm

// Draws one whose detail is from 30 to 1e10 times the noise, which is mostly near the low end.
fn draw_narrow(edit rng: Rng, narrow: Narrow, flaw: Flaw) -> Case {
  k = power_of_ten(edit rng, 1.0, 4.0)
  case = match narrow {
    :fast_wave => Case { shape: :wave, k, x: between(edit rng, -3.0, 3.0) }
    :spike => Case { shape: :bell, k, x: between(edit rng, -1.0, 1.0) / k }
    :tail => Case { shape: :growth, k: -1.0, x: between(edit rng, 3.0, 40.0) }
    :bell_tail => Case { shape: :bell, k: 1.0, x: between(edit rng, 1.0, 6.0) }
    :pole => Case { shape: :power, k: -between(edit rng, 0.5, 3.0), x: 1.0 / k }
    :logarithm => Case { shape: :logarithm, k, x: 1.0 / k }
  }

  size = if narrow is :fast_wave | :logarithm { 1.0 } else { case.curve(case.x, 0) }
  noise = size / 30.0 * 10.0.pow(-8.5 * rng.float().powi(3))
  Case { ..case, flaw, noise, frequency: power_of_ten(edit rng, 0.0, 9.0) }
}

test "a narrow curve's or a tail's derivative is within the error, if it stands above the noise" {
  set_time_limit(120s)
  narrow = each(Narrow.all)
  flaw = each(Flaw.all)
  var rng = random.new(2030)
  for i in 0..160 {
    drawn = draw_narrow(edit rng, narrow, flaw)
    case = with_bounds(edit rng, drawn)
    expect case.is_covered(1 + i % 4)
  }
}

test "a narrow bump on a wider curve has its derivative, if it's a thousand times the noise" {
  set_time_limit(120s)
  flaw = each(Flaw.all)
  var rng = random.new(2030)
  for i in 0..100 {
    case = draw(edit rng, :wave, flaw, -12.0, -4.0)
    bump = draw_narrow(edit rng, :spike, :exact)
    height = 1000.0 * case.noise
    order = 1 + i % 2
    result = estimate(
      t => case.at(t) + height * bump.at(bump.x + (t - case.x)),
      case.x,
      order,
      noise: case.noise,
    )
    expect covers(result, case.curve(case.x, order) + height * bump.curve(bump.x, order))
  }
}

// An error that was always huge would cover the truth too.
test "the error is as small as the noise allows" {
  (digits, order, typical_error) =
    each((-9.0, 1, 5e-7), (-9.0, 2, 5e-5), (-6.0, 1, 2e-4), (-6.0, 2, 1e-2), (-3.0, 1, 5e-2))
  flaw = each(Flaw.stairs, Flaw.jitter, Flaw.ripple)
  var rng = random.new(2030), errors = List<F64>()
  for _ in 0..50 {
    case = Case { ..draw(edit rng, :wave, flaw, digits, digits), k: 1.0 }
    :smooth(found) = case.result(order) else panic("a false kink for {case}")
    errors.push(found.error)
  }

  errors.sort_by(error => error)
  expect errors[25] <= typical_error
}

test "where less noise is stated than can be measured, the measure counts" {
  set_time_limit(120s)
  flaw = each(Flaw.stairs, Flaw.jitter)
  share = each(0.5, 0.1, 1e-3, 1e-100)
  var rng = random.new(2030)
  for _ in 0..100 {
    case = draw(edit rng, :growth, flaw, -12.0, -7.0)
    slope = case.curve(case.x, 1)
    expect covers(estimate(t => case.at(t), case.x, noise: share * case.noise), slope, 1e-2 * slope)
  }
}

test "a function in single precision has its slope, even if the bounds hold one tread of x" {
  var rng = random.new(2030)
  for _ in 0..200 {
    x = power_of_ten(edit rng, 0.0, 5.0)
    room = x * power_of_ten(edit rng, -9.0, -5.0)
    bounds = Bounds { low: x - room, high: x + room }
    result = estimate(t => F64(F32(F64(F32(t)).sin())), x, 1, bounds, 2e-7 * x)
    expect covers(result, x.cos())
  }
}

// These sizes are the ones that README.md gives.
test "a jump of a thousand times the noise is reported, on its own side" {
  set_time_limit(120s)
  flaw = each(Flaw.all)
  (side, sign) = each((derivatives.Side.left, -1.0), (derivatives.Side.right, 1.0))
  var rng = random.new(2030)
  for _ in 0..50 {
    case = draw(edit rng, :wave, flaw, -10.0, -2.0)
    expect estimate(
      t => case.at(t) + (if sign * (t - case.x) > 0.0 { 1000.0 * case.noise } else { 0.0 }),
      case.x,
      noise: case.noise,
    ) fails :unsettled(stuck) and stuck == Unsettled { order: 1, side }
  }
}

test "a kink that stands clear of the noise is reported, with both derivatives" {
  set_time_limit(120s)
  flaw = each(Flaw.all)
  (shape, order, clearance) = each((Shape.line, 1, 1e3), (Shape.wave, 1, 1e6), (Shape.wave, 2, 1e9))
  var rng = random.new(2030)
  for _ in 0..50 {
    case = draw(edit rng, shape, flaw, -10.0, -2.0)
    size = clearance * case.noise / max(case.x.abs(), 1.0).powi(order)
    result = estimate(
      t => case.at(t) + size * max(t - case.x, 0.0).powi(order) / F64(order),
      case.x,
      order + rng.below(2),
      noise: case.noise,
    )

    :kink(kink) = result else panic("missed a kink of {size} in {case}")
    expect kink.order == order
    expect kink.left.value.is_near(case.curve(case.x, order), kink.left.error)
    expect kink.right.value.is_near(case.curve(case.x, order) + size, kink.right.error)
  }
}

test "a vertical tangent that stands clear of the noise is a failure" {
  flaw = each(Flaw.all)
  var rng = random.new(2030)
  for _ in 0..50 {
    case = draw(edit rng, :wave, flaw, -10.0, -6.0)
    power = between(edit rng, 0.2, 0.7)
    expect estimate(
      t => case.at(t) + (t - case.x).abs().pow(power),
      case.x,
      noise: case.noise,
    ) fails :unsettled(_)
  }
}

// Returns the result, or the problem, and every point that the function was called at.
fn Case.record(self, order: Int, noise: F64?) -> (Text, List<F64>) {
  var calls = List<F64>()
  result = {
    if noise is some(stated) {
      estimate(t => @noted(t, edit calls), @x, order, @bounds, stated)
    } else {
      estimate(t => @noted(t, edit calls), @x, order, @bounds)
    }
  } catch problem {
    return ("{problem}", calls)
  }

  ("{result}", calls)
}

fn Case.noted(self, t: F64, edit calls: List<F64>) -> F64 {
  calls.push(t)
  @at(t)
}

test "a noise of 0 changes no answer and no call" {
  flaw = each(Flaw.all)
  zero = each(0.0, -0.0)
  var rng = random.new(2030)
  for i in 0..20 {
    drawn = draw(edit rng, :wave, flaw, -12.0, 0.0)
    case = with_bounds(edit rng, drawn)
    expect case.record(1 + i % 4, zero) == case.record(1 + i % 4, none)
  }
}

test "a noise that's far below the function's own rounding changes no answer and no call" {
  flaw = each(Flaw.exact, Flaw.jitter)
  var rng = random.new(2030)
  for i in 0..50 {
    case = draw(edit rng, :growth, flaw, -12.0, -7.0)
    expect case.record(1 + i % 4, 1e-30) == case.record(1 + i % 4, none)
  }
}
