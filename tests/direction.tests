// Compares derivatives along a direction with those that are known in closed form. Most of these
// problems are about rounding, since the points on a line are seldom floats.

import derivatives { Bounds, Unsettled }
import random { Rng }
import derivatives/partials { Partial, directional }
import ./helpers {
  Ends, between, covers, draw_bounds, ordinary, power_of_ten, room_around, sine_derivative,
}

// Where the function stands at the point.
type Level = raised | root | minimum

// How the coordinates compare with their variables' widths.
type Layout =
  | ordinary
  | scaled  // Each is about its width, which is from 1e-8 to 1e8.
  | far     // Some are up to 1e10 widths from 0, so they round coarsely.
  | zeros   // Some are 0.
  | center  // All are 0.
  | tiny    // They're as small as 1e-100 of their widths.

// How the components compare with their variables' widths.
type Heading =
  | even
  | uneven   // Some are as small as 1e-18 of the others, and hardly move their variables.
  | contour  // The slopes cancel, as they do where a line search ends.

data Variable { x: F64, width: F64, speed: F64, bounds: Bounds = Bounds {} }

// A sine of a weighted sum of the variables' distances from the point.
data Wave { phase: F64, weights: List<F64> }

data Case { level: Level, variables: List<Variable>, waves: List<Wave> }

fn Wave.sum_of(self, distances: [F64]) -> F64 {
  var total = 0.0
  for i, distance in distances { total += @weights[i] * distance }
  total
}

// None of these forms cancels digits, so the function has next to no noise of its own.
fn Case.at(self, p: [F64]) -> F64 {
  distances = List.filled_by(p.size, i => (p[i] - @variables[i].x) / @variables[i].width)
  var total = 0.0
  for wave in @waves {
    z = wave.sum_of(distances)
    total += match @level {
      :raised => 2.0 + (wave.phase + z).sin()
      :root => 2.0 * (wave.phase + z / 2.0).cos() * (z / 2.0).sin()
      :minimum => 2.0 * (z / 2.0).sin().powi(2)
    }
  }

  total
}

fn Case.truth(self, order: Int) -> F64 {
  speeds = @variables.map(variable => variable.speed / variable.width)
  var total = 0.0
  for wave in @waves {
    factor = if @level == :minimum {
      [-1.0, 0.0, 1.0, 0.0][order % 4]
    } else {
      sine_derivative(wave.phase, order)
    }

    total += factor * wave.sum_of(speeds).powi(order)
  }

  total
}

fn draw_variable(edit rng: Rng, layout: Layout, is_slow: Bool) -> Variable {
  width = if layout == :scaled { power_of_ten(edit rng, -8.0, 8.0) } else { 1.0 }
  size = match layout {
    :ordinary | :scaled => width
    :far => if rng.chance(0.5) { power_of_ten(edit rng, 0.0, 10.0) } else { 1.0 }
    :zeros => F64(rng.below(2))
    :center => 0.0
    :tiny => power_of_ten(edit rng, -100.0, 0.0)
  }

  pace = if is_slow { power_of_ten(edit rng, -18.0, 0.0) } else { 1.0 }
  Variable { x: size * ordinary(edit rng), width, speed: pace * width * ordinary(edit rng) }
}

fn draw(edit rng: Rng, level: Level, layout: Layout, heading: Heading, count: Int) -> Case {
  variables =
    List.filled_by(count, i => draw_variable(edit rng, layout, heading == :uneven and i > 0))
  waves = List.filled_by(2, _ => Wave {
    phase: between(edit rng, -1.0, 1.0),
    weights: List.filled_by(count, _ => ordinary(edit rng) / F64(count).sqrt()),
  })

  var case = Case { level, variables, waves }
  if heading == :contour and level != :minimum {
    case.variables[0].speed = 0.0
    others = case.truth(1)
    case.variables[0].speed = variables[0].width
    pull = case.truth(1) - others
    case.variables[0].speed *= -others / pull
  }

  case
}

// Returns the answer and the count of calls, once it has checked that no point was asked for twice
// and that each was within the bounds.
fn traced(
  f: fn([F64]) -> F64,
  variables: [Variable],
  order: Int = 1,
  noise: F64 = 0.0,
) -> (Partial, Int) {
  var seen = Set<List<u64>>(), calls = 0
  answer = directional(
    p => {
      expect every i in 0..p.size { variables[i].bounds.allows(p[i]) }
      seen.add(p.map(x => x.bits()))
      calls += 1
      f(p)
    },
    variables.map(variable => variable.x),
    variables.map(variable => variable.speed),
    order,
    variables.map(variable => variable.bounds),
    noise,
  )

  expect seen.size == calls
  (answer, calls)
}

// An error that was always huge would cover the truth too, so the typical one has a limit.
table typical_error(layout: Layout, order: Int) -> F64 {
  :far | 1 => 1e-5
  :far | _ => 1e-2
  _    | 1 => 1e-11
  _    | 2 => 1e-9
  _    | _ => 1e-7
}

test "the truth is within a small error, and a slope takes fewer than 200 calls" {
  set_time_limit(120s)
  (level, layout, heading) = (each(Level.all), each(Layout.all), each(Heading.even, Heading.uneven))
  order = each(1..=3)
  var rng = random.new(2032), errors = List<F64>()
  for i in 0..100 {
    case = draw(edit rng, level, layout, heading, if i == 0 { 200 } else { 1 + rng.below(5) })
    (answer, calls) = traced(p => case.at(p), case.variables, order)
    expect order > 1 or calls < 200
    :smooth(found) = answer else panic("{answer} for {case}")
    expect found.value.is_near(case.truth(order), found.error)
    errors.push(found.error)
  }

  errors.sort_by(error => error)
  expect errors[50] <= typical_error(layout, order)
}

test "a variable that rounds coarsely isn't left out" {
  far = each(1.0, 1e3, 1e6, 1e9)
  point = [each(0.0, 1e-9, 0.3), far]
  expect covers(directional(p => (p[0] - point[0]) + (p[1] - far), point, [0.7, 0.9]), 1.6, 1e-4)
  bowl = directional(p => (p[0] - point[0]).powi(2) + (p[1] - far).powi(2), point, [0.7, 0.9], 2)
  expect covers(bowl, 2.6, 1e-2)
}

test "a variable that's too slow to move isn't left out" {
  expect covers(
    directional(p => p[0] + 1e8 * (p[1] - 1.0), [1.0, 1.0], [1.0, 1e-16]),
    1.0 + 1e-8,
    1e-4,
  )
}

test "a jump or a cusp is found, however finely another variable rounds" {
  point = [each(0.0, 1e-40, 1e-3, 1.0), 1.0]
  expect directional(p => p[0] + p[1].floor(), point, [1.0, each(2.0, 1e-3, 1e-9, 1e-20)])
    == :unsettled(Unsettled { order: 1, side: :left })

  // A cusp has to stand clear of its variable's rounding, so that variable can't be as slow.
  direction = [1.0, each(2.0, 1e-3, 1e-6)]
  expect directional(p => p[0] + (p[1] - 1.0).abs().sqrt(), point, direction) is :unsettled(_)
}

test "a jump between two variables is found, though rounding can put them in either order" {
  x = each(0.0, 1e-40, 1e-3, 1.0)
  (fast, slow) = each((2.0, 1.0), (2.0, 1e-10), (1e-3, 1e-10), (0.31, 0.3), (2.0, -1.0))
  jump = Partial.unsettled(Unsettled { order: 1, side: :right })
  expect directional(
    p => p[0] + (if p[1] > p[2] { 1.0 } else { 0.0 }),
    [x, 1.0, 1.0],
    [1.0, fast, slow],
  ) == jump
  expect directional(p => if p[0] - x > p[1] - 1.0 { 1.0 } else { 0.0 }, [x, 1.0], [fast, slow])
    == jump
}

test "a narrow function keeps its digits beside a wide variable" {
  width = each(1e-3, 1e-6, 1e-9, 1e-12, 1e-18, 1e-24)
  expect covers(
    directional(p => p[0].ln() + p[1], [width, 1.0], [1.0, 1.0]),
    1.0 / width + 1.0,
    1e-9 / width,
  )
  expect covers(
    directional(p => (p[0] / width).atan() * p[1], [0.0, 2.0], [1.0, 1.0]),
    2.0 / width,
    1e-9 / width,
  )
}

test "where the slopes cancel, the error allows for each of them" {
  set_time_limit(120s)
  level = each(Level.raised, Level.root)
  layout = each(Layout.ordinary, Layout.scaled, Layout.far, Layout.zeros)
  order = each(1, 2)
  var rng = random.new(2032)
  for _ in 0..100 {
    case = draw(edit rng, level, layout, :contour, 2 + rng.below(4))
    (answer, calls) = traced(p => case.at(p), case.variables, order)
    expect covers(answer, case.truth(order))
    expect order > 1 or calls < 200
  }
}

test "a constraint that's met all along the line has a slope of 0" {
  size = each(0.0, 1e-3, 1.0, 1e6)
  var rng = random.new(2032), errors = List<F64>()
  for _ in 0..100 {
    (a, b, x) = (ordinary(edit rng), ordinary(edit rng), size * ordinary(edit rng))
    variables = [Variable { x, width: 1.0, speed: b }, Variable { x: size, width: 1.0, speed: -a }]
    (answer, calls) = traced(p => a * (p[0] - x) + b * (p[1] - size), variables)
    expect covers(answer, 0.0) and calls < 200
    if answer is :smooth(found) { errors.push(found.error) }
  }

  // Now and then the rounding is 0 at several small steps, and the search stops there.
  errors.sort_by(error => error)
  expect errors[97] < 1e-13 * max(100.0 * size, 1.0)
}

test "a slow variable's rounding is noise, even where it's too rough to be measured" {
  slope = directional(p => p[0] + 1e13 * (p[1] - 1.0), [1.0, 1.0], [1.0, 1e-15])
  expect covers(slope, 1.01, 1.0)
}

test "a slope keeps its digits and its cost, however tiny the variables are" {
  size = 10.0.powi(-each(5, 10, 12, 15, 19, 27, 50, 100))
  variables = [
    Variable { x: size, width: size, speed: size },
    Variable { x: 2.0 * size, width: size, speed: 3.0 * size },
  ]
  (answer, calls) = traced(p => p[0].ln() + p[1].ln(), variables)
  expect covers(answer, 2.5, 1e-9) and calls < 200
  (cubic, cubic_calls) = traced(p => p[0] * p[1] * p[1], variables)
  expect covers(cubic, 16.0 * size.powi(3), 1e-9 * size.powi(3)) and cubic_calls < 200
}

test "a slope keeps its digits and its cost at a narrow minimum, or at 0 along a tiny direction" {
  size = 10.0.powi(-each(5, 10, 12, 15, 19, 27, 50, 100))
  x = each(0.0, size)
  variables = [Variable { x, width: size, speed: size }]
  (wave, wave_calls) = traced(p => ((p[0] - x) / size).sin(), variables)
  expect covers(wave, 1.0, 1e-9) and wave_calls < 200
  (dip, dip_calls) = traced(p => -((p[0] - x) / size).cos(), variables)
  expect covers(dip, 0.0, 1e-9) and dip_calls < 200
}

test "a zero of any order takes fewer than 200 calls, and so does a function that's 0 all around" {
  x = each(0.0, 1e-200, 1e-30, 1.0)
  bounds = each(Bounds {}, Bounds { low: x }, Bounds { low: x - 1e-20, high: x + 1e-9 })
  variables = [
    Variable { x, width: 1.0, speed: 0.7, bounds },
    Variable { x: each(0.0, 1.0), width: 1.0, speed: 0.3 },
  ]
  for power in 2..=12 {
    (answer, calls) =
      traced(p => (p[0] - x).powi(power) + (p[1] - variables[1].x).powi(power), variables)
    expect covers(answer, 0.0, 1e-9) and calls < 200
  }

  (flat, flat_calls) = traced(_ => 0.0, variables)
  expect covers(flat, 0.0, 1e-9) and flat_calls < 200
}

test "the cost doesn't grow with the number of variables" {
  var rng = random.new(2032)
  case = draw(edit rng, :raised, :ordinary, :even, each(1, 10, 1_000, 10_000))
  (answer, calls) = traced(p => case.at(p), case.variables)
  expect covers(answer, case.truth(1), 1e-9) and calls <= 30
}

test "a narrow curve is followed at every width, even if it's faint" {
  set_time_limit(120s)
  (digits, order, is_at_zero) = (each(6..=16), each(1, 2), each(false, true))
  var rng = random.new(2032)
  for _ in 0..10 {
    width = power_of_ten(edit rng, -F64(digits) - 1.0, -F64(digits))
    phase = between(edit rng, 0.2, 0.6)
    x = if is_at_zero { 0.0 } else { width }
    unit = width.powi(-order)
    growth =
      directional(p => ((p[0] - x) / width + phase).exp() + p[1], [x, 1.0], [1.0, 1.0], order)
    expect covers(growth, phase.exp() * unit + F64(2 - order), 1e-4 * unit)
    ripple = directional(p => 1.0 + 1e-4 * ((p[0] - x) / width + phase).sin(), [x], [1.0], order)
    expect covers(ripple, 1e-4 * sine_derivative(phase, order) * unit, 1e-7 * unit)
  }
}

test "a kink or a jump is found on a side that only a tiny variable has room on" {
  x = each(1e-9, 1e-12, 1e-14)
  bounds = [Bounds { low: 0.0 }, Bounds {}]
  direction = [1.0, each(0.0, 1.0)]
  bent = directional(p => (p[0] - x).abs(), [x, 1.0], direction, 1, bounds)
  expect bent is :kink(kink) and kink.left.value.is_near(-1.0, kink.left.error)
  expect directional(p => if p[0] < x { 1.0 } else { 2.0 }, [x, 1.0], direction, 1, bounds)
    == :unsettled(Unsettled { order: 1, side: :left })
}

test "the truth is within the error wherever the bounds are" {
  set_time_limit(120s)
  (level, heading, ends) = (each(Level.all), each(Heading.even, Heading.uneven), each(Ends.all))
  layout = each(Layout.ordinary, Layout.scaled, Layout.zeros, Layout.tiny)
  order = each(1, 2)
  var rng = random.new(2032)
  for _ in 0..50 {
    var case = draw(edit rng, level, layout, heading, 1 + rng.below(4))
    Variable { x, width, .. } = case.variables[0]
    bounds = draw_bounds(edit rng, ends, x, width)
    case.variables[0].bounds = bounds
    (answer, calls) = traced(p => case.at(p), case.variables, order)

    // README.md says how much room is needed.
    if room_around(x, bounds) < 1e-8 * width { continue }
    expect covers(answer, case.truth(order))
    expect order > 1 or calls < 200
  }
}

test "doubling the direction doubles the slope and halves the step, with the same calls" {
  (layout, order, power) = (each(Layout.all), each(1, 2), each(1, -1, 300, -300))
  var rng = random.new(2032)
  for _ in 0..10 {
    case = draw(edit rng, :raised, layout, :uneven, 3)
    longer =
      case.variables.map(variable => Variable { ..variable, speed: variable.speed.ldexp(power) })
    (:smooth(short), short_calls) =
      traced(p => case.at(p), case.variables, order) else panic("it's smooth")
    (:smooth(long), long_calls) = traced(p => case.at(p), longer, order) else panic("it's smooth")
    expect long.value == short.value.ldexp(power * order) and long.step == short.step.ldexp(-power)
    expect long_calls == short_calls
  }
}

test "a direction can be as long or as short as floats allow" {
  speed = each(F64.max_value(), 1e300, 1e30, 1e-30, 1e-300, 1e-310, 5e-324)
  slope = directional(p => (p[0] + p[1]).atan(), [0.5, 1.5], [speed, speed])
  expect covers(slope, 0.4 * speed, max(1e-9 * speed, 1e-318))
  expect slope is :smooth(found) and found.step.is_finite()
}

test "the step is in units of t, and no variable goes further than it would for a gradient" {
  point = [each(0.0, 0.5, -300.0), 1e6]
  direction = [each(1e-9, 1.0, -1e9), each(1.0, 1e12)]
  var offsets = List<F64>()
  slope = directional(p => {
    expect every i in 0..2 { (p[i] - point[i]).abs() <= 0.4001 * max(point[i].abs(), 1.0) }
    offsets.push(((p[1] - point[1]) / direction[1]).abs())
    (p[0] / 300.0).sin() + p[1].ln()
  }, point, direction)

  :smooth(found) = slope else panic("it's smooth")
  resolution = 1e-9 / direction[1]
  expect offsets.any(t => t.is_near(found.step, resolution))
}

test "a stated noise covers stairs and jitter" {
  set_time_limit(120s)
  (layout, order, is_rounded) = (each(Layout.all), each(1, 2), each(false, true))
  var rng = random.new(2032)
  for _ in 0..50 {
    case =
      draw(edit rng, Level.all[rng.below(3)], layout, Heading.all[rng.below(3)], 2 + rng.below(3))
    noise = power_of_ten(edit rng, -12.0, -3.0)
    (answer, calls) = traced(
      p => if is_rounded {
        2.0 * noise * (case.at(p) / (2.0 * noise)).round()
      } else {
        case.at(p) + noise * (2.0 * random.new(p.sum(x => i128(x.bits()))).float() - 1.0)
      },
      case.variables,
      order,
      noise,
    )

    expect covers(answer, case.truth(order))
    expect order > 1 or calls < 200
  }
}

test "a crease is a kink, with the slope from each side" {
  set_time_limit(120s)
  (level, layout) = (each(Level.all), each(Layout.all))
  var rng = random.new(2032)
  for _ in 0..30 {
    case = draw(edit rng, level, layout, :even, 2 + rng.below(3))
    Variable { x, width, speed, .. } = case.variables[0]
    (answer, _) =
      traced(p => case.at(p) + (p[0] - x).abs() / width, case.variables, 1 + rng.below(2))
    :kink(kink) = answer else panic("{answer} for {case}")
    expect kink.order == 1
    expect kink.left.value.is_near(case.truth(1) - speed.abs() / width, kink.left.error)
    expect kink.right.value.is_near(case.truth(1) + speed.abs() / width, kink.right.error)
  }
}

test "a cusp is unsettled, however many steps a tiny variable allows" {
  set_time_limit(120s)
  var rng = random.new(2032)
  for _ in 0..200 {
    case = draw(edit rng, :raised, :tiny, :even, 2)
    (answer, _) =
      traced(p => case.at(p) + 0.02 * (p[0] - case.variables[0].x).abs().sqrt(), case.variables)
    expect answer is :unsettled(_)
  }
}

test "a kink that's only near the point leaves its slope" {
  (x, distance) = each((0.0, 1e-14), (1e-20, 1e-20), (1e-15, 1e-15), (1.0, 1e-9))
  expect covers(directional(p => (p[0] - x - distance).abs(), [x, 1.0], [2.0, 1.0]), -2.0, 1e-3)
}

test "a nearby jump leaves the slope, unless another variable's rounding could have put it there" {
  (x, distance) = each((0.0, 1e-9), (0.0, 1e-20), (1e-20, 1e-20), (1.0, 1e-9), (0.0, 1e-15))
  answer =
    directional(p => p[0] + (if p[0] > x + distance { 1e-3 } else { 0.0 }), [x, 1.0], [2.0, 1.0])
  expect if distance == 1e-15 { answer is :unsettled(_) } else { covers(answer, 2.0, 1e-3) }
}
