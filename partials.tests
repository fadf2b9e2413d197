import ./derivatives { Derivative, Side }
import ./tests/helpers { covers, covers_each, is_kink, payment }

fn rosenbrock(p: [F64]) -> F64 { (1.0 - p[0]).powi(2) + 100.0 * (p[1] - p[0] * p[0]).powi(2) }

const loan = [10_000.0, 0.05]
const loan_bounds = [Bounds {}, Bounds { low: 0.001, high: 0.2 }]

fn creased(p: [F64]) -> F64 { p[0].abs() + p[1] * p[2] + p[1] * p[1] }

test "a gradient has a slope for each variable" {
  expect covers_each(gradient(rosenbrock, [-1.2, 1.0]), [-215.6, -88.0], 1e-8)
}

test "a gradient allows for the stated noise" {
  expect covers_each(gradient(payment, loan, loan_bounds, 0.005), [0.01887123, 458.143995], 2.0)
}

test "a kink in one variable leaves the other slopes" {
  slopes = gradient(creased, [0.0, 2.0, 3.0])
  expect is_kink(slopes[0], 1, -1.0, 1.0)
  expect covers_each(slopes[1..], [7.0, 2.0])
}

test "a variable with no room leaves the other slopes" {
  slopes =
    gradient(creased, [0.0, 2.0, 3.0], [Bounds {}, Bounds {}, Bounds { low: 3.0, high: 3.0 }])
  expect covers(slopes[1], 7.0) and slopes[2] == :no_room
}

test "each problem belongs to the entry that met it" {
  slopes = gradient(
    p => p[0].floor() + (p[1] - 3.0).sqrt() + 1e308 * (100.0 * p[2]).sin() + p[3].exp(),
    [1.0, 3.0, 0.0, 0.0],
  )

  expect slopes[0] == :unsettled(Unsettled { order: 1, side: :left })
  expect slopes[1] is :not_finite(at) and at[0] == 1.0 and at[1] < 3.0 and at[2..] == [0.0, 0.0]
  expect slopes[2] == :overflow
  expect covers(slopes[3], 1.0)
}

test "a NaN at the point itself is each entry's problem" {
  expect gradient(_ => F64.nan(), [1.0, 2.0]) == [:not_finite([1.0, 2.0]), :not_finite([1.0, 2.0])]
}

// Has a kink, a jump, stairs and an edge of its domain, each where a coordinate is 1.
fn awkward(p: [F64]) -> F64 {
  (p[0] - 1.0).abs() * p[1] + p[1].floor() + (100.0 * p[0] * p[2]).round() / 100.0 + p[2].acos()
}

// Returns what `estimate` gives for one variable, in the form of an entry.
fn alone(point: [F64], variable: Int, order: Int, bounds: Bounds, noise: F64) -> Partial {
  before = point[..variable]
  after = point[variable + 1..]
  result: Derivative = derivatives.estimate(
    t => awkward(before + [t] + after),
    point[variable],
    order,
    bounds,
    noise,
  ) catch problem {
    return match problem {
      :no_room => :no_room
      :unsettled(stuck) => :unsettled(stuck)
      :not_finite(t) => :not_finite(before + [t] + after)
      else => panic("unexpected: {problem}")
    }
  }

  match result {
    :smooth(found) => :smooth(found)
    :kink(kink) => :kink(kink)
  }
}

fn each_bounds(point: [F64]) -> List<Bounds> {
  (below, above) = each((9.0, 9.0), (0.0, 1e-3), (1.0, 0.0), (0.0, 0.0))
  point.map(x => Bounds { low: x - below, high: x + above })
}

test "a slope is exactly what estimate gives" {
  point = [each(1.0, -0.0), each(1.0, 0.3), each(1.0, 0.2)]
  bounds = each_bounds(point)
  noise = each(0.0, 0.005)
  expect gradient(awkward, point, bounds, noise)
    == List.filled_by(3, i => alone(point, i, 1, bounds[i], noise))
}

fn never_called(_point: [F64]) -> F64 { panic("the function was called") }

const zero_to_two = List.filled(3, Bounds { low: 0.0, high: 2.0 })

test "a bad request is refused before any call, for the first of its faults" {
  expect gradient(never_called, []) fails :empty_point
  expect gradient(never_called, [], zero_to_two, -1.0) fails :empty_point
  expect gradient(never_called, [1.0, 2.0], zero_to_two) fails :wrong_bounds_count
  expect gradient(never_called, [1.0, 9.0], zero_to_two[..0], -1.0) fails :wrong_bounds_count
  expect gradient(never_called, [1.0, F64.nan(), 5.0], zero_to_two, -1.0) fails :out_of_bounds(1)
  expect gradient(never_called, [1.0, 2.0, 5.0], zero_to_two) fails :out_of_bounds(2)
  expect gradient(never_called, [F64.infinity()]) fails :out_of_bounds(0)
  noise = each(-1.0, F64.nan(), F64.infinity())
  expect gradient(never_called, [1.0, 2.0], noise: noise) fails :invalid_noise
}

// A function that calls `estimate` itself fails with the same type as an entry's problems.
test "the function's own failure ends the request, even if it's a Problem" {
  last = each(1, 2, 40)
  var calls = 0
  expect gradient(
    p => {
      calls += 1
      if calls == last { fail Problem.no_room }
      (p[0] * p[1]).exp()
    },
    [1.0, 2.0],
  ) fails Problem.no_room

  expect calls == last
}

test "a Jacobian has a row for each output" {
  rows = jacobian(p => [p[0] * p[1].cos(), p[0] * p[1].sin(), p[0]], [2.0, 0.5])
  expect rows.size == 3
  expect covers_each(rows[0], [0.5.cos(), -2.0 * 0.5.sin()], 1e-10)
  expect covers_each(rows[1], [0.5.sin(), 2.0 * 0.5.cos()], 1e-10)
  expect covers_each(rows[2], [1.0, 0.0], 1e-10)
  expect jacobian(_ => [], [1.0]).is_empty()
}

test "a NaN in one output spoils no other row" {
  rows = jacobian(p => [p[0], (p[1] - 3.0).sqrt(), F64.nan()], [1.0, 3.0])
  expect covers_each(rows[0], [1.0, 0.0])
  expect covers(rows[1][0], 0.0)
  expect rows[1][1] is :not_finite(at) and at.size == 2 and at[0] == 1.0 and at[1] < 3.0
  expect rows[2].all(entry => entry == :not_finite([1.0, 3.0]))
}

test "each output has its own noise" {
  rows = jacobian(p => [payment(p), p[0] * p[1]], loan, loan_bounds, [0.005, 0.0])
  expect rows[0] == gradient(payment, loan, loan_bounds, 0.005)
  expect covers_each(rows[1], [0.05, 10_000.0], 1e-6)
}

fn noted(point: [F64], edit calls: List<List<u64>>) -> [F64] {
  calls.push(point.map(x => x.bits()))
  point
}

test "a row is exactly its output's gradient, and one call serves every row" {
  point = [each(1.0, -0.0), 0.3, each(1.0, 0.2)]
  bounds = each_bounds(point)
  var together = List<List<u64>>(), apart = List<List<u64>>()
  rows = jacobian(p => [awkward(noted(p, edit together)), creased(p)], point, bounds, [0.005, 0.0])
  expect rows[0] == gradient(p => awkward(noted(p, edit apart)), point, bounds, 0.005)
  expect rows[1] == gradient(p => creased(noted(p, edit apart)), point, bounds)
  expect Set.of(together) == Set.of(apart) and together.size == Set.of(together).size
}

test "a Jacobian fails if the number of outputs changes" {
  elsewhere = each(0, 1, 3)
  expect jacobian(p => List.filled(if p == [1.0, 2.0] { 2 } else { elsewhere }, p[0]), [
    1.0, 2.0,
  ]) fails :outputs_changed
}

test "a Jacobian fails unless there's a noise for each output" {
  noises = List.filled(each(0, 1, 3), 0.0)
  expect jacobian(p => [p[0], p[1]], [1.0, 2.0], noises: noises) fails :wrong_noise_count
}

test "any invalid noise is refused before the outputs are counted" {
  expect jacobian(p => [never_called(p)], [1.0], noises: [0.0, 0.1, -1.0]) fails :invalid_noise
  expect jacobian(p => [never_called(p)], [F64.nan()], noises: [-1.0]) fails :out_of_bounds(0)
}

test "a Hessian has an entry for each pair of variables" {
  rows = hessian(rosenbrock, [-1.2, 1.0])
  expect rows.map(row => row.size) == [2, 2]
  expect covers(rows[0][0], 1330.0, 1e-5) and covers(rows[0][1], 480.0, 1e-5)
  expect covers(rows[1][0], 480.0, 1e-5) and covers(rows[1][1], 200.0, 1e-5)
  expect hessian(p => p[0].exp(), [0.0]) is [[entry]] and covers(entry, 1.0)
}

test "a Hessian is symmetric, and its diagonal is exactly what estimate gives" {
  point = [each(1.0, -0.0), each(1.0, 0.3), each(1.0, 0.2)]
  bounds = each_bounds(point)
  noise = each(0.0, 0.005)
  rows = hessian(awkward, point, bounds, noise)
  for i in 0..3 {
    expect rows[i][i] == :diagonal(alone(point, i, 2, bounds[i], noise))
    expect every j in 0..i { rows[i][j] == rows[j][i] }
  }
}

const unit_square = List.filled(2, Bounds { low: 0.0, high: 1.0 })
const positive = List.filled(2, Bounds { low: 0.0 })

test "in a corner, a mixed entry comes from the sides that have room" {
  entry = hessian(p => (p[0] + 2.0 * p[1]).exp(), [0.0, 1.0], unit_square)[0][1]
  expect covers(entry, 2.0 * 2.0.exp(), 14.7e-6)
  expect entry is :mixed(:smooth(found)) and found.sides == (:right, :left)
}

test "on an edge, the other variable's stencil is central" {
  entry = hessian(p => (p[0] + 2.0 * p[1]).exp(), [0.5, 0.0], unit_square)[1][0]
  expect covers(entry, 2.0 * 0.5.exp(), 1e-7)
  expect entry is :mixed(:smooth(found)) and found.sides == (:central, :right)
}

test "a mixed entry keeps its digits, whatever its variables' scales" {
  rate = hessian(p => p[0] * (-10_000.0 / p[1]).exp(), [1e13, 300.0])
  expect covers(rate[0][1], (-10_000.0 / 300.0).exp() / 9.0, 3.7e-22)
  saturation = hessian(p => p[0] / (p[1] + p[0]), [3e-6, 1e-6], positive)
  expect covers(saturation[0][1], 3.125e10, 3.125e4)
  expect covers(hessian(p => (1.0 - p[0] - p[1]).ln(), [0.4999, 0.5])[0][1], -1e8, 100.0)
}

test "a mixed entry allows for the stated noise" {
  expect covers(hessian(payment, loan, loan_bounds, 0.005)[0][1], 0.0458144, 0.01)
}

test "a kink on the diagonal spoils only that variable's mixed entries" {
  rows = hessian(creased, [0.0, 2.0, 3.0])
  expect rows[0][0] is :diagonal(:kink(kink)) and kink.order == 1
  expect rows[0][1..] == [:mixed(:spoiled_by(0)), :mixed(:spoiled_by(0))]
  expect covers(rows[1][2], 1.0)
}

test "a problem on the diagonal spoils a mixed entry, which names the earlier variable that has one" {
  rows = hessian(awkward, [0.5, 1.0, 1.0])
  expect rows[0][1] == :mixed(:spoiled_by(1))
  expect rows[0][2] == :mixed(:spoiled_by(2))
  expect rows[2][1] == :mixed(:spoiled_by(1))
}

fn sign(found: MixedEstimate) -> F64 {
  if found.sides.0 == found.sides.1 { 1.0 } else { -1.0 }
}

test "quadrants that disagree make a kink, unless the bounds leave only one" {
  rows = hessian(p => (p[0] * p[1]).abs(), [0.0, 0.0])
  expect covers(rows[0][0], 0.0) and covers(rows[1][1], 0.0)
  :mixed(:kink(kink)) = rows[0][1] else panic("expected a kink")
  expect sign(kink.one) == -sign(kink.other)
  expect [kink.one, kink.other].all(found => found.value.is_near(sign(found), found.error))
  expect covers(hessian(p => (p[0] * p[1]).abs(), [0.0, 0.0], positive)[0][1], 1.0)
}

test "a quadrant with no limit is unsettled" {
  rows = hessian(p => min(p[0], p[1]), [0.0, 0.0], positive)
  expect covers(rows[0][0], 0.0) and covers(rows[1][1], 0.0)
  expect rows[0][1] == :mixed(:unsettled(:right, :right))
}

// Whether the point is strictly inside a quadrant around (1, 2).
fn is_inside(quadrant: (Side, Side), x: F64, y: F64) -> Bool {
  (if quadrant.0 == :left { x < 1.0 } else { x > 1.0 })
    and (if quadrant.1 == :left { y < 2.0 } else { y > 2.0 })
}

fn each_quadrant() -> (Side, Side) { (each(Side.left, Side.right), each(Side.left, Side.right)) }

test "a jump in one quadrant names it, and spoils no other entry" {
  quadrant = each_quadrant()
  rows = hessian(
    p => (p[0] * p[1] * p[2]).sin() + (if is_inside(quadrant, p[0], p[2]) { 1e-6 } else { 0.0 }),
    [1.0, 0.0, 2.0],
  )

  expect rows[2][0] == :mixed(:unsettled(quadrant.0, quadrant.1))
  expect covers(rows[0][1], 2.0, 1e-7) and covers(rows[1][2], 1.0, 1e-7)
}

test "a quadrant that isn't finite names a whole point in it" {
  quadrant = each_quadrant()
  bad = each(F64.nan(), F64.infinity())
  rows =
    hessian(p => if is_inside(quadrant, p[0], p[2]) { bad } else { p[0] * p[1] }, [1.0, 7.0, 2.0])
  expect rows[0][2] is :mixed(:not_finite([x, y, z])) and is_inside(quadrant, x, z) and y == 7.0
  expect covers(rows[0][1], 1.0, 1e-7)
}

test "two quadrants that disagree make a kink, even if another has no limit" {
  quadrant = each_quadrant()
  rows = hessian(
    p => ((p[0] - 1.0) * (p[1] - 2.0)).abs()
      + (if is_inside(quadrant, p[0], p[1]) { 1.0 } else { 0.0 }),
    [1.0, 2.0],
  )

  expect rows[0][1] is :mixed(:kink(_))
}

test "a mixed derivative that's too large is an overflow" {
  rows = hessian(p => 1e300 * (1e10 * p[0]).sin() * (1e10 * p[1]).sin(), [0.0, 0.0])
  expect covers(rows[0][0], 0.0) and rows[0][1] == :mixed(:overflow)
}

fn chain(p: [F64]) -> F64 {
  var total = 0.0
  for i in 1..p.size { total += (p[i - 1] * p[i]).sin() }
  total
}

test "ten variables take fewer than 15,000 calls, all at different points" {
  point = List.filled_by(10, i => F64(i + 1) / 10.0)
  var calls = List<List<u64>>()
  rows = hessian(p => chain(noted(p, edit calls)), point)
  expect calls.size < 15_000 and Set.of(calls).size == calls.size
  expect covers(rows[0][1], 0.02.cos() - 0.02 * 0.02.sin(), 1e-8)
  expect every i in 0..10 {
    every j in i + 2..10 { covers(rows[i][j], 0.0, 1e-8) }
  }
}

test "a Hessian is refused for the same reasons as a gradient" {
  expect hessian(never_called, []) fails :empty_point
  expect hessian(never_called, [1.0, 2.0], zero_to_two) fails :wrong_bounds_count
  expect hessian(never_called, [1.0, F64.nan(), 5.0], zero_to_two, -1.0) fails :out_of_bounds(1)
  expect hessian(never_called, [1.0, 2.0], noise: -1.0) fails :invalid_noise
}

test "a failure off the axes ends a Hessian, and is the function's own" {
  var failures = 0
  expect hessian(
    p => {
      if p[0] != 1.0 and p[1] != 2.0 {
        failures += 1
        fail Problem.overflow
      }

      p[0] * p[1]
    },
    [1.0, 2.0],
  ) fails Problem.overflow

  expect failures == 1
}

type Answers = List<F64> where 1 <= it.size <= 12
type Variables = List<(F64, F64, F64)> where it.size <= 3

// Makes each kind of request. The function gives `answers` in turn wherever at least `moved` of the
// coordinates have left the point, and is smooth elsewhere.
fn expect_safe_calls(point: [F64], bounds: [Bounds], noise: F64, answers: [F64], moved: Int) {
  var calls = List<List<u64>>()
  match each(0..3) {
    0 => _ = gradient(
      p => answer(p, point, answers, moved, edit calls),
      point,
      bounds,
      noise,
    ) catch _ {}
    1 => _ = hessian(
      p => answer(p, point, answers, moved, edit calls),
      point,
      bounds,
      noise,
    ) catch _ {}
    else => _ = jacobian(p => [answer(p, point, answers, moved, edit calls), p[0]], point, bounds, [
      noise,
      0.0,
    ]) catch _ {}
  }

  expect_safe(calls, bounds)
}

fn expect_safe(calls: [List<u64>], bounds: [Bounds]) {
  // Adding 0 turns -0 into 0, so that the two don't count as different points.
  points = calls.map(call => call.map(bits => F64.from_bits(bits)))
  expect Set.of(points.map(p => p.map(x => (x + 0.0).bits()))).size == calls.size
  for p in points {
    expect p.size == bounds.size
    expect every i in 0..p.size { p[i].is_finite() and bounds[i].low <= p[i] <= bounds[i].high }
  }
}

fn answer(p: [F64], point: [F64], answers: [F64], moved: Int, edit calls: List<List<u64>>) -> F64 {
  _ = noted(p, edit calls)
  var count = 0, smooth = 1.0
  for i, x in p {
    if x != point[i] { count += 1 }
    smooth *= (x / max(point[i].abs(), 1.0)).atan()
  }

  if count >= moved { answers[calls.size % answers.size] } else { smooth }
}

test "whatever the function returns, it's called within the bounds and never twice at a point" (
  variables: Variables,
  answers: Answers,
  drawn: F64,
) {
  set_time_limit(120s)
  bounds =
    variables.map(((x, below, above)) => Bounds { low: x - below.abs(), high: x + above.abs() })
  expect_safe_calls(
    variables.map(variable => variable.0),
    bounds,
    each(0.0, drawn.abs()),
    answers,
    each(1, 2, 4),
  )
}

test "at the ends of the floats, the calls are within the bounds and never repeat" {
  set_time_limit(120s)
  point = [each(-0.0, 5e-324, 1e-300, F64.max_value()), each(0.0, -F64.max_value(), 1.0)]
  bounds = if each(false, true) { [Bounds {}, Bounds {}] } else { each_bounds(point) }
  expect_safe_calls(point, bounds, 0.0, [1e308, -1e308, 0.0], each(2, 3))
}

test "a noise so large that the error overflows is each entry's problem" {
  rows = hessian(p => p[0] * p[1], [1.0, 2.0], noise: 1e308)
  expect rows[0] == [:diagonal(:overflow), :mixed(:spoiled_by(0))]
}

test "a quadrant that's so cramped that its noise overflows is an edge" {
  x = each(1e-100, 1e-170, 1e-200, 5e-324)
  expect covers(hessian(p => (p[0] + p[1]).exp(), [x, x], positive)[0][1], 1.0, 1e-6)
}

test "a mixed entry has no room if the bounds leave too few steps for it to settle" {
  bounds = List.filled(2, Bounds { low: 1.0, high: 1.0 + 5e-12 })
  rows = hessian(p => min(p[0], p[1]) - 1.0, [1.0, 1.0], bounds)
  expect covers(rows[0][0], 0.0) and rows[0][1] == :mixed(:no_room)
}

test "a direction is used as it's given" {
  (direction, order, truth) = each(
    ([3.0, 4.0], 1, -998.8),
    ([3.0, 4.0], 2, 26_690.0),
    ([-6.0, -8.0], 1, 1_997.6),
    ([-6.0, -8.0], 2, 106_760.0),
  )

  expect covers(directional(rosenbrock, [-1.2, 1.0], direction, order), truth, 1e-7 * truth.abs())
}

fn volume(p: [F64]) -> F64 { p[0] * p[1] * p[2] }

test "a direction has a derivative of each order" {
  (order, truth) = each((1, 11.0), (2, 12.0), (3, 6.0))
  expect covers(directional(volume, [1.0, 2.0, 3.0], [1.0, 1.0, 1.0], order), truth, 1e-8)
}

test "a variable whose component is 0 stays exactly as it is" {
  x = each(1.0, -0.0)
  var calls = List<List<u64>>()
  slope = directional(p => volume(noted(p, edit calls)), [x, 2.0, 3.0], [0.0, 1.0, each(0.0, -0.0)])
  expect covers(slope, 3.0 * x, 1e-10)
  expect calls.all(at => at[0] == x.bits() and at[2] == 3.0.bits())
}

fn larger(p: [F64]) -> F64 { max(p[0], p[1]) }

test "a direction that crosses a crease has a kink, whose right side is where t is positive" {
  expect is_kink(directional(larger, [1.0, 1.0], [1.0, -1.0]), 1, -1.0, 1.0)
  expect is_kink(directional(larger, [1.0, 1.0], [2.0, 1.0]), 1, 1.0, 2.0)
  expect is_kink(directional(larger, [1.0, 1.0], [-2.0, -1.0]), 1, -2.0, -1.0)
  expect covers(directional(larger, [1.0, 1.0], [1.0, 1.0]), 1.0, 1e-10)
}

test "a slope along a direction allows for the stated noise" {
  expect covers(directional(payment, loan, [1000.0, 0.01], noise: 0.005), 23.452674, 1.0)
}

test "a slope along 200 variables takes fewer than 200 calls" {
  var calls = List<List<u64>>()
  slope =
    directional(p => chain(noted(p, edit calls)), List.filled(200, 0.5), List.filled(200, 1.0))
  expect covers(slope, 199.0 * 0.25.cos(), 1e-8)
  expect calls.size < 200
}

test "a direction's problem is its answer, and not finite names the whole point" {
  expect directional(p => (p[0] - p[1]).ln(), [1.0, 2.0], [1.0, 0.0]) == :not_finite([1.0, 2.0])
  expect directional(p => (p[0] - p[1]).sqrt(), [2.0, 2.0, 7.0], [1.0, -1.0, 0.0])
      is :not_finite([x, y, z])
    and x < y
    and z == 7.0
  expect directional(p => p[0].floor() + p[1], [1.0, 2.0], [-1.0, 1.0])
    == :unsettled(Unsettled { order: 1, side: :right })
  expect directional(rosenbrock, [-1.2, 1.0], [3e200, 4e200], 2) == :overflow
}

test "at an edge, the side with room depends on the direction, and a corner may have none" {
  (speed, side) = each((1.0, Side.right), (-1.0, Side.left))
  slope = directional(p => (p[0] + 2.0 * p[1]).exp(), [0.0, 0.5], [speed, speed], 1, unit_square)
  expect covers(slope, 3.0 * speed * 1.0.exp(), 1e-8)
    and slope is :smooth(found)
    and found.side == side
  expect directional(larger, [0.0, 1.0], [speed, speed], 1, unit_square) == :no_room
}

test "the function's own failure ends a request along a direction, whatever its type" {
  expect directional(_ => fail Refusal.zero_direction, [1.0, 2.0], [1.0, 0.0]) fails :zero_direction
  last = each(1, 2, 15)
  var calls = 0
  expect directional(p => {
    calls += 1
    if calls == last { fail Problem.no_room }
    (p[0] * p[1]).exp()
  }, [1.0, 2.0], [1.0, 1.0]) fails Problem.no_room

  expect calls == last
}

test "a bad direction or order is refused before any call, for the first of its faults" {
  point = [1.0, 2.0]
  bad = each(F64.nan(), F64.infinity(), -F64.infinity())
  expect directional(never_called, point, [1.0, 1.0, 1.0]) fails :wrong_direction_count
  expect directional(never_called, point, [bad], 0) fails :wrong_direction_count
  expect directional(never_called, point, [0.0, bad]) fails :direction_not_finite(1)
  expect directional(never_called, point, [bad, bad], 0) fails :direction_not_finite(0)
  expect directional(never_called, point, [0.0, each(0.0, -0.0)], 0) fails :zero_direction
  expect directional(never_called, point, [1.0, 1.0], each(0, -1)) fails Refusal.order_below_one
}

test "a bad point, bounds or noise is refused before a bad direction or order" {
  expect directional(never_called, [], [], 0) fails :empty_point
  expect directional(never_called, [1.0, 2.0], [], 0, zero_to_two) fails :wrong_bounds_count
  expect directional(never_called, [1.0, 5.0, 5.0], [], 0, zero_to_two, -1.0) fails :out_of_bounds(
    1
  )
  expect directional(never_called, [1.0, 2.0], [0.0, 0.0], noise: -1.0) fails :invalid_noise
}

test "a point that's out of bounds is refused in words that name the variable" {
  expect gradient(never_called, [1.0, F64.nan()]) fails Refusal(reason)
    and "{reason}" == "variable 1 isn't a finite number within its bounds"
}

test "a direction of 0 is refused in words that say so" {
  expect directional(never_called, [1.0, 2.0], [0.0, 0.0]) fails Refusal(reason)
    and "{reason}" == "every component of the direction is 0"
}

type Travelers = List<(F64, F64, F64, F64)> where it.size <= 3

// Asks along a direction, where the function gives `answers` in turn once `moved` of the
// coordinates have left the point.
fn expect_safe_line(
  point: [F64],
  direction: [F64],
  bounds: [Bounds],
  noise: F64,
  answers: [F64],
  moved: Int,
) {
  var calls = List<List<u64>>()
  entry = directional(
    p => answer(p, point, answers, moved, edit calls),
    point,
    direction,
    each(1, 3),
    bounds,
    noise,
  ) catch _ {
    expect calls.is_empty()
    return
  }

  expect_safe(calls, bounds)
  expect every at in calls {
    every i in 0..point.size { direction[i] != 0.0 or at[i] == point[i].bits() }
  }

  if entry is :smooth(found) { expect found.step.is_finite() }
  if entry is :not_finite(at) {
    turn = calls.find_where(call => call.map(bits => F64.from_bits(bits)) == at)
      else panic("it was called there")
    expect not answers[(turn + 1) % answers.size].is_finite()
  }
}

test "along a direction, the calls are within the bounds and never repeat, whatever is returned" (
  travelers: Travelers,
  answers: Answers,
  drawn: F64,
) {
  set_time_limit(120s)
  expect_safe_line(
    travelers.map(traveler => traveler.0),
    travelers.map(traveler => traveler.1),
    travelers.map(((x, _, below, above)) => Bounds { low: x - below.abs(), high: x + above.abs() }),
    each(0.0, drawn.abs()),
    answers,
    each(1, 4),
  )
}

test "along a direction at the ends of the floats, the calls are within the bounds and never repeat" {
  set_time_limit(120s)
  point = [each(-0.0, 5e-324, 1e-300, F64.max_value()), each(0.0, -F64.max_value(), 1.0)]
  direction = [each(0.0, 5e-324, 0.3, -F64.max_value()), each(-1e-300, 0.7, F64.max_value())]
  bounds = each([Bounds {}, Bounds {}], [Bounds { low: point[0] }, Bounds { high: point[1] + 0.1 }])
  expect_safe_line(point, direction, bounds, 0.0, [1e308, -1e308, F64.nan(), 0.0, 1.0], each(1, 3))
}
