// Tries directions at points where the function or its slope is 0, or nearly so, as they are where
// a line search ends.

import random { Rng }
import derivatives/partials { directional }
import ./helpers { Edge, between, covers, draw_residual, near_zero, power_of_ten }

test "a slope is right where the function's own terms cancel" {
  growth = directional(p => p[0].exp() - 1.0 - p[0] + p[1] * p[1], [0.001, 1e-6], [1.0, 1.0])
  expect covers(growth, 0.001.expm1() + 2e-6, 1e-9)
  logarithm = directional(p => p[0] - (1.0 + p[0]).ln() + p[1] * p[1], [0.01, 1e-6], [1.0, 1.0])
  expect covers(logarithm, 0.01 / 1.01 + 2e-6, 1e-9)
  expect covers(directional(p => p[0].exp() - 1.0 - p[0], [0.0], [1.0]), 0.0, 1e-9)
  expect covers(directional(p => p[0].exp() - 1.0 + p[1], [0.0, 0.0], [1.0, -1.0]), 0.0, 1e-9)
}

// Whole components matter, since they keep a line's points on a grid.
fn draw_speed(edit rng: Rng) -> F64 {
  [-1.0, 1.0][rng.below(2)]
    * [1.0, F64(1 + rng.below(9)), between(edit rng, 0.3, 2.0)][rng.below(3)]
}

test "near a minimum whose terms cancel, every direction has the slope that the gradient gives" {
  set_time_limit(120s)
  edge = each(Edge.all)
  var rng = random.new(2033)
  for _ in 0..100 {
    residual = draw_residual(edit rng)
    tangent = residual.jet(0.0)[1]
    (x, y) = (near_zero(edit rng), near_zero(edit rng))
    (a, b) = (draw_speed(edit rng), draw_speed(edit rng))
    var calls = 0
    answer = directional(
      p => {
        calls += 1
        residual.at(p[0]) - tangent * p[0] + p[1] * p[1]
      },
      [x, y],
      [a, b],
      1,
      [edge.at(x), Edge.free.at(y)],
    )

    expect covers(
      answer,
      (residual.jet(x)[1] - tangent) * a + 2.0 * y * b,
      1e-7 * max(residual.size, 1.0),
    )
    expect calls < 200
  }
}

// The energy of two atoms of this size, at (a, b) and (c, d).
fn energy(p: [F64], size: F64) -> F64 {
  ratio = size * size / ((p[0] - p[2]).powi(2) + (p[1] - p[3]).powi(2))
  4.0 * (ratio.powi(6) - ratio.powi(3))
}

test "two atoms have the slope of their energy, though it's 0 at the usual steps" {
  answer = directional(p => energy(p, 3.4e-10), [0.0, 0.0, 4.7e-10, 0.0], [0.8, 0.0, -5e-11, 0.25])
  :smooth(found) = answer else panic("the energy is smooth")

  // The number is rounded to hundredths.
  expect found.value.is_near(-4_176_444_301.52, found.error + 0.005) and found.error < 4176.0
}

test "atoms of any size have the slope of their energy, along components of any size" {
  set_time_limit(120s)
  var rng = random.new(2033)
  for _ in 0..200 {
    size = power_of_ten(edit rng, -12.0, 0.0)
    distance = size * between(edit rng, 0.9, 2.5)
    var direction = List.filled_by(4, _ => [0.0, size, 1.0][rng.below(3)] * draw_speed(edit rng))
    direction[0] = between(edit rng, 0.3, 0.9)
    answer = directional(p => energy(p, size), [0.0, 0.0, distance, 0.0], direction)
    ratio = (size / distance).powi(6)
    truth = 24.0 * (ratio - 2.0 * ratio * ratio) / distance * (direction[2] - direction[0])
    expect covers(answer, truth, 1e-5 / size)
  }
}

test "a step that lands where the atoms collide isn't taken for noise" {
  (size, distance) = (1.803885663717676e-10, 1.9306333571602604e-10)
  answer = directional(
    p => energy(p, size),
    [0.0, 0.0, distance, 0.0],
    [0.45481064638425217, 0.0, -8.0, 0.0],
  )
  expect covers(answer, 231_273_054_248.674, 1e5)
}

test "a contour has a slope of 0" {
  x = each(0.005, 0.001)
  answer = directional(p => (1.0 + p[0]).ln() + (1.0 + p[1]).ln(), [x, x], [1.0, -1.0])
  expect covers(answer, 0.0, 1e-9)
}

test "a line along which the function is 0 but for its rounding has a slope of 0" {
  speed = each(3.0, 5.0)
  answer =
    directional(p => ((p[0].exp() + p[1].exp()) / 2.0).ln() - p[0], [0.0, 0.0], [speed, speed])
  expect covers(answer, 0.0, 1e-9)
}

// Roundings cancel most often at short decimals.
fn draw_coordinate(edit rng: Rng) -> F64 {
  [
    0.0,
    F64(1 + rng.below(99)) / [1e3, 1e4, 1e5][rng.below(3)],
    power_of_ten(edit rng, -6.0, -1.0),
  ][rng.below(3)]
}

test "every contour near a zero is smooth, with a slope of 0" {
  set_time_limit(120s)
  var rng = random.new(2033)
  for _ in 0..300 {
    (residual, x, speed) =
      (draw_residual(edit rng), draw_coordinate(edit rng), draw_speed(edit rng))
    answer = directional(p => residual.at(p[0]) + residual.at(p[1]), [x, x], [speed, -speed])
    expect covers(answer, 0.0, 1e-8 * residual.size)
  }
}

// Functions that are 0 wherever x is y.
type Identity = mean | quotient | inverse | shift | circle

fn Identity.at(self, x: F64, y: F64) -> F64 {
  match self {
    :mean => ((x.exp() + y.exp()) / 2.0).ln() - x
    :quotient => x.exp() * (-y).exp() - 1.0
    :inverse => x.exp().ln() - y
    :shift => (x + 1.0) - 1.0 - y
    :circle => x.sin().powi(2) + y.cos().powi(2) - 1.0
  }
}

test "every line along which an identity holds is smooth, with derivatives of 0" {
  set_time_limit(120s)
  (identity, order) = (each(Identity.all), each(1, 2))
  var rng = random.new(2033)
  for _ in 0..30 {
    (x, speed) = (draw_coordinate(edit rng), draw_speed(edit rng))
    answer = directional(p => identity.at(p[0], p[1]), [x, x], [speed, speed], order)
    expect covers(answer, 0.0, if order == 1 { 1e-9 } else { 1e-6 })
  }
}
