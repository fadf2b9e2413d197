// Tries functions that work in single precision, whose values come in stairs.

import derivatives { Bounds, estimate }
import random
import ./helpers { between, covers, power_of_ten, sine_derivative, single }

fn single_sin(x: F64) -> F64 { single(single(x).sin()) }

test "the truth is within the error wherever the point is, at an edge too" {
  set_time_limit(120s)
  order = each(1, 2)
  is_edge = each(false, true)
  var rng = random.new(2029)
  for _ in 0..200 {
    x = power_of_ten(edit rng, 0.0, 3.3)
    bounds = if is_edge { Bounds { low: x } } else { Bounds {} }
    expect covers(estimate(single_sin, x, order, bounds), sine_derivative(x, order))
  }
}

test "a wave that single precision can't follow is refused" {
  var rng = random.new(2029)
  for _ in 0..200 {
    expect estimate(single_sin, power_of_ten(edit rng, 6.0, 10.0)) fails :unsettled(_)
  }
}

test "the truth is within the error, however few stairs the steps hold" {
  set_time_limit(120s)
  order = each(1, 2)
  var rng = random.new(2029)
  for _ in 0..200 {
    x = between(edit rng, -3.0, 3.0)
    level = power_of_ten(edit rng, 3.0, 6.0)
    expect covers(estimate(t => single(level + t.sin()), x, order), sine_derivative(x, order))

    room = power_of_ten(edit rng, -6.0, -3.0)
    result = estimate(t => single(t.exp()), x, order, Bounds { low: x - room, high: x + room })
    expect covers(result, x.exp())
  }
}

test "a function that only rounds its value can vary faster than an F32 point could" {
  var rng = random.new(2029)
  for _ in 0..100 {
    width = power_of_ten(edit rng, -1.0, 5.0)
    x = 1.7e9 + width * between(edit rng, 0.0, 100.0)
    result = estimate(t => single(((t - 1.7e9) / width).sin()), x)
    expect covers(result, ((x - 1.7e9) / width).cos() / width, 0.1 / width)
  }
}

test "real stairs keep their treads, in single precision or far from 0" {
  var rng = random.new(2029)
  for _ in 0..100 {
    count = power_of_ten(edit rng, 0.0, 3.0)
    x = (F64(rng.below(4)) + between(edit rng, 0.1, 0.9)) / count
    expect covers(estimate(t => single(((count * t).floor() / count).exp()), x), 0.0, 0.1)

    seconds = 1.7e9 + between(edit rng, 1.0, 59.0)
    expect covers(estimate(t => ((t - 1.7e9) / 60.0).floor().clamp(-9.0, 9.0), seconds), 0.0, 1e-9)
  }
}

test "a kink or a jump is still found where the stairs are tall" {
  var rng = random.new(2029)
  for _ in 0..100 {
    x = single(power_of_ten(edit rng, 1.0, 3.0))
    expect estimate(t => single(single_sin(t) + (single(t) - x).abs()), x) is :kink(_)
    expect estimate(
      t => single(single_sin(t) + (if t > x { 0.5 } else { 0.0 })),
      x,
    ) fails :unsettled(_)
  }
}

test "a wave has its slope far from 0, where rounding the point makes tall stairs" {
  expect covers(estimate(single_sin, 527.8465), 527.8465.cos(), 0.1)
}

test "a wave on a high level has its slope, though the first step holds few stairs" {
  expect covers(estimate(t => single(265404.9 + t.sin()), -1.1819), 1.1819.cos())
}
