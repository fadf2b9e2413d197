import ./tests/helpers { covers, is_kink }

fn smooth(result: Derivative) -> Estimate {
  :smooth(found) = result else panic("expected no kink")
  found
}

test "slopes are found to about twelve digits" {
  expect covers(estimate(x => x.exp(), 1.0), 1.0.exp(), 1e-11)
  expect covers(estimate(x => x.sin(), 0.0), 1.0, 1e-12)
  expect covers(estimate(x => x * x, 0.0), 0.0, 1e-20)
  expect covers(estimate(_ => 7.0, 3.0), 0.0, 1e-12)
  expect covers(estimate(_ => 0.0, 3.0), 0.0, 1e-300)
}

test "higher derivatives lose a digit or two for each order" {
  (order, tolerance) = each((2, 1e-10), (3, 1e-8), (4, 1e-7), (6, 1e-4))
  expect covers(estimate(x => x.exp(), 0.0, order), 1.0, tolerance)
}

test "the step follows the function's scale" {
  fast = estimate(x => (1e6 * x).sin(), 0.0)
  expect covers(fast, 1e6, 1e-6) and smooth(fast).step < 1e-6
  slow = estimate(x => x.ln(), 1e20)
  expect covers(slow, 1e-20, 1e-30) and smooth(slow).step > 1e17
  expect covers(estimate(x => x.ln(), 1e-200), 1e200, 1e192)
  expect covers(estimate(x => x.sin(), 1e6), 1e6.cos(), 1e-6)
  expect covers(estimate(x => x.exp(), 709.0), 709.0.exp(), 1e298)
  expect covers(estimate(x => x, F64.max_value()), 1.0, 1e-13)
}

test "the function was called at the reported step, on the reported side" {
  bounds = each(Bounds {}, Bounds { low: 0.7 }, Bounds { high: 0.7 })
  order = each(1..=4)
  var calls = List<F64>()
  found = smooth(
    estimate(x => {
      calls.push(x)
      x.exp()
    }, 0.7, order, bounds)
  )

  (first, last) = match found.side {
    :left => (-order, 0)
    :right => (0, order)
    :central => (-order.ceil_div(2), order.ceil_div(2))
  }

  expect every offset in first..=last { calls.has(0.7 + F64(offset) * found.step) }
}

test "the stencil turns one-sided at an edge, and near one" {
  room = each(0.0, 1e-15, 1e-9, 1e-4)
  above = estimate(x => x.exp(), 0.0, bounds: Bounds { low: -room })
  expect smooth(above).side == :right and covers(above, 1.0, 1e-11)
  below = estimate(x => x.exp(), 1.0, 2, Bounds { high: 1.0 + room })
  expect smooth(below).side == :left and covers(below, 1.0.exp(), 1e-7)
}

expect smooth(estimate(x => x.exp(), 0.0, bounds: Bounds { low: -1.0, high: 1.0 })).side == :central

test "the sign of a zero is kept, where it picks the side of a branch cut" {
  expect covers(estimate(y => y.atan2(-1.0), -0.0, 1, Bounds { high: -0.0 }), -1.0, 1e-10)
}

test "a kink gives both slopes" {
  expect is_kink(estimate(x => x.abs(), 0.0), 1, -1.0, 1.0, 1e-8)
  expect is_kink(estimate(x => max(x, 0.0), 0.0), 1, 0.0, 1.0, 1e-8)
  expect is_kink(estimate(x => min(x * x, x), 1.0), 1, 2.0, 1.0, 1e-8)
  expect is_kink(estimate(x => x.sin() + 1e-9 * x.abs(), 0.0), 1, 1.0 - 1e-9, 1.0 + 1e-9, 1e-8)
  expect is_kink(estimate(x => x.abs(), 0.0, bounds: Bounds { low: -1e-6 }), 1, -1.0, 1.0, 1e-8)
}

test "a kink is reported at the lowest order that has one" {
  expect is_kink(estimate(x => x.abs(), 0.0, each(2, 3)), 1, -1.0, 1.0, 1e-8)
  expect covers(estimate(x => x * x.abs(), 0.0), 0.0, 1e-12)
  expect is_kink(estimate(x => x * x.abs(), 0.0, each(2, 4)), 2, -2.0, 2.0, 1e-8)
}

test "a kink or a jump that's only nearby doesn't count" {
  distance = each(1e-2, 1e-6, 1e-12)
  expect covers(estimate(x => x.abs(), distance), 1.0, 1e-12)
  expect covers(estimate(x => x.floor(), 1.0 - 100.0 * distance / 7.0), 0.0, 1e-12)
}

test "a kink on the edge has one side" {
  expect covers(estimate(x => x.abs(), 0.0, bounds: Bounds { high: 0.0 }), -1.0, 1e-12)
}

test "a spike that a central stencil steps over is still found" {
  result = estimate(x => 1.0 + (-(1e4 * x).powi(2)).exp(), 1e-4)
  expect covers(result, -2e4 / 1.0.exp(), 1e-6)
}

test "a slope that's approached slowly is neither a kink nor overstated" {
  (x, offset) = each((0.0, 0.0), (0.0, 1.0), (2.0, 1.0))
  (power, tolerance) = each((1.5, 1e-3), (1.2, 0.1))
  expect covers(estimate(t => offset + (t - x).abs().pow(power), x), 0.0, tolerance)
}

test "an infinite derivative is a failure, even once rounding hides its growth" {
  offset = each(0.0, 1.0, 1e6)
  expect estimate(x => offset + x.sqrt(), 0.0, bounds: Bounds { low: 0.0 }) fails :unsettled(
    Unsettled { order: 1, side: :right }
  )
  expect estimate(x => offset + x.abs().pow(1.5), 0.0, 2) fails :unsettled(Unsettled {
    order: 2,
    side: :left,
  })
}

test "digits that the function loses to cancellation count as noise" {
  expect covers(estimate(x => x.cos() - 1.0, 1e-5), -(1e-5.sin()), 1e-12)
  expect covers(estimate(x => x.cos() - 1.0, 0.0, 2), -1.0, 1e-9)
  expect covers(estimate(x => (1e8 + x.sin()) - 1e8, 1.0), 1.0.cos(), 1e-4)
  expect covers(estimate(x => x.exp() - 1.0, 1e-18, bounds: Bounds { low: 0.0 }), 1.0, 1e-11)
}

test "a function in single precision isn't taken for a staircase" {
  x = each(0.0, 0.7, 30.0)
  expect covers(estimate(t => F64(F32(F64(F32(t)).sin())), x), x.cos(), 1e-3)
  expect is_kink(estimate(t => F64(F32(1.0 + (t - x).abs())), x), 1, -1.0, 1.0, 1e-4)
}

test "coarse stairs and smooth ripples aren't taken for noise" {
  expect covers(estimate(x => x.floor(), 5000.5), 0.0, 1e-9)
  expect covers(estimate(x => x + x.sin(), 1e7), 1.0 + 1e7.cos(), 1e-5)
}

test "a side that's so cramped that its noise overflows is an edge" {
  x = each(1e-70, 1e-75, 1e-78, 1e-80, 1e-200, 5e-324)
  expect covers(estimate(t => t.exp(), x, 4, Bounds { low: 0.0 }), 1.0, 1e-3)
}

test "there's no highest order, until the numbers overflow" {
  expect smooth(estimate(x => x.exp(), 0.0, 40)).error > 1.0
  expect estimate(x => x.exp(), 0.0, Int.max_value()) fails :overflow
}

test "a derivative can be differentiated in turn" {
  mixed = estimate(y => smooth(estimate(x => (x * y).sin(), 1.0)).value, 2.0)
  expect covers(mixed, 2.0.cos() - 2.0 * 2.0.sin(), 1e-8)

  // The inner failure is the function's own, and isn't mistaken for an edge of the outer search.
  expect estimate(y => smooth(estimate(x => x, y, 0)).value, 2.0) fails :order_below_one
}

type Answers = List<F64> where 1 <= it.size <= 12

test "a function that returns anything at all causes no panic" (
  answers: Answers,
  x: F64,
  order: SmallOrder,
  drawn: F64,
) {
  noise = each(0.0, drawn.abs())
  var calls = List<u64>()
  _ = estimate(point => {
    calls.push(point.bits())
    answers[calls.size % answers.size]
  }, x, order, noise: noise) catch _ {}

  expect Set.of(calls).size == calls.size
}

test "the only call that equals the point is at the point itself" (drawn: F64, order: SmallOrder) {
  x = each(drawn, 0.0, -0.0)
  var calls = List<F64>()
  _ = estimate(point => {
    calls.push(point)
    point.atan()
  }, x, order) catch _ {
    return
  }

  expect calls.filter(point => point == x).map(point => point.bits()) == [x.bits()]
}

type SmallOrder = Int where -1 <= it <= 4

test "the function is never called out of bounds" (
  x: F64,
  below: F64,
  above: F64,
  order: SmallOrder,
  drawn: F64,
) {
  noise = each(0.0, drawn.abs())
  (low, high) = each((x - below.abs(), x + above.abs()), (below, above))
  var calls = List<F64>()
  _ = estimate(point => {
    calls.push(point)
    point.atan()
  }, x, order, Bounds { low, high }, noise) catch _ {}

  expect calls.all(point => point.is_finite() and low <= point <= high)
}

test "bad arguments are refused" {
  expect estimate(x => x, 0.0, each(0, -1)) fails :order_below_one
  expect estimate(x => x, each(F64.nan(), F64.infinity())) fails :out_of_bounds
  expect estimate(x => x, 0.0, bounds: Bounds { low: each(1.0, F64.nan()) }) fails :out_of_bounds
  expect estimate(x => x, 1.0, bounds: Bounds {
    low: 1.0,
    high: each(1.0, 1.0 + 1e-15),
  }) fails :no_room
}

test "a noise that's negative, NaN or infinite is refused before the function is called" {
  noise = each(-0.005, -5e-324, F64.nan(), F64.infinity(), -F64.infinity())
  var calls = 0
  expect estimate(x => {
    calls += 1
    x.exp()
  }, 1.0, noise: noise) fails :invalid_noise

  expect calls == 0
  expect estimate(x => x.exp(), 1.0, 0, noise: noise) fails :order_below_one
  expect estimate(x => x.exp(), 1.0, 1, Bounds { low: 2.0 }, noise) fails :out_of_bounds
}

test "a derivative that can't be had is a failure" {
  expect estimate(x => x.sin() / x, 0.0) fails :not_finite(_)
  expect estimate(x => x.pow(2.5), 0.0) fails :not_finite(_)
  expect estimate(x => x.floor(), 1.0) fails :unsettled(Unsettled { order: 1, side: :left })
  expect estimate(x => x.sin(), 1e15) fails :unsettled(_)
  expect estimate(x => 1.0 / x, 1e-200) fails :overflow
}

test "not_finite names the point itself, or one on the side that's outside the domain" {
  expect estimate(x => 1.0 / (x - 3.0), 3.0) fails :not_finite(point) and point == 3.0
  expect estimate(x => (x - 3.0).sqrt(), 3.0) fails :not_finite(point) and point < 3.0
  expect estimate(x => (3.0 - x).pow(2.5), 3.0) fails :not_finite(point) and point > 3.0
}

test "not_finite names a point where the function returned a NaN or an infinity" {
  bad = each(F64.nan(), F64.infinity(), -F64.infinity())
  x = each(-0.0, 3.0, -7e5, 1e-9)
  order = each(1, 3)

  // This is the sign of t - x where the function isn't finite.
  sign = each(-1.0, 0.0, 1.0)
  var culprits = List<u64>()
  expect estimate(t => {
    is_bad = if sign == 0.0 { t == x } else { sign * (t - x) > 0.0 }
    if is_bad { culprits.push(t.bits()) }
    if is_bad { bad } else { t.atan() }
  }, x, order) fails :not_finite(point) and culprits.has(point.bits())
}

// The function turns bad partway, so the stencil that meets it has finite values too.
test "not_finite names a point where the function wasn't finite, if a higher order meets it" {
  good_calls = each(0..70)
  var calls = List<u64>()
  _ = estimate(t => {
    calls.push(t.bits())
    if calls.size > good_calls { F64.nan() } else { t.exp() }
  }, 3.0, 4) catch :not_finite(point) {
    expect calls[good_calls..].has(point.bits())
  }
}

test "a slope that's too large isn't blamed on the bounds" {
  expect estimate(x => 1e308 * (100.0 * x).sin(), 0.0, 1, Bounds {
    low: -0.1,
    high: 0.1,
  }) fails :overflow
}

test "a derivative that's too large is an overflow, wherever the bounds are" {
  (order, x) = each((1, 1e-200), (2, 1e-120), (3, 1e-90), (4, 1e-70))
  room = each(1e-2, 0.5, 10.0, 1e30) * x
  (below, above) = each((room, room), (0.0, room), (room, 0.0))
  bounds = Bounds { low: x - below, high: x + above }
  expect estimate(t => 1.0 / t, x, order, bounds) fails :overflow
}

test "a side whose slope is too large isn't passed over as an edge" {
  bounds = Bounds { low: -each(1e-1, 1e-5, 1e-20) }
  expect estimate(
    t => if t < 0.0 { 1e308 * (100.0 * t).sin() } else { t },
    0.0,
    1,
    bounds,
  ) fails :overflow
}

data Broken {}

test "the function's own failure ends the search" {
  var calls = 0
  expect estimate(x => {
    calls += 1
    if calls == 5 { fail Broken {} }
    x
  }, 1.0) fails Broken {}

  expect calls == 5
}
