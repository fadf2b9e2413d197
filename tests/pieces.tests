// Tries curves that are made of smooth pieces, as a spline is, at points near a knot but not on it.

import derivatives { Bounds, estimate }
import random { Rng }
import ./helpers { Ends, between, covers, signed_power, sine_derivative }

// A wave, plus size * (t - knot)^degree above the knot.
data Joined { frequency: F64, knot: F64, size: F64, degree: Int, x: F64 }

fn Joined.at(self, t: F64) -> F64 {
  (@frequency * t).sin() + @size * max(t - @knot, 0.0).powi(@degree)
}

fn Joined.truth(self, order: Int) -> F64 {
  u = @frequency * @x
  wave = @frequency.powi(order) * sine_derivative(u, order)
  if @x < @knot { return wave }

  var piece = @size * (@x - @knot).powi(@degree - order)
  for i in 0..order { piece *= F64(@degree - i) }
  wave + piece
}

// How far apart the two pieces are at x is drawn too. It's at least 1e-10, since NOTES.md lets
// rounding hide the distance to a knot.
fn draw(edit rng: Rng, degree: Int) -> Joined {
  x = between(edit rng, -3.0, 3.0)
  distance = signed_power(edit rng, -4.0, -1.5)
  parting = signed_power(edit rng, -10.0, -5.0)
  frequency = between(edit rng, 0.5, 3.0)
  Joined { frequency, knot: x + distance, size: parting / distance.powi(degree), degree, x }
}

// Counts the drawn curves that are called a kink, or whose derivative isn't within the error.
fn misses(draws: Int, degree: Int, order: Int, edge: Ends?) -> Int {
  var rng = random.new(2029), count = 0
  for _ in 0..draws {
    curve = draw(edit rng, degree)
    bounds = match edge {
      some(:low) => Bounds { low: curve.x }
      some(:high) => Bounds { high: curve.x }
      else => Bounds {}
    }

    if not covers(estimate(t => curve.at(t), curve.x, order, bounds), curve.truth(order)) {
      count += 1
    }
  }

  count
}

test "near a knot of any degree, the slope is smooth and within its error" {
  set_time_limit(120s)
  expect misses(250, each(1..=4), 1, each<Ends?>(none, :low, :high)) == 0
}

// This is the rate that README.md gives.
test "near a knot, fewer than 1 in 100 higher derivatives miss" {
  set_time_limit(120s)
  expect misses(300, each(1..=4), each(2..=4), none) < 3
}

test "a cubic piece that starts nearby makes no kink" {
  x = -2.6555201520937297
  knot = -2.6573951528691686
  result = estimate(t => t.sin() - 5.732 * max(t - knot, 0.0).powi(3), x)
  expect covers(result, x.cos() - 3.0 * 5.732 * (x - knot).powi(2), 1e-9)
}

test "a slight kink nearby doesn't shift the slope" {
  x = -2.405603940662445
  expect covers(estimate(t => t.exp() - 1.7e-5 * (t + 2.4045).abs(), x), x.exp() + 1.7e-5, 1e-9)
}

// A longer run found this.
test "a kink is seen for what it is, though few steps are wide enough to get beyond it" {
  x = 1.7080153962521418
  curve = Joined { frequency: 1.8624528, knot: x + 0.00524234, size: 1.4948e-4, degree: 1, x }
  expect covers(estimate(t => curve.at(t), x), curve.truth(1))
}
