// Tries curves that are made of smooth pieces, as a spline is, at points near a knot but not on it.

import derivatives { estimate }
import ./helpers { covers }

test "a cubic piece that starts nearby makes no kink" {
  x = -2.6555201520937297
  knot = -2.6573951528691686
  result = estimate(t => t.sin() - 5.732 * max(t - knot, 0.0).powi(3), x)
  expect covers(result, x.cos() - 3.0 * 5.732 * (x - knot).powi(2), 1e-9)
}

test "a slight kink nearby doesn't shift the slope" {
  x = -2.405603940662445
  expect covers(estimate(t => t.exp() - 1.7e-5 * (t + 2.4045).abs(), x), x.exp() + 1.7e-5, 1e-9)
}
