import ./misfit { misfits_of }

// Returns how each run ends, of those that are erratic and low.
fn endings(f: fn(F64) -> F64) -> List<Ending> {
  misfits = misfits_of(f, 90)
  size = Sizes { center: 0.0, largest: f(0.4).abs() }
  all_in(misfits)
    .filter(run => is_erratic(run) and is_low(run, size))
    .map(run => ending(run, misfits, false))
}

test "neither a curve's shape nor a knot makes a low, erratic run" {
  expect endings(x => x.expm1().powi(2)).is_empty()
  expect endings(x => x + max(x - 1e-6, 0.0)).is_empty()
}

test "a subtraction makes a run that ends in a cliff, even if it's squared" {
  power = each(1, 2)
  expect endings(x => (x.exp() - 1.0).powi(power)).has(:cliff)
}

test "tall stairs make no low run" { expect endings(x => 1e-3 * (x / 1e-3).floor()).is_empty() }

test "a wave makes a run that ends smoothly" {
  expect endings(x => x + 1e-9 * (x / 1e-9).sin()) == [:smooth]
}
