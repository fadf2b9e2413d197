test "a polynomial fits, once there are enough samples for its degree" {
  expect misfits_of(x => x * (1.0 + x * (2.0 - x)), 30).all[3..]
    .all(misfit => not misfit.is_rough())
}

test "the value at the point itself makes no misfit" {
  misfits = misfits_of(x => if x == 0.0 { 0.0 } else { 1.0 + x }, 30)
  expect misfits.all.all(misfit => not misfit.is_rough())
}

test "a subtraction leaves the same misfit at every distance" {
  for misfit in misfits_of(x => (1.0 + x) - 1.0, 50).all[10..] {
    expect misfit.size < F64.epsilon() and misfit.is_rough()
  }
}

test "stairs end in a cliff, and a wave doesn't" {
  stairs = misfits_of(x => 1e-9 * (x / 1e-9).floor(), 60)
  wave = misfits_of(x => x + 1e-9 * (x / 1e-9).sin(), 60)
  expect any at in 0..60 { stairs.is_cliff(at) }
  expect every at in 0..60 { not wave.is_cliff(at) }
}

test "fewer than four samples have no misfit" {
  expect misfits_of(x => x, each(0, 1, 2, 3)).all.is_empty()
}
