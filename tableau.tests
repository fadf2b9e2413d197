import ./stencil { Side, Stencil }

// Returns the rows for a slope at 1, as the step halves from 0.5.
fn rows_of(f: fn(F64) -> F64, side: Side, count: Int) -> List<Row> {
  stencil = Stencil.of(side, 1) else panic("the order is small")
  var tableau = Tableau(1, side.power), rows = List<Row>()
  for i in 0..count {
    step = 0.5.ldexp(-i)
    points = stencil.points(1.0, step)
    difference = stencil.difference(step, points, points.map(x => f(x)), 0.0)
    if tableau.add(step, difference) is some(row) { rows.push(row) }
  }

  rows
}

test "extrapolation reaches the slope while the step is still large" {
  row = rows_of(x => x.exp(), each(Side.all), 10)[7]
  expect row.step > 9e-4
  expect row.value.is_near(1.0.exp(), 1e-11)
}

// The gap estimates the error, and doesn't bound it.
test "a row is off by at most its rounding and twice its gap" {
  for row in rows_of(x => x.exp(), each(Side.all), 40) {
    expect row.value.is_near(1.0.exp(), 2.0 * row.gap + row.rounding)
  }
}

test "steps that leave the function's domain are forgotten" {
  rows = rows_of(x => (x - 0.9).ln(), :left, 14)
  expect rows[0].step == 0.5.ldexp(-5)
  expect rows[8].value.is_near(10.0, 1e-9)
}
