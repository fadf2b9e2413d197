test "a point is asked for once" {
  var samples = Samples(Bounds {}), calls = List<F64>()
  for points in [[1.0, 2.0], [2.0, 3.0]] {
    values = samples.at(x => {
      calls.push(x)
      x * x
    }, points)

    expect values == points.map(x => x * x)
  }

  expect calls == [1.0, 2.0, 3.0]
}

test "one point out of bounds stops every call" {
  var samples = Samples(Bounds { low: 0.0 }), calls = 0
  outside = each(-5e-324, F64.infinity(), F64.nan())
  expect samples.at(
    x => {
      calls += 1
      x
    },
    [1.0, outside],
  ) is none
  expect calls == 0
}

test "the ends are within the bounds" {
  var samples = Samples(Bounds { low: 0.0, high: 1.0 })
  expect samples.at(x => x, [0.0, 1.0]) is not none
}
