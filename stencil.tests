fn stencil(side: Side, order: Int) -> Stencil {
  Stencil.of(side, order) else panic("the order is small")
}

expect stencil(:left, 2).points(1.0, 0.25) == [0.5, 0.75, 1.0]
expect stencil(:right, 1).points(1.0, 0.25) == [1.0, 1.25]
expect stencil(:central, 3).points(0.0, 1.0) == [-2.0, -1.0, 0.0, 1.0, 2.0]
expect Stencil.beyond(:left).points(1.0, 0.25) == [0.5, 0.75]
expect Stencil.beyond(:right).points(1.0, 0.25) == [1.25, 1.5]
expect stencil(:central, 2).per_step(1e-300, 1e-200).is_near(1e100, 1e85)

test "a stencil gives the highest derivative of a power" {
  (order, factorial) = each((1, 1.0), (2, 2.0), (3, 6.0), (4, 24.0), (5, 120.0))
  chosen = stencil(each(Side.all), order)
  values = chosen.points(3.0, 0.5).map(x => x.powi(order))
  expect chosen.apply(values, 0.5) == factorial
}
