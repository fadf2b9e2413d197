import ./samples { Bounds }

fn plane_at(f: fn(F64, F64) -> F64, x: F64, y: F64, bounds: Bounds = Bounds {}) -> Plane {
  Plane.fit(
    f,
    Ladder.measure(s => f(s, y), x, bounds, 0.0),
    Ladder.measure(t => f(x, t), y, bounds, 0.0),
    0.0,
  )
}

fn growth(x: F64, y: F64) -> F64 { (x + 2.0 * y).exp() }

test "every stencil finds the mixed derivative" {
  sides = (each(Side.all), each(Side.all))
  expect plane_at(growth, 0.0, 1.0).run(growth, sides) is :found(found)
    and found.sides == sides
    and found.value.is_near(2.0 * 2.0.exp(), found.error)
    and found.error < 1e-6
}

fn lopsided(x: F64, y: F64) -> F64 { (1e9 * x).sin() * y.ln() }

test "each variable's step follows its own scale" {
  expect plane_at(lopsided, 1e-9, 1e12).run(lopsided, (:central, :central)) is :found(found)
    and 1e-12 < found.steps.0 < 1e-9
    and 1e9 < found.steps.1 < 1e12
    and found.value.is_near(1e-3 * 1.0.cos(), found.error)
    and found.error < 1e-11
}

test "in a corner, only one quadrant has room" {
  plane = plane_at(growth, 0.0, 1.0, Bounds { low: 0.0, high: 1.0 })
  sides = (each(Side.all), each(Side.all))
  expect plane.middle() == (:right, :left)
  expect (plane.run(growth, sides) is :no_room) == (sides != (:right, :left))
}
