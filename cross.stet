// The stencil of a mixed derivative: the slope, in one variable, of the slopes in another.

import ./stencil { Difference, Stencil, smallest_float, steep_ratio }

// One variable's part of the stencil, at one step.
pub data Arm { weights: List<F64>, points: List<F64>, step: F64 }

pub fn Arm.new(slope: Stencil, x: F64, step: F64) -> Arm {
  Arm { weights: slope.weights, points: slope.points(x, step), step }
}

// `values[i][j]` is the function's value at the first arm's point i and the second's point j.
pub data Cross { first: Arm, second: Arm, values: List<List<F64>> }

pub fn Cross.sample<E>(f: fn(F64, F64) -> F64 fails E, take first: Arm, take second: Arm) -> Cross
    fails E {
  values = first.points.map(s => second.points.map(t => f(s, t)))
  Cross { first, second, values }
}

// `noise` is how far the values are known to be off, apart from their own rounding.
pub fn Cross.difference(self, noise: F64) -> Difference {
  Difference {
    value: @per_area(@sum()),
    rounding: max(@per_area(@rounding_of_sum(noise)), smallest_float),
    gain: @per_area(@total_weight((_, _) => 1.0)),
    magnitude: @values.flat_map(row => row.map(value => value.abs())).max()
      else panic("a stencil has points"),
  }
}

// Whether the difference overflows, and not just because tiny steps magnify its rounding.
pub fn Cross.is_too_steep(self, noise: F64) -> Bool {
  not @per_area(@sum()).is_finite() and @sum().abs() > steep_ratio * @rounding_of_sum(noise)
}

// Returns a point where the function isn't finite, if the stencil has one.
pub fn Cross.bad_point(self) -> (F64, F64)? {
  for i, row in @values {
    if row.find_where(value => not value.is_finite()) is some(j) {
      return (@first.points[i], @second.points[j])
    }
  }

  none
}

// Each arm's weights add up to 0, so this can subtract first, which spares it a large common part.
fn Cross.sum(self) -> F64 {
  var total = 0.0
  for i, across in @first.weights {
    for j, along in @second.weights {
      total += across * along * ((@values[i][j] - @values[i][0]) - (@values[0][j] - @values[0][0]))
    }
  }

  total
}

// Supposes that each value is off in its last place, and that both of its coordinates are too.
fn Cross.rounding_of_sum(self, noise: F64) -> F64 {
  var first_rise = 0.0, second_rise = 0.0
  for i, row in @values {
    for j, value in row {
      if i > 0 {
        first_rise = max(first_rise, (value - @values[i - 1][j]).abs())
      }

      if j > 0 { second_rise = max(second_rise, (value - row[j - 1]).abs()) }
    }
  }

  @total_weight((i, j) => {
    from_value = F64.epsilon() * @values[i][j].abs()
    from_point = @first.slip(i) * first_rise + @second.slip(j) * second_rise
    max(from_value + from_point, max(noise, smallest_float))
  })
}

// Returns the rounding of a point, in steps.
fn Arm.slip(self, at: Int) -> F64 { F64.epsilon() * (@points[at].abs() / @step) }

// Adds up an amount for each point, times the size of its weight.
fn Cross.total_weight(self, amount: fn(Int, Int) -> F64) -> F64 {
  var total = 0.0
  for i, across in @first.weights {
    for j, along in @second.weights { total += (across * along).abs() * amount(i, j) }
  }

  total
}

// Divides by both steps. If they're far apart, dividing by one alone could overflow or underflow
// where the result doesn't. If both are huge or both tiny, their product could.
fn Cross.per_area(self, amount: F64) -> F64 {
  if (@first.step < 1.0) == (@second.step < 1.0) {
    amount / @first.step / @second.step
  } else {
    amount / (@first.step * @second.step)
  }
}
