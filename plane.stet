// Runs a mixed derivative's stencil down the steps of two variables at once.
//
// Both steps shrink by the same ratio, so the error is a series in either one of them. The tableau
// and the verdict then work as they do for a second derivative in one variable.

import ./cross { Arm, Cross }
import ./agreement { Uncertain }
import ./descent { Descent }
import ./ladder { Ladder, Noise }
import ./stencil { Side, Stencil }
import ./tableau { Tableau }
import ./verdict

// Where the function is 0 all around, rounding never takes over. Each step costs four calls, so a
// descent ends after this many rows that show no shape.
const most_calm_rows = 24

// A scale that's off by less than this factor does no harm.
const refit_ratio = 4.0

// In each pair, the earlier variable comes first.
pub data MixedEstimate {
  value: F64,
  error: F64,           // The true derivative is very likely within this distance of the value.
  steps: (F64, F64),    // The smallest spacings that the value was extrapolated from.
  sides: (Side, Side),  // Where the stencil lay.
} where value.is_finite() and error.is_finite() and error >= 0.0 and steps.0 > 0.0 and steps.1 > 0.0

pub MixedEstimate is Uncertain {
  fn value_and_error(self) -> (F64, F64) { (@value, @error) }
}

pub type Outcome = descent.Outcome<MixedEstimate, (F64, F64)>

pub type Plane { first: Ladder, second: Ladder, noise: Noise }

// Fits each variable's ladder to a line beside its axis. Where that line lies depends on the other
// variable's scale, so the first variable is fitted again if that was misjudged.
pub fn Plane.fit<E>(
  f: fn(F64, F64) -> F64 fails E,
  first: Ladder,
  second: Ladder,
  stated: F64,
) -> Plane fails E {
  guess = second.nearby()
  var across = first.beside(second).fitted(s => f(s, guess), stated)
  x = across.nearby()
  along = second.beside(first).fitted(t => f(x, t), stated)
  y = along.nearby()
  ratio = ((y - second.x) / (guess - second.x)).abs()
  if not 1.0 / refit_ratio < ratio < refit_ratio {
    across = first.beside(along).fitted(s => f(s, y), stated)
  }

  Plane { first: across, second: along, noise: across.noise.or_larger(along.noise) }
}

// Returns the sides of the most balanced stencil that has room.
pub fn Plane.middle(self) -> (Side, Side) { (@first.middle(), @second.middle()) }

// Estimates the mixed derivative from one side of each variable, or from both.
pub fn Plane.run<E>(self, f: fn(F64, F64) -> F64 fails E, sides: (Side, Side)) -> Outcome fails E {
  (descent, steps) = @descend(f, sides)
  if descent.steps_taken == 0 { return :no_room }

  descent.outcome(@noise.is_stated, sides == (:central, :central), choice => {
    value = descent.rows[choice.index].value
    MixedEstimate { value, error: choice.error, steps: steps[choice.index], sides }
  })
}

// Returns the descent, and the two steps of each of its rows.
fn Plane.descend<E>(
  self,
  f: fn(F64, F64) -> F64 fails E,
  sides: (Side, Side),
) -> (Descent<(F64, F64)>, List<(F64, F64)>) fails E {
  (across, along) = (Stencil.slope(sides.0), Stencil.slope(sides.1))
  (first_steps, second_steps) = (@first.steps_on(sides.0), @second.steps_on(sides.1))
  var tableau = Tableau(2, min(sides.0.power, sides.1.power)), steps = List<(F64, F64)>()
  met_edge = @first.meets_edge(sides.0) or @second.meets_edge(sides.1)
  var descent = Descent<(F64, F64)> { met_edge }
  for i in 0..min(first_steps.size, second_steps.size) {
    (h, k) = (first_steps[i], second_steps[i])
    cross = Cross.sample(f, Arm(across, @first.x, h), Arm(along, @second.x, k))
    descent.steps_taken += 1
    row = tableau.add(h, cross.difference(@noise.level)) else {
      descent.obstacle = if cross.bad_point() is some(point) {
        :not_finite(point)
      } else {
        :overflow
      }

      if cross.is_too_steep(@noise.level) { descent.is_too_steep = true }
      continue
    }

    descent.obstacle = none
    descent.rows.push(row)
    steps.push((h, k))
    calm_rows = descent.rows.size - verdict.end_of_loud(descent.rows)
    if verdict.is_finished(descent.rows) or calm_rows == most_calm_rows { break }
  }

  (descent, steps)
}
