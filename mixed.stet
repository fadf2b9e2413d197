// Estimates a mixed derivative from each quadrant around the point, and says which to report.

import ./ladder { Ladder }
import ./plane { MixedEstimate, Plane }
import ./stencil { Side }

// A derivative in two variables. A quadrant is a side of each, with the earlier variable first.
pub type Mixed =
  | smooth(MixedEstimate)
  | kink(MixedKink)
  | spoiled_by(Int)  // This variable's diagonal entry is a kink or a problem.
  | no_room
  | unsettled(Side, Side)  // This quadrant's estimates approach no limit.
  | not_finite(List<F64>)  // The whole point where the function was infinite or NaN.
  | overflow

// The estimates from two quadrants, which differ by more than their errors added together.
pub data MixedKink { one: MixedEstimate, other: MixedEstimate }

const quadrants: [(Side, Side); 4] = [
  (:left, :left),
  (:left, :right),
  (:right, :left),
  (:right, :right),
]

// Here f has just the two variables, so `not_finite` has just their coordinates.
pub fn estimate<E>(
  f: fn(F64, F64) -> F64 fails E,
  first: Ladder,
  second: Ladder,
  stated: F64,
) -> Mixed fails E {
  plane = Plane.fit(f, first, second, stated)
  var estimates = List<MixedEstimate>(), problems = List<Mixed>()
  for quadrant in quadrants {
    match plane.run(f, quadrant) {
      :found(found) => {
        if estimates.first_where(one => disagree(one, found)) is some(one) {
          return :kink(MixedKink { one, other: found })
        }

        estimates.push(found)
      }
      :no_room => {}
      :not_finite(s, t) => problems.push(:not_finite([s, t]))
      :overflow => problems.push(:overflow)
      :unsettled => problems.push(:unsettled(quadrant.0, quadrant.1))
    }
  }

  if problems.first() is some(problem) { return problem }

  best = estimates.min_by(found => found.error) else return :no_room
  if plane.run(f, plane.middle()) is :found(middle) and is_preferable(middle, estimates) {
    return :smooth(middle)
  }

  :smooth(best)
}

// As in one variable, a central stencil wins a close contest, unless a quadrant saw something that
// it stepped over.
fn is_preferable(middle: MixedEstimate, estimates: [MixedEstimate]) -> Bool {
  estimates.all(found => not disagree(middle, found) and middle.error <= 4.0 * found.error)
}

fn disagree(a: MixedEstimate, b: MixedEstimate) -> Bool {
  (a.value - b.value).abs() > a.error + b.error
}
