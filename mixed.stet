// Estimates a mixed derivative from each quadrant around the point, and says which to report.

import ./agreement { disagree, is_preferable }
import ./ladder { Ladder }
import ./plane { MixedEstimate, Outcome, Plane }
import ./stencil { Side }

// A derivative in two variables. A quadrant is a side of each, with the earlier variable first.
pub type Mixed =
  | smooth(MixedEstimate)
  | kink(MixedKink)
  | spoiled_by(Int)  // This variable's diagonal entry is a kink or a problem.
  | no_room
  | unsettled(Side, Side)  // This quadrant's estimates approach no limit.
  | not_finite(List<F64>)  // The whole point where the function was infinite or NaN.
  | overflow

// The estimates from two quadrants, which differ by more than their errors added together.
pub data MixedKink { one: MixedEstimate, other: MixedEstimate }

const quadrants: [(Side, Side); 4] = [
  (:left, :left),
  (:left, :right),
  (:right, :left),
  (:right, :right),
]

// Here f has just the two variables, so `not_finite` has just their coordinates.
pub fn estimate<E>(
  f: fn(F64, F64) -> F64 fails E,
  first: Ladder,
  second: Ladder,
  stated: F64,
) -> Mixed fails E {
  claim if succeeds { result is not :spoiled_by(_) }

  plane = Plane.fit(f, first, second, stated)
  outcomes = quadrants.map(quadrant => plane.run(f, quadrant))
  judge(outcomes, plane.run(f, plane.middle()))
}

// Says what to report, given the outcome in each quadrant, and that of the most balanced stencil.
fn judge(outcomes: [Outcome], middle: Outcome) -> Mixed {
  require outcomes.size == quadrants.size
  claim result is not :spoiled_by(_)

  // It's a kink just when two quadrants disagree, and then it holds two that do.
  claim (result is :kink(_)) == any j in 0..outcomes.size {
    any i in 0..j {
      outcomes[i] is :found(a) and outcomes[j] is :found(b) and are_apart(a, b)
    }
  }

  claim if result is :kink(kink) {
    was_found(kink.one, outcomes)
      and was_found(kink.other, outcomes)
      and are_apart(kink.one, kink.other)
  }

  // A smooth result hides no quadrant's problem. If it's not a quadrant's own, it agrees with each.
  claim if result is :smooth(found) {
    (every outcome in outcomes { outcome is :found(_) | :no_room })
      and (was_found(found, outcomes)
        or (was_found(found, [middle]) and agrees_with(found, outcomes)))
  }

  // A problem is one that a quadrant met, and one quadrant with room is enough.
  claim (result is :no_room) == every outcome in outcomes { outcome is :no_room }
  claim if result is :overflow {
    any outcome in outcomes { outcome is :overflow }
  }

  claim if result is :unsettled(a, b) {
    any i in 0..outcomes.size { quadrants[i] == (a, b) and outcomes[i] is :unsettled }
  }

  claim if result is :not_finite(point) {
    point.size == 2 and any outcome in outcomes {
      outcome is :not_finite((s, t)) and identical(point[0], s) and identical(point[1], t)
    }
  }

  for j, later in outcomes {
    for earlier in outcomes[..j] {
      if earlier is :found(one) and later is :found(other) and disagree(one, other) {
        return :kink(MixedKink { one, other })
      }
    }
  }

  var estimates = List<MixedEstimate>()
  for i, outcome in outcomes {
    invariant every found in estimates { was_found(found, outcomes) }
    invariant every k in 0..i {
      outcomes[k] is :no_room
        or (outcomes[k] is :found(found) and any listed in estimates { identical(listed, found) })
    }

    match outcome {
      :found(found) => estimates.push(found)
      :no_room => {}
      :not_finite((s, t)) => return :not_finite([s, t])
      :overflow => return :overflow
      :unsettled => return :unsettled(quadrants[i].0, quadrants[i].1)
    }
  }

  best = estimates.min_by(found => found.error) else return :no_room
  :smooth(
    if middle is :found(central) and is_preferable(central, estimates) { central } else { best }
  )
}

// The rest of this file defines the words in `judge`'s claims.

spec fn are_apart(a: MixedEstimate, b: MixedEstimate) -> Bool {
  (a.value - b.value).abs() > a.error + b.error
}

spec fn was_found(estimate: MixedEstimate, outcomes: [Outcome]) -> Bool {
  any outcome in outcomes { outcome is :found(found) and identical(found, estimate) }
}

spec fn agrees_with(estimate: MixedEstimate, outcomes: [Outcome]) -> Bool {
  every outcome in outcomes {
    if outcome is :found(found) { not are_apart(estimate, found) }
  }
}
