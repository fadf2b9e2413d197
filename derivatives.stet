// Estimates the derivatives of a function that can only be called.

pub module

import ./agreement { disagree, is_preferable }
import ./probe { Outcome }
import ./samples
import ./search { Search }
import ./stencil
import ./steps { steps_around }

pub type Bounds = samples.Bounds
pub type Estimate = probe.Estimate
pub type Side = stencil.Side

// A kink has no single derivative, so a caller has to say what to do about one.
pub type Derivative = smooth(Estimate) | kink(Kink)

// The derivatives from the two sides, at the lowest order where they differ by more than their
// errors. That may be below the order that was asked for: |x| has no second derivative at 0, though
// it's 0 on both sides.
pub data Kink { order: Int, left: Estimate, right: Estimate }

pub type Problem =
  | order_below_one
  | out_of_bounds    // The point isn't a finite number within the bounds.
  | invalid_noise    // The stated noise is negative, NaN or infinite.
  | no_room          // The bounds are too close to the point on both sides.
  | not_finite(F64)  // The function is infinite or NaN here, and a smaller step didn't help.
  | overflow         // The derivative or its error is too large for an F64.
  | unsettled(Unsettled)

// The estimates of this order, from this side, don't approach a limit. The function may jump or be
// vertical there, or vary faster than floats can follow.
pub data Unsettled { order: Int, side: Side }

pub Problem is Shown {
  fn text(self) -> Text {
    match self {
      :order_below_one => "the order of a derivative has to be at least 1"
      :out_of_bounds => "the point isn't a finite number within the bounds"
      :invalid_noise => "the noise has to be a finite number that isn't negative"
      :no_room => "the bounds leave no room for a stencil"
      :not_finite(point) => "the function isn't finite at {point}"
      :overflow => "the derivative or its error is too large for an F64"
      :unsettled(stuck) =>
        "the derivative of order {stuck.order} doesn't settle on the {stuck.side.name}"
    }
  }
}

// Estimates the derivative of f at x, and only calls f within the bounds. If f fails, so does this.
// `noise` is the most that any of f's values may be off from the curve that's meant.
pub fn estimate<E>(
  f: fn(F64) -> F64 fails E,
  x: F64,
  order: Int = 1,
  bounds: Bounds = Bounds {},
  noise: F64 = 0.0,
) -> Derivative fails Problem | E {
  claim before samples.call(_, point) { point.is_finite() and bounds.low <= point <= bounds.high }

  // A kink holds the estimates that were found on the two sides, and they disagree. At each lower
  // order they agreed.
  claim if succeeds and result is :kink(kink) {
    1 <= kink.order <= order
      and kink.left.side == :left
      and kink.right.side == :right
      and are_apart(kink.left, kink.right)
      and was_found(kink.left, kink.order)
      and was_found(kink.right, kink.order)
      and sides_agree_up_to(kink.order - 1)
  }

  // A smooth result is an estimate that was found for this order, and the sides agreed at every
  // order. A central one agrees with each of them too.
  claim if succeeds and result is :smooth(found) {
    sides_agree_up_to(order) and was_found(found, order)
  }

  claim if succeeds and result is :smooth(found) and found.side == :central {
    agrees_with(found, :left, order) and agrees_with(found, :right, order)
  }

  // A noise that makes no sense is refused before f is called, but after the order and the point.
  claim if not (noise.is_finite() and noise >= 0.0) {
    samples.call never called
      and if order < 1 {
        fails :order_below_one
      } else if x.is_finite() and bounds.low <= x <= bounds.high {
        fails :invalid_noise
      } else {
        fails :out_of_bounds
      }
  }

  // It only refuses for the reason that it gives, so one side with room is enough.
  claim if fails :order_below_one { order < 1 }
  claim if fails :out_of_bounds { not (x.is_finite() and bounds.low <= x <= bounds.high) }
  claim if fails :invalid_noise { not (noise.is_finite() and noise >= 0.0) }
  claim if fails :no_room {
    any lower in 1..=order { has_no_room(:left, lower) and has_no_room(:right, lower) }
  }

  claim if fails :overflow { Search.run returned :overflow }

  // The search's own claims say that the function wasn't finite at such a point.
  claim if fails :not_finite(point) {
    (Search.start returned none and identical(point, x))
      or any Search.run returned :not_finite(named) { identical(named, point) }
  }

  claim if fails :unsettled(stuck) {
    stuck.order <= order
      and Search.run(side: stuck.side, order: stuck.order) returned :unsettled
      and sides_agree_up_to(stuck.order - 1)
  }

  if order < 1 { fail Problem.order_below_one }
  if not bounds.allows(x) { fail Problem.out_of_bounds }
  if not noise.is_finite() or noise < 0.0 { fail Problem.invalid_noise }

  estimate_down(f, x, order, bounds, noise, steps_around(x, bounds))
}

// Estimates from these steps, for a request that has been checked.
internal fn estimate_down<E>(
  f: fn(F64) -> F64 fails E,
  x: F64,
  order: Int,
  bounds: Bounds,
  noise: F64,
  take steps: List<F64>,
) -> Derivative fails Problem | E {
  require order >= 1

  var search = Search.start(f, x, bounds, noise, steps) else fail Problem.not_finite(x)
  var sides = List<Estimate>()
  for lower in 1..=order {
    invariant sides_agree_up_to(lower - 1)

    search.prepare(f, lower)
    left = one_sided(search.run(f, :left, lower), :left, lower)
    right = one_sided(search.run(f, :right, lower), :right, lower)
    if kink_between(left, right, lower) is some(kink) { return :kink(kink) }
    sides = [left, right].filter_map(side => side)
    prove if left is none { has_no_room(:left, lower) }
    prove if right is none { has_no_room(:right, lower) }
    prove if sides.is_empty() { left is none and right is none }
    if sides.is_empty() { fail Problem.no_room }

    prove every side in sides { side.side != :central and was_found(side, lower) }
    prove sides_agree_at(lower)
  }

  prove every side in sides { side.side != :central }
  prove is_among(sides, :left, order) and is_among(sides, :right, order)

  if search.run(f, :central, order) is :found(central) and is_preferable(central, sides) {
    return :smooth(central)
  }

  best = sides.min_by(side => side.error) else panic("one side had room")
  prove best.side != :central
  :smooth(best)
}

fn kink_between(left: Estimate?, right: Estimate?, order: Int) -> Kink? {
  claim (result is not none)
    == (left is some(a) and right is some(b) and (a.value - b.value).abs() > a.error + b.error)

  kink = Kink { order, left: try left, right: try right }
  if disagree(kink.left, kink.right) { kink } else { none }
}

// Returns none if the point is at an edge, so that this side doesn't count.
fn one_sided(outcome: Outcome, side: Side, order: Int) -> Estimate? fails Problem {
  match outcome {
    :found(found) => found
    :no_room => none
    :not_finite(point) => fail :not_finite(point)
    :overflow => fail :overflow
    :unsettled => fail :unsettled(Unsettled { order, side })
  }
}

// The rest of this file defines the words in `estimate`'s claims.

spec fn are_apart(a: Estimate, b: Estimate) -> Bool {
  (a.value - b.value).abs() > a.error + b.error
}

spec fn was_found(estimate: Estimate, order: Int) -> Bool {
  any Search.run(_, _, side, sought) returned :found(found) {
    side == estimate.side and sought == order and identical(found, estimate)
  }
}

spec fn sides_agree_up_to(highest: Int) -> Bool {
  every order in 1..=highest { sides_agree_at(order) }
}

// Both sides were searched, and gave estimates that agree, unless one of them had no room.
spec fn sides_agree_at(order: Int) -> Bool {
  any Search.run(_, _, left_side, left_order) returned left {
    any Search.run(_, _, right_side, right_order) returned right {
      (left_side, left_order) == (:left, order)
        and (right_side, right_order) == (:right, order)
        and is_smooth(left, right)
    }
  }
}

spec fn is_smooth(left: Outcome, right: Outcome) -> Bool {
  match (left, right) {
    (:found(a), :found(b)) => not are_apart(a, b)
    (:found(_), :no_room) | (:no_room, :found(_)) => true
    else => false
  }
}

spec fn agrees_with(central: Estimate, side: Side, order: Int) -> Bool {
  any Search.run(_, _, searched, sought) returned outcome {
    searched == side
      and sought == order
      and if outcome is :found(found) { not are_apart(central, found) } else { outcome is :no_room }
  }
}

spec fn has_no_room(side: Side, order: Int) -> Bool {
  Search.run(side: side, order: order) returned :no_room
}

// `sides` has what this side's search found, unless it had no room.
spec fn is_among(sides: [Estimate], side: Side, order: Int) -> Bool {
  any Search.run(_, _, searched, sought) returned outcome {
    searched == side
      and sought == order
      and if outcome is :found(found) {
        any listed in sides { identical(listed, found) }
      } else {
        outcome is :no_room
      }
  }
}
