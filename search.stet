// Measures a function's noise around a point, and then searches there for its derivatives.

import ./gross { Gross }
import ./noise
import ./probe { Descent, Outcome, Probe }
import ./profile { Profile }
import ./samples { Bounds, Samples }
import ./shape
import ./single
import ./sizes { Sizes }
import ./slopes { Slopes }
import ./stencil { Side, Stencil }
import ./steps { WidestSteps, fewest_telling_steps, steps_around }
import ./tableau { Row }
import ./tail
import ./verdict

// Where the noise is this many times what was stated, the statement tells nothing.
const negligible_ratio = 100.0

// Noise that's this many times the rounding of f(x) calls for wider steps in a mixed entry.
const heavy_ratio = 100.0

// Where a descent can begin on one side. From `widest` on, the steps are within the function's
// scale. The most accurate slope starts at `best`, which is smaller if the rounding shrinks too.
pub data Reach { widest: F64, best: F64 }

pub type Search {
  pub readonly probe: Probe,
  ripple_step: F64 = F64.infinity(),  // A step that can follow what may be a faint ripple.
}

// Measures f's noise around x, and how wide a step may be. The noise is at least the stated one.
// Returns none if f(x) isn't finite. It chooses its own steps, unless it's given some.
pub fn Search.start<E>(
  f: fn(F64) -> F64 fails E,
  x: F64,
  bounds: Bounds,
  stated: F64 = 0.0,
  take steps: List<F64>? = none,
  seeks_knots: Bool = true,
) -> Search? fails E {
  require bounds.allows(x)
  claim if succeeds and result is none {
    any samples.call(_, point) returned value { identical(point, x) and not value.is_finite() }
  }

  var search = Search {
    probe: Probe { x, steps: steps else steps_around(x, bounds), samples: Samples(bounds) },
  }

  center = search.probe.samples.at(f, [x]) else panic("x is within the bounds")
  if not center[0].is_finite() { return none }

  var slopes = Slopes.sample(f, edit search.probe)
  seen = search.probe.samples.seen()
  search.probe.size =
    sizes.measure(center[0], seen, slopes.left.rows, slopes.right.rows, slopes.meets_edge())
  if single.has_rounded(seen) {
    search.allow_for_single(f, center[0], stated)
    slopes = Slopes.sample(f, edit search.probe)
  }

  if seeks_knots and search.probe.size.is_near_zero() { search.seek_knot(f, edit slopes) }
  if search.probe.size.is_near_zero() or search.probe.size.is_tiny() {
    search.allow_for_profile(f, edit slopes, stated)
  }

  search.measure(f, center[0], slopes, stated)
  search
}

// Measures the noise that's the same at every step, and limits the steps.
fn Search.measure<E>(
  edit self,
  f: fn(F64) -> F64 fails E,
  center: F64,
  take first: Slopes,
  stated: F64,
) fails E {
  var slopes = first
  finest = if @probe.size.is_near_zero() { slopes.finest_rounding() } else { none }

  height = tail.height_above_zero(center, @probe.samples.seen(), slopes.meets_edge())
  gross = if @probe.size.is_near_zero() {
    Gross.near_zero(f, edit @probe, slopes, height)
  } else {
    Gross.away_from_zero(f, edit @probe, slopes, height)
  }

  // An F32's rounding and stray values needn't show in these rows, so no stated noise overrules
  // them.
  least = max(@probe.noise.level, gross.stray)
  @probe.noise.level = max(least, gross.plateau)
  if @probe.noise.level == 0.0 { @allow_for_sparse(f, edit slopes, height, stated) }

  // A faint tail would pass for slight noise, so it has to be found first. Any gross noise
  // changes the rows that it's found in.
  if @probe.noise.level == 0.0 {
    @probe.widest = @tail_steps(slopes)
  } else {
    noisy = Slopes.sample(f, edit @probe)
    @probe.widest = @tail_steps(noisy)
  }

  // Steps that follow a ripple give an error that covers its slope, and that of the curve under it.
  @probe.widest = @probe.widest
    .within(gross.clear_of_knots)
    .within(WidestSteps { left: @ripple_step, right: @ripple_step })

  slight =
    max(@slight_noise(slopes.left, :left, finest), @slight_noise(slopes.right, :right, finest))
  @probe.noise.raise_to(slight)
  if stated > 0.0 {
    @allow_for_stated(f, stated, least, slopes.left.rows, slopes.right.rows)
  } else if @probe.size.is_near_zero() and gross.plateau == 0.0 {
    @probe.noise.excess = max(noise.excess(slopes.left.rows), noise.excess(slopes.right.rows))
  }
}

// Near a zero, a knot can be so close that the rounding at the wider steps hides it. The slopes
// then disagree. So this follows them for as long as that rounding shrinks, and keeps what that
// shows.
fn Search.seek_knot<E>(edit self, f: fn(F64) -> F64 fails E, edit slopes: Slopes) fails E {
  if slopes.is_balanced(@probe) { return }

  left = @probe.descend(f, Stencil.slope(:left), F64.infinity(), is_thorough: true)
  right = @probe.descend(f, Stencil.slope(:right), F64.infinity(), is_thorough: true)
  if verdict.end_of_loud(left.rows) > slopes.left.rows.size
      or verdict.end_of_loud(right.rows) > slopes.right.rows.size {
    slopes = Slopes { left, right }
    @probe.slope_depth = slopes.last_step()
  }
}

// Measures the noise at each distance, and takes the slopes again if there is any.
fn Search.allow_for_profile<E>(
  edit self,
  f: fn(F64) -> F64 fails E,
  edit slopes: Slopes,
  stated: F64,
) fails E {
  if not @find_profile(f, slopes, stated) { return }
  if @probe.size.is_near_zero() { @probe.slope_depth = slopes.last_step() }
  slopes = Slopes.sample(f, edit @probe)
}

// Returns whether it found any noise.
fn Search.find_profile<E>(edit self, f: fn(F64) -> F64 fails E, slopes: Slopes, stated: F64) -> Bool
    fails E {
  // A tail that has all but underflowed is in stairs from its very hump on.
  if @probe.size.is_tail and @probe.size.center < F64.smallest_normal() { return false }

  var measured = Profile()
  @measure_side(f, edit measured, slopes.left, :left, stated)
  @measure_side(f, edit measured, slopes.right, :right, stated)
  if measured.is_empty() or measured.is_in_doubt() {
    if stated == 0.0 { @ripple_step = measured.ripple_step }
    return false
  }

  @probe.noise.profile = measured
  true
}

fn Search.measure_side<E>(
  edit self,
  f: fn(F64) -> F64 fails E,
  edit measured: Profile,
  slope: Descent,
  side: Side,
  stated: F64,
) fails E {
  misfits = @probe.misfits(slope.rows, side)
  (size, sign) = (@probe.size, if side == :left { -1.0 } else { 1.0 })
  measured.measure(
    distance => (@probe.samples.at(f, [@probe.x + sign * distance])
      else panic("it's between two samples"))[0],
    misfits,
    size,
    not verdict.ends_quietly(slope.rows),
    stated,
  )
}

// Where roundings cancel at most points, as they do along a contour, the few values that are off
// make no plateau. f(x) may even be the only one.
fn Search.allow_for_sparse<E>(
  edit self,
  f: fn(F64) -> F64 fails E,
  edit slopes: Slopes,
  height: F64?,
  stated: F64,
) fails E {
  if not @probe.size.is_near_zero() and @probe.noise.profile.is_empty() and slopes.is_deep() {
    @allow_for_profile(f, edit slopes, stated)
  }

  // A tail's stray values have been looked for already.
  if @probe.size.is_tail or (height is not none and not @probe.size.is_tiny()) { return }
  limit = @probe.size.center_limit()
  level =
    max(noise.center_level(slopes.left.rows, limit), noise.center_level(slopes.right.rows, limit))
  if level == 0.0 { return }

  // A central slope gives f(x) no weight, so only a real jump makes it drift too.
  central = @probe.slope(f, :central, slopes.last_step())
  if not noise.is_steady(central.rows.last_items(noise.stray_rows)) { @probe.noise.level = level }
}

// Goes by the stated noise, or `least`, unless the slopes' rows show more.
fn Search.allow_for_stated<E>(
  edit self,
  f: fn(F64) -> F64 fails E,
  stated: F64,
  least: F64,
  left: [Row],
  right: [Row],
) fails E {
  known = max(stated, least)
  level = max(
    noise.at_least(known, @probe.noise.level, left),
    noise.at_least(known, @probe.noise.level, right),
  )
  if level > negligible_ratio * stated { return }

  @probe.noise.is_stated = true
  @probe.noise.level = level

  // The limits on the steps may have come from a ripple that's within the noise.
  if level == known { @probe.widest = WidestSteps {} }

  // With this much noise, a few rows can be quiet by chance. So look at every step that was
  // sampled.
  deepest = [left, right].filter_map(rows => rows.last()?.step).min() else F64.infinity()
  @narrow_to_shape(f, 1, deepest)
}

// Gets ready to search at this order. A curve may have a shape that only a higher order shows.
pub fn Search.prepare<E>(edit self, f: fn(F64) -> F64 fails E, order: Int) fails E {
  if @probe.noise.is_stated and order > 1 {
    detail = @probe.detail(f, :central)
    @narrow_to_shape(f, order, detail)
  }
}

// Limits the steps to the curve's width. That may only show on one side, but it holds for both.
fn Search.narrow_to_shape<E>(edit self, f: fn(F64) -> F64 fails E, order: Int, detail: F64)
    fails E {
  var limit = F64.infinity()
  for side in [Side.left, :right] {
    stencil = Stencil.of(side, order) else return
    widest = shape.widest_step(@probe.descend(f, stencil, detail).rows)

    // Bends that last until the steps run out come from a slight jump, or noise that wasn't stated.
    if @probe.steps.count(step => step <= widest) >= fewest_telling_steps {
      limit = min(limit, widest)
    }
  }

  @probe.widest = WidestSteps {
    left: min(@probe.widest.left, limit),
    right: min(@probe.widest.right, limit),
  }
}

// Counts the rounding of f's values as noise. If it rounds its point too, this drops the steps that
// fit on one tread, where the slope is an artifact, unless the stated noise covers those stairs.
fn Search.allow_for_single<E>(edit self, f: fn(F64) -> F64 fails E, center: F64, stated: F64)
    fails E {
  // Near a zero, an F32's rounding at x says nothing about that of the other values.
  @probe.noise.is_each_single = @probe.size.is_near_zero()
  @probe.noise.level = max(single.rounding(center), stated)
  left = @probe.slope(f, :left)
  right = @probe.slope(f, :right)
  if single.tread_width(@probe.x, left.rows, right.rows) is some(width) {
    @probe.steps.retain(step => step > width)
  }

  // The rest of the noise is measured as if none were stated.
  @probe.noise.level = single.rounding(center)
}

fn Search.tail_steps(self, slopes: Slopes) -> WidestSteps {
  left = if @probe.slope_depth.is_finite() {
    verdict.until_quiet(slopes.left.rows)
  } else {
    slopes.left.rows[..]
  }

  right = if @probe.slope_depth.is_finite() {
    verdict.until_quiet(slopes.right.rows)
  } else {
    slopes.right.rows[..]
  }

  WidestSteps { left: @tail_step(left, right), right: @tail_step(right, left) }
}

// A hump among the steps where the profile found noise is just that noise.
fn Search.tail_step(self, rows: [Row], opposite: [Row]) -> F64 {
  step = tail.widest_step(rows, opposite)
  if step < @probe.noise.profile.start { F64.infinity() } else { step }
}

fn Search.slight_noise(self, slope: Descent, side: Side, finest: F64?) -> F64 {
  noise.slight_level(slope.rows.filter(row => row.step <= @probe.widest.on(side)), finest)
}

// Estimates a derivative from one side, or from both at once.
pub fn Search.run<E>(edit self, f: fn(F64) -> F64 fails E, side: Side, order: Int) -> Outcome
    fails E {
  claim if succeeds and result is :found(found) { found.side == side }
  claim if succeeds and result is :not_finite(point) {
    @probe.samples.value_at(point) is some(value) and not value.is_finite()
  }

  stencil = Stencil.of(side, order) else return :overflow
  depth = if order == 1 and side != :central { @probe.slope_depth } else { F64.infinity() }
  detail = min(@probe.detail(f, side), depth)
  if order > 1 { @seek_deep_noise(f, stencil, detail) }
  @probe.outcome_of(@probe.descend(f, stencil, detail), side)
}

// A slope can settle before it meets the noise that keeps a higher order from doing so. This looks
// for it as far down as that order goes.
fn Search.seek_deep_noise<E>(edit self, f: fn(F64) -> F64 fails E, stencil: Stencil, detail: F64)
    fails E {
  side = stencil.side
  if side == :central or @probe.noise.is_stated or not @probe.noise.profile.is_empty() { return }
  descent = @probe.descend(f, stencil, detail)
  if not verdict.is_deep(descent.rows) { return }

  slope = @probe.slope(f, side, descent.rows[descent.rows.size - 1].step)
  _ = @find_profile(
    f,
    if side == :left {
      Slopes { left: slope, right: Descent {} }
    } else {
      Slopes { left: Descent {}, right: slope }
    },
    0.0,
  )
}

// Allows for noise that was found elsewhere.
pub fn Search.allow_for(edit self, level: F64) { @probe.noise.raise_to(level) }

// Returns none if this side has no slope.
pub fn Search.reach<E>(edit self, f: fn(F64) -> F64 fails E, side: Side) -> Reach? fails E {
  rows = @probe.slope(f, side).rows
  choice = try verdict.choose(rows, @probe.noise.is_stated)

  // A fractional power has no scale, and tiny steps would only let the rounding hide it.
  if verdict.start_of_drift(rows, @probe.noise.is_stated) is some(at) {
    step = @first_step(rows, at)
    return Reach { widest: step, best: step }
  }

  // Where the noise shrinks with the step, many rows are about as good. A second derivative does
  // far better at the widest of them.
  is_heavy = @probe.noise.profile.at(rows[choice.index].step)
    > heavy_ratio * F64.epsilon() * @probe.size.center
  best = if is_heavy and not @probe.noise.is_stated {
    verdict.widest_good(rows, choice)
  } else {
    choice.index
  }

  loud_end = verdict.course(rows, @probe.noise.is_stated).loud_end
  Reach { widest: @first_step(rows, min(loud_end, choice.index)), best: @first_step(rows, best) }
}

// Returns the widest step that one of the rows rests on, as far as the limits on the steps allow.
fn Search.first_step(self, rows: [Row], at: Int) -> F64 {
  @probe.steps[max(@position_of(rows[at]) - rows[at].column, @position_of(rows[0])) - 2]
}

fn Search.position_of(self, row: Row) -> Int {
  @probe.steps.find(row.step) else panic("a row comes from one of the steps")
}
