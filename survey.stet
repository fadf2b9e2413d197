// Measures a function's noise around a point, and how wide a step may be, and tells the probe.
//
// The noise is read from the rows of the two one-sided slopes, and those rows depend on the noise
// that's allowed for already. So the order matters, and it's this:
//
// 1. Single precision, which the values show by themselves, and which changes every row.
// 2. A profile of the noise at each distance, where the function is small. One level for all the
//    steps would drown the narrow ones, so this gets the first chance to explain the rows.
// 3. Gross noise, which is one level for whatever roughness is left.
// 4. A stray value at x. It looks like a jump, so it's only blamed if no other level was found.
// 5. The limits on the steps. Gross noise hides a tail, so they come after it.
// 6. Slight noise. A faint tail would pass for it, so it's only read within those limits.
// 7. The stated noise, which comes last because it's compared with all that was measured.
//
// `Survey.away_from_zero` and `Survey.near_zero` each take these stages, and add some of their own.

import ./gross { Gross }
import ./noise
import ./probe { Probe }
import ./profile { Profile }
import ./shape
import ./single
import ./sizes
import ./slopes { Slopes }
import ./stencil { Side, Stencil }
import ./steps { WidestSteps, fewest_telling_steps }
import ./tableau { Row }
import ./tail
import ./verdict

// Where the noise is this many times what was stated, the statement tells nothing.
const negligible_ratio = 100.0

type Survey {
  probe: Probe,
  center: F64,  // The value at x.
  stated: F64,
  is_single: Bool,
  slopes: Slopes,
  are_slopes_deepened: Bool = false,  // Whether they're made to go on after they turn quiet.
  ripple_step: F64 = F64.infinity(),  // A step that can follow what may be a faint ripple.
}

// Returns the probe with its noise, which is at least the stated one, and its limits on the steps.
// `center` is the value at x.
pub fn calibrated<E>(
  f: fn(F64) -> F64 fails E,
  take probe: Probe,
  center: F64,
  stated: F64,
  seeks_knots: Bool,
) -> Probe fails E {
  slopes = Slopes.sample(f, edit probe)
  seen = probe.samples.seen()
  probe.size = sizes.measure(center, seen, slopes.left.rows, slopes.right.rows, slopes.meets_edge())

  var survey = Survey { probe, center, stated, is_single: single.has_rounded(seen), slopes }
  if survey.probe.size.is_near_zero() {
    survey.near_zero(f, seeks_knots)
  } else {
    survey.away_from_zero(f)
  }

  survey.probe
}

fn Survey.away_from_zero<E>(edit self, f: fn(F64) -> F64 fails E) fails E {
  if @is_single { @allow_for_single(f) }

  // A function that's tiny all around may be nothing but rounding.
  if @probe.size.is_tiny() { @allow_for_profile(f) }

  height = @tail_height()
  gross = Gross.away_from_zero(f, edit @probe, @slopes, height)
  @probe.noise.raise_to(gross.level())

  // Where roundings cancel at most points, as they do along a contour, the few values that are off
  // make no plateau. f(x) may even be the only one.
  if @probe.noise.level == 0.0 {
    if @probe.noise.profile.is_empty() and @slopes.is_deep() { @allow_for_profile(f) }
    @allow_for_stray_center(f, height)
  }

  @limit_steps(f, gross)
  @allow_for_slight(finest: none)
  if @stated > 0.0 { @allow_for_stated(f, gross) }
}

// Near a zero the values shrink with the step, and so do their rounding and much of their noise.
fn Survey.near_zero<E>(edit self, f: fn(F64) -> F64 fails E, seeks_knots: Bool) fails E {
  if @is_single {
    // An F32's rounding at x says nothing about that of the other values.
    @probe.noise.is_each_single = true
    @allow_for_single(f)
  }

  // This comes before the profile, so that the profile reaches down to the knot.
  if seeks_knots and not @slopes.is_balanced(@probe) { @deepen_to_knot(f) }
  @allow_for_profile(f, keeps_depth: true)

  height = @tail_height()
  gross = Gross.near_zero(f, edit @probe, @slopes, height)
  @probe.noise.raise_to(gross.level())
  if @probe.noise.level == 0.0 { @allow_for_stray_center(f, height) }

  @limit_steps(f, gross)
  @allow_for_slight(@slopes.finest_rounding())
  if @stated > 0.0 {
    @allow_for_stated(f, gross)
  } else if gross.plateau == 0.0 {
    @probe.noise.excess = max(noise.excess(@slopes.left.rows), noise.excess(@slopes.right.rows))
  }
}

// Counts the rounding of f's values as noise. If it rounds its point too, this drops the steps that
// fit on one tread, where the slope is an artifact, unless the stated noise covers those stairs.
fn Survey.allow_for_single<E>(edit self, f: fn(F64) -> F64 fails E) fails E {
  @probe.noise.level = max(single.rounding(@center), @stated)
  coarse = Slopes.sample(f, edit @probe)
  if single.tread_width(@probe.x, coarse.left.rows, coarse.right.rows) is some(width) {
    @probe.steps.retain(step => step > width)
  }

  // The rest of the noise is measured as if none were stated.
  @probe.noise.level = single.rounding(@center)
  @slopes = Slopes.sample(f, edit @probe)
}

// A knot can be so close to a zero that the rounding at the wider steps hides it. So this follows
// the slopes for as long as that rounding shrinks, and keeps them if they show more.
fn Survey.deepen_to_knot<E>(edit self, f: fn(F64) -> F64 fails E) fails E {
  left = @probe.descend(f, Stencil.slope(:left), is_thorough: true)
  right = @probe.descend(f, Stencil.slope(:right), is_thorough: true)
  if verdict.end_of_loud(left.rows) > @slopes.left.rows.size
      or verdict.end_of_loud(right.rows) > @slopes.right.rows.size {
    @slopes = Slopes { left, right }
    @keep_depth()
  }
}

// Makes every later one-sided slope go as deep as the present ones did.
fn Survey.keep_depth(edit self) {
  @probe.slope_depth = @slopes.last_step()
  @are_slopes_deepened = true
}

// Measures the noise at each distance, and takes the slopes again if there is any. They then turn
// quiet sooner, and stop there unless they keep their depth.
fn Survey.allow_for_profile<E>(edit self, f: fn(F64) -> F64 fails E, keeps_depth: Bool = false)
    fails E {
  var profile = Profile()
  for side in [Side.left, :right] {
    add_side(f, edit @probe, edit profile, @slopes.rows_on(side), side, @stated)
  }

  if profile.shows_noise() {
    @probe.noise.profile = profile
    if keeps_depth { @keep_depth() }
    @slopes = Slopes.sample(f, edit @probe)
  } else if @stated == 0.0 {
    @ripple_step = profile.ripple_step
  }
}

// Adds to a profile what the rows of one side's slope show.
fn add_side<E>(
  f: fn(F64) -> F64 fails E,
  edit probe: Probe,
  edit profile: Profile,
  rows: [Row],
  side: Side,
  stated: F64,
) fails E {
  // A tail that has all but underflowed is in stairs from its very hump on.
  size = probe.size
  if size.is_tail and size.center < F64.smallest_normal() { return }

  misfits = probe.misfits(rows, side)
  has_run_out = not verdict.ends_quietly(rows)
  profile.measure(
    distance => probe.sample(f, probe.x + side.sign() * distance),
    misfits,
    size,
    has_run_out,
    stated,
  )
}

// Goes by the samples so far, so it's asked once, before gross noise takes more.
fn Survey.tail_height(self) -> F64? {
  tail.height_above_zero(@center, @probe.samples.seen(), @slopes.meets_edge())
}

fn Survey.allow_for_stray_center<E>(edit self, f: fn(F64) -> F64 fails E, height: F64?) fails E {
  // A tail's stray values have been looked for already.
  size = @probe.size
  if size.is_tail or (height is not none and not size.is_tiny()) { return }

  limit = size.center_limit()
  level =
    max(noise.center_level(@slopes.left.rows, limit), noise.center_level(@slopes.right.rows, limit))
  if level == 0.0 { return }

  // A central slope gives f(x) no weight, so only a real jump makes it drift too.
  central = @probe.slope(f, :central, @slopes.last_step())
  if not noise.is_steady(central.rows.last_items(noise.stray_rows)) { @probe.noise.raise_to(level) }
}

// Keeps the steps within a tail, short of a knot, and fine enough to follow a ripple. The error
// then covers that ripple's slope, and that of the curve under it.
fn Survey.limit_steps<E>(edit self, f: fn(F64) -> F64 fails E, gross: Gross) fails E {
  in_tail = if @probe.noise.level == 0.0 {
    @tail_steps(@slopes)
  } else {
    noisy = Slopes.sample(f, edit @probe)
    @tail_steps(noisy)
  }

  @probe.widest = in_tail.within(gross.clear_of_knots).up_to(@ripple_step)
}

fn Survey.tail_steps(self, slopes: Slopes) -> WidestSteps {
  (left, right) = (@tail_rows(slopes.left.rows), @tail_rows(slopes.right.rows))
  WidestSteps { left: @tail_step(left, right), right: @tail_step(right, left) }
}

// A tail is judged by how a slope's rows would have ended by themselves.
fn Survey.tail_rows(self, rows: [Row]) -> [Row] {
  if @are_slopes_deepened { verdict.until_quiet(rows) } else { rows }
}

// A hump among the steps where the profile found noise is just that noise.
fn Survey.tail_step(self, rows: [Row], opposite: [Row]) -> F64 {
  step = tail.widest_step(rows, opposite)
  if step < @probe.noise.profile.start { F64.infinity() } else { step }
}

fn Survey.allow_for_slight(edit self, finest: F64?) {
  (left, right) = (@trusted_rows(:left), @trusted_rows(:right))
  @probe.noise.raise_to(max(noise.slight_level(left, finest), noise.slight_level(right, finest)))
}

fn Survey.trusted_rows(self, side: Side) -> List<Row> {
  @slopes.rows_on(side).filter(row => row.step <= @probe.widest.on(side))
}

// Goes by the stated noise, unless the slopes' rows show more.
fn Survey.allow_for_stated<E>(edit self, f: fn(F64) -> F64 fails E, gross: Gross) fails E {
  // An F32's rounding and stray values needn't show in those rows, so no stated noise overrules
  // them.
  least = max(if @is_single { single.rounding(@center) } else { 0.0 }, gross.stray)
  (known, measured) = (max(@stated, least), @probe.noise.level)
  level = max(
    noise.at_least(known, measured, @slopes.left.rows),
    noise.at_least(known, measured, @slopes.right.rows),
  )
  if level > negligible_ratio * @stated { return }

  @probe.noise.is_stated = true
  @probe.noise.level = level

  // The limits on the steps may have come from a ripple that's within the noise.
  if level == known { @probe.widest = WidestSteps {} }

  // With this much noise, a few rows can be quiet by chance. So look at every step that was
  // sampled.
  narrow_to_shape(f, edit @probe, 1, @slopes.last_step())
}

// The slopes can miss what a higher order shows, so a search asks for these last two at each order.

// Limits the steps to the width of a curve whose noise is stated. That may only show on one side,
// but it holds for both.
pub fn narrow_to_shape<E>(f: fn(F64) -> F64 fails E, edit probe: Probe, order: Int, depth: F64)
    fails E {
  var limit = F64.infinity()
  for side in [Side.left, :right] {
    stencil = Stencil.of(side, order) else return
    widest = shape.widest_step(probe.descend(f, stencil, depth).rows)

    // Bends that last until the steps run out come from a slight jump, or noise that wasn't stated.
    if probe.steps.count(step => step <= widest) >= fewest_telling_steps {
      limit = min(limit, widest)
    }
  }

  probe.widest = probe.widest.up_to(limit)
}

// A slope can settle before it meets the noise that keeps a higher order from doing so. This
// measures a profile on the stencil's side, as far down as that order goes.
pub fn allow_for_deep_noise<E>(
  f: fn(F64) -> F64 fails E,
  edit probe: Probe,
  stencil: Stencil,
  depth: F64,
) fails E {
  side = stencil.side
  if side == :central or probe.noise.is_stated or not probe.noise.profile.is_empty() { return }
  rows = probe.descend(f, stencil, depth).rows
  if not verdict.is_deep(rows) { return }

  slope = probe.slope(f, side, rows[rows.size - 1].step)
  var profile = Profile()
  add_side(f, edit probe, edit profile, slope.rows, side, stated: 0.0)
  if profile.shows_noise() { probe.noise.profile = profile }
}
