// Splits the rough misfits on one side of a point into runs that have one cause each, and says what
// each run looks like. Rounding makes a long, low and erratic run. A curve's shape makes a steady
// one, and a knot a brief one.

import ./misfit { Misfit, Misfits }
import ./noise { roughest_stairs }
import ./sizes { Sizes, zero_ratio }
import ./verdict { window }

// A run's misfits stay within about this factor of their neighbors.
const climb_ratio = 30.0

// A knot's first misfit can follow a few that are barely rough. It's this many times louder.
const burst_ratio = 1e7

// A knot disturbs fewer misfits than this.
const fewest_erratic = 8

// The misfits of stairs are about a sixth of their height.
const roughest_misfit = roughest_stairs / 6.0

// Away from a zero, noise.stet measures roughness that's above this part of the function's size.
const faint_ratio = 1e-9

// If the misfits fall less than this at a run's end, the rounding hides how they fall. If they
// glide down by more than `plain_depth`, the run came from a smooth wave.
const hidden_depth = 8.0
const plain_depth = 1e7

// How often a stretch is halved to see if it's still rough, and how many of the last rounds count.
const halvings = 8
const telling_halvings = 2

// Returns the runs, from the largest steps to the smallest.
pub fn all_in(misfits: Misfits) -> List<List<Misfit>> {
  rough = misfits.all.filter(misfit => misfit.is_rough())
  var runs = List<List<Misfit>>(), end = rough.size
  while end > 0 {
    start = last_start(rough[..end])
    runs.insert(0, copy trimmed(rough[start..end]))
    end = start
  }

  runs
}

pub fn height(run: [Misfit]) -> F64 { run.map(misfit => misfit.size).max() else 0.0 }

// Returns how large the misfits get, as a part of the function's rise at their steps.
pub fn steepness(run: [Misfit]) -> F64 {
  run.map(misfit => min(1.0, misfit.size / misfit.rise)).max() else 0.0
}

// Going back from the smallest step, the last run goes on until the misfits drop, or until the
// function's shape makes them climb.
fn last_start(rough: [Misfit]) -> Int {
  var least = F64.infinity()
  for at in reverse 0..rough.size {
    if at > 0 and is_onset(rough[..at], rough[at]) { return at }
    here = steepness(rough[at..].first_items(window))
    if here > climb_ratio * least { return at + 1 }
    if rough.size - at >= window { least = min(least, here) }
  }

  0
}

// Whether a misfit stands so far above those before it that it has another cause.
fn is_onset(before: [Misfit], misfit: Misfit) -> Bool {
  recent = before.last_items(window)
  is_steeper = climb_ratio * steepness(recent) < steepness([misfit])
    and 5.0 * height(before.last_items(4)) < misfit.size
  is_steeper
    or climb_ratio * height(recent) < misfit.size
    or before.last_items(2).all(other => burst_ratio * other.loudness() < misfit.loudness())
}

// Drops the first misfits, while they still hold some of the function's shape.
fn trimmed(run: [Misfit]) -> [Misfit] {
  var rest = run
  while rest.size > window
      and (not rest[0].is_erratic
        or steepness(rest[..3]) > 4.0 * steepness(rest[3..].first_items(window))) {
    rest = rest[1..]
  }

  rest
}

pub fn is_erratic(run: [Misfit]) -> Bool {
  count = run.count(misfit => misfit.is_erratic)
  count >= fewest_erratic and 3 * count >= run.size
}

// Whether an erratic run is low enough to be noise. Near a zero, noise may shrink along with the
// function, as that of a square does, so it only has to be low at some distance.
pub fn is_low(run: [Misfit], size: Sizes) -> Bool {
  top = height(run)

  // A function that's level, such as ln(exp(x)) - x, has no size but that of its noise.
  is_level =
    (size.is_near_zero() or size.is_tiny()) and min(size.center, run[0].rise) <= zero_ratio * top
  if is_level and sizes.is_ordinary_rounding(top) { return true }
  if not size.is_near_zero() { return top <= faint_ratio * size.largest }

  top <= roughest_misfit * max(run[0].rise, size.center)
    or any at in 0..=run.size - window { steepness(run[at..at + window]) <= roughest_misfit }
}

// How an erratic run ends.
pub type Ending =
  | cliff    // All at once, as stairs do.
  | run_out  // Only with the steps.
  | faded    // In the rounding of the values themselves.
  | unclear  // As a faint ripple does, but so do fine stairs that the steps keep missing.
  | smooth   // As only a wave does.

pub fn ending(run: [Misfit], misfits: Misfits, has_run_out: Bool) -> Ending {
  tail = run.last_items(window)
  last = tail[window - 1]
  if any at in tail[0].at - 4..=last.at { misfits.is_cliff(at) } { return :cliff }

  later = misfits.all.filter(misfit => misfit.at > last.at)
  if has_run_out and later.size < 3 { return :run_out }

  loudness = tail.map(misfit => misfit.loudness()).max() else panic("there are misfits")
  floor = max(last.rounding, height(later[min(window, later.size)..].first_items(3)))
  depth = min(loudness, height(tail) / floor)
  if depth < hidden_depth { :faded } else if depth < plain_depth { :unclear } else { :smooth }
}

// A stair's edge is as tall however closely it's looked at, while a ripple flattens out. So this
// halves a stretch near the run's end again and again, and keeps the half that bends oddly.
// `beside` is the function at a distance from the point.
pub fn is_rough_up_close<E>(beside: fn(F64) -> F64 fails E, run: [Misfit]) -> Bool fails E {
  var start = run.last_items(fewest_erratic)[0].step, spacing = start / 2.0, worst = 0.0
  for round in 0..halvings {
    values = List.filled_by(5, i => beside(start + F64(i) * spacing))
    bends = List.filled_by(3, i => (values[i + 2] - values[i + 1]) - (values[i + 1] - values[i]))
    usual = bends.sorted_by(bend => bend)[1]
    at = bends.find_max_by(bend => (bend - usual).abs()) else panic("there are three")
    if round >= halvings - telling_halvings { worst = max(worst, (bends[at] - usual).abs()) }
    start += F64(at) * spacing
    spacing /= 2.0
  }

  worst > height(run.last_items(window))
}
