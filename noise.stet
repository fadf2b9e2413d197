// Measures how far a function's values are off, from the rows of a one-sided slope.
//
// A function that cancels digits, or works in single precision, is off by much more than its last
// place. Its rows never turn quiet, or only do so at steps so small that they fit on one stair of
// its output, where the slope is an artifact. Once the noise is known, they turn quiet in time.

import ./tableau { Row }
import ./verdict { window }

// A gap shows only part of the noise, as every row shares the value at the point itself.
const gap_margin = 6.0

// Roughness is only noise if it's this small, as a part of the function's size. Otherwise it may be
// the function's shape, such as a wave that's too short to follow.
const roughest_noise = 1e-3

// Stairs have a true slope on each tread, so they have to be finer still to be smoothed over.
pub const roughest_stairs = 1e-5

// Rows that are this much smoother than a plateau's level don't share its noise.
const smoother_ratio = 1e3

// The last rough row comes about this many rows after the last step that reaches past a knot.
const spanning_rows = 4

// When a step first fits on a tread, the roughness falls by at least this factor.
const tread_fall = 1e4

// How many further rows are searched for stray values.
pub const stray_rows = 2 * window

// exp(-z) is off by about z roundings, and underflows before z is 1,000. This leaves a margin.
const loudest_stray = 1e4

// Noise can move a one-sided slope by just its rounding bound, and floats add a little to that.
const slack = 1.05

// Slight noise is at most this many times the rounding of the values that it's in.
const loudest_slight = 32.0

// Returns the noise to go by when some is stated. A measured level has a margin, and its first rows
// may have held a faint part of the function's shape. So it only counts as far as the later ones
// bear it out, and not at all if the stated noise explains those.
pub fn at_least(stated: F64, measured: F64, rows: [Row]) -> F64 {
  noisy = rows.filter(row => row.gap <= measured * row.gain)
  first = rough_part(rows).count(row => row.gap <= measured * row.gain) / 2
  if first == noisy.size { return stated }

  later = roughness(noisy[first..])
  if later > slack * stated { min(gap_margin * later, measured) } else { stated }
}

// Noise that's too slight for a plateau still shows in the error. That has a margin of its own,
// which would otherwise be applied twice. Returns 0 if the rows say nothing about the noise.
// Near a zero, `finest` is the rounding of the values that are nearest the point.
pub fn slight_level(rows: [Row], finest: F64?) -> F64 {
  choice = verdict.choose(rows) else return 0.0
  best = rows[choice.index]
  level = choice.error / best.gain / 2.0

  // The best row's values may be far larger than those, and their noise would drown them.
  least = finest else return level
  min(level, min(choice.error / best.rounding / 2.0, loudest_slight) * least)
}

// Near a zero, slight noise shrinks along with the values, so no level describes it. This returns
// how many times their rounding it is.
pub fn excess(rows: [Row]) -> F64 {
  calm = rows[min(verdict.end_of_loud(rows) + 2, rows.size)..].filter(row => row.trend is none)
  max(1.0, (calm.map(row => verdict.loudness(row)).max() else 0.0) / 2.0)
}

// Looks for a stretch of erratic rows, which a smaller step didn't improve. In a tail that levels
// off to zero, `height` is how high the curve rises.
pub fn plateau_level(rows: [Row], height: F64?) -> F64? {
  rough = rough_part(rows)
  if rough.size < window + 2 { return none }

  turns_quiet = rough.size < rows.size
  if turns_quiet and dies_down(rough) { return none }

  // A jump or a kink near the point makes a plateau too, but a steady one.
  start = plateau_start(rough)
  plateau = rough[start..]
  if is_steady(plateau) { return none }

  // A tail's rows see little of the function's size, and its shape never makes their gaps climb. So
  // its stairs are measured where they end, and compared with its height.
  if turns_quiet and height is some(top) {
    stairs = gap_margin * roughness(rough.last_items(window))
    if stairs <= roughest_stairs * top { return stairs }
  }

  level = level_from(plateau)
  size = rough[..start + 1].map(row => row.magnitude).max() else panic("start is a row")
  if level <= size * (if turns_quiet { roughest_stairs } else { roughest_noise }) {
    level
  } else {
    none
  }
}

// Whether the rows' plateau is too brief to show if it's steady. It may then come from a knot near
// the point, where one smooth piece of the function meets another.
pub fn is_brief(rows: [Row]) -> Bool {
  rough = rough_part(rows)
  rough.size < rows.size and rough.size - plateau_start(rough) <= 2 * window
}

// Noise is everywhere, but a knot only disturbs the stencils that span it. So this looks for a
// smooth row among those of a stencil that leaves out the point, at the steps before the plateau's
// last ones. A flat row doesn't count, since it may only be on a tread.
pub fn is_clear_beyond(rows: [Row], beyond: [Row], level: F64) -> Bool {
  nearest = rough_part(rows).last_items(spanning_rows)[0].step
  beyond.any(
    row => row.step >= nearest and row.value != 0.0 and smoother_ratio * row.gap / row.gain < level
  )
}

// A tiny value is often the difference of two nearly equal ones, whose errors cancel at most points
// but not at every one. Quiet rows then prove little, so this goes by the worst of the last rows.
pub fn stray_level(rows: [Row]) -> F64? {
  last = rows.last_items(stray_rows)
  if last.size < stray_rows or last.any(row => verdict.loudness(row) > loudest_stray) {
    return none
  }

  gap_margin * roughness(last)
}

// If f(x) alone is off, the rows never settle, and stay as rough as it is. Returns the noise that
// would explain that, or 0 if there's none within the limit.
pub fn center_level(rows: [Row], limit: F64) -> F64 {
  if rows.size < stray_rows or verdict.choose(rows) is not none { return 0.0 }
  level = roughness(rows.last_items(stray_rows))
  is_lasting = roughness(rows.last_items(3)) > level / 10.0
  if is_lasting and level <= limit / 4.0 { gap_margin * level } else { 0.0 }
}

pub fn is_steady(rows: [Row]) -> Bool {
  5 * rows.count(row => row.trend is not none) > 2 * rows.size
}

// Returns the rows before those that turn quiet. A tread that's curved takes a few more rows to do
// so, which would look like roughness that dies down. So they end at a cliff, if they have one.
fn rough_part(rows: [Row]) -> [Row] {
  rough = verdict.before_quiet_end(rows)
  if rough.size == rows.size { return rough }

  for at in reverse max(window + 2, rough.size - window)..rough.size {
    if roughness(rough[at - 1..at]) > tread_fall * roughness(rough[at..]) { return rough[..at] }
  }

  rough
}

// Ripples and tails fade away as the step shrinks, while stairs end all at once. A faint tail has
// only a little way to fall before it meets the rounding, but it falls at every step.
fn dies_down(rough: [Row]) -> Bool {
  faint_fall = if keeps_falling(rough.last_items(window - 1)) { 2.0 } else { 4.0 }
  fall = if verdict.is_loud(rough[rough.size - 1]) { 50.0 } else { faint_fall }
  fall * roughness(rough.last_items(2)) <= roughness(rough.last_items(window + 2))
}

fn keeps_falling(rows: [Row]) -> Bool {
  every at in 1..rows.size { roughness(rows[at..]) < roughness(rows[at - 1..]) }
}

// Going back from the smallest step, the gaps fall as the noise is magnified less, until the
// function's shape makes them climb. The plateau starts just after that climb.
fn plateau_start(rows: [Row]) -> Int {
  last = rows.size - window
  var least = F64.infinity()
  for at in reverse 0..=last {
    scatter = verdict.scatter(rows[at..])
    least = min(least, scatter)
    if scatter > 10.0 * least { return min(at + 3, last) }
  }

  min(2, last)
}

// Returns the noise in the function's values that would explain the first rows' gaps.
fn level_from(rows: [Row]) -> F64 { gap_margin * verdict.scatter(rows) / rows[0].gain }

fn roughness(rows: [Row]) -> F64 {
  rows.map(row => row.gap / row.gain).max() else panic("there are rows")
}
