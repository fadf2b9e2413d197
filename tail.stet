// Recognizes a point in the tail of a curve, where it has all but leveled off to a straight line.
//
// A step that's much wider than the tail lands on the line, and gives the line's derivative. Its
// rounding is tiny too, so that row would be the one to report, though only a smaller step can see
// the curve. The rows of the one-sided slopes show how small.

import ./stencil { smallest_float }
import ./tableau { Row }
import ./verdict

// Noise that's too slight to be measured seldom makes a gap this many times its rounding.
const telling_loudness = 5.0

// The gaps can fall twice as a stencil gets clear of a kink or a jump, but not this often.
const fading_falls = 3

// A tail that levels off to zero rises and falls by at least this factor around the point.
const vanishing_ratio = 1e3

// Returns the widest step that can be trusted on one side, given the rows of its slope and of the
// opposite side's. It's infinite if they show no tail.
pub fn widest_step(rows: [Row], opposite: [Row]) -> F64 {
  if not verdict.has_settled(rows) { return F64.infinity() }
  if not verdict.ends_quietly(rows) { return past_hump(rows) else F64.infinity() }
  limits = [past_hump(rows), opposite_scale(rows, opposite), past_underflow(rows)]
  limits.filter_map(limit => limit).min() else F64.infinity()
}

// At wide steps, the point's distance from the line looks like a jump, so the gaps grow. They peak
// at about the tail's width, and two steps later they're a fair measure of the error again.
fn past_hump(rows: [Row]) -> F64? {
  for at in reverse 1..rows.size - 2 {
    if has_grown(rows[at - 1], rows[at]) { return rows[at + 2].step }
  }

  none
}

// Whether a gap is larger than the one before, and too large or too steady to be noise.
fn has_grown(before: Row, row: Row) -> Bool {
  ratio = if row.trend is none { telling_loudness } else { 1.0 }
  row.gap > before.gap and min(verdict.loudness(before), verdict.loudness(row)) > ratio
}

// A tail that's both tiny and wide has differences that underflow at the larger steps, which hides
// its hump. If any gap shows at all, only the steps without underflow are trusted.
fn past_underflow(rows: [Row]) -> F64? {
  first = try rows.find_where(row => row.rounding > smallest_float)
  is_hidden = rows[..first].any(row => row.gap > 0.0)
  if is_hidden and rows.size - first >= verdict.window { rows[first].step } else { none }
}

// Further out, rounding hides that distance, and one side looks perfectly straight. The curve then
// only shows on the opposite side, and the straight one can't claim to know better at a wider step.
fn opposite_scale(rows: [Row], opposite: [Row]) -> F64? {
  if not verdict.has_settled(opposite) or not verdict.ends_quietly(opposite) { return none }
  curve = verdict.before_quiet_end(opposite)
  is_straight = rows[verdict.before_quiet_end(rows).size].column == 0
  if is_straight and fades_away(curve) { 4.0 * opposite[curve.size].step } else { none }
}

// Whether the gaps fall gradually, as they stop being loud. If the tail is nearly as wide as the
// first step, the rows may be too few to show all of that fall.
fn fades_away(rows: [Row]) -> Bool {
  last_loud = rows.find_last_where(row => verdict.is_loud(row)) else return false
  enough = min(fading_falls, rows.size - 1)
  var falls = 0
  for at in 1..rows.size {
    falls = if has_fallen(rows[..at], rows[at]) { falls + 1 } else { 0 }
    if falls >= enough and at - falls <= last_loud <= at { return true }
  }

  false
}

// A higher column has a smaller gap anyway, so it's no fair comparison.
fn has_fallen(earlier: [Row], row: Row) -> Bool {
  before = earlier.last_where(other => other.column <= row.column) else return false
  row.gap < before.gap
}

// If the point is in a tail that levels off to zero, returns how high the curve was seen to rise.
// `center` is the value at the point. An edge may hide either the rise or the fall.
pub fn height_above_zero(center: F64, values: [F64], is_near_edge: Bool) -> F64? {
  if center == 0.0 { return none }
  height = try values.map(value => value.abs()).max()
  rises = height > vanishing_ratio * center.abs()
  falls = values.any(value => vanishing_ratio * value.abs() < center.abs())
  is_tail = if is_near_edge { rises or falls } else { rises and falls }
  if is_tail { height } else { none }
}
