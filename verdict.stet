// Reads a tableau's rows, from the largest step to the smallest, to say when they've settled and
// which of them to trust. The constants were tuned on the functions in tests/.

import ./tableau { Row }

// Rounding has taken over once this many rows in a row are quiet.
const quiet_run = 3

// A row whose gap is this many times its rounding shows the function's shape, and not noise.
const loud_ratio = 20.0

// How many rows it takes to see how large the noise in a gap gets.
pub const window = 6

// A gap only estimates an error, and an error that's reported too small makes a false kink.
const margin = 3.0

// If each change is more than this part of the one before, the estimates have no usable limit.
const slowest_drift = 0.97

pub data Choice { index: Int, error: F64 }

// Whether rounding noise has taken over, so that a smaller step can't do better.
pub fn is_finished(rows: [Row]) -> Bool {
  if not ends_quietly(rows) { return false }
  [.., before, last] = rows else panic("a quiet run has several rows")

  // Near a zero of the function, the rounding can shrink with the step. And if the values are all
  // zero, or the differences underflow, the step may only be too large to see anything.
  last.rounding >= 0.9 * before.rounding and last.rounding >= F64.smallest_normal()
}

// Returns the row to report, or none if the rows don't approach a limit.
pub fn choose(rows: [Row]) -> Choice? {
  // A row before the last loud one can have a tiny error and still be wrong, as when the step is
  // far longer than the function's period.
  loud_end = if rows.find_last_where(row => is_loud(row)) is some(at) { at + 1 } else { 0 }
  drift = drift_rate(rows, loud_end)
  approaches_limit = if drift is some(rate) { rate <= slowest_drift } else { ends_quietly(rows) }
  if not approaches_limit { return none }

  var choices = List<Choice>()
  for at in min(loud_end, rows.size - quiet_run)..=rows.size - quiet_run {
    var error = rows[at].rounding + scatter(rows[at..])

    // The changes that are still to come add up as a geometric series.
    if drift is some(rate) {
      error = max(error, rows[loud_end - 1].gap * rate.powi(at + 1 - loud_end) / (1.0 - rate))
    }

    choices.push(Choice { index: at, error: margin * error })
  }

  choices.min_by(choice => choice.error)
}

// Extrapolation can't cancel a fractional power, as in x^1.5 or sqrt(x) at 0. There the estimates
// keep drifting, with each change a fixed multiple of the one before, until the steps run out or
// the rounding grows large enough to hide it. This returns that multiple.
fn drift_rate(rows: [Row], loud_end: Int) -> F64? {
  if loud_end < window { return none }
  recent = rows[loud_end - window..loud_end]
  trends = recent.filter_map(row => row.trend)
  if 2 * trends.size <= window { return none }

  // A kink near the point makes a drift too, but that one stops dead once the stencil is clear of
  // it.
  last = loudness(recent[window - 1])
  has_faded = last < 10.0 * loud_ratio and last < 0.8 * loudness(recent[0])
  if has_faded or not ends_quietly(rows) { trends.max() } else { none }
}

fn loudness(row: Row) -> F64 { row.gap / row.rounding }

fn is_quiet(row: Row) -> Bool { row.gap <= row.rounding }

fn is_loud(row: Row) -> Bool { row.gap > loud_ratio * row.rounding }

// Returns the rows that come before the final quiet run, which is all of them if there's none.
pub fn before_quiet_end(rows: [Row]) -> [Row] {
  if not ends_quietly(rows) { return rows }
  if rows.find_last_where(row => not is_quiet(row)) is some(at) {
    rows[..at + 1]
  } else {
    rows[..0]
  }
}

fn ends_quietly(rows: [Row]) -> Bool {
  rows.size >= quiet_run and rows.last_items(quiet_run).all(row => is_quiet(row))
}

// Returns the largest gap in the first window of rows. Noise grows as the step shrinks, so each gap
// is scaled to what it would be at the first row's step.
pub fn scatter(rows: [Row]) -> F64 {
  var largest = 0.0
  for row in rows.first_items(window) {
    largest = max(largest, row.gap * (row.step / rows[0].step).powi(row.order))
  }

  largest
}
