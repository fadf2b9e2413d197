// Reads a tableau's rows, from the largest step to the smallest, to say when they've settled and
// which of them to trust. The constants were tuned on the functions in tests/.

import ./tableau { Row }

// Rounding has taken over once this many rows in a row are quiet.
const quiet_run = 3

// A row whose gap is this many times its rounding shows the function's shape, and not noise.
const loud_ratio = 20.0

// How many rows it takes to see how large the noise in a gap gets.
const window = 6

// A gap only estimates an error, and an error that's reported too small makes a false kink.
const margin = 3.0

pub data Choice { row: Row, error: F64 }

// Whether rounding noise has taken over, so that a smaller step can't do better.
pub fn is_finished(rows: [Row]) -> Bool {
  if not ends_quietly(rows) { return false }
  [.., before, last] = rows else panic("a quiet run has several rows")

  // Near a zero of the function, the rounding can shrink with the step. And if the values are all
  // zero, or the differences underflow, the step may only be too large to see anything.
  last.rounding >= 0.9 * before.rounding and last.rounding >= F64.smallest_normal()
}

// Returns the row to report, or none if the rows haven't settled.
pub fn choose(rows: [Row]) -> Choice? {
  if not ends_quietly(rows) { return none }

  // A row before the last loud one can have a tiny error and still be wrong, as when the step is
  // far longer than the function's period.
  after_loud = if rows.find_last_where(row => is_loud(row)) is some(at) { at + 1 } else { 0 }
  candidates = rows[min(after_loud, rows.size - quiet_run)..]
  choices = List.filled_by(candidates.size - quiet_run + 1, at => choice_at(candidates, at))
  choices.min_by(choice => choice.error)
}

fn is_quiet(row: Row) -> Bool { row.gap <= row.rounding }

fn is_loud(row: Row) -> Bool { row.gap > loud_ratio * row.rounding }

fn ends_quietly(rows: [Row]) -> Bool {
  rows.size >= quiet_run and rows.last_items(quiet_run).all(row => is_quiet(row))
}

fn choice_at(rows: [Row], at: Int) -> Choice {
  Choice { row: rows[at], error: margin * (rows[at].rounding + scatter(rows[at..])) }
}

// Returns the largest gap in the first window of rows. Noise grows as the step shrinks, so each gap
// is scaled to what it would be at the first row's step.
fn scatter(rows: [Row]) -> F64 {
  var largest = 0.0
  for row in rows.first_items(window) {
    largest = max(largest, row.gap * (row.step / rows[0].step).powi(row.order))
  }

  largest
}
