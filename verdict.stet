// Reads a tableau's rows, from the largest step to the smallest, to say when they've settled and
// which of them to trust. The constants were tuned on the functions in tests/.

import ./tableau { Row }

// Rounding has taken over once this many rows in a row are quiet.
pub const quiet_run = 3

// A row whose gap is this many times its rounding shows the function's shape, and not noise.
const loud_ratio = 20.0

// How many rows it takes to see how large the noise in a gap gets.
pub const window = 6

// Rows that are loud for longer than this may owe it to noise that no plateau showed.
const deep_rows = 16

// If each change is more than this part of the one before, the estimates have no usable limit.
const slowest_drift = 0.97

// A row whose error is within this factor of the best one's is nearly as good.
const good_ratio = 30.0

// A drift at this rate or more may only be a steep curve's. Once the step is within that curve's
// scale, each plain bend is about 0.58 of the one before, and at least `fastest_fade` of it.
const steep_drift = 0.9
const fastest_fade = 0.45
const slowest_fade = 0.85

pub data Choice { index: Int, error: F64 }

// Whether rounding noise has taken over, so that a smaller step can't do better.
pub fn is_finished(rows: [Row]) -> Bool {
  if not ends_quietly(rows) { return false }
  [.., before, last] = rows else panic("a quiet run has several rows")

  // Near a zero of the function, the rounding can shrink with the step. And if the values are all
  // zero, or the differences underflow, the step may only be too large to see anything.
  last.rounding >= 0.9 * before.rounding and last.rounding >= F64.smallest_normal()
}

// Returns the rows that a descent would have stopped at, had it not been made to go deeper.
pub fn until_quiet(rows: [Row]) -> [Row] {
  for end in end_of_loud(rows)..rows.size {
    if ends_quietly(rows[..end]) { return rows[..end] }
  }

  rows
}

// Whether the values' own rounding is still shrinking with the step.
pub fn is_shrinking(rows: [Row]) -> Bool {
  [.., before, last] = rows else return false
  last.rounding / last.gain < 0.9 * before.rounding / before.gain
}

// Whether rows that have no limit yet may be about to, since their plain bends have begun to fade.
pub fn may_level_off(rows: [Row]) -> Bool {
  [.., before, last] = rows else return false
  slowest = slowest_drift * (before.step / last.step).powi(last.order - 1)
  fastest_fade * before.plain_bend.size < last.plain_bend.size < slowest * before.plain_bend.size
    and choose(rows) is none
}

// Where the rows stop showing the function's shape, and the rate of any drift that's left there.
pub data Course { loud_end: Int, drift: F64? }

// A stated noise leaves too few digits to see a drift level off.
pub fn course(rows: [Row], is_noise_stated: Bool) -> Course {
  loud_end = end_of_loud(rows)
  drift = drift_rate(rows, loud_end)
  if not is_noise_stated
      and drift is some(rate)
      and rate > steep_drift
      and end_of_steep(rows, loud_end) is some(end) {
    return Course { loud_end: end, drift: none }
  }

  Course { loud_end, drift }
}

// Returns the row to report, or none if the rows don't approach a limit.
pub fn choose(rows: [Row], is_noise_stated: Bool = false) -> Choice? {
  // A row before the last loud one can have a tiny error and still be wrong, as when the step is
  // far longer than the function's period.
  Course { loud_end, drift } = course(rows, is_noise_stated)
  approaches_limit = if drift is some(rate) {
    rate <= slowest_drift
  } else {
    ends_near_rounding(rows) or rows.size - loud_end >= 2 * window
  }

  if not approaches_limit { return none }

  // The last rows have too few after them to be confirmed.
  last = rows.size - quiet_run
  var best = Choice { index: last, error: error_at(rows, last, loud_end, drift) }
  for index in reverse loud_end..last {
    error = error_at(rows, index, loud_end, drift)
    if error <= best.error { best = Choice { index, error } }
  }

  // If rounding took over before even one digit had settled, the value may have had far to go. The
  // next row is closer, and its larger error leaves more room. A stated noise has no margin, so it
  // can keep the first row from being quiet all by itself.
  was_moving = loud_end > 0 or not (is_quiet(rows[0]) or is_noise_stated)
  if was_moving and best.index == loud_end and best.error > 0.25 * rows[best.index].value.abs() {
    return Choice { index: loud_end + 1, error: error_at(rows, loud_end + 1, loud_end, drift) }
  }

  best
}

// Returns the first row that's nearly as good as the best.
pub fn widest_good(rows: [Row], best: Choice) -> Int {
  loud_end = end_of_loud(rows)
  for at in loud_end..best.index {
    if error_at(rows, at, loud_end, none) <= good_ratio * best.error { return at }
  }

  best.index
}

// Whether the rows have come to rest, with no drift left for the rounding to hide.
pub fn has_settled(rows: [Row]) -> Bool {
  ends_near_rounding(rows) and drift_rate(rows, end_of_loud(rows)) is none
}

// Whether the rows drift, and may go on doing so for all that a stated noise shows. A curve that's
// only steep, such as ln(x) near 0, has a bend that falls short of the drift, even with the noise.
pub fn drifts_on(rows: [Row]) -> Bool {
  loud_end = end_of_loud(rows)
  rate = drift_rate(rows, loud_end) else return false
  last_loud = rows[loud_end - 1]
  var expected = min(last_loud.gap, last_loud.plain_bend.size)
  for row in rows[loud_end..] {
    expected *= rate
    if row.plain_bend.size + row.plain_bend.rounding < expected / 2.0 { return false }
  }

  true
}

// Returns the row at which a drift began, if the rows still had one when they stopped being loud.
pub fn start_of_drift(rows: [Row], is_noise_stated: Bool) -> Int? {
  Course { loud_end, drift } = course(rows, is_noise_stated)
  if drift is none { return none }
  rows[..loud_end - window].find_last_where(row => row.trend is none) else 0
}

pub fn end_of_loud(rows: [Row]) -> Int {
  if rows.find_last_where(row => is_loud(row)) is some(at) { at + 1 } else { 0 }
}

pub fn is_deep(rows: [Row]) -> Bool { end_of_loud(rows) > deep_rows }

fn error_at(rows: [Row], at: Int, loud_end: Int, drift: F64?) -> F64 {
  var error = rows[at].rounding + scatter(rows[at..])

  // The changes that are still to come add up as a geometric series.
  if drift is some(rate) {
    error = max(error, rows[loud_end - 1].gap * rate.powi(at + 1 - loud_end) / (1.0 - rate))
  }

  margin(rows[at].order) * error
}

// Extrapolation can't cancel a fractional power, as in x^1.5 or sqrt(x) at 0. There the estimates
// keep drifting, with each change a fixed multiple of the one before, until the steps run out or
// the rounding grows large enough to hide it. This returns that multiple.
fn drift_rate(rows: [Row], loud_end: Int) -> F64? {
  if loud_end < window { return none }
  recent = rows[loud_end - window..loud_end]
  trends = recent.filter_map(row => row.trend)
  if 2 * trends.size <= window { return none }
  rate = try trends.max()
  if has_faded(recent, rate) or not ends_near_rounding(rows) { rate } else { none }
}

// Near its singularity, a curve such as x ln(x) drifts until the step is as small as x. The
// rounding may hide that end from the best column, but not from the plain bends, which rise to a
// peak and then fade. This returns the row after that peak.
fn end_of_steep(rows: [Row], loud_end: Int) -> Int? {
  if not ends_near_rounding(rows) { return none }
  bends = rows.map(row => row.plain_bend.size)
  if bends[loud_end - 1] < 0.25 * bends[loud_end - window] { return none }

  peak = try bends[loud_end - window..].max()
  fades = every at in rows.size - quiet_run..rows.size {
    fastest_fade * bends[at - 1] < bends[at] < slowest_fade * bends[at - 1]
  }

  if not fades or bends[rows.size - 1] >= 0.5 * peak { return none }
  end = (try bends.find_last_where(bend => bend > 0.75 * peak)) + 1
  max(loud_end, min(end, rows.size - quiet_run))
}

// Whether the rounding caught up with a drift that was still going. A kink near the point makes a
// drift too, but that one stops dead once the stencil is clear of it.
fn has_faded(recent: [Row], rate: F64) -> Bool {
  [first, .., last] = recent else panic("a window has several rows")

  // Rounding can't catch up with a jump, whose drift grows as fast as it does. So if such a drift
  // has gone quiet, it came from a curve that levels off within the larger steps.
  jump_rate = (first.step / recent[1].step).powi(first.order)
  if rate > 0.95 * jump_rate { return false }

  kept_going = last.gap >= 0.1 * first.gap * rate.powi(recent.size - 1)
  kept_going and loudness(last) < min(10.0 * loud_ratio, 0.8 * loudness(first))
}

// A gap only estimates an error, and an error that's reported too small makes a false kink. At a
// higher order the noise grows faster, so the later rows do less to confirm a value.
fn margin(order: Int) -> F64 { 2.0 + F64(order) }

pub fn loudness(row: Row) -> F64 { row.gap / row.rounding }

fn is_quiet(row: Row) -> Bool { row.gap <= row.rounding }

pub fn is_loud(row: Row) -> Bool { row.gap > loud_ratio * row.rounding }

// Returns the rows that come before the final quiet run, which is all of them if there's none.
pub fn before_quiet_end(rows: [Row]) -> [Row] {
  if not ends_quietly(rows) { return rows }
  if rows.find_last_where(row => not is_quiet(row)) is some(at) {
    rows[..at + 1]
  } else {
    rows[..0]
  }
}

// A row may come from a lower column, for its smaller rounding, and so just miss being quiet. If
// the steps run out there, that's no sign of a jump.
fn ends_near_rounding(rows: [Row]) -> Bool {
  rows.size >= quiet_run and rows.last_items(quiet_run).all(row => loudness(row) <= 3.0)
}

pub fn ends_quietly(rows: [Row]) -> Bool {
  rows.size >= quiet_run and rows.last_items(quiet_run).all(row => is_quiet(row))
}

// Returns the largest gap in the first window of rows. Noise grows as the step shrinks, so each gap
// is scaled to what it would be at the first row's step.
pub fn scatter(rows: [Row]) -> F64 {
  var largest = 0.0
  for row in rows.first_items(window) {
    largest = max(largest, row.gap * (row.step / rows[0].step).powi(row.order))
  }

  largest
}
