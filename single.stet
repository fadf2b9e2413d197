// Recognizes a function that works in single precision.
//
// Its values come in stairs, which noise.stet can only measure if they're low and many. But the
// values themselves show their precision, however few stairs there are.

import ./tableau { Row }
import ./verdict

// A value with fewer binary digits than this may well be exact. An F32 has 24.
const telling_digits = 21

// Every whole number up to here is an F32, so being one says nothing.
const largest_count = 16_777_216.0

// A tread that comes from rounding the point is at most this many of its roundings wide, since the
// function may round it more than once.
const widest_tread = 16.0

// Whether the values look as if they were rounded to F32s.
pub fn has_rounded(values: [F64]) -> Bool {
  values.all(value => F64(F32(value)) == value) and values.any(value => looks_inexact(value))
}

fn looks_inexact(value: F64) -> Bool {
  (fraction, _) = value.frexp()
  is_count = is_whole(value) and value.abs() <= largest_count
  not is_count and not is_whole(fraction.ldexp(telling_digits - 1))
}

fn is_whole(value: F64) -> Bool { value == value.floor() }

// Returns how far rounding to an F32 can move a number of this size.
pub fn rounding(size: F64) -> F64 {
  F64(F32.epsilon()) / 2.0 * max(size.abs(), F64(F32.smallest_normal()))
}

// Given the rows of the two slopes, returns the width of the tread that x is on, if rounding x
// explains it. A wider one belongs to real stairs.
pub fn tread_width(x: F64, left: [Row], right: [Row]) -> F64? {
  if not left.any(row => verdict.is_loud(row)) and not right.any(row => verdict.is_loud(row)) {
    return none
  }

  width = max(try flat_reach(left), try flat_reach(right))
  if width <= widest_tread * rounding(x) { width } else { none }
}

// Returns about how far from the point the function stays flat, or none if the rows don't end flat.
fn flat_reach(rows: [Row]) -> F64? {
  if rows.is_empty() { return 0.0 }
  if rows.last_items(verdict.quiet_run).any(row => row.value != 0.0) { return none }
  (rows.last_where(row => row.value != 0.0) else rows[0]).step
}
