// How a function's value at the point compares with its values further away.
//
// Near a zero, the values say nothing of the numbers that they were worked out from. Their own
// rounding shrinks with the step, while the rounding of those numbers may not.

import ./tableau { Row }
import ./tail

// The point is near a zero if some sampled value is this many times its own.
pub const zero_ratio = 30.0

// A curve that rises to this many times its value at the point, and fits this well, is no tail.
const rise_ratio = 3.0
const close_fit = 1e-6

// A function that stays below this may be nothing but the rounding of numbers of an ordinary size.
pub const tiny_size = 1e-10

// The range of that rounding, for numbers from about 0.01 to some thousands.
const least_rounding = 1e-18
const most_rounding = 1e-12

// The value at the point may be off by this many of its own roundings, or of the largest value's.
const own_roundings = 1e4
const largest_roundings = 100.0

pub data Sizes { center: F64 = 0.0, largest: F64 = 0.0, is_tail: Bool = false }

// `values` are all that were sampled, and `left` and `right` are the rows of the one-sided slopes.
pub fn measure(center: F64, values: [F64], left: [Row], right: [Row], is_near_edge: Bool) -> Sizes {
  is_tail = tail.height_above_zero(center, values, is_near_edge) is not none
    and not rises_smoothly(center, left)
    and not rises_smoothly(center, right)
  Sizes { center: center.abs(), largest: values.map(value => value.abs()).max() else 0.0, is_tail }
}

// A point beside a root has far larger and far smaller values around it too, just as a tail has.
fn rises_smoothly(center: F64, rows: [Row]) -> Bool {
  rows.any(
    row => row.magnitude > rise_ratio * center.abs()
      and row.gap / row.gain < close_fit * row.magnitude
  )
}

pub fn Sizes.is_small(self) -> Bool { zero_ratio * @center < @largest }

// A tail that levels off to zero doesn't count, since tail.stet sees to it.
pub fn Sizes.is_near_zero(self) -> Bool { @is_small() and not @is_tail }

pub fn Sizes.is_tiny(self) -> Bool { 0.0 < @largest < tiny_size }

// Whether the rounding of ordinary numbers could make roughness of this height.
pub fn is_ordinary_rounding(height: F64) -> Bool { least_rounding < height < most_rounding }

// Returns how far off rounding alone could leave the value at the point.
pub fn Sizes.center_limit(self) -> F64 {
  if least_rounding < @largest < most_rounding / 100.0 { return most_rounding / 10.0 }
  F64.epsilon() * max(own_roundings * @center, largest_roundings * @largest)
}
