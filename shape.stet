// Finds how narrow a curve is, when its noise is stated.
//
// The rounding is usually a guess, so only a loud gap is taken for the function's shape. But a
// stated noise is a limit, and any bend beyond it is the curve's own. Once the step is within the
// curve's width, the bends fade. A row from before that can have a small error and be far off.

import ./tableau { Bend, Row }
import ./verdict

// A faint curve's bends sink into the noise before they peak, so the limit is two steps further on.
const further_ratio = 2.9

// Noise can't make a bend of this many times its rounding seem to fade.
const sure_ratio = 3.0

// Noise alone can make a bend of up to about 7/6 of its rounding.
const telling_bend = 1.2

// Extrapolation only cuts a gap by this factor once the step is within the curve's width.
const canceled_ratio = 30.0

// Returns the widest step that can be trusted, given the rows of a one-sided stencil. It's infinite
// if they show no narrow curve. That goes for a jump or a vertical tangent too, which needs all its
// rows to be recognized.
pub fn widest_step(rows: [Row]) -> F64 {
  last = rows.find_last_where(row => is_too_wide(row)) else return F64.infinity()
  has_peaked =
    rows[last + 1..].any(row => row.plain_bend.size > sure_ratio * row.plain_bend.rounding)
  if has_peaked or not verdict.drifts_on(rows) {
    rows[last].step / further_ratio
  } else {
    F64.infinity()
  }
}

// The plain difference shows a faint curve first, but a higher column shows one that's on top of a
// wider curve.
fn is_too_wide(row: Row) -> Bool {
  is_canceled = row.plain_bend.size > canceled_ratio * row.gap
  lasts(row.bend) or (lasts(row.plain_bend) and not is_canceled)
}

fn lasts(bend: Bend) -> Bool {
  bend.size > telling_bend * bend.rounding and not bend.is_fading
}
