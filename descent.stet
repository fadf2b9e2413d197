// What a stencil saw on its way down the steps, and what came of it. One variable's stencils and
// those of a mixed derivative share this, so a `Point` is one coordinate or two.

import ./steps { fewest_telling_steps }
import ./tableau { Row }
import ./verdict { Choice }

// A stated noise keeps the steps wide. A one-sided difference can pause there on its way to the
// limit, and the noise hides that it moves on, so its error is widened by this factor.
const one_sided_margin = 2.0

pub type Outcome<Found, Point> = found(Found) | no_room | not_finite(Point) | overflow | unsettled

// Why a step gave no row.
pub type Obstacle<Point> = not_finite(Point) | overflow

pub data Descent<Point: Plain> {
  rows: List<Row> = [],
  steps_taken: Int = 0,
  met_edge: Bool = false,             // Whether a bound ruled out any step.
  obstacle: Obstacle<Point>? = none,  // It's none if the last step gave a row.
  is_too_steep: Bool = false,         // Whether a difference overflowed that was more than noise.
}

// `estimate` makes an estimate from the row that's chosen, and its error.
pub fn Descent.outcome<Point: Plain, Found: Plain>(
  self,
  is_noise_stated: Bool,
  is_central: Bool,
  estimate: fn(Choice) -> Found,
) -> Outcome<Found, Point> {
  choice = verdict.choose(@rows, is_noise_stated) else return @failure(@obstacle)
  margin = if is_noise_stated and not is_central { one_sided_margin } else { 1.0 }
  error = margin * choice.error
  if not error.is_finite() { return @failure(:overflow) }

  :found(estimate(Choice { ..choice, error }))
}

// Says why there's no estimate. The bounds are to blame if they only left steps that were too few
// to settle, or so small that their noise overflows.
fn Descent.failure<Point: Plain, Found: Plain>(
  self,
  obstacle: Obstacle<Point>?,
) -> Outcome<Found, Point> {
  if obstacle is some(:overflow) and @is_too_steep { return :overflow }

  usable_steps = if obstacle is some(:overflow) { @rows.size } else { @steps_taken }
  if @met_edge and usable_steps < fewest_telling_steps { return :no_room }

  match obstacle {
    some(:not_finite(point)) => :not_finite(point)
    some(:overflow) => :overflow
    none => :unsettled
  }
}
