// Measures gross noise, which stands out from the rounding and is the same at every step.
//
// noise.stet finds it in a slope's rows, but a knot or a jump can look the same there. This module
// tells them apart, and only edits the probe to take the further samples that it needs.

import ./noise
import ./probe { Probe }
import ./slopes { Slopes }
import ./stencil { Side, Stencil }
import ./steps { WidestSteps, log_step_ratio }
import ./tableau { Row }
import ./verdict

// Stray values say nothing of those whose rounding is this many times finer.
const finer_ratio = 30.0

// Each level is the larger of the two sides', since a side that's cramped by an edge may see no
// noise at all: exp(x) - 1 is exactly 0 from 0 to 1e-16.
pub data Gross {
  plateau: F64 = 0.0,  // What a stretch of erratic rows shows.
  stray: F64 = 0.0,    // What a few stray values show, in a tail that levels off to zero.
  clear_of_knots: WidestSteps = WidestSteps {},
}

pub fn Gross.level(self) -> F64 { max(@plateau, @stray) }

// There's a `height` if x is in a tail that levels off to zero.
pub fn Gross.away_from_zero<E>(
  f: fn(F64) -> F64 fails E,
  edit probe: Probe,
  slopes: Slopes,
  height: F64?,
) -> Gross fails E {
  var gross = Gross {}
  for side in [Side.left, :right] {
    rows = slopes.rows_on(side)
    if plateau_in(probe, rows, height) is some(level)
        and is_everywhere(f, edit probe, rows, side, level) {
      gross.plateau = max(gross.plateau, level)
    }

    if height is not none {
      gross.stray = max(gross.stray, sample_strays(f, edit probe, rows, side))
    }
  }

  gross
}

// Near a zero, the rounding is so fine that a knot makes a long plateau too. So there the misfits
// have to bear a plateau out, and a side that has none is searched for a knot.
pub fn Gross.near_zero<E>(
  f: fn(F64) -> F64 fails E,
  edit probe: Probe,
  slopes: Slopes,
  height: F64?,
) -> Gross fails E {
  var gross = Gross {}
  for side in [Side.left, :right] {
    rows = slopes.rows_on(side)
    plateau = plateau_near_zero(f, edit probe, rows, side, height)
    gross.plateau = max(gross.plateau, plateau)
    if plateau == 0.0 and step_short_of_knot(probe, rows, side) is some(step) {
      if side == :left {
        gross.clear_of_knots.left = step
      } else {
        gross.clear_of_knots.right = step
      }
    }

    if height is not none and not is_coarser_side(rows, slopes) {
      gross.stray = max(gross.stray, sample_strays(f, edit probe, rows, side))
    }
  }

  // What looks stray beside a knot is just the knot.
  if gross.clear_of_knots.on(:central).is_finite() { gross.stray = 0.0 }
  gross
}

// If the rows settle within a profile, they count as having no plateau, since one level for all the
// steps would only cost digits.
fn plateau_in(probe: Probe, rows: [Row], height: F64?) -> F64? {
  if not probe.noise.profile.is_empty() and verdict.choose(rows) is not none { return none }
  noise.plateau_level(rows, height)
}

// Returns the level of the rows' plateau, or 0 if they have none, or it comes from a knot.
fn plateau_near_zero<E>(
  f: fn(F64) -> F64 fails E,
  edit probe: Probe,
  rows: [Row],
  side: Side,
  height: F64?,
) -> F64 fails E {
  level = plateau_in(probe, rows, height) else return 0.0
  if probe.misfits(rows, side).is_only_knot(rows, level) { return 0.0 }
  if is_everywhere(f, edit probe, rows, side, level) { level } else { 0.0 }
}

// Whether a plateau's roughness is everywhere, as noise is. A brief one may come from a knot, which
// doesn't disturb a stencil that lies beyond it.
fn is_everywhere<E>(
  f: fn(F64) -> F64 fails E,
  edit probe: Probe,
  rows: [Row],
  side: Side,
  level: F64,
) -> Bool fails E {
  if not noise.is_brief(rows) { return true }

  beyond = probe.descend(f, Stencil.beyond(side))
  not noise.is_clear_beyond(rows, beyond.rows, level)
}

// Returns the widest step that's clear of a knot, if there's a knot and that leaves enough rows.
fn step_short_of_knot(probe: Probe, rows: [Row], side: Side) -> F64? {
  if rows.size < verdict.window + 2 { return none }
  last = try probe.misfits(rows, side).last_past_knot(rows)
  is_clear = rows.size - last >= verdict.window and verdict.loudness(rows[last]) >= 1.5
  if is_clear { rows[last + 2].step } else { none }
}

// Whether these rows end with far coarser rounding than the other side's do.
fn is_coarser_side(rows: [Row], slopes: Slopes) -> Bool {
  rows.last() is some(last)
    and slopes.finest_rounding() is some(finest)
    and last.rounding / last.gain > finer_ratio * finest
}

// Follows a slope past its last row, and returns the noise that stray values show there, or 0.
fn sample_strays<E>(f: fn(F64) -> F64 fails E, edit probe: Probe, rows: [Row], side: Side) -> F64
    fails E {
  last = rows.last() else return 0.0
  depth = last.step * (-log_step_ratio * F64(noise.stray_rows)).exp()
  deeper = probe.slope(f, side, depth).rows
  level = noise.stray_level(deeper) else return 0.0

  // If the stray value is f(x) itself, it looks like a jump from either side. But a central slope
  // gives f(x) no weight, so only a real jump unsettles that too.
  if not noise.is_steady(deeper.last_items(noise.stray_rows)) { return level }
  central = probe.slope(f, :central)
  if probe.outcome_of(central, :central) is :unsettled { 0.0 } else { level }
}
