// Measures a function's noise at each distance from a point where it's 0 or nearly so.
//
// One level won't do there. (exp(x) - 1)² is off by about 1e-16 times x, down to the tread around
// 0, where it seems exact. A level that suits the wide steps would drown the narrow ones, and
// without any, the tread's derivative would be the one to report.

import ./misfit { Misfit, Misfits }
import ./runs { height, steepness }
import ./sizes { Sizes }
import ./steps { log_step_ratio }
import ./verdict { window }

// A misfit shows only part of the noise.
const misfit_margin = 2.5

// Past a misfit, at least this much of its noise is gone with each step.
const decay = 0.75

// Noise and a ripple that are within this factor of each other are the same thing.
const same_ratio = 30.0

// The noise is at least this much, from this distance outward.
data Level { step: F64, noise: F64 }

pub type Profile {
  levels: List<Level> = [],
  pub readonly start: F64 = 0.0,                   // The widest step at which noise was seen.
  pub readonly ripple_step: F64 = F64.infinity(),  // A step that can follow any faint ripple.
  ripple_height: F64 = 0.0,
  wave_height: F64 = 0.0,
}

pub fn Profile.new() -> Profile { Profile {} }

pub fn Profile.is_empty(self) -> Bool { @levels.is_empty() }

pub fn Profile.at(self, distance: F64) -> F64 {
  var noise = 0.0
  for level in @levels {
    if level.step <= distance { noise = max(noise, level.noise) }
  }

  noise
}

pub fn Profile.shows_noise(self) -> Bool { not @is_empty() and not @is_in_doubt() }

// Whether what passed for noise on one side was seen to be smooth on the other.
fn Profile.is_in_doubt(self) -> Bool {
  0.0 < @ripple_height <= same_ratio * @at(0.0)
    or 0.0 < @wave_height <= same_ratio * @at(F64.infinity())
}

// Takes in one side. `beside` is the function at a distance on that side.
pub fn Profile.measure<E>(
  edit self,
  beside: fn(F64) -> F64 fails E,
  misfits: Misfits,
  size: Sizes,
  has_run_out: Bool,
  stated: F64,
) fails E {
  var outer = 0.0
  for run in runs.all_in(misfits) {
    // What's no taller than the noise further out is noise too, however small the function is here.
    if not runs.is_erratic(run) or not (height(run) <= outer or runs.is_low(run, size)) { continue }
    if height(run[2..]) <= 2.0 * stated { continue }

    is_noise = match runs.ending(run, misfits, has_run_out) {
      :cliff | :run_out => true
      :faded => size.is_near_zero() or size.is_tiny()
      :unclear => size.is_near_zero() and @is_stairs(beside, run)
      :smooth => {
        @wave_height = max(@wave_height, height(run.last_items(window)))
        false
      }
    }

    if is_noise {
      @add(run, misfits)
      outer = max(outer, height(run))
    }
  }
}

// Tells fine stairs from a faint ripple, which it takes note of.
fn Profile.is_stairs<E>(edit self, beside: fn(F64) -> F64 fails E, run: [Misfit]) -> Bool fails E {
  top = height(run.last_items(window))
  if top <= @at(0.0) or runs.is_rough_up_close(beside, run) { return true }

  @ripple_step = min(@ripple_step, run[run.size - 3].step)
  @ripple_height = top
  false
}

// Adds a level at each misfit's step, for a run of noise.
fn Profile.add(edit self, run: [Misfit], misfits: Misfits) {
  floor = tallest_cliff(run, misfits)
  for at, here in misfits.all {
    noise = max(floor, max(noise_near(run, here), noise_outside(run, here)))
    @levels.push(Level {
      step: if at == misfits.all.size - 1 { 0.0 } else { here.step },
      noise: misfit_margin * noise,
    })
  }

  @start = max(@start, run[0].step)
}

// The values on a tread are off by as much as its stair is tall, right up to the point.
fn tallest_cliff(run: [Misfit], misfits: Misfits) -> F64 {
  var tallest = 0.0
  for at in run[0].at..=run[run.size - 1].at {
    if not misfits.is_cliff(at) { continue }
    tallest = max(tallest, height(run.filter(misfit => at - 1 <= misfit.at <= at + 3)))
  }

  tallest
}

// A misfit can be small by chance. So one that's nearer the point counts in full, and one that's
// further counts as far as the function and the step haven't shrunk since.
fn noise_near(run: [Misfit], here: Misfit) -> F64 {
  var noise = 0.0
  for misfit in run {
    share = if misfit.at >= here.at {
      1.0
    } else {
      min(1.0, here.rise / misfit.rise) * decay.powi(here.at - misfit.at)
    }

    noise = max(noise, share * misfit.size)
  }

  noise
}

// Before a run, the function's shape hides the noise, which is taken to go on growing as it did,
// but no faster than the step. After one, it's taken to shrink no faster than the rounding.
fn noise_outside(run: [Misfit], here: Misfit) -> F64 {
  (head, edge) = (run[2..window], run.last_items(window - 1))
  if here.at >= edge[0].at {
    return height(edge) * min(1.0, here.rounding / edge[0].rounding)
  }

  if here.at >= head[0].at { return 0.0 }

  further = run[4..].first_items(16).last_items(4)
  fall = max(1.0, height(head) / height(further))
  growth = min(log_step_ratio, fall.ln() / F64(further[0].at - head[0].at))
  min(steepness(head) * here.rise, height(head) * (growth * F64(head[0].at - here.at)).exp())
}
