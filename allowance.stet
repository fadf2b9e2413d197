// The noise that a descent allows for in a function's values, beyond their own rounding.

import ./profile { Profile }
import ./single
import ./stencil { Difference, Stencil }

// Away from a zero, one level usually does. The last three fields are for noise that shrinks along
// with the values.
pub data Allowance {
  level: F64 = 0.0,              // How far any value may be off.
  is_stated: Bool = false,       // Whether the caller's stated noise is in force.
  profile: Profile = Profile(),  // The noise at each distance.
  is_each_single: Bool = false,  // Whether each value has the rounding of an F32 of its own size.
  excess: F64 = 1.0,             // How many times their own rounding the values are off.
}

pub fn Allowance.at(self, distance: F64) -> F64 { max(@level, @profile.at(distance)) }

pub fn Allowance.raise_to(edit self, level: F64) { @level = max(@level, level) }

// Returns a stencil's difference, with all this noise in its rounding.
pub fn Allowance.difference(
  self,
  stencil: Stencil,
  step: F64,
  points: [F64],
  values: [F64],
) -> Difference {
  var difference = stencil.difference(step, points, values, @level_on(stencil, step, values))
  if @excess > 1.0 {
    own = stencil.difference(step, points, values, 0.0).rounding
    difference.rounding = max(difference.rounding, @excess * own)
  }

  difference
}

// Returns the noise in a stencil's values, each of which counts as much as its weight.
pub fn Allowance.level_on(self, stencil: Stencil, step: F64, values: [F64]) -> F64 {
  if @profile.is_empty() and not @is_each_single { return @level }

  var total = 0.0, weight = 0.0
  for i, offset in stencil.offsets {
    level = max(@profile.at(offset.abs() * step), @single_rounding(values[i..i + 1]))
    total += stencil.weights[i].abs() * level
    weight += stencil.weights[i].abs()
  }

  max(@level, total / weight)
}

// Returns the noise in these values that a profile needn't account for.
pub fn Allowance.apart_from_profile(self, values: [F64]) -> F64 {
  max(@level, @single_rounding(values))
}

fn Allowance.single_rounding(self, values: [F64]) -> F64 {
  if not @is_each_single { return 0.0 }
  values.sum(value => single.rounding(value)) / F64(values.size)
}
