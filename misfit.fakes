// Builds misfits without a search, for the tests of this module and of runs.stet.

// Returns the misfits to the right of 0, at steps that fall by 1.7 from 0.4.
pub fn misfits_of(f: fn(F64) -> F64, count: Int) -> Misfits {
  Misfits(List.filled_by(count, i => {
    step = 0.4 / 1.7.powi(i)
    Sample { step, rise: f(step) - f(0.0), rounding: F64.epsilon() * f(step).abs() + 1e-300 }
  }))
}
