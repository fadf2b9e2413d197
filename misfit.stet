// Says how far the values on one side of a point are from a smooth curve, at each distance.
//
// The point's own value is left out. So a knot or a narrow curve near the point, which disturbs
// every row of a slope, only shows here at its own distance, while noise shows everywhere.

import ./tableau { Row }

// A curve of a higher degree reaches back to steps so much larger that it fits no better.
const highest_degree = 7

// Above this degree, a stair has so little weight in a misfit that its end can't be seen.
const highest_cliff_degree = 3

// At a cliff, a miss that's clear of its rounding is this many times each of the next few.
const cliff_fall = 1e3
const cliff_loudness = 3.0
const misses_past_cliff = 6

// A misfit that's this many times its rounding is more than that rounding.
const rough_ratio = 1.5

// A few rows that are this many times rougher than the values beside the point owe that to the
// point. Rows whose changes fall as steadily as `converging_trend` aren't rough at all.
const knot_ratio = 30.0
const knot_rows = 3
const converging_trend = 0.7

// Noise of some level leaves at least this many erratic misfits, down to this part of it.
const fewest_noisy = 7
const faintest_share = 1.0 / 300.0

// The function's value at a step from the point, less its value there, and the rounding of that.
pub data Sample { step: F64, rise: F64, rounding: F64 }

// How far a few samples in a row are from a polynomial, in the function's own units.
data Miss { size: F64, rounding: F64 }

// The misfit of the best curve through the samples up to one of them.
pub data Misfit {
  at: Int,  // That sample's position.
  step: F64,
  size: F64,
  rounding: F64,
  rise: F64,         // The largest of the last few samples'.
  is_erratic: Bool,  // Whether it's on the other side of the curve from the misfit before.
}

pub fn Misfit.loudness(self) -> F64 { @size / @rounding }

pub fn Misfit.is_rough(self) -> Bool { @loudness() > rough_ratio }

// `misses[degree][i]` is for the samples from i on, and just enough of them to be off the curve.
pub type Misfits { pub readonly all: List<Misfit>, misses: List<List<Miss>> }

// The samples go from the largest step to the smallest.
pub fn Misfits.new(samples: [Sample]) -> Misfits {
  misses = misses_of(samples)
  Misfits {
    all: List.filled_by(max(samples.size - 3, 0), i => best_fit(samples, misses, i + 3)),
    misses,
  }
}

data Limit { value: F64, rounding: F64, gain: F64 }

// Extrapolates the samples to the point, as a tableau does. Two limits in a row differ by a miss.
fn misses_of(samples: [Sample]) -> List<List<Miss>> {
  var limits =
    samples.map(sample => Limit { value: sample.rise, rounding: sample.rounding, gain: 1.0 })
  var misses = List<List<Miss>>()
  for degree in 0..min(highest_degree + 1, samples.size - 1) {
    var line = List<Miss>(), next = List<Limit>()
    for i in 1..limits.size {
      (coarse, fine) = (limits[i - 1], limits[i])
      change = fine.value - coarse.value
      rounding = fine.rounding + coarse.rounding
      gain = fine.gain + coarse.gain
      line.push(Miss { size: change / gain, rounding: rounding / gain })

      pull = 1.0 / (samples[i - 1].step / samples[i + degree].step - 1.0)
      next.push(Limit {
        value: fine.value + change * pull,
        rounding: fine.rounding + rounding * pull,
        gain: fine.gain + gain * pull,
      })
    }

    misses.push(line)
    limits = next
  }

  misses
}

// One miss can be small by chance, so a curve has to fit twice in a row.
fn best_fit(samples: [Sample], misses: [List<Miss>], at: Int) -> Misfit {
  top = min(misses.size - 1, at - 2)
  var best = Miss { size: F64.infinity(), rounding: 1.0 }
  for degree in 0..=top {
    (before, last) = (misses[degree][at - degree - 2], misses[degree][at - degree - 1])
    larger = if before.size.abs() > last.size.abs() { before } else { last }
    if larger.size.abs() < best.size { best = Miss { ..larger, size: larger.size.abs() } }
  }

  Misfit {
    at,
    step: samples[at].step,
    size: best.size,
    rounding: best.rounding,
    rise: samples[at - 3..at + 1].map(sample => sample.rise.abs()).max()
      else panic("there are four"),
    is_erratic: (misses[top][at - top - 2].size < 0.0) != (misses[top][at - top - 1].size < 0.0),
  }
}

// Whether the misses of some low degree end all at once, after the one from this sample on. That's
// how stairs end, when the steps fit on a tread. A wave's misses fall by a fixed ratio.
pub fn Misfits.is_cliff(self, at: Int) -> Bool {
  @misses.first_items(highest_cliff_degree + 1).any(line => {
    if at < 0 or at + 2 >= line.size { return false }
    after = line[at + 1..].first_items(misses_past_cliff).map(miss => miss.size.abs()).max()
      else panic("there are two")
    line[at].size.abs() > max(cliff_fall * after, cliff_loudness * line[at].rounding)
  })
}

// Returns the last of a slope's rows that are far rougher than the values beside the point. That
// roughness comes from a knot between the point and those values, and isn't noise.
pub fn Misfits.last_past_knot(self, rows: [Row]) -> Int? {
  var count = 0, last: Int? = none
  for i, row in rows {
    at = @all.find_where(misfit => misfit.step == row.step) else continue
    beside = max(max(@all[max(at - 1, 0)].size, @all[at].size), @all[at].rounding)
    is_converging = row.trend is some(rate) and rate < converging_trend
    count = if row.gap > knot_ratio * beside * row.gain and not is_converging {
      count + 1
    } else {
      0
    }

    if count >= knot_rows { last = i }
  }

  last
}

// Whether a knot is all that there is to the rows' plateau at this level.
pub fn Misfits.is_only_knot(self, rows: [Row], level: F64) -> Bool {
  noisy = @all.count(
    misfit => misfit.is_erratic
      and misfit.is_rough()
      and faintest_share * level < misfit.size < level
  )
  noisy < fewest_noisy and @last_past_knot(rows) is not none
}
