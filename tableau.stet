// Richardson extrapolation of one stencil's differences, as its step shrinks.
//
// Each step adds a line. Column 0 holds the plain difference, and each further column cancels one
// more term of its error, at the price of more rounding noise.

import ./stencil { Difference }

// Further columns reach back to steps so much larger that they add nothing.
const most_columns = 8

// A smooth curve's bends fall as fast as the step does. One that falls by this much is on its way.
const fading_ratio = 1.2

// An estimate, a bound on how far noise in the function's values could have moved it, and how far
// it could move if each value were off by 1.
data Entry { value: F64, rounding: F64, gain: F64 }

data Line { step: F64, magnitude: F64, entries: List<Entry> }

// How much a column changed at a step, and whether that's less than it did a few steps before.
pub data Bend { size: F64, rounding: F64, is_fading: Bool }

// The best entry of a line.
pub data Row {
  order: Int,
  column: Int,  // How many terms of the error were canceled.
  step: F64,
  value: F64,
  rounding: F64,
  gain: F64,
  magnitude: F64,  // The size of the function's largest value on the stencil.
  gap: F64,        // How far the value is from those of its column at the previous steps.
  trend: F64?,     // The ratio of each change to the one before, if that's steady.
  bend: Bend,
  plain_bend: Bend,  // That of column 0, which has the least rounding.
}

// `power` is that of the stencil's side.
pub type Tableau { order: Int, power: Int, lines: List<Line> = [] }

pub fn Tableau.new(order: Int, power: Int) -> Tableau { Tableau { order, power } }

// Adds the difference at a smaller step. There's no row until a column has three entries to
// compare. A value that isn't finite, or an overflow, starts the tableau afresh.
pub fn Tableau.add(edit self, step: F64, difference: Difference) -> Row? {
  if not difference.value.is_finite() or not difference.rounding.is_finite() {
    @lines.clear()
    return none
  }

  Difference { value, rounding, gain, magnitude } = difference
  @lines.push(Line {
    step,
    magnitude,
    entries: @extrapolate(step, Entry { value, rounding, gain }),
  })

  if @lines.size > most_columns { _ = @lines.remove(0) }
  if @lines.size < 3 { return none }

  var best: Int? = none, least = F64.infinity()
  for column in 0..@line(2).entries.size {
    doubt = @gap(column) + @line(0).entries[column].rounding
    if doubt < least {
      best = column
      least = doubt
    }
  }

  @row(try best)
}

// Returns the line that was added `age` lines before the newest.
fn Tableau.line(self, age: Int) -> read Line { @lines[@lines.size - 1 - age] }

// This is Neville's rule, which needs no fixed ratio between the steps.
fn Tableau.extrapolate(self, step: F64, difference: Entry) -> List<Entry> {
  var entries: List<Entry> = [difference]
  for column in 0..min(@lines.size, most_columns - 1) {
    fine = entries[column]
    coarse = @line(0).entries[column]
    pull = 1.0 / ((@line(column).step / step).powi(@power) - 1.0)
    entries.push(Entry {
      value: fine.value + (fine.value - coarse.value) * pull,
      rounding: fine.rounding + (fine.rounding + coarse.rounding) * pull,
      gain: fine.gain + (fine.gain + coarse.gain) * pull,
    })
  }

  entries
}

// Two entries can agree by chance, so the change before has to be small too, once it's scaled down
// as the column's error should be.
fn Tableau.gap(self, column: Int) -> F64 {
  expected_fall = (@line(1).step / @line(0).step).powi(@power * (column + 1))
  max(@change(column, 0).abs(), @change(column, 1).abs() / expected_fall)
}

fn Tableau.row(self, column: Int) -> Row {
  newest = @line(0)
  entry = newest.entries[column]
  Row {
    order: @order,
    column,
    step: newest.step,
    value: entry.value,
    rounding: entry.rounding,
    gain: entry.gain,
    magnitude: newest.magnitude,
    gap: @gap(column),
    trend: @trend(column) else @trend(column + 1),
    bend: @bend(column),
    plain_bend: @bend(0),
  }
}

// Noise blurs the fall from one step to the next, so this looks further back. A bend that has
// just grown by more than the noise isn't fading, whatever came before.
fn Tableau.bend(self, column: Int) -> Bend {
  oldest = @lines.count(line => column < line.entries.size) - 2
  size = @change(column, 0).abs()
  rounding = @line(0).entries[column].rounding
  has_fallen = any age in min(3, oldest)..=oldest {
    @change(column, age).abs() >= fading_ratio.powi(age) * size
  }

  has_grown = size - rounding > @change(column, 1).abs() + @line(1).entries[column].rounding
  Bend { size, rounding, is_fading: has_fallen and not has_grown }
}

fn Tableau.trend(self, column: Int) -> F64? {
  if @lines.size < 4 or column >= @line(3).entries.size { return none }
  ratio = @change(column, 0) / @change(column, 1)
  ratio_before = @change(column, 1) / @change(column, 2)
  if (ratio_before / ratio).is_near(1.0, 0.1) and ratio > 0.0 { ratio } else { none }
}

// Returns how a column changed when the line of this age was added.
fn Tableau.change(self, column: Int, age: Int) -> F64 {
  @line(age).entries[column].value - @line(age + 1).entries[column].value
}
