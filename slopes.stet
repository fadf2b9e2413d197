// The descents of the two one-sided slopes. A function's noise is measured from their rows.

import ./agreement { disagree }
import ./probe { Descent, Probe }
import ./stencil { Side }
import ./tableau { Row }
import ./verdict

// If one side's slope is this many times less certain than the other's, a knot may be the cause.
const lopsided_ratio = 100.0

pub data Slopes { left: Descent, right: Descent }

pub fn Slopes.sample<E>(f: fn(F64) -> F64 fails E, edit probe: Probe) -> Slopes fails E {
  Slopes { left: probe.slope(f, :left), right: probe.slope(f, :right) }
}

pub fn Slopes.rows_on(self, side: Side) -> [Row] {
  require side != :central

  if side == :left { @left.rows } else { @right.rows }
}

pub fn Slopes.meets_edge(self) -> Bool { @left.met_edge or @right.met_edge }

pub fn Slopes.is_deep(self) -> Bool { verdict.is_deep(@left.rows) or verdict.is_deep(@right.rows) }

pub fn Slopes.last_step(self) -> F64 { @last_rows().map(row => row.step).min() else F64.infinity() }

// Returns the rounding of the values that are nearest the point, on the side where that's finer.
pub fn Slopes.finest_rounding(self) -> F64? {
  @last_rows().map(row => row.rounding / row.gain).min()
}

fn Slopes.last_rows(self) -> List<Row> { @left.rows.last_items(1) + @right.rows.last_items(1) }

// Whether the slopes bear each other out. One that's alone has to have looked closely already.
pub fn Slopes.is_balanced(self, probe: Probe) -> Bool {
  :found(a) = probe.outcome_of(@left, :left) else return verdict.is_deep(@right.rows)
  :found(b) = probe.outcome_of(@right, :right) else return verdict.is_deep(@left.rows)
  not disagree(a, b) and max(a.error, b.error) <= lopsided_ratio * min(a.error, b.error)
}
