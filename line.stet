// The line through a point along a direction, as a variable that a search can step along.
//
// A position on the line is `start + t`. A search expects rounding in proportion to its position,
// and keeps its steps above that. So the start is the coordinate that rounds most finely, in units
// of t, and is only 0 if that coordinate is.

import ./origin { Origin }
import ./samples { Bounds }
import ./search

// However short the direction is, a few steps in t have to fit in an F64.
const largest_scale = 1e306

pub type Line {
  pub readonly origin: Origin,
  direction: List<F64>,
  scale: F64,  // The least t that moves a variable by the larger of its size and 1.
  pub readonly start: F64,
  pub readonly bounds: Bounds,  // The positions at which every variable is within its own.
}

// The direction has to be finite, and not all 0.
pub fn Line.new(take origin: Origin, direction: [F64]) -> Line {
  require direction.size == origin.point.size

  var scale = largest_scale, start = largest_scale, low = -F64.infinity(), high = F64.infinity()
  for variable, speed in direction {
    if speed == 0.0 { continue }
    x = origin.point[variable]
    scale = min(scale, max(x.abs(), 1.0) / speed.abs())
    if (x / speed).abs() < start.abs() { start = x / speed }

    ends = finite(origin.bounds[variable])
    room = finite(Bounds { low: ends.low - x, high: ends.high - x })
    low = max(low, min(room.low / speed, room.high / speed))
    high = min(high, max(room.low / speed, room.high / speed))
  }

  Line { origin, direction, scale, start, bounds: Bounds { low: start + low, high: start + high } }
}

// Returns the part of a range that floats can reach.
fn finite(bounds: Bounds) -> Bounds {
  Bounds { low: max(bounds.low, -F64.max_value()), high: min(bounds.high, F64.max_value()) }
}

// Returns the steps to try. The first moves no variable further than its own first step would.
pub fn Line.steps(self) -> List<F64> { search.steps_around(@start, @bounds, @scale) }

// Returns the whole point at a position.
pub fn Line.point(self, position: F64) -> List<F64> {
  t = position - @start
  List.filled_by(@direction.size, variable => @coordinate(variable, t))
}

fn Line.coordinate(self, variable: Int, t: F64) -> F64 {
  x = @origin.point[variable]
  speed = @direction[variable]

  // Adding 0 would turn -0 into 0, which a function can tell apart.
  if speed == 0.0 or t == 0.0 { return x }

  // At the very end of the line, rounding can carry a coordinate just past its bound.
  ends = finite(@origin.bounds[variable])
  (x + t * speed).clamp(ends.low, ends.high)
}
