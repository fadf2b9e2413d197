// Samples a function on a line and beside it. Every attempt at one request shares these samples.

import ./line { Line }
import ./origin { Trail }

// How many points beside the line are tried, and how many roundings away. That's nearer than the
// usual steps reach, but far enough that a jump stands clear of the noise that it's taken for.
pub const nudges = 6
const nudge_size = 4096.0

pub type Walk { path: read Line, trail: Trail }

pub fn Walk.new(path: Line) -> Walk { Walk { path, trail: Trail(path.origin) } }

pub fn Walk.call_count(self) -> Int { @trail.size() }

pub fn Walk.at<E>(edit self, f: fn([F64]) -> List<F64> fails E, t: F64) -> F64 fails E {
  @value_at(f, @path.point(t))
}

pub data OutOfCalls {}

// A search's calls can't be counted beforehand, so it takes a failure to stop one at the limit.
pub fn Walk.at_within<E>(edit self, f: fn([F64]) -> List<F64> fails E, t: F64, limit: Int) -> F64
    fails OutOfCalls | E {
  if @call_count() >= limit { fail OutOfCalls {} }
  @at(f, t)
}

// Returns how far rounding a point can move the function. Along a level line, such as a constraint
// that's met, that can be all there is to see. Only points beside the line can tell it from detail.
pub fn Walk.sample_rounding<E>(edit self, f: fn([F64]) -> List<F64> fails E) -> F64 fails E {
  center = @path.origin.outputs[0]
  rises =
    List.filled_by(nudges, draw => (@value_at(f, @path.nudged(nudge_size, draw)) - center).abs())
  (rises.filter(rise => rise.is_finite()).max() else 0.0) / nudge_size * 2.0
}

fn Walk.value_at<E>(edit self, f: fn([F64]) -> List<F64> fails E, point: [F64]) -> F64 fails E {
  proved require @path.keeps_still(point)

  // allow(slow-guard): checking the bounds costs no more than making the point.
  @trail.at(f, @path.origin, point)
}
