// Chooses one variable's steps for a mixed derivative. They start at that variable's own scale, so
// two variables can go down their steps together, however far apart their scales are.

import ./samples { Bounds }
import ./search { Search, fewest_telling_steps }
import ./stencil { Side }

// How far the function's values are off.
pub data Noise { level: F64, is_stated: Bool }

pub fn Noise.or_larger(self, other: Noise) -> Noise {
  if other.level > @level { other } else { self }
}

pub type Ladder {
  pub readonly x: F64,
  pub readonly noise: Noise,
  bounds: Bounds,
  steps: List<F64>,
  left: F64?,  // The widest step to take on this side, if it has room.
  right: F64?,
}

// `along` is the function on this variable's axis, where it has to be finite at x.
pub fn Ladder.measure<E>(along: fn(F64) -> F64 fails E, x: F64, bounds: Bounds, stated: F64) -> Ladder
    fails E {
  var probe = Search.start(along, x, bounds, stated) else panic("the function is finite at x")
  probe.prepare(along, 2)
  left = probe.reach(along, :left)
  right = probe.reach(along, :right)
  noise = Noise { level: probe.noise, is_stated: probe.is_noise_stated }
  Ladder { x, noise, bounds, steps: probe.steps, left, right }
}

// Returns the steps for a stencil on this side, from the largest. There are none if it has no room.
pub fn Ladder.steps_on(self, side: Side) -> List<F64> {
  widest = @widest(side) else return []

  // Near a zero of the function, a slope can go on improving until its steps run out.
  enough = @steps.last_items(fewest_telling_steps)[0]
  @steps.filter(step => step <= max(widest, enough) and @has_room(side, step))
}

fn Ladder.widest(self, side: Side) -> F64? {
  match side {
    :left => @left
    :right => @right
    :central => min(try @left, try @right)
  }
}

fn Ladder.has_room(self, side: Side, step: F64) -> Bool {
  (side == :right or @bounds.allows(@x - step)) and (side == :left or @bounds.allows(@x + step))
}

// Whether a bound rules out any step on this side.
pub fn Ladder.meets_edge(self, side: Side) -> Bool { not @has_room(side, @steps[0]) }

// Returns the side of the most balanced stencil that has room.
pub fn Ladder.middle(self) -> Side {
  if @left is none { :right } else if @right is none { :left } else { :central }
}
