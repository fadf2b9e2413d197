// Chooses one variable's steps for a mixed derivative. They start at that variable's own scale, so
// two variables can go down their steps together, however far apart their scales are.

import ./samples { Bounds }
import ./search { Reach, Search }
import ./stencil { Side }
import ./steps { fewest_telling_steps }

// Around 0 there are far more steps than elsewhere, so a line is first tried with only this many.
const trial_steps = 54

// The last row that can be reported rests on about this many of the last steps.
const deepest_steps = 12

// How far the function's values are off.
pub data Noise { level: F64, is_stated: Bool }

pub fn Noise.or_larger(self, other: Noise) -> Noise {
  if other.level > @level { other } else { self }
}

pub type Ladder {
  pub readonly x: F64,
  pub readonly noise: Noise,
  bounds: Bounds,
  steps: List<F64>,
  left: Reach?,  // It's none if this side has no room.
  right: Reach?,
}

// `along` is the function on this variable's axis, where it has to be finite at x.
pub fn Ladder.measure<E>(
  along: fn(F64) -> F64 fails E,
  x: F64,
  bounds: Bounds,
  stated: F64,
) -> Ladder fails E {
  var search = Search.start(along, x, bounds, stated) else panic("the function is finite at x")
  search.prepare(along, 2)
  left = search.reach(along, :left)
  right = search.reach(along, :right)
  noise = noise_of(search, max(left?.best else 0.0, right?.best else 0.0))
  Ladder { x, noise, bounds, steps: search.probe.steps, left, right }
}

fn noise_of(search: Search, distance: F64) -> Noise {
  Noise { level: search.probe.noise.at(distance), is_stated: search.probe.noise.is_stated }
}

// Returns a value of the variable that's well within its scale and its bounds.
pub fn Ladder.nearby(self) -> F64 {
  side = @wider_side()
  reach = @reach(side) else return @x
  steps = @steps_from(reach.best, side)
  if side == :left { @x - steps[2] } else { @x + steps[2] }
}

// Takes in what a line that's parallel to the axis shows. A function such as x sin(1000 y) is flat
// on an axis, which then hides both its scale and its noise.
pub fn Ladder.fitted<E>(self, line: fn(F64) -> F64 fails E, stated: F64) -> Ladder fails E {
  side = @wider_side()
  bounds = if side == :left {
    Bounds { ..@bounds, high: @x }
  } else {
    Bounds { ..@bounds, low: @x }
  }

  all = @steps_on(side)
  trial = all.first_items(trial_steps)
  own = @reach(side) else return self
  is_deep = is_near_end(trial, own.best) and not has_run_out(all, own)
  for steps in [trial, all[..]] {
    is_partial = steps.size < all.size
    if is_partial and is_deep { continue }

    var search = Search.start(line, @x, bounds, stated, steps, seeks_knots: false) else break
    search.prepare(line, 2)
    search.allow_for(@noise.level)
    reach = search.reach(line, side) else continue
    noise = @noise.or_larger(noise_of(search, reach.best))
    if is_partial and is_near_end(steps, reach.widest) { continue }

    // Within a stated noise, a cusp's slope can seem to settle, at steps that would hide the cusp.
    if noise.is_stated and search.run(line, side, 2) is :unsettled { continue }

    return @narrowed(if has_run_out(steps, reach) { reach.widest } else { reach.best }, noise)
  }

  self
}

// Whether detail of this width leaves too few of the steps to tell it from noise.
fn is_near_end(steps: [F64], width: F64) -> Bool { width < steps[steps.size / 2] }

// Whether a slope improved until the steps ran out, which says nothing about the scale. A slope of
// 0 does that at a zero of the function.
fn has_run_out(steps: [F64], reach: Reach) -> Bool {
  steps.last_items(deepest_steps).has(reach.best)
}

fn Ladder.narrowed(self, first: F64, noise: Noise) -> Ladder {
  Ladder {
    ..self,
    noise,
    left: @left.map(reach => starting_by(reach, first)),
    right: @right.map(reach => starting_by(reach, first)),
  }
}

fn starting_by(reach: Reach, first: F64) -> Reach {
  step = min(reach.widest, first)
  Reach { widest: step, best: step }
}

// Allows for the noise on another variable's axis too.
pub fn Ladder.beside(self, other: Ladder) -> Ladder {
  Ladder { ..self, noise: @noise.or_larger(other.noise) }
}

fn Ladder.wider_side(self) -> Side {
  if (@left?.widest else 0.0) > (@right?.widest else 0.0) { :left } else { :right }
}

// Returns the steps for a stencil on this side, from the largest. There are none if it has no room.
pub fn Ladder.steps_on(self, side: Side) -> List<F64> {
  reach = @reach(side) else return []
  @steps_from(reach.widest, side)
}

fn Ladder.steps_from(self, first: F64, side: Side) -> List<F64> {
  // Near a zero of the function, a slope can go on improving until its steps run out.
  enough = @steps.last_items(fewest_telling_steps)[0]
  @steps.filter(step => step <= max(first, enough) and @has_room(side, step))
}

fn Ladder.reach(self, side: Side) -> Reach? {
  match side {
    :left => @left
    :right => @right
    :central => [try @left, try @right].min_by(reach => reach.widest)
  }
}

fn Ladder.has_room(self, side: Side, step: F64) -> Bool {
  (side == :right or @bounds.allows(@x - step)) and (side == :left or @bounds.allows(@x + step))
}

// Whether a bound rules out any step on this side.
pub fn Ladder.meets_edge(self, side: Side) -> Bool { not @has_room(side, @steps[0]) }

// Returns the side of the most balanced stencil that has room.
pub fn Ladder.middle(self) -> Side {
  if @left is none { :right } else if @right is none { :left } else { :central }
}
