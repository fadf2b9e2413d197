// The only module that calls the user's function of several variables. Here such a function always
// returns a list of outputs.

import ./samples { Bounds }

// The point that a request is about, and the function's outputs there.
pub type Origin {
  pub readonly point: List<F64>,
  pub readonly bounds: List<Bounds>,
  pub readonly outputs: List<F64>,
} where is_within(point, bounds)

fn is_within(point: [F64], bounds: [Bounds]) -> Bool {
  bounds.size == point.size and every i in 0..point.size { bounds[i].allows(point[i]) }
}

pub fn Origin.sample<E>(f: fn([F64]) -> List<F64> fails E, point: [F64], bounds: [Bounds]) -> Origin
    fails E {
  require is_within(point, bounds)

  Origin { point, bounds, outputs: call(f, point) }
}

// Returns the point, with one of its coordinates changed to t.
pub fn Origin.moved(self, variable: Int, t: F64) -> List<F64> {
  require @bounds[variable].allows(t)

  var point = copy @point
  point[variable] = t
  point
}

// What the function has returned where only one variable has left the origin.
pub type Axis { variable: Int, outputs: Map<u64, List<F64>> }

pub fn Axis.new(origin: Origin, variable: Int) -> Axis {
  Axis { variable, outputs: Map.of_pairs([(origin.point[variable].bits(), origin.outputs)]) }
}

pub data OutputsChanged {}

// Returns one output, where the variable is t.
pub fn Axis.at<E>(
  edit self,
  f: fn([F64]) -> List<F64> fails E,
  origin: Origin,
  t: F64,
  output: Int,
) -> F64 fails OutputsChanged | E {
  outputs = @outputs.get_or_insert_by(t.bits(), () => call(f, origin.moved(@variable, t)))
  if outputs.size != origin.outputs.size { fail OutputsChanged {} }
  outputs[output]
}

// Returns the value of a function that always has one output.
pub fn Axis.value<E>(edit self, f: fn([F64]) -> List<F64> fails E, origin: Origin, t: F64) -> F64
    fails E {
  @at(f, origin, t, 0) catch OutputsChanged {} { panic("the function has one output") }
}

// What a function with one output has returned where two variables have both left the origin. No
// other pair needs those points, so they can be forgotten once this pair is done.
pub type Pair { first: Int, second: Int, values: Map<(u64, u64), F64> = Map() }

pub fn Pair.new(first: Int, second: Int) -> Pair { Pair { first, second } }

// Returns the whole point at which the two variables are s and t.
pub fn Pair.point(self, origin: Origin, s: F64, t: F64) -> List<F64> {
  require origin.bounds[@second].allows(t)

  var point = origin.moved(@first, s)
  point[@second] = t
  point
}

// Returns the value where the two variables are s and t. `axes` has each variable's axis.
pub fn Pair.at<E>(
  edit self,
  f: fn([F64]) -> List<F64> fails E,
  origin: Origin,
  edit axes: [Axis],
  s: F64,
  t: F64,
) -> F64 fails E {
  if t.bits() == origin.point[@second].bits() { return axes[@first].value(f, origin, s) }
  if s.bits() == origin.point[@first].bits() { return axes[@second].value(f, origin, t) }

  key = (s.bits(), t.bits())
  if @values.get(key) is some(known) { return known }
  value = call(f, @point(origin, s, t))[0]
  @values[key] = value
  value
}

// What a function with one output has returned along a line. Rounding can take several positions on
// it to one point, so this goes by the whole point.
pub type Trail { values: Map<List<u64>, F64> }

pub fn Trail.new(origin: Origin) -> Trail {
  Trail { values: Map.of_pairs([(key_of(origin.point), origin.outputs[0])]) }
}

pub fn Trail.at<E>(
  edit self,
  f: fn([F64]) -> List<F64> fails E,
  origin: Origin,
  point: [F64],
) -> F64 fails E {
  require is_within(point, origin.bounds)

  @values.get_or_insert_by(key_of(point), () => call(f, point)[0])
}

// Returns how many calls there have been.
pub fn Trail.size(self) -> Int { @values.size }

// Adding 0 turns -0 into 0, so that the two count as one point.
fn key_of(point: [F64]) -> List<u64> { point.map(x => (x + 0.0).bits()) }

// Claims can't name a closure's calls, so they name this function's.
pub fn call<E>(f: fn([F64]) -> List<F64> fails E, point: [F64]) -> List<F64> fails E { f(point) }
