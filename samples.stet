// The only module that calls the user's function.

// Where a function may be called. Both ends are allowed, and an end that's left out is unlimited.
pub data Bounds { low: F64 = -F64.infinity(), high: F64 = F64.infinity() }

pub fn Bounds.allows(self, point: F64) -> Bool { point.is_finite() and @low <= point <= @high }

// The values that a function has returned so far. Stencils overlap, and a call may be costly, so no
// point is asked for twice.
pub type Samples { pub readonly bounds: Bounds, values: Map<u64, F64> }

pub fn Samples.new(bounds: Bounds) -> Samples { Samples { bounds, values: Map() } }

// Returns f's value at each point. If any point is out of bounds, it calls nothing and returns
// none.
pub fn Samples.at<E>(edit self, f: fn(F64) -> F64 fails E, points: [F64]) -> List<F64>? fails E {
  claim if succeeds and result is some(found) {
    found.size == points.size
      and every i in 0..points.size { identical(@value_at(points[i]), some(found[i])) }
  }

  // Whatever is new in the record is what the function returned there.
  claim every bits, recorded in @values {
    identical((old self).values.get(bits), some(recorded))
      or any call(_, point) returned value { point.bits() == bits and identical(value, recorded) }
  }

  claim if succeeds and result is none { identical(self, old self) }

  if not points.all(point => @bounds.allows(point)) { return none }

  var values = List<F64>()
  for point in points {
    values.push(@values.get_or_insert_by(point.bits(), () => call(f, point)))
  }

  values
}

// What the function returned at a point, if it has been called there.
pub spec fn Samples.value_at(self, point: F64) -> F64? { @values.get(point.bits()) }

// Returns the value at each point, or none if the function hasn't been called at them all.
pub fn Samples.recorded(self, points: [F64]) -> List<F64>? {
  var values = List<F64>()
  for point in points { values.push(try @values.get(point.bits())) }
  values
}

// Returns the finite values that the function has returned so far.
pub fn Samples.seen(self) -> List<F64> { @values.values().filter(value => value.is_finite()) }

// Claims can't name a closure's calls, so they name this function's.
pub fn call<E>(f: fn(F64) -> F64 fails E, point: F64) -> F64 fails E { f(point) }
