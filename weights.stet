// Derives the weights of any stencil.
//
// With a step h, the sum of weight[i] * f(x + offset[i] * h), divided by h^order, approximates a
// derivative of f at x. It's exact if f is a polynomial whose degree is below the number of
// offsets. Offsets can come in any order, and order 0 gives the weights that interpolate f(x).

pub module

part proofs/weights

import big { Integer }
import ./fraction

const most_binary_places = 1074  // The smallest F64 is 2^-1074.

pub type Fraction = fraction.Fraction

pub type Problem =
  | negative_order
  | too_few_offsets        // A stencil needs more offsets than its order.
  | repeated_offset(Size)  // The offset at this index equals an earlier one.
  | not_finite(Size)       // The offset at this index is infinite or NaN.
  | overflow               // A weight is too large for an F64.

pub Problem is Shown {
  fn text(self) -> Text {
    match self {
      :negative_order => "the order of a derivative can't be negative"
      :too_few_offsets => "a stencil needs more offsets than its order"
      :repeated_offset(index) => "the offset at index {index} repeats an earlier one"
      :not_finite(index) => "the offset at index {index} isn't finite"
      :overflow => "a weight is too large for an F64"
    }
  }
}

// Returns a weight for each offset, as an exact fraction.
pub fn exact(offsets: [Int], order: Int) -> List<Fraction> fails Problem {
  claim succeeds == (0 <= order < offsets.size and are_distinct(offsets))
  claim if succeeds { result.size == offsets.size }
  claim if succeeds { are_exact(result, offsets, order) }

  check_stencil(offsets, order)
  prove are_distinct(offsets)
  nodes = offsets.map(offset => Integer.from_int(offset))
  prove values_of(nodes) == offsets
  weights = lagrange_weights(nodes, order).map(weight => Fraction(weight.dividend, weight.divisor))
  proof lagrange_weights_are_exact(weights, offsets, order)
  weights
}

// Returns a weight for each offset, which needn't be whole. Each is the F64 nearest to the exact
// weight, however close together the offsets are.
pub fn rounded(offsets: [F64], order: Int) -> List<F64> fails Problem {
  claim (succeeds or fails :overflow)
    == (0 <= order < offsets.size and are_finite_and_distinct(offsets))
  claim if succeeds { result.size == offsets.size }

  if offsets.find_where(offset => not offset.is_finite()) is some(index) { fail :not_finite(index) }
  check_stencil(offsets, order)

  // Multiplying the offsets by 2^shift makes them whole, and divides the weights by that power of
  // two once for each order.
  shift = offsets.map(offset => binary_places(offset)).max() else panic("a stencil has an offset")
  quotients = lagrange_weights(offsets.map(offset => to_whole(offset, shift)), order)
  quotients.map(quotient => {
    quotient.dividend.shl(shift * order).divide_to_float(quotient.divisor)
      else fail Problem.overflow
  })
}

// Returns how many binary digits x has after the point.
fn binary_places(x: F64) -> Size {
  for places in 0..most_binary_places {
    scaled = x.ldexp(places)
    if scaled == scaled.floor() { return places }
  }

  most_binary_places
}

// Returns x * 2^shift, for a shift of at least its binary places. That may be too large for an F64.
fn to_whole(x: F64, shift: Size) -> Integer {
  places = binary_places(x)
  whole = Integer.from_float(x.ldexp(places)) else panic("an offset is finite")
  whole.shl(shift - places)
}

// The weights give the derivative at 0 of every polynomial that has a coefficient for each offset.
// Its leading coefficients may be 0, so that covers the lower degrees.
spec fn are_exact(weights: [Fraction], offsets: [Int], order: Int) -> Bool {
  every polynomial: List<Int> {
    sum = weighted_sum(weights, offsets, polynomial)
    if polynomial.size == offsets.size {
      sum.top == derivative_at_zero(polynomial, order) * sum.bottom
    }
  }
}

// Evaluates a polynomial, whose coefficients start with the highest power's.
spec fn value_at(polynomial: [Int], t: Int) -> Int {
  last = polynomial.last() else return 0
  value_at(polynomial[..polynomial.size - 1], t) * t + last
}

spec fn derivative_at_zero(polynomial: [Int], order: Int) -> Int {
  factorial_of(order) * (polynomial.get(polynomial.size - 1 - order) else 0)
}

spec fn factorial_of(n: Int) -> Int {
  if n <= 0 { 1 } else { factorial_of(n - 1) * n }
}

spec data Ratio { top: Int, bottom: Int }

// Adds up each weight times the polynomial's value at its offset, as fractions.
spec fn weighted_sum(weights: [Fraction], offsets: [Int], polynomial: [Int]) -> Ratio {
  claim result.bottom > 0

  weight = weights.last() else return Ratio { top: 0, bottom: 1 }
  sum = weighted_sum(weights[..weights.size - 1], offsets, polynomial)
  term = weight.numerator.value() * value_at(polynomial, offsets.get(weights.size - 1) else 0)
  Ratio {
    top: sum.top * weight.denominator.value() + term * sum.bottom,
    bottom: sum.bottom * weight.denominator.value(),
  }
}

spec fn are_distinct(offsets: [Int]) -> Bool {
  every i in 0..offsets.size {
    every j in 0..i { offsets[i] != offsets[j] }
  }
}

spec fn are_finite_and_distinct(offsets: [F64]) -> Bool {
  every i in 0..offsets.size {
    offsets[i].is_finite() and every j in 0..i { offsets[i] != offsets[j] }
  }
}

fn check_stencil<T: Equal>(offsets: [T], order: Int) fails Problem {
  if order < 0 { fail :negative_order }
  if order >= offsets.size { fail :too_few_offsets }
  for index, offset in offsets {
    if offsets[..index].has(offset) { fail :repeated_offset(index) }
  }
}

// A weight before it's reduced or rounded.
data Quotient { dividend: Integer, divisor: Integer }

// A node's weight is the derivative at 0 of the polynomial that's 1 at that node and 0 at the
// others. That polynomial is the product of (t - other) / (node - other) over the other nodes.
fn lagrange_weights(nodes: [Integer], order: Int) -> List<Quotient> {
  require 0 <= order < nodes.size
  spec values = values_of(nodes)
  claim result.size == nodes.size
  claim every i, weight in result {
    weight.dividend.value() == derivative_at_zero(basis(values, values[i]), order)
      and weight.divisor.value() == distances(values[i], values)
  }

  product = polynomial_with_roots(nodes)
  var factorial = Integer.from_int(1)
  for factor in 1..order + 1 {
    invariant factorial.value() == factorial_of(factor - 1)

    factorial = factorial.mul_int(factor)
  }

  nodes.map(node => Quotient {
    dividend: coefficient_without_root(product, node, order).mul(factorial),
    divisor: product_of_distances(node, nodes),
  })
}

// Returns the coefficients of the product of (t - root), with the highest power first.
fn polynomial_with_roots(roots: [Integer]) -> List<Integer> {
  claim values_of(result) == with_roots(values_of(roots))

  var coefficients: List<Integer> = [Integer.from_int(1)]
  for root in roots { multiply_by_root(edit coefficients, root) }

  coefficients
}

// Multiplies a polynomial by (t - root).
fn multiply_by_root(edit coefficients: List<Integer>, root: Integer) {
  claim values_of(coefficients) == times_root(values_of(old coefficients), root.value())

  spec product = times_root(values_of(coefficients), root.value())
  coefficients.push(Integer.from_int(0))
  spec before = coefficients
  for i in reverse 1..coefficients.size {
    invariant every j, coefficient in coefficients {
      coefficient.value() == if j < i { before[j].value() } else { product[j] }
    }

    coefficients[i] = coefficients[i].sub(coefficients[i - 1].mul(root))
  }
}

// Returns the coefficient of t^power in polynomial / (t - root), by synthetic division.
fn coefficient_without_root(polynomial: [Integer], root: Integer, power: Int) -> Integer {
  claim result.value()
    == value_at(values_of(polynomial)[..polynomial.size - 1 - power], root.value())

  var carry = Integer.from_int(0)
  for coefficient in polynomial[..polynomial.size - 1 - power] {
    carry = carry.mul(root).add(coefficient)
  }

  carry
}

fn product_of_distances(node: Integer, nodes: [Integer]) -> Integer {
  claim result.value() == distances(node.value(), values_of(nodes))

  var product = Integer.from_int(1)
  for other in nodes {
    proof other.equals_by_value(node)
    if other != node { product = product.mul(node.sub(other)) }
  }

  product
}
