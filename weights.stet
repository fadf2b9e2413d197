// Derives the weights of any stencil.
//
// With a step h, the sum of weight[i] * f(x + offset[i] * h), divided by h^order, approximates a
// derivative of f at x. It's exact if f is a polynomial whose degree is below the number of
// offsets. Offsets can come in any order, and order 0 gives the weights that interpolate f(x).

pub module

import big { Integer }
import ./fraction

const most_binary_places = 1074  // The smallest F64 is 2^-1074.

pub type Fraction = fraction.Fraction

pub type Problem =
  | negative_order
  | too_few_offsets        // A stencil needs more offsets than its order.
  | repeated_offset(Size)  // The offset at this index equals an earlier one.
  | not_finite(Size)       // The offset at this index is infinite or NaN.
  | overflow               // A weight is too large for an F64.

pub Problem is Shown {
  fn text(self) -> Text {
    match self {
      :negative_order => "the order of a derivative can't be negative"
      :too_few_offsets => "a stencil needs more offsets than its order"
      :repeated_offset(index) => "the offset at index {index} repeats an earlier one"
      :not_finite(index) => "the offset at index {index} isn't finite"
      :overflow => "a weight is too large for an F64"
    }
  }
}

// Returns a weight for each offset, as an exact fraction.
pub fn exact(offsets: [Int], order: Int) -> List<Fraction> fails Problem {
  claim succeeds == (0 <= order < offsets.size and are_distinct(offsets))
  claim if succeeds { result.size == offsets.size }

  check_stencil(offsets, order)
  quotients = lagrange_weights(offsets.map(offset => Integer.from_int(offset)), order)
  quotients.map(quotient => Fraction(quotient.dividend, quotient.divisor))
}

// Returns a weight for each offset, which needn't be whole. Each is the F64 nearest to the exact
// weight, however close together the offsets are.
pub fn rounded(offsets: [F64], order: Int) -> List<F64> fails Problem {
  claim if succeeds { result.size == offsets.size }

  if offsets.find_where(offset => not offset.is_finite()) is some(index) { fail :not_finite(index) }
  check_stencil(offsets, order)

  // Multiplying the offsets by 2^shift makes them whole, and divides the weights by that power of
  // two once for each order.
  shift = offsets.map(offset => binary_places(offset)).max() else panic("a stencil has an offset")
  quotients = lagrange_weights(offsets.map(offset => to_whole(offset, shift)), order)
  quotients.map(quotient => {
    quotient.dividend.shl(shift * order).divide_to_float(quotient.divisor)
      else fail Problem.overflow
  })
}

// Returns how many binary digits x has after the point.
fn binary_places(x: F64) -> Size {
  for places in 0..most_binary_places {
    scaled = x.ldexp(places)
    if scaled == scaled.floor() { return places }
  }

  most_binary_places
}

// Returns x * 2^shift, for a shift of at least its binary places. That may be too large for an F64.
fn to_whole(x: F64, shift: Size) -> Integer {
  places = binary_places(x)
  whole = Integer.from_float(x.ldexp(places)) else panic("an offset is finite")
  whole.shl(shift - places)
}

spec fn are_distinct(offsets: [Int]) -> Bool {
  every i in 0..offsets.size {
    every j in 0..i { offsets[i] != offsets[j] }
  }
}

fn check_stencil<T: Equal>(offsets: [T], order: Int) fails Problem {
  if order < 0 { fail :negative_order }
  if order >= offsets.size { fail :too_few_offsets }
  for index, offset in offsets {
    if offsets[..index].has(offset) { fail :repeated_offset(index) }
  }
}

// A weight before it's reduced or rounded.
data Quotient { dividend: Integer, divisor: Integer }

// A node's weight is the derivative at 0 of the polynomial that's 1 at that node and 0 at the
// others. That polynomial is the product of (t - other) / (node - other) over the other nodes.
fn lagrange_weights(nodes: [Integer], order: Int) -> List<Quotient> {
  require 0 <= order < nodes.size

  product = polynomial_with_roots(nodes)
  var factorial = Integer.from_int(1)
  for factor in 1..=order { factorial = factorial.mul_int(factor) }

  nodes.map(node => Quotient {
    dividend: coefficient_without_root(product, node, order).mul(factorial),
    divisor: product_of_distances(node, nodes),
  })
}

// Returns the coefficients of the product of (t - root), with the highest power first.
fn polynomial_with_roots(roots: [Integer]) -> List<Integer> {
  var coefficients: List<Integer> = [Integer.from_int(1)]
  for root in roots {
    coefficients.push(Integer.from_int(0))
    for i in reverse 1..coefficients.size {
      coefficients[i] = coefficients[i].sub(coefficients[i - 1].mul(root))
    }
  }

  coefficients
}

// Returns the coefficient of t^power in polynomial / (t - root), by synthetic division.
fn coefficient_without_root(polynomial: [Integer], root: Integer, power: Int) -> Integer {
  var carry = Integer.from_int(0)
  for coefficient in polynomial[..polynomial.size - 1 - power] {
    carry = carry.mul(root).add(coefficient)
  }

  carry
}

fn product_of_distances(node: Integer, nodes: [Integer]) -> Integer {
  var product = Integer.from_int(1)
  for other in nodes {
    if other != node { product = product.mul(node.sub(other)) }
  }

  product
}
