// Why Lagrange's weights are exact.
//
// Each node has a basis polynomial, which is 0 at the other nodes. Scaled and added up, they match
// any polynomial at every node, and so they have its coefficients too.

part of weights

// Returns polynomial * (t - root).
spec fn times_root(polynomial: [Int], root: Int) -> [Int] {
  claim result.size == polynomial.size + 1
  claim every i in 0..result.size {
    result[i] == (polynomial.get(i) else 0) - (polynomial.get(i - 1) else 0) * root
  }

  range_list(0, polynomial.size + 1)
    .map(i => (polynomial.get(i) else 0) - (polynomial.get(i - 1) else 0) * root)
}

// Returns the product of (t - root) over the roots.
spec fn with_roots(roots: [Int]) -> [Int] {
  claim result.size == roots.size + 1

  last = roots.last() else return [1]
  times_root(with_roots(roots[..roots.size - 1]), last)
}

// Returns polynomial / (t - root), without its remainder.
spec fn without_root(polynomial: [Int], root: Int) -> [Int] {
  claim result.size == max(polynomial.size - 1, 0)
  claim every i in 0..result.size { result[i] == value_at(polynomial[..i + 1], root) }

  if polynomial.size <= 1 { return [] }
  front = polynomial[..polynomial.size - 1]
  without_root(front, root) + [value_at(front, root)]
}

// Returns a * p + b * q, for two polynomials of one size.
spec fn combined(a: Int, p: [Int], b: Int, q: [Int]) -> [Int] {
  claim result.size == p.size
  claim every i in 0..p.size { result[i] == a * p[i] + b * (q.get(i) else 0) }

  range_list(0, p.size).map(i => a * p[i] + b * (q.get(i) else 0))
}

// Returns the product of (node - other) over the other nodes.
spec fn distances(node: Int, nodes: [Int]) -> Int {
  claim result != 0

  last = nodes.last() else return 1
  before = distances(node, nodes[..nodes.size - 1])
  if last == node { before } else { before * (node - last) }
}

spec fn basis(nodes: [Int], node: Int) -> [Int] { without_root(with_roots(nodes), node) }

proof fn combined_value(a: Int, p: [Int], b: Int, q: [Int], t: Int) {
  require p.size == q.size
  claim value_at(combined(a, p, b, q), t) == a * value_at(p, t) + b * value_at(q, t)

  if p.size > 0 {
    last = p.size - 1
    combined_value(a, p[..last], b, q[..last], t)
    prove combined(a, p, b, q)[..last] == combined(a, p[..last], b, q[..last])
  }
}

proof fn combined_derivative(a: Int, p: [Int], b: Int, q: [Int], order: Int) {
  require p.size == q.size
  claim derivative_at_zero(combined(a, p, b, q), order)
    == a * derivative_at_zero(p, order) + b * derivative_at_zero(q, order)
}

proof fn division_with_remainder(polynomial: [Int], root: Int, t: Int) {
  claim value_at(polynomial, t)
    == value_at(without_root(polynomial, root), t) * (t - root) + value_at(polynomial, root)

  if polynomial.size > 1 {
    division_with_remainder(polynomial[..polynomial.size - 1], root, t)
  }
}

// A polynomial with as many roots as coefficients is zero.
proof fn too_many_roots(polynomial: [Int], roots: [Int]) {
  require polynomial.size == roots.size, are_distinct(roots)
  require every root in roots { value_at(polynomial, root) == 0 }
  claim every coefficient in polynomial { coefficient == 0 }

  if roots.last() is some(root) {
    others = roots[..roots.size - 1]
    quotient = without_root(polynomial, root)
    prove every i in 0..others.size { value_at(quotient, others[i]) == 0 } by {
      division_with_remainder(polynomial, root, others[i])
    }

    too_many_roots(quotient, others)
    prove every i in 0..=polynomial.size { value_at(polynomial[..i], root) == 0 } by {
      if 0 < i < polynomial.size { prove quotient[i - 1] == 0 }
    }
  }
}

// Returns a polynomial's slope at t.
spec fn slope_at(polynomial: [Int], t: Int) -> Int {
  if polynomial.size == 0 { return 0 }
  front = polynomial[..polynomial.size - 1]
  slope_at(front, t) * t + value_at(front, t)
}

proof fn quotient_at_its_root(polynomial: [Int], root: Int) {
  claim value_at(without_root(polynomial, root), root) == slope_at(polynomial, root)

  if polynomial.size > 1 {
    quotient_at_its_root(polynomial[..polynomial.size - 1], root)
  }
}

// This is the product rule.
proof fn times_root_at(polynomial: [Int], root: Int, t: Int) {
  claim value_at(times_root(polynomial, root), t) == value_at(polynomial, t) * (t - root)
  claim slope_at(times_root(polynomial, root), t)
    == slope_at(polynomial, t) * (t - root) + value_at(polynomial, t)

  if polynomial.size > 0 {
    last = polynomial.size - 1
    times_root_at(polynomial[..last], root, t)
    longer = times_root(polynomial, root)[..last + 1]
    shorter = times_root(polynomial[..last], root)
    prove value_at(longer, t) == value_at(shorter, t) + polynomial[last]
    prove slope_at(longer, t) == slope_at(shorter, t)
  }
}

proof fn with_roots_at(roots: [Int], t: Int) {
  require are_distinct(roots)
  claim value_at(with_roots(roots), t) == if roots.has(t) { 0 } else { distances(t, roots) }
  claim if roots.has(t) { slope_at(with_roots(roots), t) == distances(t, roots) }

  if roots.last() is some(root) {
    others = roots[..roots.size - 1]
    with_roots_at(others, t)
    times_root_at(with_roots(others), root, t)
  }
}

proof fn basis_at_node(nodes: [Int], own: Int, at: Int) {
  require are_distinct(nodes), 0 <= own < nodes.size, 0 <= at < nodes.size
  claim value_at(basis(nodes, nodes[own]), nodes[at])
    == if at == own { distances(nodes[own], nodes) } else { 0 }

  with_roots_at(nodes, nodes[own])
  if at == own {
    quotient_at_its_root(with_roots(nodes), nodes[own])
  } else {
    with_roots_at(nodes, nodes[at])
    division_with_remainder(with_roots(nodes), nodes[own], nodes[at])
  }
}

// Says that a fraction is the derivative at 0 of a node's basis polynomial, once that's 1 there.
spec fn is_lagrange_weight(top: Int, bottom: Int, nodes: [Int], node: Int, order: Int) -> Bool {
  top * distances(node, nodes) == derivative_at_zero(basis(nodes, node), order) * bottom
}

// Returns the product of the first nodes' distances, which clears their weights' denominators.
spec fn scale(nodes: [Int], count: Int) -> Int {
  claim result != 0

  if not 0 < count <= nodes.size { return 1 }
  scale(nodes, count - 1) * distances(nodes[count - 1], nodes)
}

// Returns what matches a scaled polynomial at the first nodes, and is 0 at the rest.
spec fn interpolant(polynomial: [Int], nodes: [Int], count: Int) -> [Int] {
  claim result.size == polynomial.size

  if not 0 < count <= nodes.size { return combined(0, polynomial, 0, polynomial) }
  node = nodes[count - 1]
  combined(
    distances(node, nodes),
    interpolant(polynomial, nodes, count - 1),
    scale(nodes, count - 1) * value_at(polynomial, node),
    basis(nodes, node),
  )
}

proof fn interpolant_at_node(polynomial: [Int], nodes: [Int], count: Int, at: Int) {
  require are_distinct(nodes), polynomial.size == nodes.size
  require 0 <= count <= nodes.size, 0 <= at < nodes.size
  claim value_at(interpolant(polynomial, nodes, count), nodes[at])
    == if at < count { scale(nodes, count) * value_at(polynomial, nodes[at]) } else { 0 }

  if count == 0 {
    combined_value(0, polynomial, 0, polynomial, nodes[at])
  } else {
    node = nodes[count - 1]
    interpolant_at_node(polynomial, nodes, count - 1, at)
    basis_at_node(nodes, count - 1, at)
    combined_value(
      distances(node, nodes),
      interpolant(polynomial, nodes, count - 1),
      scale(nodes, count - 1) * value_at(polynomial, node),
      basis(nodes, node),
      nodes[at],
    )
  }
}

proof fn interpolant_is_the_polynomial(polynomial: [Int], nodes: [Int], at: Int) {
  require are_distinct(nodes), polynomial.size == nodes.size, 0 <= at < nodes.size
  claim interpolant(polynomial, nodes, nodes.size)[at] == scale(nodes, nodes.size) * polynomial[at]

  whole = interpolant(polynomial, nodes, nodes.size)
  factor = scale(nodes, nodes.size)
  difference = combined(1, whole, -factor, polynomial)
  prove every i in 0..nodes.size { value_at(difference, nodes[i]) == 0 } by {
    interpolant_at_node(polynomial, nodes, nodes.size, i)
    combined_value(1, whole, -factor, polynomial, nodes[i])
  }

  too_many_roots(difference, nodes)
}

spec fn are_lagrange_weights(weights: [Fraction], nodes: [Int], order: Int) -> Bool {
  weights.size == nodes.size and every i, weight in weights {
    is_lagrange_weight(weight.numerator.value(), weight.denominator.value(), nodes, nodes[i], order)
  }
}

proof fn partial_sum(weights: [Fraction], nodes: [Int], order: Int, polynomial: [Int], count: Int) {
  require are_lagrange_weights(weights, nodes, order), polynomial.size == nodes.size
  require 0 <= order < nodes.size, 0 <= count <= nodes.size

  spec sum = weighted_sum(weights[..count], nodes, polynomial)
  claim sum.top * scale(nodes, count)
    == derivative_at_zero(interpolant(polynomial, nodes, count), order) * sum.bottom

  if count > 0 {
    partial_sum(weights, nodes, order, polynomial, count - 1)
    node = nodes[count - 1]
    weight = weights[count - 1]
    before = weighted_sum(weights[..count - 1], nodes, polynomial)
    earlier = derivative_at_zero(interpolant(polynomial, nodes, count - 1), order)
    own = derivative_at_zero(basis(nodes, node), order)
    value = value_at(polynomial, node)
    combined_derivative(
      distances(node, nodes),
      interpolant(polynomial, nodes, count - 1),
      scale(nodes, count - 1) * value,
      basis(nodes, node),
      order,
    )
    equal_sums(
      before,
      Ratio { top: earlier, bottom: scale(nodes, count - 1) },
      Ratio { top: weight.numerator.value(), bottom: weight.denominator.value() },
      Ratio { top: own, bottom: distances(node, nodes) },
      value,
    )
  }
}

// If a is b and c is d, then a + c * factor is b + d * factor.
proof fn equal_sums(a: Ratio, b: Ratio, c: Ratio, d: Ratio, factor: Int) {
  require a.top * b.bottom == b.top * a.bottom, c.top * d.bottom == d.top * c.bottom
  claim (a.top * c.bottom + c.top * factor * a.bottom) * (b.bottom * d.bottom)
    == (d.bottom * b.top + b.bottom * factor * d.top) * (a.bottom * c.bottom)
}

proof fn whole_sum(weights: [Fraction], nodes: [Int], order: Int, polynomial: [Int]) {
  require are_lagrange_weights(weights, nodes, order), are_distinct(nodes)
  require polynomial.size == nodes.size, 0 <= order < nodes.size

  spec sum = weighted_sum(weights, nodes, polynomial)
  claim sum.top == derivative_at_zero(polynomial, order) * sum.bottom

  partial_sum(weights, nodes, order, polynomial, nodes.size)
  interpolant_is_the_polynomial(polynomial, nodes, nodes.size - 1 - order)
  prove sum.top * scale(nodes, nodes.size)
    == derivative_at_zero(polynomial, order) * sum.bottom * scale(nodes, nodes.size)
}

proof fn lagrange_weights_are_exact(weights: [Fraction], nodes: [Int], order: Int) {
  require are_lagrange_weights(weights, nodes, order), are_distinct(nodes), 0 <= order < nodes.size
  claim are_exact(weights, nodes, order)

  prove every polynomial: List<Int> {
    sum = weighted_sum(weights, nodes, polynomial)
    if polynomial.size == nodes.size {
      sum.top == derivative_at_zero(polynomial, order) * sum.bottom
    }
  } by {
    if polynomial.size == nodes.size { whole_sum(weights, nodes, order, polynomial) }
  }
}

spec fn values_of(numbers: [Integer]) -> [Int] { numbers.map(number => number.value()) }
