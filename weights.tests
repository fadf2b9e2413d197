fn printed(offsets: [Int], order: Int) -> Text {
  exact(offsets, order).map(weight => "{weight}").join(" ")
}

test "the weights are those in the published tables" {
  expect printed([-1, 0, 1], 1) == "-1/2 0 1/2"
  expect printed([-2, -1, 0, 1, 2], 2) == "-1/12 4/3 -5/2 4/3 -1/12"
  expect printed([-3, -2, -1, 0, 1, 2, 3], 3) == "1/8 -1 13/8 0 -13/8 1 -1/8"
  expect printed([0, 1, 2, 3, 4, 5, 6], 1) == "-49/20 6 -15/2 20/3 -15/4 6/5 -1/6"
  expect printed([0, -1, -2], 1) == "3/2 -2 1/2"
  expect printed([1, 2], 0) == "2 -1"
  expect printed([7], 0) == "1"
}

test "a stencil that can't give the derivative is refused" {
  expect exact([0, 1], -1) fails :negative_order
  expect exact([0, 1], 2) fails :too_few_offsets
  expect exact([], 0) fails :too_few_offsets
  expect exact([3, 0, 1, 3], 1) fails :repeated_offset(3)
}

test "a repeated offset is refused in words that name it" {
  expect exact([0, 1, 0], 1) fails problem
    and "{problem}" == "the offset at index 2 repeats an earlier one"
}

// The derivative of t^power at 0 is order! if power is the order, and otherwise 0. Just one list of
// weights gets that right for every power below its size, so this is a complete check.
fn differentiates_every_power(offsets: [Int], order: Int) -> Bool {
  weights = exact(offsets, order) catch _ { return false }
  var common = Integer.from_int(1)
  for weight in weights { common = common.mul(weight.denominator) }

  var terms = weights.map(weight => {
    share = common.div_rem_floor(weight.denominator) else panic("a denominator isn't zero")
    weight.numerator.mul(share.quotient)
  })

  var wanted = common
  for factor in 1..=order { wanted = wanted.mul_int(factor) }

  for power in 0..offsets.size {
    var total = Integer.from_int(0)
    for i, offset in offsets {
      total = total.add(terms[i])
      terms[i] = terms[i].mul_int(offset)
    }

    if total != (if power == order { wanted } else { Integer.from_int(0) }) { return false }
  }

  true
}

type FewOffsets = List<Int> where it.size <= 10

test "any stencil differentiates polynomials exactly" (drawn: FewOffsets) {
  offsets = Set.of(drawn).keys()
  for order in 0..offsets.size { expect differentiates_every_power(offsets, order) }
}

test "weights stay exact where they outgrow an Int" {
  expect differentiates_every_power([Int.min_value(), 0, Int.max_value()], each(0..3))
  expect differentiates_every_power(List.filled_by(41, i => i * i - 300), 5)
}

test "offsets between whole numbers get their weights" {
  expect rounded([-0.5, 0.5], 1) == [-1.0, 1.0]
  expect rounded([-1.5, -0.5, 0.5, 1.5], 1) == [1.0 / 24.0, -9.0 / 8.0, 9.0 / 8.0, -1.0 / 24.0]
  expect rounded([0.0, 0.1], 1) == [-1.0 / 0.1, 1.0 / 0.1]
  expect rounded([0.0, 1e300], 1) == [-1.0 / 1e300, 1.0 / 1e300]
  expect rounded([5e-324, -5e-324, 1e308], 0) == [0.5, 0.5, 0.0]
}

test "float offsets that can't give weights are refused" {
  expect rounded([0.0, each(F64.nan(), F64.infinity())], 1) fails :not_finite(1)
  expect rounded([0.0, -0.0], 1) fails :repeated_offset(1)
  expect rounded([0.5], 1) fails :too_few_offsets
  expect rounded([-1e-200, 0.0, 1e-200], 2) fails :overflow
}

type FewSmallOffsets = List<i16> where it.size <= 8
type Scale = Int where -60 <= it <= 60

test "rounded weights are the exact ones, scaled" (drawn: FewSmallOffsets, scale: Scale) {
  offsets = Set.of(drawn).keys().map(offset => Int(offset))
  for order in 0..offsets.size {
    wanted = exact(offsets, order).map(weight => {
      (weight.to_float() else panic("these weights are small")).ldexp(-scale * order)
    })

    expect rounded(offsets.map(offset => F64(offset).ldexp(scale)), order) == wanted
  }
}
