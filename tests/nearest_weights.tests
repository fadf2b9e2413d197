// Checks that each rounded weight is the float nearest to the exact one, for offsets of every kind.
// The model only uses whole numbers, and shares no arithmetic on floats with the package.

import big { Integer }
import random { Rng }
import derivatives/weights
import ./helpers { between }

const places = 1074  // Every F64 is a whole multiple of 2^-1074.

// Returns x * 2^1074, from its bits. An infinity counts as 2^1024, as it does in rounding.
fn in_units(x: F64) -> Integer {
  exponent = Int((x.bits() >> 52) & 0x7ff)
  digits = Int(x.bits() & ((1 << 52) - 1)) + (if exponent == 0 { 0 } else { 1 << 52 })
  Integer.from_int(if x < 0.0 { -digits } else { digits }).shl(max(exponent - 1, 0))
}

// A weight times 2^1074, as a fraction.
data Exact { top: Integer, bottom: Integer }

// Differentiates the product of (t - other) / (own - other) at 0, by the product rule.
fn exact_weight(offsets: [F64], own: F64, order: Int) -> Exact {
  var slopes = List.filled_by(order + 1, k => Integer.from_int(if k == 0 { 1 } else { 0 }))
  var bottom = Integer.from_int(1)
  for other in offsets.filter(offset => offset != own).map(offset => in_units(offset)) {
    bottom = bottom.mul(in_units(own).sub(other))
    for k in reverse 0..=order {
      slopes[k] = slopes[k].mul(other.neg())
      if k > 0 { slopes[k] = slopes[k].add(slopes[k - 1].mul_int(k)) }
    }
  }

  Exact { top: slopes[order].shl(places * (order + 1)), bottom }
}

fn Exact.distance(self, x: F64) -> Integer { @top.sub(in_units(x).mul(@bottom)).abs() }

// Neither neighbor is closer, and a tie goes to the even one.
fn Exact.rounds_to(self, x: F64) -> Bool {
  [x.nextafter(-F64.infinity()), x.nextafter(F64.infinity())].all(neighbor => {
    order = @distance(x).compare(@distance(neighbor))
    order < 0 or (order == 0 and x.bits() % 2 == 0)
  })
}

fn Exact.overflows(self) -> Bool { @rounds_to(F64.infinity()) or @rounds_to(-F64.infinity()) }

fn expect_nearest(offsets: [F64]) {
  for order in 0..offsets.size {
    exact = offsets.map(own => exact_weight(offsets, own, order))
    if exact.any(weight => weight.overflows()) {
      expect weights.rounded(offsets, order) fails :overflow
      continue
    }

    rounded = weights.rounded(offsets, order)
    expect rounded.size == offsets.size
    for i, weight in rounded { expect weight.is_finite() and exact[i].rounds_to(weight) }
  }
}

fn distinct(offsets: [F64]) -> List<F64> {
  var kept = List<F64>()
  for offset in offsets { kept.push_unique(offset) }
  kept
}

type Layout =
  | uneven     // Full-length digits, between -3 and 3.
  | decimal    // Tenths, which floats can't hold exactly.
  | crowded    // A few floats apart.
  | scaled     // Uneven, and all huge or all tiny, so that weights overflow and underflow.
  | scattered  // Each of any size at all.
  | subnormal
  | halfway  // Consecutive numbers, whose weights are often a tie between two floats.

fn draw(edit rng: Rng, layout: Layout) -> List<F64> {
  center = between(edit rng, -3.0, 3.0)
  scale = rng.below(2090) - 1070
  distinct(List.filled_by(1 + rng.below(6), i => match layout {
    :uneven => between(edit rng, -3.0, 3.0)
    :decimal => F64(rng.below(61) - 30) / 10.0
    :crowded => center * (1.0 + F64(rng.below(20)) * F64.epsilon())
    :scaled => between(edit rng, -3.0, 3.0).ldexp(scale)
    :scattered => between(edit rng, -3.0, 3.0).ldexp(rng.below(2090) - 1070)
    :subnormal => F64(rng.below(2001) - 1000) * 5e-324
    :halfway => center.ldexp(27).round() + F64(i)
  }))
}

test "each weight is the nearest float, or the call overflows" {
  layout = each(Layout.all)
  var rng = random.new(2027)
  for _ in 0..100 { expect_nearest(draw(edit rng, layout)) }
}

type FewFloats = List<F64> where it.size <= 5

test "any floats get their nearest weights, or the first bad one is named" (offsets: FewFloats) {
  if offsets.find_where(offset => not offset.is_finite()) is some(index) {
    expect weights.rounded(offsets, 0) fails :not_finite(named) and named == index
  }

  expect_nearest(distinct(offsets.filter(offset => offset.is_finite())))
}

test "a weight only overflows if it rounds past the largest float" {
  edge = 1.0.ldexp(-1024)
  expect weights.rounded([0.0, edge], 1) fails :overflow
  expect weights.rounded([0.0, edge + 5e-324], 1)[1] == 1.0 / (edge + 5e-324)
}

test "the model accepts one float for a weight, and the even one in a tie" {
  third = exact_weight([0.0, 3.0], 3.0, 1)
  expect third.rounds_to(1.0 / 3.0)
  expect not third.rounds_to((1.0 / 3.0).nextafter(each(0.0, 1.0)))

  // This weight is 2^53 + 2^26 + 2^27 + 1, which is halfway between two floats.
  start = 1.0.ldexp(27)
  offsets = [start, start + 1.0, start + 2.0]
  below = 1.0.ldexp(53) + 1.5 * start
  expect exact_weight(offsets, start, 0).rounds_to(below)
  expect not exact_weight(offsets, start, 0).rounds_to(below + 2.0)
  expect weights.rounded(offsets, 0)[0] == below
}
