# derivatives
Estimates the slope, or a higher derivative, of a function that can only be called. It chooses its own steps, stays inside your bounds, says how far off it may be, and tells you when there's a kink. It also derives the exact weights of any stencil.

Add this folder to your program with `stet add DIR local/derivatives`. demo/main.stet is a longer example than this one.

```stet
import local/derivatives { Bounds }
import local/derivatives/weights

fn main() {
  match derivatives.estimate(x => x.ln(), 2.0, order: 2, bounds: Bounds { low: 0.0 }) {
    :smooth(found) => Console.print("{found.value} ± {found.error}, with step {found.step}")
    :kink(kink) => Console.print("{kink.left.value} on the left, {kink.right.value} on the right")
  }

  Console.print("{weights.exact([0, 1, 2], 1)}")
  Console.print("{weights.rounded([-0.5, 0.5], 1)}")
}
```
```
-0.24999999999989458 ± 2.659486448836382e-11, with step 0.029506533920991895
[-3/2, 2, -1/2]
[-1, 1]
```

## Estimates
`estimate(f, x, order = 1, bounds = Bounds {})` returns one of these:
- `:smooth(Estimate { value, error, step, side })`. The side is `:central`, or `:left` or `:right` where a one-sided stencil did better, as it does near an edge.
- `:kink(Kink { order, left, right })`, with an Estimate from each side, at the lowest order where they differ by more than their errors added together.

Bounds include their ends, and either end can be left out. If `f` fails, the call fails in the same way. Its own failures are a `Problem`:

| Problem | Meaning |
|-|-|
| `order_below_one`, `out_of_bounds` | The order is below 1, or x isn't a finite number within the bounds. |
| `no_room` | The bounds are too close to x on both sides. Up to order 4, room of 1e-10 times x on one side is enough. |
| `not_finite(point)` | `f` is NaN or infinite at x, or all along one side of it. If that side is outside its domain, give a bound. |
| `unsettled(Unsettled { order, side })` | The estimates approach no limit, as at a jump or a vertical tangent. To get the other side's, put a bound at x. |
| `overflow` | The derivative or its error is too large for an F64. |

It takes differences on the left, on the right and centrally, shrinks the step and extrapolates until rounding noise takes over. It measures that noise, so `f` may lose digits or work in single precision. Its values then come in stairs, and the bounds have to leave room for a couple of hundred of those on one side, or you may get the slope of one stair, which is 0.

- **Accuracy.** A well-behaved slope has about 11 digits or more, and each further order costs one or two. The error is an estimate, and is usually ten or more times the real one. From about order 8 few digits are left, and the error can be too small. If it's as large as the value, rely on neither.
- **Tails.** Where a smooth curve levels off to a flat or straight line, you get a smooth estimate, whose error grows as the digits run out. If the curve departs from that line by less than about a hundred times the rounding of its values, the error can be too small, though there's still no kink and no failure. That rounding includes any digits that `f` loses, and on a sloping line the rounding of x times the slope. If `f` subtracts the line itself, as in `(1 + 1/x²) - 1`, what's left can be so coarse that it's taken for a staircase, with a slope of 0. So compute a small quantity directly.
- **Cost.** A slope takes 20 to 30 calls of `f`, or about 100 if `f` is noisy, and each further order about 20 more. If `f`'s detail is narrower than the first step, each factor of ten adds about 8 calls for each order. A tail that levels off to zero takes about 30 more. A jump, or a function that's 0 all around, takes a little over 100. Where x is 0 or tiny, it can take hundreds or thousands. No point is asked for twice.
- **Scale.** The first step is 0.4 times the larger of |x| and 1. Detail that's much narrower can go unseen, if it leaves no trace at the points that are sampled. Bounds close around x make the search start there.

## Weights
`weights.exact(offsets, order)` takes whole numbers, and returns a `Fraction` for each, with a `numerator` and a `denominator` of any size, and `to_float()`. `weights.rounded(offsets, order)` takes any finite floats, and returns the F64 nearest to each exact weight. Offsets have to be distinct, and there have to be more of them than the order. For a step h, the derivative is about the sum of `weight * f(x + offset * h)`, divided by h to the power of the order.

## What's proved
- Your function is only called at finite points within your bounds, whatever it returns (proved.stet).
- A kink holds a left and a right estimate that differ by more than their errors. A smooth result is only given after one comparison for each order, and a comparison never passes two estimates that differ by more than that. Finding the estimates to compare is only tested.
- The fractions from `weights.exact` give the exact derivative of every polynomial whose degree is below the number of offsets. It returns one weight for each offset, and fails only if the order is negative, the offsets are too few, or one is repeated.

The proofs are for calls that return, apart from the first, and are checked for a function that doesn't fail.

**Checked on every call:** an estimate's value and error are finite, and reducing a fraction leaves no remainder, so it keeps its value.

**Only tested:**
- That fractions are in their lowest terms, and the values from `weights.rounded`.
- That the true derivative is within the error, and that the error is small. tests/accuracy.tests tries 16,000 drawn problems of orders 1 to 4, with noise, edges and nearby kinks. No method that only samples a function can guarantee this.
- That tails are smooth, with the truth within the error. tests/tails.tests draws 14,400 of them, and tests/option.tests tries 2,718 option prices at orders 1 and 2. In longer runs, the error was too small for about 1 in 1,000 tails that oscillate as they fade, and 1 in 3,000 drawn option prices.
- That real kinks are found, that jumps and cusps are refused, and that stencils turn one-sided near an edge.
