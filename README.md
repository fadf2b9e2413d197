# derivatives
This Stet package estimates the slope, or a higher derivative, of a function that can only be called. It chooses its own steps, stays inside your bounds, says how far off it may be, and tells you when there's a kink. It also gives gradients, Jacobians, Hessians and derivatives along a direction, and it derives the exact weights of any stencil, which is a pattern of points to sample.

## Getting started
Add this folder to your program with `stet add DIR local/derivatives`. Then put this in its src/main.stet, and run it with `stet run`.

```stet
import local/derivatives
import local/derivatives/partials

fn valley(p: [F64]) -> F64 { (1.0 - p[0]).powi(2) + 100.0 * (p[1] - p[0] * p[0]).powi(2) }

fn main() {
  // The slope of ln(x) at 2.
  match derivatives.estimate(x => x.ln(), 2.0) {
    :smooth(found) => Console.print("{found.value} ± {found.error}, with step {found.step}")
    :kink(kink) => Console.print("{kink.left.value} on the left, {kink.right.value} on the right")
  }

  // The gradient of a function of two variables, at (-1.2, 1).
  for entry in partials.gradient(valley, [-1.2, 1.0]) {
    if entry is :smooth(found) { Console.print("{found.value} ± {found.error}") }
  }
}
```
```
0.5000000000000008 ± 2.7392917422859617e-13, with step 0.017023789150701685
-215.60000000000002 ± 7.0898845068530745e-12
-88.00000000000001 ± 1.0950048788295498e-12
```
demo/main.stet is a longer example.

**If your function rounds its result or its argument, or subtracts numbers that stay nearly equal all around the point, [state its noise](#stating-the-noise).** Its values then come in stairs, and otherwise you may get the slope of one stair, which is 0, with a tiny error.

## How far to trust it
It's **proved** that `estimate` only calls your function within your bounds, that the two sides of any kink that it reports differ by more than their errors, and that the weights for whole-number offsets are exact. For a function of several variables, the bounds are checked on every call.

It's **only tested** that the true derivative is within the reported error, and that kinks and jumps are told from smooth curves. No method that only samples a function can guarantee those. The tests try about 100,000 drawn problems, and [Limits](#limits) says where the package is known to go wrong. [What's proved](#whats-proved) has the details.

## One variable
`estimate(f, x, order = 1, bounds = Bounds {}, noise = 0.0)` takes differences on the left, on the right and centrally. It shrinks the step and extrapolates until rounding noise takes over. It measures that noise, so `f` may lose digits or work in single precision. It returns one of these:
- `:smooth(Estimate { value, error, step, side })`. The side is `:central`, or `:left` or `:right` where a one-sided stencil did better, as it does near an edge.
- `:kink(Kink { order, left, right })`, with an Estimate from each side, at the lowest order where they differ by more than their errors added together.

Bounds include their ends, and either end can be left out, as in `Bounds { low: 0.0 }`. If `f` fails, the call fails in the same way. Its own failures are a `Problem`:

| Problem | Meaning |
|-|-|
| `order_below_one`, `out_of_bounds` | The order is below 1, or x isn't a finite number within the bounds. |
| `invalid_noise` | The noise is negative, NaN or infinite. A bad order or point is reported first. |
| `no_room` | The bounds are too close to x on both sides. See [Room](#room). |
| `not_finite(point)` | `f` is NaN or infinite at x, or all along one side of it, and was so at this point. If that side is outside its domain, give a bound. |
| `unsettled(Unsettled { order, side })` | The estimates approach no limit, as at a jump or a vertical tangent. To get the other side's, put a bound at x. |
| `overflow` | The derivative or its error is too large for an F64. |

## Stating the noise
`noise` is the most that any value may be off from the curve that you mean, in the function's own units.

```stet
import local/derivatives

fn price_with_tax(price: F64) -> F64 { (107.25 * price).round() / 100.0 }

fn main() {
  if derivatives.estimate(price_with_tax, 19.99, noise: 0.005) is :smooth(found) {
    Console.print("{found.value.to_fixed(4)} ± {found.error.to_fixed(4)}")
  }

  if derivatives.estimate(x => 1.0 - x.tanh(), 14.0, noise: 3e-16) is :smooth(found) {
    Console.print("{found.value} ± {found.error}")
  }
}
```
```
1.0726 ± 0.0088
-2.7652627121293765e-12 ± 3.404681691660375e-14
```
- For a rounded result, it's half the last place, so 0.005 for cents. If you round more than once, add them up.
- For a subtraction, it's about 3e-16 times the numbers that you subtract, and not their difference.

You then get that curve's derivative, at every order and at an edge too. Stairs, ripples and roughness within the noise count as noise, however few stairs the bounds hold. If the noise hides the derivative, you get a smooth estimate with a large error. Where more noise is measured than you stated, the measure counts. But tall stairs and heavy roughness can't be measured, so it's safer to state too much than too little.

## Several variables
```stet
import local/derivatives { Bounds }
import local/derivatives/partials

fn valley(p: [F64]) -> F64 { (1.0 - p[0]).powi(2) + 100.0 * (p[1] - p[0] * p[0]).powi(2) }

fn main() {
  rows = partials.jacobian(p => [p[0], (p[1] - 3.0).sqrt()], [1.0, 3.0])
  if rows[1][1] is :not_finite(point) { Console.print("not finite at {point[1]}") }

  bounds = [Bounds {}, Bounds { high: 1.0 }]
  if partials.hessian(valley, [-1.2, 1.0], bounds)[0][1] is :mixed(:smooth(found)) {
    Console.print("{found.value} ± {found.error}, from {found.sides}")
  }
}
```
```
not finite at 2.999999999999545
479.99999999999994 ± 5.94104875770866e-11, from (central, left)
```
Bounds are a list with one for each variable, and can be left out. Variables are numbered from 0.
- `gradient(f, point, bounds, noise)` returns a `Partial` for each variable. That's exactly what `estimate` gives with the others held fixed: `:smooth` or `:kink`, or else its problem, which is `:no_room`, `:unsettled`, `:overflow` or `:not_finite(point)`, with the whole point.
- `jacobian(f, point, bounds, noises)` is for a function that returns a list. It returns a row for each output, which is that output's gradient. `noises` has one for each output, and can be left out.
- `hessian(f, point, bounds, noise)` returns a row for each variable. An entry is `:diagonal(Partial)`, which is exactly `estimate` at order 2, or `:mixed(Mixed)`.

The two mixed entries for a pair of variables are the same, so in both of them, the earlier variable's step and side come first. A quadrant is a side of each variable.

| Mixed | Meaning |
|-|-|
| `smooth(MixedEstimate { value, error, steps, sides })` | The quadrants that have room agree. |
| `kink(MixedKink { one, other })` | These two quadrants' estimates differ by more than their errors added together. |
| `spoiled_by(variable)` | This variable's diagonal entry is a kink or a problem, so there's no estimate. If both are, it's the earlier one. |
| `unsettled(side, side)` | This quadrant's estimates approach no limit. |
| `no_room`, `not_finite(point)`, `overflow` | As for one variable. If a quadrant is outside the function's domain, give bounds. |

One bad entry costs you no other. The whole request only fails if `f` does, in the same way, or with a `Refusal`. The first four are checked in this order, before any call:

| Refusal | Meaning |
|-|-|
| `empty_point` | The point has no coordinates. |
| `wrong_bounds_count` | There are bounds, but not one for each variable. |
| `out_of_bounds(variable)` | This is the first coordinate that isn't a finite number within its bounds. |
| `invalid_noise` | A noise is negative, NaN or infinite. |
| `wrong_noise_count` | There are noises, but not one for each output. |
| `outputs_changed` | `f` didn't return the same number of outputs each time. |

## Along a direction
```stet
import local/derivatives/partials

fn valley(p: [F64]) -> F64 { (1.0 - p[0]).powi(2) + 100.0 * (p[1] - p[0] * p[0]).powi(2) }

fn main() {
  for order in [1, 2] {
    if partials.directional(valley, [-1.2, 1.0], [3.0, 4.0], order) is :smooth(found) {
      Console.print("{found.value} ± {found.error}, with step {found.step}")
    }
  }
}
```
```
-998.7999999999971 ± 6.905394998669927e-11, with step 0.01920499086207539
26689.999999999753 ± 1.6223111968444577e-8, with step 0.01920499086207539
```
`directional(f, point, direction, order = 1, bounds, noise)` gives the derivative of f(point + t × direction) in t, at t = 0. It returns a `Partial`, and takes bounds and noise as a gradient does. The direction is used as you give it, so doubling it doubles the slope and halves the step. The step is in units of t, and the right side is where t is positive. A variable whose component is 0 stays exactly as it is. In a corner where both ways lead out of the bounds, you get `:no_room`.

If `f` fails, the request fails in the same way. It's refused before any call for a gradient's four reasons, and then for these, in this order:

| Refusal | Meaning |
|-|-|
| `wrong_direction_count` | The direction doesn't have one component for each variable. |
| `direction_not_finite(variable)` | This is the first component that's NaN or infinite. |
| `zero_direction` | Every component is 0. |
| `order_below_one` | The order is below 1. |

## Weights
```stet
import local/derivatives/weights

fn main() {
  Console.print("{weights.exact([0, 1, 2], 1)}")
  Console.print("{weights.rounded([-0.5, 0.5], 1)}")
}
```
```
[-3/2, 2, -1/2]
[-1, 1]
```
`weights.exact(offsets, order)` takes whole numbers, and returns a `Fraction` for each, with a `numerator` and a `denominator` of any size, and `to_float()`. `weights.rounded(offsets, order)` takes any finite floats, and returns the F64 nearest to each exact weight. Offsets have to be distinct, and there have to be more of them than the order. For a step h, the derivative is about the sum of `weight * f(x + offset * h)`, divided by h to the power of the order.

## Cost
No point is asked for twice in a request.

| For one variable | Calls of `f` |
|-|-|
| A slope | 20 to 30, or about 100 if `f` is noisy, whether or not you state that |
| Each further order | About 20 more |
| Detail that's narrower than the first step | About 8 more for each factor of ten, and each order |
| A tail that levels off to zero | About 30 more |
| A jump, or a function that's 0 all around | A little over 100 |
| Near a zero of a function that subtracts | 70 to 180 for a slope, and up to about 280 for a second derivative |
| A kink at a zero | Up to about 280 |
| Where x is 0 or tiny | Sometimes hundreds or thousands |

- **A gradient** takes those calls for each variable.
- **A Jacobian** takes about as many calls as its hardest row, since one call serves all the outputs. So a sparse one is slow where its outputs are 0, as they are at a solution. With 100 variables and the 99 outputs p[i] p[i + 1] - 4, it takes 10,601 calls and about 5 s when every variable is 2. At 2.1 it takes 1,001 calls and 0.2 s.
- **A Hessian** takes about 45 calls for each variable, and adds up to about 130 for each pair. A pair adds up to 300 if `f` is noisy, is in a tail, or is flat along an axis. It can add more if it's unsettled, or if it's flat along both axes and also noisy or narrower than about 1e-5. Near a zero of a function that subtracts, a Hessian of two variables takes 200 to 600 in all, and now and then twice that.
- **Along a direction,** a well-behaved slope takes **fewer than 200 calls, however many variables there are**. It usually costs what one variable does, but a sum of thousands of terms counts as noisy, and some zeros of `f` take 100 to 199. Remembering the points takes 8 bytes for each variable and call, or up to about 1 GB for a million variables. These can pass 200 calls:
  - detail below about 1e-18 that's not of the size of a coordinate or, where that's 0, of its component
  - a curve that's narrower than about 1e-7 and all but flat further out, such as the energy of two atoms in meters, which takes up to about 320
  - a kink or a problem at a zero of `f`, or where a coordinate is 0 or tiny

## Limits
The limits for one variable come first. They hold for every other request too, and mixed entries and directions add some of their own.

### Accuracy
A well-behaved slope has about 11 digits or more, and each further order costs one or two. The error is an estimate, and is usually ten or more times the real one. From about order 8 few digits are left, and the error can be too small. If it's as large as the value, rely on neither.

### Narrow detail
The first step is 0.4 times the larger of |x| and 1. Bounds close around the point make the search start there, which is the remedy wherever detail is too narrow.
- Detail that's much narrower than the first step can go unseen, if it leaves no trace at the points that are sampled. So the kink of x + max(0, 1 - |x - 100|) at 99 is called smooth. A function that's x below 0.01, and 0 from there on, has a false kink at 0, or a slope of 0 if that's its lower bound.
- A faint ripple on a large curve can be missed. At 226,000, x² + sin(x) gets a second derivative of 2 ± 7.5e-8, where the truth is 1.89.
- Near a knot of a spline or a table, you get the derivative of the piece that x is on. So close that rounding hides the distance, you may get a kink. Near a zero of `f`, that's where the pieces are within about a thousand times its noise of each other at x.
- If the knots are closer together than about 1e-2 of the function's scale, you may get the derivative of the curve that they follow.

### Room
- Up to order 4, room of 1e-10 times x on one side is enough, unless it's so narrow that the error overflows, as it can below about 1e-70, or with a huge noise. In single precision, leave 1e-4 times x, or state the noise.
- A cramped side has a large error, which can hide a kink. You then get the other side's derivative, with its small error. In single precision, x² + |x - 100| at 100, with a lower bound of 99.99, gives 201 ± 0.004, though the left slope is 199.

### Stairs
These count as noise without being stated. For any others, state the noise.
- Single precision is recognized if you return the F32's value unchanged. It isn't if only the argument is rounded: `F64(F32(x)).cos()` at 130 gets a slope of 0 with a tiny error, where the curve's is 0.93.
- Other stairs have to be below about 1e-5 of the function's size, and a couple of hundred of them have to fit on one side, within the bounds and the first step.

### Tails
Where a smooth curve levels off to a flat or straight line, you get a smooth estimate, whose error grows as the digits run out.
- If the curve departs from that line by less than about a hundred times the rounding of its values, the error can be too small, though there's still no kink and no failure. That rounding includes any digits that `f` loses, and on a sloping line the rounding of x times the slope.
- If `f` subtracts the line itself, as in `(1 + 1/x²) - 1`, what's left can be so coarse that it's taken for a staircase, with a slope of 0. That's likelier if a bound hides the side where the curve rises. So state the noise, or compute a small quantity directly.

### Zeros
Where `f` is 0 or nearly so, as at the end of a fit, the noise is measured at each distance from x. So you needn't state the noise of a subtraction, as in (exp(x) - 1)², on a bound or off it. It costs such a function about a digit: for one of an ordinary size, a slope's error is usually below 1e-11, and a second derivative's below 1e-8.
- Fine stairs and a faint ripple can look alike. If a closer look can't tell them apart, you get an error that covers both readings, which at order 2 may leave no digits. But a ripple below about 1e-13 of how far `f` moves in the first step may be taken for rounding, and you then get the derivative of the curve under it.
- If `f` stays below about 1e-12, its roughness may be taken for the rounding of numbers near 1. Scale it up, if that's its real shape.
- If every value that's sampled is exactly 0, so is the derivative, with a tiny error.

### With a stated noise
- **Kinks and jumps** are reported if they stand clear of the noise. A jump has to be 100 to 1,000 times the noise. At a kink, the slopes have to differ by more than their errors. Between straight lines, that's about 500 times the noise, divided by the larger of |x| and 1. On a curve, or between close bounds, the steps are smaller and it takes more: from 1e3 times the noise on a sine with a noise of 1e-3, to 1e5 or 1e6 times with one of 1e-10. A kink at a higher order takes much more again. A smaller jump or kink passes for noise.
- **Detail that's narrower than the first step,** such as a fast wave, a spike or a tail, has to be about 30 times the noise to be seen. On top of a wider curve, it can take 1,000 times. If it's fainter, the error can be too small.
- **Vertical tangents** are failures if they stand clear of the noise, as that of sqrt(x) at 0 does with a noise of 1e-4. So is a curve that the noise can't tell from one. That's sqrt(x) so near 0 that its value is below about 100 times the noise, or x^0.9 below 1,000 times. It goes for a vertical tangent in a derivative too, such as x^1.5 at order 2, below 10,000 times.

### Mixed entries
- **Accuracy.** A well-behaved mixed entry has eight digits or more, and about seven on an edge or in a corner. Each variable gets steps of its own scale, so the scales can be any distance apart. But the first step is as above, so a variable whose scale is far larger than both its value and 1 costs digits, as it does on the diagonal.
- **Noise and tails** are treated as for one variable, and a mixed entry is about as good as a second derivative. An option price in cents, with a noise of 0.005, gives -0.9 ± 1.7 for spot against volatility, where the truth is -0.81. A stated noise can also hide that a quadrant has no limit, as it does for x y / hypot(x, y) at (0, 0). The error is then usually as large as the value.
- **Creases.** Each quadrant is only sampled along one line, so a crease that lies between those lines can go unseen.
- **Flat axes.** Where `f` is flat along an axis, as x sin(1000 y) is at x = 0, the scale and the noise are measured on a line beside it.
  - Detail has to stand above the noise on that line, which close bounds on the other variable keep near the axis.
  - If `f` is noisy, a kink that's only near the point may be reported as a kink or as unsettled, or give too small an error.
  - If both axes are flat, detail around the point that's narrower than about 1e-4, or wider if `f` is noisy, may do the same.
  - Rarely, even a plain function gets a false kink. The Hessian of tanh(xy) at (0, 0.3) has one, with a lower bound of -0.001 on x.

### Directions
- **Scale.** The line's scale is the least t that moves a variable by the larger of its size and 1, and the first step is 0.4 of that. So the direction's length costs no digits, and no variable goes further than it would for a gradient.
- **Rounding.** The points on a line are seldom floats, so a coordinate that moves may be up to four floats from its exact value. That counts as noise. A well-behaved slope still has about 11 digits, but a variable that's 1e6 times its own scale from 0 costs about five of them. If the estimates don't settle, or `f` is near a zero and hardly changes along the line, it's also called at six points beside the line, about 1e-12 of the variables' sizes away, to see whether rounding explains it.
- **Cusps and jumps.** A cusp has to stand clear of that rounding, as it has to of a stated noise. So it can go unseen in a variable whose component is below about 1e-6 of the others, or that's 1e8 times its scale from 0. So can a jump between two variables that both move so little. A jump between about 1e-18 and 1e-11 of the scale away may count as being at the point.
- **Room.** Leave room of 1e-8 of the scale on one side, and enough for each moving variable that matters to cross about 1e5 floats. With less, you may get `:no_room` or `:unsettled`, after hundreds of calls.
- **Waves.** A faint wave that's narrower than about 1e-20 of the scale may be taken for noise.

### Rare misses
Longer runs of the drawn tests found these.

| Problems | How often | What went wrong |
|-|-|-|
| Tails that oscillate as they fade | About 1 in 1,000 | Too small an error |
| Option prices | About 1 in 3,000 | Too small an error |
| Faint tails at order 4 | About 1 in 10,000 | Too small an error, by less than a factor of two, where it was larger than the value |
| A tail at an edge beyond 1e12, whose slope was below 1e-320 | Not counted | Too small an error |
| Slopes near a knot | About 1 in 20,000 | A false kink, or too small an error |
| Higher derivatives near a knot | Fewer than 1 in 100 | A false kink, or too small an error |
| Slopes in single precision, at an edge | About 1 in 2,000 | An error that was just too small, or a refusal |
| With a stated noise, narrow bumps on a wider curve | Up to about 1 in 1,000 at 1,000 times the noise, and 1 in 250 at 100 times | Too small an error |
| With a stated noise, curves like 1/(1 + x²) at an edge, at order 3 or so | About 1 in 1,000 | Too small an error, by a small factor |
| With a stated noise, a tail whose differences underflow | Not counted | Too small an error |
| With only half of the noise stated | Very rarely | A needlessly large error |
| Mixed entries in single precision, where the gradient was right | About 1 in 1,000 | Too small an error, by a small factor |
| Mixed entries of noisy surfaces that are flat along an axis, where the gradient was right | Up to about 1 in 150, apart from the limits above | Too small an error |
| Along a direction, faint waves that are narrower than 1e-12 | About 1 in 1,000 | Too small an error |
| Near a zero, some kinds such as contours, or minima whose variable is far from 0 | Up to about 1 in 1,000 | Too small an error |
| Near a zero, contours | About 1 in 1,000 | Refused as unsettled, mostly at order 2, or a needlessly large error |
| Near a zero, points within 1e-11 to 1e-2 of a knot, in a function that subtracts | Up to about 1 in 150 | A false kink |
| An entropy at order 2, within about 2e-11 of the end of its range | Not counted | A refusal |

## What's proved
The proofs cover where your function is called, which requests are refused, how estimates become an answer, and the exact weights. **They don't show that an estimate is right.** The searches that find the estimates are only tested, and so is a search's report of no room, no limit or an overflow. So a real kink could be called smooth, or a smooth function be called a kink, without breaking a proof. No proof rules out a panic.

**`estimate`**
- Your function is only called at finite points within your bounds, whatever it returns and whatever noise you state, and even if it fails (proved.stet).

The rest are only proved in full for a function that doesn't fail:
- A noise that's negative, NaN or infinite is refused before your function is called, unless the order or the point is refused first. An order, a point or a noise is only refused if it's bad.
- A kink holds the estimates that were found on the left and the right, and they differ by more than their errors added together. At each lower order they didn't, or one side had no room.
- A smooth result is one of the estimates that were found for your order. At every order up to it, the two sides agreed within their errors, or one had no room. A central estimate also agrees with each side's. That you get the most accurate one is only tested.
- You only get `no_room` if the searches on both sides reported it at one order, and `overflow` if a search reported that. `unsettled` names a search that didn't settle, after the lower orders had passed.
- `not_finite` names a point at which your function returned a NaN or an infinity. That's proved in separate parts, and that they fit together is only tested.

**Several variables**
- A request is refused before any call if its point or bounds are bad, or a noise is negative, NaN or infinite. So is one along a direction, if the direction or the order is bad. You get the first fault, in the order of the tables above.
- A Hessian or a request along a direction is never refused otherwise. A Jacobian can only also get `wrong_noise_count` or `outputs_changed`. That it only gets those when it should, and that a good request for a gradient isn't refused, is only tested.
- A gradient and each row of a Jacobian have an entry for each variable. A Hessian is square and exactly symmetric.
- A mixed entry is `spoiled_by` just when one of its two diagonal entries isn't smooth, and it names the earlier such variable.
- The verdict on a mixed entry follows from what its four quadrants found. That the Hessian then holds this verdict is only tested.
  - It's a kink just when two quadrants differ by more than their errors added together, and it holds two that do.
  - It's only smooth if each quadrant gave an estimate or had no room. It's then one of those estimates, or one that agrees with them all.
  - It has no room just when no quadrant has. Any other problem is one that a quadrant met.
- Each point that's worked out along a direction, or beside it, leaves a variable whose component is 0 exactly as it is. That your function gets just those points is only tested. The proofs about `estimate` don't cover a direction.

**Weights**, given the claims of Stet's `big` package
- `weights.exact` returns a fraction for each offset, and they give the exact derivative of every polynomial whose degree is below the number of offsets. It fails only if the order is negative, the offsets are too few, or one is repeated.
- `weights.rounded` returns a weight for each offset. It refuses those same stencils and offsets that aren't finite, and otherwise can only fail with `overflow`. The weights' values are only tested.

**Checked on every call,** so that a slip would panic:
- A function of several variables is only called at points whose coordinates are finite and within their bounds. The proofs of this for a gradient and a Jacobian, in proved.stet, may rely on that check.
- An estimate's value and error are finite.
- Reducing a fraction leaves no remainder, so it keeps its value.

**Only tested:**
- That fractions are in their lowest terms.
- That `weights.rounded` gives the nearest floats, and only overflows when it has to. It shares the proved arithmetic, but not the conversions from and to floats. tests/nearest_weights.tests compares it with a model, for crowded, huge and subnormal offsets, and for ties.
- That the true derivative is within the error, and that the error is small. These files in tests/ try that:
  - accuracy.tests draws about 30,000 problems of orders 1 to 4, with noise, nearby kinks, and a bound at either end or both. formulas.tests draws 7,700 formulas, which no constant was tuned on.
  - tails.tests draws over 20,000 tails, a third with bounds, and option.tests tries 2,718 option prices at orders 1 and 2.
  - pieces.tests tries points near a knot, and single.tests tries single precision.
  - mixed.tests draws over 6,000 surfaces, with scales from 1e-8 to 1e8, any bounds, eight kinds of noise, and tails. mixed_flat_axes.tests tries functions that are flat along an axis.
  - direction.tests draws about 20,000 directions, with coordinates from 0 to 1e10 times their scales, components up to 1e18 apart, bounds, stated noise and narrow curves.
  - zeros.tests draws about 3,300 squared residuals, minima, kinks, penalties and entropies, on bounds and off them, and direction_zeros.tests about 1,100 directions near a zero.
- All that a stated noise does to the answer, including that a noise of 0 changes nothing, and that more noise than you stated is measured. tests/stated_noise.tests draws about 16,000 curves with six kinds of noise, of up to 1e4 times their size, at orders 1 to 4 and with any bounds.
- That a gradient, a Jacobian's rows and a Hessian's diagonal are exactly what `estimate` gives, that `not_finite` names the right whole point, and that `wrong_noise_count` and `outputs_changed` are reported (partials.tests).
- That real kinks are found, and that jumps and cusps are refused, in one variable, in each quadrant and along a direction.
- That stencils turn one-sided near an edge.
- That your function's own failure reaches you, and that no point is asked for twice.
- The reported step (search.tests), the thresholds for what counts as noise (tests/thresholds.tests), and the counts of calls (tests/cost.tests and tests/direction.tests).
