# Reviews

## 2027-01-07, at 9e0a6f6
I added the package to a separate program with `stet add`, and compared its answers with 80-digit ones. That covered about 60,000 derivatives along a direction (test functions, drawn formulas, up to 200 variables, bounds and stated noise), 7,200 Hessians and 20,000 known kinks. In 24,000 requests with extreme points, directions, bounds and noises, nothing panicked and no point was asked for twice. `weights.rounded` matched exact fractions on 2,000 drawn stencils. Orders up to 1,200 and stencils of 1,000 offsets took under a second.

### Bugs, worst first
No noise or bounds are given unless they're named.

1. **`directional` gives a wrong slope with a small error, where `estimate` and `gradient` are right.**

   | Function | Point | Direction | Right answer | It gave |
   |-|-|-|-|-|
   | `exp(x) - 1 - x + y*y` | (0.001, 1e-6) | (1, 1) | 0.0010025 | smooth, -1.002 ± 0.16 |
   | `x - ln(1 + x) + y*y` | (0.01, 1e-6) | (1, 1) | 0.009903 | smooth, 0.986 ± 0.37 |
   | `exp(x) - 1 - x` | (0) | (1) | 0 | smooth, -1 ± 1.7e-15 |
   | `exp(x) - 1 + y` | (0, 0) | (1, -1) | 0 | smooth, -1 ± 1.7e-15 |

   The answers follow from the formulas, and rules 3 and 20 say that the error covers them. For the first, `gradient` gives 0.0010005 and 2e-6, and for the third, `estimate` gives 1e-14 ± 1e-13. The first is also right without its y. A line search would be sent uphill, or away from a minimum.

   These functions subtract, and stating a noise of 3e-16 mends the first and third. But README.md says that stairs this low and this many are measured. It also says that the error was only too small where `f` is 0 or has a faint wave, and the first two are neither. With the third function, 17 of 69 drawn directions from (0, 0) failed.

2. **`estimate` and `gradient` call a plain kink smooth.** `abs(x) + 1.01*x + x*x` at 0 has slopes of 0.01 and 2.01, so by SPEC.md and rule 4 it's a kink. Both gave smooth, 2.01 ± 2.4e-14, and `estimate` at order 2 gave smooth too. Yet with an upper bound of 0, `estimate` finds 0.01 ± 1.4e-15, and `directional` reports the kink. `abs(x) + x*cos(x + 0.1)` at 0, with slopes of -0.005 and 1.995, gave smooth, 1.995 ± 1.8e-13. I saw about 40 such cases among 13,000 kinks, all where the function is 0 and x is 0 or tiny. README.md and NOTES.md name no such limit.

3. **`directional` reports a failure or a kink for a smooth function whose slope is 0.**
   - `ln(1 + x) + ln(1 + y)` at (0.005, 0.005) along (1, -1) has a slope of 0, by symmetry. It gave `unsettled`, at order 1 on the left, which means a jump or a vertical tangent. So it did at (0.001, 0.001), where `gradient` gives 0.999001 ± 3e-13 for each.
   - `ln((exp(x) + exp(y))/2) - x` at (0, 0) along (3, 3) is 0 all along the line. It gave a kink, with 9e-16 on the left and -3 ± 1.6e-7 on the right.

4. **`hessian` reports a kink in a smooth function.** `tanh(x*y)` at (0, 0.3), with a lower bound of -0.001 on x, has a mixed derivative of 1, which rule 15 says is covered. It gave a kink between 1.0000000022 ± 1.7e-9 and 0.999999999999 ± 3.4e-10. This is rare: it was the only one among the 7,200 Hessians.

5. **README.md's example under "Several variables" doesn't compile.** Add the package as README.md says, and paste that example. It should print the four lines shown, but `stet check` refuses `Console.print("{rows[1][1]}")` with `not-printable`. A caller can't print a `Partial` or a `Mixed` at all, without matching each case. The other two programs in README.md print what it shows.

### Named gaps that could hurt a user, for the owner to decide
Each of these gives a wrong answer with a tiny error, and no warning.
- **A rounded result, with no stated noise.** `round(107.25*x)/100` at 19.99 gives 0 ± 1.8e-11, where the curve's slope is 1.0725.
- **Coarse stairs from a subtraction.** `(1 + 1/(x*x)) - 1` at 1e6 gives 0 ± 1e-28, for -2e-18. `1 - tanh(x)` at 14, with a lower bound there, gives 0 ± 8e-22, for -2.8e-12.
- **A cusp or a jump in slow variables.** `x + sqrt(abs(y - 1))` at (1, 1) along (1, 1e-12) gives smooth, 1 ± 3.4e-6. `x + (1 if y > z, else 0)` at (1, 1, 1) along (1, 2e-16, 1e-16) gives smooth, 1 ± 2e-12. Neither has a slope.
