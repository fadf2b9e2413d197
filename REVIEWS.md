# Reviews

## 2027-01-07, at 9e0a6f6
I added the package to a separate program with `stet add`, and compared its answers with 80-digit ones. That covered about 60,000 derivatives along a direction (test functions, drawn formulas, up to 200 variables, bounds and stated noise), 7,200 Hessians and 20,000 known kinks. In 24,000 requests with extreme points, directions, bounds and noises, nothing panicked and no point was asked for twice. `weights.rounded` matched exact fractions on 2,000 drawn stencils. Orders up to 1,200 and stencils of 1,000 offsets took under a second.

### Bugs, worst first
No noise or bounds are given unless they're named.

1. **`directional` gives a wrong slope with a small error, where `estimate` and `gradient` are right.**

   | Function | Point | Direction | Right answer | It gave |
   |-|-|-|-|-|
   | `exp(x) - 1 - x + y*y` | (0.001, 1e-6) | (1, 1) | 0.0010025 | smooth, -1.002 ± 0.16 |
   | `x - ln(1 + x) + y*y` | (0.01, 1e-6) | (1, 1) | 0.009903 | smooth, 0.986 ± 0.37 |
   | `exp(x) - 1 - x` | (0) | (1) | 0 | smooth, -1 ± 1.7e-15 |
   | `exp(x) - 1 + y` | (0, 0) | (1, -1) | 0 | smooth, -1 ± 1.7e-15 |

   The answers follow from the formulas, and rules 3 and 20 say that the error covers them. For the first, `gradient` gives 0.0010005 and 2e-6, and for the third, `estimate` gives 1e-14 ± 1e-13. The first is also right without its y. A line search would be sent uphill, or away from a minimum.

   These functions subtract, and stating a noise of 3e-16 mends the first and third. But README.md says that stairs this low and this many are measured. It also says that the error was only too small where `f` is 0 or has a faint wave, and the first two are neither. With the third function, 17 of 69 drawn directions from (0, 0) failed.

2. **`estimate` and `gradient` call a plain kink smooth.** `abs(x) + 1.01*x + x*x` at 0 has slopes of 0.01 and 2.01, so by SPEC.md and rule 4 it's a kink. Both gave smooth, 2.01 ± 2.4e-14, and `estimate` at order 2 gave smooth too. Yet with an upper bound of 0, `estimate` finds 0.01 ± 1.4e-15, and `directional` reports the kink. `abs(x) + x*cos(x + 0.1)` at 0, with slopes of -0.005 and 1.995, gave smooth, 1.995 ± 1.8e-13. I saw about 40 such cases among 13,000 kinks, all where the function is 0 and x is 0 or tiny. README.md and NOTES.md name no such limit.

3. **`directional` reports a failure or a kink for a smooth function whose slope is 0.**
   - `ln(1 + x) + ln(1 + y)` at (0.005, 0.005) along (1, -1) has a slope of 0, by symmetry. It gave `unsettled`, at order 1 on the left, which means a jump or a vertical tangent. So it did at (0.001, 0.001), where `gradient` gives 0.999001 ± 3e-13 for each.
   - `ln((exp(x) + exp(y))/2) - x` at (0, 0) along (3, 3) is 0 all along the line. It gave a kink, with 9e-16 on the left and -3 ± 1.6e-7 on the right.

4. **`hessian` reports a kink in a smooth function.** `tanh(x*y)` at (0, 0.3), with a lower bound of -0.001 on x, has a mixed derivative of 1, which rule 15 says is covered. It gave a kink between 1.0000000022 ± 1.7e-9 and 0.999999999999 ± 3.4e-10. This is rare: it was the only one among the 7,200 Hessians.

5. **README.md's example under "Several variables" doesn't compile.** Add the package as README.md says, and paste that example. It should print the four lines shown, but `stet check` refuses `Console.print("{rows[1][1]}")` with `not-printable`. A caller can't print a `Partial` or a `Mixed` at all, without matching each case. The other two programs in README.md print what it shows.

### Named gaps that could hurt a user, for the owner to decide
Each of these gives a wrong answer with a tiny error, and no warning.
- **A rounded result, with no stated noise.** `round(107.25*x)/100` at 19.99 gives 0 ± 1.8e-11, where the curve's slope is 1.0725.
- **Coarse stairs from a subtraction.** `(1 + 1/(x*x)) - 1` at 1e6 gives 0 ± 1e-28, for -2e-18. `1 - tanh(x)` at 14, with a lower bound there, gives 0 ± 8e-22, for -2.8e-12.
- **A cusp or a jump in slow variables.** `x + sqrt(abs(y - 1))` at (1, 1) along (1, 1e-12) gives smooth, 1 ± 3.4e-6. `x + (1 if y > z, else 0)` at (1, 1, 1) along (1, 2e-16, 1e-16) gives smooth, 1 ± 2e-12. Neither has a slope.

## 2027-01-07, at 33d7382
I looked where the review above didn't: single precision, orders 2 to 7, least squares near a minimum, Jacobians, `weights.exact`, kinks and jumps beside a bound, walls of NaN or penalties, tables, iterative solvers and scales up to 1e307. That was about 200,000 requests from a separate caller, compared with 300-digit answers or known kinks, and none panicked. `weights.exact` was right for 1,500 drawn stencils, with offsets up to the ends of Int. The rows of 400 Jacobians equaled their gradients, with mixed noises, kinks and problems. I didn't try the five bugs above again, and the code hasn't changed since.

### Bugs, worst first
No noise or bounds are given unless they're named. `single(v)` is `F64(F32(v))`, and `^2` is `.pow(2.0)`. All the right answers follow from the formulas.

1. **At a minimum on a bound, a squared residual's second derivative is 0, with almost no error.**

   | Request | Lower bound | Right answer | It gave |
   |-|-|-|-|
   | `estimate` of `(10*exp(x) - 10)^2` at 0, order 2 | 0 | 200 | smooth, 0 ± 2.7e-288 |
   | `estimate` of `(10*(1 + x) - 10)^2` at 0, order 2 | 0 | 200 | smooth, 0 ± 2.7e-288 |
   | `hessian` of `(x + exp(y) - 2)^2` at (1, 0) | 0 on y | 2 in every entry | 0 ± 3e-289 for y twice, and 0 ± 53 for the mixed entry |

   That's an exact fit whose parameter can't be negative, and its Hessian comes out singular. Rules 3, 5 and 15 say that the error covers the truth at an edge too. All three are right without the bound. These functions subtract, and a stated noise of 1e-15 mends the third. But README.md says that stairs this low and this many are measured. The first is wrong with 5 or 20 in place of 10, and right with 1, 2, 3, 4, 7, 50 or 100.

   A slope can go the same way. `(exp(x) - 0.99999)^2 + (exp(2*x) - 1)^2` at -2e-8, with a lower bound there, gave 0 ± 4.5e-8, for 1.98e-5.

2. **In single precision, second derivatives fail where the function is 0 or nearly so.** README.md says that single precision is recognized if the F32's value is returned unchanged, as it is here.

   | Request, at order 2 | Right answer | It gave |
   |-|-|-|
   | `directional` of `single(x*x - y)` at (0, 0) along (1, 2) | 2 | smooth, 0 ± 1.4e-5 |
   | `directional` of `single(ln(x*x + y*y + 0.75))` at (0, 0.5) along (-1, 2) | 6 | smooth, 0 ± 1.4e-5 |
   | `estimate` of `single(x + 10*max(x, 0)^2)` at 0 | a kink, with 0 and 20 | smooth, 0 ± 0.035 |
   | `estimate` of `single(5*x*x)` at 1e-10 | 10 | a kink, with 9.9999993 and 10.0000038 |
   | `estimate` of `single(x*x - 4)` at 2 | 2 | smooth, 0 ± 40 |

   The first two break rule 20, and the next two rule 4. The last is within its error, but has no digits, where `single(x*x - 3)` gives 2 ± 3e-5. The first and third are right if 1 is added inside `single`. With a lower bound of 0 the third finds 19 ± 3, so its sides do disagree. With the first function, 19 of 1,000 drawn directions missed.

3. **Just beside a minimum of a sum of squares, a slope is outside its error, and a second derivative loses its digits.** `(cos(x) - a)^2 + sin(x)^2` is the squared distance from (a, 0) to a point on a circle. Its slope is 2a sin(x).

   | Request | Right answer | It gave |
   |-|-|-|
   | `estimate` with a = 1.001, at -2e-7 | -4.004e-7 | smooth, -3.999998e-7 ± 2.9e-11 |
   | `estimate` with a = 0.99999, at 5.6e-6 | 1.1199888e-5 | smooth, 1.12e-5 ± 4e-13 |
   | `estimate` with a = 0.999999, at 1e-5, order 2 | 1.999998 | smooth, 2.007 ± 5.6 |
   | `hessian` of `(x + y - 1)*(x + y - 1)` at (1, -3e-16), mixed entry | 2 | smooth, 2.012 ± 0.64 |

   The slopes miss by 14 and 280 times their errors, against rule 3, and 98 of 3,000 drawn ones missed, with x from 1e-8 to 1e-3. The third has an error of 1e-14 at 2e-5. The last is a plain quadratic, at a point where an optimizer could stop. Rule 16 gives it about eight digits, and it has nine at (1, 0).

4. **A sparse Jacobian takes minutes where the outputs are 0, as they are at a solution.** Take 500 variables, and let output i be `p[i] * p[(i + 1) % 500] - 4`. With every variable at 2.1, `jacobian` took 3.9 s and 5,001 calls. With every variable at 2, it took 135 s and 53,001 calls. With 100 variables, that's 0.18 s and 5.5 s. The entries that I looked at were right. README.md gives that count of calls for a function that's 0 all around, but this function is cheap, and the time is 35 times as long for 11 times the calls.

### Named gaps that could hurt a user, for the owner to decide
Each of these gives a wrong answer with a tiny error, and no warning.
- **Detail that's narrower than the first step.** `x + max(0, 1 - abs(x - 100))`, a butterfly spread on top of a share, has a kink at 99, with slopes of 1 and 2. It gives smooth, 1 ± 2e-14, after 11 calls. `x if x < 0.01, else 0` has a slope of 1 at 0. It gives a kink, or with `sin(x)`, 0.002 and a lower bound of 0, smooth, 0 ± 2e-18.
- **A kink near a bound.** Rule 4 lets a cramped side's large error hide a kink, but the answer then has the other side's small error. `single(x*x + abs(x - 100))` at 100, with a lower bound of 99.99, gives smooth, 201 ± 0.004, though the left slope is 199.
- **A function that rounds only its argument to an F32.** `cos(single(x))` at 130 gives 0 ± 1.8e-10, where the curve's slope is 0.93.
- **A faint ripple.** `x*x + sin(x)` at 226,000 gives 2 ± 7.5e-8 at order 2, for 1.8925.
