# Notes

## Open questions about the spec
None.

## Rules that must always hold
1. My function is only called where every coordinate is finite and within the bounds that I gave, whatever noise I state, and never twice at one point in a request.
2. If my function is smooth near the point, or stays within the noise that I state of a smooth curve, the true derivative is within the reported error, within README.md's limits. That holds for every kind of request, and on an edge, in a corner, in a tail and near a zero too. Where the values can't tell rounding from narrow detail, the error covers both readings.
3. Such a function isn't called a kink, or refused as unsettled, because it levels off, or for any stairs, ripples or roughness within the stated noise, however large that is. The exception is a curve that the noise can't tell from a vertical tangent.
4. I'm told of a kink when the left and right estimates disagree by more than their errors, and only then. I get both, at the lowest order that has one, up to the order that I asked for.
5. A jump or a vertical tangent is a failure, which names the side and the order that didn't settle. Those and kinks are reported in a tail and near a zero too, and with a stated noise if they stand well clear of it.
6. At or near an edge I still get an estimate, from the side that has room.
7. I never get a NaN or an infinity as an answer. If there's no answer I'm told why, and if my function fails I get its own failure. `not_finite` names the whole of a point where my function returned a NaN or an infinity.
8. The noise that I state is the least that's allowed for. A noise of 0 is the same as none, and changes no answer and no call.
9. A bad point, bounds, noise, direction or order is refused before my function is called, for the first fault in README.md's order. With several variables, the whole request otherwise only fails if my function does, or if the number of outputs changes or isn't that of the noises. Any other problem belongs to the entry that met it.
10. A gradient's entry is exactly what `estimate` gives when the other variables are held fixed, and a Hessian's diagonal is exactly that at order 2. A Jacobian's row is that output's gradient, with that output's noise, and one call serves all the outputs.
11. The Hessian is exactly symmetric. If either variable's diagonal entry is a kink or a problem, the mixed entry has no estimate, and names that variable, or the earlier one if both are. Otherwise it's a kink if two quadrants differ by more than their errors added together, whatever a third does, and I get both. Failing that, if a quadrant's estimates approach no limit, it's unsettled, and names the quadrant.
12. A well-behaved mixed entry has about eight digits, however far apart its variables' scales are, and adds at most 300 calls. It takes no wider steps than one variable does.
13. Along a direction, I get the derivative of f(point + t × direction) in t at 0, with the direction as I gave it, and the rules for one variable apply. A variable whose component is 0 stays exactly as it is. One that moves is at most four floats off the line, apart from six calls about 1e-12 of the variables' sizes beside it.
14. A well-behaved slope along a direction takes fewer than 200 calls, however many variables there are. A true answer outranks that limit, so a slope that can't be found within it takes the calls that it needs.
15. The weights for whole-number offsets are exact: they give the derivative of every polynomial that the stencil has enough points to pin down. Those for other offsets are worked out exactly for the floats that I gave, and each is rounded once, to the nearest float.

## Other rules that a user would notice
The thresholds here are for stairs and roughness that no stated noise covers.
- Stairs that are too tall or too few to count as noise are real, and have the slope of a tread. So `floor` has slope 0 at 5,000.5, and slope 1 at 1e7 + 0.5 unless the bounds leave fewer than about a hundred stairs on each side. Their height is measured from a few samples, so from about 2e-6 to 1e-4 of the function's size it can go either way. In a tail that levels off to zero, the size is that of the largest value that was sampled.
- A point is near a zero if some sampled value is 30 times the one there, and it isn't in a tail. There, stairs count as noise if they're below about 1e-5 of the function's rise at some distance, however tall they are next to the values that are nearer.
- Roughness from 1e-18 to 1e-12 counts as noise if the function is hardly any larger than that, since it's then likely to be the rounding of ordinary numbers.
- Outside a tail, the value at x alone may be off by up to about 10,000 of its own roundings, or 100 of the largest sampled value's, and count as noise. So may a jump that small, if x is on an edge.
- A function is taken to work in single precision if all its sampled values are F32s, and one of them has more than 20 binary digits and isn't a whole number up to 2^24. An F32's rounding then counts as noise, however few stairs there are. So do the stairs that come from rounding x to an F32, until they're as tall as the roughness that makes a call fail. About 1 in 16 single treads has too few digits to be recognized.
- In a tail that levels off to zero, a stray value that's off by up to some tens of thousands of roundings counts as noise, even at x itself. So does a jump that small, if x is on an edge.
- Roughness above about 1e-3 of the function's size isn't taken for noise, and the call fails as unsettled. From about 2e-4 to 5e-3 it can go either way. A smooth ripple below about 1e-10 of that size is sometimes taken for noise too.
- The smallest step is 2^-44 of |x|, or at 0 about 1e-30 of the first step. A side with too little room for a few such steps is an edge, and isn't checked for a kink or a jump.
- A kink so close to x that rounding hides the distance is reported as being at x. One that's a little further, up to about 1e-12 of |x|, leaves too few steps that are clear of it, and the call fails as unsettled.
- Rounding also hides the distance to a knot, where one smooth piece meets another, if the pieces are within about a hundred roundings of each other at x. For a cubic spline that's about 1e-5 from the knot. You may then get a kink at a lower order than the knot's, whose sides barely differ, or too small an error.
- A stated noise that's about a hundredth of the measured one, or less, changes nothing. One that's too small, where the rest can't be measured, may give a huge error, a tread's derivative or a failure as unsettled.
- With a stated noise, a one-sided estimate has twice the margin, and narrow detail or a kink near x limits the steps on both sides, which costs digits.
- A noise so large that the error overflows fails with `overflow`, or with `no_room` if there's a bound within the first steps on both sides.
- A NaN or an infinity that a smaller step avoids isn't a failure.
- Order 0 is refused by `estimate`, and gives interpolation weights in `weights`.
- An empty list of bounds or noises counts as given, so it's refused unless it has the right length. A Jacobian of no outputs has no rows.
- A Jacobian's noises are counted after the first call, so that refusal comes before a change in the number of outputs.
- If several quadrants have problems, the first is reported, going left before right in the earlier variable and then in the later one.
- Along a direction, once there's a smooth estimate, the search for a better one stops at 199 calls for each order, and you get the first. It goes on if the function is narrow and that estimate has fewer than about seven digits, or if it looks like a jump at the usual steps.
- On an edge, a mixed entry's stencil is usually central in the variable that has room on both sides.
