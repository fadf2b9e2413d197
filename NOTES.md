# Notes

## Open questions about the spec
None.

## Rules that must always hold
1. My function is only called where every coordinate is finite and within the bounds that I gave, whatever noise I state, and never twice at one point in a request.
2. The weights for whole-number offsets are exact: they give the derivative of every polynomial that the stencil has enough points to pin down.
3. The true derivative is within the reported error of the estimate, for a function that's smooth near the point, and an order at which floats have digits left. That holds in a tail too, unless the curve is within about a hundred roundings of the line that it approaches. If I state no noise, it has these limits too:
   - Stairs that a subtraction leaves may give a tread's derivative. That's so in a tail as well, since the rule on stairs outranks the rule on tails.
   - So may stairs that are too few to recognize, which is fewer than about a hundred on one side, within the bounds and the first step.
   - A finely spaced table gives the derivatives of the curve that it follows, and not those of a segment.
4. I'm told of a kink when the left and right estimates disagree by more than their errors, and only then, and I get both.
5. At or near an edge I still get an estimate, from the side that has room.
6. I never get a NaN or an infinity as an answer. If there's no answer the call fails and says why, and if my function fails I get its own failure. The point that `not_finite` names is one where my function returned a NaN or an infinity.
7. A smooth function isn't called a kink, or refused as unsettled, because it levels off. Real kinks and jumps are reported in a tail too.
8. A kink is reported at the lowest order that has one, up to the order that I asked for.
9. A jump or a vertical tangent is a failure, which names the side and the order that didn't settle. If I state a noise, it has to stand clear of that.
10. Weights for offsets that aren't whole are worked out exactly for the floats that I gave, and each is rounded once, to the nearest float.
11. If my function stays within the noise that I state of a smooth curve, that curve's derivative is within the reported error, within README.md's limits on scale and order. Stairs, ripples and roughness within that noise never cause a kink or a failure as unsettled, however large the noise is, and however few stairs the bounds hold. The exception is a curve that it can't tell from a vertical tangent, which is a failure.
12. The noise that I state is the least that's allowed for. Kinks and jumps that stand well clear of it are still reported.
13. A noise of 0 is the same as none, and changes no answer and no count of calls. One that's negative, NaN or infinite is refused before my function is called, after the order and the point have been checked.
14. A gradient's entry is exactly what `estimate` gives when the other variables are held fixed, and a Hessian's diagonal is exactly that at order 2. A Jacobian's row is that output's gradient, with that output's noise, and one call serves all the outputs.
15. The Hessian is exactly symmetric. Where my function is smooth near the point, each true mixed derivative is within its error, within README.md's limits. That holds on an edge and in a corner too, and noise and tails are treated as for one variable.
16. A well-behaved mixed entry has about eight digits, however far apart its variables' scales are, and adds at most 300 calls. It takes no wider steps than one variable does, so a scale far above both the variable's value and 1 costs digits.
17. If either variable's diagonal entry is a kink or a problem, the mixed entry has no estimate, and names that variable, or the earlier one if both are. Otherwise it's a kink if two quadrants differ by more than their errors added together, whatever a third does, and I get both. Failing that, if a quadrant's estimates approach no limit, it's unsettled, and names the quadrant.
18. With several variables, no room, unsettled, not finite and overflow belong to the entry that met them, and spoil no other. Not finite names the whole point.
19. The whole request fails only if my function does, with its own failure, or if the number of outputs changes or isn't that of the noises, or else before any call. Those last reasons are checked in this order: the point is empty, the bounds aren't one for each variable, a coordinate isn't finite or within its bounds (the first is named), and a noise is invalid. Along a direction, these follow: it doesn't have one component for each variable, a component isn't finite (the first is named), every component is 0, and the order is below 1.
20. Along a direction, I get the derivative of f(point + t × direction) in t at 0, in the forms of a gradient's entry, and the rules for one variable apply to it, within README.md's limits. The direction is used as I gave it, the step is in units of t, and the right side is where t is positive.
21. A variable whose component is 0 stays exactly as it is in every call.
22. A well-behaved slope along a direction takes fewer than 200 calls, however many variables there are. A true answer outranks that limit, so a slope that can't be found within it takes the calls that it needs.
23. Along a direction, a coordinate that moves is at most four floats off the line, apart from six calls about 1e-12 of the variables' sizes beside it.
24. Where my function is 0 or nearly so, the rules above hold just as elsewhere, on a bound, along a direction and in a Hessian too. I needn't state the noise of a subtraction whose stairs are low and many. Where the values can't tell rounding from narrow detail, the error covers both readings, within README.md's limits.

## Other rules that a user would notice
The thresholds here are for stairs and roughness that no stated noise covers.
- Stairs lower than about 1e-5 of the function's size count as noise, and the slope is that of the curve that they follow. Taller ones are real, and have the slope of a tread. So `floor` has slope 0 at 5,000.5, and slope 1 at 1e7 + 0.5 unless the bounds leave fewer than about a hundred stairs on each side. Their height is measured from a few samples, so from about 2e-6 to 1e-4 it can go either way. In a tail that levels off to zero, the size is that of the largest value that was sampled.
- A point is near a zero if some sampled value is 30 times the one there, and it isn't in a tail. There, stairs count as noise if they're below about 1e-5 of the function's rise at some distance, however tall they are next to the values that are nearer.
- Roughness from 1e-18 to 1e-12 counts as noise if the function is hardly any larger than that, since it's then likely to be the rounding of ordinary numbers.
- Outside a tail, the value at x alone may be off by up to about 10,000 of its own roundings, or 100 of the largest sampled value's, and count as noise. So may a jump that small, if x is on an edge.
- A function is taken to work in single precision if all its sampled values are F32s, and one of them has more than 20 binary digits and isn't a whole number up to 2^24. An F32's rounding then counts as noise, however few stairs there are. So do the stairs that come from rounding x to an F32, until they're as tall as the roughness that makes a call fail. About 1 in 16 single treads has too few digits to be recognized.
- In a tail that levels off to zero, a stray value that's off by up to some tens of thousands of roundings counts as noise, even at x itself. So does a jump that small, if x is on an edge.
- Roughness above about 1e-3 of the function's size isn't taken for noise, and the call fails as unsettled. From about 2e-4 to 5e-3 it can go either way. A smooth ripple below about 1e-10 of that size is sometimes taken for noise too.
- The smallest step is 2^-44 of |x|, or at 0 about 1e-30 of the first step. A side with too little room for a few such steps is an edge, and isn't checked for a kink or a jump.
- A kink so close to x that rounding hides the distance is reported as being at x. One that's a little further, up to about 1e-12 of |x|, leaves too few steps that are clear of it, and the call fails as unsettled.
- Rounding also hides the distance to a knot, where one smooth piece meets another, if the pieces are within about a hundred roundings of each other at x. For a cubic spline that's about 1e-5 from the knot. You may then get a kink at a lower order than the knot's, whose sides barely differ, or too small an error.
- A stated noise that's about a hundredth of the measured one, or less, changes nothing. One that's too small, where the rest can't be measured, may give a huge error, a tread's derivative or a failure as unsettled.
- With a stated noise, a one-sided estimate has twice the margin, and narrow detail or a kink near x limits the steps on both sides, which costs digits.
- A noise so large that the error overflows fails with `overflow`, or with `no_room` if there's a bound within the first steps on both sides.
- A NaN or an infinity that a smaller step avoids isn't a failure.
- Order 0 is refused by `estimate`, and gives interpolation weights in `weights`.
- An empty list of bounds or noises counts as given, so it's refused unless it has the right length. A Jacobian of no outputs has no rows.
- A Jacobian's noises are counted after the first call, so that refusal comes before a change in the number of outputs.
- If several quadrants have problems, the first is reported, going left before right in the earlier variable and then in the later one.
- Along a direction, once there's a smooth estimate, the search for a better one stops at 199 calls for each order, and you get the first. It goes on if the function is narrow and that estimate has fewer than about seven digits, or if it looks like a jump at the usual steps.
- On an edge, a mixed entry's stencil is usually central in the variable that has room on both sides.
