# Notes

## Open questions about the spec
- **Does the rule on tails outrank the rule on stairs?** They clash where a subtraction leaves a tail as coarse stairs, and the curve never rises far above them at the points that are sampled, as with `(1 + 1/x²) - 1` at 1e6, or `1 - tanh(x)` with a lower bound at x = 14. Those values could as well be a real staircase's, so the rule on stairs stands, and the slope is that of a tread.
- **Should low stairs count as noise when the bounds only hold a few of them?** It takes about a hundred stairs on one side to tell them from real ones. With fewer, the slope may be a tread's, with a tiny error, or the call may fail as unsettled. That's right for `floor`, but it breaks rule 3 for a single-precision function whose bounds are both within about 1e-5 of x. No method could do better on a single tread, so there has to be some limit, and I left this one.

## Rules that must always hold
1. My function is never called outside the bounds that I gave.
2. The weights for whole-number offsets are exact: they give the derivative of every polynomial that the stencil has enough points to pin down.
3. The true derivative is within the reported error of the estimate, for a function that's smooth near the point, and an order at which floats have digits left. That holds in a tail too, unless the curve is within about a hundred roundings of the line that it approaches.
4. I'm told of a kink when the left and right estimates disagree by more than their errors, and only then, and I get both.
5. At or near an edge I still get an estimate, from the side that has room.
6. I never get a NaN or an infinity as an answer. If there's no answer the call fails and says why, and if my function fails I get its own failure.
7. A smooth function isn't called a kink, or refused as unsettled, because it levels off. Real kinks and jumps are reported in a tail too.
8. A kink is reported at the lowest order that has one, up to the order that I asked for.
9. A jump or a vertical tangent is a failure, which names the side and the order that didn't settle.
10. Weights for offsets that aren't whole are worked out exactly for the floats that I gave, and each is rounded once, to the nearest float.

## Other rules that a user would notice
- Stairs lower than about 1e-5 of the function's size count as noise, and the slope is that of the curve that they follow. Taller ones are real, and have the slope of a tread. So `floor` has slope 0 at 5,000.5, and slope 1 at 1e7 + 0.5 unless the bounds leave fewer than about a hundred stairs on each side. Their height is measured from a few samples, so from about 2e-6 to 1e-4 it can go either way. In a tail that levels off to zero, the size is that of the largest value that was sampled.
- In such a tail, a stray value that's off by up to some tens of thousands of roundings counts as noise, even at x itself. So does a jump that small, if x is on an edge.
- Roughness above about 1e-3 of the function's size isn't taken for noise, and the call fails as unsettled. From about 2e-4 to 5e-3 it can go either way.
- The smallest step is 2^-44 of |x|, or at 0 about 1e-30 of the first step. A side with too little room for a few such steps is an edge, and isn't checked for a kink.
- A kink so close to x that rounding hides the distance is reported as being at x. One that's a little further, up to about 1e-12 of |x|, leaves too few steps that are clear of it, and the call fails as unsettled.
- A NaN or an infinity that a smaller step avoids isn't a failure.
- Order 0 is refused by `estimate`, and gives interpolation weights in `weights`.
