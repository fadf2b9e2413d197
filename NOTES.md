# Notes

## Open questions about the spec
- **What is a kink, when a higher derivative is asked for?** The spec only speaks of slopes. `|x|` has a second derivative of 0 on both sides of 0, and none at 0. So every order up to the one asked for is compared, and the lowest at which the sides disagree is reported, with its order.
- **What if there's no derivative, and no kink either,** as at a jump or a vertical tangent? The call fails, and names the side and the order that didn't settle.
- **What are "exact weights" for offsets that aren't whole?** They're worked out exactly for the floats that were given, and each is rounded once, to the nearest float.

## Rules that must always hold
1. My function is never called outside the bounds that I gave.
2. The weights for whole-number offsets are exact: they give the derivative of every polynomial that the stencil has enough points to pin down.
3. The true derivative is within the reported error of the estimate, for a function that's smooth near the point, and an order at which floats have digits left.
4. I'm told of a kink when the left and right estimates disagree by more than their errors, and only then, and I get both.
5. At or near an edge I still get an estimate, from the side that has room.
6. I never get a NaN or an infinity as an answer. If there's no answer the call fails and says why, and if my function fails I get its own failure.

## Other rules that a user would notice
- Stairs lower than about 1e-5 of the function's size count as noise, and the slope is that of the curve that they follow. Taller ones are real, and have the slope of a tread. So `floor` has slope 0 at 5,000.5, and slope 1 at 1e7 + 0.5 unless the bounds keep to that tread.
- Roughness above about 1e-3 of the function's size isn't taken for noise, and the call fails as unsettled.
- The smallest step is 2^-44 of |x|, or at 0 about 1e-30 of the first step. A side with too little room for a few such steps is an edge, and isn't checked for a kink.
- A kink so close to x that rounding hides the distance is reported as being at x.
- A NaN or an infinity that a smaller step avoids isn't a failure.
- Order 0 is refused by `estimate`, and gives interpolation weights in `weights`.
