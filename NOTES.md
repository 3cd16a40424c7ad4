# Notes

## Open questions about the spec
None.

## Rules that must always hold
1. Asking for the drag at a setting that I measured gives exactly my measurement back, whatever else I've recorded.
2. A point is added only after all its coarser parents are present.
3. I'm never asked to test the same setting twice, or one that I've already measured, even across a resume from all four lists, and even if I dropped it.
4. I'm never asked to test a setting outside the ranges that I supplied, or off my notches on a notched axis. Every notch can be reached.
5. The next tests go where the surprises that count were largest, and I can record them in any order. A surprise counts unless it's under `min_surprise`, or my stated noise alone could cause it, and one that doesn't count never draws a test.
6. A measurement or a drop that's refused changes nothing.
7. The pending list is just the tests suggested and not yet recorded or dropped, oldest first.
8. Dropping a test changes no measurement and no prediction.
9. Whether my measurements resume, and what's then predicted, doesn't depend on their order, beyond rounding.

## Other rules
Axes
- On a plain axis, a value within a few roundings of a position or a range's end counts as that position, so 0.3 is the center of 0.1 to 0.5. The roundings are those of the axis's largest magnitude. Any other value can be predicted if it's in range, but can't be recorded or dropped.
- A plain axis is halved at most 30 times, which is what a key's 32 bits hold, and fewer if its range is so narrow that floats couldn't keep the positions apart.
- A plain axis is refused if its ends are equal or reversed, if its width isn't finite, or if it can't be halved even once.
- A list of over 2^30 + 1 notches, which is what a key holds, is refused as `:too_narrow`.
- The ends of a list of notches are its center's children, and their hats fall to the center. Any other notch's hat falls to the bounds of the gap that it was placed in, and its parent is the bound that was placed later.

Suggestions
- The ends of every range are suggested after the center, whatever the center's drag, `min_surprise` and `noise` are. Nothing more is tested unless a surprise leads there, not even the corners.
- The surprises that count rank by size alone, however little of the range they cover and however near their bar they are. Equal ones are followed up in the order that they were recorded.
- The bar of 2^k times the noise is compared with the surplus as it was computed, and leaves no room for rounding. So errors that are all within a few roundings of the stated noise could reach it.
- If a surprising point's child lacks another parent, the missing ancestors are suggested with the same urgency, in any batch where that surprise counts.

Measurements and predictions
- A second measurement of a setting is refused.
- A drag is refused if it isn't finite, or if the sizes of all the surpluses would then add up to over 9e307, so that a prediction could overflow. After a reading nearly that large, this can refuse an ordinary drag.
- A wild reading can put predictions off by about 1e-16 of it, even between two good measurements, wherever its hat reaches.
- Predictions keep their last bits from one version to the next, so their terms are added one at a time and in a fixed order.

Resuming
- Resumed measurements count as recorded by always taking next the earliest one listed whose parents are in. That's the order that `measurements()` then lists, and that decides ties.
- The setting that a `:missing_parent` names may lack a parent too. A list with several faults may get the refusal for any.
- `resume` checks a dropped setting as it does a pending one. A setting that's in several of its lists counts as measured before dropped, and as dropped before pending.
