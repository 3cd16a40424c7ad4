# Notes

## Open questions about the spec
None.

## Rules that must always hold
1. Asking for the drag at a setting that I measured gives exactly my measurement back, whatever else I've recorded, on any mix of axes.
2. A point is added only after all its coarser parents are present, on any mix of axes.
3. I'm never asked to test the same setting twice, or one that I've already measured, even across a resume from all four lists, and even if I dropped it.
4. I'm never asked to test a setting outside the ranges that I supplied.
5. The next tests go where the surprises that count were largest, and I can record them in any order.
6. A measurement that's refused changes nothing.
7. On a notched axis I'm only ever asked for one of my notches, and every notch can be reached.
8. Dropping a test takes that one off the pending list, and no other.
9. Dropping a test changes no measurement and no prediction.
10. A drop that's refused changes nothing.
11. A surprise that my stated noise alone could cause never draws a test. If I state none, only `min_surprise` holds a surprise back.
12. Whether my measurements resume, and what's then predicted, doesn't depend on their order, beyond rounding.
13. The pending list is just the tests suggested and not yet recorded or dropped, oldest first.

## Other rules
- A value within a few roundings of a grid position, a notch or a range's end counts as that position, so 0.3 is the center of 0.1 to 0.5. The roundings are those of the axis's largest magnitude. Any other value can be predicted if it's in range, but can't be recorded or dropped.
- A plain axis is halved at most 30 times, which is what a key's 32 bits hold, and fewer if its range is so narrow that floats couldn't keep the positions apart.
- A plain axis is refused if its ends are equal or reversed, if its width isn't finite, or if it can't be halved even once.
- A list of notches is refused as `:bad_range` unless it has two or more finite values that rise, its width is finite, and its first and last are the axis's `low` and `high`. With a `min_step` other than 0 it's `:bad_min_step`. It's `:too_narrow` if two notches are too close, or if there are over 2^30 + 1, which is what a key holds.
- The middle of some notches is the middle one by count, or the lower of two. The center is the middle of the list, and the ends are its children. Each gap between placed notches then gets the middle of those inside it, whose parent is the bound that was placed later.
- A notch's hat falls in a straight line, in the axis's own units, to the bounds of the gap that it was placed in. An end's falls to the center.
- The ends of every range are suggested after the center, whatever the center's drag, `min_surprise` and `noise` are.
- A setting is off center on a notched axis unless it's at the middle notch, wherever that lies in the range.
- The bar of 2^k times the noise is compared with the surplus as it was computed, and leaves no room for rounding. So errors that are all within a few roundings of the stated noise could reach it.
- The surprises that count rank by size alone, however little of the range they cover and however near their bar they are.
- Nothing beyond the ends of each range is tested unless a surprise leads there, not even the corners.
- Equal surprises are followed up in the order that they were recorded.
- If a surprising point's child lacks another parent, the missing ancestors are suggested with the same urgency, in any batch where that surprise counts.
- A suggested test stays pending until it's recorded or dropped. The finer points that depend on it wait until it's recorded, even if it was dropped.
- A drop is refused as `:wrong_size`, `:out_of_range` or `:off_grid` just as a measurement is. Any other setting that isn't pending is `:not_pending`, even one that lacks a parent.
- A dropped test can still be recorded, and then it's no longer listed as dropped.
- Resumed measurements count as recorded by always taking next the earliest one listed whose parents are in. That's the order that `measurements()` then lists, and that decides ties.
- If a measurement's parent isn't listed at all, `resume` refuses it as `:missing_parent`, and names a setting that's absent from the list. That setting may lack a parent too. A list with several faults may get the refusal for any.
- The dropped tests are a fourth list, which `resume` lets you leave out. A grid that's resumed without it suggests them again.
- `resume` checks a dropped setting as it does a pending one. A setting that's in several of its lists counts as measured before dropped, and as dropped before pending.
- A second measurement of a setting is refused.
- A wild reading, such as 9.9e37, is accepted. Even predictions between two good measurements can then be off by about 1e-16 of it, wherever its hat reaches.
- Predictions keep their last bits from one version to the next, so their terms are added one at a time and in a fixed order.
- A drag is refused if it isn't finite, or if the sizes of all the surpluses would then add up to over 9e307, so that a prediction could overflow. After a reading nearly that large, this can refuse an ordinary drag.
- `predict` fails until the center has been recorded.
- A negative or NaN `min_surprise` or `noise` is the caller's bug, and panics.
