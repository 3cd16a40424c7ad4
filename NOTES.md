# Notes

## Open questions about the spec
- **Should a surprise count for less when it covers less of the range?** The spec says "the largest surprises", so they're ranked by size alone. A jump in drag, such as a wing's stall, or noise in the balance never gets less surprising, so it draws tests until the axis's `min_step` stops it.
- **Should a campaign test anywhere that has shown no surprise?** It doesn't, beyond the ends of each range. So with a `min_surprise` of 0.001, a drag of 0.3 + 0.001·x·y over ±8 on both axes ends after five runs, and is predicted 0.064 wrong in the corners. The alternative is always to test the corners of each pair of axes, which costs 24 runs on four axes.
- **What if a setting is measured twice?** The second measurement is refused, since both couldn't be reproduced.
- **What if a suggested test is never run?** It's never suggested again, and the finer points that depend on it wait until it's recorded. One end of one range can hold up nearly half of the grid, and only `pending()` shows it. The alternative is a call that gives such a test up, and takes its predicted drag.
- **Should a wild reading be refused?** The spec gives no range for drag, so an overload code such as 9.9e37 is accepted. Every measurement still comes back exactly, but the predictions around it are wild too. Even those between two good measurements can be off by about 1e-16 of it, wherever its hat reaches, which for the center is everywhere. That lasts until it's corrected by `resume`. The alternative is a range of drags, given to `Grid.new`.
- **May a prediction's last bits change, for speed?** They're kept as they are, so its terms are added one at a time and in a fixed order. That chain of additions is now over half of a prediction's time on eight axes, and only adding in another order would shorten it.

## Rules that must always hold
1. Asking for the drag at a setting that I measured gives exactly my measurement back, whatever else I've recorded.
2. A point is added only after all its coarser parents are present.
3. I'm never asked to test the same setting twice, or one that I've already measured.
4. I'm never asked to test a setting outside the ranges that I supplied.
5. The next tests go where the surprises were largest, and I can record them in any order.
6. A measurement that's refused changes nothing.

## Other rules
- A value within a few roundings of a grid position or of a range's end counts as that position, so 0.3 is the center of 0.1 to 0.5. Any other value can be predicted if it's in range, but can't be recorded.
- An axis is halved at most 30 times, which is what a key's 32 bits hold, and fewer if its range is so narrow that floats couldn't keep the positions apart.
- An axis is refused if its ends are equal or reversed, if its width isn't finite, or if it can't be halved even once.
- The ends of every range are suggested after the center, whatever the center's drag and `min_surprise` are.
- Equal surprises are followed up in the order that they were recorded.
- If a surprising point's child lacks another parent, the missing ancestors are suggested with the same urgency.
- A drag is refused if it isn't finite, or if the sizes of all the surpluses would then add up to over 9e307, so that a prediction could overflow. After a reading nearly that large, this can refuse an ordinary drag.
- `predict` fails until the center has been recorded.
- A negative or NaN `min_surprise` is the caller's bug, and panics.
