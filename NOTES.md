# Notes

## Open questions about the spec
- **Should a surprise count for less when it covers less of the range?** The spec says "the largest surprises", so they're ranked by size alone. A jump in drag, such as a wing's stall, or noise in the balance never gets less surprising, so it draws tests until the axis's `min_step` stops it.
- **What if a setting is measured twice?** The second measurement is refused, since both couldn't be reproduced.
- **What if a suggested test is never run?** It's never suggested again, and the finer points that depend on it wait until it's recorded.

## Rules that must always hold
1. Asking for the drag at a setting that I measured gives my measurement back, within rounding, whatever I've recorded since.
2. A point is added only after all its coarser parents are present.
3. I'm never asked to test the same setting twice, or one that I've already measured.
4. I'm never asked to test a setting outside the ranges that I supplied.
5. The next tests go where the surprises were largest, and I can record them in any order.
6. A measurement that's refused changes nothing.
