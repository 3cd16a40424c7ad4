# Reviews

## 2027-01-09, of 9934741
**No bug was found.** The package was tried from a separate program that added it with `stet add`.

### What was tried
- README.md's three examples and the demo, which print what it says.
- 1,295 random campaigns against a separate model, on up to 13 plain and notched axes with magnitudes from 1e-300 to 1e300. They had ties, drops, late and unsuggested tests, and resumes through JSON. The suggestions, lists, surpluses and predictions agreed, but for 29 predictions on ranges near 1e-300. There a value within 2.2e-308 of a position counts as that position, and they agreed once the model did the same.
- 1.9 million predictions with and without the atlas, as the grids grew, which agreed to the last bit.
- 25,500 positions typed in decimal, each dropped, recorded and predicted. Also NaN, infinities, -0, the widest and narrowest ranges, and notches on each side of the least distance.
- The times of 450 campaigns of up to 20,000 tests on up to 40 axes, with five patterns of drops. The slowest took about a second. A million measurements with 250,000 drops took 7 s, and a million notches 1.4 s.

### For the owner to decide
The first five are gaps that README.md or NOTES.md names, and the last is a cost that neither does. The ones that could hurt most come first.

1. **Dropping a range's end leaves that half of the range untested, and the campaign still counts as over.** In demo/main.stet, drop the one test at a wing angle of 32. The campaign ends after 114 runs, none above 16 degrees, and misses the stall. (52, 0, 28, 50) is predicted as 0.365, with no warning, where the drag is 0.481. Dropping the lowest ride height, as in the ticket, likewise leaves nothing tested below 52 of 20 to 84. The ticket asks that finer tests wait. Should a crew be told which predictions rest on a dropped test, or have a way to test inside it?
2. **An effect that needs two axes off center can be missed.** With a drag of 0.3 + 0.001·x·y, both axes from -8 to 8 and a `min_surprise` of 0.001, the campaign ends after five runs. (8, 8) is predicted as 0.3, where the drag is 0.364.
3. **A wild reading spoils predictions between good ones.** On 0 to 8 with a `min_step` of 1, record 9.9e37 at 4 and 0.3 at every other position. Then 0.5 is predicted as 0, and 1.5 as -2.4e21. Correcting it by `resume` restores them. After 8e307 at 4, an ordinary 0.3 at 0 is refused as `:bad_drag`.
4. **A resume that leaves out `dropped()` silently asks for those tests again.** After the campaign in 1, its next batch is the test at 32 degrees, which may be unsafe to run. This is the open question in NOTES.md.
5. **Positions needn't be multiples of `min_step`.** A rig that goes from 0 to 10 in steps of 1 is asked for 1.25, 2.5 and 3.75. Such a rig needs `Axis.notched`, though README.md also says to set `min_step` "to what the rig can do".
6. **`pending()` slows as the campaign grows, however few tests are pending.** On four axes, 100,000 tests in batches of one took 0.24 s, and 172 s with a call to `pending()` after each. It isn't counted as a bug, since that's under 2 ms a test on a campaign far longer than a tunnel's. A simulator might notice.
