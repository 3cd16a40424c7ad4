# Reviews

## 2027-01-09, of 9934741
**No bug was found.** The package was tried from a separate program that added it with `stet add`.

### What was tried
- README.md's three examples and the demo, which print what it says.
- 1,295 random campaigns against a separate model, on up to 13 plain and notched axes with magnitudes from 1e-300 to 1e300. They had ties, drops, late and unsuggested tests, and resumes through JSON. The suggestions, lists, surpluses and predictions agreed, but for 29 predictions on ranges near 1e-300. There a value within 2.2e-308 of a position counts as that position, and they agreed once the model did the same.
- 1.9 million predictions with and without the atlas, as the grids grew, which agreed to the last bit.
- 25,500 positions typed in decimal, each dropped, recorded and predicted. Also NaN, infinities, -0, the widest and narrowest ranges, and notches on each side of the least distance.
- The times of 450 campaigns of up to 20,000 tests on up to 40 axes, with five patterns of drops. The slowest took about a second. A million measurements with 250,000 drops took 7 s, and a million notches 1.4 s.

### For the owner to decide
The first five are gaps that README.md or NOTES.md names, and the last is a cost that neither does. The ones that could hurt most come first.

1. **Dropping a range's end leaves that half of the range untested, and the campaign still counts as over.** In demo/main.stet, drop the one test at a wing angle of 32. The campaign ends after 114 runs, none above 16 degrees, and misses the stall. (52, 0, 28, 50) is predicted as 0.365, with no warning, where the drag is 0.481. Dropping the lowest ride height, as in the ticket, likewise leaves nothing tested below 52 of 20 to 84. The ticket asks that finer tests wait. Should a crew be told which predictions rest on a dropped test, or have a way to test inside it?
2. **An effect that needs two axes off center can be missed.** With a drag of 0.3 + 0.001·x·y, both axes from -8 to 8 and a `min_surprise` of 0.001, the campaign ends after five runs. (8, 8) is predicted as 0.3, where the drag is 0.364.
3. **A wild reading spoils predictions between good ones.** On 0 to 8 with a `min_step` of 1, record 9.9e37 at 4 and 0.3 at every other position. Then 0.5 is predicted as 0, and 1.5 as -2.4e21. Correcting it by `resume` restores them. After 8e307 at 4, an ordinary 0.3 at 0 is refused as `:bad_drag`.
4. **A resume that leaves out `dropped()` silently asks for those tests again.** After the campaign in 1, its next batch is the test at 32 degrees, which may be unsafe to run. This is the open question in NOTES.md.
5. **Positions needn't be multiples of `min_step`.** A rig that goes from 0 to 10 in steps of 1 is asked for 1.25, 2.5 and 3.75. Such a rig needs `Axis.notched`, though README.md also says to set `min_step` "to what the rig can do".
6. **`pending()` slows as the campaign grows, however few tests are pending.** On four axes, 100,000 tests in batches of one took 0.24 s, and 172 s with a call to `pending()` after each. It isn't counted as a bug, since that's under 2 ms a test on a campaign far longer than a tunnel's. A simulator might notice.

## 2027-01-09, second review, of ee0381c
**One bug was found.** The code is the same as in the review above, so this one looked where that didn't.

### The bug: noise that's below `min_surprise` still draws a million tests
- **Input.** In demo/main.stet, give the balance noise of at most ±0.0005, which is half of the demo's `min_surprise` of 0.001. That is, import `random`, start with `var rng = random.new(1)`, and record `run_tunnel(setting) + 0.001 * (rng.float() - 0.5)`.
- **Right answer.** A campaign that ends after some hundreds of runs, as it does after 219 without noise. README.md says to "set `min_surprise` above the balance's noise" so that noise doesn't "draw ever finer tests", and this input does so. Every real balance has noise, and SPEC.md's team "can't test every combination".
- **What it did.** It asked for **1,074,016 of the rig's 1,254,825 settings**, with no warning. Nine seeds all gave about 1.07 million. The map's RMS error was 0.0007 after 219 runs, and still 0.0006 after 20,000. With no `min_step`, it was still asking after 3 million runs, and the error had grown to 0.0013.
- **How far it goes.** The table counts the seeds, out of 20, whose campaigns reached 20,000 runs with that noise. For eight axes, the demo's were listed twice, and the drag was the product of the two halves' drags over 0.4. Without noise, these campaigns take at most 219 runs on four axes, and 1,643 on eight.

  | `min_surprise` over the largest noise | 2 | 2.5 | 3 | 4 | 6 | 8 |
  |-|-:|-:|-:|-:|-:|-:|
  | 4 axes | 20 | 18 | 1 | 0 | 0 | 0 |
  | 8 axes | 20 | 20 | 20 | 20 | 6 | 0 |

I saw no wrong surplus, and no suggestion that breaks the rules in NOTES.md. It's counted because a crew that does as README.md says gets a campaign that it can never finish.

### What else was tried, and was right
All of it was run from a separate program that added the package with `stet add`.
- 3,000 full campaigns on up to nine mixed axes, with drops that were run later. Each asked for every combination. Their 600,000 predictions matched plain multilinear interpolation of the known table within 1.1e-14, also with the axes reversed. Recording in a random order, by following each `:missing_parent`, gave the same bits. So did a `--dev` build, on 100 of them.
- Every sequence of up to nine accepted calls on three small grids, with three kinds of batch and many ties, which is 9.4 million states. In each, a resumed copy suggested and listed the same, no batch was short, and no setting came twice.
- Mistyping each of the demo's 219 drags in turn, correcting it by `resume`, and carrying on. Also a JSON save cut short at every byte, a pending list that's newer than the measurements, and a resume with a finer `min_step` or with a plain axis turned into notches.
- The time and memory of about 60 campaigns, with up to 18 on/off axes in every combination, up to 5,000 plain axes, and whole axes dropped. Point 5 has the worst.

### For the owner to decide
The six points above still stand. README.md names the gap in 1, and doesn't spell out the others.

1. **A feature between points is missed, with no warning.** On 0 to 32 with a `min_step` of 0.5 and a `min_surprise` of 0.001, let the drag be 0.3 + 0.003·x + 0.08·exp(-((x - 20) / 1.5)²). The campaign ends after five runs, and 20 is predicted as 0.360, where the drag is 0.440. Should a crew be able to ask for a least depth on each axis?
2. **An unfinished campaign can predict far outside all its measurements, even a negative drag.** On four axes from -1 to 1, record 0.5 at the center and 0.304 at the eight ends. Then (1, 1, 1, 1) is predicted as -0.28. That's the sum that the spec asks for, but nothing tells a caller which predictions to trust.
3. **A campaign can seldom be edited and resumed.** `resume` needs parents before children, which README.md doesn't say of its list, so the demo's measurements are refused as `:missing_parent` once they're sorted by setting. So is taking out one reading to run it again, for 126 of the 219, and adding a notch at 1 or 25 to README.md's finished wing. Changing the ride height's range to start at 24, or to end at 100, is refused as `:off_grid`. Nothing is lost silently, but a crew whose rig changes may have to start again.
4. **The lists can be saved as JSON only inside a record of your own.** README.md says that you can save them as JSON, but `json.encode(grid.measurements())` doesn't compile, and nor does encoding a list of axes. The error says to change the package. A `data … is Json` record that holds them works, as in tests/resume.tests, but README.md doesn't show one.
5. **Very wide grids are costly.** With noise, a test takes about 20 µs on 100 axes and 1 ms on 1,000. A smooth campaign of 15,000 tests on 5,000 axes took 135 s. On 100 axes, dropping the ends of 90 of them took a campaign of 20,000 tests from about 35 MB to about 500 MB. These aren't counted as bugs, since no rig has so many axes.
