# sparsegrid

A wind tunnel team can't test every combination of ride height, yaw, wing angle and vent opening. This package suggests which few settings to measure, and predicts the drag at all the others. It starts with a coarse grid, and asks for finer tests where a measurement surprised it.

Add it to a Stet program with `stet add DIR local/sparsegrid`, where DIR is this folder.

## Running a campaign
Each thing that you can adjust is an *axis*, and a *setting* is a list of one value for each axis. Make a grid from your axes, ask it for a batch of settings, and record the drag at each. Repeat that until it has nothing more to ask.

```stet
import local/sparsegrid { Axis, Grid }

// This stands in for the wind tunnel, whose balance reads to four decimal places.
fn measure(setting: [F64]) -> F64 {
  drag = 0.3 + 0.001 * setting[0] + 0.0004 * setting[1] * setting[1]
  (drag * 10_000.0).round() / 10_000.0
}

fn main() {
  height = Axis { low: 20.0, high: 84.0, min_step: 1.0 }
  yaw = Axis { low: -8.0, high: 8.0, min_step: 0.5 }
  var grid = Grid.new([height, yaw])
  loop {
    batch = grid.suggest(10, min_surprise: 0.001, noise: 0.0001)
    if batch.is_empty() { break }
    for setting in batch { grid.record(setting, measure(setting)) }
  }

  Console.print(grid.predict([35.0, 2.5]).to_fixed(3))  // Prints 0.338
}
```

An axis that's given by its range, like these, is *plain*. It's tested at its center, then its ends, then its quarters, its eighths and so on. A point can only be recorded after its *parents*, which are the next coarser points along each axis. Its *surplus* is how far its drag is above what the coarser points predicted, and its *surprise* is the size of that. The largest surprises are followed up first.

A batch can be short, since it only has settings that can be recorded now, in any order. The first is just the center. A suggested test is *pending* until you record or drop it, and the finer tests that depend on it wait until it's recorded. The campaign is over when the batch and `pending()` are both empty.

For a larger example, demo/main.stet maps four axes, whose 1.25 million settings take it 219 runs. Build it with `stet build demo/main.stet -o tmp/demo`.

### State the balance's noise
Give `suggest` a `noise` that every reading's error stays under. Noise never gets less surprising, so it would otherwise draw ever finer tests, and a `min_surprise` above it isn't enough to stop that. **A noise that's stated too low can still run away,** so give a size above the largest error, and not a typical one.

At a setting that's off center on k axes, the errors can add up to 2^k times the noise. So a surprise there is followed up only if it's at least that, and at least `min_surprise`. **A real effect under that bar is missed,** since the readings can't tell it from noise. A surprise that's passed over isn't forgotten, though, and a later batch with less noise follows it up.

### Set a `min_step`
A jump in the drag never gets less surprising either, so give each plain axis a `min_step`. That only stops the halving, and the positions needn't be multiples of it. An axis from 0 to 10 with a `min_step` of 1 is tested at 1.25 and 3.75, so a rig that only moves in whole steps needs [notches](#a-rig-with-notches).

### Know where predictions can be wrong
- **An unfinished campaign can predict outside all its measurements, even a negative drag.** On four axes from -1 to 1, record 0.5 at the center and 0.304 at each of the eight ends. The four falls then add up, and (1, 1, 1, 1) is predicted as -0.284.
- **`min_surprise` isn't a bound on the error.** A feature can hide between points, or around one that happens to be predicted well. So can an effect that needs two axes to be off center at once, if neither surprises by itself. You can record any point whose parents are measured without its being suggested, and a surprise there is followed up like any other.
- **A wild reading is accepted,** even an overload code such as 9.9e37, so check each one before you record it. The other measurements still come back, but the predictions between them are spoiled until you correct it by resuming.

## The calls
| Call | What it does |
|-|-|
| `Grid.new(axes)` | Makes an empty grid, with any number of axes. |
| `Axis.notched(values)` | Makes an axis that's only tested at those values. |
| `suggest(count, min_surprise, noise)` | Returns up to `count` new settings, following up the largest surprises first. The last two arguments are 0 by default. |
| `record(setting, drag)` | Adds a measurement, and returns its surplus. |
| `predict(setting)` | Returns the interpolated drag anywhere within the ranges, which at a measured setting is its measurement. It's refused until the center has been recorded. |
| `pending()` | Lists the settings that have been suggested and not yet recorded or dropped, oldest first. Its time goes by how many those are. |
| `drop(setting)` | Takes a test that can't be run off the pending list. |
| `dropped()` | Lists the settings that have been dropped and not recorded since. Its time goes by how many those are. |
| `axes()`, `measurements()`, `size()` | Return the axes, what has been recorded, and how many measurements that is. |
| `Grid.resume(axes, measurements, pending, dropped)` | Rebuilds a grid from those four lists. |

A call that's refused fails with a `Problem`, such as `:out_of_range(axis)` or `:missing_parent(setting)`.

## Saving and resuming
A campaign is four lists. Each can be saved as JSON by itself, or as a field of a record of your own.

```stet
import json
import local/sparsegrid { Axis, Grid, Measurement }

fn main() {
  var grid = Grid.new([Axis { low: 0.0, high: 8.0, min_step: 1.0 }, Axis.notched([0.0, 2.0, 5.0])])
  grid.record([4.0, 2.0], 0.3)
  batch = grid.suggest(2)
  grid.drop(batch[0])

  axes = json.encode(grid.axes())
  measurements = json.encode(grid.measurements())
  pending = json.encode(grid.pending())
  dropped = json.encode(grid.dropped())
  Console.print(measurements)  // Prints [{"setting":[4,2],"drag":0.3}]

  // Keep those four texts wherever you like, and carry on from them another day.
  var resumed = Grid.resume(
    json.decode<List<Axis>>(axes),
    json.decode<List<Measurement>>(measurements),
    json.decode<List<List<F64>>>(pending),
    json.decode<List<List<F64>>>(dropped),
  )

  Console.print("{resumed.pending()} {resumed.suggest(10)}")  // Prints [[8, 2]] [[4, 0], [4, 5]]
}
```

- **Leave out the last list only if no test has been dropped.** A grid that's resumed without it doesn't know of those tests, and suggests them again.
- **The noise isn't saved,** and nor is `min_surprise`. State them for each batch.
- **The measurements can be in any order,** so you can sort them. That changes no prediction, though equal surprises may be followed up in another order. If one's parent isn't listed at all, `resume` fails with `:missing_parent(setting)`, which names a setting that the list lacks.
- **To correct a mistyped drag,** change it in the list and resume. Any test that the mistake drew stays pending until you record or drop it.
- **To go finer,** resume with a smaller `min_step`. A larger one is refused as `:off_grid(axis)` if it rules out a setting in your lists.

## A rig with notches
If a part is set by shims or bolt holes, or only moves in whole steps, list its notches, evenly spaced or not. For whole steps from 0 to 10, that's `Axis.notched(List.filled_by(11, i => F64(i)))`. A grid can mix notched axes with plain ones.

```stet
import local/sparsegrid { Axis, Grid }

fn measure(setting: [F64]) -> F64 { 0.3 + 0.0001 * setting[0] * setting[0] + 0.0002 * setting[1] }

fn main() {
  wing = Axis.notched([0.0, 2.0, 5.0, 9.0, 14.0, 20.0])
  vent = Axis.notched([0.0, 100.0])
  yaw = Axis { low: -8.0, high: 8.0, min_step: 0.5 }
  var grid = Grid.new([wing, vent, yaw])
  loop {
    batch = grid.suggest(10, min_surprise: 0.0001)
    if batch.is_empty() { break }
    for setting in batch { grid.record(setting, measure(setting)) }
  }

  Console.print(grid.predict([7.0, 50.0, 1.0]).to_fixed(4))  // Prints 0.3153
}
```

- **The list needs two or more finite values that rise,** and its first and last are the range. `Grid.new` refuses any other, or one whose width isn't finite, as `:bad_range(axis)`. It refuses a `min_step` beside notches as `:bad_min_step(axis)`.
- **Two notches are too close** if they're less than 2^-46 (about 1.4e-14) of the list's largest magnitude apart, or less than 2^-1018 (about 3.6e-307). That's refused as `:too_narrow(axis)`.
- **The axis's center is its middle notch by count,** or the lower of two, wherever that lies in the range. Every other notch is off center. The ends are tested next, and then the middle notch of each gap. The wing above goes 5; then 0 and 20; then 2 and 9; then 14.
- **Values come back exactly as you supplied them.** A value counts as a notch if it's off by no more than a sixteenth of that least distance, which is a few roundings. Any other value in range can be predicted, but recording it is refused as `:off_grid(axis)`.
- **Predictions are linear between notches,** in the axis's own units.
- **The notches are saved with the axes,** in the field `notches`. A plain axis's JSON leaves that out.

## A test that can't be run
Drop it by its setting. It leaves the pending list and isn't suggested again, so the campaign can end without it.

```stet
import local/sparsegrid { Axis, Grid }

fn main() {
  var grid = Grid.new([Axis.notched([0.0, 2.0, 5.0, 9.0, 14.0, 20.0])])
  loop {
    batch = grid.suggest(10)
    if batch.is_empty() { break }
    for setting in batch {
      angle = setting[0]
      if angle == 20.0 { grid.drop(setting) } else { grid.record(setting, angle * angle) }
    }

    // To carry on another day, save all four lists.
    grid = Grid.resume(grid.axes(), grid.measurements(), grid.pending(), grid.dropped())
  }

  Console.print("{grid.pending()} {grid.dropped()}")  // Prints [] [[20]]
  Console.print(grid.predict([12.5]).to_fixed(1))  // Prints 25.0, though the drag there is 156.25
}
```

- **The map stays coarse around a dropped test.** No drag is made up for it, and the finer tests that depend on it wait, even those that could be run. Above, 9 and 14 are never suggested, so everything past 5 is predicted as 5's drag. Dropping the center holds up the whole campaign.
- **If you manage to run it after all,** `record` it like any other setting, and its surprise is followed up as usual.
- **Only a pending test can be dropped.** The setting is read as `record` reads it, and refused in the same way as `:wrong_size`, `:out_of_range(axis)` or `:off_grid(axis)`. Any other that isn't pending is refused as `:not_pending`, whether it was never suggested, has been measured or was already dropped.

## What's proved
These hold on any mix of plain and notched axes. A sentence marked † is proved when every range's ends are within 10^50 of zero and at least 10^-50 apart. proved.stet states the rules that span several calls.

- **Your measurements come back.** `predict` at a measured setting gives exactly that measurement, whatever else has been recorded.† The surpluses there, each times its [hat](#how-it-works), add up to it too, provided that neither the drag nor its surplus is over 10^50. That sum is off by at most 10^-15 of the larger of those two, or 10^-65 if that's more.
- **Parents come first.** A measurement is accepted only if its setting is new, and all its coarser parents have been measured.
- **Suggestions can be run.** `suggest` returns at most `count` settings, and each is within your ranges, is unmeasured, and has all its parents measured. You can record them in any order, even those that you dropped, and only a bad drag is refused.†
- **Nothing is suggested twice.** No setting is suggested again, or after it has been measured, whether in one batch, in a later one, after drops, or after a `resume` from all four of the grid's own lists.†
- **A surprise under its bar draws no test.** Each suggestion is the center, an end of a range, a child of a point whose surprise is at least `min_surprise` and at least 2^k times the noise, or an ancestor of such a child.
- **Notches are kept to.** On a notched axis, every value that `suggest`, `pending`, `dropped` or `measurements` returns is one of your notches, bit for bit. Every notch can be reached from the center, by going from parent to child.
- **The pending list is exact.** It's just the tests that have been suggested and not yet recorded or dropped, oldest first. A batch goes on its end, and a drop takes that test off and leaves the others in their order. Recording a test that's on it does the same.† `drop` accepts any pending setting, and no other.†
- **Refusals and drops do no harm.** A measurement or a drop that's refused leaves the grid as it was. No drop changes a measurement or a prediction.
- **Resuming loses no measurement.** A grid that's resumed has every measurement that was listed, with its drag, and no others, whatever their order. A list that has parents before their children keeps its order.†
- **`predict` never panics,** on any grid or setting. Nor does building or updating the [atlas](#how-it-works).

## What's checked on every call
- A negative or NaN `min_surprise` or `noise` is the caller's bug, and `suggest` panics on it.
- `resume` checks that it takes up each measurement just once.
- As the atlas is built or updated, it checks that each term and cell is where it looks for it, and that no region has too many terms. If not it gives up, and the grid rebuilds it or does without. The proof that it never panics rests on those checks.

## What's only tested
None of these is proved, and nor are the sentences marked † on larger or narrower ranges.

- **Predictions between the measurements are right.** `predict` answers at every setting in range, once the center is recorded. Its answer is the sum of the surpluses times their hats, within rounding, and uses no point that has no influence. A usual grid passes the atlas's checks and has one, and the atlas gives the same answers as the table, up to and past each of its limits.
- **The largest surprises are followed up first.** Every surprise that meets its bar is followed up, and a batch is only short when nothing else can be suggested, even if the noise changes from batch to batch.
- **Noise alone stays under its bar.** Errors of up to 0.999 of the stated noise draw no test on a flat surface. The demo ends in under 400 runs with a noise of 0.0005.
- **The points are where this page says.** A plain axis's positions are evenly spaced and no closer than `min_step`, and each one's parent is its nearest on the next coarser level. Notches have the order given above and the parents given in NOTES.md, their hats are straight in the axis's own units, and a campaign with no `min_surprise` asks for every combination. The tests go up to 100,000 notches (test/notched.stet).
- **The right things are refused.** That covers which drags are bad, which lists of notches are refused, which values count as a notch, and which refusal a drop gets.
- **A campaign carries on after a drop.** The test stays off the pending list through later calls, and `dropped()` lists just the tests that are still unmeasured, in the order that they were dropped. The tests go up to 6,000 drops (test/dropped.stet).
- **A resumed campaign carries on as it would have.** Its lists come back from JSON, by themselves or in a record, and `resume` accepts them. The grid then predicts and suggests the same, lists the same pending and dropped tests in the same order, and lets you record them. Measurements in any other order count as recorded by taking the earliest whose parents are in, and predict the same. If a parent is missing, `resume` names one that isn't listed. The tests go up to 200,000 measurements (test/large.stet).
- **It stays quick.** A long campaign doesn't slow to a crawl, whatever the surface, the batch size and the tests that are skipped (test/effort.stet). Listing a few pending or dropped tests is quick after 100,000 others (test/listing.stet). A prediction on bench/notched.stet's rig takes at most 3.5 times as long as on plain axes (test/notched.stet).
- **Every call ends,** and the calls other than `predict` don't panic. The tests go up to a million points, 100 axes and the deepest level.

tests/model.tests and tests/limits.tests compare the package with a slow, simple sparse grid in tests/reference.tests, which shares no code with it. They go up to 34 axes, with and without notches, and all 30 levels of a plain axis. Those that drop tests or state a noise go up to 13 axes. tests/unchanged.tests compares it on plain axes with its own untuned version in tests/untuned, to the last bit.

## How it works
A point's key has a 32-bit word for each axis, which holds its level and position. A flat, open-addressed table stores its surplus, and a prediction is the sum of the surpluses times their *hats*. A hat is 1 at its own point, and falls in straight lines to 0 at the nearest coarser ones. Only one hat of each level covers a value, so evaluation probes one position for each combination of levels. A notched axis gives its notches the same levels and positions by count, and only the slopes of its hats differ.

To save searching for those, the grid keeps an *atlas* of the table. It cuts the ranges into as many as 256 regions, and lists for each the combinations that have a point there, so a prediction is one short loop. A grid with more than 12 axes has no atlas, and nor does one that's too varied or too deep for it, as after a jump has been chased with no `min_step`. It walks the table, where each entry marks which of its children exist. That's several times slower, and gives the same answer to the last bit. A setting that has been measured is just looked up.

## How fast it is
These times are from bench/main.stet, on one core of an AMD EPYC.

| Axes | Points | Suggest and record a point | Predict |
|-:|-:|-:|-:|
| 4 | 300 | 1.3 µs | 0.08 µs |
| 4 | 10,000 | 1.4 µs | 0.36 µs |
| 4 | 1,000,000 | 3 to 4 µs | 4 to 12 µs |
| 10 | 10,000 | 4 µs | 1.1 µs |
| 100 | 10,000 | 2.2 µs | 12 µs |

Noise or a jump on many axes draws tests to the corners, where a point has thousands of ancestors, and it then takes about 10 µs on 30 axes.

bench/load.stet times two campaigns and a lap simulator. There a prediction takes 80 ns from 500 measurements on four axes, and 250 ns from 5,000 on eight. bench/unusual.stet times the inputs that miss the fast paths.

bench/notched.stet times a rig with 46, 21, 26 and 11 notches. A prediction from 260 measurements takes 150 ns there, against 70 ns on plain axes. It's about twice as long on larger grids too, and about three times on the very smallest.

## Where the code is
The public calls are in sparsegrid.stet, and the workings of `record` and `resume` are in parts/. In grid/, setting.stet turns a setting into a key, table.stet and atlas.stet hold the measurements, planner.stet and tier.stet choose the next tests, and run_sheet.stet follows each of those from pending to dropped or measured. NOTES.md has the rules that must always hold, and the finer ones that this page leaves out.
