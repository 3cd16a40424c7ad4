# sparsegrid

An adaptive sparse grid for wind tunnel testing. Give it the range of each thing that you can adjust, such as ride height, yaw, wing angle and vent opening. It suggests which settings to measure next, and interpolates drag at all the others.

Add it to a Stet program with `stet add DIR local/sparsegrid`, where DIR is this folder.

```stet
import local/sparsegrid { Axis, Grid }

// This stands in for the wind tunnel.
fn measure(setting: [F64]) -> F64 { 0.3 + 0.001 * setting[0] + 0.0004 * setting[1] * setting[1] }

fn main() {
  height = Axis { low: 20.0, high: 84.0, min_step: 1.0 }
  yaw = Axis { low: -8.0, high: 8.0, min_step: 0.5 }
  var grid = Grid.new([height, yaw])
  loop {
    batch = grid.suggest(10, min_surprise: 0.001)
    if batch.is_empty() { break }
    for setting in batch { grid.record(setting, measure(setting)) }
  }

  Console.print(grid.predict([35.0, 2.5]).to_fixed(3))  // Prints 0.338
}
```

demo/main.stet maps four axes, whose 1.25 million settings take it 219 runs. Build it with `stet build demo/main.stet -o tmp/demo`.

| Call | What it does |
|-|-|
| `Grid.new(axes)` | Makes an empty grid, with any number of axes. A setting is a list of one value for each. |
| `suggest(count, min_surprise)` | Returns up to `count` new settings, following up the largest surprises first. It ignores surprises under `min_surprise`, which is 0 by default. |
| `record(setting, drag)` | Adds a measurement, and returns its surplus: how far it is above what the coarser points predicted. Its surprise is the size of that. |
| `predict(setting)` | Returns the interpolated drag anywhere within the ranges. |
| `pending()` | Lists the settings that have been suggested and not yet recorded. |
| `axes()`, `measurements()`, `size()` | Return the axes, what has been recorded, and how many measurements that is. |
| `Grid.resume(axes, measurements, pending)` | Rebuilds a grid from those three lists, which you can save as JSON. Use it to correct a mistyped drag too. |

A call that's refused fails with a `Problem`, such as `:out_of_range(axis)` or `:missing_parent(setting)`.

## Planning a campaign
- **Where the points are.** Each axis starts at its center, then its ends, then its quarters, its eighths and so on. `min_step` stops the halving. If the rig only has fixed notches, choose a range that's 2, 4, 8, 16… notches wide, so that every point lands on one.
- **A batch can be short.** It only has settings that can be recorded now, in any order, so the first is just the center. The campaign is over when the batch and `pending()` are both empty.
- **Set `min_surprise` above the balance's noise, and `min_step` to what the rig can do.** Noise and jumps never get less surprising, so they would draw ever finer tests.
- **`min_surprise` isn't a bound on the error.** A feature can hide between points, or around one that happens to be predicted well. You can record any point whose parents are measured without its being suggested, and a surprise there is followed up like any other.

## How it works
A point's key has a 32-bit word for each axis, which holds its level and position. A flat, open-addressed table stores its surplus, and a prediction is the sum of the surpluses times piecewise-linear hat functions. Only one hat of each level covers a value, so evaluation probes one position for each combination of levels.

To save searching for those, the grid keeps an *atlas* of the table. It cuts the ranges into as many as 256 regions, and lists for each the combinations that have a point there, so a prediction is one short loop. A grid with more than 12 axes has no atlas, and nor does one that's too varied or too deep for it, as after a jump has been chased with no `min_step`. It walks the table, where each entry marks which of its children exist. That's several times slower, and gives the same answer to the last bit.

These times are from bench/main.stet, on one core of an AMD EPYC.

| Axes | Points | Suggest and record a point | Predict |
|-:|-:|-:|-:|
| 4 | 300 | 1.3 µs | 0.08 µs |
| 4 | 10,000 | 1.4 µs | 0.36 µs |
| 4 | 1,000,000 | 3 to 4 µs | 4 to 12 µs |
| 10 | 10,000 | 4 µs | 1.1 µs |
| 100 | 10,000 | 1.7 µs | 12 µs |

bench/load.stet times two campaigns and a lap simulator. There a prediction takes 80 ns from 500 measurements on four axes, and 250 ns from 5,000 on eight. bench/unusual.stet times the inputs that miss the fast paths.

## What's proved and what's tested
**Proved**
- Every setting that `suggest` returns is within the supplied ranges, and there are at most `count` of them.
- The planner never picks the same grid point twice, in one batch or in two. That different points have different settings, and that `resume` remembers the earlier suggestions, is only tested.
- A measurement that's refused leaves the grid as it was.
- Along an axis, every position but the center has a parent that's one level coarser, and is a child of that parent.

**Checked on every call**
- A point is added only if it's new and all its parents are in the table. The lookups that decide this are only tested.

**Only tested**
- Interpolation reproduces every accepted measurement, within the rounding of the surpluses that add up to it. The tests go up to 200,000 points, 100 axes and the deepest level.
- Evaluation gives the same answer as a sum over all the points, within rounding, and uses none that has no influence.
- The atlas gives the same answers as the table, and the vector code converts settings as the plain code does.
- Suggestions come in order of surprise, are never already measured, and can be recorded in any order.

tests/model.tests compares the package with a slow, plain sparse grid that shares no code with it. tests/unchanged.tests compares it with its own untuned version in tests/plain, to the last bit.
