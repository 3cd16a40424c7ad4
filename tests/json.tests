// Saving each of a campaign's lists as JSON, with no record around it.
import json
import random
import sparsegrid { Axis, Grid, Measurement }

test "each of the four lists is saved and read back by itself" {
  var grid = Grid.new([Axis { low: 0.0, high: 8.0, min_step: 1.0 }, Axis.notched([0.0, 2.0, 5.0])])
  grid.record([4.0, 2.0], 0.3)
  expect grid.suggest(2) == [[0.0, 2.0], [8.0, 2.0]]
  grid.drop([0.0, 2.0])

  axes = json.encode(grid.axes())
  measurements = json.encode(grid.measurements())
  pending = json.encode(grid.pending())
  dropped = json.encode(grid.dropped())
  expect axes
    == `[{"low":0,"high":8,"min_step":1},{"low":0,"high":5,"min_step":0,"notches":[0,2,5]}]`
  expect measurements == `[{"setting":[4,2],"drag":0.3}]`
  expect pending == "[[8,2]]" and dropped == "[[0,2]]"

  var resumed = Grid.resume(
    json.decode<List<Axis>>(axes),
    json.decode<List<Measurement>>(measurements),
    json.decode<List<List<F64>>>(pending),
    json.decode<List<List<F64>>>(dropped),
  )

  expect resumed.suggest(100) == [[4.0, 0.0], [4.0, 5.0]]
}

fn through_bare_lists(grid: Grid) -> Grid {
  Grid.resume(
    json.decode<List<Axis>>(json.encode(grid.axes())),
    json.decode<List<Measurement>>(json.encode(grid.measurements())),
    json.decode<List<List<F64>>>(json.encode(grid.pending())),
    json.decode<List<List<F64>>>(json.encode(grid.dropped())),
  )
}

// Its values have any magnitude, and few are short in decimal.
fn any_axis(edit rng: random.Rng) -> Axis {
  unit = (10.0).powi(rng.between(-290, 290))
  values = List.filled_by(rng.between(2, 9), i => (F64(i - 3) + 0.5 * rng.float()) * unit)
  if rng.chance(0.5) { return Axis.notched(values) }
  Axis {
    low: values[0],
    high: values[1],
    min_step: if rng.chance(0.5) { unit / 30.0 } else { 0.0 },
  }
}

test "any campaign's lists come back from JSON as they were" (seed: u16) {
  var rng = random.new(seed)
  var grid = Grid.new(List.filled_by(rng.between(1, 5), _ => any_axis(edit rng)))
  for _ in 0..rng.below(8) {
    for setting in grid.suggest(8) {
      match rng.below(8) {
        0 => grid.drop(setting)
        1 => {}
        else => {
          grid.record(setting, rng.float() * (10.0).powi(rng.between(-300, 300)))
        }
      }
    }
  }

  var resumed = through_bare_lists(grid)
  expect resumed.axes() == grid.axes() and resumed.measurements() == grid.measurements()
  expect resumed.pending() == grid.pending() and resumed.dropped() == grid.dropped()
  expect resumed.suggest(20) == grid.suggest(20)
}
