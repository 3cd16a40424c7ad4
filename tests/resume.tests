import sparsegrid { Axis, Grid, Measurement }
import ./helpers { load, parent_asked_for, save }

const axes = [
  Axis { low: 0.1, high: 0.7 },
  Axis { low: -3.3, high: 9.1 },
  Axis { low: 1.0, high: 2.0 },
]

test "a grid that's resumed before every batch behaves like one that never stopped" {
  var steady = Grid.new(axes), resumed = Grid.new(axes)
  for _ in 0..40 {
    resumed = load(save(resumed))
    expect resumed.suggest(5) == steady.suggest(5)
    expect resumed.pending() == steady.pending()

    // Some tests are left over for a later day.
    for at in steady.pending().first_items(4) {
      drag = (at[0] * at[1]).sin() / at[2]
      expect resumed.record(at, drag) == steady.record(at, drag)
    }
  }

  expect steady.size() > 100 and not steady.pending().is_empty()
  expect resumed.predict([0.33, 1.0, 1.9]) == steady.predict([0.33, 1.0, 1.9])
}

test "a mistyped drag can be corrected without disturbing the others" {
  var grid = Grid.new([Axis { low: 0.0, high: 4.0 }])
  for (value, drag) in [(2.0, 50.0), (4.0, 6.0), (3.0, 7.0)] { grid.record([value], drag) }
  var measurements = grid.measurements()
  measurements[0].drag = 5.0
  corrected = Grid.resume(grid.axes(), measurements, grid.pending())
  expect [2.0, 3.0, 4.0].map(value => corrected.predict([value])) == [5.0, 7.0, 6.0]
}

test "what's resumed is checked like anything that's recorded" {
  line = [Axis { low: 0.0, high: 4.0 }]
  middle = Measurement { setting: [2.0], drag: 1.0 }
  expect Grid.resume(line, [middle, middle], []) fails :already_measured
  expect Grid.resume(
    line,
    [Measurement { setting: [3.0], drag: 1.0 }, middle],
    [],
  ) fails :missing_parent(_)
  expect Grid.resume(line, [middle], [[3.0]]) fails :missing_parent(_)
  expect Grid.resume(line, [middle], [[5.0]]) fails :out_of_range(0)
  expect Grid.resume(line, [middle], [[2.0], [4.0], [4.0]]).pending() == [[4.0]]
}

const zero_to_8 = [Axis { low: 0.0, high: 8.0, min_step: 1.0 }]

fn resume_squares(values: [F64]) -> Grid {
  Grid.resume(
    zero_to_8,
    values.map(value => Measurement { setting: [value], drag: value * value }),
    [],
  )
}

test "sorted measurements count as recorded by taking the earliest whose parents are in" {
  var grid = resume_squares([0.0, 2.0, 4.0, 6.0, 8.0])
  expect grid.measurements().map(it => it.setting[0]) == [4.0, 0.0, 2.0, 8.0, 6.0]
  expect grid.predict([3.0]) == 10.0
  expect grid.suggest(100) == [[1.0], [3.0], [5.0], [7.0]]
}

test "a list that lacks a parent is refused for one that isn't in it" {
  expect parent_asked_for(() => resume_squares([0.0, 2.0, 4.0, 6.0])) == [8.0]
  expect parent_asked_for(() => resume_squares([2.0, 0.0])) == [4.0]
}

test "a list that's out of order is still checked" {
  expect resume_squares([2.0, 0.0, 4.0, 2.0]) fails :already_measured
  expect resume_squares([2.0, 2.0, 0.0, 4.0]) fails :already_measured
  expect resume_squares([2.0, 0.0, 2.5, 4.0]) fails :off_grid(0)
  expect resume_squares([2.0, 0.0, 9.0, 4.0]) fails :out_of_range(0)
  center = Measurement { setting: [4.0], drag: 1.0 }
  expect Grid.resume(
    zero_to_8,
    [Measurement { setting: [0.0], drag: F64.nan() }, center],
    [],
  ) fails :bad_drag
}

test "a test that a mistyped drag drew stays pending once that's corrected" {
  var grid = Grid.new(zero_to_8)
  for (value, drag) in [(4.0, 10.0), (0.0, 10.0), (8.0, 100.0)] { grid.record([value], drag) }
  expect grid.suggest(100, min_surprise: 1.0) == [[6.0]]
  var measurements = grid.measurements()
  measurements[2].drag = 10.0
  grid = Grid.resume(grid.axes(), measurements, grid.pending(), grid.dropped())
  expect grid.pending() == [[6.0]] and grid.suggest(100, min_surprise: 1.0).is_empty()
  expect grid.predict([7.0]).is_near(10.0, 1e-12)
}

test "a campaign can be resumed with another min_step, if its measurements are still on the grid" {
  axis = Axis { low: 0.0, high: 8.0, min_step: 2.0 }
  var grid = Grid.new([axis])
  for value in [4.0, 0.0, 8.0, 6.0, 2.0] { grid.record([value], value * value) }
  expect grid.suggest(100).is_empty()
  var finer = Grid.resume([Axis { ..axis, min_step: 1.0 }], grid.measurements(), [])
  expect finer.suggest(100) == [[5.0], [7.0], [1.0], [3.0]]
  expect Grid.resume([Axis { ..axis, min_step: 4.0 }], grid.measurements(), []) fails :off_grid(0)
}
