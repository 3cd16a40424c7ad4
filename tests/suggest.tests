import random
import sim
import sparsegrid { Axis, Grid }
import tasks
import ./helpers { Crew }

const crew = Crew { batch_size: 7, works_backward: true }

fn unit_square(min_step: F64 = 0.0) -> Grid {
  Grid.new(List.filled(2, Axis { low: 0.0, high: 1.0, min_step }))
}

test "the center comes first, and then the ends, whatever the center's drag" {
  var grid = unit_square()
  expect grid.suggest(0).is_empty()
  expect grid.suggest(9) == [[0.5, 0.5]]
  expect grid.suggest(9).is_empty() and grid.pending() == [[0.5, 0.5]]
  grid.record([0.5, 0.5], each(0.0, -3.0))
  expect grid.suggest(3, min_surprise: 100.0) == [[0.0, 0.5], [1.0, 0.5], [0.5, 0.0]]
  expect grid.suggest(3, min_surprise: 100.0) == [[0.5, 1.0]]
  grid.record([1.0, 0.5], 1.0)
  expect grid.pending() == [[0.0, 0.5], [0.5, 0.0], [0.5, 1.0]]
}

test "the largest surprise is followed up first, whichever its sign" {
  var grid = unit_square()
  grid.record([0.5, 0.5], 10.0)
  grid.record([0.0, 0.5], 11.0)
  grid.record([1.0, 0.5], 10.0)
  grid.record([0.5, 0.0], 12.0)
  grid.record([0.5, 1.0], each(7.0, 13.0))
  expect grid.suggest(4) == [[0.0, 1.0], [1.0, 1.0], [0.5, 0.75], [0.0, 0.0]]
  expect grid.suggest(9, min_surprise: 2.0) == [[1.0, 0.0], [0.5, 0.25]]
  expect grid.suggest(9) == [[0.25, 0.5], [0.75, 0.5]]
}

test "a surprise is followed up even if its neighbors held none" {
  // This is 0 along both lines through the center, apart from at one end.
  var grid = unit_square(min_step: 0.25)
  crew.run_to_end(edit grid, 0.01, at => max(0.0, 2.0 * at[0] - 1.0) * 4.0 * at[1] * at[1])
  expect grid.predict([1.0, 0.25]) == 0.25 and grid.predict([1.0, 0.75]) == 2.25
}

test "a rig with coarse steps runs out of settings after trying each once" {
  var grid = unit_square(min_step: 0.1)
  crew.run_to_end(edit grid, 0.0, _ => 1.0)
  expect grid.size() == 9 * 9 and grid.pending().is_empty()
}

fn positions_of(axis: Axis) -> List<F64> {
  var grid = Grid.new([axis])
  crew.run_to_end(edit grid, 0.0, _ => 1.0)
  grid.measurements().map(it => it.setting[0]).sorted_by(value => value)
}

test "a min_step only stops the halving, so a rig with whole steps needs notches" {
  plain = Axis { low: 0.0, high: 10.0, min_step: 1.0 }
  expect positions_of(plain) == [0.0, 1.25, 2.5, 3.75, 5.0, 6.25, 7.5, 8.75, 10.0]
  steps = List.filled_by(11, i => F64(i))
  expect positions_of(Axis.notched(steps)) == steps
}

test "a jump is chased to the deepest level, and no further" {
  (low, high) =
    each((0.0, 1.0), (-0.3, 0.1), (1e12, 1e12 + 1.0), (-1e-300, 1e-300), (1e307, 1.7e308))
  jump = low + (high - low) / 3.0
  var grid = Grid.new([Axis { low, high }])
  crew.run_to_end(edit grid, 0.1, at => if at[0] > jump { 1.0 } else { 0.0 })
  expect 10 <= grid.size() <= 61
  for measurement in grid.measurements() {
    expect low <= measurement.setting[0] <= high
    expect grid.predict(measurement.setting) == measurement.drag
  }
}

test "a test that's never run holds up only the points that depend on it" {
  var grid = unit_square(min_step: 0.25)
  grid.record([0.5, 0.5], 1.0)
  expect grid.suggest(1) == [[0.0, 0.5]]
  crew.run_to_end(edit grid, 0.0, _ => 1.0)
  expect grid.size() == 3 * 5 and grid.pending() == [[0.0, 0.5]]
  grid.record([0.0, 0.5], 1.0)
  crew.run_to_end(edit grid, 0.0, _ => 1.0)
  expect grid.size() == 5 * 5
}

// This is symmetric about 22 degrees, so the points at 20 and 24 predict that one exactly.
fn symmetric_stall(setting: [F64]) -> F64 { ((setting[0] - 22.0) / 1.5).tanh() }

test "a feature that surprises no measured point is missed until a point in it is recorded" {
  var grid = Grid.new([Axis { low: 0.0, high: 32.0 }])
  crew.run_to_end(edit grid, 0.01, symmetric_stall)
  expect grid.record([21.0], symmetric_stall([21.0])).is_near(-0.148, 0.001)
  expect grid.suggest(9, min_surprise: 0.01) == [[20.5], [21.5]]
}

test "a negative or NaN min_surprise is the caller's bug" {
  min_surprise = each(-1.0, F64.nan())
  sim.allow_panics(1)
  expect tasks.isolated(() => {
    var grid = unit_square()
    grid.suggest(1, min_surprise)
  }) fails tasks.StopReport { .. }
}

// Noise surprises the most in the corners, whose children have thousands of missing ancestors.
test "a noisy campaign on many axes stays quick, one test at a time" {
  set_time_limit(30s)
  var grid = Grid.new(List.filled(30, Axis { low: 0.0, high: 1.0 })), rng = random.new(1)
  for _ in 0..10_000 {
    for setting in grid.suggest(1) { grid.record(setting, 0.3 + 0.001 * rng.float()) }
  }

  expect grid.size() == 10_000
}
