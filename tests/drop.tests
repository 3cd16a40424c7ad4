// Dropping a test that can't be run.
import sparsegrid { Axis, Grid, Measurement, Problem }
import ./helpers { expect_squares, load, parent_asked_for, save, wing }

fn wing_without_20() -> Grid {
  var grid = Grid.new([wing])
  expect_squares(edit grid, [5.0], [25.0])
  expect grid.suggest(100) == [[0.0], [20.0]]
  grid.drop([20.0])
  grid
}

fn finished_wing() -> Grid {
  var grid = wing_without_20()
  grid.record([0.0], 0.0)
  expect_squares(edit grid, [2.0], [-6.0])
  grid
}

test "a dropped test leaves the pending list, and isn't a measurement" {
  grid = wing_without_20()
  expect grid.pending() == [[0.0]]
  expect grid.size() == 1 and grid.measurements() == [Measurement { setting: [5.0], drag: 25.0 }]
  expect grid.predict([20.0]) == 25.0
}

test "only a pending test can be dropped" {
  var grid = wing_without_20()
  expect grid.drop([each(20.0, 5.0, 9.0)]) fails :not_pending
  expect grid.drop([3.0]) fails :off_grid(0)
  expect grid.drop([each(21.0, F64.nan())]) fails :out_of_range(0)
  expect grid.drop([0.0, 0.0]) fails :wrong_size
  expect grid.pending() == [[0.0]]
}

expect "{Problem.not_pending}" == "that setting isn't pending"

test "a test that's refused for not having been suggested yet is still suggested" {
  var grid = Grid.new([wing])
  expect grid.drop([5.0]) fails :not_pending
  expect_squares(edit grid, [5.0], [25.0])
  expect grid.drop([20.0]) fails :not_pending
  expect grid.suggest(100) == [[0.0], [20.0]] and grid.pending() == [[0.0], [20.0]]
}

test "a campaign ends without a dropped test, or the finer ones that depend on it" {
  var grid = finished_wing()
  expect grid.suggest(100).is_empty() and grid.pending().is_empty() and grid.size() == 3
  expect grid.predict([3.5]).is_near(14.5, 1e-12)
  expect grid.predict([12.5]).is_near(25.0, 1e-12)
}

test "a dropped test can be recorded after all, and its surprise is followed up" {
  var grid = finished_wing()
  expect grid.suggest(100).is_empty()
  expect parent_asked_for(() => grid.record([9.0], 1.0)) == [20.0]
  expect grid.record([20.0], 400.0).is_near(375.0, 1e-12)
  expect grid.suggest(100) == [[9.0]]
  expect grid.predict([12.5]).is_near(212.5, 1e-12)
}

test "the other pending tests keep their order" {
  var grid = Grid.new([Axis { low: 0.0, high: 8.0, min_step: 1.0 }])
  expect_squares(edit grid, [4.0], [16.0])
  expect_squares(edit grid, [0.0, 8.0], [-16.0, 48.0])
  expect_squares(edit grid, [6.0, 2.0], [-4.0, -4.0])
  expect grid.suggest(100) == [[5.0], [7.0], [1.0], [3.0]] and grid.predict([7.0]) == 50.0
  grid.drop([7.0])
  expect grid.pending() == [[5.0], [1.0], [3.0]] and grid.predict([7.0]) == 50.0
  grid.drop([5.0])
  expect grid.pending() == [[1.0], [3.0]] and grid.predict([7.0]) == 50.0
}

test "even the center can be dropped, by a value within a few roundings of it" {
  var grid = Grid.new([Axis.notched([0.1, 0.2, 0.3, 0.4, 0.5])])
  expect grid.suggest(100) == [[0.3]]
  grid.drop([0.30000000000000004])
  expect grid.pending().is_empty() and grid.suggest(100).is_empty()
  expect grid.predict([0.3]) fails :nothing_measured
  grid.record([0.3], 0.31)
  expect grid.suggest(100) == [[0.1], [0.5]]
}

test "a test is dropped by its values on every axis" {
  var grid = Grid.new([Axis.notched([0.0, 100.0]), Axis { low: -8.0, high: 8.0, min_step: 8.0 }])
  expect grid.suggest(100) == [[0.0, 0.0]]
  grid.record([0.0, 0.0], 0.30)
  expect grid.suggest(100) == [[100.0, 0.0], [0.0, -8.0], [0.0, 8.0]]
  grid.drop([0.0, -8.0])
  expect grid.pending() == [[100.0, 0.0], [0.0, 8.0]]
  expect grid.drop([0.0, 4.0]) fails :off_grid(1)
  expect grid.drop([100.0, 8.0]) fails :not_pending
}

test "dropped tests are listed at their own notches, until they're recorded" {
  var grid = wing_without_20()
  grid.drop([1e-16])
  expect grid.dropped() == [[20.0], [0.0]]
  grid.record([20.0], 400.0)
  expect grid.dropped() == [[0.0]] and grid.pending().is_empty()
  expect grid.drop([20.0]) fails :not_pending
}

test "a dropped test stays dropped across resumes, and can still be recorded" {
  var grid = load(save(load(save(wing_without_20()))))
  expect grid.pending() == [[0.0]] and grid.dropped() == [[20.0]] and grid.suggest(100).is_empty()
  expect grid.drop([20.0]) fails :not_pending
  grid.record([20.0], 400.0)
  expect grid.suggest(100) == [[9.0]]
}

test "so does a dropped center" {
  var grid = Grid.new([wing])
  grid.drop(grid.suggest(100)[0])
  grid = load(save(grid))
  expect grid.suggest(100).is_empty() and grid.pending().is_empty() and grid.dropped() == [[5.0]]
}

test "a test can be dropped from a campaign that was saved before there were drops" {
  var grid = load(
    `{"axes":[{"low":0,"high":4,"min_step":1}],"measurements":[{"setting":[2],"drag":0.3}],"pending":[[0]]}`
  )

  grid.drop([0.0])
  expect grid.suggest(100) == [[4.0]] and grid.pending() == [[4.0]]
}

test "the dropped tests that are resumed are checked like the pending ones" {
  center = Measurement { setting: [5.0], drag: 25.0 }
  expect Grid.resume([wing], [center], [], [[9.0]]) fails :missing_parent(_)
  expect Grid.resume([wing], [center], [], [[3.0]]) fails :off_grid(0)
  expect Grid.resume([wing], [center], [], [[21.0]]) fails :out_of_range(0)
  expect Grid.resume([wing], [center], [], [[0.0, 0.0]]) fails :wrong_size
  grid = Grid.resume([wing], [center], [[0.0], [20.0]], [[5.0], [20.0], [20.0]])
  expect grid.pending() == [[0.0]] and grid.dropped() == [[20.0]] and grid.size() == 1
}
