// Saving each of a campaign's lists as JSON, with no record around it.
import json
import sparsegrid { Axis, Grid, Measurement }

test "each of the four lists is saved and read back by itself" {
  var grid = Grid.new([Axis { low: 0.0, high: 8.0, min_step: 1.0 }, Axis.notched([0.0, 2.0, 5.0])])
  grid.record([4.0, 2.0], 0.3)
  expect grid.suggest(2) == [[0.0, 2.0], [8.0, 2.0]]
  grid.drop([0.0, 2.0])

  axes = json.encode(grid.axes())
  measurements = json.encode(grid.measurements())
  pending = json.encode(grid.pending())
  dropped = json.encode(grid.dropped())
  expect axes
    == `[{"low":0,"high":8,"min_step":1},{"low":0,"high":5,"min_step":0,"notches":[0,2,5]}]`
  expect measurements == `[{"setting":[4,2],"drag":0.3}]`
  expect pending == "[[8,2]]" and dropped == "[[0,2]]"

  var resumed = Grid.resume(
    json.decode<List<Axis>>(axes),
    json.decode<List<Measurement>>(measurements),
    json.decode<List<List<F64>>>(pending),
    json.decode<List<List<F64>>>(dropped),
  )

  expect resumed.suggest(100) == [[4.0, 0.0], [4.0, 5.0]]
}
