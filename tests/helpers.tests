// What several of these tests have in common.
import json { Json }
import sparsegrid { Axis, Grid, Measurement, Problem }

pub const wing = Axis.notched([0.0, 2.0, 5.0, 9.0, 14.0, 20.0])

pub fn expect_near(value: F64, expected: F64) { expect value.is_near(expected, 1e-12) }

// Checks a batch on one axis, records each value's square, and checks the surpluses.
pub fn expect_squares(edit grid: Grid, values: [F64], surpluses: [F64]) {
  expect grid.suggest(100).map(setting => setting[0]) == values
  for i, value in values {
    expect_near(grid.record([value], value * value), surpluses[i])
  }
}

// Returns none if the call isn't refused.
pub fn parent_asked_for<T>(call: fn() -> T fails Problem) -> List<F64>? {
  _ = call() catch :missing_parent(parent) { return parent }
  none
}

// How a campaign's tests are asked for and run.
pub data Crew { batch_size: Size, works_backward: Bool = false }

// Measures what's suggested until there's nothing left, and returns the batches.
pub fn Crew.run_to_end(
  self,
  edit grid: Grid,
  min_surprise: F64,
  drag_at: fn([F64]) -> F64,
) -> ignorable List<List<List<F64>>> {
  var batches = List<List<List<F64>>>()
  loop {
    batch = grid.suggest(@batch_size, min_surprise)
    if batch.is_empty() { return batches }
    batches.push(batch)
    for setting in if @works_backward { batch.reversed() } else { batch } {
      grid.record(setting, drag_at(setting))
    }
  }
}

// This is how a user might keep a campaign between runs.
data Campaign is Json {
  axes: List<Axis>,
  measurements: List<Measurement>,
  pending: List<List<F64>>,
  // A campaign that was saved before tests could be dropped has no such list.
  dropped: List<List<F64>> = [],
}

pub fn save(grid: Grid) -> Text {
  json.encode(Campaign {
    axes: grid.axes(),
    measurements: grid.measurements(),
    pending: grid.pending(),
    dropped: grid.dropped(),
  })
}

pub fn load(text: Str) -> Grid {
  saved = json.decode<Campaign>(text)
  Grid.resume(saved.axes, saved.measurements, saved.pending, saved.dropped)
}
