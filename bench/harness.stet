// Grows grids and times calls, for all the benchmarks.
import sparsegrid { Axis, Grid }

// Measures one batch, which stops short of taking the grid past `size`.
pub fn run_batch(edit grid: Grid, size: Size, batch_size: Size, drag_at: fn([F64]) -> F64) {
  for setting in grid.suggest(min(batch_size, size - grid.size())) {
    grid.record(setting, drag_at(setting))
  }
}

pub fn grow(axes: [Axis], size: Size, batch_size: Size, drag_at: fn([F64]) -> F64) -> Grid {
  var grid = Grid.new(axes)
  while grid.size() < size { run_batch(edit grid, size, batch_size, drag_at) }
  grid
}

// Returns the time since `start`, shared among `count` calls.
pub fn nanoseconds_each(start: MonotonicTime, count: Int) -> F64 {
  (Clock.monotonic() - start).float_seconds() * 1e9 / F64(count)
}
