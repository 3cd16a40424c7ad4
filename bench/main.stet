// Times growing a grid and evaluating it, from a real campaign's size to far beyond one.
import random
import sparsegrid { Axis, Grid }

const queries = 20_000

// Each axis matters less than the one before it, and they all interact.
fn drag_at(setting: [F64]) -> F64 {
  var sum = 0.0
  for axis, value in setting { sum += (value - 0.3) * (value - 0.3) / F64(axis + 1) }
  (-3.0 * sum).exp()
}

fn nanoseconds_each(start: MonotonicTime, count: Int) -> Text {
  ((Clock.monotonic() - start).float_seconds() * 1e9 / F64(count)).to_fixed(0).pad_start(10)
}

fn time_grid(axis_count: Size, size: Size) {
  var grid = Grid.new(List.filled(axis_count, Axis { low: 0.0, high: 1.0 }))
  var start = Clock.monotonic()
  while grid.size() < size {
    for setting in grid.suggest(min(50, size - grid.size())) {
      grid.record(setting, drag_at(setting))
    }
  }

  growing = nanoseconds_each(start, size)

  var rng = random.new(1)
  settings = List.filled_by(queries, _ => List.filled_by(axis_count, _ => rng.float()))
  start = Clock.monotonic()
  drags = settings.map(setting => grid.predict(setting))
  predicting = nanoseconds_each(start, queries)

  var error = 0.0
  for i, setting in settings { error += (drags[i] - drag_at(setting)).abs() / F64(queries) }
  Console.print(
    "{"{axis_count}".pad_start(4)}{"{size}".pad_start(9)}{growing}{predicting}  {error.to_fixed(9)}"
  )
}

fn main() {
  Console.print("axes   points   ns/point ns/predict  mean error")
  for (axis_count, size) in [(4, 300), (4, 10_000), (4, 1_000_000), (10, 10_000), (100, 10_000)] {
    time_grid(axis_count, size)
  }
}
