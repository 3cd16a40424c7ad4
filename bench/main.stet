// Times growing a grid and evaluating it, from a real campaign's size to far beyond one.
import random
import sparsegrid { Axis }
import ./bowl
import ./harness { grow, nanoseconds_each }

const queries = 20_000

fn time_grid(axis_count: Size, size: Size) {
  axes = List.filled(axis_count, Axis { low: 0.0, high: 1.0 })
  var start = Clock.monotonic()
  grid = grow(axes, size, 50, setting => bowl.drag_at(setting))
  growing = nanoseconds_each(start, size).to_fixed(0).pad_start(10)

  var rng = random.new(1)
  settings = List.filled_by(queries, _ => List.filled_by(axis_count, _ => rng.float()))
  start = Clock.monotonic()
  drags = settings.map(setting => grid.predict(setting))
  predicting = nanoseconds_each(start, queries).to_fixed(0).pad_start(10)

  var error = 0.0
  for i, setting in settings {
    error += (drags[i] - bowl.drag_at(setting)).abs() / F64(queries)
  }

  Console.print(
    "{"{axis_count}".pad_start(4)}{"{size}".pad_start(9)}{growing}{predicting}  {error.to_fixed(9)}"
  )
}

fn main() {
  Console.print("axes   points   ns/point ns/predict  mean error")
  for (axis_count, size) in [(4, 300), (4, 10_000), (4, 1_000_000), (10, 10_000), (100, 10_000)] {
    time_grid(axis_count, size)
  }
}
