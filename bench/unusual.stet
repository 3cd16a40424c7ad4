// Times the inputs that the fast paths miss or could slow down: tiny grids, a jump, many axes, and
// settings that are on a node.
import random
import sparsegrid { Axis, Grid }

type Case { name: Str, axis_count: Size, size: Size, jump: F64 = 0.0, is_on_node: Bool = false }

const cases = [
  Case { name: "3 points on 1 axis", axis_count: 1, size: 3 },
  Case { name: "20 points on 2 axes", axis_count: 2, size: 20 },
  Case { name: "a jump, on 4 axes", axis_count: 4, size: 500, jump: 1.0 },
  Case { name: "2,000 points on 12 axes", axis_count: 12, size: 2000 },
  Case { name: "2,000 points on 20 axes", axis_count: 20, size: 2000 },
  Case { name: "one of 4 values on a node", axis_count: 4, size: 500, is_on_node: true },
  Case { name: "one of 8 values on a node", axis_count: 8, size: 5000, is_on_node: true },
]

const points = 200_000
const queries = 200_000

fn drag_at(setting: [F64], jump: F64) -> F64 {
  var sum = 0.0
  for axis, value in setting { sum += (value - 0.3) * (value - 0.3) / F64(axis + 1) }
  (-3.0 * sum).exp() + if setting[0] > 0.61 { jump } else { 0.0 }
}

fn grow(case: Case) -> Grid {
  var grid = Grid.new(List.filled(case.axis_count, Axis { low: 0.0, high: 1.0 }))
  while grid.size() < case.size {
    for setting in grid.suggest(min(20, case.size - grid.size())) {
      grid.record(setting, drag_at(setting, case.jump))
    }
  }

  grid
}

fn nanoseconds_each(start: MonotonicTime, count: Int) -> Text {
  ((Clock.monotonic() - start).float_seconds() * 1e9 / F64(count)).to_fixed(0).pad_start(11)
}

fn main() {
  Console.print("{"".pad_end(26)}   ns/point ns/predict  checksum")
  for case in cases {
    var start = Clock.monotonic(), grown = 0
    while grown < points { grown += grow(case).size() }
    growing = nanoseconds_each(start, grown)

    grid = grow(case)
    var rng = random.new(1), setting = List.filled(case.axis_count, 0.0), total = 0.0
    start = Clock.monotonic()
    for _ in 0..queries {
      for edit value in setting { value = rng.float() }
      if case.is_on_node { setting[1] = 0.5 }
      total += grid.predict(setting)
    }

    Console.print("{case.name.pad_end(26)}{growing}{nanoseconds_each(start, queries)}  {total}")
  }
}
