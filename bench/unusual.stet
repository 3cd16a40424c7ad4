// Times the inputs that the fast paths miss or could slow down: tiny grids, a jump, many axes, and
// settings that are on a node.
import random
import sparsegrid { Axis, Grid }
import ./bowl
import ./harness { grow, nanoseconds_each }

// Which settings are predicted.
type Queries = scattered | one_on_node | all_on_nodes | measured

type Case { name: Str, axis_count: Size, size: Size, jump: F64 = 0.0, asks: Queries = :scattered }

const cases = [
  Case { name: "3 points on 1 axis", axis_count: 1, size: 3 },
  Case { name: "20 points on 2 axes", axis_count: 2, size: 20 },
  Case { name: "a jump, on 4 axes", axis_count: 4, size: 500, jump: 1.0 },
  Case { name: "2,000 points on 12 axes", axis_count: 12, size: 2000 },
  Case { name: "2,000 points on 20 axes", axis_count: 20, size: 2000 },
  Case { name: "one of 4 values on a node", axis_count: 4, size: 500, asks: :one_on_node },
  Case { name: "one of 8 values on a node", axis_count: 8, size: 5000, asks: :one_on_node },
  Case { name: "all 4 values on nodes", axis_count: 4, size: 500, asks: :all_on_nodes },
  Case { name: "all 8 values on nodes", axis_count: 8, size: 5000, asks: :all_on_nodes },
  Case { name: "measured, on 4 axes", axis_count: 4, size: 500, asks: :measured },
  Case { name: "measured, on 8 axes", axis_count: 8, size: 5000, asks: :measured },
]

const points = 200_000
const queries = 200_000

fn Case.grid(self) -> Grid {
  axes = List.filled(@axis_count, Axis { low: 0.0, high: 1.0 })
  grow(axes, @size, 20, setting => bowl.drag_at(setting, @jump))
}

fn main() {
  Console.print("{"".pad_end(26)}   ns/point ns/predict  checksum")
  for case in cases {
    var start = Clock.monotonic(), grown = 0
    while grown < points { grown += case.grid().size() }
    growing = nanoseconds_each(start, grown).to_fixed(0).pad_start(11)

    grid = case.grid()
    var rng = random.new(1), setting = List.filled(case.axis_count, 0.0), total = 0.0
    measurements = grid.measurements()
    start = Clock.monotonic()
    for _ in 0..queries {
      for edit value in setting { value = rng.float() }
      match case.asks {
        :scattered => {}
        :one_on_node => setting[1] = 0.5
        :all_on_nodes => for edit value in setting { value = (value * 64.0).round() / 64.0 }
        :measured => setting.copy_from(measurements[rng.below(case.size)].setting)
      }

      total += grid.predict(setting)
    }

    predicting = nanoseconds_each(start, queries).to_fixed(0).pad_start(11)
    Console.print("{case.name.pad_end(26)}{growing}{predicting}  {total}")
  }
}
