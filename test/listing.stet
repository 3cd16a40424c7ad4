// Lists the pending tests all through a long campaign, and checks that it doesn't slow to a crawl.
import random
import sparsegrid { Axis, Grid }
import tasks

const size = 100_000

// The campaign takes under a tenth of this.
const cpu_limit = 5s

fn run_campaign() {
  var grid = Grid.new(List.filled(4, Axis { low: 0.0, high: 1.0 })), rng = random.new(1)
  for _ in 0..size {
    grid.record(grid.suggest(1)[0], 0.3 + 0.001 * rng.float())
    if not grid.pending().is_empty() { panic("a test is still pending") }
  }
}

fn main() -> u8 {
  limits = tasks.Limits { cpu: :total(cpu_limit) }
  tasks.isolated(limits: limits, () => run_campaign()) catch tasks.StopReport(report) {
    Log.line("{report}")
    return 1
  }

  0
}
