// Checks that listing a few pending or dropped tests is quick, whatever a campaign has been
// through.
import random
import sparsegrid { Axis, Grid }
import tasks

const size = 100_000

// The slowest campaign takes about a tenth of this.
const cpu_limit = 5s

// What the team does with its tests.
type Habit = runs | drops_many | drops_then_runs

type Campaign {
  habit: Habit,
  batch_size: Size,
  // This many early tests stay pending to the end.
  stragglers: Size,
  is_resumed: Bool,
}

fn Campaign.run(self) {
  var grid = Grid.new(List.filled(4, Axis { low: 0.0, high: 1.0 })), rng = random.new(1)
  var left = List<List<F64>>(), suggested = 0
  while suggested < size {
    batch = grid.suggest(@batch_size)
    if batch.is_empty() { panic("the suggestions ran out") }
    suggested += batch.size
    for setting in batch {
      if grid.size() > 1000 and left.size < @stragglers {
        left.push(setting)
      } else if @habit == :drops_many and grid.size() > 1000 and rng.chance(0.3) {
        grid.drop(setting)
      } else {
        if @habit == :drops_then_runs { grid.drop(setting) }
        grid.record(setting, 0.3 + 0.001 * rng.float())
      }
    }

    @check_lists(grid, left)
  }

  if @is_resumed {
    grid = Grid.resume(grid.axes(), grid.measurements(), grid.pending(), grid.dropped())
  }

  for _ in 0..size { @check_lists(grid, left) }
}

fn Campaign.check_lists(self, grid: Grid, left: [List<F64>]) {
  if grid.pending() != left { panic("the pending list is wrong") }
  if @habit != :drops_many and not grid.dropped().is_empty() { panic("a test is still dropped") }
}

fn main() -> u8 {
  for habit in Habit.all {
    for batch_size in [1, size] {
      for (stragglers, is_resumed) in [(0, false), (3, false), (3, true)] {
        campaign = Campaign { habit, batch_size, stragglers, is_resumed }
        limits = tasks.Limits { cpu: :total(cpu_limit) }
        tasks.isolated(limits: limits, () => campaign.run()) catch tasks.StopReport(report) {
          Log.line("{habit}, batches of {batch_size}, {stragglers} left, {is_resumed}: {report}")
          return 1
        }
      }
    }
  }

  0
}
