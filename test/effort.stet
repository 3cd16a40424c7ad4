// Runs long campaigns of every kind, and checks that none of them slows to a crawl.
import random
import sparsegrid { Axis, Grid }
import tasks

const size = 20_000

// The slowest campaign takes under a tenth of this.
const cpu_limit = 10s

// The first three surprise the most where a point is off center on many axes at once.
type Surface = noise | slanted_jump | drift | flat

// When the team runs the tests that it's given.
type Habit = at_once | some_late | some_never

type Campaign { axis_count: Size, batch_size: Size, surface: Surface, habit: Habit }

fn drag_at(surface: Surface, setting: [F64], runs: Size, edit rng: random.Rng) -> F64 {
  match surface {
    :noise => 0.3 + 0.001 * rng.float()
    :slanted_jump => if setting.sum() > 0.47 * F64(setting.size) + 0.0123 { 0.4 } else { 0.3 }
    :drift => 0.3 + 1e-9 * F64(runs) * F64(runs)
    :flat => 0.3
  }
}

fn Campaign.run(self) {
  var grid = Grid.new(List.filled(@axis_count, Axis { low: 0.0, high: 1.0 }))
  var rng = random.new(1), late = List<List<F64>>()
  while grid.size() < size {
    var due = List<List<F64>>()
    batch = grid.suggest(@batch_size)
    if batch.is_empty() and late.is_empty() { panic("the suggestions ran out") }
    if batch.is_empty() or late.size > 50 { swap(edit due, edit late) }
    for setting in batch {
      match if grid.size() > 100 and rng.chance(0.02) { @habit } else { :at_once } {
        :at_once => due.push(setting)
        :some_late => late.push(setting)
        :some_never => {}
      }
    }

    for setting in due {
      grid.record(setting, drag_at(@surface, setting, grid.size(), edit rng))
    }
  }
}

// Every other batch states so much noise that it passes over all the surprises that there are.
fn run_with_changing_noise() {
  var grid = Grid.new(List.filled(4, Axis { low: 0.0, high: 1.0 })), rng = random.new(1)
  while grid.size() < 5 * size {
    for noise in [0.001, 0.0001 * rng.float()] {
      for setting in grid.suggest(1, noise: noise) {
        grid.record(setting, drag_at(:noise, setting, grid.size(), edit rng))
      }
    }
  }
}

fn main() -> u8 {
  limits = tasks.Limits { cpu: :total(cpu_limit) }
  tasks.isolated(limits: limits, () => run_with_changing_noise()) catch tasks.StopReport(report) {
    Log.line("changing noise: {report}")
    return 1
  }

  for axis_count in [3, 12, 40] {
    for batch_size in [1, 30] {
      for surface in Surface.all {
        for habit in Habit.all {
          campaign = Campaign { axis_count, batch_size, surface, habit }
          tasks.isolated(limits: limits, () => campaign.run()) catch tasks.StopReport(report) {
            Log.line("{axis_count} axes, batches of {batch_size}, {surface}, {habit}: {report}")
            return 1
          }
        }
      }
    }
  }

  0
}
