// Drops tests from a campaign far larger than a real one, and resumes it now and then.
import random
import sparsegrid { Axis, Grid }

fn resumed(grid: Grid) -> Grid {
  Grid.resume(grid.axes(), grid.measurements(), grid.pending(), grid.dropped())
}

// Returns the number of tests that were dropped. Each is on the finest level of two axes, since
// coarser ones would hold up most of the grid.
fn run_to_end(edit grid: Grid, edit seen: Set<List<u64>>, dropped_share: F64) -> Size {
  var rng = random.new(1), resume_at = 100, dropped = 0
  loop {
    batch = grid.suggest(100_000)
    if batch.is_empty() { return dropped }
    for setting in batch {
      if not seen.add(setting.map(value => value.bits())) { panic("a setting was suggested twice") }
      is_finest = setting.count(value => value / 2.0 != (value / 2.0).floor()) >= 2
      if is_finest and rng.chance(dropped_share) {
        grid.drop(setting)
        dropped += 1
      } else {
        grid.record(setting, rng.float())
      }
    }

    if seen.size > resume_at {
      grid = resumed(grid)
      resume_at = 2 * seen.size
    }
  }
}

fn main() {
  var grid = Grid.new(List.filled(3, Axis { low: 0.0, high: 64.0, min_step: 1.0 }))
  var seen = Set<List<u64>>()
  dropped = run_to_end(edit grid, edit seen, 0.5)
  grid = resumed(grid)
  if grid.dropped().size != dropped { panic("a drop was lost") }
  if dropped < 5000 { panic("too few tests were dropped") }
  if not (grid.suggest(1).is_empty() and grid.pending().is_empty()) { panic("it isn't over") }

  // Once they've been run after all, nothing is out of reach.
  for setting in grid.dropped() { grid.record(setting, 0.5) }
  _ = run_to_end(edit grid, edit seen, 0.0)
  if grid.size() != 65 * 65 * 65 or seen.size != grid.size() { panic("a setting was missed") }
}
