import random
import system { FakeLog, FakeStdout }

test "the demo finishes its campaign" {
  var stdout = FakeStdout.new()
  code = with Console = edit stdout, Log = FakeLog.new() { main() }
  expect code == 0
  expect stdout.out.utf8_lossy().contains(" of the rig's 1,254,825 settings.")
}

// Gives up at a thousand runs, which is far too many.
fn run_campaign(noise: F64 = 0.0, seed: Int = 1) -> Grid {
  var grid = Grid.new(axes), rng = random.new(seed)
  while grid.size() < 1000 {
    batch = grid.suggest(24, min_surprise: 0.001, noise: noise)
    if batch.is_empty() { break }
    for setting in batch {
      grid.record(setting, run_tunnel(setting) + noise * (2.0 * rng.float() - 1.0))
    }
  }

  grid
}

test "a few hundred runs predict the whole range to about the smallest surprise followed" {
  grid = run_campaign()
  var rng = random.new(1)
  expect grid.size() < 400
  for _ in 0..2000 {
    setting = axes.map(axis => axis.low + rng.float() * (axis.high - axis.low))
    expect grid.predict(setting).is_near(run_tunnel(setting), 0.002)
  }
}

expect run_campaign().size() == 219

test "a noisy balance takes a few hundred runs too, once its noise is stated" {
  expect run_campaign(0.0005, each(0..50)).size() < 400
}

test "the measurements can be resumed after a spreadsheet has sorted them" {
  grid = run_campaign()
  var resumed = Grid.resume(axes, grid.measurements().sorted_by(it => it.setting), [])
  expect resumed.size() == 219 and resumed.suggest(24, min_surprise: 0.001).is_empty()
  expect resumed.predict([35.0, 2.5, 12.0, 40.0]) == grid.predict([35.0, 2.5, 12.0, 40.0])
}
