// Stating the balance's noise when asking for a batch.
import random
import sim
import sparsegrid { Axis, Grid }
import tasks

test "noise on eight axes draws nothing past the center and the ends" {
  var grid = Grid.new(List.filled(8, Axis { low: 0.0, high: 1.0 })), rng = random.new(each(0..20))
  for size in [1, 16, 0] {
    batch = grid.suggest(100, noise: 0.0005)
    expect batch.size == size
    for setting in batch { grid.record(setting, 0.3 + 0.001 * (rng.float() - 0.5)) }
  }
}

fn square_with_a_corner() -> Grid {
  var grid = Grid.new(List.filled(2, Axis { low: 0.0, high: 8.0, min_step: 2.0 }))
  for setting in [[4.0, 4.0], [0.0, 4.0], [4.0, 0.0]] { grid.record(setting, 10.0) }
  grid.record([8.0, 4.0], 12.0)
  grid.record([4.0, 8.0], 11.0)
  expect grid.suggest(100, noise: 1.0) == [[6.0, 4.0], [8.0, 0.0], [8.0, 8.0]]
  expect grid.record([6.0, 4.0], 11.0) == 0.0
  expect grid.record([8.0, 0.0], 12.0) == 0.0
  expect grid.record([8.0, 8.0], 16.0) == 3.0
  expect grid.suggest(100, noise: 1.0).is_empty()
  grid
}

fn Grid.batch(edit self, resumes: Bool, min_surprise: F64, noise: F64) -> List<List<F64>> {
  if resumes {
    self = Grid.resume(@axes(), @measurements(), @pending(), @dropped())
  }

  @suggest(100, min_surprise, noise)
}

test "a surprise that was passed over is followed up by a batch with less noise" {
  var grid = square_with_a_corner()
  resumes = each(false, true)
  expect grid.batch(resumes, 3.5, 0.75).is_empty()
  expect grid.batch(resumes, 0.0, 0.75) == [[6.0, 8.0], [4.0, 6.0]]
  expect grid.batch(resumes, 0.0, 0.5) == [[0.0, 8.0]]
}

test "a notched axis is at its center on its middle notch, even if that's an end of its range" {
  var grid = Grid.new([Axis.notched([0.0, 100.0]), Axis { low: 0.0, high: 8.0, min_step: 2.0 }])
  for setting in [[0.0, 4.0], [100.0, 4.0], [0.0, 0.0]] { grid.record(setting, 10.0) }
  grid.record([0.0, 8.0], 12.0)
  expect grid.suggest(100, noise: 1.25).is_empty()
  expect grid.suggest(100, noise: 1.0) == [[100.0, 8.0], [0.0, 6.0]]
}

test "a test that waited for a dropped one is only suggested while its surprise counts" {
  var grid = Grid.new(List.filled(2, Axis { low: 0.0, high: 8.0, min_step: 4.0 }))
  grid.record([4.0, 4.0], 10.0)
  expect grid.suggest(100).size == 4
  grid.drop([4.0, 0.0])
  for setting in [[0.0, 4.0], [4.0, 8.0]] { grid.record(setting, 10.0) }
  grid.record([8.0, 4.0], 14.0)
  expect grid.suggest(100, noise: 1.0) == [[8.0, 8.0]]
  grid.record([4.0, 0.0], 10.0)
  expect grid.suggest(100, noise: 3.0).is_empty()
  expect grid.suggest(100, noise: 1.0) == [[8.0, 0.0]]
  expect grid.pending() == [[8.0, 8.0], [8.0, 0.0]] and grid.dropped().is_empty()
}

test "the ends follow the center, whatever the noise" {
  var grid = Grid.new([Axis { low: 0.0, high: 8.0 }, Axis.notched([0.0, 2.0, 5.0])])
  noise = each(1.0, F64.max_value(), F64.infinity())
  expect grid.suggest(100, noise: noise) == [[4.0, 2.0]]
  grid.record([4.0, 2.0], 0.0)
  expect grid.suggest(100, noise: noise) == [[0.0, 2.0], [8.0, 2.0], [4.0, 0.0], [4.0, 5.0]]
}

test "a negative or NaN noise is the caller's bug" {
  noise = each(-1.0, F64.nan())
  sim.allow_panics(1)
  expect tasks.isolated(() => {
    var grid = Grid.new([Axis { low: 0.0, high: 8.0 }])
    grid.suggest(1, noise: noise)
  }) fails tasks.StopReport { .. }
}

// The gaps between notches differ by up to a hundredfold.
fn any_axis(edit rng: random.Rng) -> Axis {
  if rng.chance(0.5) { return Axis { low: -0.3, high: 0.1 + rng.float() } }
  var notches: List<F64> = [-1.0]
  for i in 0..rng.between(1, 20) { notches.push(notches[i] + F64(rng.between(1, 100)) / 10.0) }
  Axis.notched(notches)
}

// Returns whichever reading would surprise the grid the most.
fn worst_reading(grid: Grid, setting: [F64], drag: F64, error: F64) -> F64 {
  predicted = grid.predict(setting) catch :nothing_measured { drag }
  if predicted > drag { drag - error } else { drag + error }
}

test "noise alone never draws a test, wherever the crew has measured" (seed: u16) {
  var rng = random.new(seed)
  var grid = Grid.new(List.filled_by(rng.between(1, 8), _ => any_axis(edit rng)))
  noise = (10.0).powi(rng.between(-6, 2))

  // These batches state no noise, so they chase it into the corners.
  for batch in 0..rng.between(2, 30) {
    for setting in grid.suggest(if batch < 2 { 100 } else { rng.below(20) }) {
      grid.record(setting, worst_reading(grid, setting, 0.3, 0.999 * noise))
    }
  }

  expect grid.suggest(100, noise: noise).is_empty()
}
