// Takes grids past each of the atlas's limits, as they're recorded and as they're resumed. Nothing
// that a caller sees may change there. grid/atlas.tests checks where each limit is.
import random
import sparsegrid { Axis }
import ./reference { Dial, Point, Position, Trial, middle, moved }

fn unit_trial(axis_count: Size) -> Trial {
  var trial =
    Trial.new(List.filled(axis_count, Dial { axis: Axis { low: 0.0, high: 1.0 }, finest: 30 }))
  trial.record(trial.model.center(), 0.0)
  trial
}

fn positions_on(level: Int) -> List<Position> {
  match level {
    1 => [Position { level, index: 0 }, Position { level, index: 2 }]
    else => List.filled_by(1 << (level - 1), i => Position { level, index: 2 * i + 1 })
  }
}

fn highest_on(level: Int) -> Position {
  if level == 0 { middle } else { Position { level, index: max((1 << level) - 1, 2) } }
}

// The atlas isn't asked about a measured setting, so this predicts just beside one, where the
// point's own hat still counts.
fn predict_beside(trial: Trial, point: Point, edit rng: random.Rng) {
  trial.predict(point.map(position => {
    nudge = (F64(rng.between(-7, 6)) + 0.5) / F64(16 << position.level)
    (position.share() + nudge).clamp(0.0, 1.0)
  }))
}

fn record_and_predict(edit trial: Trial, point: Point, edit rng: random.Rng) {
  expect trial.record(point, F64(rng.between(1, 100))) is none
  predict_beside(trial, point, edit rng)
}

fn expect_all_back_when_resumed(edit trial: Trial) {
  trial.expect_every_measurement_back()
  trial.resume()
  trial.expect_every_measurement_back()
  var rng = random.new(1)
  for point in trial.model.surpluses.keys().last_items(200) {
    predict_beside(trial, point, edit rng)
  }
}

fn sample_of(level: Int, sum_of_levels: Int) -> List<Position> {
  if sum_of_levels <= 3 { positions_on(level) } else { [highest_on(level)] }
}

// This has each combination of levels up to 4 with at most two axes off center.
test "a grid whose blocks have more than 256 shapes" {
  set_time_limit(120s)
  var trial = unit_trial(12), rng = random.new(1)
  for sum in 1..=8 {
    for first in 0..12 {
      for level in max(1, sum - 4)..=min(4, sum) {
        for one in sample_of(level, sum) {
          point = moved(trial.model.center(), first, one)
          if level == sum {
            record_and_predict(edit trial, point, edit rng)
            continue
          }

          for second in first + 1..12 {
            for other in sample_of(sum - level, sum) {
              record_and_predict(edit trial, moved(point, second, other), edit rng)
            }
          }
        }
      }
    }
  }

  expect trial.grid.size() == 1759
  expect_all_back_when_resumed(edit trial)
}

test "a grid that needs more than 256 hats, or more cells than its size warrants" {
  var trial = unit_trial(12), rng = random.new(1)
  for level in 1..=30 {
    for axis in [3, 4, 11] {
      record_and_predict(edit trial, moved(trial.model.center(), axis, highest_on(level)), edit rng)
      trial.resume()
    }
  }

  expect_all_back_when_resumed(edit trial)
}

test "a grid with more than 4,096 terms in a region" {
  set_time_limit(120s)
  var trial = unit_trial(8), rng = random.new(1)
  for index in 1..4374 {
    point = List.filled_by(8, axis => highest_on(index / (3).pow(axis) % 3))
    if index % 64 == 0 or index > 4360 {
      record_and_predict(edit trial, point, edit rng)
    } else {
      trial.record(point, F64(rng.between(1, 100)))
    }
  }

  expect_all_back_when_resumed(edit trial)
}
