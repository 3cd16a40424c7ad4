import random
import sparsegrid { Axis, Grid, Measurement, Problem }
import ./helpers { parent_asked_for }

fn height_and_yaw() -> Grid {
  Grid.new([Axis { low: 20.0, high: 60.0, min_step: 5.0 }, Axis { low: -8.0, high: 8.0 }])
}

expect Grid.new([]) fails :no_axes
expect Grid.new([Axis { low: 0.0, high: 1.0 }, Axis { low: 1.0, high: 0.0 }]) fails :bad_range(1)
expect height_and_yaw().predict([40.0, 0.0]) fails :nothing_measured

test "each surplus is what the coarser points failed to predict" {
  var grid = height_and_yaw()
  expect grid.record([40.0, 0.0], 10.0) == 10.0
  expect grid.predict([23.0, 7.0]) == 10.0
  expect grid.record([60.0, 0.0], 14.0) == 4.0
  expect grid.record([40.0, 8.0], 12.0) == 2.0
  expect grid.predict([60.0, 8.0]) == 16.0
  expect grid.record([60.0, 8.0], 15.0) == -1.0
  expect grid.record([50.0, 0.0], 11.0) == -1.0
  expect grid.predict([55.0, 4.0]) == 10.0 + 0.75 * 4.0 + 0.5 * 2.0 - 0.375 - 0.5
  expect grid.size() == 5
  expect grid.measurements()[3] == Measurement { setting: [60.0, 8.0], drag: 15.0 }
}

test "a measurement that can't be used is refused, with the reason" {
  var grid = height_and_yaw()
  expect parent_asked_for(() => grid.record([60.0, 0.0], 1.0)) == [40.0, 0.0]
  grid.record([40.0, 0.0], 1.0)
  grid.record([40.0, 8.0], 2.0)
  expect parent_asked_for(() => grid.record([60.0, 8.0], 1.0)) == [60.0, 0.0]
  expect grid.record([40.0, -0.0], 1.0) fails :already_measured
  expect grid.record([40.0], 1.0) fails :wrong_size
  expect grid.record([40.0, 8.5], 1.0) fails :out_of_range(1)
  expect grid.record([40.0, 0.1], 1.0) fails :off_grid(1)
  expect grid.record([42.5, 0.0], 1.0) fails :off_grid(0)  // That's finer than min_step.
  expect grid.record([60.0, 0.0], each(F64.nan(), F64.infinity())) fails :bad_drag
  expect grid.size() == 2 and grid.predict([60.0, 4.0]) == 1.5
}

test "there's no prediction outside the ranges" {
  var grid = height_and_yaw()
  grid.record([40.0, 0.0], 1.0)
  expect grid.predict([each(19.999, 60.001, F64.nan()), 0.0]) fails :out_of_range(0)
  expect grid.predict([40.0, 0.0, 0.0]) fails :wrong_size
}

test "drags that would add up to infinity in a corner are refused" {
  var grid = height_and_yaw()
  grid.record([40.0, 0.0], 0.0)
  grid.record([60.0, 0.0], 8e307)
  expect grid.record([40.0, 8.0], 1e308) fails :bad_drag
  expect grid.predict([60.0, 8.0]) == 8e307
}

test "so are drags that only add up to infinity together, whichever their sign" {
  sign = each(1.0, -1.0)
  var grid = Grid.new(List.filled(3, Axis { low: 0.0, high: 1.0 }))
  grid.record([0.5, 0.5, 0.5], 0.0)
  grid.record([1.0, 0.5, 0.5], sign * 7e307)
  expect grid.record([0.5, 1.0, 0.5], sign * 7e307) fails :bad_drag
  expect grid.record([0.5, 0.5, 1.0], sign * 7e307) fails :bad_drag
  expect grid.predict([1.0, 1.0, 1.0]) == sign * 7e307
}

test "a refusal's message names the axis or the setting at fault" {
  expect "{Problem.out_of_range(1)}" == "the value for axis 1 is outside its range"
  expect "{Problem.missing_parent([40.0, 0.5])}"
    == "the coarser setting [40, 0.5] has to be measured first"
}

test "a setting that's typed in decimal is the same as the computed one" {
  var grid = Grid.new([Axis { low: 0.1, high: 0.5 }])
  grid.record([0.3], 7.0)
  grid.record([0.1], 1e9)
  expect grid.predict([0.3]) == 7.0
  expect grid.record([0.1 + 0.2], 7.0) fails :already_measured
}

// Many instruments report an overload as 9.9e37.
test "one wild reading doesn't spoil the measurements beside it" {
  var grid = Grid.new([Axis { low: 0.0, high: 8.0 }])
  grid.record([4.0], each(9.9e37, 1e20, 1e15))
  for (value, drag) in [(8.0, 0.31), (6.0, 0.32), (7.0, 0.33)] { grid.record([value], drag) }
  expect [8.0, 6.0, 7.0].map(value => grid.predict([value])) == [0.31, 0.32, 0.33]
}

// The proof leaves out ranges that are huge or tiny, so this has some of each.
const odd_ranges = [
  Axis { low: 0.1, high: 0.7 },
  Axis { low: 1e12, high: 1e12 + 1.0 },
  Axis { low: 0.0, high: 1e-305 },
  Axis { low: -8e307, high: 9e307 },
]

test "drags of any mix of sizes all come back" (axis_count: u8, seed: u16) {
  var rng = random.new(seed), accepted = List<Measurement>()
  axes = List.filled_by(1 + axis_count % 14, _ => odd_ranges[rng.below(odd_ranges.size)])
  var grid = Grid.new(axes)
  for _ in 0..12 {
    for setting in grid.suggest(5) {
      drag = (rng.float() - 0.5).ldexp(rng.between(-1074, 1000))
      grid.record(setting, drag)
      accepted.push(Measurement { setting, drag })
    }
  }

  resumed = Grid.resume(axes, accepted, [])
  expect accepted.size >= 17  // That's all the positions that the tiny range has.
  for measurement in accepted {
    expect grid.predict(measurement.setting) == measurement.drag
    expect resumed.predict(measurement.setting) == measurement.drag
  }
}

test "an unfinished campaign can predict outside all its measurements, even a negative drag" {
  var grid = Grid.new(List.filled(4, Axis { low: -1.0, high: 1.0 }))
  grid.record(grid.suggest(100)[0], 0.5)
  for end in grid.suggest(100) { grid.record(end, 0.304) }
  expect grid.size() == 9 and grid.predict([1.0, 1.0, 1.0, 1.0]).is_near(-0.284, 1e-12)
}
