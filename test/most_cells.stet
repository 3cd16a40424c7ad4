// Takes a grid past the atlas's limit of 2^24 cells, which only a million points can reach.
import sparsegrid { Axis, Grid }

// The first axis is cut into this many regions.
const regions = 256

// Each region's blocks down to this level have 2^16 cells in all.
const deepest = 24

fn expect_drag(grid: Grid, setting: [F64], drag: F64) {
  if grid.predict(setting) != drag { panic("a prediction is wrong") }
}

// Records every position of one axis, down to a level. None of them is a surprise.
fn record_line(edit grid: Grid, axis: Size, levels: Int) {
  var setting = [0.5, 0.5]
  for level in 1..=levels {
    for position in 0..=1 << level {
      if (position % 2 == 1) == (level == 1) { continue }
      setting[axis] = F64(position) / F64(1 << level)
      grid.record(setting, 0.0)
    }
  }
}

fn setting_in(region: Int, level: Int, other: F64) -> [F64; 2] {
  [F64(region) / F64(regions) + 1.0 / F64(1 << level), other]
}

fn expect_all_reproduced(grid: Grid) {
  resumed = Grid.resume(grid.axes(), grid.measurements(), [])
  for region in 0..regions {
    for level in 9..=deepest {
      // The atlas answers the second, which isn't measured but has the same drag.
      for other in [0.5, 0.75] {
        expect_drag(grid, setting_in(region, level, other), F64(region + level))
        expect_drag(resumed, setting_in(region, level, other), F64(region + level))
      }
    }
  }
}

fn main() {
  var grid = Grid.new(List.filled(2, Axis { low: 0.0, high: 1.0 }))
  grid.record([0.5, 0.5], 0.0)
  record_line(edit grid, 0, 8)
  record_line(edit grid, 1, 20)
  for region in 0..regions {
    for level in 9..=deepest {
      grid.record(setting_in(region, level, 0.5), F64(region + level))
    }
  }

  // That leaves about 256 cells, which the blocks of one more line soon use up.
  expect_all_reproduced(grid)
  grid.record([0.0, 0.0], 0.0)
  for level in 2..=deepest {
    grid.record(setting_in(0, level, 0.0), -F64(level))
    expect_drag(grid, setting_in(0, level, 0.0), -F64(level))

    // This is halfway between the two lines.
    mean = (F64(if level >= 9 { level } else { 0 }) - F64(level)) / 2.0
    expect_drag(grid, setting_in(0, level, 0.25), mean)
  }

  expect_all_reproduced(grid)
}
