import json { Json }
import sparsegrid { Axis, Grid, Measurement }

const axes = [
  Axis { low: 0.1, high: 0.7 },
  Axis { low: -3.3, high: 9.1 },
  Axis { low: 1.0, high: 2.0 },
]

// This is how a user might keep a campaign between runs.
data Campaign is Json {
  axes: List<Axis>,
  measurements: List<Measurement>,
  pending: List<List<F64>>,
}

fn through_json(grid: Grid) -> Grid {
  text = json.encode(Campaign {
    axes: grid.axes(),
    measurements: grid.measurements(),
    pending: grid.pending(),
  })

  saved = json.decode<Campaign>(text)
  Grid.resume(saved.axes, saved.measurements, saved.pending)
}

test "a grid that's resumed before every batch behaves like one that never stopped" {
  var steady = Grid.new(axes), resumed = Grid.new(axes)
  for _ in 0..40 {
    resumed = through_json(resumed)
    expect resumed.suggest(5) == steady.suggest(5)
    expect resumed.pending() == steady.pending()

    // Some tests are left over for a later day.
    for at in steady.pending().first_items(4) {
      drag = (at[0] * at[1]).sin() / at[2]
      expect resumed.record(at, drag) == steady.record(at, drag)
    }
  }

  expect steady.size() > 100 and not steady.pending().is_empty()
  expect resumed.predict([0.33, 1.0, 1.9]) == steady.predict([0.33, 1.0, 1.9])
}

test "a mistyped drag can be corrected without disturbing the others" {
  var grid = Grid.new([Axis { low: 0.0, high: 4.0 }])
  for (value, drag) in [(2.0, 50.0), (4.0, 6.0), (3.0, 7.0)] { grid.record([value], drag) }
  var measurements = grid.measurements()
  measurements[0].drag = 5.0
  corrected = Grid.resume(grid.axes(), measurements, grid.pending())
  expect [2.0, 3.0, 4.0].map(value => corrected.predict([value])) == [5.0, 7.0, 6.0]
}

test "what's resumed is checked like anything that's recorded" {
  line = [Axis { low: 0.0, high: 4.0 }]
  middle = Measurement { setting: [2.0], drag: 1.0 }
  expect Grid.resume(line, [middle, middle], []) fails :already_measured
  expect Grid.resume(
    line,
    [Measurement { setting: [4.0], drag: 1.0 }, middle],
    [],
  ) fails :missing_parent(_)
  expect Grid.resume(line, [middle], [[3.0]]) fails :missing_parent(_)
  expect Grid.resume(line, [middle], [[5.0]]) fails :out_of_range(0)
  expect Grid.resume(line, [middle], [[2.0], [4.0], [4.0]]).pending() == [[4.0]]
}
