// Campaigns on axes that are given as lists of notches.
import random
import sparsegrid { Axis, Grid, Measurement }
import ./helpers { Crew, expect_near, expect_squares, load, parent_asked_for, save, wing }

const crew = Crew { batch_size: 100 }
const vent = Axis.notched([0.0, 100.0])

fn whole_numbers(low: Int, high: Int) -> Axis {
  Axis.notched(List.filled_by(high - low + 1, i => F64(low + i)))
}

test "evenly spaced notches are each tested once, from coarse to fine" {
  var grid = Grid.new([whole_numbers(25, 70)])
  batches = crew.run_to_end(edit grid, 0.0, _ => 0.3).map(batch => batch.map(setting => setting[0]))
  expect batches[..4] == [[47.0], [25.0, 70.0], [36.0, 58.0], [30.0, 41.0, 52.0, 64.0]]
  expect batches.flat_map(batch => copy batch).sorted() == whole_numbers(25, 70).notches
}

test "predictions between uneven notches are linear in the axis's own units" {
  var grid = Grid.new([wing])
  expect_squares(edit grid, [5.0], [25.0])
  expect_squares(edit grid, [0.0, 20.0], [-25.0, 375.0])
  expect_near(grid.predict([2.0]), 10.0)
  expect_near(grid.predict([12.5]), 212.5)
  expect parent_asked_for(() => grid.record([14.0], 1.0)) == [9.0]
  expect_squares(edit grid, [9.0, 2.0], [-44.0, -6.0])
  expect_near(grid.predict([7.0]), 53.0)
  expect_squares(edit grid, [14.0], [-30.0])
  expect_near(grid.predict([11.5]), 138.5)
  expect grid.suggest(100).is_empty()
}

test "a vent that's just open or shut can be mixed with a plain axis" {
  var grid = Grid.new([vent, Axis { low: -8.0, high: 8.0, min_step: 8.0 }])
  drags: List<F64> = [0.30, 0.34, 0.32, 0.33, 0.36, 0.39]
  var runs = 0
  batches = crew.run_to_end(edit grid, 0.0, _ => {
    runs += 1
    drags[runs - 1]
  })

  expect batches
    == [[[0.0, 0.0]], [[100.0, 0.0], [0.0, -8.0], [0.0, 8.0]], [[100.0, -8.0], [100.0, 8.0]]]
  expect_near(grid.predict([25.0, 4.0]), 0.3275)
}

test "only a value within a few roundings of a notch can be recorded" {
  var grid = Grid.new([Axis.notched([0.1, 0.2, 0.3, 0.4, 0.5])])
  grid.record([0.30000000000000004], 0.31)
  expect grid.measurements() == [Measurement { setting: [0.3], drag: 0.31 }]
  expect grid.predict([0.25]) == 0.31
  expect grid.record([each(0.25, 0.20000000000001)], 0.31) fails :off_grid(0)
  outside = each(0.6, 0.0999999, F64.nan(), F64.infinity())
  expect grid.predict([outside]) fails :out_of_range(0)
  expect grid.record([outside], 0.31) fails :out_of_range(0)
  grid.record([(0.5).nextafter(1.0)], 0.4)
  expect grid.measurements()[1].setting == [0.5]
}

test "a list that isn't two or more finite, rising values of finite width is refused" {
  lists: List<List<F64>> = [
    [],
    [5.0],
    [1.0, 3.0, 2.0],
    [1.0, 1.0, 2.0],
    [2.0, 1.0],
    [0.0, F64.nan(), 1.0],
    [0.0, F64.infinity()],
    [0.0, F64.infinity(), 1.0],
    [-1e308, 1e308],
  ]

  for notches in lists {
    expect Grid.new([wing, Axis.notched(notches)]) fails :bad_range(1)
    expect Grid.new([wing, Axis { low: 1.0, high: 2.0, notches }]) fails :bad_range(1)
  }
}

expect Grid.new([wing, Axis { ..wing, high: each(14.0, 21.0) }]) fails :bad_range(1)
expect Grid.new([wing, Axis { ..wing, low: each(-1.0, 2.0) }]) fails :bad_range(1)

expect Grid.new([wing, Axis { ..wing, min_step: each(1.0, -1.0, F64.nan()) }]) fails :bad_min_step(
  1
)

test "notches have to be 64 roundings of the largest one apart" {
  expect Grid.new([wing, Axis.notched([1.0, 1.0000000000000002, 2.0])]) fails :too_narrow(1)
  gap = 64.0 * F64.epsilon() * 2.0
  expect Grid.new([wing, Axis.notched([-2.0, 0.0, 0.99 * gap])]) fails :too_narrow(1)
  expect Grid.new([wing, Axis.notched([0.0, 3.5e-307])]) fails :too_narrow(1)
  var grid = Grid.new([Axis.notched([-2.0, 0.0, gap]), Axis.notched([0.0, 3.6e-307])])
  crew.run_to_end(edit grid, 0.0, _ => 0.3)
  expect grid.size() == 6
}

test "notches that halve evenly behave like a plain axis" {
  var notched = Grid.new([whole_numbers(20, 84)])
  var plain = Grid.new([Axis { low: 20.0, high: 84.0, min_step: 1.0 }])
  loop {
    batch = plain.suggest(100)
    expect notched.suggest(100) == batch
    if batch.is_empty() { break }
    for at in batch {
      expect_near(notched.record(at, at[0] * at[0]), plain.record(at, at[0] * at[0]))
    }

    for tenths in 200..=840 {
      expect_near(notched.predict([F64(tenths) / 10.0]), plain.predict([F64(tenths) / 10.0]))
    }
  }

  expect notched.size() == 65
}

test "every combination of notches is asked for once" (seed: u16) {
  var grid = Grid.new([wing, vent, Axis.notched([25.0, 30.0, 40.0, 70.0])]), rng = random.new(seed)
  asked = crew.run_to_end(edit grid, 0.0, _ => rng.float()).flat_map(batch => copy batch)
  expect asked.size == 48 and asked.all(setting => asked.count(other => other == setting) == 1)
  around = grid.measurements().filter(it => it.setting[0] <= 2.0 and it.setting[2] >= 40.0)
  expect around.size == 8
  expect_near(grid.predict([1.0, 50.0, 55.0]), around.sum(it => it.drag) / 8.0)
}

test "a notched campaign is saved as JSON and resumed" {
  var grid = Grid.new([wing])
  expect_squares(edit grid, [5.0], [25.0])
  expect_squares(edit grid, [0.0, 20.0], [-25.0, 375.0])
  expect grid.suggest(100) == [[9.0], [2.0]]
  grid.record([2.0], 4.0)
  grid = load(save(grid))
  expect grid.axes() == [wing] and grid.pending() == [[9.0]] and grid.suggest(100).is_empty()
  grid.record([9.0], 81.0)
  expect grid.suggest(100) == [[14.0]]
}

test "a campaign that was saved before there were notches is resumed, and saved the same" {
  lists = `"axes":[{"low":0,"high":4,"min_step":1}],"measurements":[{"setting":[2],"drag":0.3}],"pending":[[0]]`
  var grid = load(`{` + lists + `}`)
  expect save(grid) == `{` + lists + `,"dropped":[]}` and grid.suggest(100) == [[4.0]]
}

// Runs a whole campaign, which is saved and resumed after every batch.
fn expect_each_notch_once(notches: [F64]) {
  var grid = Grid.new([Axis.notched(notches)]), asked = List<F64>()
  while grid.size() < notches.size {
    batch = grid.suggest(3)
    expect not batch.is_empty()
    grid = load(save(grid))
    expect grid.pending() == batch
    for setting in batch {
      grid.record(setting, F64(asked.size).sin())
      asked.push(setting[0])
    }
  }

  expect grid.suggest(1).is_empty()
  expect asked.sorted().map(value => value.bits()) == notches.map(value => value.bits())
  for i, value in asked { expect grid.predict([value]) == F64(i).sin() }
  for i in 1..notches.size {
    (low, high) = (notches[i - 1], notches[i])
    between = low + (high - low) / 3.0
    share = (between - low) / (high - low)
    expect_near(
      grid.predict([between]),
      (1.0 - share) * grid.predict([low]) + share * grid.predict([high]),
    )
  }
}

test "any list is refused, or has each of its notches tested once" (values: List<F64>) {
  var notches = values.sorted()
  notches.dedup()
  _ = Grid.new([Axis.notched(notches)]) catch _ { return }
  expect_each_notch_once(notches)
}

test "that holds for lists of every size, with notches nearly as close as they may be" {
  for exponent in -970..=1020 by 10 {
    gap = 130.0 * F64.epsilon()
    notches = [-1.9, -1.9 + gap, -gap, -0.0, gap, 0.3, 1.1, 1.1 + gap, 1.1 + 2.0 * gap]
    expect_each_notch_once(notches.map(value => value.ldexp(exponent)))
  }
}
