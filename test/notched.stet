// Runs the largest notched campaigns to their ends, and checks that predictions stay quick.
import random
import sparsegrid { Axis, Grid }
import /bench/notched { compare, rig }

// It's usually just over 2, and walking the table in place of the atlas is far over this.
const max_slowdown = 3.5

// This is 0 and 1 at the notches by turns, and straight between them.
fn zigzag(notches: [F64], value: F64) -> F64 {
  below = min(notches.partition_point(notch => notch <= value), notches.size - 1) - 1
  share = (value - notches[below]) / (notches[below + 1] - notches[below])
  if below % 2 == 0 { share } else { 1.0 - share }
}

// This is straight along each axis from one notch to the next, so it's predicted within rounding
// there too. It bends at every notch, or the deep surpluses would be 0 and hide a wrong hat.
fn drag_at(lists: [List<F64>], setting: [F64]) -> F64 {
  var ripple = 0.1
  for axis, notches in lists { ripple *= 0.5 + zigzag(notches, setting[axis]) }
  0.3 + 1e-5 * setting.sum() + ripple
}

fn check_zigzag_on_squares() {
  notches = List.filled_by(2001, i => F64(i * i))
  var grid = Grid.new([Axis.notched(notches)])
  loop {
    batch = grid.suggest(100)
    if batch.is_empty() { break }
    for setting in batch { grid.record(setting, zigzag(notches, setting[0])) }
  }

  if grid.size() != 2001 { panic("a notch was never reached") }
  for i in 0..2000 {
    predicted = grid.predict([notches[i] + (notches[i + 1] - notches[i]) / 4.0])
    expected = if i % 2 == 0 { 0.25 } else { 0.75 }
    if not predicted.is_near(expected, 1e-12) { panic("{predicted} is predicted past notch {i}") }
  }
}

fn check_campaign(axes: [Axis]) {
  lists = axes.map(axis => axis.notches else panic("the axis is notched"))
  allowed = lists.map(list => Set.of(list.map(notch => notch.bits())))
  var grid = Grid.new(axes), seen = Set<List<u64>>(), rng = random.new(1), resume_at = 100
  loop {
    batch = grid.suggest(500)
    if batch.is_empty() { break }
    if grid.size() > resume_at {
      grid = Grid.resume(grid.axes(), grid.measurements(), grid.pending())
      resume_at *= 4
    }

    for setting in batch {
      bits = setting.map(value => value.bits())
      if not every i, value in bits { allowed[i].has(value) } { panic("a value isn't a notch") }
      if not seen.add(bits) { panic("a setting was suggested twice") }
      grid.record(setting, drag_at(lists, setting))
    }
  }

  var combinations = 1
  for list in lists { combinations *= list.size }
  if grid.size() != combinations { panic("a notch was never reached") }
  for measurement in grid.measurements() {
    if grid.predict(measurement.setting) != measurement.drag { panic("a drag wasn't reproduced") }
    between = axes.map(axis => axis.low + rng.float() * (axis.high - axis.low))
    if not grid.predict(between).is_near(drag_at(lists, between), 1e-12) {
      panic("a prediction is wrong")
    }
  }
}

fn main() {
  check_zigzag_on_squares()
  check_campaign(rig)
  check_campaign([Axis.notched(List.filled_by(100_000, i => F64(i).pow(1.5) / 1e4 - 7.0))])

  for size in [260, 5000] {
    for on_notches in [0, 2, 4] {
      (plain, notched) = compare(size, on_notches)
      if notched > max_slowdown * plain { panic("{size} points: {notched} ns, against {plain}") }
    }
  }
}
