// Runs the largest notched campaigns to their ends, and checks that predictions stay quick.
import random
import sparsegrid { Axis, Grid }
import /bench/notched { compare, rig }

// It's usually just over 2, and walking the table in place of the atlas is far over this.
const max_slowdown = 3.5

// This is linear along each axis, so it's predicted within rounding between the notches too.
fn drag_at(setting: [F64]) -> F64 { 0.3 + 1e-5 * setting.sum() }

fn run_to_end(axes: [Axis]) {
  lists = axes.map(axis => axis.notches else panic("the axis is notched"))
  allowed = lists.map(list => Set.of(list.map(notch => notch.bits())))
  var grid = Grid.new(axes), seen = Set<List<u64>>(), rng = random.new(1), resume_at = 100
  loop {
    batch = grid.suggest(500)
    if batch.is_empty() { break }
    if grid.size() > resume_at {
      grid = Grid.resume(grid.axes(), grid.measurements(), grid.pending())
      resume_at *= 4
    }

    for setting in batch {
      bits = setting.map(value => value.bits())
      if not every i, value in bits { allowed[i].has(value) } { panic("a value isn't a notch") }
      if not seen.add(bits) { panic("a setting was suggested twice") }
      grid.record(setting, drag_at(setting))
    }
  }

  var combinations = 1
  for list in lists { combinations *= list.size }
  if grid.size() != combinations { panic("a notch was never reached") }
  for measurement in grid.measurements() {
    if grid.predict(measurement.setting) != measurement.drag { panic("a drag wasn't reproduced") }
    between = axes.map(axis => axis.low + rng.float() * (axis.high - axis.low))
    if not grid.predict(between).is_near(drag_at(between), 1e-12) { panic("a prediction is wrong") }
  }
}

fn main() {
  run_to_end(rig)
  run_to_end([Axis.notched(List.filled_by(100_000, i => F64(i).pow(1.5) / 1e4 - 7.0))])

  for size in [260, 5000] {
    for on_notches in [0, 2, 4] {
      (plain, notched) = compare(size, on_notches)
      if notched > max_slowdown * plain { panic("{size} points: {notched} ns, against {plain}") }
    }
  }
}
