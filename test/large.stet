// Runs campaigns far larger than a real one, and checks the rules on every point.
import random
import sparsegrid { Axis, Grid, Measurement }
import /bench/bowl

// The bowl, with a small stall.
fn drag_at(setting: [F64]) -> F64 { bowl.drag_at(setting, jump: 0.001) }

fn run_campaign(axis_count: Size, size: Size, batch_size: Size, skipped_share: F64) {
  var grid = Grid.new(List.filled(axis_count, Axis { low: -0.1, high: 0.7 }))
  var seen = Set<List<u64>>(), rng = random.new(1)
  while grid.size() < size {
    var batch = grid.suggest(batch_size)
    if batch.is_empty() { panic("the suggestions ran out") }
    rng.shuffle(edit batch)
    for setting in batch {
      if not seen.add(setting.map(value => value.bits())) { panic("a setting was suggested twice") }
      if not setting.all(value => -0.1 <= value <= 0.7) { panic("a setting is out of range") }
      if grid.size() < 100 or not rng.chance(skipped_share) {
        grid.record(setting, drag_at(setting))
      }
    }
  }

  if grid.size() + grid.pending().size != seen.size { panic("a suggestion was lost") }
  for measurement in grid.measurements() {
    if grid.predict(measurement.setting) != drag_at(measurement.setting) {
      panic("a measurement wasn't reproduced")
    }

    // The atlas isn't asked about a measured setting, but it is about one that's a hair away.
    var beside = copy measurement.setting
    beside[1] += if beside[1] < 0.3 { 1e-14 } else { -1e-14 }
    if not grid.predict(beside).is_near(measurement.drag, 1e-13) {
      panic("the prediction jumps at a measurement")
    }
  }

  check_resume(grid, grid.measurements().reversed())
  check_resume(grid, grid.measurements().sorted_by(it => it.setting))
}

fn check_resume(grid: Grid, measurements: [Measurement]) {
  resumed = Grid.resume(grid.axes(), measurements, grid.pending())
  if resumed.size() != grid.size() { panic("a measurement was lost") }
  if resumed.pending() != grid.pending() { panic("the pending tests changed") }
  var rng = random.new(1)
  for _ in 0..1000 {
    setting = grid.axes().map(axis => axis.low + rng.float() * (axis.high - axis.low))
    if resumed.predict(setting) != grid.predict(setting) { panic("a prediction changed") }
  }
}

fn main() {
  run_campaign(4, 200_000, 500, 0.0)
  run_campaign(100, 10_000, 50, 0.0)

  // This took minutes when every call searched again from the leads that skipped tests held up.
  run_campaign(4, 20_000, 1, 0.1)
}
