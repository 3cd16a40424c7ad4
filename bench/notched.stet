// Times predictions on a notched rig, and on a plain one with as many axes and measurements.
import random
import sparsegrid { Axis, Grid }
import ./car
import ./harness { grow, nanoseconds_each }

const queries = 4096
const rounds = 100

fn evenly(low: Int, high: Int, step: Int) -> Axis {
  Axis.notched(List.filled_by((high - low) / step + 1, i => F64(low + i * step)))
}

pub const rig = [evenly(25, 70, 1), evenly(-10, 10, 1), evenly(0, 25, 1), evenly(0, 100, 10)]

// The last few values of each setting are notches, as when the wing is fixed for a lap.
fn settings_with(on_notches: Size) -> List<List<F64>> {
  var rng = random.new(1)
  List.filled_by(queries, _ => List.filled_by(rig.size, i => {
    Axis { low, high, notches, .. } = rig[i]
    if i < rig.size - on_notches { return low + rng.float() * (high - low) }
    rng.choice(notches else panic("the rig is notched")) else panic("there are notches")
  }))
}

fn time_predictions(grid: Grid, settings: [List<F64>]) -> F64 {
  start = Clock.monotonic()
  total = settings.sum(setting => grid.predict(setting))
  if not total.is_finite() { panic("a prediction isn't finite") }
  nanoseconds_each(start, settings.size)
}

// Returns the plain time and the notched one. They take turns, and each keeps its best round, so a
// busy machine matters little.
pub fn compare(size: Size, on_notches: Size) -> (F64, F64) {
  plain = grow(rig.map(axis => Axis { low: axis.low, high: axis.high }), size, 20, car.drag_at)
  notched = grow(rig, size, 20, car.drag_at)
  settings = settings_with(on_notches)
  var best = (F64.infinity(), F64.infinity())
  for _ in 0..rounds {
    best.0 = min(best.0, time_predictions(plain, settings))
    best.1 = min(best.1, time_predictions(notched, settings))
  }

  best
}

fn main() {
  for size in [10, 60, 260, 1000, 5000, 50_000] {
    for on_notches in [0, 2, 4] {
      (plain, notched) = compare(size, on_notches)
      times = "{plain.to_fixed(0)} ns plain, {notched.to_fixed(0)} ns notched"
      Console.print(
        "{size} points, {on_notches} values on notches: {times} ({(notched / plain).to_fixed(1)} times)"
      )
    }
  }
}
