// Times two wind tunnel campaigns, and a lap simulator that asks each for a million predictions.
// The checksums go to standard output and the times to the log, so two builds can be compared.
import random
import sparsegrid { Axis, Grid }
import ./car
import ./harness { run_batch }

const batch_size = 20
const batches_per_resume = 10
const predictions = 1_000_000
const usual_rounds = 10

fn run_campaign(axes: [Axis], size: Size) -> Grid {
  var grid = Grid.new(axes), batch_count = 0
  while grid.size() < size {
    run_batch(edit grid, size, batch_size, car.drag_at)
    batch_count += 1
    if batch_count % batches_per_resume == 0 {
      grid = Grid.resume(grid.axes(), grid.measurements(), grid.pending())
    }
  }

  grid
}

// Each value sweeps to and fro across its range at its own pace.
fn predict_drifting(grid: Grid, axes: [Axis], count: Size) -> F64 {
  var setting = axes.map(axis => (axis.low + axis.high) / 2.0), total = 0.0
  var steps = List.filled_by(axes.size, i => (axes[i].high - axes[i].low) / F64(1500 + 371 * i))
  for _ in 0..count {
    for i, axis in axes {
      if not (axis.low <= setting[i] + steps[i] <= axis.high) { steps[i] = -steps[i] }
      setting[i] += steps[i]
    }

    total += grid.predict(setting)
  }

  total
}

fn predict_scattered(grid: Grid, axes: [Axis], count: Size) -> F64 {
  var setting = List.filled(axes.size, 0.0), total = 0.0, rng = random.new(1)
  for _ in 0..count {
    for i, axis in axes { setting[i] = axis.low + rng.float() * (axis.high - axis.low) }
    total += grid.predict(setting)
  }

  total
}

fn time_campaign(axes: [Axis], size: Size, rounds: Int) {
  var growing = 0s, drifting = 0s, scattered = 0s, total = 0.0
  for _ in 0..rounds {
    start = Clock.monotonic()
    grid = run_campaign(axes, size)
    grown = Clock.monotonic()
    total += predict_drifting(grid, axes, predictions / 2)
    drifted = Clock.monotonic()
    total += predict_scattered(grid, axes, predictions / 2)
    growing += grown - start
    drifting += drifted - grown
    scattered += Clock.monotonic() - drifted
  }

  Console.print("{axes.size} axes, {size} measurements: checksum {total}")
  campaign_ms = growing.float_seconds() * 1e3 / F64(rounds)
  [drifting_ns, scattered_ns] = [drifting, scattered].map(time => {
    time.float_seconds() * 1e9 / F64(rounds * predictions / 2)
  }) else panic("there are two times")

  Log.line(
    "campaign {campaign_ms.to_fixed(2)} ms, drifting {drifting_ns.to_fixed(1)} ns, scattered {scattered_ns.to_fixed(1)} ns"
  )
}

// The argument, if there is one, is the number of rounds.
fn main() {
  rounds = if Env.args().first() is some(arg) {
    arg.to_int() else panic("the argument is a number of rounds")
  } else {
    usual_rounds
  }

  time_campaign(car.axes[..4], 500, rounds)
  time_campaign(car.axes, 5000, rounds)
}
