// Maps a car's drag over four settings, asking a simulated wind tunnel for a batch at a time.
import sparsegrid { Axis, Grid }

const axes = [
  Axis { low: 20.0, high: 84.0, min_step: 1.0 },   // Ride height, in millimeters
  Axis { low: -8.0, high: 8.0, min_step: 0.5 },    // Yaw, in degrees
  Axis { low: 0.0, high: 32.0, min_step: 0.5 },    // Wing angle, in degrees
  Axis { low: 0.0, high: 100.0, min_step: 12.5 },  // Vent opening, in percent
]

// Returns the drag coefficient. The wing stalls at about 21 degrees.
fn run_tunnel(setting: [F64]) -> F64 {
  [height, yaw, wing, vent] = setting else panic("a setting has four values")
  ground = 0.05 * (-height / 25.0).exp() + 0.0004 * height
  stall = 0.04 * (1.0 + ((wing - 21.3) / 1.5).tanh())
  0.28 + ground + 0.0004 * yaw * yaw * (1.0 + vent / 200.0) + 0.003 * wing + stall + 0.0002 * vent
}

fn main() {
  var grid = Grid.new(axes), batch_count = 0
  loop {
    // Smaller surprises aren't worth a run. These readings are exact, but a real balance's noise
    // has to be stated too.
    batch = grid.suggest(24, min_surprise: 0.001)
    if batch.is_empty() { break }
    batch_count += 1

    var largest = 0.0
    for setting in batch {
      surplus = grid.record(setting, run_tunnel(setting))
      largest = max(largest, surplus.abs())
    }

    runs = batch.size.with_noun("run", "runs")
    Console.print("Batch {batch_count}: {runs}, largest surprise {largest.to_fixed(4)}")
  }

  Console.print("Measured {grid.size()} of the rig's {(65 * 33 * 65 * 9).with_commas()} settings.")
  for setting in [[35.0, 2.5, 12.0, 40.0], [27.0, -6.0, 21.5, 80.0], [70.0, 0.7, 29.0, 5.0]] {
    predicted = grid.predict(setting).to_fixed(4)
    Console.print("{setting}: predicted {predicted}, actual {run_tunnel(setting).to_fixed(4)}")
  }
}
