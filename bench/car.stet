// A simulated car, whose drag is smooth, has a wing stall, and couples its axes.
import sparsegrid { Axis }

pub const axes = [
  Axis { low: 20.0, high: 84.0 },  // Ride height, in millimeters
  Axis { low: -8.0, high: 8.0 },   // Yaw, in degrees
  Axis { low: 0.0, high: 32.0 },   // Wing angle, in degrees
  Axis { low: 0.0, high: 100.0 },  // Vent opening, in percent
  Axis { low: -0.5, high: 2.0 },   // Rake, in degrees
  Axis { low: 5.0, high: 25.0 },   // Front flap angle, in degrees
  Axis { low: 0.0, high: 100.0 },  // Brake duct opening, in percent
  Axis { low: 0.0, high: 15.0 },   // Gurney flap height, in millimeters
]

// Returns the drag coefficient for the first four axes, or for all eight.
pub fn drag_at(setting: [F64]) -> F64 {
  match setting {
    [height, yaw, wing, vent] => drag(height, yaw, wing, vent, 0.75, 15.0, 50.0, 7.5)
    [height, yaw, wing, vent, rake, flap, duct, gurney] => {
      drag(height, yaw, wing, vent, rake, flap, duct, gurney)
    }
    else => panic("a setting has four or eight values")
  }
}

fn drag(
  height: F64,
  yaw: F64,
  wing: F64,
  vent: F64,
  rake: F64,
  flap: F64,
  duct: F64,
  gurney: F64,
) -> F64 {
  ground = 0.05 * (-(height - 6.0 * rake) / 25.0).exp() * (1.0 + flap / 60.0) + 0.0004 * height
  stall_angle = 21.3 + 0.02 * (height - 52.0) - 0.015 * yaw * yaw + 0.08 * (gurney - 7.5)
  stall = 0.04 * (1.0 + ((wing + rake - stall_angle) / 1.5).tanh())
  wings = 0.00009 * wing * wing * (1.0 + gurney / 30.0) + 0.00005 * flap * flap + stall
  cooling = 0.02 * (vent / 70.0).sin() * (1.0 + duct / 250.0) + 0.000001 * duct * duct
  (0.28 + ground + wings + cooling) * (1.0 + 0.0012 * yaw * yaw * (1.0 + vent / 200.0))
}
