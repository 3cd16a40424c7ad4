// A smooth bowl of drag on any number of axes. Each matters less than the one before it, and they
// all interact.

// The drag rises by `jump` partway along the first axis, as at a stall.
pub fn drag_at(setting: [F64], jump: F64 = 0.0) -> F64 {
  var sum = 0.0
  for axis, value in setting { sum += (value - 0.3) * (value - 0.3) / F64(axis + 1) }
  (-3.0 * sum).exp() + if setting[0] > 0.61 { jump } else { 0.0 }
}
