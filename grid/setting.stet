// Converts between a setting, which is in the axes' own units, and the key of its point.

import ./lineage { is_at, is_on_grid }
import ./node { Node, span }
import ./problem { Problem }
import ./scale { Scale, ScaleRow, lanes, row_of }

// Returns each value's place on its axis, whether or not it's on a node.
pub fn places_of(scales: [Scale], setting: [F64]) -> List<F64> fails Problem {
  claim never fails :missing_parent(_)
  claim if succeeds { result.size == setting.size == scales.size }
  claim if succeeds {
    every place in result { 0.0 <= place <= F64(span) }
  }

  claim every key: List<Node> {
    if are_ordinary(scales) and stands_for(scales, setting, key) { succeeds and is_at(result, key) }
  }

  if setting.size != scales.size { fail :wrong_size }
  List.filled_by(setting.size, axis => {
    scales[axis].place_of(setting[axis]) else fail Problem.out_of_range(axis)
  })
}

// Converts a row of axes at a time, which works for a good setting on plain axes.
pub simd fn key_of(scales: [Scale], rows: [ScaleRow], setting: [F64]) -> List<Node> fails Problem {
  proved require are_rows_of(scales, rows)
  claim if succeeds { stands_for(scales, setting, result) }
  claim if are_ordinary(scales) and is_point(scales, setting) { succeeds }
  claim never fails :missing_parent(_)

  if setting.size != scales.size { fail :wrong_size }
  var key = List<Node>()
  key.reserve(lanes * rows.size)
  for group, row in rows {
    invariant key.size == lanes * group
    invariant every axis in 0..min(key.size, setting.size) {
      scales[axis].stands_for(setting[axis], key[axis])
    }

    key.extend(row.nodes_at(row_of(setting, group)) else return key_axis_by_axis(scales, setting))
  }

  key.truncate(setting.size)
  key
}

// Takes over wherever a row has no answer. That's for every setting of a grid with a notched axis,
// and for any that's refused, since only this can name the axis at fault.
fn key_axis_by_axis(scales: [Scale], setting: [F64]) -> List<Node> fails Problem {
  claim if succeeds { stands_for(scales, setting, result) }
  claim if are_ordinary(scales) and is_point(scales, setting) { succeeds }
  claim never fails :missing_parent(_)

  var key = List<Node>()
  for axis, place in places_of(scales, setting) {
    scale = scales[axis]
    node = scale.nearest_node(place)
    if not (scale.has(node) and scale.is_near(setting[axis], node)) { fail :off_grid(axis) }
    key.push(node)
  }

  key
}

pub fn setting_of(scales: [Scale], key: [Node]) -> List<F64> {
  require key.size == scales.size

  claim is_within(scales, result) and is_on_notches(scales, result)
  claim if is_on_grid(scales, key) { stands_for(scales, result, key) }
  claim is_setting_of(scales, result, key)

  List.filled_by(key.size, axis => scales[axis].value_of(key[axis]))
}

pub spec fn are_rows_of(scales: [Scale], rows: [ScaleRow]) -> Bool {
  rows.size == scales.size.ceil_div(lanes)
    and every group, row in rows { row.is_for(scales, group) }
}

// Whether a setting has a key's own values, bit for bit.
pub spec fn is_setting_of(scales: [Scale], setting: [F64], key: [Node]) -> Bool {
  setting.size == key.size == scales.size
    and every axis, node in key { identical(setting[axis], scales[axis].value_of(node)) }
}

pub spec fn is_within(scales: [Scale], setting: [F64]) -> Bool {
  setting.size == scales.size
    and every i, scale in scales { scale.axis.low <= setting[i] <= scale.axis.high }
}

// Whether the value for each notched axis is one of the notches that were supplied, bit for bit.
pub spec fn is_on_notches(scales: [Scale], setting: [F64]) -> Bool {
  setting.size == scales.size and every i, scale in scales {
    if scale.axis.notches is some(notches) {
      any notch in notches { identical(setting[i], notch) }
    }
  }
}

// Whether a key is a point of the grid, and a setting counts as that point.
pub spec fn stands_for(scales: [Scale], setting: [F64], key: [Node]) -> Bool {
  setting.size == key.size == scales.size
    and every axis, scale in scales { scale.stands_for(setting[axis], key[axis]) }
}

pub spec fn is_point(scales: [Scale], setting: [F64]) -> Bool {
  any key: List<Node> { stands_for(scales, setting, key) }
}

pub spec fn are_ordinary(scales: [Scale]) -> Bool {
  every scale in scales { scale.is_ordinary() }
}

// No setting stands for two points.
pub proof fn stands_for_one(scales: [Scale], setting: [F64], a: [Node], b: [Node]) {
  about stands_for(scales, setting, a), stands_for(scales, setting, b)

  require are_ordinary(scales)
  require stands_for(scales, setting, a), stands_for(scales, setting, b)

  claim a == b

  prove every axis, scale in scales { a[axis] == b[axis] } by {
    scale.stands_for_one(setting[axis], a[axis], b[axis])
  }
}

pub proof fn values_stand_for(scales: [Scale], setting: [F64], key: [Node]) {
  require is_on_grid(scales, key), is_setting_of(scales, setting, key)

  claim stands_for(scales, setting, key)
}
