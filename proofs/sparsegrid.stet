// Carries what's proved of one axis's values over to whole settings.

part of sparsegrid

// No setting stands for two points.
proof fn stands_for_one(axis_scales: [Scale], setting: [F64], a: [Node], b: [Node]) {
  about stands_for(axis_scales, setting, a), stands_for(axis_scales, setting, b)

  require are_ordinary(axis_scales)
  require stands_for(axis_scales, setting, a), stands_for(axis_scales, setting, b)

  claim a == b

  prove every axis, scale in axis_scales { a[axis] == b[axis] } by {
    scale.stands_for_one(setting[axis], a[axis], b[axis])
  }
}
