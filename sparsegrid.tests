import /bench/car

// A grid gives the same answers without an atlas, so no other test would notice that it had none.
test "a usual campaign keeps its atlas, which answers a usual setting itself" {
  axes = car.axes[..each(4, 8)]
  between = axes.map(axis => axis.low + 0.3 * (axis.high - axis.low))
  var grid = Grid.new(axes)
  while grid.size() < 1000 {
    for setting in grid.suggest(20) {
      grid.record(setting, car.drag_at(setting))
      expect grid.atlas is some(atlas) and atlas.predict(between) == grid.predict(between)
    }
  }

  expect Grid.resume(axes, grid.measurements(), grid.pending()).atlas is not none
}
