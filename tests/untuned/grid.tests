// The Grid as it was before tuning, without its claims. tests/unchanged.tests compares the two.

import sparsegrid { Axis, Measurement, Problem }
import /grid/node { Node }
import /grid/scale { Scale }
import ./planner { Planner }
import ./table { Id, Table }

pub type Grid {
  scales: List<Scale>,
  table: Table,
  planner: Planner,
  // What was measured for each of the table's entries.
  drags: List<F64> = [],
  // The sum of the surpluses' sizes. No hat is higher than 1, so no prediction is larger than this.
  drag_bound: F64 = 0.0,
}

pub fn Grid.new(axes: [Axis]) -> Grid fails Problem {
  if axes.is_empty() { fail :no_axes }
  var axis_scales = List<Scale>()
  for index, axis in axes { axis_scales.push(Scale.new(axis, index)) }
  planner = Planner.new(axis_scales.map(scale => scale.finest))
  Grid { scales: axis_scales, table: Table.new(axes.size), planner }
}

pub fn Grid.resume(axes: [Axis], measurements: [Measurement], pending: [List<F64>]) -> Grid
    fails Problem {
  var grid = Grid.new(axes)
  for measurement in measurements { grid.record(measurement.setting, measurement.drag) }
  for setting in pending {
    key = key_of(grid.scales, setting)
    grid.check_parents(key)
    grid.planner.mark_suggested(key)
  }

  grid
}

pub fn Grid.axes(self) -> List<Axis> { @scales.map(scale => scale.axis) }

pub fn Grid.size(self) -> Size { @table.size() }

pub fn Grid.measurements(self) -> List<Measurement> {
  List.filled_by(@size(), id => {
    Measurement { setting: setting_of(@scales, @table.key(Id(id))), drag: @drags[id] }
  })
}

pub fn Grid.record(edit self, setting: [F64], drag: F64) -> ignorable F64 fails Problem {
  key = key_of(@scales, setting)
  if @table.has(key) { fail :already_measured }
  @check_parents(key)

  // Only the point's ancestors have hats that cover it, so the order of recording doesn't matter.
  surplus = drag - @table.interpolate(key.map(node => F64(node)))

  // Half the range is left for rounding. A NaN fails this test too.
  drag_bound = @drag_bound + surplus.abs()
  if not (drag_bound <= F64.max_value() / 2.0) { fail :bad_drag }

  // allow(slow-guard): checking the parents again is cheap beside a wind tunnel run.
  id = @table.add(key, surplus)
  @planner.note_measured(@table, id)
  @drags.push(drag)
  @drag_bound = drag_bound
  surplus
}

pub fn Grid.predict(self, setting: [F64]) -> F64 fails Problem {
  if @size() == 0 { fail :nothing_measured }
  places = places_of(@scales, setting)
  key = key_of(@scales, setting) catch _ { return @table.interpolate(places) }
  if @table.id_of(key) is some(id) { @drags[id] } else { @table.interpolate(places) }
}

pub fn Grid.suggest(edit self, count: Size, min_surprise: F64 = 0.0) -> List<List<F64>> {
  require min_surprise >= 0.0

  @planner.next_batch(@table, count, min_surprise).map(key => setting_of(@scales, key))
}

pub fn Grid.pending(self) -> List<List<F64>> {
  var settings = List<List<F64>>()
  for key in @planner.suggested {
    if not @table.has(key) { settings.push(setting_of(@scales, key)) }
  }

  settings
}

fn Grid.check_parents(self, key: [Node]) fails Problem {
  if @table.missing_parent(key) is some(parent) {
    fail :missing_parent(setting_of(@scales, parent))
  }
}

fn places_of(axis_scales: [Scale], setting: [F64]) -> List<F64> fails Problem {
  if setting.size != axis_scales.size { fail :wrong_size }
  List.filled_by(setting.size, axis => {
    axis_scales[axis].place_of(setting[axis]) else fail Problem.out_of_range(axis)
  })
}

fn key_of(axis_scales: [Scale], setting: [F64]) -> List<Node> fails Problem {
  var key = List<Node>()
  for axis, place in places_of(axis_scales, setting) {
    node = axis_scales[axis].nearest_node(place)
    if F64(node) != place { fail :off_grid(axis) }
    key.push(node)
  }

  key
}

fn setting_of(axis_scales: [Scale], key: [Node]) -> List<F64> {
  require key.size == axis_scales.size

  List.filled_by(key.size, axis => axis_scales[axis].value_of(key[axis]))
}
