// An adaptive sparse grid, which interpolates drag over many settings from few measurements.
//
// A setting is a list with one value for each axis, in the axes' order and their own units.

pub module

import ./grid/node { Node }
import ./grid/problem
import ./grid/scale as scales { Scale }
import ./grid/table as tables { Branch, Id, Table }

pub type Axis = scales.Axis
pub type Problem = problem.Problem

pub data Measurement { setting: List<F64>, drag: F64 }

pub type Grid {
  scales: List<Scale>,
  table: Table,
  // What was measured for each of the table's entries.
  drags: List<F64> = [],
  // The sum of the surpluses' sizes. No hat is higher than 1, so no prediction is larger than this.
  drag_bound: F64 = 0.0,
}

pub fn Grid.new(axes: [Axis]) -> Grid fails Problem {
  if axes.is_empty() { fail :no_axes }
  var axis_scales = List<Scale>()
  for index, axis in axes { axis_scales.push(Scale.new(axis, index)) }
  Grid { scales: axis_scales, table: Table.new(axes.size) }
}

pub fn Grid.axes(self) -> List<Axis> { @scales.map(scale => scale.axis) }

// Returns the number of measurements.
pub fn Grid.size(self) -> Size { @table.size() }

// Returns the measurements in the order that they were recorded.
pub fn Grid.measurements(self) -> List<Measurement> {
  List.filled_by(@size(), id => {
    Measurement { setting: setting_of(@scales, @table.key(Id(id))), drag: @drags[id] }
  })
}

// Adds a measurement, and returns its surplus, which is how far it is above what the coarser points
// predicted. The setting has to be a point of the grid whose parents have all been measured.
pub fn Grid.record(edit self, setting: [F64], drag: F64) -> ignorable F64 fails Problem {
  claim if fails { identical(self, old self) }

  key = key_of(@scales, setting)
  if @table.has(key) { fail :already_measured }
  if @table.missing_parent(key) is some(parent) {
    fail :missing_parent(setting_of(@scales, parent))
  }

  // Only the point's ancestors have hats that cover it, so the order of recording doesn't matter.
  var branches = List<Branch>()
  surplus = drag - @table.interpolate(key.map(node => F64(node)), edit branches)

  // Half the range is left for rounding. A NaN fails this test too.
  drag_bound = @drag_bound + surplus.abs()
  if not (drag_bound <= F64.max_value() / 2.0) { fail :bad_drag }

  _ = @table.add(key, surplus)
  @drags.push(drag)
  @drag_bound = drag_bound
  surplus
}

// Returns the interpolated drag at any setting within the ranges.
pub fn Grid.predict(self, setting: [F64]) -> F64 fails Problem {
  if @size() == 0 { fail :nothing_measured }
  var places = List.filled(@scales.size, 0.0), branches = List<Branch>()
  locate(@scales, setting, edit places)
  @table.interpolate(places, edit branches)
}

fn locate(axis_scales: [Scale], setting: [F64], edit places: [F64]) fails Problem {
  require places.size == axis_scales.size

  if setting.size != axis_scales.size { fail :wrong_size }
  for axis, scale in axis_scales {
    places[axis] = scale.place_of(setting[axis]) else fail :out_of_range(axis)
  }
}

fn key_of(axis_scales: [Scale], setting: [F64]) -> List<Node> fails Problem {
  var places = List.filled(axis_scales.size, 0.0), key = List<Node>()
  locate(axis_scales, setting, edit places)
  for axis, place in places {
    node = axis_scales[axis].nearest_node(place)
    if F64(node) != place { fail :off_grid(axis) }
    key.push(node)
  }

  key
}

fn setting_of(axis_scales: [Scale], key: [Node]) -> List<F64> {
  require key.size == axis_scales.size

  List.filled_by(key.size, axis => axis_scales[axis].value_of(key[axis]))
}
