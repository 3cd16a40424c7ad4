// An adaptive sparse grid, which interpolates drag over many settings from few measurements, and
// suggests which ones to take next.
//
// A setting is a list with one value for each axis, in the axes' order and their own units.
//
// This file has the public calls. The terms that their claims use are in parts/terms.stet.

pub module

part parts/record, parts/resume, parts/terms, proofs/sparsegrid

import json { Json }
import ./grid/atlas { Atlas }
import ./grid/backlog { Backlog }
import ./grid/lineage { has_parents, is_at, has_parents_first, is_on_grid }
import ./grid/node { Node, center }
import ./grid/planner { Bar, Planner, is_called_for }
import ./grid/problem
import ./grid/run_sheet { RunSheet }
import ./grid/scale as scales { Scale, ScaleRow, lanes }
import ./grid/setting {
  are_ordinary, are_rows_of, is_on_notches, is_setting_of, is_within, key_of, places_of, setting_of,
  stands_for, values_stand_for,
}
import ./grid/table as tables { Id, Table }

pub type Axis = scales.Axis
pub type Problem = problem.Problem

pub data Measurement is Json { setting: List<F64>, drag: F64 }

pub type Grid {
  scales: List<Scale>,
  scale_rows: List<ScaleRow>,
  table: Table,
  // This speeds up predictions. A table that's too large or too deep has none.
  atlas: Atlas? = none,
  // The size at which the atlas is next built afresh, with regions that suit the newer points.
  atlas_due: Int = 1,
  planner: Planner,
  // The tests that are pending or dropped. Its own claims say just which those are.
  sheet: RunSheet = RunSheet.new(),
  // What was measured for each of the table's entries.
  drags: List<F64> = [],
  // The sum of the surpluses' sizes. No hat is higher than 1, so no prediction is larger than this.
  drag_bound: F64 = 0.0,
}
  claim @scales.size > 0 and are_rows_of(@scales, @scale_rows)
  claim @table.axis_count == @scales.size and @drags.size == @table.keys.size
  claim if @atlas is some(atlas) { atlas.axis_count() == @scales.size and atlas.is_begun() }
  claim if @atlas is some(atlas) { atlas.has_first_scale(@scales[0]) }
  claim identical(@planner.scales, @scales)
  claim @planner.is_for(@table)
  claim @sheet.measured == @table.keys
  claim every key in @sheet.suggested { is_on_grid(@scales, key) }

  // A surplus is its measurement, less what the coarser points predicted.
  claim every id, drag in @drags {
    identical(@table.surpluses()[id], drag - @table.predictions[id])
  }

  // The ranges stay as they were supplied.
  claim every pub method { identical(@scales, old @scales) }

  // A setting that has been measured or suggested is never forgotten.
  claim every pub method {
    every setting: List<F64> {
      if (old self).has_used(setting) { @has_used(setting) }
    }
  }

  // Nor is what was measured there.
  claim every pub method {
    (old @table.keys).is_prefix_of(@table.keys) and every id, drag in old @drags {
      identical(@drags[id], drag)
        and identical(@table.surpluses()[id], (old @table).surpluses()[id])
    }
  }

  // One that can be recorded stays that way until it has been, so the order doesn't matter.
  claim every pub method {
    every setting: List<F64> {
      if (old self).is_ready_for(setting) { @is_ready_for(setting) or @has_measured(setting) }
    }
  }

pub fn Grid.new(axes: [Axis]) -> Grid fails Problem {
  claim if succeeds { identical(result.axes(), axes) }

  if axes.is_empty() { fail :no_axes }
  var axis_scales = List<Scale>()
  for index, axis in axes { axis_scales.push(Scale.new(axis, index)) }
  planner = Planner.new(axis_scales)
  scale_rows = List.filled_by(axes.size.ceil_div(lanes), group => ScaleRow.new(axis_scales, group))
  table = Table.new(axis_scales.map(scale => scale.notches))
  Grid { scales: axis_scales, scale_rows, table, planner }
}

// Returns up to `count` settings to measure next, starting with those that follow up the largest
// surprises. A surprise is the size of a surplus, and one under `min_surprise` isn't followed up.
//
// `noise` is a size that every reading's error stays under. At a setting that's off center on k
// axes, those errors can add up to 2^k times that, so a smaller surprise there isn't followed up
// either. One that's passed over can still be followed up by a later batch.
//
// Each setting can be recorded straight away, in any order, and is never suggested again. So a
// batch is short if the rest would depend on results that aren't in yet, and the first is just the
// center.
pub fn Grid.suggest(
  edit self,
  count: Size,
  min_surprise: F64 = 0.0,
  noise: F64 = 0.0,
) -> List<List<F64>> {
  require min_surprise >= 0.0, noise >= 0.0

  claim result.size <= count
  claim every setting in result {
    is_within(@scales, setting) and is_on_notches(@scales, setting)
  }

  // Each one is unmeasured and has all its parents, so it can be recorded now.
  claim every setting in result { @is_ready_for(setting) and @has_suggested(setting) }

  claim @has_queued(result, old self)

  // Once the center is in, no test is drawn by a surprise that doesn't count.
  claim @size() == 0 or every setting in result { @has_cause_for(setting, min_surprise, noise) }

  // None has been measured or suggested before, and no two are the same.
  claim if @is_ordinary() {
    (every setting in result { not (old self).has_used(setting) }) and every j in 0..result.size {
      every i in 0..j { result[i] != result[j] }
    }
  }

  keys = @planner.next_batch(@table, edit @sheet, count, Bar { min_surprise, noise })
  settings = keys.map(key => setting_of(@scales, key))
  prove every i, key in keys { stands_for(@scales, settings[i], key) }
  prove every j in 0..keys.size {
    every i in 0..j {
      if settings[i] == settings[j] { stands_for(@scales, settings[j], keys[i]) }
    }
  }

  settings
}

// Adds a measurement, and returns its surplus, which is how far it is above what the coarser points
// predicted. The setting has to be a point of the grid whose parents have all been measured.
pub fn Grid.record(edit self, setting: [F64], drag: F64) -> ignorable F64 fails Problem {
  claim if fails { identical(self, old self) }
  claim if succeeds { (old self).is_ready_for(setting) and @has_measured(setting) }
  claim if succeeds { @holds(setting, drag, result) }
  claim if succeeds and @is_ordinary() { @has_settled_if_pending(setting, old self) }
  claim if @is_ordinary() and (old self).is_ready_for(setting) { succeeds or fails :bad_drag }

  surplus = @add(setting, drag)
  @update_atlas()
  surplus
}

// Returns the interpolated drag at any setting within the ranges.
pub fn Grid.predict(self, setting: [F64]) -> F64 fails Problem {
  claim never panics

  // A setting that has been measured gives its measurement back, whatever its neighbors' are.
  claim every drag: F64 {
    every surplus: F64 {
      if @is_ordinary() and @holds(setting, drag, surplus) { succeeds and identical(result, drag) }
    }
  }

  // A measured setting is on a node, so the atlas's quick path never answers it.
  prove every key in @table.keys {
    if @is_ordinary() and stands_for(@scales, setting, key) {
      @scales[0].is_surely_on_node(setting[0])
    }
  }

  if @atlas is some(atlas) and atlas.predict(setting) is some(drag) { return drag }
  if @size() == 0 { fail :nothing_measured }
  places = places_of(@scales, setting)

  // Adding up a point's terms would lose its drag beside a far larger one, whose surplus cancels.
  if @table.point_at(places) is some(id) { return @drags[id] }
  if @atlas is some(atlas) { return atlas.interpolate(@table.notches, places, setting) }
  @table.interpolate(places, setting)
}

// Returns the settings that have been suggested and not yet recorded or dropped, oldest first.
pub fn Grid.pending(self) -> List<List<F64>> {
  claim @is_pending_list(result)
  claim every setting in result { is_on_notches(@scales, setting) }
  claim every key in @sheet.suggested {
    @table.keys.has(key)
      or @sheet.dropped.keys.has(key)
      or any setting in result { stands_for(@scales, setting, key) }
  }

  @sheet.pending.list().map(key => setting_of(@scales, key))
}

// Takes a test that can't be run off the pending list. It isn't suggested again, and the finer
// points that depend on it still wait. If it's run after all, it can be recorded as usual.
//
// To resume the campaign later, save `dropped` beside its other lists.
pub fn Grid.drop(edit self, setting: [F64]) fails Problem {
  claim if fails { identical(self, old self) }
  claim identical(self, Grid { ..old self, sheet: @sheet })
  claim @sheet.suggested == old @sheet.suggested
  claim if succeeds { @has_settled(setting, old self) }
  claim if succeeds { (old self).has_pending(setting) and @has_dropped(setting) }
  claim if @is_ordinary() and (old self).has_pending(setting) { succeeds }

  if not @sheet.drop(key_of(@scales, @scale_rows, setting)) { fail :not_pending }
}

// Returns the settings that have been dropped and not recorded since, in the order of dropping.
pub fn Grid.dropped(self) -> List<List<F64>> {
  claim every setting in result { is_on_notches(@scales, setting) }
  claim every key in @sheet.dropped.keys {
    any setting in result { stands_for(@scales, setting, key) }
  }

  @sheet.dropped.list().map(key => setting_of(@scales, key))
}

pub fn Grid.axes(self) -> List<Axis> { @scales.map(scale => scale.axis) }

// Returns the number of measurements.
pub fn Grid.size(self) -> Size { @table.size() }

// Returns the measurements in the order that they were recorded.
pub fn Grid.measurements(self) -> List<Measurement> {
  claim result.size == @table.keys.size
  claim every measurement in result { is_on_notches(@scales, measurement.setting) }
  claim every id, key in @table.keys {
    stands_for(@scales, result[id].setting, key) and identical(result[id].drag, @drags[id])
  }

  middle = @scales.map(scale => scale.value_of(center))
  List.filled_by(@size(), id => {
    var setting = copy middle
    @table.write_off_center(Id(id), edit setting, (axis, node) => @scales[axis].value_of(node))
    proof values_stand_for(@scales, setting, @table.keys[id])
    Measurement { setting, drag: @drags[id] }
  })
}

// Rebuilds a grid from what its `axes`, `measurements`, `pending` and `dropped` returned, so that a
// campaign can carry on in another run of the program without any setting being suggested again.
// Leave out `dropped` only if no test has been dropped.
//
// The measurements can be in any order. They count as recorded by always taking next the earliest
// one listed whose parents are in.
pub fn Grid.resume(
  axes: [Axis],
  measurements: [Measurement],
  pending: [List<F64>],
  dropped: [List<F64>] = [],
) -> Grid fails Problem {
  claim if succeeds { identical(result.axes(), axes) }
  claim if succeeds {
    (every setting in pending { result.has_suggested(setting) })
      and every setting in dropped { result.has_dropped(setting) or result.has_measured(setting) }
  }

  claim if succeeds {
    result.drags.size == measurements.size
      and every measurement in measurements { result.has_recorded(measurement) }
  }

  // A list that has parents before their children keeps its order.
  claim if succeeds and result.is_ordinary() and lists_parents_first(result.scales, measurements) {
    result.has_order_of(measurements)
  }

  var grid = Grid.new(axes)

  // The lists have a little to spare, or the next measurement would double them all.
  room = measurements.size + measurements.size / 16
  grid.table.reserve(room)
  grid.drags.reserve(room)
  grid.add_all(measurements)

  grid.restore_sheet(pending, dropped)
  grid.build_atlas()
  grid
}
