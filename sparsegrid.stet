// An adaptive sparse grid, which interpolates drag over many settings from few measurements, and
// suggests which ones to take next.
//
// A setting is a list with one value for each axis, in the axes' order and their own units.

pub module

part proofs/sparsegrid

import json { Json }
import ./grid/atlas { Atlas }
import ./grid/backlog { Backlog }
import ./grid/lineage { has_parents, is_at, is_in_order, is_on_grid }
import ./grid/node { Node, center }
import ./grid/planner { Planner, is_called_for }
import ./grid/problem
import ./grid/run_sheet { RunSheet }
import ./grid/scale as scales { Scale, ScaleRow, lanes }
import ./grid/setting {
  are_ordinary, are_rows_of, is_on_notches, is_setting_of, is_within, key_of, places_of, setting_of,
  stands_for, values_stand_for,
}
import ./grid/table as tables { Id, Table }

pub type Axis = scales.Axis
pub type Problem = problem.Problem

pub data Measurement is Json { setting: List<F64>, drag: F64 }

pub type Grid {
  scales: List<Scale>,
  scale_rows: List<ScaleRow>,
  table: Table,
  // This speeds up predictions. A table that's too large or too deep has none.
  atlas: Atlas? = none,
  // The size at which the atlas is next built afresh, with regions that suit the newer points.
  atlas_due: Int = 1,
  planner: Planner,
  sheet: RunSheet = RunSheet.new(),
  // What was measured for each of the table's entries.
  drags: List<F64> = [],
  // The sum of the surpluses' sizes. No hat is higher than 1, so no prediction is larger than this.
  drag_bound: F64 = 0.0,
}
  claim @scales.size > 0 and are_rows_of(@scales, @scale_rows)
  claim @table.axis_count == @scales.size and @drags.size == @table.keys.size
  claim if @atlas is some(atlas) { atlas.axis_count() == @scales.size and atlas.is_begun() }
  claim if @atlas is some(atlas) { atlas.has_first_scale(@scales[0]) }
  claim identical(@planner.scales, @scales)
  claim @planner.is_for(@table)
  claim @sheet.measured == @table.keys
  claim every key in @sheet.suggested { is_on_grid(@scales, key) }

  // A surplus is its measurement, less what the coarser points predicted.
  claim every id, drag in @drags {
    identical(@table.surpluses()[id], drag - @table.predictions[id])
  }

  // The ranges stay as they were supplied.
  claim every pub method { identical(@scales, old @scales) }

  // A setting that has been measured or suggested is never forgotten.
  claim every pub method {
    every setting: List<F64> {
      if (old self).has_used(setting) { @has_used(setting) }
    }
  }

  // Nor is what was measured there.
  claim every pub method {
    (old @table.keys).is_prefix_of(@table.keys) and every id, drag in old @drags {
      identical(@drags[id], drag)
        and identical(@table.surpluses()[id], (old @table).surpluses()[id])
    }
  }

  // One that can be recorded stays that way until it has been, so the order doesn't matter.
  claim every pub method {
    every setting: List<F64> {
      if (old self).is_ready_for(setting) { @is_ready_for(setting) or @has_measured(setting) }
    }
  }

pub fn Grid.new(axes: [Axis]) -> Grid fails Problem {
  claim if succeeds { identical(result.axes(), axes) }

  if axes.is_empty() { fail :no_axes }
  var axis_scales = List<Scale>()
  for index, axis in axes { axis_scales.push(Scale.new(axis, index)) }
  planner = Planner.new(axis_scales)
  scale_rows = List.filled_by(axes.size.ceil_div(lanes), group => ScaleRow.new(axis_scales, group))
  table = Table.new(axis_scales.map(scale => scale.notches))
  Grid { scales: axis_scales, scale_rows, table, planner }
}

// Rebuilds a grid from what its `axes`, `measurements`, `pending` and `dropped` returned, so that a
// campaign can carry on in another run of the program without any setting being suggested again.
// Leave out `dropped` only if no test has been dropped.
//
// The measurements can be in any order. They count as recorded by always taking next the earliest
// one listed whose parents are in.
pub fn Grid.resume(
  axes: [Axis],
  measurements: [Measurement],
  pending: [List<F64>],
  dropped: [List<F64>] = [],
) -> Grid fails Problem {
  claim if succeeds { identical(result.axes(), axes) }
  claim if succeeds {
    every measurement in measurements { result.has_measured(measurement.setting) }
  }

  claim if succeeds {
    (every setting in pending { result.has_suggested(setting) })
      and every setting in dropped { result.has_dropped(setting) or result.has_measured(setting) }
  }

  claim if succeeds {
    result.drags.size == measurements.size
      and every measurement in measurements { result.has_recorded(measurement) }
  }

  // A list that has parents before their children keeps its order.
  claim if succeeds and result.is_ordinary() and has_parents_first(result.scales, measurements) {
    result.is_in_order_of(measurements)
  }

  var grid = Grid.new(axes)

  // The lists have a little to spare, or the next measurement would double them all.
  room = measurements.size + measurements.size / 16
  grid.table.reserve(room)
  grid.drags.reserve(room)
  grid.add_all(measurements)

  grid.restore_suggestions(pending, dropped)
  grid.build_atlas()
  grid
}

fn Grid.restore_suggestions(edit self, pending: [List<F64>], dropped: [List<F64>]) fails Problem {
  claim if succeeds {
    (every setting in pending { @has_suggested(setting) })
      and every setting in dropped { @has_dropped(setting) or @has_measured(setting) }
  }

  for done, setting in pending {
    invariant every i in 0..done { @has_suggested(pending[i]) }

    @restore_suggestion(setting)
  }

  for done, setting in dropped {
    invariant every i in 0..done { @has_dropped(dropped[i]) or @has_measured(dropped[i]) }

    _ = @sheet.drop(@restore_suggestion(setting))
  }
}

// Notes a setting that was suggested before a resume, and returns its key.
fn Grid.restore_suggestion(edit self, setting: [F64]) -> ignorable List<Node> fails Problem {
  claim every key in old @sheet.suggested { @sheet.suggested.has(key) }
  claim if succeeds {
    stands_for(@scales, setting, result) and @sheet.suggested.has(result)
  }

  key = key_of(@scales, @scale_rows, setting)
  @check_parents(key)
  @sheet.restore(@table, key)
  key
}

pub fn Grid.axes(self) -> List<Axis> { @scales.map(scale => scale.axis) }

// Returns the number of measurements.
pub fn Grid.size(self) -> Size { @table.size() }

// Returns the measurements in the order that they were recorded.
pub fn Grid.measurements(self) -> List<Measurement> {
  claim result.size == @table.keys.size
  claim every measurement in result { is_on_notches(@scales, measurement.setting) }
  claim every id, key in @table.keys {
    stands_for(@scales, result[id].setting, key) and identical(result[id].drag, @drags[id])
  }

  middle = @scales.map(scale => scale.value_of(center))
  List.filled_by(@size(), id => {
    var setting = copy middle
    @table.write_refined(Id(id), edit setting, (axis, node) => @scales[axis].value_of(node))
    proof values_stand_for(@scales, setting, @table.keys[id])
    Measurement { setting, drag: @drags[id] }
  })
}

// Adds a measurement, and returns its surplus, which is how far it is above what the coarser points
// predicted. The setting has to be a point of the grid whose parents have all been measured.
pub fn Grid.record(edit self, setting: [F64], drag: F64) -> ignorable F64 fails Problem {
  claim if fails { identical(self, old self) }
  claim if succeeds { (old self).is_ready_for(setting) and @has_measured(setting) }
  claim if succeeds { @holds(setting, drag, result) }
  claim if succeeds and @is_ordinary() { @has_ticked_off(setting, old self) }
  claim if @is_ordinary() and (old self).is_ready_for(setting) { succeeds or fails :bad_drag }

  surplus = @add(setting, drag)
  id = Id(@size() - 1)
  if @size() >= @atlas_due {
    @build_atlas()
  } else if edit @atlas is some(atlas) and not atlas.add(@table, id) {
    @build_atlas()
  }

  surplus
}

fn Grid.build_atlas(edit self) {
  // The old one is freed first.
  @atlas = none
  @atlas = Atlas.of(@table, @scales)
  @atlas_due = @size() + @size() / 2 + 16
}

// Records measurements that may be in any order, but leaves the atlas to the caller.
fn Grid.add_all(edit self, measurements: [Measurement]) fails Problem {
  proved require @drags.size == 0
  spec keeps_order = (old self).is_ordinary() and has_parents_first(old @scales, measurements)
  claim if succeeds {
    @drags.size == measurements.size
      and every measurement in measurements { @has_recorded(measurement) }
  }

  claim if succeeds and keeps_order { @is_in_order_of(measurements) }

  var backlog = Backlog.new()
  for done, measurement in measurements {
    invariant @drags.size + backlog.held.size == done
    invariant if keeps_order {
      backlog.held.size == 0 and @is_in_order_of(measurements[..done])
    }

    invariant every at, _ in backlog.held { at < done }
    invariant every at in 0..done { backlog.held.has(at) or @has_recorded(measurements[at]) }

    _ = @add(measurement.setting, measurement.drag) catch :missing_parent(_) {
      backlog.hold(@table, done, key_of(@scales, @scale_rows, measurement.setting))
      continue
    }

    while backlog.release_next(@table) is some(next) {
      invariant @drags.size + backlog.held.size == done + 1
      invariant if keeps_order {
        backlog.held.size == 0 and @is_in_order_of(measurements[..done + 1])
      }

      invariant every at, _ in backlog.held { at < done }
      invariant every at in 0..=done { backlog.held.has(at) or @has_recorded(measurements[at]) }

      @add(measurements[next].setting, measurements[next].drag)
    }
  }

  if backlog.unlisted_parent() is some(parent) { fail :missing_parent(setting_of(@scales, parent)) }
}

// Records a measurement, but leaves the atlas to the caller.
fn Grid.add(edit self, setting: [F64], drag: F64) -> ignorable F64 fails Problem {
  claim if fails { identical(self, old self) }
  claim if succeeds { @has_added(setting, old self) }
  claim if fails :missing_parent(_) {
    any key: List<Node> {
      stands_for(@scales, setting, key) and not has_parents(@table.keys, key)
    }
  }

  claim if succeeds and @is_ordinary() { @has_ticked_off(setting, old self) }
  claim if succeeds {
    identical(@drags, old @drags + [drag])
      and identical(@table.surpluses(), (old @table).surpluses() + [result])
  }

  claim if @is_ordinary() and (old self).is_ready_for(setting) { succeeds or fails :bad_drag }

  key = key_of(@scales, @scale_rows, setting)
  opening = @table.opening_at(key) else {
    @check_parents(key)
    fail :already_measured
  }

  // Only the point's ancestors have hats that cover it, so the order of recording doesn't matter.
  surplus = drag - opening.predicted

  // Half the range is left for rounding. A NaN fails this test too.
  drag_bound = @drag_bound + surplus.abs()
  if not (drag_bound <= F64.max_value() / 2.0) { fail :bad_drag }

  id = @table.add(opening, surplus)
  @planner.note_measured(@table, id)
  @sheet.note_measured(key)
  @drags.push(drag)
  @drag_bound = drag_bound
  surplus
}

// Returns the interpolated drag at any setting within the ranges.
pub fn Grid.predict(self, setting: [F64]) -> F64 fails Problem {
  claim never panics

  // A setting that has been measured gives its measurement back, whatever its neighbors' are.
  claim every drag: F64 {
    every surplus: F64 {
      if @is_ordinary() and @holds(setting, drag, surplus) { succeeds and identical(result, drag) }
    }
  }

  // A measured setting is on a node, so the atlas's quick path never answers it.
  prove every key in @table.keys {
    if @is_ordinary() and stands_for(@scales, setting, key) {
      @scales[0].is_surely_on_node(setting[0])
    }
  }

  if @atlas is some(atlas) and atlas.predict(setting) is some(drag) { return drag }
  if @size() == 0 { fail :nothing_measured }
  places = places_of(@scales, setting)

  // Adding up a point's terms would lose its drag beside a far larger one, whose surplus cancels.
  if @table.point_at(places) is some(id) { return @drags[id] }
  if @atlas is some(atlas) { return atlas.interpolate(@table.notches, places, setting) }
  @table.interpolate(places, setting)
}

// Returns up to `count` settings to measure next, starting with those that follow up the largest
// surprises. A surprise is the size of a surplus, and one under `min_surprise` isn't followed up.
//
// `noise` is a size that every reading's error stays under. At a setting that's off center on k
// axes, those errors can add up to 2^k times that, so a smaller surprise there isn't followed up
// either. One that's passed over can still be followed up by a later batch.
//
// Each setting can be recorded straight away, in any order, and is never suggested again. So a
// batch is short if the rest would depend on results that aren't in yet, and the first is just the
// center.
pub fn Grid.suggest(
  edit self,
  count: Size,
  min_surprise: F64 = 0.0,
  noise: F64 = 0.0,
) -> List<List<F64>> {
  require min_surprise >= 0.0, noise >= 0.0

  claim result.size <= count
  claim every setting in result {
    is_within(@scales, setting) and is_on_notches(@scales, setting)
  }

  // Each one is unmeasured and has all its parents, so it can be recorded now.
  claim every setting in result { @is_ready_for(setting) and @has_suggested(setting) }

  claim @has_queued(result, old self)

  // Once the center is in, no test is drawn by a surprise that doesn't count.
  claim @size() == 0 or every setting in result { @has_cause_for(setting, min_surprise, noise) }

  // None has been measured or suggested before, and no two are the same.
  claim if @is_ordinary() {
    (every setting in result { not (old self).has_used(setting) }) and every j in 0..result.size {
      every i in 0..j { result[i] != result[j] }
    }
  }

  keys = @planner.next_batch(@table, edit @sheet, count, min_surprise, noise)
  settings = keys.map(key => setting_of(@scales, key))
  prove every i, key in keys { stands_for(@scales, settings[i], key) }
  prove every j in 0..keys.size {
    every i in 0..j {
      if settings[i] == settings[j] { stands_for(@scales, settings[j], keys[i]) }
    }
  }

  settings
}

// Returns the settings that have been suggested and not yet recorded or dropped, oldest first.
pub fn Grid.pending(self) -> List<List<F64>> {
  claim @is_pending_list(result)
  claim every setting in result { is_on_notches(@scales, setting) }
  claim every key in @sheet.suggested {
    @table.keys.has(key)
      or @sheet.dropped.keys.has(key)
      or any setting in result { stands_for(@scales, setting, key) }
  }

  @sheet.pending.list().map(key => setting_of(@scales, key))
}

// Takes a test that can't be run off the pending list. It isn't suggested again, and the finer
// points that depend on it still wait. If it's run after all, it can be recorded as usual.
//
// To resume the campaign later, save `dropped` beside its other lists.
pub fn Grid.drop(edit self, setting: [F64]) fails Problem {
  claim if fails { identical(self, old self) }
  claim identical(self, Grid { ..old self, sheet: @sheet })
  claim @sheet.suggested == old @sheet.suggested
  claim if succeeds { @has_struck_off(setting, old self) }
  claim if succeeds { (old self).has_pending(setting) and @has_dropped(setting) }
  claim if @is_ordinary() and (old self).has_pending(setting) { succeeds }

  if not @sheet.drop(key_of(@scales, @scale_rows, setting)) { fail :not_pending }
}

// Returns the settings that have been dropped and not recorded since, in the order of dropping.
pub fn Grid.dropped(self) -> List<List<F64>> {
  claim every setting in result { is_on_notches(@scales, setting) }
  claim every key in @sheet.dropped.keys {
    any setting in result { stands_for(@scales, setting, key) }
  }

  @sheet.dropped.list().map(key => setting_of(@scales, key))
}

fn Grid.check_parents(self, key: [Node]) fails Problem {
  claim if key.size == @scales.size { fails == not has_parents(@table.keys, key) }

  if @table.missing_parent(key) is some(parent) {
    fail :missing_parent(setting_of(@scales, parent))
  }
}

// Whether each range's ends are within 1e50 of zero, and at least 1e-50 apart.
pub spec fn Grid.is_ordinary(self) -> Bool { are_ordinary(@scales) }

pub spec fn Grid.has_measured(self, setting: [F64]) -> Bool {
  any key in @table.keys { stands_for(@scales, setting, key) }
}

// Whether this drag was recorded for a setting, and had this surplus.
pub spec fn Grid.holds(self, setting: [F64], drag: F64, surplus: F64) -> Bool {
  any id, key in @table.keys {
    stands_for(@scales, setting, key)
      and identical(@drags[id], drag)
      and identical(@table.surpluses()[id], surplus)
  }
}

pub spec fn Grid.has_recorded(self, measurement: Measurement) -> Bool {
  any id, key in @table.keys {
    stands_for(@scales, measurement.setting, key) and identical(@drags[id], measurement.drag)
  }
}

spec fn Grid.is_in_order_of(self, measurements: [Measurement]) -> Bool {
  @table.keys.size == measurements.size and every id, measurement in measurements {
    stands_for(@scales, measurement.setting, @table.keys[id])
      and identical(@drags[id], measurement.drag)
  }
}

spec fn has_parents_first(axis_scales: [Scale], measurements: [Measurement]) -> Bool {
  any keys: List<List<Node>> {
    keys.size == measurements.size and is_in_order(keys) and every id, measurement in measurements {
      stands_for(axis_scales, measurement.setting, keys[id])
    }
  }
}

pub spec fn Grid.has_suggested(self, setting: [F64]) -> Bool {
  any key in @sheet.suggested { stands_for(@scales, setting, key) }
}

pub spec fn Grid.has_dropped(self, setting: [F64]) -> Bool {
  any key in @sheet.dropped.keys { stands_for(@scales, setting, key) }
}

pub spec fn Grid.has_pending(self, setting: [F64]) -> Bool {
  any key in @sheet.pending.keys { stands_for(@scales, setting, key) }
}

pub spec fn Grid.is_pending_list(self, settings: [List<F64>]) -> Bool {
  settings.size == @sheet.pending.keys.size
    and every i, key in @sheet.pending.keys { is_setting_of(@scales, settings[i], key) }
}

// Whether the pending tests are those from before, in their order, but for this setting's.
pub spec fn Grid.has_struck_off(self, setting: [F64], before: Grid) -> Bool {
  keys = before.sheet.pending.keys
  identical(@scales, before.scales) and any at, key in keys {
    stands_for(@scales, setting, key) and @sheet.pending.keys == keys[..at] + keys[at + 1..]
  }
}

// The same if the setting was pending. If it wasn't, the pending tests are just those from before.
pub spec fn Grid.has_ticked_off(self, setting: [F64], before: Grid) -> Bool {
  if before.has_pending(setting) {
    @has_struck_off(setting, before)
  } else {
    @sheet.pending.keys == before.sheet.pending.keys
  }
}

// Whether the pending tests are those from before, and then this batch.
pub spec fn Grid.has_queued(self, batch: [List<F64>], before: Grid) -> Bool {
  keys = before.sheet.pending.keys
  keys.is_prefix_of(@sheet.pending.keys)
    and @sheet.pending.keys.size == keys.size + batch.size
    and every i, setting in batch {
      is_setting_of(@scales, setting, @sheet.pending.keys[keys.size + i])
    }
}

// Whether a setting is an end of a range, or is needed to follow up a surprise that counts.
pub spec fn Grid.has_cause_for(self, setting: [F64], min_surprise: F64, noise: F64) -> Bool {
  any key in @sheet.suggested {
    stands_for(@scales, setting, key) and is_called_for(@table, key, min_surprise, noise)
  }
}

pub spec fn Grid.has_used(self, setting: [F64]) -> Bool {
  @has_measured(setting) or @has_suggested(setting)
}

// Whether a setting is a point of the grid that's unmeasured, and whose parents are all measured.
pub spec fn Grid.is_ready_for(self, setting: [F64]) -> Bool {
  any key: List<Node> { stands_for(@scales, setting, key) and @table.can_add(key) }
}

// Whether the grid has the points that it had before, and then just the one for this setting.
spec fn Grid.has_added(self, setting: [F64], before: Grid) -> Bool {
  @table.keys.last() is some(key)
    and @table.keys == before.table.keys + [key]
    and stands_for(@scales, setting, key)
    and before.table.can_add(key)
    and @sheet.suggested == before.sheet.suggested
}

pub spec fn Grid.is_same_point(self, a: [F64], b: [F64]) -> Bool {
  any key: List<Node> { stands_for(@scales, a, key) and stands_for(@scales, b, key) }
}
