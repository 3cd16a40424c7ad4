// How a measurement gets into the table, the planner, the run sheet and the atlas.

part of sparsegrid

// Records a measurement, but leaves the atlas to the caller.
fn Grid.add(edit self, setting: [F64], drag: F64) -> ignorable F64 fails Problem {
  claim if fails { identical(self, old self) }
  claim if succeeds { @has_added(setting, old self) }
  claim if fails :missing_parent(_) {
    any key: List<Node> {
      stands_for(@scales, setting, key) and not has_parents(@table.keys, key)
    }
  }

  claim if succeeds and @is_ordinary() { @has_settled_if_pending(setting, old self) }
  claim if succeeds {
    identical(@drags, old @drags + [drag])
      and identical(@table.surpluses(), (old @table).surpluses() + [result])
  }

  claim if @is_ordinary() and (old self).is_ready_for(setting) { succeeds or fails :bad_drag }

  key = key_of(@scales, @scale_rows, setting)
  opening = @table.opening_at(key) else {
    @check_parents(key)
    fail :already_measured
  }

  // Only the point's ancestors have hats that cover it, so the order of recording doesn't matter.
  surplus = drag - opening.predicted

  // Half the range is left for rounding. A NaN fails this test too.
  drag_bound = @drag_bound + surplus.abs()
  if not (drag_bound <= F64.max_value() / 2.0) { fail :bad_drag }

  id = @table.add(opening, surplus)
  @planner.note_measured(@table, id)
  @sheet.note_measured(key)
  @drags.push(drag)
  @drag_bound = drag_bound
  surplus
}

// Whether the grid has the points that it had before, and then just the one for this setting.
spec fn Grid.has_added(self, setting: [F64], before: Grid) -> Bool {
  @table.keys.last() is some(key)
    and @table.keys == before.table.keys + [key]
    and stands_for(@scales, setting, key)
    and before.table.can_add(key)
    and @sheet.suggested == before.sheet.suggested
}

fn Grid.check_parents(self, key: [Node]) fails Problem {
  claim if key.size == @scales.size { fails == not has_parents(@table.keys, key) }

  if @table.missing_parent(key) is some(parent) {
    fail :missing_parent(setting_of(@scales, parent))
  }
}

// Takes in the point that was last added.
fn Grid.update_atlas(edit self) {
  proved require @table.keys.size > 0

  // Until a new one is due, the atlas is kept as long as each point fits. A grid that has none
  // waits until then too, so that it doesn't try in vain at every measurement.
  if @size() < @atlas_due {
    edit atlas = @atlas else return
    if atlas.add(@table, Id(@table.size() - 1)) { return }
  }

  // Either its regions no longer suit the points, or this one didn't fit and has spoiled it.
  @build_atlas()
}

fn Grid.build_atlas(edit self) {
  // The old one is freed first.
  @atlas = none
  @atlas = Atlas.of(@table, @scales)
  @atlas_due = @size() + @size() / 2 + 16
}
