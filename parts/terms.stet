// The terms that a grid's claims are written in. None of this is compiled.

part of sparsegrid

// Whether each range's ends are within 1e50 of zero, and at least 1e-50 apart.
pub spec fn Grid.is_ordinary(self) -> Bool { are_ordinary(@scales) }

pub spec fn Grid.has_measured(self, setting: [F64]) -> Bool {
  any key in @table.keys { stands_for(@scales, setting, key) }
}

// Whether this drag was recorded for a setting, and had this surplus.
pub spec fn Grid.holds(self, setting: [F64], drag: F64, surplus: F64) -> Bool {
  any id, key in @table.keys {
    stands_for(@scales, setting, key)
      and identical(@drags[id], drag)
      and identical(@table.surpluses()[id], surplus)
  }
}

pub spec fn Grid.has_recorded(self, measurement: Measurement) -> Bool {
  any id, key in @table.keys {
    stands_for(@scales, measurement.setting, key) and identical(@drags[id], measurement.drag)
  }
}

spec fn Grid.has_order_of(self, measurements: [Measurement]) -> Bool {
  @table.keys.size == measurements.size and every id, measurement in measurements {
    stands_for(@scales, measurement.setting, @table.keys[id])
      and identical(@drags[id], measurement.drag)
  }
}

spec fn lists_parents_first(axis_scales: [Scale], measurements: [Measurement]) -> Bool {
  any keys: List<List<Node>> {
    keys.size == measurements.size
      and has_parents_first(keys)
      and every id, measurement in measurements {
        stands_for(axis_scales, measurement.setting, keys[id])
      }
  }
}

pub spec fn Grid.has_suggested(self, setting: [F64]) -> Bool {
  any key in @sheet.suggested { stands_for(@scales, setting, key) }
}

pub spec fn Grid.has_dropped(self, setting: [F64]) -> Bool {
  any key in @sheet.dropped.keys { stands_for(@scales, setting, key) }
}

pub spec fn Grid.has_pending(self, setting: [F64]) -> Bool {
  any key in @sheet.pending.keys { stands_for(@scales, setting, key) }
}

pub spec fn Grid.is_pending_list(self, settings: [List<F64>]) -> Bool {
  settings.size == @sheet.pending.keys.size
    and every i, key in @sheet.pending.keys { is_setting_of(@scales, settings[i], key) }
}

// Whether this setting's test has been settled, by a drop or a measurement, and the other pending
// tests are those from before, in their order.
pub spec fn Grid.has_settled(self, setting: [F64], before: Grid) -> Bool {
  keys = before.sheet.pending.keys
  identical(@scales, before.scales) and any at, key in keys {
    stands_for(@scales, setting, key) and @sheet.pending.keys == keys[..at] + keys[at + 1..]
  }
}

// The same if the setting was pending. If it wasn't, the pending tests are just those from before.
pub spec fn Grid.has_settled_if_pending(self, setting: [F64], before: Grid) -> Bool {
  if before.has_pending(setting) {
    @has_settled(setting, before)
  } else {
    @sheet.pending.keys == before.sheet.pending.keys
  }
}

// Whether the pending tests are those from before, and then this batch.
pub spec fn Grid.has_queued(self, batch: [List<F64>], before: Grid) -> Bool {
  keys = before.sheet.pending.keys
  keys.is_prefix_of(@sheet.pending.keys)
    and @sheet.pending.keys.size == keys.size + batch.size
    and every i, setting in batch {
      is_setting_of(@scales, setting, @sheet.pending.keys[keys.size + i])
    }
}

// Whether a setting is an end of a range, or is needed to follow up a surprise that counts.
pub spec fn Grid.has_cause_for(self, setting: [F64], min_surprise: F64, noise: F64) -> Bool {
  any key in @sheet.suggested {
    stands_for(@scales, setting, key) and is_called_for(@table, key, Bar { min_surprise, noise })
  }
}

pub spec fn Grid.has_used(self, setting: [F64]) -> Bool {
  @has_measured(setting) or @has_suggested(setting)
}

// Whether a setting is a point of the grid that's unmeasured, and whose parents are all measured.
pub spec fn Grid.is_ready_for(self, setting: [F64]) -> Bool {
  any key: List<Node> { stands_for(@scales, setting, key) and @table.can_add(key) }
}

pub spec fn Grid.is_same_point(self, a: [F64], b: [F64]) -> Bool {
  any key: List<Node> { stands_for(@scales, a, key) and stands_for(@scales, b, key) }
}

// These two are former names, which are only kept for callers' claims that use them.
pub spec fn Grid.has_struck_off(self, setting: [F64], before: Grid) -> Bool {
  @has_settled(setting, before)
}

pub spec fn Grid.has_ticked_off(self, setting: [F64], before: Grid) -> Bool {
  @has_settled_if_pending(setting, before)
}
