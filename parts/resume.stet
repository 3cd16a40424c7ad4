// How a grid is rebuilt from its saved lists.

part of sparsegrid

// Records measurements that may be in any order, but leaves the atlas to the caller.
fn Grid.add_all(edit self, measurements: [Measurement]) fails Problem {
  proved require @drags.size == 0
  spec keeps_order = (old self).is_ordinary() and lists_parents_first(old @scales, measurements)
  claim if succeeds {
    @drags.size == measurements.size
      and every measurement in measurements { @has_recorded(measurement) }
  }

  claim if succeeds and keeps_order { @has_order_of(measurements) }

  var backlog = Backlog.new()
  for done, measurement in measurements {
    invariant @drags.size + backlog.held.size == done
    invariant if keeps_order {
      backlog.held.size == 0 and @has_order_of(measurements[..done])
    }

    invariant every at, _ in backlog.held { at < done }
    invariant every at in 0..done { backlog.held.has(at) or @has_recorded(measurements[at]) }

    _ = @add(measurement.setting, measurement.drag) catch :missing_parent(_) {
      backlog.hold(@table, done, key_of(@scales, @scale_rows, measurement.setting))
      continue
    }

    while backlog.release_next(@table) is some(next) {
      invariant @drags.size + backlog.held.size == done + 1
      invariant if keeps_order {
        backlog.held.size == 0 and @has_order_of(measurements[..done + 1])
      }

      invariant every at, _ in backlog.held { at < done }
      invariant every at in 0..=done { backlog.held.has(at) or @has_recorded(measurements[at]) }

      @add(measurements[next].setting, measurements[next].drag)
    }
  }

  if backlog.unlisted_parent() is some(parent) { fail :missing_parent(setting_of(@scales, parent)) }
}

// The measurements have to be in first, since a test that was measured is neither of these.
fn Grid.restore_sheet(edit self, pending: [List<F64>], dropped: [List<F64>]) fails Problem {
  claim if succeeds {
    (every setting in pending { @has_suggested(setting) })
      and every setting in dropped { @has_dropped(setting) or @has_measured(setting) }
  }

  for done, setting in pending {
    invariant every i in 0..done { @has_suggested(pending[i]) }

    @sheet.restore(@table, @key_of_test(setting))
  }

  for done, setting in dropped {
    invariant every i in 0..done { @has_dropped(dropped[i]) or @has_measured(dropped[i]) }

    key = @key_of_test(setting)
    @sheet.restore(@table, key)
    _ = @sheet.drop(key)
  }
}

// Refuses a setting that couldn't have been suggested.
fn Grid.key_of_test(self, setting: [F64]) -> List<Node> fails Problem {
  claim if succeeds { stands_for(@scales, setting, result) }

  key = key_of(@scales, @scale_rows, setting)
  @check_parents(key)
  key
}
