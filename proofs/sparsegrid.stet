// Carries what's proved of one axis's values, and of the table's sums, over to the whole grid.

part of sparsegrid

// The surface that's interpolated between the measurements passes through each of them, but for two
// roundings. So answering a measured setting with its own drag doesn't hide a wrong surplus.
pub proof fn Grid.sum_meets_measurement(self, places: [F64], setting: [F64], id: Size) {
  require id < @drags.size, is_at(places, @table.keys[id]), setting.size == places.size

  claim is_within_rounding(@table.interpolate(places, setting), @drags[id], @table.surpluses()[id])

  adding_back_rounds_twice(@table.predictions[id], @drags[id])
}

// Whether a sum is within a 10^15th of the larger of a drag and its surplus. The prover only
// follows rounding in numbers of moderate size, so this says nothing if either is over 1e50.
spec fn is_within_rounding(sum: F64, drag: F64, surplus: F64) -> Bool {
  size = max(max(drag.abs(), surplus.abs()), 1e-50)
  if drag.abs() <= 1e50 and surplus.abs() <= 1e50 {
    (sum - drag).abs() <= 1e-15 * size
  } else {
    true
  }
}

proof fn adding_back_rounds_twice(predicted: F64, drag: F64) {
  spec surplus = drag - predicted
  claim is_within_rounding(predicted + surplus, drag, surplus)
  claim is_within_rounding(drag - 0.0, drag, drag - 0.0)

  if drag.abs() <= 1e50 and surplus.abs() <= 1e50 {
    roundings_are_small(predicted, drag, max(max(drag.abs(), surplus.abs()), 1e-50))
  }
}

proof fn roundings_are_small(predicted: F64, drag: F64, size: F64) {
  require -1e50 <= drag <= 1e50, 1e-50 <= size <= 1e50
  require -size <= drag <= size, -size <= drag - predicted <= size

  spec sum = predicted + (drag - predicted)
  claim (sum - drag).abs() <= 1e-15 * size

  prove (sum - drag).abs() <= 1e-15 * size by {
    cases drag - predicted >= 0.0
    cases sum >= 0.0
  }
}

// Resuming a grid from its own lists forgets nothing that it has measured or suggested.
pub proof fn Grid.is_remembered_by(
  self,
  resumed: Grid,
  measurements: [Measurement],
  pending: [List<F64>],
  dropped: [List<F64>],
) {
  require @is_ordinary(), identical(resumed.axes(), @axes())
  require @is_listed_in(measurements, pending, dropped)
  require every measurement in measurements { resumed.has_measured(measurement.setting) }
  require every setting in pending { resumed.has_suggested(setting) }
  require every setting in dropped {
    resumed.has_dropped(setting) or resumed.has_measured(setting)
  }

  claim resumed.is_ordinary()
  claim every setting: List<F64> {
    if @has_used(setting) { resumed.has_used(setting) }
  }

  prove identical(resumed.scales, @scales)
}

pub spec fn Grid.is_listed_in(
  self,
  measurements: [Measurement],
  pending: [List<F64>],
  dropped: [List<F64>],
) -> Bool {
  measurements.size == @table.keys.size
    and (every id, key in @table.keys { stands_for(@scales, measurements[id].setting, key) })
    and every key in @sheet.suggested {
      @table.keys.has(key)
        or (any setting in pending { stands_for(@scales, setting, key) })
        or any setting in dropped { stands_for(@scales, setting, key) }
    }
}

// Equal settings needn't be identical, since 0 equals -0.
pub proof fn Grid.uses_equal_settings(self, a: [F64], b: [F64]) {
  claim if a == b and @has_used(a) { @has_used(b) }

  prove every key: List<Node> {
    if a == b and stands_for(@scales, a, key) { stands_for(@scales, b, key) }
  }
}

// What holds of the pending keys holds of the settings that are listed for them.
pub proof fn Grid.lists_one_fewer(
  self,
  before: Grid,
  setting: [F64],
  was: [List<F64>],
  now: [List<F64>],
) {
  require @has_settled(setting, before), before.is_pending_list(was), @is_pending_list(now)

  claim any at, listed in was {
    @is_same_point(listed, setting) and identical(now, was[..at] + was[at + 1..])
  }

  keys = before.sheet.pending.keys
  prove every at, key in keys {
    if stands_for(@scales, setting, key) and @sheet.pending.keys == keys[..at] + keys[at + 1..] {
      @is_same_point(was[at], setting) and identical(now, was[..at] + was[at + 1..])
    }
  } by {
    if stands_for(@scales, setting, key) and @sheet.pending.keys == keys[..at] + keys[at + 1..] {
      values_stand_for(@scales, was[at], key)
      prove every i in at..now.size { identical(now[i], was[i + 1]) }
    }
  }
}
