// Rules about whole campaigns. Each function makes the calls that its claim is about. This file is
// only here for its proofs, and the package's users can't import it.

import ./sparsegrid { Grid, Measurement }

// The arguments of one call of `suggest`.
pub data Request { count: Size, min_surprise: F64, noise: F64 }

fn batch_for(edit grid: Grid, request: Request) -> List<List<F64>> {
  grid.suggest(request.count, request.min_surprise, request.noise)
}

// Everything that can change a grid.
pub type Call = suggest(Request) | record(Measurement) | drop(List<F64>) | resume

fn resumed(grid: Grid) -> Grid {
  claim if succeeds and grid.is_ordinary() { remembers(result, grid) }

  measurements = grid.measurements()
  pending = grid.pending()
  dropped = grid.dropped()
  again = Grid.resume(grid.axes(), measurements, pending, dropped)
  proof if grid.is_ordinary() { grid.is_remembered_by(again, measurements, pending, dropped) }
  again
}

spec fn remembers(later: Grid, earlier: Grid) -> Bool {
  later.is_ordinary() and every setting: List<F64> {
    if earlier.has_used(setting) { later.has_used(setting) }
  }
}

// A call that's refused is skipped.
fn make_calls(edit grid: Grid, calls: [Call]) {
  claim if (old grid).is_ordinary() { remembers(grid, old grid) }

  for call in calls {
    // Each kind of call remembers what came before it, so the whole sequence does.
    invariant if (old grid).is_ordinary() { remembers(grid, old grid) }

    match call {
      :suggest(request) => _ = batch_for(edit grid, request)
      :record(measurement) => _ = grid.record(measurement.setting, measurement.drag) catch _ {
        continue
      }
      :drop(setting) => grid.drop(setting) catch _ { continue }
      :resume => grid = resumed(grid) catch _ { continue }
    }
  }
}

// No setting is suggested twice, whatever happens in between.
pub fn suggest_twice(
  edit grid: Grid,
  first: Request,
  between: [Call],
  second: Request,
) -> (List<List<F64>>, List<List<F64>>) {
  claim if (old grid).is_ordinary() {
    every earlier in result.0 {
      every later in result.1 { earlier != later }
    }
  }

  earlier = batch_for(edit grid, first)
  make_calls(edit grid, between)
  prove every a in earlier {
    every b: List<F64> {
      if a == b and grid.has_used(a) { grid.has_used(b) }
    }
  } by {
    grid.uses_equal_settings(a, b)
  }

  (earlier, batch_for(edit grid, second))
}

// A setting that has been measured is never suggested, whatever happens in between.
pub fn record_then_suggest(
  edit grid: Grid,
  measurement: Measurement,
  between: [Call],
  request: Request,
) -> List<List<F64>> {
  claim if succeeds and (old grid).is_ordinary() {
    every setting in result { setting != measurement.setting }
  }

  grid.record(measurement.setting, measurement.drag)
  make_calls(edit grid, between)
  prove every b: List<F64> {
    if measurement.setting == b and grid.has_used(measurement.setting) { grid.has_used(b) }
  } by {
    grid.uses_equal_settings(measurement.setting, b)
  }

  batch_for(edit grid, request)
}

// A measurement is given back, whatever has been suggested and recorded since. This returns the
// prediction, or none if that's refused.
pub fn record_then_predict(
  edit grid: Grid,
  measurement: Measurement,
  later: [(Size, Measurement)],
) -> F64? {
  claim if succeeds and (old grid).is_ordinary() {
    result is some(prediction) and identical(prediction, measurement.drag)
  }

  grid.record(measurement.setting, measurement.drag)
  for (count, other) in later {
    invariant any surplus: F64 { grid.holds(measurement.setting, measurement.drag, surplus) }

    _ = grid.suggest(count)
    _ = grid.record(other.setting, other.drag) catch _ { continue }
  }

  prediction = grid.predict(measurement.setting) catch _ { return none }
  prediction
}

// A drop changes no measurement, whether or not it's refused. This returns them before and after.
pub fn measurements_around_drop(
  edit grid: Grid,
  setting: [F64],
) -> (List<Measurement>, List<Measurement>) {
  claim identical(result.0, result.1)

  before = grid.measurements()
  grid.drop(setting) catch _ {}
  (before, grid.measurements())
}

// Nor does it change a prediction, or whether there is one.
pub fn predictions_around_drop(edit grid: Grid, setting: [F64], at: [F64]) -> (F64?, F64?) {
  claim identical(result.0, result.1)

  before = prediction_at(grid, at)
  grid.drop(setting) catch _ {}
  (before, prediction_at(grid, at))
}

fn prediction_at(grid: Grid, setting: [F64]) -> F64? {
  prediction = grid.predict(setting) catch _ { return none }
  prediction
}

// A drop takes that test off the pending list, and leaves the others as they were, in their order.
pub fn pending_around_drop(edit grid: Grid, setting: [F64]) -> (List<List<F64>>, List<List<F64>>) {
  claim if succeeds {
    any at, listed in result.0 {
      grid.is_same_point(listed, setting)
        and identical(result.1, result.0[..at] + result.0[at + 1..])
    }
  }

  before = grid.pending()
  grid.drop(setting)
  after = grid.pending()
  proof grid.lists_one_fewer(old grid, setting, before, after)
  (before, after)
}

// A batch goes on the end of the pending list. This returns the list before, the batch, and the
// list after.
pub fn pending_around_suggest(
  edit grid: Grid,
  request: Request,
) -> (List<List<F64>>, List<List<F64>>, List<List<F64>>) {
  claim identical(result.2, result.0 + result.1)

  before = grid.pending()
  batch = batch_for(edit grid, request)
  after = grid.pending()
  (before, batch, after)
}

// Recording a test takes it off the pending list if it's there, and leaves the others in their
// order.
pub fn pending_around_record(
  edit grid: Grid,
  measurement: Measurement,
) -> (List<List<F64>>, List<List<F64>>) {
  claim if succeeds and (old grid).is_ordinary() {
    if (old grid).has_pending(measurement.setting) {
      any at, listed in result.0 {
        grid.is_same_point(listed, measurement.setting)
          and identical(result.1, result.0[..at] + result.0[at + 1..])
      }
    } else {
      identical(result.1, result.0)
    }
  }

  before = grid.pending()
  grid.record(measurement.setting, measurement.drag)
  after = grid.pending()
  proof if grid.is_ordinary() and (old grid).has_pending(measurement.setting) {
    grid.lists_one_fewer(old grid, measurement.setting, before, after)
  }

  (before, after)
}
