// Compares the package with its untuned version. Every answer has to be the same to the last bit.
import random
import sparsegrid { Axis, Grid, Problem }
import /bench/car
import ./untuned/grid as untuned

type Pair { fast: Grid, untuned: untuned.Grid, rng: random.Rng }

fn Pair.new(axes: [Axis], seed: Int) -> Pair {
  Pair { fast: Grid.new(axes), untuned: untuned.Grid.new(axes), rng: random.new(seed) }
}

// Bits are compared, so that 0 and -0 differ.
type Outcome = bits(u64) | refused(Problem)

fn outcome_of(call: fn() -> F64 fails Problem) -> Outcome {
  value = call() catch problem { return :refused(problem) }
  :bits(value.bits())
}

fn Pair.suggest(edit self, count: Size, min_surprise: F64 = 0.0) -> List<List<F64>> {
  batch = @fast.suggest(count, min_surprise)
  expect batch == @untuned.suggest(count, min_surprise)
  batch
}

fn Pair.record(edit self, setting: [F64], drag: F64) {
  fast = outcome_of(() => @fast.record(setting, drag))
  expect fast == outcome_of(() => @untuned.record(setting, drag))
}

fn Pair.predict(self, setting: [F64]) {
  expect outcome_of(() => @fast.predict(setting)) == outcome_of(() => @untuned.predict(setting))
}

fn Pair.resume(edit self) {
  expect @fast.measurements() == @untuned.measurements() and @fast.pending() == @untuned.pending()
  @fast = Grid.resume(@fast.axes(), @fast.measurements(), @fast.pending())
  @untuned = untuned.Grid.resume(@untuned.axes(), @untuned.measurements(), @untuned.pending())
}

fn Pair.scattered_setting(edit self) -> List<F64> {
  @fast.axes().map(axis => axis.low + @rng.float() * (axis.high - axis.low))
}

// Returns a value on a position of any level, or up to a few dozen roundings from one, or a bad
// one.
fn awkward_value(axis: Axis, edit rng: random.Rng) -> F64 {
  if rng.chance(0.03) {
    return [F64.nan(), F64.infinity(), -1e308, -0.0][rng.below(4)]
  }

  steps = 1 << rng.below(if rng.chance(0.8) { 5 } else { 32 })
  value = axis.low + (axis.high - axis.low) * (F64(rng.below(steps + 1)) / F64(steps))
  rounding = F64.epsilon() * max(axis.low.abs(), axis.high.abs())
  if rng.chance(0.4) { value } else { value + F64(rng.between(-32, 32)) / 2.0 * rounding }
}

// Makes some predictions, and tries to record a setting that wasn't suggested.
fn Pair.probe(edit self) {
  axes = @fast.axes()
  for _ in 0..3 {
    var setting = @scattered_setting()
    @predict(setting)
    axis = @rng.below(axes.size)
    setting[axis] = awkward_value(axes[axis], edit @rng)
    @predict(setting)
  }

  var stray = axes.map(axis => axis.low + (axis.high - axis.low) / 2.0)
  for _ in 0..@rng.below(4) {
    axis = @rng.below(axes.size)
    stray[axis] = awkward_value(axes[axis], edit @rng)
  }

  if @rng.chance(0.05) { stray.pop() }
  @predict(stray)
  @record(stray, [0.0, 0.4, -0.0, F64.nan(), 1e308][@rng.below(5)])
}

test "the benchmark's campaigns are unchanged" {
  set_time_limit(120s)
  (axis_count, size) = each((4, 500), (8, 5000))
  var pair = Pair.new(car.axes[..axis_count], 1), batch_count = 0
  while pair.fast.size() < size {
    for setting in pair.suggest(20) { pair.record(setting, car.drag_at(setting)) }
    batch_count += 1
    if batch_count % 40 == 10 { pair.resume() }
    for _ in 0..4 { pair.predict(pair.scattered_setting()) }
  }

  for _ in 0..100 { pair.probe() }
}

const ranges = [
  Axis { low: 0.0, high: 1.0 },
  Axis { low: -0.3, high: 0.1 },
  Axis { low: 0.1, high: 0.7, min_step: 0.05 },
  Axis { low: 20.0, high: 84.0, min_step: 32.0 },
  Axis { low: 1e12, high: 1e12 + 1.0 },
  Axis { low: -1e-300, high: 1e-300 },
  Axis { low: 0.0, high: 1e-305 },
  Axis { low: 1e307, high: 1.7e308 },
  Axis { low: -8e307, high: 9e307 },
]

type Surface = bowl | additive | kink | jump | noise | negative_zero

fn drag_at(surface: Surface, axes: [Axis], setting: [F64], edit rng: random.Rng) -> F64 {
  at = List.filled_by(axes.size, i => (setting[i] - axes[i].low) / (axes[i].high - axes[i].low))
  squares = at.sum(share => (share - 0.3) * (share - 0.3))
  match surface {
    :bowl => (-squares).exp()
    :additive => squares
    :kink => 0.01 * squares + (at[0] - 0.63).abs() * (1.0 + at[at.size - 1])
    :jump => 0.01 * squares + if at[at.size - 1] > 0.61 { 1.0 } else { 0.0 }
    :noise => rng.float() - 0.5
    :negative_zero => if rng.chance(0.9) { -0.0 } else { 0.0 }
  }
}

// Runs a campaign that skips some tests, comes back to others and is resumed now and then.
fn run_untidy_campaign(surface: Surface, axis_count: Size, seed: Int) {
  var rng = random.new(seed)
  axes = List.filled_by(axis_count, _ => ranges[rng.below(ranges.size)])
  var pair = Pair.new(axes, seed)
  for _ in 0..40 {
    var batch = pair.suggest(rng.below(20), if rng.chance(0.2) { 0.01 } else { 0.0 })
    if rng.chance(0.3) { batch = pair.fast.pending() }
    rng.shuffle(edit batch)
    for setting in batch {
      if rng.chance(0.9) {
        pair.record(setting, drag_at(surface, axes, setting, edit rng))
      }
    }

    if rng.chance(0.1) { pair.resume() }
    pair.probe()
  }

  for measurement in pair.fast.measurements() { pair.predict(measurement.setting) }
}

test "untidy campaigns are unchanged, on every kind of surface" {
  set_time_limit(120s)
  axis_count = each(1, 2, 3, 5, 9, 12, 13, 40)
  run_untidy_campaign(each(Surface.all), axis_count, axis_count)
}

test "generated campaigns are unchanged" (surface: Surface, axis_count: u8, seed: u16) {
  run_untidy_campaign(surface, 1 + axis_count % 6, seed)
}
