// Compares the package with a slow, plain sparse grid that shares no code with it.
import random
import sparsegrid { Axis, Grid, Measurement }

// The model counts each axis in eighths of its range. The three axes have 3, 2 and 1 levels.
type Point = [Int; 3]

const axes = [
  Axis { low: 20.0, high: 60.0, min_step: 5.0 },
  Axis { low: -0.3, high: 0.5, min_step: 0.2 },
  Axis { low: 0.1, high: 0.5, min_step: 0.15 },
]

const level_of = [1, 3, 2, 3, 0, 3, 2, 3, 1]
const parent_of = [4, 2, 0, 2, -1, 6, 8, 6, 4]
const center: Point = [4, 4, 4]

fn all_points() -> List<Point> {
  List.filled_by(9 * 5 * 3, i => [i % 9, i / 9 % 5 * 2, i / 45 * 4])
}

fn setting_at(eighths: [F64]) -> List<F64> {
  List.filled_by(3, i => axes[i].low + eighths[i] * (axes[i].high - axes[i].low) / 8.0)
}

fn setting_of(point: Point) -> List<F64> { setting_at(point.map(n => F64(n))) }

fn point_of(setting: [F64]) -> Point {
  expect setting.size == 3
  var point = center
  for i, axis in axes {
    expect axis.low <= setting[i] <= axis.high
    eighths = (setting[i] - axis.low) / (axis.high - axis.low) * 8.0
    point[i] = eighths.round().to_int() else panic("not a number")
    expect eighths.is_near(F64(point[i]), 1e-12)
  }

  point
}

fn parents(point: Point) -> List<Point> {
  var found = List<Point>()
  for i, n in point {
    var parent = point
    parent[i] = parent_of[n]
    if n != 4 { found.push(parent) }
  }

  found
}

fn hat(n: Int, eighths: F64) -> F64 {
  if n == 4 { return 1.0 }
  max(0.0, 1.0 - (eighths - F64(n)).abs() / 8.0 * (2.0).powi(level_of[n]))
}

type Model { surpluses: Map<Point, F64> = Map(), suggested: List<Point> = [] }

fn Model.predict(self, eighths: [F64]) -> F64 {
  var sum = 0.0
  for point, surplus in @surpluses {
    sum += surplus * hat(point[0], eighths[0]) * hat(point[1], eighths[1])
      * hat(point[2], eighths[2])
  }

  sum
}

fn Model.can_add(self, point: Point) -> Bool {
  not @surpluses.has(point) and parents(point).all(parent => @surpluses.has(parent))
}

// Returns each point that may be suggested, with the largest surprise that it would help follow up.
fn Model.candidates(self, min_surprise: F64) -> Map<Point, F64> {
  var urgency = Map<Point, F64>()
  urgency[center] = F64.infinity()

  // A point takes on the surprise of its measured parents, and passes it to its unmeasured ones.
  for point in all_points().sorted_by(point => -point.sum(n => level_of[n])) {
    if @surpluses.has(point) { continue }
    var best = urgency.get(point) else -1.0
    for parent in parents(point) {
      surplus = @surpluses.get(parent) else continue
      best = max(best, if parent == center { F64.infinity() } else { surplus.abs() })
    }

    urgency[point] = best
    for parent in parents(point) { urgency[parent] = max(best, urgency.get(parent) else -1.0) }
  }

  urgency.retain((point, best) => {
    best >= min_surprise and @can_add(point) and not @suggested.has(point)
  })

  urgency
}

type Trial { grid: Grid, model: Model = Model {}, accepted: List<Measurement> = [] }

fn Trial.record(edit self, point: Point, drag: F64) {
  setting = setting_of(point)
  if @model.surpluses.has(point) {
    expect @grid.record(setting, drag) fails :already_measured
  } else if not @model.can_add(point) {
    expect @grid.record(setting, drag) fails :missing_parent(_)
  } else {
    // The drags are whole and the hats are eighths, so this arithmetic is exact.
    surplus = drag - @model.predict(point.map(n => F64(n)))
    expect @grid.record(setting, drag) == surplus
    @model.surpluses[point] = surplus
    @accepted.push(Measurement { setting, drag })
  }
}

fn Trial.suggest(edit self, count: Size, min_surprise: F64) {
  candidates = @model.candidates(min_surprise)
  var urgencies = List<F64>()
  for setting in @grid.suggest(count, min_surprise) {
    point = point_of(setting)
    expect candidates.has(point) and not @model.suggested.has(point)
    urgencies.push(candidates.get(point) else panic("not a candidate"))
    @model.suggested.push(point)
  }

  expect urgencies == candidates.values().sorted_by(urgency => -urgency).first_items(count)
}

fn Trial.pending(self) -> List<Point> {
  @model.suggested.filter(point => not @model.surpluses.has(point))
}

type Small = Int where 0 <= it < 8

type Step =
  | suggest(Small, Small)
  | record_pending(Small, i8)
  | record_any(u8, i8)
  | predict(u8, u8, u8)

fn Trial.take_step(edit self, step: Step) {
  match step {
    :suggest(count, min_surprise) => @suggest(count, F64(min_surprise))
    :record_pending(pick, drag) => {
      pending = @pending()
      if not pending.is_empty() { @record(pending[pick % pending.size], F64(drag)) }
    }
    :record_any(pick, drag) => @record(all_points()[Int(pick) % 135], F64(drag))
    :predict(a, b, c) => if @grid.size() > 0 {
      eighths = [a, b, c].map(n => F64(n) * 8.0 / 255.0)
      expect @grid.predict(setting_at(eighths)).is_near(@model.predict(eighths), 1e-10)
    }
  }

  expect @grid.size() == @accepted.size and @grid.pending().map(point_of) == @pending()
}

fn Trial.expect_every_measurement_back(self) {
  for measurement in @accepted {
    expect @grid.predict(measurement.setting) == measurement.drag
  }
}

test "any calls agree with the model" (steps: List<Step>) {
  var trial = Trial { grid: Grid.new(axes) }
  for step in steps { trial.take_step(step) }
  trial.expect_every_measurement_back()
}

// Generated lists are too short to fill the grid, so this keeps going until it's full.
test "a whole campaign agrees with the model" {
  var rng = random.new(each(0..12)), trial = Trial { grid: Grid.new(axes) }
  for _ in 0..5000 {
    drag = i8(rng.between(-6, 6))
    byte = u8(rng.below(256))
    trial.take_step(match rng.below(8) {
      0 => :suggest(rng.below(8), rng.below(8))
      1..=3 => :record_pending(rng.below(8), drag)
      4..=6 => :record_any(byte, drag)
      else => :predict(byte, u8(rng.below(256)), u8(rng.below(256)))
    })

    if trial.grid.size() == 135 { break }
  }

  expect trial.grid.size() == 135 and trial.grid.suggest(1).is_empty()
  trial.expect_every_measurement_back()
}
