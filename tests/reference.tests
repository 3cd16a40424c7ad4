// A slow, plain sparse grid of any size, and a Trial that makes each call on both it and the
// package.
//
// It's written from SPEC.md and NOTES.md, and shares no code with the package. Keep it that way.
import sparsegrid { Axis, Grid, Measurement }

// A position is index / 2^level of the way along its axis. Level 0 has just the center.
pub data Position { level: Int, index: Int }

pub type Point = List<Position>

pub const middle = Position { level: 0, index: 0 }

pub fn Position.share(self) -> F64 {
  if @level == 0 { 0.5 } else { F64(@index) / F64(1 << @level) }
}

// Returns the position that's count / 2^level of the way along an axis, on the level that it has.
pub fn position_at(count: Int, level: Int) -> Position {
  if level > 1 and count % 2 == 0 { return position_at(count / 2, level - 1) }
  if level == 1 and count == 1 { middle } else { Position { level, index: count } }
}

// Returns the positions that are one step of a level to either side.
fn Position.neighbors(self, level: Int) -> List<Position> {
  count = if @level == 0 { 1 << (level - 1) } else { @index << (level - @level) }
  [count - 1, count + 1].filter(n => 0 <= n <= 1 << level).map(n => position_at(n, level))
}

fn Position.parent(self) -> Position? {
  if @level == 0 { return none }
  if @level == 1 { return middle }
  @neighbors(@level).filter(neighbor => neighbor.level == @level - 1)[0]
}

fn Position.hat(self, share: F64) -> F64 {
  if @level == 0 { 1.0 } else { max(0.0, 1.0 - (share - @share()).abs() * F64(1 << @level)) }
}

pub fn moved(point: [Position], axis: Int, to: Position) -> Point {
  var result = copy point
  result[axis] = to
  result
}

fn parents(point: [Position]) -> List<Point> {
  var found = List<Point>()
  for axis, position in point {
    if position.parent() is some(parent) { found.push(moved(point, axis, parent)) }
  }

  found
}

// An axis, and its deepest level as worked out by hand.
pub data Dial { axis: Axis, finest: Int }

pub type Model {
  pub readonly dials: List<Dial>,
  // These are in the order that they were recorded.
  pub readonly surpluses: Map<Point, F64> = Map(),
  suggested: Set<Point> = Set(),
}

pub fn Model.center(self) -> Point { List.filled(@dials.size, middle) }

pub fn Model.children(self, point: [Position]) -> List<Point> {
  var found = List<Point>()
  for axis, position in point {
    if position.level == @dials[axis].finest { continue }
    for child in position.neighbors(position.level + 1) { found.push(moved(point, axis, child)) }
  }

  found
}

fn Model.setting_at(self, shares: [F64]) -> List<F64> {
  List.filled_by(@dials.size, i => {
    axis = @dials[i].axis
    axis.low + shares[i] * (axis.high - axis.low)
  })
}

fn Model.point_of(self, setting: [F64]) -> Point {
  expect setting.size == @dials.size
  List.filled_by(@dials.size, i => {
    Dial { axis, finest } = @dials[i]
    expect axis.low <= setting[i] <= axis.high
    steps = (setting[i] - axis.low) / (axis.high - axis.low) * F64(1 << finest)
    expect steps.is_near(steps.round(), 1e-12)
    position_at(steps.round().to_int() else panic("not a number"), finest)
  })
}

fn Model.predict(self, shares: [F64]) -> F64 {
  var sum = 0.0
  for point, surplus in @surpluses {
    var term = surplus
    for axis, position in point {
      term *= position.hat(shares[axis])
      if term == 0.0 { break }
    }

    sum += term
  }

  sum
}

// Returns points that may be suggested, each with the rank of the largest surprise that it would
// help follow up. It stops at the first surprise that brings the number up to `count`.
fn Model.candidates(self, count: Size, min_surprise: F64) -> Map<Point, Int> {
  var ranks = Map<Point, Int>(), seen = Set<Point>()
  if @surpluses.is_empty() and not @suggested.has(@center()) { ranks[@center()] = 0 }

  // The sort is stable, so equal surprises stay in the order that they were recorded.
  var leads = @surpluses.map((point, surplus) => (point, surplus.abs()))
  if not leads.is_empty() { leads[0].1 = F64.infinity() }
  for rank, lead in leads.sorted_by(lead => -lead.1) {
    if lead.1 < min_surprise or ranks.size >= count { break }
    var wanted = @children(lead.0)
    while wanted.pop() is some(point) {
      if @surpluses.has(point) or not seen.add(point) { continue }
      missing = parents(point).filter(parent => not @surpluses.has(parent))
      if missing.is_empty() and not @suggested.has(point) { ranks[point] = rank }
      wanted.extend(missing)
    }
  }

  ranks
}

pub type Trial {
  pub readonly grid: Grid,
  pub readonly model: Model,
  accepted: List<Measurement> = [],
}

pub fn Trial.new(dials: [Dial]) -> Trial {
  Trial { grid: Grid.new(dials.map(dial => dial.axis)), model: Model { dials } }
}

// Returns the parent that the grid asked for, if it refused the point for the lack of one.
pub fn Trial.record(edit self, point: Point, drag: F64) -> ignorable Point? {
  shares = point.map(position => position.share())
  setting = @model.setting_at(shares)
  missing = parents(point).filter(parent => not @model.surpluses.has(parent))
  if @model.surpluses.has(point) {
    expect @grid.record(setting, drag) fails :already_measured
  } else if not missing.is_empty() {
    _ = @grid.record(setting, drag) catch :missing_parent(parent) {
      expect missing.has(@model.point_of(parent))
      return @model.point_of(parent)
    }

    panic("a point was added before its parents")
  } else {
    // The drags are whole and the hats are short binary fractions, so this arithmetic is exact.
    surplus = drag - @model.predict(shares)
    expect @grid.record(setting, drag) == surplus
    @model.surpluses[point] = surplus
    @accepted.push(Measurement { setting, drag })
  }

  expect @grid.size() == @accepted.size
  none
}

pub fn Trial.suggest(edit self, count: Size, min_surprise: F64) {
  candidates = @model.candidates(count, min_surprise)
  var ranks = List<Int>()
  for setting in @grid.suggest(count, min_surprise) {
    point = @model.point_of(setting)
    expect candidates.has(point) and @model.suggested.add(point)
    ranks.push(candidates.get(point) else panic("not a candidate"))
  }

  expect ranks == candidates.values().first_items(count)
}

// Each share says how far along its axis the setting is, from 0 to 1.
pub fn Trial.predict(self, shares: [F64]) {
  setting = @model.setting_at(shares)
  if @accepted.is_empty() {
    expect @grid.predict(setting) fails :nothing_measured
  } else {
    expect @grid.predict(setting).is_near(@model.predict(shares), 1e-10)
  }
}

// The model carries on as it was, so the grid has to as well.
pub fn Trial.resume(edit self) {
  @grid = Grid.resume(@grid.axes(), @grid.measurements(), @grid.pending())
}

pub fn Trial.pending(self) -> List<Point> {
  @model.suggested.keys().filter(point => not @model.surpluses.has(point))
}

pub fn Trial.expect_same_lists(self) {
  expect @grid.size() == @accepted.size
  expect @grid.pending().map(setting => @model.point_of(setting)) == @pending()
}

pub fn Trial.expect_every_measurement_back(self) {
  listed = @grid.measurements()
  expect listed.map(it => @model.point_of(it.setting)) == @model.surpluses.keys()
  for i, measurement in @accepted {
    expect @grid.predict(measurement.setting) == measurement.drag
    expect listed[i].drag == measurement.drag
  }
}
