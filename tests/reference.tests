// A slow, simple sparse grid of any size, and a Trial that makes each call on both it and the
// package.
//
// It's written from SPEC.md and NOTES.md, and shares no code with the package. Keep it that way.
import random
import sparsegrid { Axis, Grid, Measurement }

// A position is index / 2^level of the way along its axis. Level 0 has just the center.
pub data Position { level: Int, index: Int }

pub type Point = List<Position>

pub const middle = Position { level: 0, index: 0 }

pub fn Position.share(self) -> F64 {
  if @level == 0 { 0.5 } else { F64(@index) / F64(1 << @level) }
}

// Returns the position that's count / 2^level of the way along an axis, on the level that it has.
pub fn position_at(count: Int, level: Int) -> Position {
  if level > 1 and count % 2 == 0 { return position_at(count / 2, level - 1) }
  if level == 1 and count == 1 { middle } else { Position { level, index: count } }
}

// Returns the positions that are one step of a level to either side.
fn Position.neighbors(self, level: Int) -> List<Position> {
  count = if @level == 0 { 1 << (level - 1) } else { @index << (level - @level) }
  [count - 1, count + 1].filter(n => 0 <= n <= 1 << level).map(n => position_at(n, level))
}

fn Position.parent(self) -> Position? {
  if @level == 0 { return none }
  if @level == 1 { return middle }
  @neighbors(@level).filter(neighbor => neighbor.level == @level - 1)[0]
}

fn Position.hat(self, share: F64) -> F64 {
  if @level == 0 { 1.0 } else { max(0.0, 1.0 - (share - @share()).abs() * F64(1 << @level)) }
}

pub fn moved(point: [Position], axis: Int, to: Position) -> Point {
  var result = copy point
  result[axis] = to
  result
}

// A notch, and the bounds of the gap that it was placed in. An end has the center for both.
pub data Notch { value: F64, parent: Position?, below: F64, above: F64 }

fn Notch.hat(self, value: F64) -> F64 {
  if @parent is none or value == @value { return 1.0 }
  bound = if value < @value { @below } else { @above }
  max(0.0, 1.0 - (value - @value) / (bound - @value))
}

// An axis, and its deepest level as worked out by hand, or else its notches. A notch's level is the
// round that placed it, and its index is its place in the list, unless it's the center.
pub data Dial { axis: Axis, finest: Int, notches: Map<Position, Notch> = Map() }

fn middle_of(indexes: [Int]) -> Int? { indexes.get((indexes.size + 1) / 2 - 1) }

pub fn notched_dial(values: [F64]) -> Dial {
  indexes = List.filled_by(values.size, i => i)
  center = middle_of(indexes) else panic("there are notches")
  at_center = Notch {
    value: values[center],
    parent: none,
    below: values[center],
    above: values[center],
  }

  var placed = Map.of_pairs([(center, middle)]), notches = Map.of_pairs([(middle, at_center)])
  for index in [0, values.size - 1].filter(end => end != center) {
    placed[index] = Position { level: 1, index }
    notches[placed[index]] = Notch { ..at_center, value: values[index], parent: middle }
  }

  var level = 1
  while placed.size < values.size {
    level += 1
    bounds = placed.keys().sorted()
    for i in 1..bounds.size {
      (low, high) = (bounds[i - 1], bounds[i])
      index = middle_of(indexes[low + 1..high]) else continue
      parent = if placed[low].level > placed[high].level { placed[low] } else { placed[high] }
      placed[index] = Position { level, index }
      notches[placed[index]] = Notch {
        value: values[index],
        parent,
        below: values[low],
        above: values[high],
      }
    }
  }

  Dial { axis: Axis.notched(values), finest: level, notches }
}

fn Dial.is_plain(self) -> Bool { @notches.is_empty() }

fn Dial.parent(self, position: Position) -> Position? {
  if @is_plain() { position.parent() } else { @notches[position].parent }
}

fn Dial.children(self, position: Position) -> List<Position> {
  if not @is_plain() {
    return @notches.keys().filter(other => @parent(other) == position)
  }

  if position.level == @finest { [] } else { position.neighbors(position.level + 1) }
}

fn Dial.value_at(self, share: F64) -> F64 { @axis.low + share * (@axis.high - @axis.low) }

fn Dial.value_of(self, position: Position) -> F64 {
  if @is_plain() { @value_at(position.share()) } else { @notches[position].value }
}

fn Dial.share_of(self, position: Position) -> F64 {
  if @is_plain() { return position.share() }
  (@value_of(position) - @axis.low) / (@axis.high - @axis.low)
}

fn Dial.position_of(self, value: F64) -> Position {
  expect @axis.low <= value <= @axis.high
  if not @is_plain() {
    for position, notch in @notches {
      if notch.value.bits() == value.bits() { return position }
    }

    panic("{value} isn't one of the notches")
  }

  steps = (value - @axis.low) / (@axis.high - @axis.low) * F64(1 << @finest)
  expect steps.is_near(steps.round(), 1e-12)
  position_at(steps.round().to_int() else panic("not a number"), @finest)
}

fn Dial.hat(self, position: Position, share: F64, value: F64) -> F64 {
  if @is_plain() { position.hat(share) } else { @notches[position].hat(value) }
}

pub type Model {
  pub readonly dials: List<Dial>,
  // These are in the order that they were recorded.
  pub readonly surpluses: Map<Point, F64> = Map(),
  suggested: Set<Point> = Set(),
}

pub fn Model.center(self) -> Point { List.filled(@dials.size, middle) }

fn Model.parents(self, point: [Position]) -> List<Point> {
  var found = List<Point>()
  for axis, position in point {
    if @dials[axis].parent(position) is some(parent) { found.push(moved(point, axis, parent)) }
  }

  found
}

pub fn Model.children(self, point: [Position]) -> List<Point> {
  var found = List<Point>()
  for axis, position in point {
    for child in @dials[axis].children(position) { found.push(moved(point, axis, child)) }
  }

  found
}

pub fn Model.shares_of(self, point: [Position]) -> List<F64> {
  List.filled_by(@dials.size, i => @dials[i].share_of(point[i]))
}

fn Model.setting_at(self, shares: [F64]) -> List<F64> {
  List.filled_by(@dials.size, i => @dials[i].value_at(shares[i]))
}

fn Model.setting_of(self, point: [Position]) -> List<F64> {
  List.filled_by(@dials.size, i => @dials[i].value_of(point[i]))
}

fn Model.point_of(self, setting: [F64]) -> Point {
  expect setting.size == @dials.size
  List.filled_by(@dials.size, i => @dials[i].position_of(setting[i]))
}

fn Model.predict(self, shares: [F64], setting: [F64]) -> F64 {
  var sum = 0.0
  for point, surplus in @surpluses {
    var term = surplus
    for axis, position in point {
      term *= @dials[axis].hat(position, shares[axis], setting[axis])
      if term == 0.0 { break }
    }

    sum += term
  }

  sum
}

fn noise_bar(point: [Position], noise: F64) -> F64 {
  var bar = noise
  for position in point {
    if position != middle { bar *= 2.0 }
  }

  bar
}

// Returns points that may be suggested, each with the rank of the largest surprise that it would
// help follow up. It stops at the first surprise that brings the number up to `count`.
fn Model.candidates(self, count: Size, min_surprise: F64, noise: F64) -> Map<Point, Int> {
  var ranks = Map<Point, Int>(), seen = Set<Point>()
  if @surpluses.is_empty() and not @suggested.has(@center()) { ranks[@center()] = 0 }

  // The sort is stable, so equal surprises stay in the order that they were recorded.
  var leads = @surpluses.map((point, surplus) => (point, surplus.abs()))
  if not leads.is_empty() { leads[0].1 = F64.infinity() }
  for rank, lead in leads.sorted_by(lead => -lead.1) {
    if lead.1 < min_surprise or ranks.size >= count { break }
    if lead.1 < noise_bar(lead.0, noise) { continue }
    var wanted = @children(lead.0)
    while wanted.pop() is some(point) {
      if @surpluses.has(point) or not seen.add(point) { continue }
      missing = @parents(point).filter(parent => not @surpluses.has(parent))
      if missing.is_empty() and not @suggested.has(point) { ranks[point] = rank }
      wanted.extend(missing)
    }
  }

  ranks
}

pub type Trial {
  pub readonly grid: Grid,
  pub readonly model: Model,
  accepted: List<Measurement> = [],
  // The crew's run sheet, and the tests that were dropped from it and haven't been run since.
  pub readonly pending: List<Point> = [],
  pub readonly dropped: List<Point> = [],
}

pub fn Trial.new(dials: [Dial]) -> Trial {
  Trial { grid: Grid.new(dials.map(dial => dial.axis)), model: Model { dials } }
}

// Returns the parent that the grid asked for, if it refused the point for the lack of one.
pub fn Trial.record(edit self, point: Point, drag: F64) -> ignorable Point? {
  setting = @model.setting_of(point)
  missing = @model.parents(point).filter(parent => not @model.surpluses.has(parent))
  if @model.surpluses.has(point) {
    expect @grid.record(setting, drag) fails :already_measured
  } else if not missing.is_empty() {
    _ = @grid.record(setting, drag) catch :missing_parent(parent) {
      expect missing.has(@model.point_of(parent))
      return @model.point_of(parent)
    }

    panic("a point was added before its parents")
  } else {
    // The drags are whole and plain hats are short binary fractions, so their arithmetic is exact.
    // Notched ones round, so the model keeps the grid's surplus, and the two see the same ties.
    expected = drag - @model.predict(@model.shares_of(point), setting)
    surplus = @grid.record(setting, drag)
    is_exact = @model.dials.all(dial => dial.is_plain())
    expect if is_exact { surplus == expected } else { surplus.is_near(expected, 1e-11) }
    @model.surpluses[point] = surplus
    @accepted.push(Measurement { setting, drag })
    @pending.retain(other => other != point)
    @dropped.retain(other => other != point)
  }

  expect @grid.size() == @accepted.size
  none
}

pub fn Trial.suggest(edit self, count: Size, min_surprise: F64, noise: F64 = 0.0) {
  candidates = @model.candidates(count, min_surprise, noise)
  var ranks = List<Int>()
  for setting in @grid.suggest(count, min_surprise, noise) {
    point = @model.point_of(setting)
    expect candidates.has(point) and @model.suggested.add(point)
    ranks.push(candidates.get(point) else panic("not a candidate"))
    @pending.push(point)
  }

  expect ranks == candidates.values().first_items(count)
}

// The model's measurements and candidates take no notice of a drop, so the grid's mustn't either.
pub fn Trial.drop(edit self, point: Point) {
  setting = @model.setting_of(point)
  if @pending.find(point) is some(at) {
    @grid.drop(setting)
    @dropped.push(@pending.remove(at))
  } else {
    expect @grid.drop(setting) fails :not_pending
  }
}

// Each share says how far along its axis the setting is, from 0 to 1.
pub fn Trial.predict(self, shares: [F64]) {
  setting = @model.setting_at(shares)
  if @accepted.is_empty() {
    expect @grid.predict(setting) fails :nothing_measured
  } else {
    expect @grid.predict(setting).is_near(@model.predict(shares, setting), 1e-10)
  }
}

// The model carries on as it was, so the grid has to as well.
pub fn Trial.resume(edit self) {
  @grid = Grid.resume(@grid.axes(), @grid.measurements(), @grid.pending(), @grid.dropped())
}

// Resumes from the measurements in a random order. They then count as recorded by always taking the
// earliest one listed whose parents are in, which decides later ties.
pub fn Trial.resume_shuffled(edit self, edit rng: random.Rng) {
  var listed = copy @accepted
  rng.shuffle(edit listed)
  @grid = Grid.resume(@grid.axes(), listed, @grid.pending(), @grid.dropped())

  var points = listed.map(it => @model.point_of(it.setting)), surpluses = Map<Point, F64>()
  var parents = points.map(point => @model.parents(point))
  @accepted.clear()
  while parents.find_where(needed => needed.all(parent => surpluses.has(parent))) is some(at) {
    _ = parents.remove(at)
    point = points.remove(at)
    surpluses[point] = @model.surpluses[point]
    @accepted.push(listed.remove(at))
  }

  @model.surpluses = surpluses
}

// Tries to resume from a shuffled list that has lost a few measurements.
pub fn Trial.resume_with_gaps(self, edit rng: random.Rng) {
  var listed = copy @accepted
  rng.shuffle(edit listed)
  for _ in 0..rng.between(1, 3) { listed.pop() }
  points = Set.of(listed.map(it => @model.point_of(it.setting)))
  absent =
    points.keys().flat_map(point => @model.parents(point)).filter(parent => not points.has(parent))
  grid = Grid.resume(@grid.axes(), listed, []) catch :missing_parent(parent) {
    expect absent.has(@model.point_of(parent))
    return
  }

  expect absent.is_empty() and grid.size() == listed.size
}

pub fn Trial.expect_same_lists(self) {
  expect @grid.size() == @accepted.size
  expect @grid.pending().map(setting => @model.point_of(setting)) == @pending
  expect @grid.dropped().map(setting => @model.point_of(setting)) == @dropped
}

pub fn Trial.expect_every_measurement_back(self) {
  listed = @grid.measurements()
  expect listed.map(it => @model.point_of(it.setting)) == @model.surpluses.keys()
  for i, measurement in @accepted {
    expect @grid.predict(measurement.setting) == measurement.drag
    expect listed[i].drag == measurement.drag
  }
}
