// Converts between an axis's own units, such as degrees, and the units that nodes are counted in.

must only panic explicitly

part proofs/scale

import json { Json }
import ./node as nodes { Level, Node, max_level, span }
import ./notches { Notches, are_apart, is_at_most, is_enough, max_notches, min_slacks_apart }
import ./problem { Problem }

// One thing that the team can adjust, and its range, which includes both ends.
pub data Axis is Json {
  low: F64,
  high: F64,
  // The halving stops before its steps get smaller than this. The positions needn't be multiples of
  // it, so a rig that only moves in whole steps needs notches.
  min_step: F64 = 0.0,
  // The only values that the rig can be set to, if it's like that. `Axis.notched` fills this in.
  notches: List<F64>? = none,
}

// Returns an axis that's only tested at these values, which have to rise. They're checked when a
// grid is made, so that a refusal can name the axis.
pub fn Axis.notched(notches: [F64]) -> Axis {
  Axis { low: notches.first() else 0.0, high: notches.last() else 0.0, notches: copy notches }
}

pub type Scale {
  pub readonly axis: Axis,
  // A value this close to a node's counts as that node's, so that 0.3 is the center of 0.1 to 0.5.
  slack: F64,
  // The deepest level that the axis has.
  pub readonly finest: Level,
  pub readonly notches: Notches? = none,
} where axis.low < axis.high
  claim (@axis.high - @axis.low).is_finite()

  // A scale depends on nothing but its axis, so a resumed grid has the same ones.
  claim identical(@slack, slack_of(@axis)) and @finest > 0
  claim if @axis.notches is some(values) {
    are_good_notches(@axis, values)
      and @notches is some(notches)
      and identical(notches, Notches.new(values, @slack))
      and @finest == notches.finest
  } else {
    @notches is none and @finest == finest_of(@axis)
  }

// The index is only for reporting a problem.
pub fn Scale.new(axis: Axis, index: Int) -> Scale fails Problem {
  claim if succeeds { identical(result.axis, axis) }

  width = axis.high - axis.low
  if not (axis.low < axis.high and width.is_finite()) { fail :bad_range(index) }
  if axis.notches is some(values) {
    check_notches(axis, values, index)
    notches = Notches.new(values, slack_of(axis))
    return Scale { axis, slack: slack_of(axis), finest: notches.finest, notches }
  }

  if not (axis.min_step >= 0.0) { fail :bad_min_step(index) }

  finest = finest_of(axis)
  if finest == 0 { fail :too_narrow(index) }
  Scale { axis, slack: slack_of(axis), finest }
}

fn check_notches(axis: Axis, values: [F64], index: Int) fails Problem {
  proved require axis.low < axis.high
  claim if succeeds { are_good_notches(axis, values) }

  if values.first() != axis.low or values.last() != axis.high { fail :bad_range(index) }
  if not every i in 1..values.size { values[i - 1] < values[i] } { fail :bad_range(index) }
  if axis.min_step != 0.0 { fail :bad_min_step(index) }

  slack = slack_of(axis)
  if not every i in 1..values.size { are_apart(values[i - 1], values[i], slack) } {
    fail :too_narrow(index)
  }

  if values.size > max_notches { fail :too_narrow(index) }
}

// This covers the roundings in value_of, and those of a range and a value written in decimal.
fn slack_of(axis: Axis) -> F64 {
  magnitude = max(axis.low.abs(), axis.high.abs())
  max(4.0 * F64.epsilon() * magnitude, F64.smallest_normal())
}

fn finest_of(axis: Axis) -> Level {
  claim keeps_nodes_apart(axis, result)

  slack = slack_of(axis)
  var finest: Level = 0
  while finest < max_level {
    share = (1.0).ldexp(-(finest + 1))
    step = (axis.high - axis.low) * share
    if step < min_slacks_apart * slack or step + slack * share < axis.min_step { break }
    finest += 1
  }

  finest
}

// The prover only follows rounding in numbers of moderate size, so the claims that depend on it
// are about these axes. The tests cover the rest.
pub spec fn Scale.is_ordinary(self) -> Bool {
  -1e50 <= @axis.low and @axis.high <= 1e50 and @axis.high - @axis.low >= 1e-50
}

// Whether a node is one of the axis's positions.
pub inline fn Scale.has(self, node: Node) -> Bool {
  if @notches is some(notches) { notches.has(node) } else { nodes.level(node) <= @finest }
}

// Whether a node is one of the axis's positions, and a value counts as that position.
pub spec fn Scale.stands_for(self, value: F64, node: Node) -> Bool {
  @has(node) and @is_near(value, node)
}

pub spec fn Scale.is_surely_on_node(self, value: F64) -> Bool {
  @is_ordinary() and any node: Node { @stands_for(value, node) }
}

pub inline fn Scale.is_near(self, value: F64, node: Node) -> Bool {
  (value - @value_of(node)).abs() <= @slack
}

// Returns the value that the rig should be set to for a node.
pub inline fn Scale.value_of(self, node: Node) -> F64 {
  claim @axis.low <= result <= @axis.high
  claim if @axis.notches is some(values) {
    any value in values { identical(result, value) }
  }

  if @notches is some(notches) { return notches.value_of(node) }
  value_between(@axis.low, @axis.high, @axis.high - @axis.low, node)
}

inline fn value_between(low: F64, high: F64, width: F64, node: Node) -> F64 {
  // Rounding could put the sum on either side of the upper end.
  value = low + width * (F64(node) / F64(span))
  if (node < span) & (low <= value) & (value <= high) { value } else { high }
}

// Returns a value's place on the axis, from 0 to span, or none if it's out of range. A node's value
// gives exactly that node, so that its hat is exactly 1 there and the finer ones are exactly 0.
pub inline fn Scale.place_of(self, value: F64) -> F64? {
  claim never panics
  claim terminates
  claim if result is some(place) { 0.0 <= place <= F64(span) }
  claim every node: Node {
    if @is_ordinary() and @stands_for(value, node) {
      result is some(place) and identical(place, F64(node))
    }
  }

  prove every node: Node {
    if @is_ordinary() and @stands_for(value, node) { @is_found_by(value, node) }
  } by {
    if @notches is none { @place_is_close(value, node) } else { @notch_is_in_range(value, node) }
  }

  inside = value.clamp(@axis.low, @axis.high)
  if not ((value - inside).abs() <= @slack) { return none }
  if @notches is some(notches) { return notches.place_of(value) }

  place = (inside - @axis.low) / (@axis.high - @axis.low) * F64(span)
  node = @nearest_node(place)
  if @is_near(value, node) { F64(node) } else { place }
}

pub inline fn Scale.nearest_node(self, place: F64) -> Node {
  proved require 0.0 <= place <= F64(span)
  claim never panics
  claim terminates
  claim nodes.level(result) <= @finest
  claim every node: Node {
    if @is_close(place, node) { result == node }
  }

  claim every node: Node {
    if nodes.level(node) <= @finest and place == F64(node) { result == node }
  }

  step = Int(span) >> @finest
  prove 1 <= step <= span / 2
  prove every node: Node {
    if place == F64(node) { is_within_quarter(place, node, span >> @finest) }
  }

  prove 0.0 <= place + 0.5 * F64(step) < F64(Int(span) + step)
  prove (place + 0.5 * F64(step)).to_int(0, 2 * Int(span)) is some(whole) and whole < span + step
  prove every node: Node {
    if @is_close(place, node) { rounds_to(place, node, step) }
  } by {
    @closest_wins(place, node)
  }

  rounded = (place + 0.5 * F64(step)).to_int(0, 2 * Int(span)) else panic("not a place")
  proof rounds_down_to_span(rounded, @finest)
  Node.of(u32(rounded) & (0 -% u32(step))) else panic("the place is past the end of its axis")
}

// No value counts as two positions, so each position has a value of its own.
pub proof fn Scale.stands_for_one(self, value: F64, a: Node, b: Node) {
  require @is_ordinary(), @stands_for(value, a), @stands_for(value, b)

  claim a == b

  if @notches is some(notches) {
    @notch_is_in_range(value, a)
    prove F64(a) == notches.place_of(value) == F64(b)
    return
  }

  @place_is_close(value, a)
  @place_is_close(value, b)
  @closest_wins(@raw_place(value), a)
  @closest_wins(@raw_place(value), b)
}

// Every notch is the value of one of the axis's positions.
pub proof fn Scale.has_every_notch(self, index: Size) {
  claim if @axis.notches is some(values) and index < values.size {
    any node: Node { @has(node) and identical(@value_of(node), values[index]) }
  }

  if @axis.notches is some(values) and index < values.size and @notches is some(notches) {
    notches.has_node_for(values, index)
  }
}

// Each position but the center is a child of a coarser one, so refinement can reach them all.
pub proof fn Scale.reaches(self, node: Node) {
  require @has(node), node != nodes.center

  claim nodes.parent(node) is some(coarser)
    and @has(coarser)
    and nodes.child(coarser, nodes.side_of(coarser, F64(node))) == node

  nodes.is_child_of_its_parent(node)
}

// How many axes are converted at once.
pub const lanes = 4

pub type Row = [F64; lanes]

pub inline fn row_by<T: Plain>(item: fn(Int) -> T) -> [T; lanes] {
  [item(0), item(1), item(2), item(3)]
}

// Returns a group of values. Where the last group is short, it repeats the last value.
pub inline fn row_of(setting: [F64], group: Size) -> Row {
  require not setting.is_empty()

  row_by(lane => setting[min(lanes * group + lane, setting.size - 1)])
}

// One is the slack itself, and the rest cover the worst case of each rounding on the way.
const margin_slacks = 5.0

// The scales of a group of axes, for converting the usual values with vector instructions. Where
// it returns none, the scales themselves have to decide.
pub type ScaleRow {
  low: Row,
  high: Row,
  width: Row,
  slack: Row,
  // How many steps there are between the ends, on the deepest level.
  steps: Row,
  // Clears the bits of a node that are finer than the deepest level.
  masks: [u32; lanes],
  // A value that's this many steps from a node can't count as that node.
  margin: Row,
  // A row with a notched axis always leaves it to the scales.
  has_notches: Bool,
}

pub fn ScaleRow.new(scales: [Scale], group: Size) -> ScaleRow {
  require not scales.is_empty()

  claim result.is_for(scales, group)

  axes = row_by(lane => min(lanes * group + lane, scales.size - 1))
  width = row_by(k => scales[axes[k]].axis.high - scales[axes[k]].axis.low)
  steps = row_by(k => (1.0).ldexp(scales[axes[k]].finest))
  ScaleRow {
    low: row_by(k => scales[axes[k]].axis.low),
    high: row_by(k => scales[axes[k]].axis.high),
    width,
    slack: row_by(k => scales[axes[k]].slack),
    steps,
    masks: row_by(k => 0 -% (span >> scales[axes[k]].finest)),
    margin: row_by(k => margin_slacks * scales[axes[k]].slack / width[k] * steps[k]),
    has_notches: axes.any(axis => scales[axis].notches is not none),
  }
}

pub spec fn ScaleRow.is_for(self, scales: [Scale], group: Int) -> Bool {
  every k in 0..lanes {
    if 0 <= lanes * group + k < scales.size { @has_in_lane(k, scales[lanes * group + k]) }
  }
}

pub spec fn ScaleRow.has_in_lane(self, k: Int, scale: Scale) -> Bool {
  0 <= k < lanes
    and identical(@low[k], scale.axis.low)
    and identical(@high[k], scale.axis.high)
    and identical(@width[k], scale.axis.high - scale.axis.low)
    and identical(@slack[k], scale.slack)
    and identical(@steps[k], (1.0).ldexp(scale.finest))
    and identical(@margin[k], margin_slacks * scale.slack / @width[k] * @steps[k])
    and @masks[k] == 0 -% (span >> scale.finest)
    and (@has_notches or scale.notches is none)
}

// Returns each value's place over span, if they're all in range and well clear of every node.
pub inline fn ScaleRow.shares_between_nodes(self, values: Row) -> Row? {
  // One lane is enough to show that a measured setting never gets an answer here.
  claim every scale: Scale {
    if @has_in_lane(0, scale) and scale.is_surely_on_node(values[0]) { result is none }
  }

  prove every scale: Scale {
    every node: Node {
      if @has_in_lane(0, scale)
          and scale.notches is none
          and scale.is_ordinary()
          and scale.stands_for(values[0], node) {
        not @is_clear(0, (values[0] - @low[0]) / @width[0])
      }
    }
  } by {
    @node_is_not_clear(scale, values[0], node)
  }

  if @has_notches { return none }
  var shares = [0.0; lanes], clear: u32 = 0
  for k in 0..lanes { shares[k] = (values[k] - @low[k]) / @width[k] }
  for k in 0..lanes {
    invariant clear & 1 == 0 or @is_clear(0, shares[0])

    clear |= if @is_clear(k, shares[k]) { u32(1) << k } else { 0 }
  }

  if clear == (1 << lanes) - 1 { shares } else { none }
}

inline fn ScaleRow.is_clear(self, k: Size, share: F64) -> Bool {
  steps = share * @steps[k]
  nearest = F64(i32((steps + 0.5).to_int_clamped(0, span)))
  ((steps - nearest).abs() > @margin[k]) & ((share - 0.5).abs() < 0.5)
}

// Returns the node that each value counts as, if they all count as one.
pub inline fn ScaleRow.nodes_at(self, values: Row) -> [Node; lanes]? {
  claim if result is some(found) {
    every k in 0..lanes {
      every scale: Scale {
        if @has_in_lane(k, scale) { scale.stands_for(values[k], found[k]) }
      }
    }
  }

  if @has_notches { return none }

  // Nothing is proved about the guesses, since the second loop checks them.
  var guesses = [nodes.center; lanes], is_near = [false; lanes]
  for k in 0..lanes {
    share = ((values[k] - @low[k]) / @width[k] * @steps[k]).round_half_even() / @steps[k]
    guesses[k] = u32((share * F64(span)).to_int_clamped(0, span)) & @masks[k]
  }

  for k in 0..lanes { is_near[k] = @is_near(k, values[k], guesses[k]) }

  prove every k in 0..lanes {
    every scale: Scale {
      if is_near[k] and @has_in_lane(k, scale) { scale.stands_for(values[k], guesses[k]) }
    }
  } by {
    @lane_agrees(k, values[k], guesses[k])
  }

  if is_near == [true; lanes] { guesses } else { none }
}

inline fn ScaleRow.is_near(self, k: Size, value: F64, node: Node) -> Bool {
  (value - value_between(@low[k], @high[k], @width[k], node)).abs() <= @slack[k]
}
