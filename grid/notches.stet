// The positions of an axis that can only be set to certain values.
//
// The notches take the nodes of a plain axis by count, so they have those nodes' levels and
// parents. A slot for each node, in order, holds its notch. Here are six:
//
//   level 0                   5
//   level 1   0                               20
//   level 2           2               9
//   level 3       -       -       -       14
//   slots     0   0   2   2   5   5   9   14  20
//
// A gap with no notch inside it leaves a node of the deepest level vacant. That node's slot repeats
// its neighbor's, so the slots stay in order.

must only panic explicitly

part proofs/notches

import ./node as nodes { Level, Node, center, max_level, span }

// There are no more nodes than this.
pub const max_notches = Int(span) + 1

// Positions stay this many slacks apart, so that rounding can't make one be taken for its neighbor.
pub const min_slacks_apart = 16.0

pub type Notches {
  // The deepest level that has a notch.
  pub readonly finest: Level,
  slots: List<F64>,
  // A value this close to a notch counts as that notch.
  pub readonly slack: F64,
} where finest >= 1 and slots.size == (1 << finest) + 1
  claim is_sorted(@slots)
  claim every slot in 1..@slots.size {
    are_apart(@slots[slot - 1], @slots[slot], @slack)
      or (slot % 2 == 1 and identical(@slots[slot - 1], @slots[slot]))
  }

pub fn are_apart(lower: F64, upper: F64, slack: F64) -> Bool {
  lower < upper and upper - lower >= min_slacks_apart * slack
}

pub fn Notches.new(values: [F64], slack: F64) -> Notches {
  require 2 <= values.size <= max_notches
  proved require every i in 1..values.size { are_apart(values[i - 1], values[i], slack) }

  claim result.is_for(values) and identical(result.slack, slack)

  // The first round places the center and the ends.
  var placed = with_middles([0, values.size - 1]), finest: Level = 1
  spec var widest = values.size / 2
  while placed.size < values.size {
    invariant placed.size == (1 << finest) + 1 and finest >= 1
    invariant divides(placed, values.size - 1, widest)
    invariant (widest - 1) << finest < values.size - 1 <= widest << finest

    placed = with_middles(placed)
    finest += 1
    spec widest = (widest + 1) / 2
  }

  proof order_spreads(values)
  proof leaves_none_out(placed, placed.size - 1)
  prove every j in 0..placed.size {
    every i in 0..=j { placed[i] <= placed[j] }
  }

  slots = placed.map(index => values[index])
  prove every index, value in values {
    any slot in slots { identical(slot, value) }
  } by {
    if placed.find(index) is some(at) { prove identical(slots[at], value) }
  }

  Notches { finest, slots, slack }
}

// Whether the slots hold all these values and no others, from the first to the last.
pub spec fn Notches.is_for(self, values: [F64]) -> Bool {
  identical(@slots.first(), values.first())
    and identical(@slots.last(), values.last())
    and (every slot in @slots {
      any value in values { identical(slot, value) }
    })
    and every value in values {
      any slot in @slots { identical(slot, value) }
    }
}

// The prover only follows rounding in numbers of moderate size.
pub spec fn Notches.is_ordinary(self) -> Bool {
  is_enough(@slack, @magnitude()) and every slot in @slots { is_at_most(slot, @magnitude()) }
}

// Puts in each gap the middle of the indexes inside it, or its lower bound if there are none.
fn with_middles(placed: [Size]) -> List<Size> {
  require not placed.is_empty()

  List.filled_by(2 * placed.size - 1, i => (placed[i / 2] + placed[(i + 1) / 2]) / 2)
}

inline fn Notches.slot_of(self, node: Node) -> Size { Int(node) >> (max_level - @finest) }

inline fn Notches.node_of(self, slot: Size) -> Node {
  require slot < @slots.size

  u32(slot << (max_level - @finest))
}

// Whether a node has a notch of its own.
pub fn Notches.has(self, node: Node) -> Bool {
  claim if result { nodes.level(node) <= @finest }
  claim if nodes.level(node) < @finest { result }

  nodes.level(node) <= @finest and @owner_of(@slot_of(node)) == node
}

// Returns the node whose notch is in a slot.
inline fn Notches.owner_of(self, slot: Size) -> Node {
  require slot < @slots.size

  // Only an even slot and the one after it can be the same, and the coarser of those is the owner.
  even = slot - slot % 2
  if even + 1 == @slots.size or @slots[even] != @slots[even + 1] { return @node_of(slot) }
  if @finest == 1 { center } else { @node_of(even) }
}

pub inline fn Notches.value_of(self, node: Node) -> F64 { @slots[@slot_of(node)] }

// Returns the node of the notch that a value in range counts as. Any other value gets a
// place just past a node. That says which hats cover it, and the value itself says how high they
// are.
pub inline fn Notches.place_of(self, value: F64) -> F64 {
  claim 0.0 <= result <= F64(span)
  claim every node: Node {
    if @is_ordinary() and @has(node) and (value - @value_of(node)).abs() <= @slack {
      identical(result, F64(node))
    }
  }

  below = @slot_below(value)
  prove every node: Node {
    if @is_ordinary() and @has(node) and (value - @value_of(node)).abs() <= @slack {
      @is_found_from(below, value, node)
    }
  } by {
    @search_finds(below, value, node)
  }

  if (value - @slots[below]).abs() <= @slack { return F64(@owner_of(below)) }
  if (value - @slots[below + 1]).abs() <= @slack { return F64(@owner_of(below + 1)) }
  F64(@node_of(below)) + 0.5
}

// Returns the last slot that isn't above a value, but always one that has a slot after it.
inline fn Notches.slot_below(self, value: F64) -> Size {
  claim @brackets(result, value)

  var below: Size = 0, step: Size = @slots.size - 1
  while step > 1 {
    invariant step.is_power_of_two() and below + step < @slots.size

    // The value is between the two slots, unless it's beyond that end of the list.
    invariant below == 0 or @slots[below] <= value
    invariant below + step == @slots.size - 1 or not (@slots[below + step] <= value)

    step /= 2
    below += if @slots[below + step] <= value { step } else { 0 }
  }

  below
}

// Returns the height of a node's hat at a value that it covers, given that value's place.
pub inline fn Notches.hat(self, node: Node, place: F64, value: F64) -> F64 {
  claim if place == F64(node) { identical(result, 1.0) }

  if node == center or place == F64(node) { return 1.0 }
  @hat_on(nodes.level(node), @locate(place, value))
}

// What a value's hats depend on.
pub type Location { below: Node, value: F64 } where below < span

pub inline fn Notches.locate(self, place: F64, value: F64) -> Location {
  below = nodes.at_or_below(place)

  // A value that counts as a notch has that notch's hats.
  Location {
    below: min(below, span - 1),
    value: if F64(below) == place { @value_of(below) } else { value },
  }
}

// Returns the height of the one hat of a level that can cover a location.
pub inline fn Notches.hat_on(self, level: Level, at: Location) -> F64 {
  require level >= 1

  (peak, foot) = nodes.slope_past(at.below, level)
  height = (at.value - @value_of(foot)) / (@value_of(peak) - @value_of(foot))

  // A vacant node has no hat, and at its neighbor that's 0 over 0.
  if height > 0.0 { height } else { 0.0 }
}
