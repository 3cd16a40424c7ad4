// Why no notch is left out, and why rounding can't make one be taken for another.

part of notches

pub spec fn is_at_most(value: F64, magnitude: F64) -> Bool {
  -1e50 <= value <= 1e50 and -magnitude <= value <= magnitude
}

// Whether a slack is worth several roundings of any number up to a magnitude.
pub spec fn is_enough(slack: F64, magnitude: F64) -> Bool {
  1e-51 <= magnitude <= 1e50 and 1e-70 <= slack <= 1e40 and slack >= 8.8e-16 * magnitude
}

spec fn Notches.magnitude(self) -> F64 { max(@slots[0].abs(), @slots[@slots.size - 1].abs()) }

spec fn is_sorted(values: [F64]) -> Bool {
  every j in 0..values.size {
    every i in 0..=j { values[i] <= values[j] }
  }
}

proof fn order_spreads(values: [F64]) {
  require values.size >= 2, every i in 1..values.size { values[i - 1] < values[i] }

  claim is_sorted(values)
}

proof fn leaves_none_out(placed: [Size], slot: Int) {
  require 0 <= slot < placed.size, placed[0] == 0
  require every i in 1..placed.size { placed[i] <= placed[i - 1] + 1 }
  decreases slot

  claim every index in 0..=placed[slot] {
    any held in placed { held == index }
  }

  if slot > 0 { leaves_none_out(placed, slot - 1) }
}

// Whether some indexes run from 0 to `last`, in gaps that are the widest or one less. Only a gap
// from an even slot can be empty.
spec fn divides(placed: [Size], last: Int, widest: Int) -> Bool {
  placed.first() == 0
    and placed.last() == last
    and (every index in placed { 0 <= index <= last })
    and every i in 1..placed.size {
      max(widest - 1, 1 - i % 2) <= placed[i] - placed[i - 1] <= widest
    }
}

// Whether a value is from one slot up to the next, or beyond that end of the list.
spec fn Notches.brackets(self, below: Int, value: F64) -> Bool {
  0 <= below < @slots.size - 1
    and (below == 0 or @slots[below] <= value)
    and (below + 2 == @slots.size or not (@slots[below + 1] <= value))
}

spec fn Notches.is_near(self, value: F64, slot: Int) -> Bool {
  0 <= slot < @slots.size and (value - @slots[slot]).abs() <= @slack
}

spec fn Notches.is_found_from(self, below: Size, value: F64, node: Node) -> Bool {
  if @is_near(value, below) {
    @owner_of(below) == node
  } else {
    @is_near(value, below + 1) and @owner_of(below + 1) == node
  }
}

proof fn Notches.search_finds(self, below: Size, value: F64, node: Node) {
  require @is_ordinary(), @brackets(below, value), @has(node), @is_near(value, @slot_of(node))

  claim @is_found_from(below, value, node)

  slot = @slot_of(node)
  if slot < below { nearer_is_near(@slots[slot], @slots[below], value, @slack) }

  // The same goes for a notch above the gap that the search found.
  if slot > below + 1 {
    nearer_is_near(@slots[slot], @slots[below + 1], value, @slack)
  }

  found = if @is_near(value, below) { below } else { below + 1 }
  @near_slots_share_owner(value, min(slot, found), max(slot, found))
}

proof fn nearer_is_near(far: F64, near: F64, value: F64, slack: F64) {
  require -1e50 <= far <= 1e50, 0.0 <= slack <= 1e40, (value - far).abs() <= slack
  require far <= near <= value or value <= near <= far

  claim (value - near).abs() <= slack

  if far <= near <= value {
    prove 0.0 <= value - near <= value - far
  } else {
    prove value - far <= value - near <= 0.0
  }
}

proof fn Notches.near_slots_share_owner(self, value: F64, first: Size, last: Size) {
  require @is_ordinary(), first <= last, @is_near(value, first), @is_near(value, last)

  claim @owner_of(first) == @owner_of(last)

  if first < last {
    after = if last > first + 1 and first % 2 == 0 { first + 2 } else { first + 1 }
    between_is_near(@slots[first], @slots[after - 1], @slots[last], value, @slack)
    between_is_near(@slots[first], @slots[after], @slots[last], value, @slack)
    gap_is_small(@slots[after - 1], @slots[after], value, @slack, @magnitude())
  }
}

proof fn gap_is_small(lower: F64, upper: F64, value: F64, slack: F64, magnitude: F64) {
  require is_enough(slack, magnitude), is_at_most(lower, magnitude), is_at_most(upper, magnitude)
  require lower <= upper, -1e51 <= value <= 1e51
  require -slack <= value - upper <= slack, -slack <= value - lower <= slack

  claim upper - lower < min_slacks_apart * slack by {
    cases value - upper >= 0.0
    cases value - lower >= 0.0
  }
}

proof fn between_is_near(first: F64, between: F64, last: F64, value: F64, slack: F64) {
  require -1e50 <= first <= between <= last <= 1e50, 0.0 <= slack <= 1e40
  require (value - first).abs() <= slack, (value - last).abs() <= slack

  claim -1e51 <= value <= 1e51 and -slack <= value - between <= slack

  prove value - last <= value - between <= value - first
}

// Each slot's notch has a node, so none is lost by being repeated.
pub proof fn Notches.has_node_for(self, values: [F64], index: Size) {
  require @is_for(values), index < values.size

  claim any node: Node { @has(node) and identical(@value_of(node), values[index]) }

  prove every slot, value in @slots {
    @has(@owner_of(slot)) and identical(@value_of(@owner_of(slot)), value)
  }
}

pub proof fn Notches.is_ordinary_within(self, values: [F64], low: F64, high: F64) {
  spec magnitude = max(low.abs(), high.abs())

  require @is_for(values), values.size >= 2, values[0] == low, values[values.size - 1] == high
  require is_enough(@slack, magnitude), is_at_most(low, magnitude), is_at_most(high, magnitude)

  claim @is_ordinary()

  prove every slot in @slots { low <= slot <= high }
}
