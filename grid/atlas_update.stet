// Adds points to an atlas one at a time.

part of atlas

// Takes in the point that was last added to the table. If that doesn't fit, this returns false, and
// the atlas has to be discarded.
pub fn Atlas.add(edit self, table: Table, id: Id) -> Bool {
  proved require @is_begun() and @axis_count() == table.axis_count and id < table.keys.size
  claim never panics
  claim @is_begun()

  if table.surplus(id) == 0.0 { return true }
  cell = @cell_for(table, id) else return false
  @set_cell(cell, table.surplus(id)) is not none
}

// Returns a point's cell, after making any block that it or one of its prefixes lacks.
fn Atlas.cell_for(edit self, table: Table, id: Id) -> Size? {
  proved require @is_begun() and @axis_count() == table.axis_count and id < table.keys.size
  claim @is_begun() and @regions.size == old @regions.size

  var links = [table.link(id); max_axes], first = max_axes, rest = id
  while rest != 0 {
    invariant rest == 0 or table.link_of(rest).axis < first
    invariant every i in first..max_axes {
      links[i].axis < @cuts.size and links[i].node != nodes.center
    }

    first -= 1
    links[first] = table.link(rest)
    rest = links[first].prefix
  }

  var spots = [Spot {}; max_axes], hats = [0; max_axes], spot = Spot {}
  for i in first..max_axes {
    invariant every j in first..i {
      is_spot_in(spots[j], @regions.size) and 0 <= hats[j] < @center_slot
    }

    if nodes.level(links[i].node) > @groups[Int(links[i].axis) / lanes].depth { return none }
    spot = try @spot_after(spot, links[i])
    (spots[i], hats[i]) = (spot, @hat_slot(links[i]))
  }

  // A block is in every region that it covers or in none, so any one of the point's will tell.
  region = Int(spot.area.first)
  var slot = @center_slot, block: u32 = 0
  for i in first..max_axes {
    if not is_prefix_slot(slot) { return none }
    factors = factors_of(slot, hats[i])
    at = @position_of(region, factors)
    if not (at < @regions[region].size and @regions[region][at].factors == factors) {
      try @list_block(spots[i], hats[first..i + 1], cell_budget(table))
    }

    (slot, block) = (@center_slot + 1 + at, (try @regions[region].get(at)).block)
  }

  start_in(block) + spot.offset
}

// Makes a block, and gives it a term in each of its regions, where its prefix already has one.
// Returns none if there's no room.
fn Atlas.list_block(edit self, spot: Spot, hats: [Int], budget: Int) -> ()? {
  proved require @is_begun() and is_spot_in(spot, @regions.size) and budget <= max_cells
  proved require hats.size > 0 and every hat in hats { 0 <= hat < @center_slot }
  claim @is_begun() and @regions.size == old @regions.size

  block = try @new_block(spot, budget)
  var next: Size? = Size(spot.area.first)
  while next is some(region) {
    invariant @regions.size == old @regions.size and if next is some(at) { at < @regions.size }

    prefix = try @slot_of(region, hats[..hats.size - 1])

    // The new term may move the last prefix on a slot.
    if not is_prefix_slot(max(prefix, @last_prefix + 1)) { return none }
    factors = factors_of(prefix, hats[hats.size - 1])
    @insert_term(region, @position_of(region, factors), Term { factors, block })
    next = spot.area.region_after(region, @regions.size)
  }

  some(())
}

// Returns the slot of a region's term whose weight is the product of these hats.
inline fn Atlas.slot_of(self, region: Size, hats: [Int]) -> Int? {
  proved require region < @regions.size and every hat in hats { 0 <= hat < max_hats }
  claim if result is some(slot) { slot >= 0 }

  // Prefixes come early, so a scan finds them sooner than a binary search would.
  terms = @regions[region][..]
  var passed = 0
  for hat in hats {
    if not is_prefix_slot(@center_slot + passed) { return none }
    wanted = factors_of(@center_slot + passed, hat)
    while (try terms.get(passed)).factors != wanted { passed += 1 }
    passed += 1
  }

  @center_slot + passed
}

// Returns where a term is in a region, or where it would go. The terms are in order of their last
// axis, then their level on it, and then their prefix.
inline fn Atlas.position_of(self, region: Int, factors: u32) -> Int {
  wanted = @rank_of(factors)
  @regions[region].partition_point(term => (term != padding) & (@rank_of(term.factors) < wanted))
}

inline fn Atlas.rank_of(self, factors: u32) -> Int {
  (Int(@hat_ranks[hat_in(factors)]) << 32) | prefix_in(factors)
}

simd fn Atlas.insert_term(edit self, region: Int, at: Int, term: Term) {
  proved require @is_begun() and region < @regions.size and 0 <= at <= @regions[region].size
  proved require is_prefix_slot(max(prefix_in(term.factors), @last_prefix + 1))
  proved require hat_in(term.factors) < @center_slot
    and is_block_in(term.block, @extents, @cells.size)
  claim @regions.size == old @regions.size

  edit terms = @regions[region]
  if terms.last() != padding {
    terms.reserve_exact(run)
    terms.grow_by(run, padding)
  }

  terms.copy_items(at, at + 1, terms.size - 1 - at)
  terms[at] = term

  // The later terms have each moved on a slot. Those past the last slot are nobody's prefix.
  first_moved = factors_of(min(@center_slot + 1 + at, max_slots), 0)
  var largest = term.factors
  spec moved = terms
  prove every j, other in moved {
    j == at or is_term_in(other, @last_prefix, @extents, @cells.size)
  }

  for i in at + 1..terms.size {
    invariant terms.size == moved.size
      and is_prefix_slot(prefix_in(largest))
      and largest >= term.factors
    invariant every j in 0..terms.size {
      if at < j < i {
        is_term_in(terms[j], max(@last_prefix, prefix_in(largest)), @extents, @cells.size)
      } else {
        terms[j] == moved[j]
      }
    }

    edit later = terms[i]
    later.factors += if later.factors >= first_moved { max_hats } else { 0 }
    largest = max(largest, later.factors)
  }

  @last_prefix = max(@last_prefix, prefix_in(largest))
}
