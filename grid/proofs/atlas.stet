// Why every index in the atlas is in range. None of this says that its answers are right.

part of atlas

// Whether an axis's part fits in the number of a region.
spec fn is_cut_of(cut: Cut, region_count: Int) -> Bool {
  1 << (cut.shift + cut.bits) <= region_count
}

spec fn is_region_count(count: Int) -> Bool {
  any bits in 0..=max_region_bits { count == 1 << bits }
}

// Whether a group's hats come before the center's slot, and its parts fit in the number of a
// region.
spec fn is_group_of(group: Group, center_slot: Int, region_count: Int) -> Bool {
  group.depth >= 1
    and group.first_hat + lanes * group.depth <= center_slot
    and every k in 0..lanes {
      group.last_parts[k] <= 0xff and group.last_parts[k] << group.shifts[k] < region_count
    }
}

// Whether a block has a shape, and all the cells that the shape's offsets can reach.
spec fn is_block_in(block: u32, extents: [u16], cell_count: Int) -> Bool {
  shape_in(block) < extents.size and start_in(block) + extents[shape_in(block)] < cell_count
}

spec fn is_term_in(term: Term, last_prefix: Int, extents: [u16], cell_count: Int) -> Bool {
  hat_in(term.factors) <= last_prefix
    and prefix_in(term.factors) <= last_prefix
    and is_block_in(term.block, extents, cell_count)
}

// Whether a number for each of a batch's shapes has only bits that the shape's extent has.
spec fn are_within(row: [u16; shape_lanes], batch: Int, extents: [u16]) -> Bool {
  every k in 0..shape_lanes { row[k] & ~extent_of(extents, shape_lanes * batch + k) == 0 }
}

proof fn stays_within(offset: u16, bits: u16, mask: u16, extent: u16) {
  require offset & ~extent == 0, mask & ~extent == 0

  claim (offset | (bits & mask)) & ~extent == 0
}

spec fn extent_of(extents: [u16], shape: Int) -> u16 { extents.get(shape) else 0 }

// The sum of a shape's first few digits.
spec fn bits_in(digits: Digits, axes: Int) -> Int {
  claim result >= 0

  if 0 < axes <= max_axes { bits_in(digits, axes - 1) + digit(digits, axes - 1) } else { 0 }
}

proof fn bits_only_grow(digits: Digits, fewer: Int, more: Int) {
  require 0 <= fewer <= more <= max_axes

  claim bits_in(digits, fewer) <= bits_in(digits, more)
}

proof fn digit_adds_bits(digits: Digits, axis: Size, bits: Digit, axes: Int) {
  require axis < max_axes, 0 <= axes <= max_axes, digits >= 0

  spec wider = digits | (bits << (digit_bits * axis))
  claim bits_in(wider, axes) <= bits_in(digits, axes) + if axis < axes { bits } else { 0 }

  if axes > 0 {
    digit_adds_bits(digits, axis, bits, axes - 1)
    digit_is_set(digits, axis, bits, axes - 1)
  }
}

proof fn digit_is_set(digits: Digits, axis: Size, value: Digit, other: Size) {
  require axis < max_axes, other < max_axes, digits >= 0

  spec wider = digits | (value << (digit_bits * axis))
  claim digit(wider, other)
    == if other == axis { digit(digits, axis) | value } else { digit(digits, other) }
}

spec fn is_spot_in(spot: Spot, region_count: Int) -> Bool {
  spot.area.first < region_count
    and spot.shape >= 0
    and bits_in(spot.shape, max_axes) <= spot.block_bits <= max_block_bits
    and spot.offset < 1 << spot.block_bits
}

// Whether a subgrid has points, and its levels are deep enough for their last axes.
spec fn is_subgrid_of(table: Table, levels: Digits, points: [Id]) -> Bool {
  points.size > 0 and every id in points {
    0 < id < table.keys.size
      and table.link_of(id).axis < max_axes
      and nodes.level(table.link_of(id).node) <= digit(levels, table.link_of(id).axis)
  }
}

spec fn has_hats_for(groups: [Group], levels: Digits) -> Bool {
  groups.size <= max_groups
    and every axis in 0..lanes * groups.size { digit(levels, axis) <= groups[axis / lanes].depth }
}

proof fn position_fits(position: Int, coarse: Int, fine: Int, shift: Int, region_count: Int) {
  require 0 <= coarse, 0 <= shift, shift + coarse <= max_region_bits, 0 <= fine <= max_block_bits
  require 0 <= position < 1 << (coarse + fine), 1 << (shift + coarse) <= region_count

  claim 0 <= (position >> fine) << shift < region_count
  claim 0 <= ((1 << coarse) - 1) << shift < region_count
}

proof fn union_is_a_region(a: Int, b: Int, region_count: Int) {
  require is_region_count(region_count), 0 <= a < region_count, 0 <= b < region_count

  claim 0 <= a | b < region_count
}

proof fn offset_fits(offset: u16, bits: u8, position: Int, fine: Int) {
  require 0 <= fine, bits + fine <= max_block_bits, offset < 1 << bits, position >= 0

  claim 0 <= (offset << fine) | (position & ((1 << fine) - 1)) < 1 << (bits + fine)
}

proof fn mask_fits(bottom: Int, top: Int, bits: Int) {
  require 0 <= bottom <= top <= bits <= max_block_bits

  claim u16((1 << top) - (1 << bottom)) & ~u16((1 << bits) - 1) == 0
}

spec fn Atlas.has_listing(self, listing: Listing, subgrid_count: Int) -> Bool {
  listing.subgrid < subgrid_count
    and listing.area.first < @regions.size
    and is_block_in(listing.block, @extents, @cells.size)
}

spec fn Atlas.is_for(self, table: Table, subgrids: [Subgrid]) -> Bool {
  @is_begun()
    and @cuts.size == table.axis_count
    and is_prefix_slot(max_hats + subgrids.size)
    and every subgrid in subgrids {
      is_subgrid_of(table, subgrid.levels, subgrid.points) and has_hats_for(@groups, subgrid.levels)
    }
}

spec fn are_listed(regions: [List<Term>], listings: [Listing]) -> Bool {
  every terms in regions {
    every term in terms {
      any listing in listings {
        term.factors == listing.subgrid and term.block == listing.block
      }
    }
  }
}
