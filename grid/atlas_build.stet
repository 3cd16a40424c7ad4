// Builds an atlas from a whole table.

part of atlas

// More regions mean fewer empty cells to add up, but each lists the coarse points again.
fn region_bits(table: Table) -> Int { min(u64(table.size().isqrt()).bit_width(), max_region_bits) }

// A few very deep points would need blocks that are large and almost empty.
fn cell_budget(table: Table) -> Int { min(16 * table.size() + 4096, max_cells) }

type Subgrid { levels: Digits, points: List<Id> }

// A block, and the regions that list it.
type Listing { subgrid: u16, area: Area, block: u32 }

// Returns none if the table is empty or doesn't fit.
pub fn Atlas.of(table: Table, scales: [Scale]) -> Atlas? {
  if table.size() == 0 or table.axis_count > max_axes { return none }

  // This is the one sum that adding 0 does change.
  if table.surplus(0).bits() == (-0.0).bits() { return none }

  subgrids = try subgrids_of(table)
  cuts = choose_cuts(subgrids, table)
  groups = try groups_of(subgrids, cuts, scales)
  center_slot = lanes * groups.sum(group => group.depth)
  var atlas = Atlas {
    center_drag: table.surplus(0),
    cuts,
    hat_ranks: hat_ranks_of(groups),
    groups,
    center_slot,
    last_prefix: center_slot,
    regions: List.filled(1 << cuts.sum(cut => cut.bits), []),
    cells: [0.0],
    shapes: Map(),
    fields: [],
  }

  // The padding has the first shape, whose blocks have one cell.
  _ = atlas.new_shape(0)
  listings = try atlas.fill_blocks(table, subgrids)
  try atlas.list_terms(table, subgrids, listings)
  atlas
}

// Returns the subgrids in the order of their terms, without the center's.
fn subgrids_of(table: Table) -> List<Subgrid>? {
  var is_needed = List.filled_by(table.size(), id => table.surplus(Id(id)) != 0.0)
  for id in reverse 1..table.size() { is_needed[table.link(Id(id)).prefix] |= is_needed[id] }

  var levels = List.filled(table.size(), 0), points = Map<Digits, List<Id>>()
  for id in 1..table.size() {
    if not is_needed[id] { continue }
    link = table.link(Id(id))
    levels[id] = levels[link.prefix] | (nodes.level(link.node) << (digit_bits * Int(link.axis)))
    points.get_or_insert(levels[id], []).push(Id(id))
    if max_hats + points.size + run >= max_slots { return none }
  }

  var subgrids = points.map((digits, ids) => Subgrid { levels: digits, points: ids })
  subgrids.sort_by(subgrid => subgrid.levels)
  subgrids
}

// Each cut goes where it divides the most subgrids. That finds the axis with a stall, whose fine
// subgrids have points in few of its parts.
fn choose_cuts(subgrids: [Subgrid], table: Table) -> List<Cut> {
  var divided = List.filled(table.axis_count, [0; max_region_bits + 1])
  for subgrid in subgrids {
    for axis in 0..table.axis_count {
      level = digit(subgrid.levels, axis)
      for bit in 0..=max_region_bits { divided[axis][bit] += Int(bit < position_bits(level)) }
    }
  }

  var bits = List.filled(table.axis_count, 0)
  for _ in 0..region_bits(table) {
    gains = List.filled_by(bits.size, axis => divided[axis][bits[axis]])
    best = gains.find_max_by(gain => gain) else panic("a grid has an axis")
    if gains[best] > 0 { bits[best] += 1 }
  }

  List.filled_by(bits.size, axis => Cut { bits: bits[axis], shift: bits[..axis].sum() })
}

fn groups_of(subgrids: [Subgrid], cuts: [Cut], scales: [Scale]) -> List<Group>? {
  var groups = List<Group>(), first_hat = 0
  for first_axis in 0..cuts.size by lanes {
    var depth = 1
    for subgrid in subgrids {
      for k in 0..lanes { depth = max(depth, digit(subgrid.levels, first_axis + k)) }
    }

    if first_hat + lanes * depth > max_hats { return none }
    row = row_by(k => cuts.get(first_axis + k) else Cut { bits: 0, shift: 0 })
    groups.push(Group {
      scales: ScaleRow.new(scales, groups.size),
      ticks: row_by(k => F64(1 << (16 + row[k].bits))),
      last_parts: row_by(k => u64((1 << row[k].bits) - 1)),
      shifts: row_by(k => row[k].shift),
      depth,
      first_hat: u8(first_hat),
    })

    first_hat += lanes * depth
  }

  groups
}

fn hat_ranks_of(groups: [Group]) -> [u16; max_hats] {
  var ranks = [u16(0); max_hats]
  for group in groups {
    for hat in 0..lanes * group.depth {
      ranks[Int(group.first_hat) + hat] =
        u16(group.first_hat + hat % lanes * group.depth + hat / lanes)
    }
  }

  ranks
}

// The regions whose numbers match `first` in the bits that are `fixed`.
type Area { first: u8 = 0, fixed: u8 = 0 }

// Returns the area's next region after one of its own, in order of their numbers.
inline fn Area.region_after(self, region: Size, region_count: Size) -> Size? {
  // Setting the fixed bits makes the carry pass over them.
  varied = (region | Int(@fixed)) + 1
  if varied >= region_count { return none }
  (varied & ~Int(@fixed)) | (region & Int(@fixed))
}

// Where a point belongs. The default is the center's spot.
type Spot {
  shape: Digits = 0,
  area: Area = Area {},
  offset: u16 = 0,
  // Its block has 2^block_bits cells.
  block_bits: u8 = 0,
}

// Returns a point's spot, given its prefix's, or none if its block would be too large.
inline fn Atlas.spot_after(self, prefix: Spot, link: Link) -> Spot? {
  cut = @cuts[link.axis]
  bits = position_bits(nodes.level(link.node))
  position = Int(min(link.node, span - 1)) >> (max_level - bits)
  coarse = min(bits, cut.bits)
  fine = bits - coarse
  block_bits = Int(prefix.block_bits) + fine
  if block_bits > max_block_bits { return none }

  shift = cut.shift + cut.bits - coarse
  Spot {
    area: Area {
      first: prefix.area.first | u8((position >> fine) << shift),
      fixed: prefix.area.fixed | u8(((1 << coarse) - 1) << shift),
    },
    shape: prefix.shape | (fine << (digit_bits * Int(link.axis))),
    block_bits: u8(block_bits),
    offset: u16((Int(prefix.offset) << fine) | (position & ((1 << fine) - 1))),
  }
}

// Makes an empty block, and returns it in the form that a term holds.
fn Atlas.new_block(edit self, spot: Spot, budget: Int) -> u32? {
  start = @cells.size
  size = 1 << Int(spot.block_bits)
  if start + size > budget { return none }
  shape = @shapes.get(spot.shape) else try @new_shape(spot.shape)
  @cells.grow_by(size, 0.0)
  u32(start * max_shapes + shape)
}

fn Atlas.new_shape(edit self, digits: Digits) -> u8? {
  shape = try u8.of(@shapes.size)
  lane = Int(shape) % shape_lanes
  if lane == 0 {
    @fields.grow_by(
      @groups.size,
      [Fields { tops: [0; shape_lanes], masks: [0; shape_lanes] }; lanes],
    )
  }

  edit batch = @fields.last_items(@groups.size)
  var bottom = 0
  for axis in reverse 0..@cuts.size {
    top = bottom + digit(digits, axis)
    edit fields = batch[axis / lanes][axis % lanes]
    fields.tops[lane] = u16(1 << top)
    fields.masks[lane] = u16((1 << top) - (1 << bottom))
    bottom = top
  }

  @shapes[digits] = shape
  shape
}

// Puts each point's surplus in a block, and returns the blocks in the order of their terms.
fn Atlas.fill_blocks(edit self, table: Table, subgrids: [Subgrid]) -> List<Listing>? {
  // A prefix's subgrid is an earlier one, so its spot is known by the time that it's needed.
  var spots = List.filled(table.size(), Spot {}), listings = List<Listing>()
  var latest = List<Listing?>.filled(@regions.size, none)
  for index, subgrid in subgrids {
    for id in subgrid.points {
      link = table.link(id)
      spot = try @spot_after(spots[link.prefix], link)
      spots[id] = spot
      block = if latest[spot.area.first] is some(listing) and listing.subgrid == index {
        listing.block
      } else {
        made = try @new_block(spot, cell_budget(table))
        listing = Listing { subgrid: u16(index), area: spot.area, block: made }
        latest[spot.area.first] = listing
        listings.push(listing)
        made
      }

      try @set_cell(start_in(block) + spot.offset, table.surplus(id))
    }
  }

  listings
}

inline fn Atlas.set_cell(edit self, cell: Size, surplus: F64) -> ()? {
  if cell >= @cells.size { return none }
  @cells[cell] = surplus
  some(())
}

fn Atlas.hat_slot(self, link: Link) -> Int {
  axis = Int(link.axis)
  Int(@groups[axis / lanes].first_hat) + lanes * (nodes.level(link.node) - 1) + axis % lanes
}

// For each subgrid, returns its hat, and its prefix's subgrid. The center's comes after the rest.
fn Atlas.factors_by_subgrid(self, table: Table, subgrids: [Subgrid]) -> List<u32> {
  subgrids.map(subgrid => {
    link = table.link(subgrid.points[0])
    levels = subgrid.levels & ((1 << (digit_bits * Int(link.axis))) - 1)
    prefix = if levels == 0 {
      subgrids.size
    } else {
      subgrids.partition_point(it => it.levels < levels)
    }

    factors_of(prefix, @hat_slot(link))
  })
}

// Returns each region's terms. Each names its subgrid in place of its factors, since its prefix has
// a different slot in each region.
fn terms_by_region(listings: [Listing], region_count: Size) -> List<List<Term>> {
  var sizes = List.filled(region_count, 0)
  for listing in listings {
    var next: Size? = Size(listing.area.first)
    while next is some(region) {
      sizes[region] += 1
      next = listing.area.region_after(region, region_count)
    }
  }

  var regions = List.filled(region_count, List<Term>())
  for region, size in sizes { regions[region].reserve_exact(size.round_up(run)) }
  for listing in listings {
    var next: Size? = Size(listing.area.first)
    while next is some(region) {
      regions[region].push(Term { factors: u32(listing.subgrid), block: listing.block })
      next = listing.area.region_after(region, region_count)
    }
  }

  regions
}

fn Atlas.list_terms(edit self, table: Table, subgrids: [Subgrid], listings: [Listing]) -> ()? {
  factors = @factors_by_subgrid(table, subgrids)
  var regions = terms_by_region(listings, @regions.size)
  if regions.any(terms => terms.size > subgrids.size) { return none }

  var slots = List.filled(subgrids.size + 1, u16(@center_slot)), last_prefix = @center_slot
  for edit terms in regions {
    for i, edit term in terms {
      subgrid = term.factors
      slots[subgrid] = u16(@center_slot + 1 + i)
      prefix = slots[prefix_in(factors[subgrid])]
      term.factors = factors_of(prefix, hat_in(factors[subgrid]))
      last_prefix = max(last_prefix, prefix)
    }

    terms.grow_to(terms.size.round_up(run), padding)
  }

  (@regions, @last_prefix) = (regions, last_prefix)
  some(())
}
