// Builds an atlas from a whole table.

part of atlas

// More regions mean fewer empty cells to add up, but each lists the coarse points again.
fn region_bits(table: Table) -> Int { min(u64(table.size().isqrt()).bit_width(), max_region_bits) }

// A few very deep points would need blocks that are large and almost empty.
fn cell_budget(table: Table) -> Int { min(16 * table.size() + 4096, max_cells) }

type Subgrid { levels: Digits, points: List<Id> }

// A block, and the regions that list it.
type Listing { subgrid: u16, area: Area, block: u32 }

// Returns none if the table is empty or doesn't fit.
pub fn Atlas.of(table: Table, scales: [Scale]) -> Atlas? {
  proved require table.axis_count == scales.size > 0
  claim never panics
  claim if result is some(atlas) { atlas.axis_count() == table.axis_count and atlas.is_begun() }
  claim if result is some(atlas) { atlas.has_first_scale(scales[0]) }

  if table.size() == 0 or table.axis_count > max_axes { return none }

  // This is the one sum that adding 0 does change.
  if table.surplus(0).bits() == (-0.0).bits() { return none }

  subgrids = try subgrids_of(table)
  cuts = choose_cuts(subgrids, table)
  groups = try groups_of(subgrids, cuts, scales)
  center_slot = lanes * groups.sum(group => group.depth)
  var atlas = Atlas {
    center_drag: table.surplus(0),
    cuts,
    hat_ranks: hat_ranks_of(groups),
    groups,
    center_slot,
    last_prefix: center_slot,
    regions: List.filled(1 << cuts.sum(cut => cut.bits), []),
    cells: [0.0],
    shapes: Map(),
    fields: [],
  }

  // The padding has the first shape, whose blocks have one cell.
  _ = atlas.new_shape(0)
  listings = try atlas.fill_blocks(table, subgrids)
  try atlas.list_terms(table, subgrids, listings)
  atlas
}

// Returns the subgrids in the order of their terms, without the center's.
fn subgrids_of(table: Table) -> List<Subgrid>? {
  proved require table.axis_count <= max_axes
  claim if result is some(subgrids) {
    is_prefix_slot(max_hats + subgrids.size)
      and every subgrid in subgrids { is_subgrid_of(table, subgrid.levels, subgrid.points) }
  }

  var is_needed = List.filled_by(table.size(), id => table.surplus(Id(id)) != 0.0)
  for id in reverse 1..table.size() { is_needed[table.link(Id(id)).prefix] |= is_needed[id] }

  var levels = List.filled(table.size(), 0), points = Map<Digits, List<Id>>()
  for id in 1..table.size() {
    invariant is_prefix_slot(max_hats + points.size) and every digits in levels { digits >= 0 }
    invariant every digits, ids in points { is_subgrid_of(table, digits, ids) }

    if not is_needed[id] { continue }
    link = table.link(Id(id))
    proof digit_is_set(levels[link.prefix], link.axis, nodes.level(link.node), link.axis)
    levels[id] = levels[link.prefix] | (nodes.level(link.node) << (digit_bits * Int(link.axis)))
    points.get_or_insert(levels[id], []).push(Id(id))
    if not is_prefix_slot(max_hats + points.size) { return none }
  }

  var subgrids = points.map((digits, ids) => Subgrid { levels: digits, points: ids })
  subgrids.sort_by(subgrid => subgrid.levels)
  subgrids
}

// Each cut goes where it divides the most subgrids. That finds the axis with a stall, whose fine
// subgrids have points in few of its parts.
fn choose_cuts(subgrids: [Subgrid], table: Table) -> List<Cut> {
  proved require 1 <= table.axis_count <= max_axes
  claim result.size == table.axis_count
  claim 0 <= result.sum(cut => cut.bits) <= max_region_bits
  claim every cut in result { cut.shift + cut.bits <= result.sum(it => it.bits) }

  var divided = List.filled(table.axis_count, [0; max_region_bits + 1])
  for done, subgrid in subgrids {
    invariant every counts in divided {
      every count in counts { count <= done }
    }

    for axis in 0..table.axis_count {
      invariant every i, counts in divided {
        every count in counts { count <= done + Int(i < axis) }
      }

      level = digit(subgrid.levels, axis)
      edit row = divided[axis]
      for bit in 0..row.size {
        invariant every i, count in row { count <= done + Int(i < bit) }

        row[bit] += Int(bit < position_bits(level))
      }
    }
  }

  var bits = List.filled(table.axis_count, 0)
  for done in 0..region_bits(table) {
    invariant bits.sum() <= done and every count in bits { 0 <= count <= done }

    gains = List.filled_by(bits.size, axis => divided[axis][bits[axis]])
    best = gains.find_max_by(gain => gain) else panic("a grid has an axis")
    if gains[best] > 0 { bits[best] += 1 }
  }

  List.filled_by(bits.size, axis => Cut { bits: bits[axis], shift: bits[..axis].sum() })
}

fn groups_of(subgrids: [Subgrid], cuts: [Cut], scales: [Scale]) -> List<Group>? {
  spec bits = cuts.sum(cut => cut.bits)
  proved require 1 <= cuts.size <= max_axes and scales.size == cuts.size
  proved require 0 <= bits <= max_region_bits and every cut in cuts { is_cut_of(cut, 1 << bits) }
  claim if result is some(groups) {
    groups.size == cuts.size.ceil_div(lanes)
      and groups[0].scales.is_for(scales, 0)
      and lanes * groups.sum(group => group.depth) <= max_hats
      and (every group in groups {
        is_group_of(group, lanes * groups.sum(it => it.depth), 1 << bits)
      })
      and every subgrid in subgrids { has_hats_for(groups, subgrid.levels) }
  }

  var groups = List<Group>(), first_hat = 0
  for index in 0..cuts.size.ceil_div(lanes) {
    invariant groups.size == index
      and first_hat == lanes * groups.sum(group => group.depth) <= max_hats
    invariant every group in groups { is_group_of(group, first_hat, 1 << bits) }

    first_axis = lanes * index
    var depth: Digit = 1
    for done, subgrid in subgrids {
      invariant depth >= 1
      invariant every i in 0..done {
        every axis in first_axis..first_axis + lanes { digit(subgrids[i].levels, axis) <= depth }
      }

      row = row_by(k => digit(subgrid.levels, first_axis + k))
      depth = max(depth, max(max(row[0], row[1]), max(row[2], row[3])))
    }

    if first_hat + lanes * depth > max_hats { return none }
    row = row_by(k => cuts.get(first_axis + k) else Cut { bits: 0, shift: 0 })
    groups.push(Group {
      scales: ScaleRow.new(scales, index),
      ticks: row_by(k => F64(1 << (16 + row[k].bits))),
      last_parts: row_by(k => u64((1 << row[k].bits) - 1)),
      shifts: row_by(k => row[k].shift),
      depth,
      first_hat: u8(first_hat),
    })

    first_hat += lanes * depth
  }

  groups
}

fn hat_ranks_of(groups: [Group]) -> [u16; max_hats] {
  proved require every group in groups { group.first_hat + lanes * group.depth <= max_hats }

  var ranks = [u16(0); max_hats]
  for group in groups {
    for hat in 0..lanes * group.depth {
      ranks[Int(group.first_hat) + hat] =
        u16(group.first_hat + hat % lanes * group.depth + hat / lanes)
    }
  }

  ranks
}

// The regions whose numbers match `first` in the bits that are `fixed`.
type Area { first: u8 = 0, fixed: u8 = 0 }

// Returns the area's next region after one of its own, in order of their numbers.
inline fn Area.region_after(self, region: Size, region_count: Size) -> Size? {
  proved require is_region_count(region_count) and region < region_count
  claim if result is some(next) { region < next < region_count }

  // Setting the fixed bits makes the carry pass over them.
  varied = (region | Int(@fixed)) + 1
  if varied >= region_count { return none }
  (varied & ~Int(@fixed)) | (region & Int(@fixed))
}

// Where a point belongs. The default is the center's spot.
type Spot {
  shape: Digits = 0,
  area: Area = Area {},
  offset: u16 = 0,
  // Its block has 2^block_bits cells.
  block_bits: u8 = 0,
}

// Returns a point's spot, given its prefix's, or none if its block would be too large.
inline fn Atlas.spot_after(self, prefix: Spot, link: Link) -> Spot? {
  proved require is_spot_in(prefix, @regions.size)
    and link.axis < @cuts.size
    and link.node != nodes.center
  claim if result is some(spot) { is_spot_in(spot, @regions.size) }

  cut = @cuts[link.axis]
  bits = position_bits(nodes.level(link.node))
  position = Int(min(link.node, span - 1)) >> (max_level - bits)
  coarse = min(bits, cut.bits)
  fine = bits - coarse
  block_bits = Int(prefix.block_bits) + fine
  if block_bits > max_block_bits { return none }

  shift = cut.shift + cut.bits - coarse
  proof digit_adds_bits(prefix.shape, link.axis, fine, max_axes)
  proof position_fits(position, coarse, fine, shift, @regions.size)
  proof union_is_a_region(prefix.area.first, (position >> fine) << shift, @regions.size)
  proof offset_fits(prefix.offset, prefix.block_bits, position, fine)
  Spot {
    area: Area {
      first: prefix.area.first | u8((position >> fine) << shift),
      fixed: prefix.area.fixed | u8(((1 << coarse) - 1) << shift),
    },
    shape: prefix.shape | (fine << (digit_bits * Int(link.axis))),
    block_bits: u8(block_bits),
    offset: u16((Int(prefix.offset) << fine) | (position & ((1 << fine) - 1))),
  }
}

// Makes an empty block, and returns it in the form that a term holds.
fn Atlas.new_block(edit self, spot: Spot, budget: Int) -> u32? {
  proved require is_spot_in(spot, @regions.size) and budget <= max_cells
  claim (old @extents).is_prefix_of(@extents) and @cells.size >= old @cells.size
  claim if result is some(block) {
    is_block_in(block, @extents, @cells.size) and @cells.size > old @cells.size
  }

  start = @cells.size
  size = 1 << Int(spot.block_bits)
  if start + size > budget { return none }
  shape = @shapes.get(spot.shape) else try @new_shape(spot.shape)
  @cells.grow_by(size, 0.0)
  u32(start * max_shapes + shape)
}

fn Atlas.new_shape(edit self, digits: Digits) -> u8? {
  proved require not @shapes.has(digits) and bits_in(digits, max_axes) <= max_block_bits
  claim (old @extents).is_prefix_of(@extents)
  claim (result is none) == (old @shapes.size == max_shapes)
  claim if result is some(shape) { shape == old @shapes.size and @shapes.get(digits) == shape }

  shape = try u8.of(@shapes.size)
  lane = Int(shape) % shape_lanes
  if lane == 0 {
    @fields.grow_by(
      @groups.size,
      [Fields { tops: [0; shape_lanes], masks: [0; shape_lanes] }; lanes],
    )
  }

  proof bits_only_grow(digits, @cuts.size, max_axes)
  spec extent = u16((1 << bits_in(digits, @cuts.size)) - 1)
  @extents = proof_only(@extents + [extent])
  first = @fields.size - @groups.size
  prove every i in first..@fields.size { i / @groups.size == shape / shape_lanes }
  var bottom = 0
  for axis in reverse 0..@cuts.size {
    invariant bottom == bits_in(digits, @cuts.size) - bits_in(digits, axis)
    invariant every i, item in @fields {
      every k in 0..lanes { are_within(item[k].masks, i / @groups.size, @extents) }
    }

    top = bottom + digit(digits, axis)
    proof bits_only_grow(digits, axis + 1, @cuts.size)
    proof mask_fits(bottom, top, bits_in(digits, @cuts.size))
    edit fields = @fields[first + axis / lanes][axis % lanes]
    fields.tops[lane] = u16(1 << top)
    fields.masks[lane] = u16((1 << top) - (1 << bottom))
    bottom = top
  }

  @shapes[digits] = shape
  shape
}

// Puts each point's surplus in a block, and returns the blocks in the order of their terms.
fn Atlas.fill_blocks(edit self, table: Table, subgrids: [Subgrid]) -> List<Listing>? {
  proved require @is_for(table, subgrids)
  claim @is_begun()
  claim if result is some(listings) {
    listings.size < @cells.size
      and every listing in listings { @has_listing(listing, subgrids.size) }
  }

  // A prefix's subgrid is an earlier one, so its spot is known by the time that it's needed.
  var spots = List.filled(table.size(), Spot {}), listings = List<Listing>()
  var latest = List<Listing?>.filled(@regions.size, none)
  for index, subgrid in subgrids {
    invariant @is_begun() and every spot in spots { is_spot_in(spot, @regions.size) }

    for id in subgrid.points {
      link = table.link(id)
      spot = try @spot_after(spots[link.prefix], link)
      spots[id] = spot
      block = if latest[spot.area.first] is some(listing) and listing.subgrid == index {
        listing.block
      } else {
        made = try @new_block(spot, cell_budget(table))
        listing = Listing { subgrid: u16(index), area: spot.area, block: made }
        latest[spot.area.first] = listing
        listings.push(listing)
        made
      }

      try @set_cell(start_in(block) + spot.offset, table.surplus(id))
    }
  }

  listings
}

inline fn Atlas.set_cell(edit self, cell: Size, surplus: F64) -> ()? {
  if cell >= @cells.size { return none }
  @cells[cell] = surplus
  some(())
}

fn Atlas.hat_slot(self, link: Link) -> Int {
  proved require link.axis < @cuts.size
    and 1 <= nodes.level(link.node) <= @groups[link.axis / lanes].depth
  claim 0 <= result < @center_slot

  axis = Int(link.axis)
  Int(@groups[axis / lanes].first_hat) + lanes * (nodes.level(link.node) - 1) + axis % lanes
}

// For each subgrid, returns its hat, and its prefix's subgrid. The center's comes after the rest.
fn Atlas.factors_by_subgrid(self, table: Table, subgrids: [Subgrid]) -> List<u32> {
  proved require @is_for(table, subgrids)
  claim result.size == subgrids.size
  claim every factors in result {
    prefix_in(factors) <= subgrids.size and hat_in(factors) < @center_slot
  }

  subgrids.map(subgrid => {
    link = table.link(subgrid.points[0])
    levels = subgrid.levels & ((1 << (digit_bits * Int(link.axis))) - 1)
    prefix = if levels == 0 {
      subgrids.size
    } else {
      subgrids.partition_point(it => it.levels < levels)
    }

    factors_of(prefix, @hat_slot(link))
  })
}

// Returns each region's terms. Each names its subgrid in place of its factors, since its prefix has
// a different slot in each region.
fn terms_by_region(listings: [Listing], region_count: Size) -> List<List<Term>> {
  proved require is_region_count(region_count)
    and every listing in listings { listing.area.first < region_count }
  claim result.size == region_count and are_listed(result, listings)

  var sizes = List.filled(region_count, 0)
  for done, listing in listings {
    var next: Size? = Size(listing.area.first)
    while next is some(region) {
      invariant every i, size in sizes { 0 <= size <= done + Int(i < (next else region_count)) }

      sizes[region] += 1
      next = listing.area.region_after(region, region_count)
    }
  }

  var regions = List.filled(region_count, List<Term>())
  for region, size in sizes { regions[region].reserve_exact(size.round_up(run)) }
  for listing in listings {
    var next: Size? = Size(listing.area.first)
    while next is some(region) {
      regions[region].push(Term { factors: u32(listing.subgrid), block: listing.block })
      next = listing.area.region_after(region, region_count)
    }
  }

  regions
}

fn Atlas.list_terms(edit self, table: Table, subgrids: [Subgrid], listings: [Listing]) -> ()? {
  proved require @is_for(table, subgrids)
  proved require every listing in listings { @has_listing(listing, subgrids.size) }
  claim @regions.size == old @regions.size

  factors = @factors_by_subgrid(table, subgrids)
  var regions = terms_by_region(listings, @regions.size)
  if regions.any(terms => terms.size > subgrids.size) { return none }

  var slots = List.filled(subgrids.size + 1, u16(@center_slot)), last_prefix = @center_slot
  spec listed = regions
  for region, edit terms in regions {
    invariant @center_slot <= last_prefix <= @center_slot + subgrids.size
    invariant every later in region..regions.size { regions[later] == listed[later] }

    spec reached = last_prefix
    for i, edit term in terms {
      invariant reached <= last_prefix <= @center_slot + subgrids.size
      invariant every slot in slots { slot <= @center_slot + subgrids.size }
      invariant every j in 0..i { is_term_in(terms[j], last_prefix, @extents, @cells.size) }
      invariant every j in i..terms.size { terms[j] == listed[region][j] }

      subgrid = term.factors
      slots[subgrid] = u16(@center_slot + 1 + i)
      prefix = slots[prefix_in(factors[subgrid])]
      term.factors = factors_of(prefix, hat_in(factors[subgrid]))
      last_prefix = max(last_prefix, prefix)
    }

    terms.grow_to(terms.size.round_up(run), padding)
  }

  (@regions, @last_prefix) = (regions, last_prefix)
  some(())
}
