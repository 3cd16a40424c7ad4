// An index of the table, which makes a prediction one loop with no searching in it.
//
// The points that have the same level on every axis form a subgrid, and only one of them has a hat
// that covers a setting. The atlas cuts the ranges into regions, and lists for each the subgrids
// that have a point there. These are the region's terms. A subgrid that's finer than the cuts has
// several positions in a region, so a term has a block of cells, with a surplus for each position.
//
// The terms are in the order that Table.interpolate finds them, and their hats are multiplied in
// the same order, so the two agree to the last bit. Adding 0 changes nothing, so a point that's
// missing has a cell of 0, and one whose surplus is 0 is left out unless it's another's prefix.
//
// The table holds everything, so the atlas can always give up. It does that at its limits, and also
// if a term or a cell isn't where it should be, which only a bug here could cause.

part atlas_build, atlas_update, proofs/atlas

import ./node as nodes { max_level, span }
import ./notches { Notches }
import ./scale { Row, Scale, ScaleRow, lanes, row_by, row_of }
import ./table { Id, Link, Table }

// These are the sizes of the fields and arrays below. A table that needs more has no atlas.
const max_axes = 12
const max_region_bits = 8
const max_hats = 256
const max_shapes = 256
const max_block_bits = 15
const max_cells = 1 << 24
const max_slots = 4096

const max_groups = max_axes / lanes

// Offsets are worked out for this many shapes at once.
const shape_lanes = 16

type Bits = Int where 0 <= it <= max_region_bits

// An axis is cut into 2^bits parts, and a region's number has its part at this shift.
type Cut { bits: Bits, shift: Bits }

// What a prediction needs to know about a group of axes.
type Group {
  scales: ScaleRow,
  // Each axis's number of parts, times 2^16.
  ticks: Row,
  // One less than each axis's number of parts.
  last_parts: [u64; lanes],
  shifts: [Bits; lanes],
  // The deepest level that its axes have points on.
  depth: Digit,
  // Its hats take a row of slots for each level, starting at this one.
  first_hat: u8,
}

// A prediction keeps its weights in slots: first the hats, then 1 for the center, and then one for
// each term. A term's weight is that of its prefix times the hat of its last axis.
type Term {
  // The prefix's slot, above eight bits for the hat's.
  factors: u32,
  // The block's first cell, above eight bits for its shape.
  block: u32,
}

inline fn factors_of(prefix: Int, hat: Int) -> u32 { u32(prefix * max_hats + hat) }

inline fn prefix_in(factors: u32) -> Int { Int(factors / max_hats) }

inline fn hat_in(factors: u32) -> Int { Int(factors % max_hats) }

inline fn start_in(block: u32) -> Int { Int(block / max_shapes) }

inline fn shape_in(block: u32) -> Int { Int(block % max_shapes) }

// Terms are added up in runs of this many. A region's last run is padded with a term for the first
// cell, which is always 0.
const run = 8
const padding = Term { factors: 0, block: 0 }

// The last run of slots is for the weights that no term reads.
inline fn is_prefix_slot(slot: Int) -> Bool { slot < max_slots - run }

pub type Atlas {
  center_drag: F64,
  cuts: List<Cut>,
  groups: List<Group>,
  // For each hat's slot, a number that puts it in order of axis and then level.
  hat_ranks: [u16; max_hats],
  center_slot: Size,
  // The last slot that any term reads.
  last_prefix: Size,
  regions: List<List<Term>>,
  cells: List<F64>,
  // A shape says how many of a block's cells there are along each axis. Blocks of the same shape
  // have a setting at the same offset, which is worked out once.
  shapes: Map<Digits, u8>,
  // For each batch of shapes, there's an item for each group of axes.
  fields: List<[Fields; lanes]>,
  // For each shape, all the bits that its offsets can have.
  extents: ProofOnly<List<u16>> = proof_only([]),
}
  claim 1 <= @cuts.size <= max_axes and @groups.size == @cuts.size.ceil_div(lanes)
  claim is_region_count(@regions.size) and every cut in @cuts { is_cut_of(cut, @regions.size) }
  claim every group in @groups { is_group_of(group, @center_slot, @regions.size) }
  claim @center_slot <= max_hats and @center_slot <= @last_prefix and is_prefix_slot(@last_prefix)
  claim 1 <= @cells.size <= max_cells
  claim @extents.size == @shapes.size <= max_shapes
  claim @fields.size == @shapes.size.ceil_div(shape_lanes) * @groups.size
  claim every i, item in @fields {
    every lane in 0..lanes { are_within(item[lane].masks, i / @groups.size, @extents) }
  }
  claim every digits, shape in @shapes {
    shape < @extents.size and @extents[shape] < 1 << bits_in(digits, max_axes)
  }
  claim every terms in @regions {
    every term in terms { is_term_in(term, @last_prefix, @extents, @cells.size) }
  }

pub spec fn Atlas.axis_count(self) -> Int { @cuts.size }

pub spec fn Atlas.has_first_scale(self, scale: Scale) -> Bool {
  @groups[0].scales.has_in_lane(0, scale)
}

pub spec fn Atlas.starts_on_node(self, setting: [F64]) -> Bool {
  setting.size > 0 and any scale: Scale {
    @has_first_scale(scale) and scale.is_surely_on_node(setting[0])
  }
}

// Whether the padding's shape has been made, which is the first thing that a new atlas needs.
pub spec fn Atlas.is_begun(self) -> Bool { @extents.first() == 0 }

// The bits that one axis gives to the offsets of a batch of shapes. They're the leading bits of its
// place within the region, which are moved down by multiplying by tops / 2^16.
type Fields { tops: [u16; shape_lanes], masks: [u16; shape_lanes] }

// A number under 32 for each axis, with the first axis in the lowest bits.
type Digits = Int

type Digit = Int where 0 <= it < 32

const digit_bits = 5

inline fn digit(digits: Digits, axis: Size) -> Digit {
  require axis < max_axes

  claim never panics

  (digits >> (digit_bits * axis)) & 31
}

// Returns how many leading bits of a place pick its node on a level. Levels 1 and 2 have two each.
inline fn position_bits(level: Int) -> Int { level - Int(level > 1) }

// Returns none unless each axis is plain, and its value is in range and clear of its nodes. That's
// the usual case.
pub inline fn Atlas.predict(self, setting: [F64]) -> F64? {
  claim never panics
  claim if @starts_on_node(setting) { result is none }

  if setting.size != @cuts.size { return none }

  // The slots are zeroed in every call, so there shouldn't be many to spare.
  match @last_prefix + run {
    0..128 => @predict_in<128>(setting)
    128..192 => @predict_in<192>(setting)
    192..256 => @predict_in<256>(setting)
    256..384 => @predict_in<384>(setting)
    384..512 => @predict_in<512>(setting)
    512..768 => @predict_in<768>(setting)
    768..1536 => @predict_in<1536>(setting)
    else => @predict_in<max_slots>(setting)
  }
}

simd fn Atlas.predict_in<slots>(self, setting: [F64]) -> F64? {
  require not setting.is_empty(), @groups.size <= max_groups
  proved require @last_prefix + run < slots
  claim if @starts_on_node(setting) { result is none }

  var position = Position {}
  for index, group in @groups {
    invariant 0 <= position.region < @regions.size
    invariant index == 0 or not @starts_on_node(setting)

    shares = try group.scales.shares_between_nodes(row_of(setting, index))
    position.set(index, group, shares, shares)
  }

  @sum_terms<slots>(position, _ => {}, (_, cell) => cell)
}

// Returns what Table.interpolate does, for any places, including those on nodes or on notched axes.
pub fn Atlas.interpolate(self, notches: [Notches?], places: [F64], setting: [F64]) -> F64 {
  require notches.size == places.size == setting.size == @cuts.size

  claim never panics

  match @last_prefix + run {
    0..128 => @interpolate_in<128>(notches, places, setting)
    128..768 => @interpolate_in<768>(notches, places, setting)
    else => @interpolate_in<max_slots>(notches, places, setting)
  }
}

simd fn Atlas.interpolate_in<slots>(
  self,
  notches: [Notches?],
  places: [F64],
  setting: [F64],
) -> F64 {
  require not places.is_empty(), @groups.size <= max_groups
  proved require @last_prefix + run < slots

  // The upper end belongs to the last cell, and its hats are as high as the lower end's.
  var position = Position {}
  for index, group in @groups {
    invariant 0 <= position.region < @regions.size

    row = row_of(places, index)
    shares = row_by(k => row[k] / F64(span))
    for_cells = row_by(k => if shares[k] < 1.0 { shares[k] } else { 1.0 - F64.epsilon() })
    for_hats = row_by(k => if shares[k] < 1.0 { shares[k] } else { 0.0 })
    position.set(index, group, for_cells, for_hats)
  }

  @sum_terms<slots>(
    position,
    weights => @write_notched_hats(notches, places, setting, edit weights),
    // On a node, the finer points have no influence, so the empty cell is read in place of theirs.
    (weight, cell) => cell * Int(weight > 0.0),
  )
}

// Replaces the plain hats of each notched axis. Its places pick the same cells as a plain axis's.
inline fn Atlas.write_notched_hats(
  self,
  notches: [Notches?],
  places: [F64],
  setting: [F64],
  edit weights: [F64],
) {
  for axis, item in notches {
    notched = item else continue
    group = @groups[axis / lanes]
    at = notched.locate(places[axis], setting[axis])
    for level in 1..=min(group.depth, notched.finest) {
      slot = Int(group.first_hat) + lanes * (level - 1) + axis % lanes
      weights[slot] = notched.hat_on(level, at)
    }
  }
}

// For each axis, the low 16 bits are its place within the region, and the next 8 are its part.
type Ticks = [[u64; lanes]; max_groups]

// Where a setting is.
type Position {
  // How far along each axis it is, from 0 up to but not including 1.
  shares: [Row; max_groups] = [[0.0; lanes]; max_groups],
  ticks: Ticks = [[0; lanes]; max_groups],
  region: Int = 0,
}

inline fn Position.set(edit self, index: Size, group: Group, for_cells: Row, for_hats: Row) {
  var row = [u64(0); lanes]
  for k in 0..lanes {
    row[k] = ((for_cells[k] * group.ticks[k]).floor() + two_to_52).bits()
  }

  for k in 0..lanes {
    @region |= Int((row[k] >> 16) & group.last_parts[k]) << group.shifts[k]
  }

  @ticks[index] = row
  @shares[index] = for_hats
}

inline fn Atlas.sum_terms<slots>(
  self,
  position: Position,
  replace_hats: fn(edit [F64]),
  cell_to_read: fn(F64, Int) -> Int,
) -> F64 {
  require @groups.size <= max_groups

  terms = @regions[position.region][..]
  var weights = [0.0; slots], offsets = [u16(0); max_shapes]
  for index, group in @groups {
    first = Int(group.first_hat)
    write_hats(position.shares[index], edit weights[first..first + lanes * group.depth])
  }

  replace_hats(edit weights)
  @write_offsets(position.ticks, edit offsets)

  cells = @cells[..]
  weights[@center_slot] = 1.0
  var sum = @center_drag, at: Size = 0
  while at + run <= terms.size {
    // The later terms aren't prefixes, so their weights can all go in the last few slots.
    slot = min(@center_slot + 1 + at, slots - run)
    row = terms[at..at + run]
    for k in 0..run {
      term = row[k]
      weight = weights[hat_in(term.factors)] * weights[prefix_in(term.factors)]
      weights[slot + k] = weight
      cell = Int(offsets[shape_in(term.block)]) + start_in(term.block)
      sum += weight * cells[cell_to_read(weight, cell)]
    }

    at += run
  }

  sum
}

inline fn Atlas.write_offsets(self, ticks: Ticks, edit offsets: [u16; max_shapes]) {
  require @groups.size <= max_groups

  claim every shape, extent in @extents { offsets[shape] <= extent }

  var next = 0
  for batch in 0..@shapes.size.ceil_div(shape_lanes) {
    invariant next == batch * @groups.size
    invariant every shape in 0..batch * shape_lanes { offsets[shape] <= extent_of(@extents, shape) }

    var row = [u16(0); shape_lanes]
    for group in 0..@groups.size {
      invariant next == batch * @groups.size + group and are_within(row, batch, @extents)

      prove next < @fields.size and next / @groups.size == batch
      for lane in 0..lanes {
        invariant are_within(row, batch, @extents)

        within = u16(ticks[group][lane] & 0xffff)
        fields = @fields[next][lane]
        prove are_within(fields.masks, batch, @extents)
        for k in 0..shape_lanes {
          bits = u16((u32(within) * u32(fields.tops[k])) >> 16)
          proof stays_within(
            row[k],
            bits,
            fields.masks[k],
            extent_of(@extents, shape_lanes * batch + k),
          )
          row[k] |= bits & fields.masks[k]
        }
      }

      next += 1
    }

    offsets[batch * shape_lanes..(batch + 1) * shape_lanes].copy_from(row)
  }
}

// Adding this to a smaller whole number puts that number in the low bits of the float.
const two_to_52 = F64(1 << 52)

// Writes a row of hats for each level. They're those of nodes.hat, but for scaling by powers of
// two, which rounds nothing.
inline fn write_hats(shares: Row, edit hats: [F64]) {
  require hats.size >= lanes

  var scaled = shares
  for k in 0..lanes { scaled[k] *= 2.0 }
  for k in 0..lanes { hats[k] = 1.0 - (scaled[k] - 2.0 * scaled[k].floor()).abs() }
  var at: Size = lanes
  while at + lanes <= hats.size {
    for k in 0..lanes {
      fraction = scaled[k] - scaled[k].floor()
      hats[at + k] = 1.0 - (2.0 * fraction - 1.0).abs()
      scaled[k] *= 2.0
    }

    at += lanes
  }
}
