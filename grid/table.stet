// The flat hash table of measured points.
//
// A point's key has one node for each axis. The entries and their keys lie in flat lists, in the
// order that they were added, and an open-addressed index finds them. The coarse points, which
// every evaluation reads, therefore share a few cache lines.

import ./node as nodes { Node, center }

// An entry's position in the order that they were added. The center's is 0.
pub type Id = u32

const vacant: Id = u32.max_value()
const initial_slots = 16

// A slot is only 4 bytes, so most can be left vacant. A lookup then seldom takes a second probe,
// which would be a mispredicted branch.
const slots_per_entry = 8

type Entry {
  // The measurement, less what the coarser points predicted for it.
  surplus: F64,
}

pub type Table {
  pub readonly axis_count: Size,
  keys: List<Node>,
  entries: List<Entry>,
  // Its size is a power of two.
  slots: List<Id>,
}

pub fn Table.new(axis_count: Size) -> Table {
  Table { axis_count, keys: [], entries: [], slots: List.filled(initial_slots, vacant) }
}

pub fn Table.size(self) -> Size { @entries.size }

pub fn Table.key(self, id: Id) -> [Node] {
  start = Int(id) * @axis_count
  @keys[start..start + @axis_count]
}

pub fn Table.surplus(self, id: Id) -> F64 { @entries[id].surplus }

pub fn Table.has(self, key: [Node]) -> Bool { @find(key, hash_of(key)) is not none }

// A point has one parent for each axis that it isn't at the center of. Returns the first axis whose
// parent is missing, if there is one.
pub fn Table.missing_parent_axis(self, key: [Node]) -> Int? {
  var parent_key = copy key
  for axis, node in key {
    parent_key[axis] = nodes.parent(node) else continue
    if not @has(parent_key) { return axis }
    parent_key[axis] = node
  }

  none
}

pub fn Table.add(edit self, key: [Node], surplus: F64) -> Id {
  require key.size == @axis_count, not @has(key), @missing_parent_axis(key) is none

  id = Id(@entries.size)
  if id == vacant { panic("a grid can't have 2^32 points") }
  @keys.extend(key)
  @entries.push(Entry { surplus })
  if @entries.size * slots_per_entry > @slots.size { @grow() } else { @index(id) }
  id
}

fn Table.find(self, key: [Node], hash: u64) -> Id? {
  var slot = home_slot(@slots, hash)
  while @slots[slot] != vacant {
    if @key(@slots[slot]) == key { return @slots[slot] }
    slot = next_slot(@slots, slot)
  }

  none
}

fn Table.index(edit self, id: Id) {
  var slot = home_slot(@slots, hash_of(@key(id)))
  while @slots[slot] != vacant { slot = next_slot(@slots, slot) }
  @slots[slot] = id
}

// The oldest entries go in first, so the coarse points get their home slots.
fn Table.grow(edit self) {
  @slots = List.filled(2 * @slots.size, vacant)
  for id in 0..@entries.size { @index(Id(id)) }
}

inline fn home_slot(slots: [Id], hash: u64) -> Int { Int(hash & u64(slots.size - 1)) }

inline fn next_slot(slots: [Id], slot: Int) -> Int { (slot + 1) & (slots.size - 1) }

// Each axis has its own share of a key's hash, so a move along one axis updates it in one step.
fn hash_of(key: [Node]) -> u64 {
  var hash: u64 = 0
  for axis, node in key { hash ^= hash_share(axis, node) }
  hash
}

// The center's share is 0. A node's low bits are usually all zeros, so it's mixed twice.
inline fn hash_share(axis: Size, node: Node) -> u64 {
  if node == center { return 0 }
  mix(mix((u64(axis + 1) <<% 32) | u64(node)))
}

// The factor is 2^64 over the golden ratio.
inline fn mix(word: u64) -> u64 {
  factor = u64(0x9e37_79b9_7f4a_7c15)
  (word *% factor) ^ word.mul_high(factor)
}
