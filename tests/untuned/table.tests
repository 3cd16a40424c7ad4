// The table as it was before tuning. It defines the answers, down to their last bits.
//
// A point's key has one node for each axis. The entries and their keys lie in flat lists, in the
// order that they were added, and an open-addressed index finds them. The coarse points, which
// every evaluation reads, therefore share a few cache lines.
//
// For evaluation, the entries also form a tree. Each hangs from its parent on the last axis that
// it's off center on, so a walk that takes the axes in order reaches each point just once.

import /grid/node as nodes { Node, Side, center }

// An entry's position in the order that they were added. The center's is 0.
pub type Id = u32

const vacant: Id = u32.max_value()
const initial_slots = 16

// A slot is only 4 bytes, so most can be left vacant. A lookup then seldom takes a second probe,
// which would be a mispredicted branch.
const slots_per_entry = 8

type Entry {
  // The measurement, less what the coarser points predicted for it.
  surplus: F64,
  // Where the entry hangs in the tree. Comparing this is as good as comparing its whole key.
  link: u64,
  // Has the child_bit of each entry that hangs from this one.
  children: u64 = 0,
}

const center_link = u64.max_value()

inline fn link_to(parent: Id, axis: Size, side: Side) -> u64 {
  (u64(2 * axis + Int(side)) << 32) | u64(parent)
}

// Axes that are 32 apart share bits, which can cost a lookup but never changes an answer.
inline fn child_bit(axis: Size, side: Side) -> u64 { u64(1) << ((2 * axis + Int(side)) % 64) }

pub type Table {
  pub readonly axis_count: Size,
  keys: List<Node>,
  entries: List<Entry>,
  // Its size is a power of two.
  slots: List<Id>,
}

pub fn Table.new(axis_count: Size) -> Table {
  Table { axis_count, keys: [], entries: [], slots: List.filled(initial_slots, vacant) }
}

pub fn Table.size(self) -> Size { @entries.size }

pub fn Table.key(self, id: Id) -> [Node] {
  start = Int(id) * @axis_count
  @keys[start..start + @axis_count]
}

pub fn Table.surplus(self, id: Id) -> F64 { @entries[id].surplus }

pub fn Table.id_of(self, key: [Node]) -> Id? { @find(key, hash_of(key)) }

pub fn Table.has(self, key: [Node]) -> Bool { @id_of(key) is not none }

// A point has one parent for each axis that it isn't at the center of. Returns the key of the first
// that's missing, if there is one.
pub fn Table.missing_parent(self, key: [Node]) -> List<Node>? {
  var parent_key = copy key
  for axis, node in key {
    parent_key[axis] = nodes.parent(node) else continue
    if not @has(parent_key) { return parent_key }
    parent_key[axis] = node
  }

  none
}

pub fn Table.add(edit self, key: [Node], surplus: F64) -> Id {
  require key.size == @axis_count, not @has(key), @missing_parent(key) is none

  id = Id(@entries.size)
  if id == vacant { panic("a grid can't have 2^32 points") }
  link = @hang_from_parent(key)
  @keys.extend(key)
  @entries.push(Entry { surplus, link })
  if @entries.size * slots_per_entry > @slots.size { @grow() } else { @index(id) }
  id
}

// Tells a new point's parent in the tree about it, and returns the point's link.
fn Table.hang_from_parent(edit self, key: [Node]) -> u64 {
  axis = key.find_last_where(node => node != center) else return center_link
  var parent_key = copy key
  parent_key[axis] = nodes.parent(key[axis]) else panic("only the center has no parent")
  parent = @find(parent_key, hash_of(parent_key)) else panic("parents are added first")
  side = nodes.side_of(parent_key[axis], F64(key[axis]))
  @entries[parent].children |= child_bit(axis, side)
  link_to(parent, axis, side)
}

// A point that influences the setting being evaluated, and that has children to look for.
type Branch {
  id: Id,
  hash: u64,
  children: u64,
  // The product of the point's hats.
  weight: F64,
  // The same, without the hat of the last axis that the point is off center on.
  earlier_weight: F64,
}

// This is enough for a few hundred measurements, so evaluating such a grid never grows the list.
const usual_branches = 48

// Returns the sum of every point's surplus times its hats, at a place on each axis.
//
// Only one node of each level has a hat that covers a place. So for each axis and level, this works
// out that node and its hat once, and then steps to it from each point found on the level above.
// Those lookups don't depend on each other, so the processor overlaps them.
pub fn Table.interpolate(self, places: [F64]) -> F64 {
  require places.size == @axis_count

  root = @entries.first() else return 0.0
  var sum = root.surplus, branches = List<Branch>()
  branches.reserve(usual_branches)
  branches.push(Branch {
    id: 0,
    hash: 0,
    children: root.children,
    weight: 1.0,
    earlier_weight: 1.0,
  })

  for axis, place in places {
    var node = center, share: u64 = 0, from = 0

    // On a node, the hats of all finer levels are 0.
    while from < branches.size and place != F64(node) {
      side = nodes.side_of(node, place)
      child = nodes.child(node, side) else break
      hat = nodes.hat(child, place)
      child_share = hash_share(axis, child)
      bit = child_bit(axis, side)

      to = branches.size
      for i in from..to {
        branch = branches[i]
        if (branch.children & bit) == 0 { continue }
        hash = branch.hash ^ share ^ child_share
        id = @find_linked(link_to(branch.id, axis, side), hash) else continue
        entry = @entries[id]
        earlier_weight = if node == center { branch.weight } else { branch.earlier_weight }
        weight = earlier_weight * hat
        sum += weight * entry.surplus
        if entry.children != 0 {
          branches.push(Branch { id, hash, children: entry.children, weight, earlier_weight })
        }
      }

      (node, share, from) = (child, child_share, to)
    }
  }

  sum
}

inline fn Table.find_linked(self, link: u64, hash: u64) -> Id? {
  var slot = home_slot(@slots, hash)
  while @slots[slot] != vacant {
    if @entries[@slots[slot]].link == link { return @slots[slot] }
    slot = next_slot(@slots, slot)
  }

  none
}

fn Table.find(self, key: [Node], hash: u64) -> Id? {
  var slot = home_slot(@slots, hash)
  for _ in 0..@slots.size {
    if @slots[slot] == vacant { return none }
    if @key(@slots[slot]) == key { return @slots[slot] }
    slot = next_slot(@slots, slot)
  }

  panic("most slots are vacant")
}

fn Table.index(edit self, id: Id) {
  var slot = home_slot(@slots, hash_of(@key(id)))
  while @slots[slot] != vacant { slot = next_slot(@slots, slot) }
  @slots[slot] = id
}

// The oldest entries go in first, so the coarse points get their home slots.
fn Table.grow(edit self) {
  @slots = List.filled(2 * @slots.size, vacant)
  for id in 0..@entries.size { @index(Id(id)) }
}

inline fn home_slot(slots: [Id], hash: u64) -> Int { Int(hash & u64(slots.size - 1)) }

inline fn next_slot(slots: [Id], slot: Int) -> Int { (slot + 1) & (slots.size - 1) }

// Each axis has its own share of a key's hash, so a move along one axis updates it in one step.
fn hash_of(key: [Node]) -> u64 {
  var hash: u64 = 0
  for axis, node in key { hash ^= hash_share(axis, node) }
  hash
}

// The center's share is 0. A node's low bits are usually all zeros, so it's mixed twice.
inline fn hash_share(axis: Size, node: Node) -> u64 {
  if node == center { return 0 }
  mix(mix((u64(axis + 1) <<% 32) | u64(node)))
}

// The factor is 2^64 over the golden ratio.
inline fn mix(word: u64) -> u64 {
  factor = u64(0x9e37_79b9_7f4a_7c15)
  (word *% factor) ^ word.mul_high(factor)
}
