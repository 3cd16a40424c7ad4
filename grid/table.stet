// The flat hash table of measured points.
//
// A point's key has one node for each axis. The entries lie in a flat list, in the order that they
// were added, and an open-addressed index finds them by the hash of their keys. The coarse points,
// which every evaluation reads, therefore share a few cache lines.
//
// An entry holds just the last node of its key that isn't the center. For the rest it refers to its
// prefix, which is the point that has the center there instead, so its size doesn't depend on how
// many axes there are.
//
// For evaluation, the entries also form a tree. Each hangs from its parent on the last axis that
// it's refined on, so a walk that takes the axes in order reaches each point just once.

import ./node as nodes { Node, Side, center }

// An entry's position in the order that they were added. The center's is 0.
pub type Id = u32

const vacant: Id = u32.max_value()
const initial_slots = 16

// A slot is only 4 bytes, so most can be left vacant. A lookup then seldom takes a second probe,
// which would be a mispredicted branch.
const slots_per_entry = 6

// Comparing these is as good as comparing whole keys.
pub data Link { prefix: Id, axis: u32, node: Node }

const center_link = Link { prefix: vacant, axis: 0, node: center }

type Entry {
  // The measurement, less what the coarser points predicted for it.
  surplus: F64,
  link: Link,
  hash: u32,
  // Has the child_bit of each entry that hangs from this one.
  children: u64 = 0,
}

// Axes that are 32 apart share bits, which can cost a lookup but never changes an answer.
inline fn child_bit(axis: Size, side: Side) -> u64 { u64(1) << ((2 * axis + Int(side)) % 64) }

pub type Table {
  pub readonly axis_count: Size,
  entries: List<Entry>,
  // Its size is a power of two.
  slots: List<Id>,
}

pub fn Table.new(axis_count: Size) -> Table {
  Table { axis_count, entries: [], slots: List.filled(initial_slots, vacant) }
}

// Makes room for more entries.
pub fn Table.reserve(edit self, more: Size) {
  @entries.reserve(more)
  @grow_index(@entries.size + more)
}

pub fn Table.size(self) -> Size { @entries.size }

pub fn Table.surplus(self, id: Id) -> F64 { @entries[id].surplus }

pub fn Table.link(self, id: Id) -> Link { @entries[id].link }

// Calls `visit` with the link for each axis that a point is refined on, from the last to the first.
pub inline fn Table.each_link(self, id: Id, visit: fn(Link)) {
  var at = id
  while at != 0 {
    link = @entries[at].link
    visit(link)
    at = link.prefix
  }
}

pub fn Table.key(self, id: Id) -> List<Node> {
  var key = List.filled(@axis_count, center)
  @each_link(id, link => { key[link.axis] = link.node })
  key
}

pub fn Table.has(self, key: [Node]) -> Bool { @find(key, digest_of(key)) is not none }

// A point has one parent for each axis that it isn't at the center of. Returns the key of the first
// that's missing, if there is one.
pub fn Table.missing_parent(self, key: [Node]) -> List<Node>? {
  var parent_key = copy key
  for axis, node in key {
    parent_key[axis] = nodes.parent(node) else continue
    if not @has(parent_key) { return parent_key }
    parent_key[axis] = node
  }

  none
}

// A point that's new, and has all its ancestors in the table. Only these can be added.
pub type Opening {
  // What the ancestors predict for it.
  pub readonly predicted: F64,
  id: Id,
  link: Link,
  hash: u32,
  // The entry that it hangs from.
  parent: Id,
}

// A point that a walk has found.
type Reached {
  id: Id,
  hash: u32,
  // The product of the point's hats.
  weight: F64,
}

const reached_center = Reached { id: 0, hash: 0, weight: 1.0 }

// This is enough for most points, so the list of their ancestors seldom grows.
const usual_ancestors = 64

// Returns none if the point is in the table already, or one of its ancestors isn't.
//
// Only a point's ancestors have hats that cover it, so the lookups that check them also make its
// prediction. They're added up in the same order as in `interpolate`.
pub fn Table.opening_at(self, key: [Node]) -> Opening? {
  require key.size == @axis_count

  if @size() >= vacant { panic("a grid can't have 2^32 points") }
  last_axis = key.find_last_where(node => node != center) else {
    if @size() > 0 { return none }
    return Opening { predicted: 0.0, id: 0, link: center_link, hash: 0, parent: 0 }
  }

  var sum = (try @entries.first()).surplus, parent: Id = 0, prefixes = List<Reached>()
  prefixes.reserve(usual_ancestors)
  prefixes.push(reached_center)
  for axis, node in key[..last_axis + 1] {
    if node == center { continue }
    count = prefixes.size
    for level in 1..=nodes.level(node) {
      coarser = nodes.ancestor(node, level)
      hat = nodes.hat(coarser, F64(node))
      share = hash_share(axis, coarser)
      var id = parent
      for i in 0..count {
        prefix = prefixes[i]
        link = Link { prefix: prefix.id, axis: u32(axis), node: coarser }
        hash = prefix.hash ^ share
        id = @find_linked(link, hash) else {
          if axis < last_axis or coarser != node or i < count - 1 { return none }
          return Opening { predicted: sum, id: Id(@size()), link, hash, parent }
        }

        weight = prefix.weight * hat
        sum += weight * @entries[id].surplus
        if axis < last_axis { prefixes.push(Reached { id, hash, weight }) }
      }

      parent = id
    }
  }

  none
}

pub fn Table.add(edit self, opening: Opening, surplus: F64) -> Id {
  require opening.id == @size()

  @grow_index(@size() + 1)
  link = opening.link
  if nodes.parent(link.node) is some(coarser) {
    side = nodes.side_of(coarser, F64(link.node))
    @entries[opening.parent].children |= child_bit(link.axis, side)
  }

  @entries.push(Entry { surplus, link, hash: opening.hash })
  @index(opening.id)
  opening.id
}

// A point that influences the setting being evaluated, and that has children to look for.
type Branch { children: u64, point: Reached, prefix: Reached }

// This is enough for a few hundred measurements, so evaluating such a grid never grows the list.
const usual_branches = 48

// Returns the sum of every point's surplus times its hats, at a place on each axis.
//
// Only one node of each level has a hat that covers a place. So for each axis and level, this works
// out that node and its hat once, and then steps to it from each point found on the level above.
// Those lookups don't depend on each other, so the processor overlaps them.
pub fn Table.interpolate(self, places: [F64]) -> F64 {
  require places.size == @axis_count

  root = @entries.first() else return 0.0
  var sum = root.surplus, branches = List<Branch>()
  branches.reserve(usual_branches)
  branches.push(Branch { children: root.children, point: reached_center, prefix: reached_center })
  for axis, place in places {
    var node = center, from = 0

    // On a node, the hats of all finer levels are 0.
    while from < branches.size and place != F64(node) {
      side = nodes.side_of(node, place)
      child = nodes.child(node, side) else break
      hat = nodes.hat(child, place)
      share = hash_share(axis, child)
      bit = child_bit(axis, side)

      to = branches.size
      for i in from..to {
        if (branches[i].children & bit) == 0 { continue }
        prefix = if node == center { branches[i].point } else { branches[i].prefix }
        hash = prefix.hash ^ share
        link = Link { prefix: prefix.id, axis: u32(axis), node: child }
        id = @find_linked(link, hash) else continue
        entry = @entries[id]
        weight = prefix.weight * hat
        sum += weight * entry.surplus
        if entry.children != 0 {
          branches.push(Branch {
            children: entry.children,
            point: Reached { id, hash, weight },
            prefix,
          })
        }
      }

      (node, from) = (child, to)
    }
  }

  sum
}

inline fn Table.find_linked(self, link: Link, hash: u32) -> Id? {
  var slot = home_slot(@slots, hash)
  while @slots[slot] != vacant {
    if @entries[@slots[slot]].link == link { return @slots[slot] }
    slot = next_slot(@slots, slot)
  }

  none
}

fn Table.find(self, key: [Node], digest: Digest) -> Id? {
  var slot = home_slot(@slots, digest.hash)
  for _ in 0..@slots.size {
    if @slots[slot] == vacant { return none }
    var refined = 0, is_same = true
    @each_link(@slots[slot], link => {
      refined += 1
      is_same &= key[link.axis] == link.node
    })

    if is_same and refined == digest.refined { return @slots[slot] }
    slot = next_slot(@slots, slot)
  }

  panic("most slots are vacant")
}

fn Table.index(edit self, id: Id) {
  var slot = home_slot(@slots, @entries[id].hash)
  while @slots[slot] != vacant { slot = next_slot(@slots, slot) }
  @slots[slot] = id
}

// The oldest entries go in first, so the coarse points get their home slots.
fn Table.grow_index(edit self, entry_count: Size) {
  var size = @slots.size
  while size < entry_count * slots_per_entry { size *= 2 }
  if size == @slots.size { return }
  @slots = List.filled(size, vacant)
  for id in 0..@size() { @index(Id(id)) }
}

inline fn home_slot(slots: [Id], hash: u32) -> Int { Int(hash) & (slots.size - 1) }

inline fn next_slot(slots: [Id], slot: Int) -> Int { (slot + 1) & (slots.size - 1) }

// What a lookup needs to know about a key.
type Digest {
  // Each axis has its own share of this, so a move along one axis updates it in one step.
  hash: u32 = 0,
  // How many of the key's nodes aren't the center.
  refined: Int = 0,
}

fn digest_of(key: [Node]) -> Digest {
  var digest = Digest {}
  for axis, node in key {
    digest.hash ^= hash_share(axis, node)
    digest.refined += Int(node != center)
  }

  digest
}

// The center's share is 0. A node's low bits are usually all zeros, so it's mixed twice.
inline fn hash_share(axis: Size, node: Node) -> u32 {
  if node == center { return 0 }
  u32.wrap(mix(mix((u64(axis + 1) <<% 32) | u64(node))))
}

// The factor is 2^64 over the golden ratio.
inline fn mix(word: u64) -> u64 {
  factor = u64(0x9e37_79b9_7f4a_7c15)
  (word *% factor) ^ word.mul_high(factor)
}
