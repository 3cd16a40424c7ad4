// The flat hash table of measured points.
//
// A point's key has one node for each axis. The entries lie in a flat list, in the order that they
// were added, and an open-addressed index finds them by the hash of their keys. The coarse points,
// which every evaluation reads, therefore share a few cache lines.
//
// An entry holds just the last node of its key that isn't the center. For the rest it refers to its
// prefix, which is the point that has the center there instead, so its size doesn't depend on how
// many axes there are.
//
// For evaluation, the entries also form a tree. Each hangs from its parent on the last axis that
// it's off center on, so a walk that takes the axes in order reaches each point just once.

part proofs/table, proofs/table_sums

import ./lineage as lineages {
  has_parents, is_at, is_head, has_parents_first, lineage, lineage_to, max_size, row,
}
import ./node as nodes { Node, Side, center }
import ./notches { Notches }

// An entry's position in the order that they were added. The center's is 0.
pub type Id = u32

const vacant: Id = u32.max_value()
const initial_slots = 16

// A slot is only 4 bytes, so most can be left vacant. A lookup then seldom takes a second probe,
// which would be a mispredicted branch.
const slots_per_entry = 6

// Comparing these is as good as comparing whole keys.
pub data Link { prefix: Id, axis: u32, node: Node }

const center_link = Link { prefix: vacant, axis: 0, node: center }

type Entry {
  // The measurement, less what the coarser points predicted for it.
  surplus: F64,
  link: Link,
  hash: u32,
  // Has the child_bit of each entry that hangs from this one.
  children: u64 = 0,
}

// Axes that are 32 apart share bits, which can cost a lookup but never changes an answer.
inline fn child_bit(axis: Size, side: Side) -> u64 { u64(1) << ((2 * axis + Int(side)) % 64) }

pub type Table {
  pub readonly axis_count: Size,
  // A notched axis's notches give its hats their shapes. A plain one has none.
  pub readonly notches: List<Notches?>,
  entries: List<Entry>,
  // Its size is a power of two.
  slots: List<Id>,
  // Each entry's whole key. The claims treat the table as just this list.
  pub readonly keys: ProofOnly<List<List<Node>>> = proof_only([]),
  // What each entry's ancestors predicted for it when it was added.
  pub readonly predictions: ProofOnly<List<F64>> = proof_only([]),
}
  claim @axis_count <= u32.max_value() and @keys.size == @entries.size <= vacant
  claim @notches.size == @axis_count and every key in @keys { key.size == @axis_count }

  // No point is in the table twice.
  claim every j in 0..@keys.size {
    every i in 0..j { @keys[i] != @keys[j] }
  }

  // Each point was added after all its parents.
  claim has_parents_first(@keys)

  // They still predict the same, whatever has been added since.
  claim @predictions.size == @keys.size and (@keys.size == 0 or identical(@predictions[0], 0.0))
  claim every id, key in @keys {
    identical(@predictions[id], prediction_for(@notches, @keys, @entries, key))
  }

  claim every id, entry in @entries { describes(@keys, entry.link, entry.hash, id, @keys[id]) }
  claim every id in 1..@entries.size { is_hung(@keys, @entries, id) }
  claim is_indexed(@slots, @entries, @entries.size) and @entries.size < @slots.size

// The list has an item for each axis.
pub fn Table.new(take notches: List<Notches?>) -> Table {
  require notches.size <= u32.max_value()

  claim result.axis_count == notches.size and result.keys.size == 0

  Table {
    axis_count: notches.size,
    notches,
    entries: [],
    slots: List.filled(initial_slots, vacant),
  }
}

// Makes room for more entries.
pub fn Table.reserve(edit self, more: Size) {
  claim @keys == old @keys and identical(@surpluses(), (old self).surpluses())

  @entries.reserve(more)
  grow_index(edit @slots, @entries, @entries.size + more)
}

pub fn Table.size(self) -> Size { @entries.size }

pub fn Table.surplus(self, id: Id) -> F64 { @entries[id].surplus }

pub spec fn Table.surpluses(self) -> [F64] { @entries.map(entry => entry.surplus) }

// What was predicted for a point when it was added, plus its surplus.
pub spec fn Table.value_at(self, id: Int) -> F64 {
  require 0 <= id < @keys.size

  if id == 0 { @surpluses()[0] } else { @predictions[id] + @surpluses()[id] }
}

pub spec fn Table.link_of(self, id: Int) -> Link {
  if @entries.get(id) is some(entry) { entry.link } else { center_link }
}

pub fn Table.link(self, id: Id) -> Link {
  claim id < @keys.size and result == @link_of(id)
  claim if id > 0 {
    result.prefix < id and result.axis < @axis_count and result.node != center
  }

  claim if id > 0 and result.prefix > 0 { @link_of(result.prefix).axis < result.axis }

  @entries[id].link
}

pub fn Table.key(self, id: Id) -> List<Node> {
  require id < @size()

  claim result == @keys[id]

  var key = List.filled(@axis_count, center)
  @write_off_center(id, edit key, (_, node) => node)
  key
}

// A point is off center on each axis where its node isn't the center.
pub fn Table.axes_off_center(self, id: Id) -> Size {
  require id < @size()

  claim result == lineages.axes_off_center(@keys[id])

  var count: Size = 0, at = id
  spec var done = @axis_count
  while at != 0 {
    invariant at < @keys.size and 0 <= done <= @axis_count and is_head(@keys[at], @keys[id], done)
    invariant count == off_center_in(@keys[id], @axis_count) - off_center_in(@keys[id], done)

    link = @entries[at].link
    count += 1
    at = link.prefix
    proof centers_add_nothing(@keys[id], link.axis + 1, done)
    spec done = link.axis
  }

  proof centers_add_nothing(@keys[id], 0, done)
  count
}

// Writes an item for each axis that a point is off center on, and leaves the rest of the row alone.
pub inline fn Table.write_off_center<T: Plain>(
  self,
  id: Id,
  edit row: [T],
  item: pure fn(Size, Node) -> T,
) {
  proved require id < @keys.size and row.size == @axis_count
  claim every axis, node in @keys[id] {
    identical(row[axis], if node == center { (old row)[axis] } else { item(axis, node) })
  }

  var at = id
  spec var done = @axis_count
  while at != 0 {
    invariant at < @keys.size and 0 <= done <= @axis_count and is_head(@keys[at], @keys[id], done)
    invariant every axis, node in @keys[id] {
      identical(
        row[axis],
        if axis < done or node == center { (old row)[axis] } else { item(axis, node) },
      )
    }

    link = @entries[at].link
    row[link.axis] = item(link.axis, link.node)
    at = link.prefix
    spec done = link.axis
  }
}

pub fn Table.has(self, key: [Node]) -> Bool {
  require key.size == @axis_count

  claim result == @keys.has(key)

  @find(key, digest_of(key)) is not none
}

// Returns the point that's exactly at a place on each axis, if the table has one.
pub fn Table.point_at(self, places: [F64]) -> Id? {
  require places.size == @axis_count

  claim if result is some(id) {
    id < @keys.size and every axis, node in @keys[id] { places[axis] == F64(node) }
  }

  claim every id, key in @keys {
    if is_at(places, key) { result is some(found) and found == id }
  }

  prove every key in @keys {
    if is_at(places, key) { places.map(nodes.at_or_below) == key }
  }

  if places.any(place => F64(nodes.at_or_below(place)) != place) { return none }
  point = places.map(nodes.at_or_below)
  @find(point, digest_of(point))
}

// A point has one parent for each axis that it isn't at the center of. Returns the key of the first
// that's missing, if there is one.
pub fn Table.missing_parent(self, key: [Node]) -> List<Node>? {
  claim if key.size == @axis_count { (result is none) == has_parents(@keys, key) }

  var parent_key = copy key
  for axis, node in key {
    parent_key[axis] = nodes.parent(node) else continue
    if not @has(parent_key) { return parent_key }
    parent_key[axis] = node
  }

  none
}

// A point that's new, and has all its ancestors in the table. Only these can be added.
pub type Opening {
  // What the ancestors predict for it.
  pub readonly predicted: F64,
  id: Id,
  link: Link,
  hash: u32,
  // The entry that it hangs from.
  parent: Id,
  pub readonly key: ProofOnly<List<Node>>,
}

pub spec fn Table.can_add(self, key: [Node]) -> Bool {
  key.size == @axis_count and not @keys.has(key) and has_parents(@keys, key)
}

// An opening is only good for the table that found it, and until another point is added.
pub spec fn Table.is_open(self, opening: Opening) -> Bool {
  opening.id == @keys.size < vacant
    and @can_add(opening.key)
    and describes(@keys, opening.link, opening.hash, opening.id, opening.key)
    and (opening.id == 0 or hangs_from(@keys, opening.parent, opening.key, opening.link))
    and (opening.id > 0 or identical(opening.predicted, 0.0))
    and identical(opening.predicted, prediction_for(@notches, @keys, @entries, opening.key))
}

// A point that a walk has found.
type Reached {
  id: Id,
  hash: u32,
  // The product of the point's hats.
  weight: F64,
}

const reached_center = Reached { id: 0, hash: 0, weight: 1.0 }

// This is enough for most points, so the list of their ancestors seldom grows.
const usual_ancestors = 64

// Returns none if the point is in the table already, or one of its ancestors isn't.
//
// Only a point's ancestors have hats that cover it, so the lookups that check them also make its
// prediction. They're added up in the same order as in `interpolate`.
pub fn Table.opening_at(self, key: [Node]) -> Opening? {
  require key.size == @axis_count

  claim (result is not none) == @can_add(key)
  claim if result is some(opening) { opening.key == key and @is_open(opening) }

  if @size() >= vacant { panic("a grid can't have 2^32 points") }
  proof if is_head(key, key, 0) { centers_add_nothing(key, 0, key.size) }
  last_axis = key.find_last_where(node => node != center) else {
    prove if @size() > 0 { @keys[0] == key }
    proof lineages.lineage_ends(key, 0)
    if @size() > 0 { return none }
    return Opening {
      predicted: 0.0,
      id: 0,
      link: center_link,
      hash: 0,
      parent: 0,
      key: proof_only(key),
    }
  }

  var sum = (try @entries.first()).surplus, parent: Id = 0, prefixes = List<Reached>()
  prefixes.reserve(usual_ancestors)
  prefixes.push(reached_center)
  proof @walk_begins(key)
  for axis, node in key[..last_axis + 1] {
    invariant @has_walked(key, lineage(key, axis), prefixes, sum)
    invariant axis > last_axis or prefixes.size == lineage(key, axis).size
    invariant @keys.get(parent) == lineage(key, axis).last()

    if node == center { continue }
    count = prefixes.size
    for level in 1..=nodes.level(node) {
      invariant @has_walked(key, lineage_to(key, axis, level - 1), prefixes, sum)
      invariant prefixes.size
        == if axis < last_axis { lineage_to(key, axis, level - 1).size } else { count }
      invariant @keys.get(parent) == lineage_to(key, axis, level - 1).last()

      coarser = nodes.ancestor(node, level)
      hat = hat_at_node(@notches[axis], coarser, node)
      share = hash_share(axis, coarser)
      var id = parent
      spec earlier = lineage_to(key, axis, level - 1)
      spec wanted = row(key, axis, level)
      for i in 0..count {
        invariant @has_walked(key, earlier + wanted[..i], prefixes, sum)
        invariant prefixes.size == if axis < last_axis { earlier.size + i } else { count }
        invariant @keys.get(id) == (earlier + wanted[..i]).last()

        prefix = prefixes[i]
        link = Link { prefix: prefix.id, axis: u32(axis), node: coarser }
        hash = prefix.hash ^ share
        prove @keys[prefix.id] == lineage(key, axis)[i]
        proof @link_stands_for(link, hash, wanted[i])
        id = @find_linked(link, hash) else {
          proof @first_gap_decides(key, last_axis, axis, level, i)
          if axis < last_axis or coarser != node or i < count - 1 { return none }
          return Opening {
            predicted: sum,
            id: Id(@size()),
            link,
            hash,
            parent,
            key: proof_only(key),
          }
        }

        proof @sum_moves(earlier + wanted[..i], key, prefix, id, axis, coarser)
        weight = prefix.weight * hat
        sum += weight * @entries[id].surplus
        if axis < last_axis { prefixes.push(Reached { id, hash, weight }) }
        prove earlier + wanted[..i + 1] == (earlier + wanted[..i]) + [@keys[id]]
      }

      parent = id
    }
  }

  prove lineage(key, last_axis + 1).last() == key
  none
}

pub fn Table.add(edit self, opening: Opening, surplus: F64) -> Id {
  require opening.id == @size()
  proved require @is_open(opening)

  claim @keys == old @keys + [opening.key] and result == old @keys.size
  claim identical(@predictions, old @predictions + [opening.predicted])
  claim identical(@surpluses(), (old self).surpluses() + [surplus])

  grow_index(edit @slots, @entries, @entries.size + 1)
  link = opening.link
  if nodes.parent(link.node) is some(coarser) {
    side = nodes.side_of(coarser, F64(link.node))
    proof bit_is_added(@entries[opening.parent].children, link)
    @entries[opening.parent].children |= child_bit(link.axis, side)
  }

  @entries.push(Entry { surplus, link, hash: opening.hash })
  @keys = proof_only(@keys + [opening.key])
  @predictions = proof_only(@predictions + [opening.predicted])
  prove every key in @keys {
    identical(
      prediction_for(@notches, @keys, @entries, key),
      prediction_for(@notches, old @keys, old @entries, key),
    )
  } by {
    prediction_stays(@notches, old @keys, old @entries, @keys, @entries, key)
  }

  prove every id in 1..opening.id { is_hung(@keys, @entries, id) } by {
    prove is_hung(old @keys, old @entries, id)
    prove not hangs_from(@keys, opening.id, @keys[id], @entries[id].link)
  }

  index(edit @slots, @entries, opening.id)
  opening.id
}

// A point that influences the setting being evaluated, and that has children to look for.
type Branch { children: u64, point: Reached, prefix: Reached }

// This is enough for a few hundred measurements, so evaluating such a grid never grows the list.
const usual_branches = 48

// Returns the sum of every point's surplus times its hats at a setting, given its place on each
// axis.
//
// Only one node of each level has a hat that covers a place. So for each axis and level, this works
// out that node and its hat once, and then steps to it from each point found on the level above.
// Those lookups don't depend on each other, so the processor overlaps them.
pub fn Table.interpolate(self, places: [F64], setting: [F64]) -> F64 {
  require places.size == setting.size == @axis_count

  claim every id, key in @keys {
    if is_at(places, key) { identical(result, @value_at(id)) }
  }

  spec key = places.map(nodes.at_or_below)
  spec is_point = is_at(places, key) and @keys.has(key)
  root = @entries.first() else return 0.0
  var sum = root.surplus, branches = List<Branch>()
  branches.reserve(usual_branches)
  branches.push(Branch { children: root.children, point: reached_center, prefix: reached_center })
  proof @walk_begins(key)
  for axis, place in places {
    invariant if is_point { @has_branched(key, lineage(key, axis), branches, sum) }

    var node = center, from = 0

    // On a node, the hats of all finer levels are 0.
    while from < branches.size and place != F64(node) {
      invariant 0 <= from <= branches.size
      invariant if is_point { @is_on_level(key, axis, node, branches, from, sum) }

      side = nodes.side_of(node, place)
      proof if is_point { nodes.child_leads_on(node, key[axis]) }
      child = nodes.child(node, side) else break
      hat = hat_of(@notches[axis], child, place, setting[axis])
      share = hash_share(axis, child)
      bit = child_bit(axis, side)

      to = branches.size
      for i in from..to {
        invariant to <= branches.size
        invariant if is_point { @is_in_row(key, axis, child, branches, from, to, i, sum) }

        proof if is_point {
          @branch_leads_on(key, axis, node, child, branches, from, to, i, sum)
        }

        if (branches[i].children & bit) == 0 { continue }
        prefix = if node == center { branches[i].point } else { branches[i].prefix }
        hash = prefix.hash ^ share
        link = Link { prefix: prefix.id, axis: u32(axis), node: child }
        proof if is_point { @row_is_present(key, axis, child, i - from, prefix) }
        id = @find_linked(link, hash) else continue
        entry = @entries[id]
        weight = prefix.weight * hat
        branch = Branch { children: entry.children, point: Reached { id, hash, weight }, prefix }
        proof if is_point {
          @step_keeps_row(key, axis, child, branches, from, to, i, sum, branch)
        }

        sum += weight * entry.surplus
        if entry.children != 0 { branches.push(branch) }
      }

      (node, from) = (child, to)
    }
  }

  proof if @keys.find(key) is some(id) { @last_term_is_surplus(id) }
  prove every other in @keys {
    if is_at(places, other) { other == key }
  }

  sum
}

inline fn hat_of(notches: Notches?, node: Node, place: F64, value: F64) -> F64 {
  if notches is some(notched) { notched.hat(node, place, value) } else { nodes.hat(node, place) }
}

// On a node, the place says everything, so the value isn't used.
inline fn hat_at_node(notches: Notches?, node: Node, at: Node) -> F64 {
  hat_of(notches, node, F64(at), 0.0)
}

inline fn Table.find_linked(self, link: Link, hash: u32) -> Id? {
  claim if result is some(id) { id < @entries.size and @entries[id].link == link }
  claim if result is none {
    every entry in @entries { entry.link != link or entry.hash != hash }
  }

  var slot = home_slot(@slots, hash)
  while @slots[slot] != vacant {
    invariant 0 <= slot < @slots.size
    invariant every passed, id in @slots {
      if is_between(home_slot(@slots, hash), passed, slot) {
        id != vacant and @entries[id].link != link
      }
    }

    if @entries[@slots[slot]].link == link { return @slots[slot] }
    slot = next_slot(@slots, slot)
  }

  none
}

fn Table.find(self, key: [Node], digest: Digest) -> Id? {
  proved require key.size == @axis_count and is_digest(digest, key)
  claim if result is some(id) { id < @keys.size and @keys[id] == key } else { not @keys.has(key) }

  var slot = home_slot(@slots, digest.hash)
  spec home = slot
  for probes in 0..@slots.size {
    invariant 0 <= slot < @slots.size
    invariant probes == @slots.size or probes == distance(home, slot, @slots.size)
    invariant every passed, id in @slots {
      if distance(home, passed, @slots.size) < probes { id != vacant and @keys[id] != key }
    }

    if @slots[slot] == vacant { return none }
    if @has_key_at(@slots[slot], key, digest.axes_off_center) { return @slots[slot] }
    slot = next_slot(@slots, slot)
  }

  prove @slots.count(held => held != vacant) == @slots.size
  panic("most slots are vacant")
}

// The keys are equal if the entry's links all match, and there are as many as the key needs.
inline fn Table.has_key_at(self, id: Id, key: [Node], off_center: Int) -> Bool {
  proved require id < @keys.size
    and key.size == @axis_count
    and off_center == off_center_in(key, key.size)
  claim result == (@keys[id] == key)

  var links = 0, is_same = true, at = id
  spec var done = @axis_count
  while at != 0 {
    invariant is_head(@keys[at], @keys[id], done)
    invariant links == off_center_in(@keys[id], key.size) - off_center_in(@keys[id], done)
    invariant is_same
      == every axis in done..key.size { @keys[id][axis] == center or @keys[id][axis] == key[axis] }

    link = @entries[at].link
    links += 1
    is_same &= key[link.axis] == link.node
    at = link.prefix
    proof centers_add_nothing(@keys[id], link.axis + 1, done)
    spec done = link.axis
  }

  proof centers_add_nothing(@keys[id], 0, done)
  proof if is_same { off_center_adds_up(@keys[id], key, key.size) }
  is_same and links == off_center
}

fn index(edit slots: [Id], entries: [Entry], id: Id) {
  proved require id < entries.size <= vacant and is_indexed(slots, entries, id)
  claim is_indexed(slots, entries, id + 1)

  var slot = home_slot(slots, entries[id].hash)
  while slots[slot] != vacant {
    invariant 0 <= slot < slots.size and is_reachable(slots, entries[id].hash, slot)

    slot = next_slot(slots, slot)
  }

  slots[slot] = id
}

// The oldest entries go in first, so the coarse points get their home slots.
fn grow_index(edit slots: List<Id>, entries: [Entry], entry_count: Size) {
  proved require entries.size <= vacant and is_indexed(slots, entries, entries.size)
  claim is_indexed(slots, entries, entries.size)
  claim slots.size >= max(old slots.size, entry_count * slots_per_entry)

  var size = slots.size
  while size < entry_count * slots_per_entry {
    invariant size.is_power_of_two() and size >= slots.size

    size *= 2
  }

  if size == slots.size { return }
  slots = List.filled(size, vacant)
  for id in 0..entries.size { index(edit slots, entries, Id(id)) }
}

inline fn home_slot(slots: [Id], hash: u32) -> Int { Int(hash) & (slots.size - 1) }

inline fn next_slot(slots: [Id], slot: Int) -> Int {
  proved require slots.size.is_power_of_two() and 0 <= slot < slots.size
  claim result == if slot + 1 < slots.size { slot + 1 } else { 0 }

  (slot + 1) & (slots.size - 1)
}

// What a lookup needs to know about a key.
type Digest {
  // Each axis has its own share of this, so a move along one axis updates it in one step.
  hash: u32 = 0,
  axes_off_center: Int = 0,
}

fn digest_of(key: [Node]) -> Digest {
  claim is_digest(result, key)

  var digest = Digest {}
  for axis, node in key {
    digest.hash ^= hash_share(axis, node)
    digest.axes_off_center += Int(node != center)
  }

  digest
}

// The center's share is 0. A node's low bits are usually all zeros, so it's mixed twice.
inline fn hash_share(axis: Size, node: Node) -> u32 {
  if node == center { return 0 }
  u32.wrap(mix(mix((u64(axis + 1) <<% 32) | u64(node))))
}

// The factor is 2^64 over the golden ratio.
inline fn mix(word: u64) -> u64 {
  factor = u64(0x9e37_79b9_7f4a_7c15)
  (word *% factor) ^ word.mul_high(factor)
}
