// What the table's links, hashes and slots mean, in terms of its list of keys.

part of table

// Whether a link and a hash are the right ones for the key of entry `id`.
spec fn describes(keys: [List<Node>], link: Link, hash: u32, id: Int, key: [Node]) -> Bool {
  hash == hash_of(key, key.size)
    and if id == 0 {
      link == center_link and is_head(key, key, 0)
    } else {
      link.prefix < id <= keys.size
        and link.axis < key.size
        and link.node != center
        and key[link.axis] == link.node
        and is_head(key, key, link.axis + 1)
        and is_head(keys[link.prefix], key, link.axis)
    }
}

// Whether entry `parent` is a key's parent on the last axis that the key is off center on.
spec fn hangs_from(keys: [List<Node>], parent: Int, key: [Node], link: Link) -> Bool {
  0 <= parent < keys.size
    and link.axis < key.size
    and nodes.parent(link.node) is some(coarser)
    and keys[parent] == key.with_item_at(link.axis, coarser)
}

spec fn bit_for(link: Link) -> u64 {
  opaque

  child_bit(link.axis, nodes.side_of(nodes.parent(link.node) else center, F64(link.node)))
}

// Whether the entry that another hangs from has that one's bit.
spec fn is_hung(keys: [List<Node>], entries: [Entry], id: Int) -> Bool {
  0 <= id < entries.size == keys.size and every parent, entry in entries {
    if hangs_from(keys, parent, keys[id], entries[id].link) {
      entry.children & bit_for(entries[id].link) != 0
    }
  }
}

proof fn bit_is_added(children: u64, link: Link) {
  claim (children | bit_for(link)) & bit_for(link) != 0
  claim every bit: u64 {
    if children & bit != 0 { (children | bit_for(link)) & bit != 0 }
  }
}

// Whether a walk toward a key has the right record of a point.
spec fn Table.is_record_of(self, record: Reached, point: [Node], key: [Node]) -> Bool {
  record.id < @keys.size
    and @keys[record.id] == point
    and record.hash == @entries[record.id].hash
    and identical(record.weight, weight_of(@notches, point, key, key.size))
}

// Whether the points are all in the table, and a walk has their sum and records of the first few.
spec fn Table.has_walked(
  self,
  key: [Node],
  points: [List<Node>],
  records: [Reached],
  sum: F64,
) -> Bool {
  (every point in points { @keys.has(point) })
    and identical(sum, sum_over(@notches, @keys, @entries, points, key))
    and records.size <= points.size
    and every i, record in records { @is_record_of(record, points[i], key) }
}

proof fn Table.walk_begins(self, key: [Node]) {
  require @keys.size > 0, key.size == @axis_count

  claim lineage(key, 0) == [@keys[0]] and @is_record_of(reached_center, @keys[0], key)
  claim identical(sum_over(@notches, @keys, @entries, lineage(key, 0), key), @entries[0].surplus)

  centers_add_nothing(@keys[0], 0, key.size)
  center_weighs_one(@notches, @keys[0], key, key.size)
}

// A point can be added just if the first point of its lineage that's missing is the point itself.
proof fn Table.first_gap_decides(
  self,
  key: [Node],
  last_axis: Size,
  axis: Size,
  level: Int,
  i: Size,
) {
  require key.size == @axis_count, axis <= last_axis < key.size
  require key[last_axis] != center, is_head(key, key, last_axis + 1)
  require 1 <= level <= nodes.level(key[axis]), i < lineage(key, axis).size
  require every point in lineage_to(key, axis, level - 1) + row(key, axis, level)[..i] {
    @keys.has(point)
  }

  require not @keys.has(row(key, axis, level)[i])

  spec is_last =
    axis == last_axis and level == nodes.level(key[axis]) and i == lineage(key, axis).size - 1
  claim @can_add(key) == is_last
  claim if is_last { row(key, axis, level)[i] == key }
  claim if is_last {
    lineage(key, key.size)
      == (lineage_to(key, axis, level - 1) + row(key, axis, level)[..i]) + [key]
  }

  claim if is_last {
    nodes.parent(key[axis]) is some(coarser)
      and lineage_to(key, axis, level - 1).last() == key.with_item_at(axis, coarser)
  }

  points = lineage_to(key, axis, level)
  at = lineage_to(key, axis, level - 1).size + i
  prove points[at] == row(key, axis, level)[i]
  prove (points[at] == key) == is_last
  if is_last {
    lineages.parents_are_in_lineage(key, axis + 1)
    lineages.lineage_ends(key, axis + 1)
    lineages.parent_ends_level_above(key, axis)
    prove every j, point in points { j == at or @keys.has(point) }
  } else if has_parents(@keys, key) {
    lineages.has_ancestor(@keys, key, points[at])
  }
}

// The hash of a key's first few axes. `hash_share` is code, so an axis has to fit in a Size.
spec fn hash_of(key: [Node], axes: Int) -> u32 {
  if 0 < axes <= key.size and axes <= max_size {
    hash_of(key, axes - 1) ^ hash_share(axes - 1, key[axes - 1])
  } else {
    0
  }
}

// How many of a key's first few axes it's off center on.
spec fn off_center_in(key: [Node], axes: Int) -> Int {
  if 0 < axes <= key.size { off_center_in(key, axes - 1) + Int(key[axes - 1] != center) } else { 0 }
}

spec fn is_digest(digest: Digest, key: [Node]) -> Bool {
  digest.hash == hash_of(key, key.size) and digest.axes_off_center == off_center_in(key, key.size)
}

proof fn centers_add_nothing(key: [Node], from: Int, to: Int) {
  require 0 <= from <= to <= key.size <= max_size, every axis in from..to { key[axis] == center }

  claim off_center_in(key, to) == off_center_in(key, from)
    and hash_of(key, to) == hash_of(key, from)
}

proof fn hash_moves(key: [Node], axis: Size, node: Node, axes: Int) {
  require axis < key.size, key[axis] == center, 0 <= axes <= key.size <= max_size

  claim hash_of(key.with_item_at(axis, node), axes)
    == if axes > axis { hash_of(key, axes) ^ hash_share(axis, node) } else { hash_of(key, axes) }

  if axes > 0 {
    hash_moves(key, axis, node, axes - 1)
    xor_swaps(hash_of(key, axes - 1), hash_share(axis, node), hash_share(axes - 1, key[axes - 1]))
    if axes - 1 == axis { prove hash_of(key, axes) == hash_of(key, axes - 1) }
  }
}

proof fn xor_swaps(a: u32, b: u32, c: u32) { claim (a ^ b) ^ c == (a ^ c) ^ b }

// Comparing links is as good as comparing whole keys.
proof fn Table.link_stands_for(self, link: Link, hash: u32, key: [Node]) {
  require link.prefix < @keys.size, link.axis < @axis_count, link.node != center
  require is_head(@keys[link.prefix], @keys[link.prefix], link.axis)
  require key == @keys[link.prefix].with_item_at(link.axis, link.node)
  require hash == @entries[link.prefix].hash ^ hash_share(link.axis, link.node)

  claim describes(@keys, link, hash, @keys.size, key)
  claim every id, entry in @entries {
    if entry.link == link { @keys[id] == key }
  }

  claim every id, entry in @entries {
    if @keys[id] == key { entry.link == link and entry.hash == hash }
  }

  hash_moves(@keys[link.prefix], link.axis, link.node, key.size)
  prove every id, entry in @entries {
    if @keys[id] == key { entry.link == link }
  } by {
    prove @keys[entry.link.prefix] == @keys[link.prefix]
  }
}

proof fn off_center_adds_up(coarse: [Node], fine: [Node], axes: Int) {
  require 0 <= axes <= coarse.size == fine.size
  require every axis in 0..axes { coarse[axis] == center or coarse[axis] == fine[axis] }

  claim off_center_in(coarse, axes) <= off_center_in(fine, axes)
  claim (off_center_in(coarse, axes) == off_center_in(fine, axes))
    == every axis in 0..axes { coarse[axis] == fine[axis] }
}

// Whether a probe that starts at `from` passes `slot` before it gets to `to`.
spec fn is_between(from: Int, slot: Int, to: Int) -> Bool {
  if from <= to { from <= slot < to } else { slot >= from or slot < to }
}

spec fn distance(from: Int, slot: Int, slot_count: Int) -> Int {
  if slot >= from { slot - from } else { slot + slot_count - from }
}

// Whether a probe for a hash gets to a slot without meeting a vacant one.
spec fn is_reachable(slots: [Id], hash: u32, slot: Int) -> Bool {
  every passed, id in slots {
    if is_between(hash & (slots.size - 1), passed, slot) { id != vacant }
  }
}

// Whether the slots hold just the first `count` entries, each where a probe will find it.
spec fn is_indexed(slots: [Id], entries: [Entry], count: Int) -> Bool {
  0 <= count <= entries.size
    and slots.size <= max_size
    and slots.size.is_power_of_two()
    and slots.count(held => held != vacant) == count
    and (every slot, id in slots {
      id == vacant or (id < count and is_reachable(slots, entries[id].hash, slot))
    })
    and every id in 0..count {
      any held in slots { held == id }
    }
}
