// Why evaluating the table at one of its points repeats the sum that predicted that point, term for
// term, and then adds its surplus.

part of table

// The product of a point's hats at a key, on the first few axes.
spec fn weight_of(notches: [Notches?], point: [Node], key: [Node], axes: Int) -> F64 {
  if not (0 < axes <= min(point.size, key.size)) { return 1.0 }
  earlier = weight_of(notches, point, key, axes - 1)
  if point[axes - 1] == center {
    earlier
  } else {
    earlier * hat_at(notches, axes - 1, point[axes - 1], key[axes - 1])
  }
}

spec fn hat_at(notches: [Notches?], axis: Int, node: Node, place: Node) -> F64 {
  opaque

  if 0 <= axis < notches.size { hat_at_node(notches[axis], node, place) } else { 1.0 }
}

spec fn surplus_of(keys: [List<Node>], entries: [Entry], point: [Node]) -> F64 {
  if keys.find(point) is some(id) and entries.get(id) is some(entry) { entry.surplus } else { 0.0 }
}

// Adds up some points' terms at a key, in order. The first is the center, whose weight is 1.
spec fn sum_over(
  notches: [Notches?],
  keys: [List<Node>],
  entries: [Entry],
  points: [List<Node>],
  key: [Node],
) -> F64 {
  last = points.last() else return 0.0
  if points.size == 1 { return surplus_of(keys, entries, last) }
  sum_over(notches, keys, entries, points[..points.size - 1], key)
    + weight_of(notches, last, key, key.size) * surplus_of(keys, entries, last)
}

// What a point's ancestors predict for it.
spec fn prediction_for(
  notches: [Notches?],
  keys: [List<Node>],
  entries: [Entry],
  key: [Node],
) -> F64 {
  points = lineage(key, key.size)
  sum_over(notches, keys, entries, points[..points.size - 1], key)
}

proof fn center_weighs_one(notches: [Notches?], point: [Node], key: [Node], axes: Int) {
  require is_head(point, point, 0)

  claim identical(weight_of(notches, point, key, axes), 1.0)
}

proof fn weight_moves(
  notches: [Notches?],
  prefix: [Node],
  key: [Node],
  axis: Size,
  node: Node,
  axes: Int,
) {
  require axis < prefix.size == key.size, is_head(prefix, prefix, axis), node != center
  require 0 <= axes <= key.size

  spec before = weight_of(notches, prefix, key, axes)
  claim identical(
    weight_of(notches, prefix.with_item_at(axis, node), key, axes),
    if axes > axis { before * hat_at(notches, axis, node, key[axis]) } else { before },
  )

  if axes > 0 { weight_moves(notches, prefix, key, axis, node, axes - 1) }
}

// Says what a walk's sum is once it has met one more point.
proof fn Table.sum_moves(
  self,
  points: [List<Node>],
  key: [Node],
  prefix: Reached,
  id: Id,
  axis: Size,
  node: Node,
) {
  require points.size > 0, axis < key.size == @axis_count, node != center
  require prefix.id < @keys.size, is_head(@keys[prefix.id], @keys[prefix.id], axis)
  require identical(prefix.weight, weight_of(@notches, @keys[prefix.id], key, key.size))
  require id < @keys.size, @keys[id] == @keys[prefix.id].with_item_at(axis, node)

  spec weight = prefix.weight * hat_at_node(@notches[axis], node, key[axis])
  claim identical(weight, weight_of(@notches, @keys[id], key, key.size))
  claim identical(
    sum_over(@notches, @keys, @entries, points + [@keys[id]], key),
    sum_over(@notches, @keys, @entries, points, key) + weight * @entries[id].surplus,
  )

  weight_moves(@notches, @keys[prefix.id], key, axis, node, key.size)
}

// Whether the second table has all of the first's points and surpluses, and perhaps more.
spec fn extends(
  keys: [List<Node>],
  entries: [Entry],
  more_keys: [List<Node>],
  more_entries: [Entry],
) -> Bool {
  keys.is_prefix_of(more_keys)
    and keys.size == entries.size <= more_entries.size
    and every id, entry in entries { identical(more_entries[id].surplus, entry.surplus) }
}

proof fn sum_stays(
  notches: [Notches?],
  keys: [List<Node>],
  entries: [Entry],
  more_keys: [List<Node>],
  more_entries: [Entry],
  points: [List<Node>],
  key: [Node],
) {
  require extends(keys, entries, more_keys, more_entries), every point in points { keys.has(point) }
  decreases points.size

  claim identical(
    sum_over(notches, more_keys, more_entries, points, key),
    sum_over(notches, keys, entries, points, key),
  )

  if points.last() is some(last) {
    sum_stays(notches, keys, entries, more_keys, more_entries, points[..points.size - 1], key)
  }
}

// A later point never disturbs what was predicted for an earlier one.
proof fn prediction_stays(
  notches: [Notches?],
  keys: [List<Node>],
  entries: [Entry],
  more_keys: [List<Node>],
  more_entries: [Entry],
  key: [Node],
) {
  require extends(keys, entries, more_keys, more_entries),
    has_parents_first(keys),
    has_parents(keys, key)

  claim identical(
    prediction_for(notches, more_keys, more_entries, key),
    prediction_for(notches, keys, entries, key),
  )

  points = lineage(key, key.size)
  prove every i in 0..points.size - 1 { keys.has(points[i]) } by {
    lineages.has_ancestor(keys, key, points[i])
  }

  sum_stays(notches, keys, entries, more_keys, more_entries, points[..points.size - 1], key)
}

// Whether evaluation at a key has the sum of these points, and has kept a branch for each of them
// unless it has got to the key.
spec fn Table.has_branched(
  self,
  key: [Node],
  points: [List<Node>],
  branches: [Branch],
  sum: F64,
) -> Bool {
  identical(sum, sum_over(@notches, @keys, @entries, points, key))
    and (points.last() == key
      or (branches.size == points.size and @are_branches(key, points, branches, points.size)))
}

spec fn Table.are_branches(
  self,
  key: [Node],
  points: [List<Node>],
  branches: [Branch],
  count: Int,
) -> Bool {
  count <= min(points.size, branches.size) and every i in 0..count {
    @is_record_of(branches[i].point, points[i], key)
      and branches[i].children == @entries[branches[i].point.id].children
  }
}

// Whether the branches from `from` on have the first few points of an axis's lineage as prefixes.
spec fn Table.have_prefixes(
  self,
  key: [Node],
  axis: Int,
  branches: [Branch],
  from: Int,
  count: Int,
) -> Bool {
  0 <= axis < key.size
    and 0 <= from
    and from + count <= branches.size
    and count <= lineage(key, axis).size
    and every i in from..from + count {
      @is_record_of(branches[i].prefix, lineage(key, axis)[i - from], key)
    }
}

// Whether evaluation at a key has finished the level of `node`, whose branches start at `from`.
spec fn Table.is_on_level(
  self,
  key: [Node],
  axis: Int,
  node: Node,
  branches: [Branch],
  from: Int,
  sum: F64,
) -> Bool {
  if not (0 <= axis < key.size and nodes.leads_to(node, key[axis])) { return false }
  points = lineage_to(key, axis, nodes.level(node))
  count = lineage(key, axis).size
  @has_branched(key, points, branches, sum)
    and (node == key[axis]
      or (from == points.size - count
        and (node == center or @have_prefixes(key, axis, branches, from, count))))
}

// Whether it has stepped from the branches in `from..at` to the level of `child`.
spec fn Table.is_in_row(
  self,
  key: [Node],
  axis: Int,
  child: Node,
  branches: [Branch],
  from: Int,
  to: Int,
  at: Int,
  sum: F64,
) -> Bool {
  level = nodes.level(child)
  if not (0 <= axis < key.size and child != center and nodes.leads_to(child, key[axis])) {
    return false
  }

  earlier = lineage_to(key, axis, level - 1)
  count = lineage(key, axis).size
  if not (to == earlier.size and from == to - count and from <= at <= to) { return false }
  points = earlier + row(key, axis, level)[..at - from]
  is_last_row = child == key[axis] and is_head(key, key, axis + 1)
  identical(sum, sum_over(@notches, @keys, @entries, points, key))
    and @are_branches(key, points, branches, if is_last_row { to } else { points.size })
    and (level == 1 or @have_prefixes(key, axis, branches, from, count))
    and (is_last_row
      or (branches.size == points.size and @have_prefixes(key, axis, branches, to, at - from)))
}

// An ancestor of one of the table's points has the bit for its next step toward that point.
proof fn Table.has_bit_toward(self, key: [Node], id: Id, axis: Size) {
  require @keys.has(key), id < @keys.size, axis < key.size, lineages.leads_to(@keys[id], key)
  require is_head(@keys[id], @keys[id], axis + 1), @keys[id][axis] != key[axis]

  claim @entries[id].children & child_bit(axis, nodes.side_of(@keys[id][axis], F64(key[axis]))) != 0

  node = @keys[id][axis]
  nodes.child_leads_on(node, key[axis])
  child = nodes.ancestor(key[axis], nodes.level(node) + 1)
  next = @keys[id].with_item_at(axis, child)
  @has_ancestor(key, next)
  if @keys.find(next) is some(found) {
    link = @entries[found].link
    prove found > 0 and link.axis == axis and link.node == child
    prove nodes.parent(child) == node and next.with_item_at(axis, node) == @keys[id]
    prove bit_for(link) == child_bit(axis, nodes.side_of(node, F64(key[axis])))
  }
}

proof fn Table.has_ancestor(self, key: [Node], point: [Node]) {
  require @keys.has(key), lineages.leads_to(point, key)

  claim @keys.has(point)

  if point != key { lineages.has_ancestor(@keys, key, point) }
}

// An ancestor of one of the table's points has children, unless it has no step left to take.
proof fn Table.has_children(self, key: [Node], id: Id, axis: Size) {
  require @keys.has(key), id < @keys.size, axis < key.size, lineages.leads_to(@keys[id], key)
  require is_head(@keys[id], @keys[id], axis + 1)

  claim @entries[id].children != 0 or (@keys[id][axis] == key[axis] and is_head(key, key, axis + 1))

  prove every later in axis..key.size {
    if @keys[id][later] != key[later] { @entries[id].children != 0 }
  } by {
    @has_bit_toward(key, id, later)
  }
}

// At one of the table's points, each branch has the bit for its next step, and the table has the
// point that it leads to.
proof fn Table.branch_leads_on(
  self,
  key: [Node],
  axis: Size,
  node: Node,
  child: Node,
  branches: [Branch],
  from: Int,
  to: Int,
  at: Int,
  sum: F64,
) {
  require @keys.has(key), @is_in_row(key, axis, child, branches, from, to, at, sum), at < to
  require nodes.parent(child) == node

  spec prefix = if node == center { branches[at].point } else { branches[at].prefix }
  claim branches[at].children & child_bit(axis, nodes.side_of(node, F64(key[axis]))) != 0
  claim @is_record_of(prefix, lineage(key, axis)[at - from], key)

  nodes.parent_leads_on(child, key[axis])
  lineages.ends_with_row(key, axis, node, at - from)
  id = branches[at].point.id
  prove @is_record_of(branches[at].point, lineage_to(key, axis, nodes.level(node))[at], key)
  @has_bit_toward(key, id, axis)
}

proof fn Table.row_is_present(self, key: [Node], axis: Size, child: Node, i: Int, prefix: Reached) {
  require @keys.has(key), axis < key.size, child != center, nodes.leads_to(child, key[axis])
  require 0 <= i < lineage(key, axis).size, @is_record_of(prefix, lineage(key, axis)[i], key)

  spec link = Link { prefix: prefix.id, axis: u32(axis), node: child }
  spec hash = prefix.hash ^ hash_share(axis, child)
  spec next = row(key, axis, nodes.level(child))[i]
  claim any entry in @entries { entry.link == link and entry.hash == hash }
  claim every id, entry in @entries {
    if entry.link == link { @keys[id] == next and entry.hash == hash }
  }

  @link_stands_for(link, hash, next)
  @has_ancestor(key, next)
}

// Taking that step keeps the evaluation in step with the lineage.
proof fn Table.step_keeps_row(
  self,
  key: [Node],
  axis: Size,
  child: Node,
  branches: [Branch],
  from: Int,
  to: Int,
  at: Int,
  sum: F64,
  next: Branch,
) {
  require @keys.has(key), @is_in_row(key, axis, child, branches, from, to, at, sum), at < to
  require @is_record_of(next.prefix, lineage(key, axis)[at - from], key)
  require next.point.id < @keys.size
  require @keys[next.point.id] == row(key, axis, nodes.level(child))[at - from]

  spec entry = @entries[next.point.id]

  require next.point.hash == entry.hash, next.children == entry.children
  require identical(
    next.point.weight,
    next.prefix.weight * hat_at_node(@notches[axis], child, key[axis]),
  )

  spec more = if next.children != 0 { branches + [next] } else { branches }
  claim @is_in_row(
    key,
    axis,
    child,
    more,
    from,
    to,
    at + 1,
    sum + next.point.weight * entry.surplus,
  )

  earlier = lineage_to(key, axis, nodes.level(child) - 1)
  wanted = row(key, axis, nodes.level(child))
  i = at - from
  points = earlier + wanted[..i]
  prove wanted[i] == lineage(key, axis)[i].with_item_at(axis, child)
  @sum_moves(points, key, next.prefix, next.point.id, axis, child)
  @has_children(key, next.point.id, axis)
}

proof fn own_weight_is_one(notches: [Notches?], key: [Node], axes: Int) {
  claim identical(weight_of(notches, key, key, axes), 1.0)

  if 0 < axes <= key.size {
    own_weight_is_one(notches, key, axes - 1)
    prove weight_of(notches, key, key, axes) == 1.0
  }
}

proof fn Table.last_term_is_surplus(self, id: Int) {
  require 0 <= id < @keys.size

  spec key = @keys[id]
  claim identical(
    sum_over(@notches, @keys, @entries, lineage(key, key.size), key),
    if id == 0 { @entries[0].surplus } else { @predictions[id] + @entries[id].surplus },
  )

  own_weight_is_one(@notches, key, key.size)
  points = lineage(key, key.size)
  prove points[points.size - 1] == key
  lineages.is_in_lineage(@keys[0], key, key.size)
  if id == 0 { lineages.lineage_ends(key, 0) }
  prove identical(1.0 * @entries[id].surplus, @entries[id].surplus)
}
