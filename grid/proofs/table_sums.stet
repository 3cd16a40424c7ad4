// Why evaluating the table at one of its points repeats the sum that predicted that point, term for
// term, and then adds its surplus.

part of table

// The product of a point's hats at a key, on the first few axes.
spec fn weight_of(point: [Node], key: [Node], axes: Int) -> F64 {
  if not (0 < axes <= min(point.size, key.size)) { return 1.0 }
  earlier = weight_of(point, key, axes - 1)
  if point[axes - 1] == center { earlier } else { earlier * hat_at(point[axes - 1], key[axes - 1]) }
}

spec fn hat_at(node: Node, place: Node) -> F64 {
  opaque

  nodes.hat(node, F64(place))
}

spec fn surplus_of(keys: [List<Node>], entries: [Entry], point: [Node]) -> F64 {
  if keys.find(point) is some(id) and entries.get(id) is some(entry) { entry.surplus } else { 0.0 }
}

// Adds up some points' terms at a key, in order. The first is the center, whose weight is 1.
spec fn sum_over(keys: [List<Node>], entries: [Entry], points: [List<Node>], key: [Node]) -> F64 {
  last = points.last() else return 0.0
  if points.size == 1 { return surplus_of(keys, entries, last) }
  sum_over(keys, entries, points[..points.size - 1], key)
    + weight_of(last, key, key.size) * surplus_of(keys, entries, last)
}

// What a point's ancestors predict for it.
spec fn prediction_for(keys: [List<Node>], entries: [Entry], key: [Node]) -> F64 {
  points = lineage(key, key.size)
  sum_over(keys, entries, points[..points.size - 1], key)
}

proof fn center_weighs_one(point: [Node], key: [Node], axes: Int) {
  require is_head(point, point, 0)

  claim identical(weight_of(point, key, axes), 1.0)
}

proof fn weight_moves(prefix: [Node], key: [Node], axis: Size, node: Node, axes: Int) {
  require axis < prefix.size == key.size, is_head(prefix, prefix, axis), node != center
  require 0 <= axes <= key.size

  spec before = weight_of(prefix, key, axes)
  claim identical(
    weight_of(prefix.with_item_at(axis, node), key, axes),
    if axes > axis { before * hat_at(node, key[axis]) } else { before },
  )

  if axes > 0 { weight_moves(prefix, key, axis, node, axes - 1) }
}

// Says what a walk's sum is once it has met one more point.
proof fn Table.sum_moves(
  self,
  points: [List<Node>],
  key: [Node],
  prefix: Reached,
  id: Id,
  axis: Size,
  node: Node,
) {
  require points.size > 0, axis < key.size == @axis_count, node != center
  require prefix.id < @keys.size, is_head(@keys[prefix.id], @keys[prefix.id], axis)
  require identical(prefix.weight, weight_of(@keys[prefix.id], key, key.size))
  require id < @keys.size, @keys[id] == @keys[prefix.id].with_item_at(axis, node)

  spec weight = prefix.weight * nodes.hat(node, F64(key[axis]))
  claim identical(weight, weight_of(@keys[id], key, key.size))
  claim identical(
    sum_over(@keys, @entries, points + [@keys[id]], key),
    sum_over(@keys, @entries, points, key) + weight * @entries[id].surplus,
  )

  weight_moves(@keys[prefix.id], key, axis, node, key.size)
  prove @keys.find(@keys[id]) == id
  prove (points + [@keys[id]])[..points.size] == points
}

// Whether the second table has all of the first's points and surpluses, and perhaps more.
spec fn extends(
  keys: [List<Node>],
  entries: [Entry],
  more_keys: [List<Node>],
  more_entries: [Entry],
) -> Bool {
  keys.is_prefix_of(more_keys)
    and keys.size == entries.size <= more_entries.size
    and every id, entry in entries { identical(more_entries[id].surplus, entry.surplus) }
}

proof fn sum_stays(
  keys: [List<Node>],
  entries: [Entry],
  more_keys: [List<Node>],
  more_entries: [Entry],
  points: [List<Node>],
  key: [Node],
) {
  require extends(keys, entries, more_keys, more_entries), every point in points { keys.has(point) }
  decreases points.size

  claim identical(
    sum_over(more_keys, more_entries, points, key),
    sum_over(keys, entries, points, key),
  )

  if points.last() is some(last) {
    prove more_keys.find(last) == keys.find(last)
    sum_stays(keys, entries, more_keys, more_entries, points[..points.size - 1], key)
  }
}

// A later point never disturbs what was predicted for an earlier one.
proof fn prediction_stays(
  keys: [List<Node>],
  entries: [Entry],
  more_keys: [List<Node>],
  more_entries: [Entry],
  key: [Node],
) {
  require extends(keys, entries, more_keys, more_entries), is_in_order(keys), has_parents(keys, key)

  claim identical(prediction_for(more_keys, more_entries, key), prediction_for(keys, entries, key))

  points = lineage(key, key.size)
  prove every i in 0..points.size - 1 { keys.has(points[i]) } by {
    lineages.has_ancestor(keys, key, points[i])
  }

  sum_stays(keys, entries, more_keys, more_entries, points[..points.size - 1], key)
}
