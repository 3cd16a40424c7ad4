// How points descend from each other. This is all for claims, so none of it is compiled.

import ./node as nodes { Node, center }
import ./scale { Scale }

// The largest Size, which no real list or count comes near. A proof's numbers have no limit, so a
// spec function tests one against this before it passes it to code. The package's own proofs pass
// without those tests, but they don't when they're checked as part of a caller's program.
pub const max_size = 1 << 56

// Whether each of a point's nodes is one that its axis has.
pub spec fn is_on_grid(scales: [Scale], key: [Node]) -> Bool {
  key.size == scales.size and every axis, node in key { scales[axis].has(node) }
}

pub spec fn is_at(places: [F64], key: [Node]) -> Bool {
  places.size == key.size and every axis, node in key { identical(places[axis], F64(node)) }
}

// A point has one parent for each axis that it isn't at the center of.
pub spec fn has_parents(keys: [List<Node>], key: [Node]) -> Bool {
  every axis, node in key {
    if nodes.parent(node) is some(parent) { keys.has(key.with_item_at(axis, parent)) }
  }
}

// Whether each point comes after all its parents.
pub spec fn has_parents_first(keys: [List<Node>]) -> Bool {
  every id, key in keys { has_parents(keys[..id], key) }
}

// Whether `coarse` is the point itself or one of its ancestors.
pub spec fn leads_to(coarse: [Node], key: [Node]) -> Bool {
  coarse.size == key.size and every axis, node in key { nodes.leads_to(coarse[axis], node) }
}

// Whether a point is one of a lead's children, or an ancestor of one.
pub spec fn is_toward_child(point: [Node], lead: [Node]) -> Bool {
  any axis, node in lead {
    any finer: Node {
      nodes.parent(finer) == node and leads_to(point, lead.with_item_at(axis, finer))
    }
  }
}

pub proof fn parent_is_toward_child(point: [Node], lead: [Node], axis: Int) {
  require is_toward_child(point, lead), 0 <= axis < point.size

  claim if nodes.parent(point[axis]) is some(coarser) {
    is_toward_child(point.with_item_at(axis, coarser), lead)
  }

  prove every child: List<Node> {
    if leads_to(point, child) and nodes.parent(point[axis]) is some(coarser) {
      leads_to(point.with_item_at(axis, coarser), child)
    }
  } by {
    if leads_to(point, child) { nodes.parent_leads_on(point[axis], child[axis]) }
  }
}

pub spec fn axes_off_center(key: [Node]) -> Int { key.count(node => node != center) }

// Whether `head` is the key with the center on every axis from `axis` on.
pub spec fn is_head(head: [Node], key: [Node], axis: Int) -> Bool {
  head.size == key.size and every i in 0..key.size {
    head[i] == if i < axis { key[i] } else { center }
  }
}

// Lists the points that lead to a key and are off center only on its first few axes, in the order
// that their terms are added up.
pub spec fn lineage(key: [Node], axes: Int) -> [List<Node>] {
  require 0 <= axes <= key.size
  decreases (axes, 0)

  claim result.size > 0
  claim every point in result { leads_to(point, key) and is_head(point, point, axes) }
  claim every i, point in result { is_head(point, key, axes) == (i == result.size - 1) }

  if axes == 0 { return [key.map(_ => center)] }
  lineage_to(key, axes - 1, nodes.level(key[axes - 1]))
}

// The same, with the first few levels of the next axis too.
pub spec fn lineage_to(key: [Node], axis: Int, level: Int) -> [List<Node>] {
  require 0 <= axis < key.size, 0 <= level <= nodes.level(key[axis])
  decreases (axis, level + 1)

  claim lineage(key, axis).is_prefix_of(result)
  claim every point in result {
    leads_to(point, key) and is_head(point, point, axis + 1) and nodes.level(point[axis]) <= level
  }

  claim every i, point in result {
    is_head(point, key, axis + 1) == (i == result.size - 1 and level == nodes.level(key[axis]))
  }

  if level == 0 { return lineage(key, axis) }
  lineage_to(key, axis, level - 1) + row(key, axis, level)
}

// The part of a lineage that's on one level of an axis, and at the center of the later axes.
pub spec fn row(key: [Node], axis: Int, level: Int) -> [List<Node>] {
  require 0 <= axis < key.size, 1 <= level <= nodes.level(key[axis])
  decreases (axis, 1)

  lineage(key, axis).map(point => point.with_item_at(axis, nodes.ancestor(key[axis], level)))
}

// The axes after the last that a key is off center on add nothing.
pub proof fn lineage_ends(key: [Node], axes: Int) {
  require 0 <= axes <= key.size, is_head(key, key, axes)

  claim lineage(key, key.size) == lineage(key, axes)

  prove every more in axes..=key.size { lineage(key, more) == lineage(key, axes) }
}

pub proof fn parent_ends_level_above(key: [Node], axis: Int) {
  require 0 <= axis < key.size, is_head(key, key, axis + 1), key[axis] != center

  claim nodes.parent(key[axis]) is some(coarser)
    and lineage_to(key, axis, nodes.level(key[axis]) - 1).last() == key.with_item_at(axis, coarser)

  if nodes.parent(key[axis]) is some(coarser) {
    prove nodes.leads_to(coarser, key[axis])
    points = lineage_to(key, axis, nodes.level(coarser))
    prove points[points.size - 1] == key.with_item_at(axis, coarser)
  }
}

// A lineage ends with the row of its finest node, even if that's the center.
pub proof fn ends_with_row(key: [Node], axis: Int, node: Node, i: Int) {
  require 0 <= axis < key.size, nodes.leads_to(node, key[axis]), 0 <= i < lineage(key, axis).size

  spec points = lineage_to(key, axis, nodes.level(node))
  claim points[points.size - lineage(key, axis).size + i]
    == lineage(key, axis)[i].with_item_at(axis, node)
}

// A lineage leaves nothing out.
pub proof fn is_in_lineage(point: [Node], key: [Node], axes: Int) {
  require 0 <= axes <= key.size, leads_to(point, key), is_head(point, point, axes)
  decreases axes

  claim lineage(key, axes).has(point)

  if axes > 0 {
    axis = axes - 1
    prefix = point.with_item_at(axis, center)
    is_in_lineage(prefix, key, axis)
    prove if point[axis] != center { row(key, axis, nodes.level(point[axis])).has(point) }
    prove every level in nodes.level(point[axis])..=nodes.level(key[axis]) {
      lineage_to(key, axis, level).has(point)
    }
  }
}

// A point whose parents are in a list with parents first has all its other ancestors there too.
pub proof fn has_ancestor(keys: [List<Node>], key: [Node], point: [Node]) {
  require has_parents_first(keys), has_parents(keys, key), leads_to(point, key), point != key
  decreases keys.size

  claim keys.has(point)

  if range_list(0, key.size).first_where(i => point[i] != key[i]) is some(axis)
      and nodes.parent(key[axis]) is some(coarser) {
    parent = key.with_item_at(axis, coarser)
    if point != parent and keys.find(parent) is some(id) { has_ancestor(keys[..id], parent, point) }
  }
}

pub proof fn parents_are_in_lineage(key: [Node], axes: Int) {
  require 0 <= axes <= key.size, is_head(key, key, axes)

  claim has_parents(lineage(key, axes), key)

  prove every axis, node in key {
    if nodes.parent(node) is some(parent) { lineage(key, axes).has(key.with_item_at(axis, parent)) }
  } by {
    if nodes.parent(node) is some(coarser) {
      is_in_lineage(key.with_item_at(axis, coarser), key, axes)
    }
  }
}
