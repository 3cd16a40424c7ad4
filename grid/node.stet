// The hierarchy of positions along one axis.
//
//   level 0                  1/2
//   level 1   0                               1
//   level 2          1/4             3/4
//   level 3      1/8     3/8     5/8     7/8
//
// Each node has a hat function, which is 1 at the node and falls to 0 at the nearest coarser nodes.
// The center's is 1 everywhere, so an axis that stays at its center costs no measurements.

must only panic explicitly

// The deepest level whose nodes fit in 32 bits. It divides a range into about a billion steps.
pub const max_level = 30

// The length of an axis, in the units that nodes are counted in.
pub const span: u32 = 1 << max_level

pub type Level = Int where 0 <= it <= max_level

// A level and a position in one word. The node at position / 2^level of the way along the axis is
// position << (max_level - level), and since the position is odd, the trailing zeros give the
// level.
pub type Node = u32 where it <= span

pub const center: Node = span / 2

pub type Side = lower | upper

pub inline fn is_end(node: Node) -> Bool { node == 0 or node == span }

pub fn level(node: Node) -> Level {
  claim (result == 0) == (node == center)

  if node == center { 0 } else if is_end(node) { 1 } else { max_level - node.trailing_zeros() }
}

// Returns the distance from a node to the nearest coarser ones.
inline fn reach(node: Node) -> u32 {
  if is_end(node) { center } else { node & (0 -% node) }
}

pub fn parent(node: Node) -> Node? {
  claim (result is none) == (node == center)
  claim if result is some(coarser) { level(coarser) == level(node) - 1 }

  if node == center { return none }
  if is_end(node) { return center }
  if node == span / 4 { return 0 }
  if node == span / 4 * 3 { return span }
  (node ^ reach(node)) | (reach(node) << 1)
}

// Returns the node's ancestor on a level below the center's, or the node itself on its own level.
pub inline fn ancestor(node: Node, on_level: Level) -> Node {
  require 1 <= on_level <= level(node)

  claim level(result) == on_level
  claim if on_level == level(node) { result == node }

  if on_level == 1 { return (node + center) & span }
  step = span >> on_level
  (node & ~(step - 1)) | step
}

proof fn parent_has_same_ancestors(node: Node, on_level: Level) {
  require 1 <= on_level < level(node)

  claim parent(node) is some(next) and ancestor(next, on_level) == ancestor(node, on_level)
}

// Whether `coarse` is the node itself, its parent, its parent's parent or so on.
pub spec fn leads_to(coarse: Node, node: Node) -> Bool {
  decreases level(node)

  claim result
    == (coarse == center
      or (level(coarse) <= level(node) and coarse == ancestor(node, level(coarse))))

  proof if 1 <= level(coarse) < level(node) { parent_has_same_ancestors(node, level(coarse)) }

  coarse == node or (parent(node) is some(next) and leads_to(coarse, next))
}

// Returns none past an end of the axis, and below the deepest level.
pub inline fn child(node: Node, side: Side) -> Node? {
  claim if result is some(finer) { parent(finer) == node and (finer > node) == (side == :upper) }

  distance = if node == center { center } else { reach(node) / 2 }
  if distance == 0 { return none }
  match side {
    :lower => if node < distance { none } else { node - distance }
    :upper => Node.of(node + distance)
  }
}

// No node is out of reach of refinement.
pub proof fn is_child_of_its_parent(node: Node) {
  claim if parent(node) is some(coarser) {
    child(coarser, if node > coarser { :upper } else { :lower }) == node
  }
}

pub inline fn at_or_below(place: F64) -> Node { u32(place.to_int_clamped(0, span)) }

// Returns the node of a level whose hat covers the places just past `below`, and the coarser node
// that it falls to on their side. There's no branch on the side, which would be mispredicted.
pub inline fn slope_past(below: Node, on_level: Level) -> (Node, Node) {
  require below < span, on_level >= 1

  if on_level == 1 { return ((below + center) & span, center) }
  step = span >> on_level
  ((below & ~(step - 1)) | step, (below + step) & ~(2 * step - 1))
}

// From one of a node's ancestors, the child on that node's side is the next.
pub proof fn child_leads_on(coarse: Node, node: Node) {
  require leads_to(coarse, node)

  claim (F64(coarse) == F64(node)) == (level(coarse) == level(node))
  claim if coarse != node {
    child(coarse, side_of(coarse, F64(node))) == ancestor(node, level(coarse) + 1)
  }

  if coarse != node {
    finer = ancestor(node, level(coarse) + 1)
    prove leads_to(finer, node)
    is_child_of_its_parent(finer)
    stays_on_side(node, level(coarse))
  }
}

proof fn stays_on_side(node: Node, on_level: Level) {
  require on_level < level(node)

  spec coarse = if on_level == 0 { center } else { ancestor(node, on_level) }
  claim (ancestor(node, on_level + 1) > coarse) == (node > coarse) by { cases on_level }
}

pub proof fn parent_leads_on(finer: Node, node: Node) {
  require leads_to(finer, node)
  decreases level(node)

  claim if parent(finer) is some(coarse) { leads_to(coarse, node) and coarse != node }

  if finer != node and parent(node) is some(next) { parent_leads_on(finer, next) }
}

pub inline fn side_of(node: Node, place: F64) -> Side {
  if place > F64(node) { :upper } else { :lower }
}

// Returns the height of a node's hat at a place on the axis, which is in the same units as nodes.
pub inline fn hat(node: Node, place: F64) -> F64 {
  claim if place == F64(node) { identical(result, 1.0) }

  if node == center { return 1.0 }
  max(0.0, 1.0 - (place - F64(node)).abs() / F64(reach(node)))
}
