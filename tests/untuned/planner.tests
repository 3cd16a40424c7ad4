// The planner as it was before tuning, without its claims.

import /grid/node as nodes { Level, Node, Side }
import ./table { Id, Table }

type Lead { surprise: F64, id: Id }

fn lead_at(table: Table, id: Id) -> Lead {
  // Nothing predicted the center, so its surplus is just its drag. The ends of the ranges have to
  // be tried even if that happens to be small.
  Lead { surprise: if id == 0 { F64.infinity() } else { table.surplus(id).abs() }, id }
}

// Ties go to the earlier measurement, so a featureless surface is refined evenly.
fn is_more_urgent(a: Lead, b: Lead) -> Bool {
  a.surprise > b.surprise or (a.surprise == b.surprise and a.id < b.id)
}

pub type Planner {
  // The deepest level of each axis.
  finest: List<Level>,
  // A measured point with a child that's neither measured nor suggested is in one of these two.
  // It's parked while it needs results that aren't in yet, so tests that are never run cost no
  // time.
  leads: Heap<Lead>,
  parked: Set<Id> = Set(),
  // For a suggested key, the leads to look at again once it has been measured.
  waiting: Map<List<Node>, Set<Id>> = Map(),
  // Every key that has ever been suggested, in order.
  pub readonly suggested: Set<List<Node>>,
}

pub fn Planner.new(take finest: List<Level>) -> Planner {
  Planner { finest, leads: Heap(), suggested: Set() }
}

pub fn Planner.note_measured(edit self, table: Table, id: Id) {
  @leads.push(lead_at(table, id), is_more_urgent)
  waiters = @waiting.swap_remove(table.key(id)) else return
  for waiter in waiters {
    if @parked.swap_remove(waiter) { @leads.push(lead_at(table, waiter), is_more_urgent) }
  }
}

pub fn Planner.mark_suggested(edit self, take key: List<Node>) { _ = @suggested.add(key) }

pub fn Planner.next_batch(
  edit self,
  table: Table,
  count: Size,
  min_surprise: F64,
) -> List<List<Node>> {
  var batch = List<List<Node>>()
  if table.size() == 0 {
    _ = offer([List.filled(table.axis_count, nodes.center)], count, edit @suggested, edit batch)
  }

  while batch.size < count and @leads.peek() is some(top) and top.surprise >= min_surprise {
    lead = @leads.pop(is_more_urgent) else panic("there was a lead on top")
    steps = next_steps(table, @finest, table.key(lead.id))
    if not offer(steps.keys, count, edit @suggested, edit batch) {
      @leads.push(lead, is_more_urgent)
    } else if steps.is_blocked {
      _ = @parked.add(lead.id)
      for key in steps.keys { _ = @waiting.get_or_insert(key, Set()).add(lead.id) }
    }
  }

  batch
}

// Adds the keys that have never been suggested to the batch. Returns false if it ran out of room.
fn offer(
  keys: [List<Node>],
  count: Size,
  edit suggested: Set<List<Node>>,
  edit batch: List<List<Node>>,
) -> Bool {
  for key in keys {
    if suggested.has(key) { continue }
    if batch.size >= count { return false }
    _ = suggested.add(key)
    batch.push(key)
  }

  true
}

// What can be measured now to follow a lead.
type Steps {
  // These are unmeasured, and have all their parents. The same key may appear more than once.
  keys: List<List<Node>> = [],
  // Whether some child has to wait for its other parents.
  is_blocked: Bool = false,
}

fn next_steps(table: Table, finest: [Level], lead_key: [Node]) -> Steps {
  var steps = Steps {}, key = copy lead_key
  for axis, node in lead_key {
    if nodes.level(node) >= finest[axis] { continue }
    for side in Side.all {
      key[axis] = nodes.child(node, side) else continue
      if not table.has(key) { find_ready(table, edit key, 0, edit steps) }
    }

    key[axis] = node
  }

  steps
}

// Adds an unmeasured point to the steps if it has all its parents, or else those of its missing
// ancestors that do. The search never goes back to an earlier axis, so it meets each ancestor once.
fn find_ready(table: Table, edit key: [Node], first_axis: Size, edit steps: Steps) {
  var is_ready = true
  for axis in 0..key.size {
    node = key[axis]
    key[axis] = nodes.parent(node) else continue
    if not table.has(key) {
      is_ready = false

      // allow(may-not-terminate): each call is one level coarser than its caller.
      if axis >= first_axis { find_ready(table, edit key, axis, edit steps) }
    }

    key[axis] = node
  }

  if is_ready { steps.keys.push(copy key) } else { steps.is_blocked = true }
}
