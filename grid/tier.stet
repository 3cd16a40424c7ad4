// Follows the leads that are off center on the same number of axes, the most surprising first.
//
// A child can have thousands of missing ancestors, which take many batches to measure. So they're
// searched for once and remembered, and each is looked at again when one of its parents comes in.

import ./lineage {
  axes_off_center, has_parents, is_on_grid, is_toward_child, parent_is_toward_child,
}
import ./node as nodes { Node, Side }
import ./scale { Scale }
import ./table { Id, Table }

// One child of a lead.
pub type Goal {
  pub readonly surprise: F64,
  lead: Id,
  // A lead's children are numbered by axis, and then by side.
  child: Size = 0,
}

// Ties go to the earlier measurement, so a featureless surface is refined evenly.
pub fn is_more_urgent(a: Goal, b: Goal) -> Bool {
  if a.surprise != b.surprise { return a.surprise > b.surprise }
  if a.lead != b.lead { a.lead < b.lead } else { a.child < b.child }
}

// A point that has to be measured on the way to a goal.
type Step { goal: Goal, key: List<Node> }

// Of two steps toward the same goal, the one that's coarser on an earlier axis goes first.
fn is_sooner(a: Step, b: Step) -> Bool {
  if a.goal != b.goal { return is_more_urgent(a.goal, b.goal) }
  for axis, node in a.key {
    if node != b.key[axis] { return nodes.level(node) < nodes.level(b.key[axis]) }
  }

  false
}

pub type Tier {
  // How many axes its leads are off center on.
  pub readonly off_center: Size,
  // The next goal of each lead that hasn't been followed to its last child.
  goals: Heap<Goal> = Heap(),
  // The unmeasured points that a goal has had to wait for, each with its most urgent goal.
  wanted: Map<List<Node>, Goal> = Map(),
  // Each wanted point is in here once it has all its parents, until it's suggested. A point may be
  // here more than once, or after it has been measured.
  steps: Heap<Step> = Heap(),
}

pub fn Tier.new(off_center: Size) -> Tier { Tier { off_center } }

pub inline fn Tier.add_lead(edit self, table: Table, lead: Id) {
  // Nothing predicted the center, so its surplus is just its drag. The ends of the ranges have to
  // be tried even if that happens to be small.
  surprise = if lead == 0 { F64.infinity() } else { table.surplus(lead).abs() }
  @goals.push(Goal { surprise, lead }, is_more_urgent)
}

// Whether any goal is waiting for a point to be measured.
pub inline fn Tier.is_waiting(self) -> Bool { not @wanted.is_empty() }

// Returns the goal that `advance` would work toward.
pub inline fn Tier.next_goal(self) -> Goal? {
  if @is_step_next() { (try @steps.peek()).goal } else { try @goals.peek() }
}

inline fn Tier.is_step_next(self) -> Bool {
  step = @steps.peek() else return false
  goal = @goals.peek() else return true
  is_more_urgent(step.goal, goal)
}

// Does the next piece of work toward the most urgent goal. If that turns up a point that could be
// measured now, this returns it.
pub fn Tier.advance(edit self, scales: [Scale], table: Table) -> List<Node>? {
  proved require is_table_of(scales, table) and @is_for(scales, table)
  claim @is_for(scales, table)
  claim if result is some(key) { table.can_add(key) and is_on_grid(scales, key) }
  claim if result is some(key) {
    (old self).next_goal() is some(goal) and goal.needs(table, @off_center, key)
  }

  if @is_step_next() {
    step = try @steps.pop(is_sooner)
    return if table.has(step.key) { none } else { step.key }
  }

  var (goal, key) = try @take_goal(scales, table)
  if table.missing_parent(key) is none { return key }
  @want(scales, table, edit key, goal)
  none
}

// Moves the most urgent lead on past its next unmeasured child, and returns that child. If it has
// none left, the lead leaves the tier.
fn Tier.take_goal(edit self, scales: [Scale], table: Table) -> (Goal, List<Node>)? {
  proved require is_table_of(scales, table) and @is_for(scales, table)
  claim @is_for(scales, table)
  claim if result is some((_, key)) { not table.keys.has(key) and is_on_grid(scales, key) }
  claim if result is some((goal, key)) {
    goal.needs(table, @off_center, key)
      and (old @goals).peek() is some(first)
      and first.lead == goal.lead
      and identical(first.surprise, goal.surprise)
  }

  goal = try @goals.peek()
  var key = table.key(goal.lead)
  for child in goal.child..2 * key.size {
    axis = child / 2
    node = key[axis]
    finer = nodes.child(node, Side.all[child % 2]) else continue
    if not scales[axis].has(finer) { continue }
    key[axis] = finer
    if not table.has(key) {
      @goals.replace_first(Goal { ..goal, child: child + 1 }, is_more_urgent)
      return (Goal { ..goal, child }, key)
    }

    key[axis] = node
  }

  @goals.pop(is_more_urgent)
  none
}

// Notes that a goal needs an unmeasured point, and so all of that point's missing ancestors.
fn Tier.want(edit self, scales: [Scale], table: Table, edit key: [Node], goal: Goal) {
  proved require is_table_of(scales, table) and @is_for(scales, table) and is_on_grid(scales, key)
  proved require goal.needs(table, @off_center, key)
  claim @is_for(scales, table) and key == old key

  // The ancestors of a wanted point are wanted at least as urgently, so the search can stop there.
  if @wanted.get(key) is some(other) and not is_more_urgent(goal, other) { return }
  @wanted[key] = goal

  var is_ready = true
  for axis in 0..key.size {
    // Each pass borrows the key to name a parent, and puts it back.
    invariant @is_for(scales, table) and key == old key
    invariant if is_ready {
      every done in 0..axis {
        if nodes.parent(key[done]) is some(parent) {
          table.keys.has(key.with_item_at(done, parent))
        }
      }
    }

    node = key[axis]
    proof parent_is_toward_child(key, table.keys[goal.lead], axis)
    key[axis] = nodes.parent(node) else continue
    if not table.has(key) {
      is_ready = false

      // allow(may-not-terminate): each call is one level coarser than its caller.
      @want(scales, table, edit key, goal)
    }

    key[axis] = node
  }

  if is_ready { @steps.push(Step { goal, key }, is_sooner) }
}

// Queues each wanted point whose last missing parent was this one, which has just been measured.
pub fn Tier.release_children(edit self, scales: [Scale], table: Table, edit key: [Node]) {
  proved require is_table_of(scales, table) and @is_for(scales, table)
  claim @is_for(scales, table)

  // If a point wasn't wanted, then nor are its children.
  if not @is_waiting() or @wanted.swap_remove(key) is none { return }
  for axis in 0..key.size {
    node = key[axis]
    for side in Side.all {
      key[axis] = nodes.child(node, side) else continue
      goal = @wanted.get(key) else continue
      if table.missing_parent(key) is none { @steps.push(Step { goal, key }, is_sooner) }
    }

    key[axis] = node
  }
}

// The rest is for claims.

pub spec fn is_table_of(scales: [Scale], table: Table) -> Bool {
  scales.size == table.axis_count and every key in table.keys { is_on_grid(scales, key) }
}

// Whether the tier serves its own leads, its points are all on the grid, and the table has the
// parents of all its steps.
pub spec fn Tier.is_for(self, scales: [Scale], table: Table) -> Bool {
  @serves(table)
    and (every key, _ in @wanted { is_on_grid(scales, key) })
    and every step in @steps.items() {
      is_on_grid(scales, step.key) and has_parents(table.keys, step.key)
    }
}

// Whether a goal has its lead's own surprise, and belongs in a tier.
spec fn Goal.is_of(self, table: Table, off_center: Int) -> Bool {
  @lead < table.keys.size
    and axes_off_center(table.keys[@lead]) == off_center
    and (@lead == 0 or identical(@surprise, table.surpluses()[@lead].abs()))
}

pub spec fn Goal.needs(self, table: Table, off_center: Int, key: [Node]) -> Bool {
  @is_of(table, off_center) and is_toward_child(key, table.keys[@lead])
}

// Whether all the work in a tier is for leads that belong there.
spec fn Tier.serves(self, table: Table) -> Bool {
  (every goal in @goals.items() { goal.is_of(table, @off_center) })
    and (every key, goal in @wanted { goal.needs(table, @off_center, key) })
    and every step in @steps.items() { step.goal.needs(table, @off_center, step.key) }
}
