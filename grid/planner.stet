// Chooses the points to measure next.
//
// A measured point is a lead, and following it means measuring its children on every axis. Leads
// are followed in order of surprise. If a child still lacks some of its other parents, the missing
// ancestors are suggested in its place, so that dull neighbors can't hold up a large surprise.
//
// A child can have thousands of missing ancestors, which take many batches to measure. So they're
// searched for once and remembered, and each is looked at again when one of its parents comes in.
//
// Noise can rule out a large surprise that's off center on many axes, and leave a smaller one
// that's off center on few. So leads are kept in tiers by that number. Whatever noise a batch
// states, the leads that count are at the front of their tiers, and the rest just stay queued.

import ./lineage {
  axes_off_center, has_parents, is_on_grid, is_toward_child, parent_is_toward_child,
}
import ./node as nodes { Node, Side }
import ./run_sheet { RunSheet }
import ./scale { Scale }
import ./table { Id, Table }

// One child of a lead.
type Goal {
  surprise: F64,
  lead: Id,
  // A lead's children are numbered by axis, and then by side.
  child: Size = 0,
}

fn first_goal(table: Table, lead: Id) -> Goal {
  // Nothing predicted the center, so its surplus is just its drag. The ends of the ranges have to
  // be tried even if that happens to be small.
  Goal { surprise: if lead == 0 { F64.infinity() } else { table.surplus(lead).abs() }, lead }
}

// Ties go to the earlier measurement, so a featureless surface is refined evenly.
fn is_more_urgent(a: Goal, b: Goal) -> Bool {
  if a.surprise != b.surprise { return a.surprise > b.surprise }
  if a.lead != b.lead { a.lead < b.lead } else { a.child < b.child }
}

// A point that has to be measured on the way to a goal.
type Step { goal: Goal, key: List<Node> }

// Of two steps toward the same goal, the one that's coarser on an earlier axis goes first.
fn is_sooner(a: Step, b: Step) -> Bool {
  if a.goal != b.goal { return is_more_urgent(a.goal, b.goal) }
  for axis, node in a.key {
    if node != b.key[axis] { return nodes.level(node) < nodes.level(b.key[axis]) }
  }

  false
}

// The leads that are off center on the same number of axes, and the work on the way to their goals.
type Tier {
  off_center: Size,
  // The next goal of each lead that hasn't been followed to its last child.
  goals: Heap<Goal> = Heap(),
  // The unmeasured points that a goal has had to wait for, each with its most urgent goal.
  wanted: Map<List<Node>, Goal> = Map(),
  // Each wanted point is in here once it has all its parents, until it's suggested. A point may be
  // here more than once, or after it has been measured.
  steps: Heap<Step> = Heap(),
}

// Whether the tier serves its own leads, its points are all on the grid, and the table has the
// parents of all its steps.
spec fn Tier.is_for(self, scales: [Scale], table: Table) -> Bool {
  @serves(table)
    and (every key, _ in @wanted { is_on_grid(scales, key) })
    and every step in @steps.items() {
      is_on_grid(scales, step.key) and has_parents(table.keys, step.key)
    }
}

// Whether a goal has its lead's own surprise, and belongs in a tier.
spec fn Goal.is_of(self, table: Table, off_center: Int) -> Bool {
  @lead < table.keys.size
    and axes_off_center(table.keys[@lead]) == off_center
    and (@lead == 0 or identical(@surprise, table.surpluses()[@lead].abs()))
}

spec fn Goal.needs(self, table: Table, off_center: Int, key: [Node]) -> Bool {
  @is_of(table, off_center) and is_toward_child(key, table.keys[@lead])
}

// Whether all the work in a tier is for leads that belong there.
spec fn Tier.serves(self, table: Table) -> Bool {
  (every goal in @goals.items() { goal.is_of(table, @off_center) })
    and (every key, goal in @wanted { goal.needs(table, @off_center, key) })
    and every step in @steps.items() { step.goal.needs(table, @off_center, step.key) }
}

// Whether a point is on the way to a child of the center, or of a point whose surprise is at least
// `min_surprise`, and at least 2^k times the noise if that's off center on k axes.
pub spec fn is_called_for(table: Table, key: [Node], min_surprise: F64, noise: F64) -> Bool {
  any id, lead in table.keys {
    is_toward_child(key, lead)
      and (id == 0
        or not is_passed_over(
          table.surpluses()[id].abs(),
          axes_off_center(lead),
          min_surprise,
          noise,
        ))
  }
}

spec fn is_passed_over(surprise: F64, off_center: Int, min_surprise: F64, noise: F64) -> Bool {
  surprise < min_surprise or (0 <= off_center <= 1 << 56 and surprise < noise.ldexp(off_center))
}

spec fn is_table_of(scales: [Scale], table: Table) -> Bool {
  scales.size == table.axis_count and every key in table.keys { is_on_grid(scales, key) }
}

pub type Planner {
  // These say which nodes each axis has.
  pub readonly scales: List<Scale>,
  // A tier's index is how many axes its leads are off center on. A point that's off center on k
  // axes has 2^k - 1 ancestors or more, so there are few tiers.
  tiers: List<Tier>,
}

pub spec fn Planner.is_for(self, table: Table) -> Bool {
  is_table_of(@scales, table) and every off_center, tier in @tiers {
    tier.is_for(@scales, table) and tier.off_center == off_center
  }
}

pub fn Planner.new(take scales: List<Scale>) -> Planner { Planner { scales, tiers: [] } }

pub fn Planner.note_measured(edit self, table: Table, id: Id) {
  proved require @is_for(table)
  claim @is_for(table)

  off_center = table.axes_off_center(id)
  while @tiers.size <= off_center {
    invariant @is_for(table)

    @tiers.push(Tier { off_center: @tiers.size })
  }

  @tiers[off_center].goals.push(first_goal(table, id), is_more_urgent)
  if @tiers.all(tier => tier.wanted.is_empty()) { return }

  var key = table.key(id)
  for at in 0..@tiers.size {
    invariant @is_for(table)

    @tiers[at].note_measured(@scales, table, edit key)
  }
}

// Returns the most urgent points that haven't been suggested before, and puts them on the sheet.
pub fn Planner.next_batch(
  edit self,
  table: Table,
  edit sheet: RunSheet,
  count: Size,
  min_surprise: F64,
  noise: F64,
) -> List<List<Node>> {
  proved require @is_for(table) and sheet.measured == table.keys
  claim @is_for(table) and sheet.measured == table.keys

  // No point is suggested twice, in one batch or in two.
  claim is_fresh(result, old sheet, sheet)
  claim are_ready(table, @scales, result)
  claim result.size <= count
  claim table.keys.size == 0
    or every key in result { is_called_for(table, key, min_surprise, noise) }

  var batch = List<List<Node>>()
  if table.size() == 0 and count > 0 {
    center = List.filled(table.axis_count, nodes.center)
    if sheet.suggest(center) { batch.push(center) }
  }

  while batch.size < count {
    invariant is_fresh(batch, old sheet, sheet) and batch.size <= count
    invariant sheet.measured == table.keys
    invariant @is_for(table) and are_ready(table, @scales, batch)

    key = @next_ready(table, min_surprise, noise) else break
    if sheet.suggest(key) { batch.push(key) }
  }

  batch
}

// Whether a batch has only new points, each once, and has gone on the end of the sheet's lists.
spec fn is_fresh(batch: [List<Node>], before: RunSheet, after: RunSheet) -> Bool {
  after.suggested == before.suggested + batch
    and after.pending.keys == before.pending.keys + batch
    and (every key in batch { not before.suggested.has(key) })
    and every i in 0..batch.size {
      every j in 0..i { batch[i] != batch[j] }
    }
}

// Whether each point is unmeasured, has all its parents, and is one that the rig can be set to.
spec fn are_ready(table: Table, scales: [Scale], keys: [List<Node>]) -> Bool {
  every key in keys { table.can_add(key) and is_on_grid(scales, key) }
}

// Returns the next point, in order of urgency, that could be measured now. It may have been
// suggested already.
fn Planner.next_ready(edit self, table: Table, min_surprise: F64, noise: F64) -> List<Node>? {
  proved require @is_for(table)
  claim @is_for(table)
  claim if result is some(key) { table.can_add(key) and is_on_grid(@scales, key) }
  claim if result is some(key) { is_called_for(table, key, min_surprise, noise) }

  loop {
    at = try @most_urgent_tier(min_surprise, noise)
    if @tiers[at].advance(@scales, table) is some(key) { return key }
  }
}

// Returns none if no surprise is left that's worth following up.
fn Planner.most_urgent_tier(self, min_surprise: F64, noise: F64) -> Size? {
  claim if result is some(at) { @has_work(at, min_surprise, noise) }

  var best: (Size, Goal)? = none
  for at, tier in @tiers {
    goal = tier.next_goal() else continue

    // On each axis that it's off center on, a surplus takes a weighted mean of other readings from
    // its own, which can double the error.
    if goal.surprise < min_surprise or goal.surprise < noise.ldexp(tier.off_center) { continue }
    if best is some((_, other)) and is_more_urgent(other, goal) { continue }
    best = (at, goal)
  }

  (try best).0
}

spec fn Planner.has_work(self, at: Size, min_surprise: F64, noise: F64) -> Bool {
  at < @tiers.size
    and @tiers[at].next_goal() is some(goal)
    and not is_passed_over(goal.surprise, @tiers[at].off_center, min_surprise, noise)
}

inline fn Tier.next_goal(self) -> Goal? {
  if @is_step_next() { (try @steps.peek()).goal } else { try @goals.peek() }
}

inline fn Tier.is_step_next(self) -> Bool {
  step = @steps.peek() else return false
  goal = @goals.peek() else return true
  is_more_urgent(step.goal, goal)
}

// Does the next piece of work toward the most urgent goal. If that turns up a point that could be
// measured now, this returns it.
fn Tier.advance(edit self, scales: [Scale], table: Table) -> List<Node>? {
  proved require is_table_of(scales, table) and @is_for(scales, table)
  claim @is_for(scales, table)
  claim if result is some(key) { table.can_add(key) and is_on_grid(scales, key) }
  claim if result is some(key) {
    (old self).next_goal() is some(goal) and goal.needs(table, @off_center, key)
  }

  if @is_step_next() {
    step = try @steps.pop(is_sooner)
    return if table.has(step.key) { none } else { step.key }
  }

  var (goal, key) = try @take_goal(scales, table)
  if table.missing_parent(key) is none { return key }
  @want(scales, table, edit key, goal)
  none
}

// Moves the most urgent lead on past its next unmeasured child, and returns that child. If it has
// none left, the lead is dropped.
fn Tier.take_goal(edit self, scales: [Scale], table: Table) -> (Goal, List<Node>)? {
  proved require is_table_of(scales, table) and @is_for(scales, table)
  claim @is_for(scales, table)
  claim if result is some((_, key)) { not table.keys.has(key) and is_on_grid(scales, key) }
  claim if result is some((goal, key)) {
    goal.needs(table, @off_center, key)
      and (old @goals).peek() is some(first)
      and first.lead == goal.lead
      and identical(first.surprise, goal.surprise)
  }

  goal = try @goals.peek()
  var key = table.key(goal.lead)
  for child in goal.child..2 * key.size {
    axis = child / 2
    node = key[axis]
    finer = nodes.child(node, Side.all[child % 2]) else continue
    if not scales[axis].has(finer) { continue }
    key[axis] = finer
    if not table.has(key) {
      @goals.replace_first(Goal { ..goal, child: child + 1 }, is_more_urgent)
      return (Goal { ..goal, child }, key)
    }

    key[axis] = node
  }

  @goals.pop(is_more_urgent)
  none
}

// Notes that a goal needs an unmeasured point, and so all of that point's missing ancestors.
fn Tier.want(edit self, scales: [Scale], table: Table, edit key: [Node], goal: Goal) {
  proved require is_table_of(scales, table) and @is_for(scales, table) and is_on_grid(scales, key)
  proved require goal.needs(table, @off_center, key)
  claim @is_for(scales, table) and key == old key

  // The ancestors of a wanted point are wanted at least as urgently, so the search can stop there.
  if @wanted.get(key) is some(other) and not is_more_urgent(goal, other) { return }
  @wanted[key] = goal

  var is_ready = true
  for axis in 0..key.size {
    // Each pass borrows the key to name a parent, and puts it back.
    invariant @is_for(scales, table) and key == old key
    invariant if is_ready {
      every done in 0..axis {
        if nodes.parent(key[done]) is some(parent) {
          table.keys.has(key.with_item_at(done, parent))
        }
      }
    }

    node = key[axis]
    proof parent_is_toward_child(key, table.keys[goal.lead], axis)
    key[axis] = nodes.parent(node) else continue
    if not table.has(key) {
      is_ready = false

      // allow(may-not-terminate): each call is one level coarser than its caller.
      @want(scales, table, edit key, goal)
    }

    key[axis] = node
  }

  if is_ready { @steps.push(Step { goal, key }, is_sooner) }
}

// Queues each wanted point whose last missing parent was this one.
fn Tier.note_measured(edit self, scales: [Scale], table: Table, edit key: [Node]) {
  proved require is_table_of(scales, table) and @is_for(scales, table)
  claim @is_for(scales, table)

  // If a point wasn't wanted, then nor are its children.
  if @wanted.is_empty() or @wanted.swap_remove(key) is none { return }
  for axis in 0..key.size {
    node = key[axis]
    for side in Side.all {
      key[axis] = nodes.child(node, side) else continue
      goal = @wanted.get(key) else continue
      if table.missing_parent(key) is none { @steps.push(Step { goal, key }, is_sooner) }
    }

    key[axis] = node
  }
}
