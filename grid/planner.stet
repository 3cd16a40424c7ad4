// Chooses the points to measure next.
//
// A measured point is a lead, and following it means measuring its children on every axis. Leads
// are followed in order of surprise. If a child still lacks some of its other parents, the missing
// ancestors are suggested in its place, so that dull neighbors can't hold up a large surprise.
//
// Noise can rule out a large surprise that's off center on many axes, and leave a smaller one
// that's off center on few. So leads are kept in tiers by that number. Whatever noise a batch
// states, the leads that count are at the front of their tiers, and the rest just stay queued.

import ./lineage { axes_off_center, is_on_grid, is_toward_child, max_size }
import ./node as nodes { Node }
import ./run_sheet { RunSheet }
import ./scale { Scale }
import ./table { Id, Table }
import ./tier { Goal, Tier, is_more_urgent, is_table_of }

// What a surprise has to reach to count in one batch.
pub data Bar { min_surprise: F64, noise: F64 }

// On each axis that a point is off center on, its surplus takes a weighted mean of other readings
// from its own, which can double the error.
inline fn Bar.holds_back(self, surprise: F64, off_center: Size) -> Bool {
  surprise < @min_surprise or surprise < @noise.ldexp(off_center)
}

pub type Planner {
  // These say which nodes each axis has.
  pub readonly scales: List<Scale>,
  // A tier's index is how many axes its leads are off center on. A point that's off center on k
  // axes has 2^k - 1 ancestors or more, so there are few tiers.
  tiers: List<Tier>,
}

pub fn Planner.new(take scales: List<Scale>) -> Planner { Planner { scales, tiers: [] } }

// Takes on a new point as a lead, and frees any work that was waiting for it.
pub fn Planner.note_measured(edit self, table: Table, id: Id) {
  proved require @is_for(table)
  claim @is_for(table)

  off_center = table.axes_off_center(id)
  while @tiers.size <= off_center {
    invariant @is_for(table)

    @tiers.push(Tier.new(@tiers.size))
  }

  @tiers[off_center].add_lead(table, id)
  if not @tiers.any(tier => tier.is_waiting()) { return }

  var key = table.key(id)
  for at in 0..@tiers.size {
    invariant @is_for(table)

    @tiers[at].release_children(@scales, table, edit key)
  }
}

// Returns the most urgent points that haven't been suggested before, and puts them on the sheet.
pub fn Planner.next_batch(
  edit self,
  table: Table,
  edit sheet: RunSheet,
  count: Size,
  bar: Bar,
) -> List<List<Node>> {
  proved require @is_for(table) and sheet.measured == table.keys
  claim @is_for(table) and sheet.measured == table.keys

  // No point is suggested twice, in one batch or in two.
  claim is_fresh(result, old sheet, sheet)
  claim are_ready(table, @scales, result)
  claim result.size <= count
  claim table.keys.size == 0 or every key in result { is_called_for(table, key, bar) }

  var batch = List<List<Node>>()
  if table.size() == 0 and count > 0 {
    center = List.filled(table.axis_count, nodes.center)
    if sheet.suggest(center) { batch.push(center) }
  }

  while batch.size < count {
    // The batch so far already meets the claims, since the sheet refuses a point that it has had.
    invariant is_fresh(batch, old sheet, sheet) and batch.size <= count
    invariant sheet.measured == table.keys
    invariant @is_for(table) and are_ready(table, @scales, batch)

    key = @next_ready(table, bar) else break
    if sheet.suggest(key) { batch.push(key) }
  }

  batch
}

// Returns the next point, in order of urgency, that could be measured now. It may have been
// suggested already.
fn Planner.next_ready(edit self, table: Table, bar: Bar) -> List<Node>? {
  proved require @is_for(table)
  claim @is_for(table)
  claim if result is some(key) { table.can_add(key) and is_on_grid(@scales, key) }
  claim if result is some(key) { is_called_for(table, key, bar) }

  loop {
    at = try @most_urgent_tier(bar)
    if @tiers[at].advance(@scales, table) is some(key) { return key }
  }
}

// Returns none if no surprise is left that's worth following up.
fn Planner.most_urgent_tier(self, bar: Bar) -> Size? {
  claim if result is some(at) { @has_work(at, bar) }

  var best: (Size, Goal)? = none
  for at, tier in @tiers {
    goal = tier.next_goal() else continue
    if bar.holds_back(goal.surprise, tier.off_center) { continue }
    if best is some((_, other)) and is_more_urgent(other, goal) { continue }
    best = (at, goal)
  }

  (try best).0
}

// The rest is for claims.

pub spec fn Planner.is_for(self, table: Table) -> Bool {
  is_table_of(@scales, table) and every off_center, tier in @tiers {
    tier.is_for(@scales, table) and tier.off_center == off_center
  }
}

// Whether a batch has only new points, each once, and has gone on the end of the sheet's lists.
spec fn is_fresh(batch: [List<Node>], before: RunSheet, after: RunSheet) -> Bool {
  after.suggested == before.suggested + batch
    and after.pending.keys == before.pending.keys + batch
    and (every key in batch { not before.suggested.has(key) })
    and every i in 0..batch.size {
      every j in 0..i { batch[i] != batch[j] }
    }
}

// Whether each point is unmeasured, has all its parents, and is one that the rig can be set to.
spec fn are_ready(table: Table, scales: [Scale], keys: [List<Node>]) -> Bool {
  every key in keys { table.can_add(key) and is_on_grid(scales, key) }
}

spec fn Planner.has_work(self, at: Size, bar: Bar) -> Bool {
  at < @tiers.size
    and @tiers[at].next_goal() is some(goal)
    and not is_passed_over(goal.surprise, @tiers[at].off_center, bar)
}

// Whether a point is on the way to a child of the center, or of a point whose surprise counts.
pub spec fn is_called_for(table: Table, key: [Node], bar: Bar) -> Bool {
  any id, lead in table.keys {
    is_toward_child(key, lead)
      and (id == 0 or not is_passed_over(table.surpluses()[id].abs(), axes_off_center(lead), bar))
  }
}

// This states the rule apart from `Bar.holds_back`, so that a slip there fails a proof. `ldexp` is
// code, so the count has to be one that code can hold.
spec fn is_passed_over(surprise: F64, off_center: Int, bar: Bar) -> Bool {
  surprise < bar.min_surprise
    or (0 <= off_center <= max_size and surprise < bar.noise.ldexp(off_center))
}
