// What has become of each test that was suggested.
//
//   suggest --> pending --drop--> dropped
//                  |                 |
//                  +--note_measured--+--> measured
//
// A test never moves back, so it's never suggested again. One that has left the pending list,
// either way, is settled. The table knows the measured ones, so the sheet only stores the others.

part proofs/run_sheet

import ./lineup { Lineup, without }
import ./node { Node }
import ./table { Table }

pub type RunSheet {
  pub readonly pending: Lineup,
  pub readonly dropped: Lineup,
  // Every test that has ever been suggested, in order.
  pub readonly suggested: ProofOnly<List<List<Node>>>,
  // Every point that has been measured, whether or not it was suggested.
  pub readonly measured: ProofOnly<List<List<Node>>>,
}
  // The pending tests are just those suggested and not yet recorded or dropped, oldest first.
  claim @pending.keys == unsettled(@suggested, @measured, @dropped.keys)
  claim every key in @dropped.keys { @suggested.has(key) and not @measured.has(key) }

  // A suggestion is never forgotten.
  claim every pub method {
    every key in old @suggested { @suggested.has(key) }
  }

spec fn unsettled<T: Exact>(suggested: [T], measured: [T], dropped: [T]) -> [T] {
  suggested.filter(key => not measured.has(key) and not dropped.has(key))
}

pub fn RunSheet.new() -> RunSheet {
  claim result.suggested.size == 0 and result.measured.size == 0

  RunSheet {
    pending: Lineup.new(),
    dropped: Lineup.new(),
    suggested: proof_only([]),
    measured: proof_only([]),
  }
}

// Puts an unmeasured test on the end of the pending list. Returns false, and changes nothing, if it
// has been suggested before.
pub fn RunSheet.suggest(edit self, key: List<Node>) -> Bool {
  proved require not @measured.has(key)
  spec added = if result { [key] } else { [] }
  claim result == not (old @suggested).has(key)
  claim @suggested == old @suggested + added and @pending.keys == old @pending.keys + added

  if @pending.has(key) or @dropped.has(key) { return false }
  @pending.push(key)
  @suggested = proof_only(@suggested + [key])
  true
}

// Moves a test from the pending list to the end of the dropped one. Returns false, and changes
// nothing, if it isn't pending.
pub fn RunSheet.drop(edit self, key: List<Node>) -> Bool {
  claim result == (old @pending.keys).has(key)
  claim if result {
    is_taken_out(key, old @pending.keys, @pending.keys)
      and @dropped.keys == old @dropped.keys + [key]
  } else {
    identical(self, old self)
  }

  if not @pending.has(key) { return false }
  proof @settling(key, @measured, @dropped.keys + [key])
  @pending.remove(key)
  @dropped.push(key)
  true
}

// Takes a point that has just been measured off whichever list it's on, if any.
pub fn RunSheet.note_measured(edit self, key: List<Node>) {
  claim @measured == old @measured + [key]
  claim if (old @pending.keys).has(key) {
    is_taken_out(key, old @pending.keys, @pending.keys)
  } else {
    @pending.keys == old @pending.keys
  }

  proof @settling(key, @measured + [key], without(@dropped.keys, key))
  @pending.remove(key)
  @dropped.remove(key)
  @measured = proof_only(@measured + [key])
}

// Puts back a test that was suggested before a resume. It's pending unless it has been settled.
pub fn RunSheet.restore(edit self, table: Table, key: List<Node>) {
  proved require @measured == table.keys and key.size == table.axis_count
  claim @suggested.has(key)
  claim @suggested == old @suggested or @suggested == old @suggested + [key]

  if table.has(key) { @suggested = proof_only(@suggested + [key]) } else { _ = @suggest(key) }
}

// Whether a list has lost just this key, and kept the others in their order.
pub spec fn is_taken_out(key: List<Node>, before: [List<Node>], after: [List<Node>]) -> Bool {
  any at, other in before { other == key and after == before[..at] + before[at + 1..] }
}
