// Holds back the measurements that are listed before one of their parents, while a grid is resumed.
//
// Each waits for one missing parent at a time, so it's looked at no more often than it has parents.

import ./node { Node }
import ./table { Id, Table }

pub type Backlog {
  // The point of each measurement that's held, by its place in the list.
  pub readonly held: Map<Size, List<Node>>,
  // A held measurement is either in here, under a parent that's missing, or in `ready`.
  waiting: Map<List<Node>, List<Size>>,
  ready: Heap<Size>,
}

pub fn Backlog.new() -> Backlog { Backlog { held: Map(), waiting: Map(), ready: Heap() } }

pub fn Backlog.hold(edit self, table: Table, at: Size, take key: List<Node>) {
  @held[at] = key
  @queue(table, at)
}

// Call this after each point that's added to the table. It gives up the earliest measurement whose
// parents are now all in.
pub fn Backlog.release_next(edit self, table: Table) -> Size? {
  if @held.is_empty() { return none }
  if @waiting.swap_remove(table.key(Id(table.size() - 1))) is some(children) {
    for at in children { @queue(table, at) }
  }

  at = try @ready.pop(is_earlier)
  if @held.swap_remove(at) is none { panic("a measurement is only released once") }
  at
}

// Once the list has ended, this says why any measurements are still held. Some may be waiting for
// each other, so it returns a parent that isn't among them.
pub fn Backlog.unlisted_parent(self) -> List<Node>? {
  if @held.is_empty() { return none }
  listed = Set.of(@held.values())
  for parent, _ in @waiting {
    if not listed.has(parent) { return parent }
  }

  panic("the coarsest held point waits for one that isn't held")
}

fn Backlog.queue(edit self, table: Table, at: Size) {
  if table.missing_parent(@held[at]) is some(parent) {
    @waiting.get_or_insert(parent, []).push(at)
  } else {
    @ready.push(at, is_earlier)
  }
}

fn is_earlier(a: Size, b: Size) -> Bool { a < b }
