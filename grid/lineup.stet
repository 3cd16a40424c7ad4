// Keys in the order that they joined, any of which can leave. Listing them takes a time that goes
// by how many there are now, however many have come and gone.

import ./node { Node }

pub type Lineup {
  // A removal disturbs a Map's own order, so each key has a number that says when it joined.
  numbers: Map<List<Node>, Int>,
  next_number: Int,
  // The claims treat a lineup as just this list.
  pub readonly keys: ProofOnly<List<List<Node>>>,
}
  claim (every key in @keys { @numbers.has(key) }) and every key, _ in @numbers { @keys.has(key) }
  claim every _, number in @numbers { number < @next_number }
  claim @keys.strictly_sorted((a, b) => number_of(@numbers, a) < number_of(@numbers, b))

spec fn number_of(numbers: Map<List<Node>, Int>, key: List<Node>) -> Int { numbers.get(key) else 0 }

pub spec fn without<T: Exact>(keys: [T], key: T) -> [T] { keys.filter(other => other != key) }

pub fn Lineup.new() -> Lineup {
  claim result.keys.size == 0

  Lineup { numbers: Map(), next_number: 0, keys: proof_only([]) }
}

pub fn Lineup.has(self, key: [Node]) -> Bool {
  claim result == @keys.has(key)

  @numbers.has(key)
}

pub fn Lineup.push(edit self, take key: List<Node>) {
  proved require not @keys.has(key)
  claim @keys == old @keys + [key]

  @keys = proof_only(@keys + [key])
  @numbers.put(key, @next_number)
  @next_number += 1
}

pub fn Lineup.remove(edit self, key: [Node]) {
  claim @keys == without(old @keys, key)

  @numbers.swap_remove(key)
  @keys = proof_only(without(@keys, key))
}

// A key is only in a lineup once, so those on either side of it stay when it leaves.
pub proof fn Lineup.has_once(self, key: List<Node>) {
  require @keys.has(key)

  claim any at, other in @keys {
    other == key and without(@keys, key) == @keys[..at] + @keys[at + 1..]
  }

  if @keys.find(key) is some(at) {
    prove @keys == @keys[..at] + [key] + @keys[at + 1..]
    prove without(@keys[at + 1..], key) == @keys[at + 1..]
  }
}

pub fn Lineup.list(self) -> List<List<Node>> {
  claim result == @keys

  var places = List.filled_by(@numbers.size, at => at)
  places.sort_by_int(at => @numbers.value_at(at))
  keys = places.map(at => copy @numbers.key_at(at))
  prove every key, _ in @numbers { keys.has(key) }
  proof same_members_sorted(keys, @keys, (a, b) => number_of(@numbers, a) < number_of(@numbers, b))
  keys
}
