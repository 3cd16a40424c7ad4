import ./node { span }

// Returns a table with the first few levels of two axes in every combination, and its keys in
// order.
fn full_table(levels: Int) -> (Table, List<List<Node>>) {
  steps = u32(1) << levels
  line = List.filled_by(Int(steps) + 1, i => Node(u32(i) * (span / steps))).sorted_by(nodes.level)
  var table = Table.new(2), keys = List<List<Node>>()
  for a in line {
    for b in line {
      expect not table.has([a, b])
      expect table.add([a, b], F64(keys.size)) == keys.size
      keys.push([a, b])
    }
  }

  (table, keys)
}

test "every point is still found after the table has grown" {
  (table, keys) = full_table(5)
  expect table.size() == 33 * 33
  for id, key in keys {
    expect table.find(key, hash_of(key)) == Id(id)
    expect table.key(Id(id)) == key and table.surplus(Id(id)) == F64(id)
  }
}

test "the hash spreads a regular grid as well as chance would" {
  (table, keys) = full_table(6)
  displaced = keys.count(key => table.key(table.slots[home_slot(table.slots, hash_of(key))]) != key)
  expect displaced < keys.size / 16
}

test "a point needs its parent on every axis" {
  var table = Table.new(2)
  expect table.missing_parent_axis([center, center]) is none
  expect table.missing_parent_axis([center, 0]) == 1
  _ = table.add([center, center], 1.0)
  _ = table.add([center, 0], 1.0)
  expect table.missing_parent_axis([span, 0]) == 1
  _ = table.add([span, center], 1.0)
  expect table.missing_parent_axis([span, 0]) is none
  expect table.missing_parent_axis([span, span]) == 0
}
