import random
import ./helpers { plain_table, sum_at }
import ./node { span }

fn Table.add_key(edit self, key: [Node], surplus: F64) -> Id {
  @add(@opening_at(key) else panic("the point can't be added"), surplus)
}

// Returns a table with the first few levels of two axes in every combination, and its keys in
// order.
fn full_table(levels: Int) -> (Table, List<List<Node>>) {
  steps = u32(1) << levels
  line = List.filled_by(Int(steps) + 1, i => Node(u32(i) * (span / steps))).sorted_by(nodes.level)
  var table = plain_table(2), keys = List<List<Node>>()
  for a in line {
    for b in line {
      expect not table.has([a, b])
      expect table.add_key([a, b], F64(keys.size)) == keys.size
      keys.push([a, b])
    }
  }

  (table, keys)
}

test "every point is still found after the table has grown" {
  (table, keys) = full_table(5)
  expect table.size() == 33 * 33
  for id, key in keys {
    expect table.find(key, digest_of(key)) == Id(id)
    expect table.key(Id(id)) == key and table.surplus(Id(id)) == F64(id)
  }
}

test "only places that are exactly a point's are taken for it" {
  (table, keys) = full_table(2)
  distance = each(0.5, 1.0, F64(span / 8))
  for id, key in keys {
    places = key.map(node => F64(node))
    expect table.point_at(places) == Id(id)
    expect table.point_at([places[0], (places[1] - distance).abs()]) is none
  }
}

test "the hash spreads a regular grid as well as chance would" {
  (table, keys) = full_table(6)
  displaced =
    keys.count(key => table.key(table.slots[home_slot(table.slots, digest_of(key).hash)]) != key)
  expect displaced < keys.size / 16
}

test "a point needs its parent on every axis" {
  var table = plain_table(2)
  expect table.missing_parent([center, center]) is none
  expect table.missing_parent([center, 0]) == [center, center]
  _ = table.add_key([center, center], 1.0)
  _ = table.add_key([center, 0], 1.0)
  expect table.missing_parent([span, 0]) == [span, center]
  _ = table.add_key([span, center], 1.0)
  expect table.missing_parent([span, 0]) is none
  expect table.missing_parent([span, span]) == [center, span]
}

// A slow version of `interpolate`, which visits every entry.
fn slow_sum(table: Table, places: [F64]) -> F64 {
  var sum = 0.0
  for id in 0..table.size() {
    var term = table.surplus(Id(id))
    for axis, node in table.key(Id(id)) { term *= nodes.hat(node, places[axis]) }
    sum += term
  }

  sum
}

// Grows a lopsided table, by refining random points on the given axes wherever that's allowed.
fn random_table(axis_count: Size, axes: [Int], edit rng: random.Rng) -> Table {
  var table = plain_table(axis_count)
  _ = table.add_key(List.filled(axis_count, center), 1.0)
  for _ in 0..1500 {
    var key = copy table.key(Id(rng.below(table.size())))
    axis = axes[rng.below(axes.size)]
    key[axis] = nodes.child(key[axis], Side.all[rng.below(2)]) else continue
    opening = table.opening_at(key)
    expect (opening is not none) == (not table.has(key) and table.missing_parent(key) is none)
    if opening is some(found) {
      expect found.predicted == sum_at(table, key.map(node => F64(node)))
      _ = table.add(found, rng.float() - 0.5)
    }
  }

  table
}

test "interpolation agrees with a sum over every entry" {
  // The last case has axes that share their child bits.
  (axis_count, axes) = each(
    (1, List.filled(1, 0)),
    (4, List.filled_by(4, i => i)),
    (70, List.filled_by(3, i => 32 * i + 1)),
  )

  var rng = random.new(each(0..5))
  table = random_table(axis_count, axes, edit rng)
  for _ in 0..50 {
    places = List.filled_by(axis_count, _ => {
      share = if rng.chance(0.3) { F64(rng.below(9)) / 8.0 } else { rng.float() }
      share * F64(span)
    })

    expect sum_at(table, places).is_near(slow_sum(table, places), 1e-12)
  }
}

test "a point whose hat doesn't cover the place is never read" {
  (full, keys) = full_table(4)
  places = [each(0.0, 0.3, 0.5, 0.625) * F64(span), each(0.25, 0.9, 1.0) * F64(span)]
  var table = plain_table(2)
  for id, key in keys {
    // A NaN would spoil the sum even with a weight of 0.
    has_influence = nodes.hat(key[0], places[0]) * nodes.hat(key[1], places[1]) > 0.0
    _ = table.add_key(key, if has_influence { F64(id) } else { F64.nan() })
  }

  expect sum_at(table, places).is_near(slow_sum(full, places), 1e-9)
}

test "a notched axis's hats are straight in its own units" {
  wing = Notches.new([0.0, 2.0, 5.0, 9.0, 14.0, 20.0], 0.0)
  var table = Table.new([none, wing])
  for (angle, surplus) in [(5.0, 25.0), (20.0, 375.0), (9.0, -44.0), (14.0, -30.0)] {
    key = [center, nodes.at_or_below(wing.place_of(angle))]
    opening = table.opening_at(key) else panic("parents come first")
    expect (opening.predicted + surplus).is_near(angle * angle, 1e-12)
    _ = table.add(opening, surplus)
  }

  expect table.interpolate([0.0, wing.place_of(11.5)], [0.0, 11.5]).is_near(138.5, 1e-12)
}
