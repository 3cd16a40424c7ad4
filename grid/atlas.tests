import random
import ./node { Side, center }
import ./scale { Axis }

fn unit_scales(count: Size) -> List<Scale> {
  List.filled_by(count, axis => Scale.new(Axis { low: 0.0, high: 1.0 }, axis))
}

fn table_with_center(axis_count: Size, drag: F64) -> Table {
  var table = Table.new(axis_count)
  _ = table.add(table.opening_at(List.filled(axis_count, center)) else panic("it's empty"), drag)
  table
}

// Adds a child of a random point, no deeper than an atlas can always hold. A third of the surpluses
// are 0.
fn add_any(edit table: Table, edit rng: random.Rng) -> Id {
  loop {
    var key = table.key(Id(rng.below(table.size())))
    axis = rng.below(key.size)
    key[axis] = nodes.child(key[axis], Side.all[rng.below(2)]) else continue
    if key.sum(nodes.level) > 11 { continue }
    opening = table.opening_at(key) else continue
    return table.add(opening, if rng.chance(0.33) { 0.0 } else { rng.float() - 0.5 })
  }
}

fn expect_same_answers(atlas: Atlas, table: Table, count: Int, edit rng: random.Rng) {
  for _ in 0..count {
    setting = List.filled_by(table.axis_count, _ => rng.float())
    drag = atlas.predict(setting) else panic("the atlas left a plain setting to the table")
    expect drag.bits() == table.interpolate(setting.map(share => share * F64(span))).bits()
  }
}

test "the atlas gives the table's answers, to the last bit" {
  (axis_count, size) = each((1, 1), (1, 300), (2, 900), (4, 40), (5, 700), (8, 3000), (12, 400))
  var rng = random.new(each(0..3)), table = table_with_center(axis_count, 0.3)
  while table.size() < size { _ = add_any(edit table, edit rng) }
  atlas = Atlas.of(table, unit_scales(axis_count)) else panic("the table should fit")
  expect_same_answers(atlas, table, 200, edit rng)
}

// Every point is in one corner, so that region has a term for each.
fn corner_table(levels: [Int]) -> Table {
  var table = table_with_center(levels.size, 0.3), count = 1
  for level in levels { count *= level + 1 }
  for index in 1..count {
    var rest = index, key = List<nodes.Node>()
    for deepest in levels {
      level = rest % (deepest + 1)
      key.push(if level == 0 { center } else { nodes.ancestor(1, level) })
      rest /= deepest + 1
    }

    _ = table.add(table.opening_at(key) else panic("parents come first"), F64(index).sin())
  }

  table
}

test "a region can have any number of terms, up to the limit" {
  twos = each(0..=5)
  levels = List.filled(twos, 2) + List.filled(each(0..=8 - twos), 1)
  table = corner_table(levels + [1])
  var rng = random.new(1)
  atlas = Atlas.of(table, unit_scales(table.axis_count)) else {
    expect table.size() > 3800
    return
  }

  expect_same_answers(atlas, table, 20, edit rng)
  corner = List.filled_by(table.axis_count, _ => rng.float() / 2.0)
  expect atlas.predict(corner) == table.interpolate(corner.map(share => share * F64(span)))
}

test "a table that doesn't fit has no atlas" {
  table = each(
    Table.new(2),
    table_with_center(max_axes + 1, 0.3),
    table_with_center(1, -0.0),
    corner_table([30]),
    corner_table([15, 15]),
    corner_table(List.filled(12, 1)),
  )

  expect Atlas.of(table, unit_scales(table.axis_count)) is none
}

test "a setting that's on a node, out of range or the wrong size is left to the table" {
  atlas = Atlas.of(corner_table([2, 2]), unit_scales(2)) else panic("the table should fit")
  expect atlas.predict([0.3, each(0.0, 0.25, 0.5, 1.0, -0.1, 1.1, F64.nan())]) is none
  expect atlas.predict([0.3]) is none and atlas.predict([0.3, 0.3, 0.3]) is none
}
