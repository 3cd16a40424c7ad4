import random
import ./helpers { plain_table, sum_at }
import ./node { Side, center }
import ./scale { Axis }

fn atlas_sum_at(atlas: Atlas, table: Table, places: [F64]) -> F64 {
  atlas.interpolate(table.notches, places, places)
}

fn unit_scales(count: Size) -> List<Scale> {
  List.filled_by(count, axis => Scale.new(Axis { low: 0.0, high: 1.0 }, axis))
}

fn table_with_center(axis_count: Size, drag: F64) -> Table {
  var table = plain_table(axis_count)
  _ = table.add(table.opening_at(List.filled(axis_count, center)) else panic("it's empty"), drag)
  table
}

// Adds a child of a random point, no deeper than an atlas can always hold. A third of the surpluses
// are 0.
fn add_any(edit table: Table, edit rng: random.Rng) -> Id {
  loop {
    var key = table.key(Id(rng.below(table.size())))
    axis = rng.below(key.size)
    key[axis] = nodes.child(key[axis], Side.all[rng.below(2)]) else continue
    if key.sum(nodes.level) > 11 { continue }
    opening = table.opening_at(key) else continue
    return table.add(opening, if rng.chance(0.33) { 0.0 } else { rng.float() - 0.5 })
  }
}

fn expect_same_answers(atlas: Atlas, table: Table, count: Int, edit rng: random.Rng) {
  for _ in 0..count {
    setting = List.filled_by(table.axis_count, _ => {
      (F64(rng.below(span)) + 0.25 + rng.float() / 2.0) / F64(span)
    })

    drag = atlas.predict(setting) else panic("the setting is clear of the nodes")
    expect drag.bits() == sum_at(table, setting.map(share => share * F64(span))).bits()

    places = setting.map(share => {
      F64(span) * if rng.chance(0.4) { F64(rng.below(17)) / 16.0 } else { share }
    })

    expect atlas_sum_at(atlas, table, places).bits() == sum_at(table, places).bits()
  }
}

test "the atlas gives the table's answers, to the last bit" {
  (axis_count, size) = each((1, 1), (1, 300), (2, 900), (4, 40), (5, 700), (8, 3000), (12, 400))
  var rng = random.new(each(0..3)), table = table_with_center(axis_count, 0.3)
  while table.size() < size { _ = add_any(edit table, edit rng) }
  atlas = Atlas.of(table, unit_scales(axis_count)) else panic("the table should fit")
  expect_same_answers(atlas, table, 200, edit rng)
}

test "so does one that's kept up to date as points are added" {
  (axis_count, first_size) = each((1, 1), (2, 200), (4, 1), (4, 300), (7, 1100), (12, 100))
  var rng = random.new(each(0..3)), table = table_with_center(axis_count, 0.3), builds = 1
  scales = unit_scales(axis_count)
  while table.size() < first_size { _ = add_any(edit table, edit rng) }
  var atlas = Atlas.of(table, scales) else panic("the table should fit")
  for _ in 0..400 {
    id = add_any(edit table, edit rng)
    if not atlas.add(table, id) {
      atlas = Atlas.of(table, scales) else panic("the table should fit")
      builds += 1
    }

    expect_same_answers(atlas, table, 3, edit rng)
  }

  // Only a new depth calls for that.
  expect builds <= 1 + atlas.groups.sum(group => group.depth)
}

// Every point is in one corner, so that region has a term for each.
fn corner_table(levels: [Int]) -> Table {
  var table = table_with_center(levels.size, 0.3), count = 1
  for level in levels { count *= level + 1 }
  for index in 1..count {
    var rest = index, key = List<nodes.Node>()
    for deepest in levels {
      level = rest % (deepest + 1)
      key.push(if level == 0 { center } else { nodes.ancestor(1, level) })
      rest /= deepest + 1
    }

    _ = table.add(table.opening_at(key) else panic("parents come first"), F64(index).sin())
  }

  table
}

fn expect_same_corner(atlas: Atlas, table: Table, edit rng: random.Rng) {
  corner = List.filled_by(table.axis_count, _ => rng.float() / 2.0)
  places = corner.map(share => share * F64(span))
  drag = sum_at(table, places)
  expect atlas.predict(corner) == drag and atlas_sum_at(atlas, table, places) == drag
}

fn copy_point(from: Table, id: Id, edit to: Table) {
  _ = to.add(to.opening_at(from.key(id)) else panic("parents come first"), from.surplus(id))
}

test "a region can have any number of terms, up to the limit" {
  twos = each(0..=5)
  levels = List.filled(twos, 2) + List.filled(each(0..=8 - twos), 1)
  table = corner_table(levels + [1])
  var rng = random.new(1)
  atlas = Atlas.of(table, unit_scales(table.axis_count)) else {
    expect table.size() > 3800
    return
  }

  expect_same_answers(atlas, table, 20, edit rng)
  expect_same_corner(atlas, table, edit rng)
}

test "a point is refused once its region has no slot for it" {
  whole = corner_table([2, 2, 2, 2, 2, 2, 2, 2, 1])
  var table = table_with_center(9, 0.3), rng = random.new(1)
  for id in 1..700 { copy_point(whole, Id(id), edit table) }
  var atlas = Atlas.of(table, unit_scales(9)) else panic("the table should fit")
  loop {
    id = Id(table.size())
    copy_point(whole, id, edit table)
    if not atlas.add(table, id) { break }
    expect atlas.last_prefix + run < max_slots
    if id % 97 == 0 { expect_same_corner(atlas, table, edit rng) }
  }

  expect table.size() > max_slots
}

// A prediction has several versions, each for up to some number of slots.
test "every number of slots gives the table's answers" {
  set_time_limit(120s)
  whole = corner_table([2, 2, 2, 2, 2, 2, 2, 1])
  var table = table_with_center(8, 0.3), rng = random.new(1)
  for id in 1..40 { copy_point(whole, Id(id), edit table) }
  var atlas = Atlas.of(table, unit_scales(8)) else panic("the table should fit")
  while atlas.last_prefix < 1600 {
    id = Id(table.size())
    copy_point(whole, id, edit table)
    if not atlas.add(table, id) {
      atlas = Atlas.of(table, unit_scales(8)) else panic("the table should fit")
    }

    expect_same_corner(atlas, table, edit rng)
  }
}

test "a table that doesn't fit has no atlas" {
  table = each(
    plain_table(2),
    table_with_center(max_axes + 1, 0.3),
    table_with_center(1, -0.0),
    corner_table([30]),
    corner_table([15, 15]),
    corner_table(List.filled(12, 1)),
  )

  expect Atlas.of(table, unit_scales(table.axis_count)) is none
}

test "a setting that's on a node, out of range or the wrong size gets no quick answer" {
  atlas = Atlas.of(corner_table([2, 2]), unit_scales(2)) else panic("the table should fit")
  expect atlas.predict([0.3, each(0.0, 0.25, 0.5, 1.0, -0.1, 1.1, F64.nan())]) is none
  expect atlas.predict([0.3]) is none and atlas.predict([0.3, 0.3, 0.3]) is none
}

test "a point whose hat doesn't cover the place is never read" {
  places = [each(0.0, 0.3, 0.5, 0.625) * F64(span), each(0.25, 0.9, 1.0) * F64(span)]
  var rng = random.new(1), full = table_with_center(2, 0.3), table = table_with_center(2, 0.3)
  while full.size() < 300 {
    id = add_any(edit full, edit rng)
    key = full.key(id)

    // A NaN would spoil the sum even with a weight of 0.
    has_influence = nodes.hat(key[0], places[0]) * nodes.hat(key[1], places[1]) > 0.0
    opening = table.opening_at(key) else panic("parents come first")
    _ = table.add(opening, if has_influence { full.surplus(id) } else { F64.nan() })
  }

  atlas = Atlas.of(table, unit_scales(2)) else panic("the table should fit")
  expect atlas_sum_at(atlas, table, places) == sum_at(full, places)
}

// Adds the points that lead down to the low end of one axis, with the others at their centers.
fn add_line(edit table: Table, axis: Size, levels: Int) {
  var key = List.filled(table.axis_count, center)
  for level in 1..=levels {
    key[axis] = nodes.ancestor(1, level)
    if table.opening_at(key) is some(opening) { _ = table.add(opening, F64(level).sin()) }
  }
}

// Points with no surplus take no room in an atlas, but they raise its budget and its regions.
fn add_dull_points(edit table: Table, axis: Size, levels: Int) {
  var key = List.filled(table.axis_count, center)
  for level in 1..=levels {
    for position in 0..=1 << level {
      key[axis] = nodes.Node(u32(position) * (span >> level))
      if table.opening_at(key) is some(opening) { _ = table.add(opening, 0.0) }
    }
  }
}

// Compares answers near the low corner, at every distance from it.
fn expect_same_depths(atlas: Atlas, table: Table, edit rng: random.Rng) {
  for depth in 0..=max_level {
    places = List.filled_by(table.axis_count, _ => rng.float() * F64(span >> depth))
    expect atlas_sum_at(atlas, table, places).bits() == sum_at(table, places).bits()
  }
}

test "a block can have 2^15 cells, and no more" {
  // The first axis gets all seven cuts, so its blocks on level 23 have 15 bits.
  var table = table_with_center(2, 0.3), rng = random.new(1)
  add_dull_points(edit table, 1, 13)
  add_line(edit table, 0, 23)
  atlas = Atlas.of(table, unit_scales(2)) else panic("the table should fit")
  expect atlas.cells.size > 1 << 16 and cell_budget(table) > 1 << 17
  expect_same_depths(atlas, table, edit rng)
  add_line(edit table, 0, 24)
  expect Atlas.of(table, unit_scales(2)) is none
}

test "a point is refused if its own block would be too large" {
  // The deepest levels of the two axes fit, but not both at once.
  var table = table_with_center(3, 0.3), rng = random.new(1)
  add_dull_points(edit table, 2, 15)
  for axis in 0..2 { add_line(edit table, axis, 13) }
  var atlas = Atlas.of(table, unit_scales(3)) else panic("the table should fit")
  for first in 1..=13 {
    for second in 1..=13 {
      key = [nodes.ancestor(1, first), nodes.ancestor(1, second), center]
      id = table.add(table.opening_at(key) else panic("parents come first"), rng.float())
      expect atlas.add(table, id) == (first + second < 26)
      if first + second < 26 { expect_same_depths(atlas, table, edit rng) }
    }
  }
}

test "a small table doesn't get large blocks" {
  // There are two cuts, so the blocks down to level 15 have just over 2^13 cells in all.
  var table = table_with_center(1, 0.3), rng = random.new(1)
  add_line(edit table, 0, 14)
  atlas = Atlas.of(table, unit_scales(1)) else panic("the table should fit")
  expect 4096 <= atlas.cells.size <= 4096 + 16 * 15
  expect_same_depths(atlas, table, edit rng)
  add_line(edit table, 0, 16)
  expect Atlas.of(table, unit_scales(1)) is none
}

test "the hats can fill their 256 slots, and no more" {
  var table = table_with_center(12, 0.3)
  deepest = each(20, 21)
  for (axis, levels) in [(0, 22), (7, 22), (9, deepest)] { add_line(edit table, axis, levels) }
  subgrids = subgrids_of(table) else panic("there are few subgrids")
  groups = groups_of(subgrids, choose_cuts(subgrids, table), unit_scales(12))
  expect (groups is not none) == (deepest == 20)
  expect Atlas.of(table, unit_scales(12)) is none
}

test "blocks can have 256 shapes, and no more" {
  var table = table_with_center(12, 0.3), rng = random.new(1)
  for axis in 0..12 { add_line(edit table, axis, 3) }
  var atlas = Atlas.of(table, unit_scales(12)) else panic("the table should fit")
  loop {
    var key = table.key(Id(rng.below(table.size())))
    axis = rng.below(12)
    if nodes.level(key[axis]) == 3 or key.sum(nodes.level) == 4 { continue }
    key[axis] = nodes.ancestor(1, nodes.level(key[axis]) + 1)
    id = table.add(table.opening_at(key) else continue, rng.float())
    if not atlas.add(table, id) { break }
    expect_same_corner(atlas, table, edit rng)
    expect_same_answers(atlas, table, 1, edit rng)
  }

  expect atlas.shapes.size == 256 and atlas.cells.size + 16 < cell_budget(table)
}

test "the atlas gives the table's answers on notched axes too, to the last bit" {
  var rng = random.new(each(0..20))
  scales = List.filled_by(each(1, 3, 6), index => {
    notches = List.filled_by(rng.between(2, 40), i => F64(i * i) + rng.float() / 2.0)
    Scale.new(if index == 1 { Axis { low: 0.0, high: 1.0 } } else { Axis.notched(notches) }, index)
  })

  var table = Table.new(scales.map(scale => scale.notches))
  _ = table.add(table.opening_at(scales.map(_ => center)) else panic("it's empty"), 0.3)
  for _ in 0..2000 {
    var key = table.key(Id(rng.below(table.size())))
    axis = rng.below(key.size)
    key[axis] = nodes.child(key[axis], Side.all[rng.below(2)]) else continue
    if not scales[axis].has(key[axis]) or key.sum(nodes.level) > 11 { continue }
    _ = table.add(table.opening_at(key) else continue, rng.float() - 0.5)
  }

  atlas = Atlas.of(table, scales) else panic("the table should fit")
  for _ in 0..200 {
    setting = scales.map(scale => {
      if rng.chance(0.4) { return scale.value_of(u32(rng.below(65)) * (span / 64)) }
      scale.axis.low + rng.float() * (scale.axis.high - scale.axis.low)
    })

    places = List.filled_by(scales.size, i => scales[i].place_of(setting[i]) else panic("in range"))
    drag = table.interpolate(places, setting)
    expect drag.is_finite()
      and atlas.interpolate(table.notches, places, setting).bits() == drag.bits()
    expect atlas.predict(setting) is none
  }
}
