fn eighths(count: u32) -> Node { count * (span / 8) }

test "the first levels are as the diagram shows" {
  expect List.filled_by(9, i => level(eighths(u32(i)))) == [1, 3, 2, 3, 0, 3, 2, 3, 1]
  expect child(center, :lower) == 0 and child(center, :upper) == span
  expect child(0, :lower) is none and child(0, :upper) == eighths(2)
  expect child(span, :lower) == eighths(6) and child(span, :upper) is none
  expect child(eighths(2), :lower) == eighths(1) and child(eighths(2), :upper) == eighths(3)
}

test "the deepest level has no children" {
  node: Node = each(1, center + 1, span - 1)
  expect level(node) == max_level and child(node, each(Side.all)) is none
}

test "a node's ancestors are its parent, its parent's parent and so on" (pick: u32, shift: u8) {
  node: Node = ((pick % (span + 1)) >> (shift % 31)) << (shift % 31)
  var coarser = node
  while parent(coarser) is some(next) {
    expect ancestor(node, level(coarser)) == coarser
    coarser = next
  }
}

test "a hat slopes down to the nearest coarser nodes" {
  expect List.filled_by(6, i => hat(0, F64(eighths(u32(i))))) == [1.0, 0.75, 0.5, 0.25, 0.0, 0.0]
  expect List.filled_by(6, i => hat(eighths(2), F64(eighths(u32(i)))))
    == [0.0, 0.5, 1.0, 0.5, 0.0, 0.0]
}

// This is why a new point never disturbs an earlier measurement.
test "a hat covers just its own node and that node's descendants" {
  nodes = List.filled_by(65, i => Node(u32(i) * (span / 64)))
  for node in nodes {
    var line = [node].map(it => it)
    while parent(line[line.size - 1]) is some(coarser) { line.push(coarser) }
    for other in nodes { expect (hat(other, F64(node)) > 0.0) == line.has(other) }
    expect hat(node, F64(node)) == 1.0
  }
}
