import ./node { Side }

const wing = [0.0, 2.0, 5.0, 9.0, 14.0, 20.0]

fn Notches.children(self, node: Node) -> List<Node> {
  Side.all.filter_map(side => nodes.child(node, side)).filter(child => @has(child))
}

// Returns the nodes that refinement reaches, a level at a time.
fn Notches.rounds(self) -> List<List<Node>> {
  var rounds = List<List<Node>>(), round: List<Node> = [center]
  while not round.is_empty() {
    rounds.push(round)
    round = round.flat_map(node => @children(node))
  }

  rounds
}

fn values_by_round(values: [F64]) -> List<List<F64>> {
  notches = Notches.new(values, 0.0)
  notches.rounds().map(round => round.map(node => notches.value_of(node)))
}

test "the notches are placed from coarse to fine, by count" {
  expect values_by_round(wing) == [[5.0], [0.0, 20.0], [2.0, 9.0], [14.0]]
  expect values_by_round(wing[..4]) == [[2.0], [0.0, 9.0], [5.0]]
  expect values_by_round(wing[..3]) == [[2.0], [0.0, 5.0]]
  expect values_by_round(wing[..2]) == [[0.0], [2.0]]
}

test "every notch is reached once, and its value leads back to its node" {
  for count in List.filled_by(300, i => i + 2) + [1024, 1025, 1026, 100_000] {
    values = List.filled_by(count, i => F64(i * i))
    notches = Notches.new(values, 0.02)
    reached = notches.rounds().flat_map(round => copy round).sorted()
    expect reached.map(node => notches.value_of(node)) == values
    for i, node in reached {
      for error in [-0.01, 0.0, 0.01] { expect notches.place_of(values[i] + error) == F64(node) }
      if i > 0 {
        expect F64(reached[i - 1]) < notches.place_of(values[i] - 0.5) < F64(node)
      }
    }
  }
}

fn wing_hat(notch: F64, value: F64) -> F64 {
  notches = Notches.new(wing, 0.01)
  node = nodes.at_or_below(notches.place_of(notch))
  notches.hat(node, notches.place_of(value), value)
}

test "a hat falls to the bounds of its gap, in the axis's own units" {
  expect [6.0, 9.0, 14.0, 17.25].map(value => wing_hat(9.0, value)) == [0.25, 1.0, 6.0 / 11.0, 0.25]
  expect [0.0, 2.0, 4.0].map(value => wing_hat(0.0, value)) == [1.0, 0.6, 0.2]
  expect [12.5, 20.0].map(value => wing_hat(20.0, value)) == [0.5, 1.0]
  expect wing_hat(5.0, each(0.0, 7.0, 20.0)) == 1.0
}

test "a value that counts as a notch has that notch's hats" {
  expect wing_hat(0.0, each(1.999, 2.001)) == 0.6
}
