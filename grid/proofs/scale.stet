// Why rounding can't make one position be taken for another.
//
// The prover bounds a rounding by the size of its result, so it often has to be told to try each
// sign of that result.

part of scale

spec fn keeps_nodes_apart(axis: Axis, level: Level) -> Bool {
  level == 0
    or not ((axis.high - axis.low) * (1.0).ldexp(-level) < min_slacks_apart * slack_of(axis))
}

spec fn is_at_most(value: F64, magnitude: F64) -> Bool {
  -1e50 <= value <= 1e50 and -magnitude <= value <= magnitude
}

// Whether a slack is worth several roundings of any number up to a magnitude.
spec fn is_enough(slack: F64, magnitude: F64) -> Bool {
  1e-51 <= magnitude <= 1e50 and 1e-70 <= slack <= 1e40 and slack >= 8e-16 * magnitude
}

// Whether a place is within a quarter of a step of a node.
spec fn is_within_quarter(place: F64, node: Node, step: u32) -> Bool {
  0.0 <= place <= F64(span) and -0.25 * F64(step) <= place - F64(node) <= 0.25 * F64(step)
}

spec fn Scale.is_close(self, place: F64, node: Node) -> Bool {
  nodes.level(node) <= @finest and is_within_quarter(place, node, span >> @finest)
}

// A value's place, before it's moved onto a node.
spec fn Scale.raw_place(self, value: F64) -> F64 {
  (value.clamp(@axis.low, @axis.high) - @axis.low) / (@axis.high - @axis.low) * F64(span)
}

spec fn Scale.is_found_by(self, value: F64, node: Node) -> Bool {
  (value - value.clamp(@axis.low, @axis.high)).abs() <= @slack
    and @is_close(@raw_place(value), node)
}

// This follows the error through each line of place_of.
proof fn Scale.place_is_close(self, value: F64, node: Node) {
  require @is_ordinary(), @stands_for(value, node)

  claim @is_found_by(value, node)

  inside = value.clamp(@axis.low, @axis.high)
  width = @axis.high - @axis.low
  Axis { low, high, .. } = @axis
  magnitude = max(low.abs(), high.abs())
  slack_is_enough(@axis)
  share = F64(node) / F64(span)
  gap = (1.0).ldexp(-@finest)
  prove gap == F64(span >> @finest) / F64(span) and 1e-10 <= gap <= 0.5
  prove (share < 1.0) == (node < span) and 0.0 <= share <= 1.0
  clamping_moves_closer(low, high, @slack, @value_of(node), value)
  product_is_in_range(low, high, magnitude, share)
  if node < span and low + width * share <= high {
    offset_is_close(low, magnitude, @slack, width * share, inside)
  } else {
    offset_is_close_at_end(low, high, magnitude, @slack, width * share, inside)
  }

  share_is_close(inside - low, width, @slack, share, gap)
  scaling_keeps_close((inside - low) / width, node, span >> @finest)
}

proof fn slack_is_enough(axis: Axis) {
  require -1e50 <= axis.low < axis.high <= 1e50, axis.high - axis.low >= 1e-50

  spec magnitude = max(axis.low.abs(), axis.high.abs())
  claim is_enough(slack_of(axis), magnitude)
  claim is_at_most(axis.low, magnitude) and is_at_most(axis.high, magnitude)
}

proof fn clamping_moves_closer(low: F64, high: F64, slack: F64, exact: F64, value: F64) {
  require -1e50 <= low <= exact <= high <= 1e50, 0.0 <= slack <= 1e40
  require (value - exact).abs() <= slack

  spec inside = value.clamp(low, high)
  claim low <= inside <= high
  claim (value - inside).abs() <= slack and (inside - exact).abs() <= slack

  prove -1e51 <= value <= 1e51
  if value < low {
    prove value - exact <= value - low and value - exact <= low - exact
  }

  if value > high {
    prove value - exact >= value - high and value - exact >= high - exact
  }
}

proof fn product_is_in_range(low: F64, high: F64, magnitude: F64, share: F64) {
  require 1e-51 <= magnitude <= 1e50, is_at_most(low, magnitude), is_at_most(high, magnitude)
  require 0.0 <= share <= 1.0, high - low >= 1e-50

  spec product = (high - low) * share
  claim 0.0 <= product <= high - low <= 2.1 * magnitude
  claim low + product >= low and (share < 1.0 or product == high - low)
}

proof fn offset_is_close(low: F64, magnitude: F64, slack: F64, product: F64, inside: F64) {
  require is_enough(slack, magnitude), is_at_most(low, magnitude), is_at_most(inside, magnitude)
  require 0.0 <= product <= 1e51, product <= 2.1 * magnitude
  require low <= inside, (inside - (low + product)).abs() <= slack

  claim ((inside - low) - product).abs() <= 3.0 * slack by {
    cases low + product >= 0.0
    cases inside - (low + product) >= 0.0
    cases (inside - low) - product >= 0.0
  }
}

proof fn offset_is_close_at_end(
  low: F64,
  high: F64,
  magnitude: F64,
  slack: F64,
  product: F64,
  inside: F64,
) {
  require is_enough(slack, magnitude), is_at_most(low, magnitude), is_at_most(high, magnitude)
  require is_at_most(inside, magnitude), low <= inside <= high, (inside - high).abs() <= slack
  require 0.0 <= product <= 1e51, product <= high - low
  require product == high - low or low + product > high

  claim ((inside - low) - product).abs() <= 3.0 * slack by {
    cases low + product >= 0.0
    cases (inside - low) - product >= 0.0
  }
}

proof fn share_is_close(offset: F64, width: F64, slack: F64, share: F64, gap: F64) {
  require 0.0 <= offset <= 1e51, 1e-50 <= width <= 1e51, 1e-70 <= slack <= 1e40, 0.0 <= share <= 1.0
  require 1e-10 <= gap <= 0.5, width * gap >= 16.0 * slack
  require (offset - width * share).abs() <= 3.0 * slack

  claim -0.2 * gap <= offset / width - share <= 0.2 * gap

  prove -3.0 * slack <= offset - width * share <= 3.0 * slack
}

proof fn scaling_keeps_close(share: F64, node: Node, step: u32) {
  require 1 <= step <= span / 2, 0.0 <= share <= 1.0

  spec gap = F64(step) / F64(span)

  require -0.2 * gap <= share - F64(node) / F64(span) <= 0.2 * gap

  claim is_within_quarter(share * F64(span), node, step)
}

spec fn rounds_to(place: F64, node: Node, step: Int) -> Bool {
  1 <= step <= span
    and (place + 0.5 * F64(step)).to_int(0, 2 * Int(span)) is some(rounded)
    and rounded & -step == node
}

proof fn Scale.closest_wins(self, place: F64, node: Node) {
  require @is_close(place, node)

  claim rounds_to(place, node, Int(span) >> @finest)

  step = Int(span) >> @finest
  prove F64(node) <= place + 0.5 * F64(step) < F64(node) + F64(step)
  prove (place + 0.5 * F64(step)).to_int(0, 2 * Int(span)) is some(rounded)
    and node <= rounded < node + step
}

proof fn ScaleRow.lane_agrees(self, k: Size, value: F64, node: Node) {
  require k < lanes, node & @masks[k] == node

  claim every scale: Scale {
    if @has_in_lane(k, scale) and @is_near(k, value, node) { scale.stands_for(value, node) }
  }

  prove every finest in 1..=max_level {
    if node & (0 -% (span >> finest)) == node { nodes.level(node) <= finest }
  }
}
