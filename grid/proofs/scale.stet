// Why rounding can't make one position be taken for another.
//
// The prover bounds a rounding by the size of its result, so it often has to be told to try each
// sign of that result.

part of scale

spec fn keeps_nodes_apart(axis: Axis, level: Level) -> Bool {
  level == 0
    or not ((axis.high - axis.low) * (1.0).ldexp(-level) < min_slacks_apart * slack_of(axis))
}

spec fn are_good_notches(axis: Axis, values: [F64]) -> Bool {
  2 <= values.size <= max_notches
    and values[0] == axis.low
    and values[values.size - 1] == axis.high
    and (every value in values { axis.low <= value <= axis.high })
    and every i in 1..values.size { are_apart(values[i - 1], values[i], slack_of(axis)) }
}

// Whether a place is within a quarter of a step of a node.
spec fn is_within_quarter(place: F64, node: Node, step: u32) -> Bool {
  0.0 <= place <= F64(span) and -0.25 * F64(step) <= place - F64(node) <= 0.25 * F64(step)
}

spec fn Scale.is_close(self, place: F64, node: Node) -> Bool {
  nodes.level(node) <= @finest and is_within_quarter(place, node, span >> @finest)
}

// A value's place, before it's moved onto a node.
spec fn Scale.raw_place(self, value: F64) -> F64 {
  (value.clamp(@axis.low, @axis.high) - @axis.low) / (@axis.high - @axis.low) * F64(span)
}

spec fn Scale.is_found_by(self, value: F64, node: Node) -> Bool {
  (value - value.clamp(@axis.low, @axis.high)).abs() <= @slack
    and if @notches is some(notches) {
      notches.is_ordinary()
    } else {
      @is_close(@raw_place(value), node)
    }
}

// This follows the error through the first steps of place_of.
proof fn Scale.offset_is_close(self, value: F64, node: Node) {
  require @notches is none, @is_ordinary(), @is_near(value, node)

  spec inside = value.clamp(@axis.low, @axis.high)
  spec width = @axis.high - @axis.low
  spec share = F64(node) / F64(span)
  claim (value - inside).abs() <= @slack
  claim -2.0 * @slack <= (inside - @axis.low) - width * share <= 2.0 * @slack
  claim 0.0 <= inside - @axis.low <= width <= 1e51 and 1e-70 <= @slack <= 1e40
  claim @slack >= 4.3e-16 * width

  Axis { low, high, .. } = @axis
  magnitude = max(low.abs(), high.abs())
  slack_is_enough(@axis)
  clamping_moves_closer(low, high, @slack, @value_of(node), value)
  product_is_in_range(low, high, magnitude, share)
  slack_covers_width(@slack, magnitude, width)
  if node < span and low + width * share <= high {
    offset_is_close_inside(low, magnitude, @slack, width * share, inside)
  } else {
    offset_is_close_at_end(low, high, magnitude, @slack, width * share, inside)
  }
}

proof fn Scale.place_is_close(self, value: F64, node: Node) {
  require @notches is none, @is_ordinary(), @stands_for(value, node)

  claim @is_found_by(value, node)

  offset = value.clamp(@axis.low, @axis.high) - @axis.low
  width = @axis.high - @axis.low
  gap = (1.0).ldexp(-@finest)
  steps_are_whole(node, @finest)
  @offset_is_close(value, node)
  share_is_close(offset, width, @slack, F64(node) / F64(span), gap)
  scaling_keeps_close(offset / width, node, span >> @finest)
}

proof fn Scale.notch_is_in_range(self, value: F64, node: Node) {
  require @notches is not none, @is_ordinary(), @is_near(value, node)

  claim @is_found_by(value, node)

  slack_is_enough(@axis)
  clamping_moves_closer(@axis.low, @axis.high, @slack, @value_of(node), value)
  if @notches is some(notches) and @axis.notches is some(values) {
    notches.is_ordinary_within(values, @axis.low, @axis.high)
  }
}

proof fn slack_covers_width(slack: F64, magnitude: F64, width: F64) {
  require is_enough(slack, magnitude), 0.0 <= width <= 1e51, width <= 2.01 * magnitude

  claim slack >= 4.3e-16 * width
}

proof fn slack_is_enough(axis: Axis) {
  require -1e50 <= axis.low < axis.high <= 1e50, axis.high - axis.low >= 1e-50

  spec magnitude = max(axis.low.abs(), axis.high.abs())
  claim is_enough(slack_of(axis), magnitude)
  claim is_at_most(axis.low, magnitude) and is_at_most(axis.high, magnitude)
}

proof fn clamping_moves_closer(low: F64, high: F64, slack: F64, exact: F64, value: F64) {
  require -1e50 <= low <= exact <= high <= 1e50, 0.0 <= slack <= 1e40
  require (value - exact).abs() <= slack

  spec inside = value.clamp(low, high)
  claim low <= inside <= high
  claim (value - inside).abs() <= slack and (inside - exact).abs() <= slack

  prove -1e51 <= value <= 1e51
  if value < low {
    prove value - exact <= value - low and value - exact <= low - exact
  }

  if value > high {
    prove value - exact >= value - high and value - exact >= high - exact
  }
}

proof fn product_is_in_range(low: F64, high: F64, magnitude: F64, share: F64) {
  require 1e-51 <= magnitude <= 1e50, is_at_most(low, magnitude), is_at_most(high, magnitude)
  require 0.0 <= share <= 1.0, high - low >= 1e-50

  spec product = (high - low) * share
  claim 0.0 <= product <= high - low <= 2.01 * magnitude
  claim low + product >= low and (share < 1.0 or product == high - low)
}

proof fn offset_is_close_inside(low: F64, magnitude: F64, slack: F64, product: F64, inside: F64) {
  require is_enough(slack, magnitude), is_at_most(low, magnitude), is_at_most(inside, magnitude)
  require 0.0 <= product <= 1e51, product <= 2.01 * magnitude
  require low <= inside, (inside - (low + product)).abs() <= slack

  claim -2.0 * slack <= (inside - low) - product <= 2.0 * slack by {
    cases low + product >= 0.0
    cases inside - (low + product) >= 0.0
    cases (inside - low) - product >= 0.0
  }
}

proof fn offset_is_close_at_end(
  low: F64,
  high: F64,
  magnitude: F64,
  slack: F64,
  product: F64,
  inside: F64,
) {
  require is_enough(slack, magnitude), is_at_most(low, magnitude), is_at_most(high, magnitude)
  require is_at_most(inside, magnitude), low <= inside <= high, (inside - high).abs() <= slack
  require 0.0 <= product <= 1e51, product <= high - low
  require product == high - low or low + product > high

  claim -2.0 * slack <= (inside - low) - product <= 2.0 * slack

  prove ((inside - low) - product).abs() <= 2.0 * slack by {
    cases low + product >= 0.0
    cases (inside - low) - product >= 0.0
  }

  size_bounds_both_ways((inside - low) - product, 2.0 * slack)
}

proof fn size_bounds_both_ways(value: F64, bound: F64) {
  require value.abs() <= bound

  claim -bound <= value <= bound
}

proof fn share_is_close(offset: F64, width: F64, slack: F64, share: F64, gap: F64) {
  require 0.0 <= offset <= 1e51, 1e-50 <= width <= 1e51, 1e-70 <= slack <= 1e40, 0.0 <= share <= 1.0
  require 1e-10 <= gap <= 0.5, width * gap >= 16.0 * slack
  require -2.0 * slack <= offset - width * share <= 2.0 * slack

  claim -0.2 * gap <= offset / width - share <= 0.2 * gap
}

proof fn scaling_keeps_close(share: F64, node: Node, step: u32) {
  require 1 <= step <= span / 2, 0.0 <= share <= 1.0

  spec gap = F64(step) / F64(span)

  require -0.2 * gap <= share - F64(node) / F64(span) <= 0.2 * gap

  claim is_within_quarter(share * F64(span), node, step)
}

spec fn rounds_to(place: F64, node: Node, step: Int) -> Bool {
  1 <= step <= span
    and (place + 0.5 * F64(step)).to_int(0, 2 * Int(span)) is some(rounded)
    and rounded & -step == node
}

proof fn rounds_down_to_span(whole: Int, finest: Level) {
  spec step = Int(span) >> finest

  require finest >= 1, 0 <= whole < span + step

  claim u32(whole) & (0 -% u32(step)) <= span
}

proof fn Scale.closest_wins(self, place: F64, node: Node) {
  require @is_close(place, node)

  claim rounds_to(place, node, Int(span) >> @finest)

  step = Int(span) >> @finest
  prove F64(node) <= place + 0.5 * F64(step) < F64(node) + F64(step)
  prove (place + 0.5 * F64(step)).to_int(0, 2 * Int(span)) is some(rounded)
    and node <= rounded < node + step
}

proof fn ScaleRow.lane_agrees(self, k: Size, value: F64, node: Node) {
  require not @has_notches, k < lanes, node & @masks[k] == node

  claim every scale: Scale {
    if @has_in_lane(k, scale) and @is_near(k, value, node) { scale.stands_for(value, node) }
  }

  prove every finest in 1..=max_level {
    if node & (0 -% (span >> finest)) == node { nodes.level(node) <= finest }
  }
}

// A value that counts as a node is within the margin of a whole number of steps.
proof fn ScaleRow.node_is_not_clear(self, scale: Scale, value: F64, node: Node) {
  require @has_in_lane(0, scale),
    scale.notches is none,
    scale.is_ordinary(),
    scale.stands_for(value, node)

  claim not @is_clear(0, (value - @low[0]) / @width[0])

  Axis { low, high, .. } = scale.axis
  if low <= value <= high {
    share = (value - low) / (high - low)
    exact = F64(node) / F64(span)
    margin = margin_slacks * scale.slack / (high - low)
    gap = F64(span >> scale.finest) / F64(span)
    count = node >> (max_level - scale.finest)
    scale.offset_is_close(value, node)
    prove value.clamp(low, high) == value
    steps_are_whole(node, scale.finest)
    margin_is_small(high - low, scale.slack, gap)
    share_is_within_margin(value - low, high - low, scale.slack, exact, margin)
    steps_are_within_margin(share, exact, margin, @steps[0], gap, F64(count))
    rounding_finds_count(share * @steps[0], count, margin * @steps[0])
  } else {
    outside_is_not_clear(low, high, value)
  }
}

proof fn outside_is_not_clear(low: F64, high: F64, value: F64) {
  require -1e50 <= low < high <= 1e50, not (low <= value <= high)

  claim not (((value - low) / (high - low) - 0.5).abs() < 0.5)

  if value > high {
    prove value - low >= high - low and (value - low) / (high - low) >= 1.0
  }

  if value < low { prove (value - low) / (high - low) <= 0.0 }
}

proof fn steps_are_whole(node: Node, finest: Level) {
  require finest > 0, nodes.level(node) <= finest

  spec steps = (1.0).ldexp(finest)
  spec gap = F64(span >> finest) / F64(span)
  spec count = node >> (max_level - finest)
  claim gap == (1.0).ldexp(-finest) and 1e-10 <= gap <= 0.5
  claim 2.0 <= steps <= 2e9 and steps * gap == 1.0 and 0.0 <= F64(node) / F64(span) <= 1.0
  claim is_about(F64(count), F64(node) / F64(span), steps)

  prove steps == F64(1 << finest)
  prove F64(1 << finest) * gap == 1.0 by { cases finest }
  prove node == count << (max_level - finest)
  count_is_about(node, count, finest)
}

proof fn count_is_about(node: Node, count: u32, finest: Int) {
  require 1 <= finest <= max_level, count <= 1 << finest, node == count << (max_level - finest)

  spec error = F64(node) / F64(span) * F64(1 << finest) - F64(count)
  claim -7e-16 * F64(1 << finest) <= error <= 7e-16 * F64(1 << finest) by {
    cases finest
    cases error >= 0.0
  }
}

spec fn is_about(count: F64, share: F64, steps: F64) -> Bool {
  0.0 <= count <= 2e9 and -7e-16 * steps <= share * steps - count <= 7e-16 * steps
}

proof fn margin_is_small(width: F64, slack: F64, gap: F64) {
  require 1e-50 <= width <= 1e51, 1e-70 <= slack <= 1e40, 1e-10 <= gap <= 0.5
  require width * gap >= 16.0 * slack, slack >= 4.3e-16 * width

  claim 2.1e-15 <= margin_slacks * slack / width <= 0.32 * gap
  claim width * (margin_slacks * slack / width) >= 4.99 * slack
}

proof fn share_is_within_margin(offset: F64, width: F64, slack: F64, exact: F64, margin: F64) {
  require 0.0 <= offset <= 1e51, 1e-50 <= width <= 1e51, 1e-70 <= slack <= 1e40, 0.0 <= exact <= 1.0
  require 2.1e-15 <= margin <= 1.0, width * margin >= 4.99 * slack
  require -2.0 * slack <= offset - width * exact <= 2.0 * slack

  claim -0.53 * margin <= offset / width - exact <= 0.53 * margin by {
    cases offset - width * exact >= 0.0
    cases offset / width - exact >= 0.0
  }
}

proof fn steps_are_within_margin(
  share: F64,
  exact: F64,
  margin: F64,
  steps: F64,
  gap: F64,
  count: F64,
) {
  require 0.0 <= share <= 1.0, 0.0 <= exact <= 1.0, 2.1e-15 <= margin <= 0.32 * gap
  require 2.0 <= steps <= 2e9, 1e-10 <= gap <= 0.5, steps * gap == 1.0
  require -0.53 * margin <= share - exact <= 0.53 * margin, is_about(count, exact, steps)

  claim -(margin * steps) <= share * steps - count <= margin * steps by {
    cases share - exact >= 0.0
    cases exact * steps - count >= 0.0
    cases share * steps - count >= 0.0
  }

  claim margin * steps <= 0.4
  claim 0.0 <= share * steps <= 2e9
}

proof fn rounding_finds_count(steps: F64, count: u32, margin: F64) {
  require 0.0 <= steps <= 2e9, count <= span, -margin <= steps - F64(count) <= margin <= 0.4

  claim (steps + 0.5).to_int_clamped(0, span) == count
}
