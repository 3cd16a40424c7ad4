fn scale_of(low: F64, high: F64, min_step: F64 = 0.0) -> Scale {
  Scale.new(Axis { low, high, min_step }, 0)
}

test "a range has to be finite and in order" {
  (low, high) = each(
    (1.0, 1.0),
    (2.0, 1.0),
    (F64.nan(), 1.0),
    (0.0, F64.nan()),
    (0.0, F64.infinity()),
    (-1e308, 1e308),
  )
  expect scale_of(low, high) fails :bad_range(0)
}

expect scale_of(0.0, 1.0, each(-1.0, F64.nan())) fails :bad_min_step(0)
expect scale_of(0.0, 1.0, each(0.51, F64.infinity())) fails :too_narrow(0)
expect scale_of(1e16, 1e16 + 2.0) fails :too_narrow(0)

test "an axis is halved until its steps would be too small for the rig or for a float" {
  expect scale_of(20.0, 60.0).finest == 30
  expect scale_of(20.0, 60.0, min_step: 5.0).finest == 3
  expect scale_of(20.0, 60.0, min_step: 5.1).finest == 2
  expect scale_of(0.3, 0.7, min_step: 0.1).finest == 2  // The width rounds to just under 0.4.
  expect scale_of(1e12, 1e12 + 1.0).finest == 6
}

test "the ends are exactly the supplied ones" {
  (low, high) = each((0.1, 0.7), (-0.3, 0.1), (-1e20, 1.0), (0.0, F64.max_value()))
  scale = scale_of(low, high)
  expect scale.value_of(0) == low and scale.value_of(span) == high
}

test "a value that's a rounding away from a node counts as that node" {
  scale = scale_of(0.1, 0.5)
  expect scale.value_of(nodes.center) != 0.3 and scale.place_of(0.3) == F64(nodes.center)
  expect scale.place_of((0.5).nextafter(1.0)) == F64(span)
}

test "a value outside the range has no place" {
  value = each(0.0999999, 0.7000001, F64.nan(), F64.infinity(), -F64.infinity())
  expect scale_of(0.1, 0.7).place_of(value) is none
  expect ScaleRow.new([scale_of(0.1, 0.7)], 0).shares_between_nodes([0.33, 0.33, value, 0.33])
    is none
  expect scale_of(0.0, F64.max_value()).place_of(F64.infinity()) is none
}

fn expect_quick_tests_agree(scale: Scale, node: Node) {
  for eighths in -32..=32 {
    value = scale.value_of(node) + F64(eighths) / 8.0 * scale.slack
    if ScaleRow.new([scale], 0).shares_between_nodes([value; lanes]) is some(shares) {
      place = shares[0] * F64(span)
      expect scale.place_of(value) == place and F64(scale.nearest_node(place)) != place
    }

    if ScaleRow.new([scale], 0).nodes_at([value; lanes]) is some(found) {
      expect found == [node; lanes] and scale.place_of(value) == F64(node)
    } else {
      expect eighths.abs() > 4
    }
  }
}

fn expect_own_value(scale: Scale, pick: u32) {
  step = span >> scale.finest
  node: Node = pick % (span / step) * step
  expect scale.value_of(node) < scale.value_of(node + step)
  expect scale.place_of(scale.value_of(node)) == F64(node)
  expect scale.place_of(scale.value_of(node + step)) == F64(node + step)
  expect_quick_tests_agree(scale, node)
  expect_quick_tests_agree(scale, node + step)
}

test "every node has a value of its own, which leads back to it" (a: F64, b: F64, pick: u32) {
  scale = scale_of(min(a, b), max(a, b)) catch _ { return }
  expect_own_value(scale, pick)
}

test "that holds for ranges of every size, however far they are from zero" {
  for exponent in -1000..=1000 by 25 {
    for narrowness in 0..44 {
      for low in [(1.1).ldexp(exponent), (-1.9).ldexp(exponent)] {
        width = (1.3).ldexp(max(exponent - narrowness, -1010))
        for pick in [u32(0), 0x1234_5677, 0x2aaa_aaaa, 0xffff_ffff] {
          expect_own_value(scale_of(low, low + width), pick)
        }
      }
    }
  }
}

test "a place that rounds to just under a node of the deepest level still finds it" {
  expect_own_value(scale_of(3.4991681619255868, 4.0), 0)
}
