// Why settling one test leaves the others pending, in their order.

part of run_sheet

// The lists are the measured and the dropped tests as they'll be once this key is settled.
proof fn RunSheet.settling(self, key: List<Node>, measured: [List<Node>], dropped: [List<Node>]) {
  require every other in @suggested {
    (measured.has(other) or dropped.has(other))
      == (other == key or @measured.has(other) or @dropped.keys.has(other))
  }

  spec left = without(@pending.keys, key)
  claim unsettled(@suggested, measured, dropped) == left
  claim if @pending.keys.has(key) {
    is_taken_out(key, @pending.keys, left)
  } else {
    left == @pending.keys
  }

  if @pending.keys.has(key) { @pending.has_once(key) }
  settling_takes_one(@suggested, key, @measured, @dropped.keys, measured, dropped)
}

proof fn settling_takes_one<T: Exact>(
  suggested: [T],
  key: T,
  were_measured: [T],
  were_dropped: [T],
  measured: [T],
  dropped: [T],
) {
  require every other in suggested {
    (measured.has(other) or dropped.has(other))
      == (other == key or were_measured.has(other) or were_dropped.has(other))
  }

  decreases suggested.size

  claim unsettled(suggested, measured, dropped)
    == without(unsettled(suggested, were_measured, were_dropped), key)

  if suggested.last() is some(last) {
    earlier = suggested[..suggested.size - 1]
    settling_takes_one(earlier, key, were_measured, were_dropped, measured, dropped)
  }
}
