test "a phone rests once for each failure after its first, and never after a good piece" (
  deliveries: List<Bool>,
) {
  var tally = Tally {}
  for at, is_delivered in deliveries {
    tally.note_asked("ama")
    if is_delivered { tally.note_delivered("ama") }
    expect tally.must_rest("ama") == (not is_delivered and deliveries[..at].has(false))
    expect not tally.must_rest("kofi")
    tally.note_rested("ama")
    expect not tally.must_rest("ama")
  }
}

test "resting phones go on together, after five seconds at most" {
  var tally = Tally {}
  start = Clock.monotonic()
  expect tally.join_rest(start, 7s) == start + 5s
  expect tally.join_rest(start + 2s, 7s) == start + 5s
  expect tally.join_rest(start + 5s, 100ms) == start + 6s
}
