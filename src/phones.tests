import ./records

test "HAVE adds to what a phone holds, and LACK takes away from it" {
  var state = State { piece_size: 1 }
  _ = records.describe(edit state, "a.jpg", 4, [[0; 32]; 4])
  have(edit state, "ama", BitSet.of([0, 1]))
  have(edit state, "ama", BitSet.of([3]))
  lack(edit state, "ama", BitSet.of([1, 2]))
  expect have(edit state, "ama", BitSet.of([2, 4])) fails :unknown
  expect state.holdings_of("ama").held.list() == [0, 3]
  expect state.holdings_of("kofi").held.is_empty()
}
