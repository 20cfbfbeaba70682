const digest: Digest = [7; 32]

test "a record is cut into equal pieces, and what's left over" {
  var state = State { piece_size: 4 }
  _ = describe(edit state, "a.jpg", 9, [digest; 3])
  expect state.missing.all().values().map(piece => (piece.offset, piece.size))
    == [(0, 4), (4, 4), (8, 1)]
}

test "an upload takes exactly the largest number of pieces" {
  var state = State { piece_size: 1 }
  _ = describe(edit state, "a.jpg", 99_999, List.filled(99_999, digest))
  expect describe(edit state, "b.jpg", 2, [digest; 2]) fails :full
  expect describe(edit state, "c.jpg", 1, [digest]).last_piece() == 99_999
}

test "records are listed by name, a page at a time" {
  var state = State { piece_size: 4 }
  for name in ["c", "a", "b"] { _ = describe(edit state, name, 5, [digest; 2]) }
  expect list(state, none, 2) == ["a 5 2", "b 5 2"]
  expect list(state, "b", 2) == ["c 5 2"]
}
