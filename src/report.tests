import ./records

test "a run stops at a record's end or a piece that has arrived, and a page doesn't cut one short" {
  var state = State { piece_size: 1 }
  for name in ["a", "b"] { _ = records.describe(edit state, name, 4, [[0; 32]; 4]) }
  state.missing.remove(1)
  expect missing(state, 0, 2) == ["0 a unheld", "2-3 a unheld"]
  expect missing(state, 4, 2) == ["4-7 b unheld"]
  expect missing(state, 8, 2).is_empty()
}
