import ./records

test "a run stops at a record's end or a piece that has arrived, and a page doesn't cut one short" {
  var state = State { piece_size: 1 }
  for name in ["a", "b"] { _ = records.describe(edit state, name, 4, [[0; 32]; 4]) }
  state.missing.remove(1)
  expect missing(state, 0, 2) == ["0 a unheld", "2-3 a unheld"]
  expect missing(state, 4, 2) == ["4-7 b unheld"]
  expect missing(state, 8, 2).is_empty()
}

test "a page of the outlook is filled with unfinished records, in the order of their names" {
  var state = State { piece_size: 1 }
  for name in ["d", "b", "a", "c"] { _ = records.describe(edit state, name, 1, [[0; 32]]) }
  state.missing.remove(1)
  expect outlook(state, none, 2) == ["a 1 unheld", "c 1 unheld"]
  expect outlook(state, "c", 2) == ["d 1 unheld"] and outlook(state, "cc", 2) == ["d 1 unheld"]
  expect outlook(state, "d", 2).is_empty()
}
