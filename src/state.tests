// These tests break each rule in `State.rules` on purpose, which the commands never do.

fn allowance_with(limit: Size, spent: PieceSize) -> Allowance {
  var allowance = Allowance()
  allowance.limit = spent
  expect allowance.charge(spent)
  allowance.limit = limit
  allowance
}

fn is_allowed(make_edit: fn(edit State)) -> Bool {
  var before = State { piece_size: 4 }
  _ = records.describe(edit before, "a.jpg", 1, [[0; 32]])
  before.received.put(0, [7])
  before.allowances.put("ama", allowance_with(limit: 12, spent: 8))

  var after = copy before, tx = saved_state.fake_tx("", Moment.epoch())
  make_edit(edit after)
  saved_state.run_rules(before, after, edit tx)
  tx.broken_rule is none
}

fn may_become(limit: Size, spent: PieceSize) -> Bool {
  is_allowed(state => state.allowances.put("ama", allowance_with(limit, spent)))
}

test "a charge can't pass the limit or be forgotten, but the limit may be lowered" {
  expect may_become(limit: 12, spent: 12) and may_become(limit: 0, spent: 8)
  expect not may_become(limit: 11, spent: 12)
  expect not is_allowed(state => state.allowances.remove("ama"))
}

test "a charge or a refund is one whole piece, so what's spent can't be reset" {
  expect may_become(limit: 12, spent: 4)
  expect not may_become(limit: 99, spent: each(1, 7, 9, 16))
  expect not is_allowed(state => state.allowances.put("ama", Allowance()))
  expect not is_allowed(state => state.piece_size = 1)
}

test "a record and its pieces can't be changed" {
  expect not is_allowed(state => state.records.remove("a.jpg"))
  expect not is_allowed(state => state.received.put(0, [8]))
  expect not is_allowed(state => state.received.remove(0))
}
