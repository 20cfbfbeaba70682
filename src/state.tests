// These tests break each rule in `State.rules` on purpose, which the commands never do.
import ./records

fn allowance_with(limit: Size, spent: PieceSize) -> Allowance {
  var allowance = Allowance()
  allowance.limit = spent
  expect allowance.charge(spent)
  allowance.limit = limit
  allowance
}

fn is_allowed(make_edit: fn(edit State)) -> Bool {
  var before = State {}
  _ = records.describe(edit before, "a.jpg", 1, [[0; 32]])
  before.received.put(0, [7])
  before.allowances.put("ama", allowance_with(limit: 8, spent: 4))

  var after = copy before, tx = saved_state.fake_tx("", Moment.epoch())
  make_edit(edit after)
  saved_state.run_rules(before, after, edit tx)
  tx.broken_rule is none
}

test "a charge can't pass the limit or be forgotten, but the limit may be lowered" {
  expect is_allowed(state => state.allowances.put("ama", allowance_with(limit: 8, spent: 8)))
  expect is_allowed(state => state.allowances.put("ama", allowance_with(limit: 0, spent: 4)))
  expect not is_allowed(state => state.allowances.put("ama", allowance_with(limit: 8, spent: 9)))
  expect not is_allowed(state => state.allowances.remove("ama"))
}

test "a record and its pieces can't be changed" {
  expect not is_allowed(state => state.records.remove("a.jpg"))
  expect not is_allowed(state => state.received.put(0, [8]))
  expect not is_allowed(state => state.received.remove(0))
}
