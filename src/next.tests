import bitset { BitSet }
import ./phones
import ./records

const names: List<Text> = ["ama", "esi", "kofi", "yaw"]

fn four_holders() -> State {
  var state = State { piece_size: 1 }
  _ = records.describe(edit state, "a.jpg", 8, List.filled(8, [0; 32]))
  phones.enroll(edit state, names)
  for name in names {
    phones.have(edit state, name, BitSet.of([0, 1, 2, 3, 4, 5, 6, 7]))
    _ = phones.spare(edit state, name, 2)
  }

  state
}

test "phones that arrive together cause two plans between them, one after the other" {
  var state = four_holders()
  expect try_charge(edit state, names[0], 0) is :charged(_)
  for name in names[1..] {
    expect try_charge(edit state, name, 0) is :share_next_plan(1)
  }

  for name in names[1..] { expect try_charge(edit state, name, 1) is :charged(_) }
  expect plan.effort(state).plans_made == 2
}
