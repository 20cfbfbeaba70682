// What the office wants the plan to aim for.
import ./lists
import ./pieces { RecordName }
import ./plan
import ./rejection { Rejection }
import ./state { Aim, State }

// Replaces the aim, and the names of the records that come first.
pub fn set(edit state: State, aim: Aim, names: [RecordName]) {
  claim succeeds
    == (lists.has_no_repeats(names) and every name in names { state.records.row(name) is not none })
  claim if fails { identical(state, old state) }
  claim if succeeds {
    state.aim == aim and every name: RecordName { state.ranks.row(name) == names.find(name) }
  }

  // No charge, holding or piece changes, and a piece that's on its way stays so.
  claim identical(state, State {
    ..old state,
    aim: state.aim,
    ranks: state.ranks,
    shares: state.shares,
  })

  if Set.of(names).size < names.size { fail Rejection.bad }
  if not names.all(name => state.records.has(name)) { fail Rejection.unknown }
  state.aim = aim
  state.ranks.clear()
  for rank, name in names { state.ranks.put(name, rank) }
  plan.discard(edit state)
}

pub fn text(state: State) -> Text {
  ranked = state.ranks.all().to_list().sorted_by(((_, rank)) => rank)
  state.aim.name + ranked.map(((name, _)) => " {name}").join("")
}
