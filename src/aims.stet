// What the office wants the plan to aim for.
import ./pieces { RecordName }
import ./plan
import ./rejection { Rejection }
import ./state { Aim, State }

// Replaces the aim, and the names of the records that come first.
pub fn set(edit state: State, aim: Aim, names: [RecordName]) {
  if Set.of(names).size < names.size { fail Rejection.bad }
  if not names.all(name => state.records.has(name)) { fail Rejection.unknown }
  state.aim = aim
  state.ranks.clear()
  for rank, name in names { state.ranks.put(name, rank) }
  plan.discard(edit state)
}

pub fn text(state: State) -> Text {
  ranked = state.ranks.all().to_list().sorted_by(((_, rank)) => rank)
  state.aim.name + ranked.map(((name, _)) => " {name}").join("")
}
