// How a request reads and changes the State.
import tasks
import server/rules
import server/store
import ./state { database, State }

pub fn read<T: Copy + Owned, E: Copy>(query: fn(State) -> T fails E) -> T {
  store.read_state(database.state(), query)
}

// Runs `apply` on a draft of the State, and waits until its edits are on disk. A shutdown waits for
// it too, since what's paid for may be in line behind a plan that takes seconds.
pub fn change<T: Copy + Owned, E: Copy + Owned>(apply: fn(edit State) -> T fails E) -> T {
  tasks.uncanceled(forever, () => {
    database.change(rules.no_caller(), (state, _) => apply(edit state))
  })
}
