// Background work. It withdraws the phones that have fallen behind, and keeps the plan current, so
// that the ones who are waiting hear of new work.
import tasks
import server/rules
import ./plan
import ./presence
import ./state { database, State }

pub fn run() {
  while tasks.sleep(1s) is :woke {
    tasks.isolated(() => sweep(Clock.monotonic())) catch e { Log.line("a sweep failed: {e}") }
  }
}

fn sweep(now: MonotonicTime) {
  if not is_due(database.state(), now) { return }
  database.change(rules.no_caller(), (state, _) => {
    presence.withdraw_late(edit state, now)
    plan.refresh(edit state)
  })
}

fn is_due(state: State, now: MonotonicTime) -> Bool {
  state.present.size() > 0
    and (not plan.is_current(state) or presence.late_phones(state, now).size > 0)
}
