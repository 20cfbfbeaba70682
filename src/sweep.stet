// Background work. It withdraws the phones that have fallen behind, and keeps the plan current, so
// that the ones who are waiting hear of new work.
import tasks
import server/listener
import server/rules
import ./patience { Patience }
import ./plan
import ./presence
import ./state { database, State }

pub fn run() {
  while tasks.sleep(1s) is :woke and not listener.is_draining() {
    tasks.isolated(() => sweep(Clock.monotonic())) catch e { Log.line("a sweep failed: {e}") }
  }
}

fn sweep(now: MonotonicTime) {
  // Changes run in order, so a late phone that asks for work after this is withdrawn first.
  late = presence.late_phones(database.state(), Patience.sessions_in_time(now))
  if late.is_empty() and not needs_plan(database.state()) { return }
  database.change(rules.no_caller(), (state, _) => {
    presence.withdraw_late(edit state, late)
    plan.refresh(edit state)
  })
}

fn needs_plan(state: State) -> Bool { state.present.size() > 0 and not plan.is_current(state) }
