// Background work, for the phones that go quiet without closing their connections.
import tasks
import server/rules
import ./presence
import ./state { database }

pub fn run() {
  while tasks.sleep(1s) is :woke {
    tasks.isolated(() => sweep(Clock.monotonic())) catch e { Log.line("a sweep failed: {e}") }
  }
}

fn sweep(now: MonotonicTime) {
  if presence.late_phones(database.state(), now).is_empty() { return }
  database.change(rules.no_caller(), (state, _) => presence.withdraw_late(edit state, now))
}
