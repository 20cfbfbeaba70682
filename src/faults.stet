// An attempt that fails, in any way, costs everyone the time of a new plan. So a phone that keeps
// failing rests before its next piece, while the others use that plan.
pub shared port Faults = Tally { note_asked, note_delivered, note_rested, must_rest, join_rest }
default Faults = Tally {}

const plans_per_rest = 10
const max_rest = 5s

// An attempt counts as a failure until its piece is delivered.
data History { failures: Int = 0, has_just_failed: Bool = false }

// This goes by the phone's name, so that reconnecting doesn't clear it.
pub type Tally { histories: Map<Text, History> = Map(), rest_end: MonotonicTime? = none }

fn Tally.note_asked(edit self, phone: Str) {
  edit history = @histories.get_or_insert(phone, History {})
  history = History { failures: history.failures + 1, has_just_failed: true }
}

fn Tally.note_delivered(edit self, phone: Str) {
  edit history = @histories.get_or_insert(phone, History {})
  history = History { failures: history.failures - 1, has_just_failed: false }
}

fn Tally.note_rested(edit self, phone: Str) {
  @histories.get_or_insert(phone, History {}).has_just_failed = false
}

fn Tally.must_rest(self, phone: Str) -> Bool {
  @histories.get(phone) is some(history) and history.has_just_failed and history.failures > 1
}

// Returns when a rest that begins now ends. All the resting phones go on together, so that many of
// them cause few more plans than one does.
fn Tally.join_rest(edit self, now: MonotonicTime, plan_time: Duration) -> MonotonicTime {
  if @rest_end is some(end) and now < end { return end }
  end = now + min(plan_time * plans_per_rest, max_rest)
  @rest_end = end
  end
}
