// An attempt that fails, in any way, costs everyone the time of a new plan. So a phone that keeps
// failing rests before its next piece, while the others use that plan.
//
// Each attempt makes its calls in this order. All but the last are in next.stet.
// 1. `must_rest`, before the charge. If so, `join_rest`, and `note_rested` once the rest is over.
// 2. `note_asked`, once the SEND is sure to go out. So a shutdown's refund isn't a failure.
// 3. `note_delivered`, if the piece arrives intact.
pub shared port Faults = Tally { note_asked, note_delivered, note_rested, must_rest, join_rest }
default Faults = Tally {}

const plans_per_rest = 10
const max_rest = 5s

// Nothing reports a failure, since an attempt can end in many ways, such as a lost connection. One
// that's still undelivered at the phone's next NEXT has failed. It's unsettled until it has been
// delivered or rested for.
data History { undelivered: Int = 0, is_latest_unsettled: Bool = false }

// This goes by the phone's name, so that reconnecting doesn't clear it.
pub type Tally { histories: Map<Text, History> = Map(), rest_end: MonotonicTime? = none }

fn Tally.note_asked(edit self, phone: Str) {
  edit history = @histories.get_or_insert(phone, History {})
  history = History { undelivered: history.undelivered + 1, is_latest_unsettled: true }
}

fn Tally.note_delivered(edit self, phone: Str) {
  edit history = @histories.get_or_insert(phone, History {})
  history = History { undelivered: history.undelivered - 1, is_latest_unsettled: false }
}

fn Tally.note_rested(edit self, phone: Str) {
  @histories.get_or_insert(phone, History {}).is_latest_unsettled = false
}

fn Tally.must_rest(self, phone: Str) -> Bool {
  @histories.get(phone) is some(history) and history.is_latest_unsettled and history.undelivered > 1
}

// Returns when a rest that begins now ends. All the resting phones go on together, so that many of
// them cause few more plans than one does.
fn Tally.join_rest(edit self, now: MonotonicTime, plan_time: Duration) -> MonotonicTime {
  if @rest_end is some(end) and now < end { return end }
  end = now + min(plan_time * plans_per_rest, max_rest)
  @rest_end = end
  end
}
