// Carries out a NEXT. `answer` is the outline, and the functions after it are its steps, in order.
import server/listener
import ./attempts { Attempt }
import ./faults { Faults }
import ./plan
import ./presence
import ./rejection { Rejection }
import ./saving { Saving }
import ./sessions { Session }
import ./state { database, State }
import ./storage

const max_wait_for_work = 30s

// A plan that's quicker than this holds nobody up.
const quick_plan = 1ms

pub fn answer(edit session: Session, edit connection: listener.Connection) -> Text {
  // Nobody is charged for a piece that the server isn't staying to receive.
  claim before attempts.begin(_, _) { listener.is_draining returned false }
  claim before attempts.begin(_, phone) { phone == old session.caller.name }

  // Nor is anyone asked for one, however long their charge had to wait its turn.
  claim if old session.attempt is none and session.attempt is not none {
    after Session.change_if_latest(_, _) returned _ { listener.is_draining returned false }
  }

  if session.attempt is not none { fail Rejection.owed }
  session.renew_timer()
  if database.state().is_complete() { return "DONE" }

  session.attempt = charge_for_piece(session, edit connection)
  Attempt { id, piece } = session.attempt else {
    wait_for_work(edit connection, session.caller.name)
    return "AGAIN"
  }

  Faults.note_asked(session.caller.name)
  "SEND {id} {piece.record} {piece.offset} {piece.size}"
}

// Waits in line for the store, as often as it takes. Returns none, at no cost to the phone, if
// there's no work for it or the server is shutting down.
fn charge_for_piece(session: Session, edit connection: listener.Connection) -> Attempt? {
  // It never goes back in line once it has made a charge.
  claim before Session.change_if_latest(_, _) {
    Session.change_if_latest<Outcome> never returned :charged(_)
  }

  // A charge is only given back here if it was just made, and its SEND is never sent.
  claim before attempts.cancel(_, payer) {
    payer.name == session.caller.name
      and listener.is_draining returned true
      and Session.change_if_latest<Outcome> returned :charged(_)
  }

  claim if succeeds and saving.keep_trying called { result is none }

  phone = session.caller.name
  var plans_seen = plan.effort(database.state()).plans_made
  while not listener.is_draining() {
    if Saving.is_stalled(Clock.monotonic()) { fail Rejection.down }
    must_rest = Faults.must_rest(phone)
    match session.change_if_latest(state => try_charge(edit state, phone, plans_seen, must_rest)) {
      :charged(attempt) => return keep_or_refund(session, attempt)
      :no_work => return none
      :share_next_plan(plans_made) => plans_seen = plans_made
      :rest_first(plan_time) => rest(edit connection, phone, plan_time)
    }
  }

  none
}

// What becomes of a NEXT at the front of the line. With the last two, it goes to the back again.
type Outcome =
  | charged(Attempt)
  | no_work
  | share_next_plan(plans_made: Int)
  | rest_first(plan_time: Duration)

// Changes run one at a time, and a plan can take seconds, so a line of NEXTs that each made one
// would hold up every piece behind them. So this only makes a plan if none has been made since the
// NEXT joined the line, when there had been `plans_seen`. The phone is present either way, so those
// that arrive together share one plan.
fn try_charge(edit state: State, phone: Str, plans_seen: Int, must_rest: Bool = false) -> Outcome {
  claim state.has_charged(
    old state,
    phone,
    if result is :charged(_) { old state.piece_size } else { 0 },
  )
  claim if plan.is_never_stale(old state) { plan.is_never_stale(state) }

  if not state.present.has(phone) { presence.mark(edit state, phone, none) }
  plans_made = plan.effort(state).plans_made
  if not plan.is_current(state) and plans_made > plans_seen { return :share_next_plan(plans_made) }
  if must_rest {
    // The plan comes first, or making it could take up the whole rest.
    plan.refresh(edit state)
    plan_time = plan.effort(state).latest_time
    if plan_time > quick_plan { return :rest_first(plan_time) }
  }

  :charged(attempts.begin(edit state, phone) else return :no_work)
}

// A shutdown may have begun while the charge was waiting or running, and a change can't look for
// one.
fn keep_or_refund(session: Session, take attempt: Attempt) -> Attempt? {
  if not listener.is_draining() { return attempt }
  saving.keep_trying(() => storage.change(state => attempts.cancel(edit state, session.caller)))
  none
}

// A phone that keeps failing waits, while the others use the plan that it has cost them.
fn rest(edit connection: listener.Connection, phone: Str, plan_time: Duration) {
  wait_until(edit connection, Faults.join_rest(Clock.monotonic(), plan_time), State.is_complete)
  Faults.note_rested(phone)
}

// Holding AGAIN back saves an idle phone from spending its data on asking. Even if work turns up,
// it has to ask again, so one that has vanished meanwhile isn't charged.
fn wait_for_work(edit connection: listener.Connection, phone: Str) {
  deadline = Clock.monotonic() + max_wait_for_work
  wait_until(edit connection, deadline, state => state.is_complete() or plan.has_work(state, phone))
}

// Also returns at the deadline, and at once in a shutdown.
fn wait_until(
  edit connection: listener.Connection,
  deadline: MonotonicTime,
  is_over: pure fn(State) -> Bool,
) {
  while not is_over(database.state()) {
    left = deadline - Clock.monotonic()
    if listener.is_draining() or left <= 0s { return }
    news = database.watch(state => is_over(state))
    if connection.wait_for(news.key, min(left, 1s), () => news.is_due()) is :peer_closed {
      fail listener.EndReason.closed
    }
  }
}
