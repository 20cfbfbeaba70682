// Which phones are there to do their shares. A phone is present from when it asks for work, until
// its connection ends or is replaced, or it falls behind.
import uuid
import ./pieces { PieceId }
import ./plan
import ./rejection { Rejection }
import ./state { Presence, State }

// One connection of a phone's. After a lost signal, the server may have the old one open too.
pub data Caller { name: Text, session: uuid.Uuid }

pub fn sign_in(edit state: State, caller: Caller) {
  claim state.sessions.row(caller.name) == caller.session and not state.is_present(caller.name)
  claim state.present.differs_only_at(old state.present, caller.name)
  claim identical(state.allowances, old state.allowances)
  claim if plan.is_never_stale(old state) { plan.is_never_stale(state) }

  state.sessions.put(caller.name, caller.session)
  proof plan.is_undisturbed(old state, state)
  withdraw(edit state, caller.name)
}

pub fn sign_out(edit state: State, caller: Caller) {
  // The end of a replaced connection leaves the new one's work alone.
  claim if state.sessions.row(caller.name) == caller.session {
    not state.is_present(caller.name)
      and state.present.differs_only_at(old state.present, caller.name)
  } else {
    identical(state.present, old state.present)
  }

  claim identical(state.allowances, old state.allowances)

  if is_latest(state, caller) { withdraw(edit state, caller.name) }
}

pub fn is_latest(state: State, caller: Caller) -> Bool {
  state.sessions.get(caller.name) == caller.session
}

// A line that was held up on an old connection mustn't undo what the phone has said since.
pub fn check_latest(state: State, caller: Caller) {
  if not is_latest(state, caller) { fail Rejection.replaced }
}

pub fn mark(edit state: State, phone: Str, sending: PieceId?) {
  if not state.present.has(phone) { plan.discard(edit state) }
  state.present.put(phone, Presence { sending })
}

spec fn is_late(state: State, phone: Str, in_time: Set<uuid.Uuid>) -> Bool {
  state.is_present(phone)
    and not (state.sessions.row(phone) is some(session) and in_time.has(session))
}

// `in_time` has the sessions that still have some of their time left.
pub fn late_phones(state: State, in_time: Set<uuid.Uuid>) -> List<Text> {
  claim every phone: Text { result.has(phone) == is_late(state, phone, in_time) }

  state.present.all()
    .keys()
    .filter(phone => not (state.sessions.get(phone) is some(session) and in_time.has(session)))
}

pub fn withdraw_late(edit state: State, late: [Text]) {
  claim every phone: Text {
    state.present.row(phone) == if late.has(phone) { none } else { (old state).present.row(phone) }
  }

  claim identical(state.allowances, old state.allowances)
  claim if plan.is_never_stale(old state) { plan.is_never_stale(state) }

  for phone in late { withdraw(edit state, phone) }
}

// Puts the phone's share, and any piece that it was sending, back to be planned again.
fn withdraw(edit state: State, phone: Str) {
  if not state.present.has(phone) { return }
  state.present.remove(phone)
  plan.discard(edit state)
}
