// What each phone has told the server. It's kept while the phone is away.
import bitset { BitSet }
import ./allowance { ByteCount }
import ./plan
import ./rejection { Rejection }
import ./state { State }

// No phone is taken to hold a piece that hasn't been described yet. Every change keeps this true.
pub spec fn hold_known_pieces(state: State) -> Bool {
  every phone: Text {
    every id: Int {
      if state.holds(phone, id) { id < state.piece_count }
    }
  }
}

pub proof fn new_phones_hold_nothing() { claim hold_known_pieces(State {}) }

// Notes which phones can sign in. The others' rows are kept, in case their names come back.
pub fn enroll(edit state: State, names: [Text]) {
  claim every phone: Text { state.has_token(phone) == names.has(phone) }

  // No allowance, holding, record or piece changes.
  claim identical(state, State { ..old state, enrolled: state.enrolled, shares: state.shares })

  state.enrolled.clear()
  for name in names { state.enrolled.put(name, ()) }
  plan.discard(edit state)
}

// Returns what remains of the new limit.
pub fn spare(edit state: State, phone: Str, limit: ByteCount) -> ByteCount {
  // A new limit forgives nothing that's spent, and is only this owner's.
  claim state.limit_of(phone) == limit and state.spent_by(phone) == (old state).spent_by(phone)
  claim state.allowances.differs_only_at(old state.allowances, phone)
  claim result == max(limit - state.spent_by(phone), 0)
  claim if plan.is_never_stale(old state) { plan.is_never_stale(state) }

  var allowance = state.allowance_of(phone)
  if limit != allowance.limit { plan.discard(edit state) }
  allowance.limit = limit
  state.allowances.put(phone, allowance)
  proof plan.is_undisturbed(old state, state)
  allowance.remaining()
}

pub fn have(edit state: State, phone: Str, pieces: BitSet) {
  claim every name: Text {
    every id: Int {
      state.holds(name, id)
        == ((old state).holds(name, id) or (succeeds and name == phone and pieces.has(id)))
    }
  }

  claim identical(state.allowances, old state.allowances)

  check_known(state, pieces)
  var holdings = state.holdings_of(phone)
  if holdings.held.has_all(pieces) { return }
  holdings.held.add_all(pieces)
  state.holdings.put(phone, holdings)
  plan.discard(edit state)
}

pub fn lack(edit state: State, phone: Str, pieces: BitSet) {
  claim every name: Text {
    every id: Int {
      state.holds(name, id)
        == ((old state).holds(name, id) and not (succeeds and name == phone and pieces.has(id)))
    }
  }

  claim identical(state.allowances, old state.allowances)

  check_known(state, pieces)
  var holdings = state.holdings_of(phone)
  if not holdings.held.has_any(pieces) { return }
  holdings.held.remove_all(pieces)
  state.holdings.put(phone, holdings)
  plan.discard(edit state)
}

// A number that no record has yet would later stand for a piece that the phone never had.
fn check_known(state: State, pieces: BitSet) {
  claim succeeds == every id: Int {
    if pieces.has(id) { id < state.piece_count }
  }

  prove if pieces.last() is some(last) { pieces.has(last) }
  if pieces.last() is some(last) and last >= state.piece_count { fail Rejection.unknown }
}
