// What each phone has told the server. It's kept while the phone is away.
import bitset { BitSet }
import ./allowance { ByteCount }
import ./plan
import ./rejection { Rejection }
import ./state { State }

// Returns what remains of the new limit.
pub fn spare(edit state: State, phone: Str, limit: ByteCount) -> ByteCount {
  var allowance = state.allowance_of(phone)
  if limit != allowance.limit { plan.discard(edit state) }
  allowance.limit = limit
  state.allowances.put(phone, allowance)
  allowance.remaining()
}

pub fn have(edit state: State, phone: Str, pieces: BitSet) {
  check_known(state, pieces)
  var holdings = state.holdings_of(phone)
  if holdings.held.has_all(pieces) { return }
  holdings.held.add_all(pieces)
  state.holdings.put(phone, holdings)
  plan.discard(edit state)
}

pub fn lack(edit state: State, phone: Str, pieces: BitSet) {
  check_known(state, pieces)
  var holdings = state.holdings_of(phone)
  if not holdings.held.has_any(pieces) { return }
  holdings.held.remove_all(pieces)
  state.holdings.put(phone, holdings)
  plan.discard(edit state)
}

// A number that no record has yet would later stand for a piece that the phone never had.
fn check_known(state: State, pieces: BitSet) {
  if pieces.last() is some(last) and last >= state.piece_count { fail Rejection.unknown }
}
