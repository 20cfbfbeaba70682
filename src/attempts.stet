// Asks phones for pieces, and takes in what they send. An attempt is paid for before the phone
// hears of it, so nothing that goes wrong afterward can take an owner past their limit.
import ./pieces { Piece, PieceId }
import ./plan
import ./presence { Caller }
import ./records
import ./state { State }

pub data Attempt { id: PieceId, piece: Piece }
pub type Verdict = intact | damaged

// Picks the next piece for a phone to send, and charges its owner for it.
pub fn begin(edit state: State, phone: Str) -> Attempt? {
  // A phone is only asked for a missing piece that it holds, and that its owner can still spare.
  claim if result is some(attempt) {
    (old state).missing.row(attempt.id) == attempt.piece
      and (old state).holds(phone, attempt.id)
      and (old state).spent_by(phone) + old state.piece_size <= (old state).limit_of(phone)
  }

  claim if result is not none and plan.is_never_stale(old state) { state.has_token(phone) }

  // Under `whole`, the phones can cover the rest of that piece's record.
  claim if result is some(attempt) and plan.is_never_stale(old state) and state.aim is :whole {
    plan.can_finish(state, attempt.id)
  }

  claim state.is_present(phone) and state.present.row(phone)?.sending == result?.id
  claim identical(state.holdings, old state.holdings)

  // Being asked costs its owner exactly one piece, and nobody else anything.
  claim state.has_charged(old state, phone, if result is none { 0 } else { old state.piece_size })

  // A phone that can pay for a needed piece that it offers is only turned away if the plan has that
  // piece for another phone that's present, or passes over its record.
  claim if result is none and plan.is_never_stale(old state) and state.room_left(phone) > 0 {
    plan.is_left_to_others(state, plan.kept(state), phone)
  }

  claim if plan.is_never_stale(old state) { plan.is_never_stale(state) }

  // Any piece that it hadn't finished is free again.
  if state.present.get(phone)?.sending is not none { plan.discard(edit state) }
  presence.mark(edit state, phone, none)
  proof plan.is_undisturbed(old state, state)
  plan.refresh(edit state)
  spec planned = state
  id = plan.take_next(edit state, phone) else {
    proof plan.stays_best(planned, plan.kept(planned), state, plan.kept(state))
    proof plan.empty_share_is_fair(state, plan.kept(state), phone)
    return none
  }

  // So the checks in pay_for never fail.
  prove if plan.is_never_stale(old state) {
    state.is_needed(id) and state.holds(phone, id) and state.room_left(phone) > 0
  }

  attempt = pay_for(edit state, phone, id)
  presence.mark(edit state, phone, id)
  prove if plan.is_never_stale(old state) {
    plan.is_best(state, plan.kept(state)) and (state.aim is :pieces or plan.can_finish(state, id))
  } by {
    prove state.room_left(phone) == planned.room_left(phone) - 1
    prove state.is_sending(phone, id)
    plan.rest_is_best(planned, plan.kept(planned), state, plan.kept(state), phone, id)
  }

  // A phone that gets through its share with room to spare takes over part of the slower ones'.
  if not plan.has_work(state, phone) and state.room_of(phone) > 0 { plan.discard(edit state) }
  attempt
}

// This doesn't trust the plan, even though it's proved never to be out of date.
fn pay_for(edit state: State, phone: Str, id: PieceId) -> Attempt {
  piece = state.missing.get(id) else panic("the plan has a piece that has already arrived")
  if not state.holdings_of(phone).held.has(id) {
    panic("the plan has a piece that its phone lacks")
  }

  var allowance = state.allowance_of(phone)
  if not allowance.charge(state.piece_size) { panic("the plan goes over an allowance") }
  state.allowances.put(phone, allowance)
  Attempt { id, piece }
}

// Keeps the bytes if they're the piece that was asked for, however late they come. Either way, the
// charge stands.
pub fn finish(edit state: State, caller: Caller, attempt: Attempt, bytes: [u8]) -> Verdict {
  spec asked = (old state).missing.row(attempt.id) else attempt.piece
  claim (result is :intact) == pieces.is_copy(bytes, asked.size, asked.digest)

  // Intact bytes become the piece if it was missing. Nothing else is saved, or stops being missing.
  claim if result is :intact and (old state).missing.row(attempt.id) is not none {
    state.received.row(attempt.id) is some(saved)
      and saved == bytes
      and state.missing.row(attempt.id) is none
      and state.received.differs_only_at(old state.received, attempt.id)
      and state.missing.differs_only_at(old state.missing, attempt.id)
  } else {
    identical(state.received, old state.received) and identical(state.missing, old state.missing)
  }

  // A damaged copy is noted and no longer counted on. Nothing else that a phone holds changes.
  claim every phone: Text {
    every id: PieceId {
      if result is :damaged and phone == caller.name and id == attempt.id {
        state.has_damaged(phone, id) and not state.holds(phone, id)
      } else {
        state.has_damaged(phone, id) == (old state).has_damaged(phone, id)
          and state.holds(phone, id) == (old state).holds(phone, id)
      }
    }
  }

  claim if records.is_sound(old state) { records.is_sound(state) }
  claim if plan.is_never_stale(old state) { plan.is_never_stale(state) }

  // A damaged attempt counts against the allowance too.
  claim identical(state.allowances, old state.allowances)

  // If the server had given up on it, the piece may be in another share.
  if state.present.get(caller.name)?.sending != attempt.id { plan.discard(edit state) }
  stop_sending(edit state, caller)
  piece = state.missing.get(attempt.id) else attempt.piece
  if not piece.matches(bytes) {
    set_copy_aside(edit state, caller.name, attempt.id)
    return :damaged
  }

  if state.missing.has(attempt.id) {
    state.missing.remove(attempt.id)
    state.received.insert(attempt.id, bytes)
  }

  proof plan.is_undisturbed(old state, state)
  :intact
}

// Ends an attempt whose piece the phone turns out not to have. Nothing was sent, so nothing is
// owed.
pub fn cancel(edit state: State, caller: Caller) {
  claim state.has_charged(old state, caller.name, -old state.piece_size)

  stop_sending(edit state, caller)
  var allowance = state.allowance_of(caller.name)
  allowance.refund(state.piece_size)
  state.allowances.put(caller.name, allowance)
  plan.discard(edit state)
}

fn stop_sending(edit state: State, caller: Caller) {
  if presence.is_latest(state, caller) and state.present.has(caller.name) {
    presence.mark(edit state, caller.name, none)
  }
}

// Asking for a bad copy again and again would use up its owner's whole allowance.
fn set_copy_aside(edit state: State, phone: Str, id: PieceId) {
  var holdings = state.holdings_of(phone)
  holdings.held.remove(id)
  holdings.damaged.add(id)
  state.holdings.put(phone, holdings)
  plan.discard(edit state)
}
