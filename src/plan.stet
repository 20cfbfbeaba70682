// The current plan, which is a share of the missing pieces for each phone. Anything that could
// change it discards it, and it's worked out again when it's next needed.
//
// best_plan.stet defines a best plan, and translation.stet works one out.
part best_plan, translation, proofs/plan, proofs/translation, proofs/named

import bitset { BitSet }
import ./choice
import ./flow
import ./lists
import ./matching
import ./pieces { PieceId }
import ./state { Effort, Holdings, State }

pub spec fn kept(state: State) -> Plan { state.shares.contents() }

// The kept plan has been discarded, or else it's a best plan for how things stand now. Every change
// keeps this true (`State.rules`).
pub spec fn is_never_stale(state: State) -> Bool {
  opaque
  kept(state).size() == 0 or is_best(state, kept(state))
}

pub proof fn new_plan_is_not_stale() { claim is_never_stale(State {}) }

pub fn discard(edit state: State) {
  claim kept(state).size() == 0

  state.shares.clear()
}

// A plan has a share for every phone that has said what it holds, even if that share is empty.
pub fn is_current(state: State) -> Bool { state.shares.size() == state.holdings.size() }

const effort_key = 0  // Any key would do, since the table has one row.

pub fn effort(state: State) -> Effort { state.effort.get(effort_key) else Effort {} }

pub fn refresh(edit state: State) {
  claim identical(state.allowances, old state.allowances)
  claim if is_never_stale(old state) { is_best(state, kept(state)) }

  if is_current(state) {
    proof current_is_best(state)
    return
  }

  start = Clock.monotonic()
  plan = work_out(state)
  latest_time = Clock.monotonic() - start
  state.effort.put(effort_key, Effort { plans_made: effort(state).plans_made + 1, latest_time })
  discard(edit state)
  for phone, share in plan {
    invariant every other: Text {
      share_of(kept(state), other)
        == if _rest.has(other) { [] } else { share_of(SpecMap.of(plan), other) }
    }

    state.shares.put(phone, share)
  }

  proof stays_best(old state, SpecMap.of(plan), state, kept(state))
}

// Returns the plan for a reader, who can't refresh it.
pub fn shares(state: State) -> Map<Text, List<PieceId>> {
  claim if is_never_stale(state) { is_best(state, SpecMap.of(result)) }

  if not is_current(state) { return work_out(state) }
  plan = state.shares.all().to_map()
  proof current_is_best(state)
  proof stays_best(state, kept(state), state, SpecMap.of(plan))
  plan
}

// Removes the next piece from a phone's share. What's left is still a best plan, once the phone has
// paid for that piece.
pub fn take_next(edit state: State, phone: Str) -> PieceId? {
  claim if result is some(id) {
    share_of(kept(old state), phone) == share_of(kept(state), phone) + [id]
  } else {
    share_of(kept(old state), phone).size == 0 and share_of(kept(state), phone).size == 0
  }

  claim every other: Text {
    other == phone or share_of(kept(state), other) == share_of(kept(old state), other)
  }

  edit share = state.shares.get_to_edit(phone) else return none
  share.pop()
}

pub fn has_work(state: State, phone: Str) -> Bool {
  state.shares.read(phone, share => not share.is_empty()) else false
}
