// The current plan, which is a share of the missing pieces for each phone. Anything that could
// change it discards it, and it's worked out again when it's next needed.
part proofs/plan, proofs/named

import bitset { BitSet }
import ./choice
import ./flow
import ./matching
import ./pieces { PieceId }
import ./state { Effort, Holdings, State }
import ./lists

// How claims see a plan: each phone's share, by its name.
pub type Plan = SpecMap<Text, List<PieceId>>

pub spec fn share_of(plan: Plan, phone: Str) -> [PieceId] { plan.get(phone) else [] }

// Each phone's share has only needed pieces that it offers, and no more than its owner can pay for.
pub spec fn fits(state: State, plan: Plan) -> Bool {
  every phone: Text {
    share = share_of(plan, phone)
    share.size <= state.room_left(phone)
      and lists.has_no_repeats(share)
      and every id in share { state.is_needed(id) and state.offers(phone, id) }
  }
}

pub type Group = everyone | those_present

spec fn is_member(state: State, group: Group, phone: Str) -> Bool {
  group is :everyone or state.is_present(phone)
}

// The plan gives this piece to a phone in the group.
pub spec fn gives(state: State, plan: Plan, group: Group, id: PieceId) -> Bool {
  any phone: Text {
    is_member(state, group, phone) and share_of(plan, phone).has(id)
  }
}

// `plan` gives the group every piece that `other` does.
pub spec fn includes(state: State, group: Group, plan: Plan, other: Plan) -> Bool {
  every id: PieceId {
    if gives(state, other, group, id) { gives(state, plan, group, id) }
  }
}

// Under `whole`, a piece that the plan leaves out is one that it's meant to.
pub spec fn is_aimed_at(state: State, plan: Plan, id: PieceId) -> Bool {
  state.aim is :pieces or gives(state, plan, :everyone, id)
}

spec fn keeps_to(state: State, plan: Plan, other: Plan) -> Bool {
  every id: PieceId {
    if gives(state, other, :everyone, id) { is_aimed_at(state, plan, id) }
  }
}

// However the shares were rearranged, the group couldn't take on another piece that's aimed at
// without dropping one.
pub spec fn is_full(state: State, plan: Plan, group: Group) -> Bool {
  opaque
  every other: Plan {
    if fits(state, other) and keeps_to(state, plan, other) and includes(state, group, other, plan) {
      includes(state, group, plan, other)
    }
  }
}

// The plan has all the needed pieces of this piece's record.
pub spec fn finishes(state: State, plan: Plan, id: PieceId) -> Bool {
  every other: PieceId {
    if state.is_needed_with(id, other) { gives(state, plan, :everyone, other) }
  }
}

// Any plan that finished this piece's record would have to drop a piece that comes before it.
pub spec fn is_out_of_reach(state: State, plan: Plan, id: PieceId) -> Bool {
  every other: Plan {
    if fits(state, other) and finishes(state, other, id) {
      any dropped: PieceId {
        gives(state, plan, :everyone, dropped)
          and not gives(state, other, :everyone, dropped)
          and choice.is_no_later(state, dropped, id)
      }
    }
  }
}

// The plan finishes each record that it has a piece of, and only passes over one that's out of
// reach.
pub spec fn has_chosen_records(state: State, plan: Plan) -> Bool {
  opaque
  every id: PieceId {
    if gives(state, plan, :everyone, id) {
      finishes(state, plan, id)
    } else {
      not state.is_needed(id) or is_out_of_reach(state, plan, id)
    }
  }
}

spec fn has_no_overlap(plan: Plan) -> Bool {
  every phone: Text {
    every other: Text {
      every id in share_of(plan, phone) { other == phone or not share_of(plan, other).has(id) }
    }
  }
}

// `other` is another way to share out just the pieces that the plan has.
spec fn rearranges(state: State, plan: Plan, other: Plan) -> Bool {
  fits(state, other)
    and has_no_overlap(other)
    and includes(state, :everyone, plan, other)
    and includes(state, :everyone, other, plan)
}

// The plan gives this piece to a phone that's present, and `other` doesn't.
spec fn holds_up(state: State, plan: Plan, other: Plan, id: PieceId) -> Bool {
  gives(state, plan, :those_present, id) and not gives(state, other, :those_present, id)
}

// If the plan holds up a named record's piece that `other` doesn't, then `other` holds up one
// that's at least as urgent.
spec fn is_as_prompt(state: State, plan: Plan, other: Plan) -> Bool {
  every id: PieceId {
    if choice.rank_of(state, id) is not none and holds_up(state, other, plan, id) {
      any urgent: PieceId {
        holds_up(state, plan, other, urgent) and choice.is_as_urgent(state, urgent, id)
      }
    }
  }
}

// No piece of a named record waits for a phone that's away, if the plan could give it to one that's
// present without holding up a piece that's at least as urgent.
pub spec fn favors_named(state: State, plan: Plan) -> Bool {
  opaque
  every other: Plan {
    if rearranges(state, plan, other) { is_as_prompt(state, plan, other) }
  }
}

pub spec fn is_best(state: State, plan: Plan) -> Bool {
  opaque
  fits(state, plan)
    and has_no_overlap(plan)
    and is_full(state, plan, :everyone)
    and is_full(state, plan, :those_present)
    and (state.aim is :pieces or (has_chosen_records(state, plan) and favors_named(state, plan)))
}

// A best plan never waits for a phone that can't sign in.
pub proof fn gives_nothing_without_token(state: State, plan: Plan, phone: Text) {
  require is_best(state, plan), not state.has_token(phone)
  claim share_of(plan, phone).size == 0
}

// If the phones that can sign in can cover all the needed pieces between them, a best plan covers
// them all.
pub proof fn covers_all_if_any_does(state: State, plan: Plan, other: Plan) {
  require is_best(state, plan), fits(state, other)
  require every id: PieceId {
    if state.is_needed(id) { gives(state, other, :everyone, id) }
  }

  claim every id: PieceId {
    if state.is_needed(id) { gives(state, plan, :everyone, id) }
  }

  prove includes(state, :everyone, other, plan)
}

// The phones can cover the rest of this piece's record.
pub spec fn can_finish(state: State, id: PieceId) -> Bool {
  any plan: Plan { fits(state, plan) and finishes(state, plan, id) }
}

// If the record that comes first can be finished at all, no other record takes its room.
pub proof fn first_record_is_chosen(state: State, plan: Plan, id: PieceId) {
  require is_best(state, plan), state.aim is :whole, state.is_needed(id), can_finish(state, id)
  require every other: PieceId {
    if state.is_needed(other) and choice.is_no_later(state, other, id) {
      state.is_needed_with(id, other)
    }
  }

  claim finishes(state, plan, id)

  prove not is_out_of_reach(state, plan, id)
}

// If the present phones could send all of the first named record, with every other piece still
// covered, none of it is left to a phone that's away.
pub proof fn first_named_is_here(state: State, plan: Plan, other: Plan, id: PieceId) {
  require is_best(state, plan), state.aim is :whole, rearranges(state, plan, other)
  require state.is_needed(id), choice.rank_of(state, id) == 0
  require every piece: PieceId {
    if state.is_needed(piece) and choice.rank_of(state, piece) == 0 {
      gives(state, other, :those_present, piece)
    }
  }

  claim gives(state, plan, :those_present, id)

  prove is_as_prompt(state, plan, other)
}

// Each needed piece that's aimed at, and that this phone offers, is in the share of another phone
// that's present.
pub spec fn is_left_to_others(state: State, plan: Plan, phone: Str) -> Bool {
  every id: PieceId {
    if state.is_needed(id) and is_aimed_at(state, plan, id) and state.offers(phone, id) {
      any other: Text {
        other != phone and state.is_present(other) and share_of(plan, other).has(id)
      }
    }
  }
}

pub spec fn kept(state: State) -> Plan { state.shares.contents() }

// The kept plan has been discarded, or else it's a best plan for how things stand now. Every change
// keeps this true (`State.rules`).
pub spec fn is_never_stale(state: State) -> Bool {
  opaque
  kept(state).size() == 0 or is_best(state, kept(state))
}

pub proof fn new_plan_is_not_stale() { claim is_never_stale(State {}) }

pub fn discard(edit state: State) {
  claim kept(state).size() == 0

  state.shares.clear()
}

// A plan has a share for every phone that has said what it holds, even if that share is empty.
pub fn is_current(state: State) -> Bool { state.shares.size() == state.holdings.size() }

const effort_key = 0  // Any key would do, since the table has one row.

pub fn effort(state: State) -> Effort { state.effort.get(effort_key) else Effort {} }

pub fn refresh(edit state: State) {
  claim identical(state.allowances, old state.allowances)
  claim if is_never_stale(old state) { is_best(state, kept(state)) }

  if is_current(state) {
    proof current_is_best(state)
    return
  }

  start = Clock.monotonic()
  plan = work_out(state)
  latest_time = Clock.monotonic() - start
  state.effort.put(effort_key, Effort { plans_made: effort(state).plans_made + 1, latest_time })
  discard(edit state)
  for phone, share in plan {
    invariant every other: Text {
      share_of(kept(state), other)
        == if _rest.has(other) { [] } else { share_of(SpecMap.of(plan), other) }
    }

    state.shares.put(phone, share)
  }

  proof stays_best(old state, SpecMap.of(plan), state, kept(state))
}

// Returns the plan for a reader, who can't refresh it.
pub fn shares(state: State) -> Map<Text, List<PieceId>> {
  claim if is_never_stale(state) { is_best(state, SpecMap.of(result)) }

  if not is_current(state) { return work_out(state) }
  plan = state.shares.all().to_map()
  proof current_is_best(state)
  proof stays_best(state, kept(state), state, SpecMap.of(plan))
  plan
}

fn work_out(state: State) -> Map<Text, List<PieceId>> {
  claim is_best(state, SpecMap.of(result))

  names = state.holdings.all().keys()
  phones =
    names.map(name => flow.Phone { room: state.room_of(name), is_present: state.present.has(name) })
  (ids, holders) = rarest_first(state)
  problem = flow.Problem { phones, holders }
  spec posed = problem
  senders = match state.aim {
    :pieces => flow.assign(problem)
    :whole => choice.assign(state, ids, problem)
  }

  plan = shares_by_name(state, names, ids, senders)
  proof best_flow_is_best_plan(state, names, ids, posed, senders, SpecMap.of(plan))
  plan
}

// Turns the flow's positions back into phones and pieces. Each share has its next piece last.
fn shares_by_name(
  state: State,
  names: [Text],
  ids: [PieceId],
  senders: [Size?],
) -> Map<Text, List<PieceId>> {
  proved require lists.has_no_repeats(names)
    and lists.has_no_repeats(ids)
    and senders.size == ids.size
  claim is_translation(names, ids, senders, SpecMap.of(result))

  positions = lists.positions_by_key(senders, names.size)
  var plan = Map<Text, List<PieceId>>()
  for phone, name in names {
    invariant every other: Text {
      if plan.has(other) { names.has(other) }
    }

    invariant every at in 0..phone {
      plan.get(names[at]) is some(share) and is_share(ids, senders, at, share)
    }

    var share = positions[phone].reversed().map(at => ids[at])
    prove is_share(ids, senders, phone, share)
    put_named_last(state, edit share)
    prove is_share(ids, senders, phone, share)
    plan[name] = share
  }

  plan
}

// This comes after the flow, which is several times slower if its pieces aren't in order of rarity.
fn put_named_last(state: State, edit share: [PieceId]) {
  claim is_permutation(share, old share)

  if state.ranks.size() == 0 { return }
  share.sort_by_int(id => -(state.ranks.get(state.record_of(id)) else pieces.max_pieces))
}

// Removes the next piece from a phone's share. What's left is still a best plan, once the phone has
// paid for that piece.
pub fn take_next(edit state: State, phone: Str) -> PieceId? {
  claim if result is some(id) {
    share_of(kept(old state), phone) == share_of(kept(state), phone) + [id]
  } else {
    share_of(kept(old state), phone).size == 0 and share_of(kept(state), phone).size == 0
  }

  claim every other: Text {
    other == phone or share_of(kept(state), other) == share_of(kept(old state), other)
  }

  edit share = state.shares.get_to_edit(phone) else return none
  share.pop()
}

pub fn has_work(state: State, phone: Str) -> Bool {
  state.shares.read(phone, share => not share.is_empty()) else false
}

// Returns the missing pieces that nobody is sending, and each one's holders, as positions in
// `state.holdings`. The rarest come first, since they're the likeliest to go out of reach.
fn rarest_first(state: State) -> (List<PieceId>, List<List<Size>>) {
  claim choice.lists_needed(state, result.0) and result.1.size == result.0.size
  claim every at, found in result.1 { are_holders(state, result.0[at], found) }

  holdings = state.counted_holdings().map(((_, counted)) => counted)
  on_the_way = pieces_on_the_way(state)
  missing = state.missing.all().keys()
  var needed = List<(PieceId, List<Size>)>()
  for at, id in missing {
    invariant every (other, found) in needed {
      state.is_needed(other) and missing[..at].has(other) and are_holders(state, other, found)
    }

    invariant every other in missing[..at] {
      on_the_way.has(other) or any (listed, _) in needed { listed == other }
    }

    invariant every j in 0..needed.size {
      every i in 0..j { needed[i].0 != needed[j].0 }
    }

    if not on_the_way.has(id) { needed.push((id, holders_of(holdings, id))) }
  }

  needed.sort_by_int(((_, found)) => found.size)
  var ids = List<PieceId>(), holders = List<List<Size>>()
  for (id, found) in take needed {
    ids.push(id)
    holders.push(found)
  }

  (ids, holders)
}

fn pieces_on_the_way(state: State) -> BitSet {
  claim every id: PieceId {
    result.has(id) == any phone: Text { state.is_sending(phone, id) }
  }

  var ids = BitSet()
  present = state.present.all().to_list()
  for at, (phone, presence) in present {
    invariant every id: PieceId {
      ids.has(id) == any i in 0..at { state.is_sending(present[i].0, id) }
    }

    if presence.sending is some(id) { ids.add(id) }
  }

  ids
}

fn holders_of(holdings: [Holdings], id: PieceId) -> List<Size> {
  claim every phone in result { phone < holdings.size }
  claim every phone, holding in holdings { result.has(phone) == holding.held.has(id) }

  var found = List<Size>()
  for phone, holding in holdings {
    if holding.held.has(id) { found.push(phone) }
  }

  found
}
