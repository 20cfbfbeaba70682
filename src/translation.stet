// Makes a plan. The flow only knows positions in lists, so this translates the State's phones and
// pieces into those, and the flow's answer back into shares.
part of plan

fn work_out(state: State) -> Map<Text, List<PieceId>> {
  claim is_best(state, SpecMap.of(result))

  names = state.holdings.all().keys()
  phones =
    names.map(name => flow.Phone { room: state.room_of(name), is_present: state.present.has(name) })
  (ids, holders) = rarest_first(state)
  problem = flow.Problem { phones, holders }
  spec posed = problem
  senders = match state.aim {
    :pieces => flow.assign(problem)
    :whole => choice.assign(state, ids, problem)
  }

  plan = shares_by_name(state, names, ids, senders)
  proof best_flow_is_best_plan(state, names, ids, posed, senders, SpecMap.of(plan))
  plan
}

// Turns the flow's positions back into phones and pieces. Each share has its next piece last.
fn shares_by_name(
  state: State,
  names: [Text],
  ids: [PieceId],
  senders: [Size?],
) -> Map<Text, List<PieceId>> {
  proved require lists.has_no_repeats(names)
    and lists.has_no_repeats(ids)
    and senders.size == ids.size
  claim is_translation(names, ids, senders, SpecMap.of(result))

  positions = lists.positions_by_key(senders, names.size)
  var plan = Map<Text, List<PieceId>>()
  for phone, name in names {
    invariant every other: Text {
      if plan.has(other) { names.has(other) }
    }

    invariant every at in 0..phone {
      plan.get(names[at]) is some(share) and is_share(ids, senders, at, share)
    }

    var share = positions[phone].reversed().map(at => ids[at])
    prove is_share(ids, senders, phone, share)
    put_named_last(state, edit share)
    prove is_share(ids, senders, phone, share)
    plan[name] = share
  }

  plan
}

// This comes after the flow, which is several times slower if its pieces aren't in order of rarity.
fn put_named_last(state: State, edit share: [PieceId]) {
  claim is_permutation(share, old share)

  if state.ranks.size() == 0 { return }
  share.sort_by_int(id => -(state.ranks.get(state.record_of(id)) else pieces.max_pieces))
}

// Returns the missing pieces that nobody is sending, and each one's holders, as positions in
// `state.holdings`. The rarest come first, since they're the likeliest to go out of reach.
fn rarest_first(state: State) -> (List<PieceId>, List<List<Size>>) {
  claim choice.lists_needed(state, result.0) and result.1.size == result.0.size
  claim every at, found in result.1 { are_holders(state, result.0[at], found) }

  holdings = state.counted_holdings().map(((_, counted)) => counted)
  on_the_way = pieces_on_the_way(state)
  missing = state.missing.all().keys()
  var needed = List<(PieceId, List<Size>)>()
  for at, id in missing {
    invariant every (other, found) in needed {
      state.is_needed(other) and missing[..at].has(other) and are_holders(state, other, found)
    }

    invariant every other in missing[..at] {
      on_the_way.has(other) or any (listed, _) in needed { listed == other }
    }

    invariant every j in 0..needed.size {
      every i in 0..j { needed[i].0 != needed[j].0 }
    }

    if not on_the_way.has(id) { needed.push((id, holders_of(holdings, id))) }
  }

  needed.sort_by_int(((_, found)) => found.size)
  var ids = List<PieceId>(), holders = List<List<Size>>()
  for (id, found) in take needed {
    ids.push(id)
    holders.push(found)
  }

  (ids, holders)
}

fn pieces_on_the_way(state: State) -> BitSet {
  claim every id: PieceId {
    result.has(id) == any phone: Text { state.is_sending(phone, id) }
  }

  var ids = BitSet()
  present = state.present.all().to_list()
  for at, (phone, presence) in present {
    invariant every id: PieceId {
      ids.has(id) == any i in 0..at { state.is_sending(present[i].0, id) }
    }

    if presence.sending is some(id) { ids.add(id) }
  }

  ids
}

fn holders_of(holdings: [Holdings], id: PieceId) -> List<Size> {
  claim every phone in result { phone < holdings.size }
  claim every phone, holding in holdings { result.has(phone) == holding.held.has(id) }

  var found = List<Size>()
  for phone, holding in holdings {
    if holding.held.has(id) { found.push(phone) }
  }

  found
}
