// Why a plan favors the named records if its flow does, and why a kept plan still does.
part of plan

proof fn flow_favors_named(
  state: State,
  names: [Text],
  ids: [PieceId],
  problem: flow.Problem,
  senders: [Size?],
  plan: Plan,
) {
  require lists_phones(state, names, problem.phones),
    lists_holders(state, names, ids, problem.holders)
  require flow.is_possible(problem, senders), is_translation(names, ids, senders, plan)
  require choice.favors_named(state, ids, problem, senders)
  claim favors_named(state, plan)

  prove is_flow_of(state, ids, problem, senders, plan)
  prove every other: Plan {
    if rearranges(state, plan, other) { is_as_prompt(state, plan, other) }
  } by {
    theirs = flow_of(state, :everyone, names, ids, other)
    plan_is_a_flow(state, :everyone, names, ids, problem, other, theirs)
    flow_has_same_present(state, names, ids, problem, other, theirs)
    flows_compare(state, ids, problem, senders, plan, theirs, other)
  }
}

// The flow covers the same pieces as the plan, and gives the same ones to the present phones.
spec fn is_flow_of(
  state: State,
  ids: [PieceId],
  problem: flow.Problem,
  senders: [Size?],
  plan: Plan,
) -> Bool {
  senders.size == ids.size and every at, id in ids {
    gives(state, plan, :everyone, id) == (senders[at] is not none)
      and gives(state, plan, :those_present, id) == flow.is_here(problem, senders[at])
  }
}

proof fn flow_has_same_present(
  state: State,
  names: [Text],
  ids: [PieceId],
  problem: flow.Problem,
  plan: Plan,
  senders: [Size?],
) {
  require lists_phones(state, names, problem.phones), has_no_overlap(plan)
  require senders == flow_of(state, :everyone, names, ids, plan)
  require every at, id in ids {
    gives(state, plan, :everyone, id) == (senders[at] is not none)
  }

  claim is_flow_of(state, ids, problem, senders, plan)
}

proof fn flows_compare(
  state: State,
  ids: [PieceId],
  problem: flow.Problem,
  ours: [Size?],
  plan: Plan,
  theirs: [Size?],
  other: Plan,
) {
  require choice.lists_needed(state, ids), rearranges(state, plan, other)
  require is_flow_of(state, ids, problem, ours, plan),
    is_flow_of(state, ids, problem, theirs, other)
  require flow.is_possible(problem, theirs), choice.favors_named(state, ids, problem, ours)
  claim is_as_prompt(state, plan, other)

  prove matching.covers_alike(theirs, ours)
  prove every id: PieceId {
    if gives(state, other, :those_present, id) { ids.has(id) }
  }
}

proof fn favor_stands(was: State, earlier: Plan, state: State, plan: Plan) {
  require fits(was, earlier), favors_named(was, earlier)
  require every other: Plan { fits(state, other) == fits(was, other) }
  require every id: PieceId {
    if was.is_needed(id) { choice.rank_of(state, id) == choice.rank_of(was, id) }
  }

  require every phone: Text {
    share_of(plan, phone) == share_of(earlier, phone)
      and state.is_present(phone) == was.is_present(phone)
  }

  claim favors_named(state, plan)

  prove every other: Plan {
    if rearranges(state, plan, other) { is_as_prompt(state, plan, other) }
  } by {
    prove rearranges(was, earlier, other)
    prove is_as_prompt(was, earlier, other)
  }
}

// The piece that's on its way is with a present phone in both plans, so neither holds it up.
proof fn rest_favors_named(
  was: State,
  earlier: Plan,
  state: State,
  plan: Plan,
  phone: Text,
  id: PieceId,
) {
  require has_begun(state, was, phone, id), was.is_needed(id), was.offers(phone, id)
  require favors_named(was, earlier), share_of(earlier, phone).has(id)
  require every name: Text {
    every piece: PieceId {
      share_of(plan, name).has(piece) == (share_of(earlier, name).has(piece) and piece != id)
    }
  }

  claim favors_named(state, plan)

  prove every group: Group {
    every piece: PieceId {
      gives(was, earlier, group, piece) == (gives(state, plan, group, piece) or piece == id)
    }
  }

  prove every other: Plan {
    if rearranges(state, plan, other) { is_as_prompt(state, plan, other) }
  } by {
    share_is_small(share_of(other, phone))
    larger = with_piece(other, phone, id)
    piece_goes_back(was, state, other, larger, phone, id)
    prove has_no_overlap(larger)
    prove rearranges(was, earlier, larger)
    prove is_as_prompt(was, earlier, larger)
    prove every piece: PieceId {
      holds_up(was, earlier, larger, piece) == holds_up(state, plan, other, piece)
        and holds_up(was, larger, earlier, piece) == holds_up(state, other, plan, piece)
    }
  }
}
