// Why the best flow is a best plan: the problem lists the true phones, pieces and holders, so any
// plan that fits is one of the flows that it was compared with.
part of plan

spec fn lists_phones(state: State, names: [Text], phones: [flow.Phone]) -> Bool {
  lists.has_no_repeats(names)
    and phones.size == names.size
    and (every name: Text { state.holdings.row(name) is none or names.has(name) })
    and every at, phone in phones {
      phone.room == state.room_left(names[at]) and phone.is_present == state.is_present(names[at])
    }
}

spec fn are_holders(state: State, id: PieceId, found: [Size]) -> Bool {
  (every phone in found { phone < state.holdings.entries().size })
    and every phone, entry in state.holdings.entries() {
      found.has(phone) == state.offers(entry.0, id)
    }
}

spec fn lists_holders(state: State, names: [Text], ids: [PieceId], holders: [List<Size>]) -> Bool {
  choice.lists_needed(state, ids) and holders.size == ids.size and every at, found in holders {
    every phone, name in names { found.has(phone) == state.offers(name, ids[at]) }
  }
}

// `share` has just the pieces whose sender is `phone`.
spec fn is_share(ids: [PieceId], senders: [Size?], phone: Int, share: [PieceId]) -> Bool {
  senders.size == ids.size
    and share.size == flow.load_of(senders, phone)
    and lists.has_no_repeats(share)
    and (every id in share { ids.has(id) })
    and every at, id in ids {
      share.has(id) == (senders[at] is some(sender) and sender == phone)
    }
}

// `plan` says by phones' names and pieces' numbers just what `senders` says by positions.
spec fn is_translation(names: [Text], ids: [PieceId], senders: [Size?], plan: Plan) -> Bool {
  (every name: Text {
    if plan.has(name) { names.has(name) }
  }) and every phone, name in names { is_share(ids, senders, phone, share_of(plan, name)) }
}

spec fn is_sent_in(state: State, group: Group, names: [Text], sender: Size?) -> Bool {
  sender is some(phone) and phone < names.size and is_member(state, group, names[phone])
}

// The phone in the group to which a plan gives this piece.
spec fn sender_in(state: State, group: Group, names: [Text], plan: Plan, id: PieceId) -> Size? {
  Size.of(
    try names.find_where(name => is_member(state, group, name) and share_of(plan, name).has(id))
  )
}

proof fn load_is_within_share(ids: [PieceId], senders: [Size?], phone: Int, share: [PieceId]) {
  require lists.has_no_repeats(ids), senders.size == ids.size
  require every at, sender in senders {
    if sender is some(chosen) and chosen == phone { share.has(ids[at]) }
  }

  claim flow.load_of(senders, phone) <= share.size
  decreases ids.size

  if ids.size > 0 {
    last = ids.size - 1
    if senders[last] is some(chosen) and chosen == phone and share.find(ids[last]) is some(at) {
      load_is_within_share(ids[..last], senders[..last], phone, share.without(at))
    } else {
      load_is_within_share(ids[..last], senders[..last], phone, share)
    }
  }
}

// A flow that sends all that ours does sends at least as many, and more if it sends another too.
proof fn more_is_larger(state: State, group: Group, names: [Text], ours: [Size?], theirs: [Size?]) {
  require ours.size == theirs.size
  require every at, sender in ours {
    if is_sent_in(state, group, names, sender) { is_sent_in(state, group, names, theirs[at]) }
  }

  claim sent_in(state, group, names, ours) <= sent_in(state, group, names, theirs)
  claim every at, sender in theirs {
    if is_sent_in(state, group, names, sender) and not is_sent_in(state, group, names, ours[at]) {
      sent_in(state, group, names, ours) < sent_in(state, group, names, theirs)
    }
  }

  if ours.size > 0 {
    more_is_larger(state, group, names, ours[..ours.size - 1], theirs[..ours.size - 1])
  }
}

spec fn sent_in(state: State, group: Group, names: [Text], senders: [Size?]) -> Int {
  senders.count(sender => is_sent_in(state, group, names, sender))
}

proof fn sent_is_covered(state: State, names: [Text], problem: flow.Problem, senders: [Size?]) {
  require lists_phones(state, names, problem.phones), flow.is_possible(problem, senders)
  claim sent_in(state, :everyone, names, senders) == flow.covered(senders)
  claim sent_in(state, :those_present, names, senders) == flow.covered_now(problem, senders)
}

spec fn is_best_flow(state: State, problem: flow.Problem, senders: [Size?]) -> Bool {
  flow.is_possible(problem, senders) and every other: List<Size?> {
    if flow.is_possible(problem, other)
        and (state.aim is :pieces or choice.is_within(other, senders)) {
      flow.covered(other) <= flow.covered(senders)
        and flow.covered_now(problem, other) <= flow.covered_now(problem, senders)
    }
  }
}

// The flow that sends just what a plan gives to the group.
spec fn flow_of(state: State, group: Group, names: [Text], ids: [PieceId], plan: Plan) -> [Size?] {
  ids.map(id => sender_in(state, group, names, plan, id))
}

proof fn plan_is_a_flow(
  state: State,
  group: Group,
  names: [Text],
  ids: [PieceId],
  problem: flow.Problem,
  plan: Plan,
  senders: [Size?],
) {
  require lists_phones(state, names, problem.phones),
    lists_holders(state, names, ids, problem.holders)
  require fits(state, plan), senders == flow_of(state, group, names, ids, plan)
  claim flow.is_possible(problem, senders)
  claim every at, id in ids {
    gives(state, plan, group, id) == is_sent_in(state, group, names, senders[at])
      and gives(state, plan, group, id) == (senders[at] is not none)
  }

  prove every phone, name in names { flow.load_of(senders, phone) <= state.room_left(name) } by {
    load_is_within_share(ids, senders, phone, share_of(plan, name))
  }
}

proof fn choice_has_chosen_records(
  state: State,
  names: [Text],
  ids: [PieceId],
  problem: flow.Problem,
  senders: [Size?],
  plan: Plan,
) {
  require lists_phones(state, names, problem.phones),
    lists_holders(state, names, ids, problem.holders)
  require choice.is_choice(state, ids, problem, senders), fits(state, plan)
  require every at, id in ids {
    gives(state, plan, :everyone, id) == (senders[at] is not none)
  }

  claim has_chosen_records(state, plan)

  prove every at, id in ids {
    if senders[at] is none { is_out_of_reach(state, plan, id) }
  } by {
    prove every other: Plan {
      if fits(state, other) and finishes(state, other, id) {
        any dropped: PieceId {
          gives(state, plan, :everyone, dropped)
            and not gives(state, other, :everyone, dropped)
            and choice.is_no_later(state, dropped, id)
        }
      }
    } by {
      plan_is_a_flow(
        state,
        :everyone,
        names,
        ids,
        problem,
        other,
        flow_of(state, :everyone, names, ids, other),
      )
    }
  }
}

proof fn no_plan_adds_to_flow(
  state: State,
  group: Group,
  names: [Text],
  ids: [PieceId],
  problem: flow.Problem,
  senders: [Size?],
  plan: Plan,
  other: Plan,
) {
  require lists_phones(state, names, problem.phones),
    lists_holders(state, names, ids, problem.holders)
  require is_best_flow(state, problem, senders), is_translation(names, ids, senders, plan)
  require fits(state, other), keeps_to(state, plan, other), includes(state, group, other, plan)
  claim includes(state, group, plan, other)

  theirs = flow_of(state, group, names, ids, other)
  plan_is_a_flow(state, group, names, ids, problem, other, theirs)
  prove every at, id in ids {
    gives(state, plan, group, id) == is_sent_in(state, group, names, senders[at])
  }

  prove state.aim is :pieces or choice.is_within(theirs, senders)
  sent_is_covered(state, names, problem, senders)
  sent_is_covered(state, names, problem, theirs)

  // Ours is a best flow, so theirs can't be the larger one that an extra piece would make it.
  prove sent_in(state, group, names, theirs) <= sent_in(state, group, names, senders)
  more_is_larger(state, group, names, senders, theirs)
}

proof fn best_flow_is_best_plan(
  state: State,
  names: [Text],
  ids: [PieceId],
  problem: flow.Problem,
  senders: [Size?],
  plan: Plan,
) {
  require lists_phones(state, names, problem.phones),
    lists_holders(state, names, ids, problem.holders)
  require is_best_flow(state, problem, senders), is_translation(names, ids, senders, plan)
  require state.aim is :pieces or choice.is_choice(state, ids, problem, senders)
  require state.aim is :pieces or choice.favors_named(state, ids, problem, senders)
  claim is_best(state, plan)

  prove fits(state, plan)
  prove has_no_overlap(plan)

  if state.aim is :whole {
    choice_has_chosen_records(state, names, ids, problem, senders, plan)
    flow_favors_named(state, names, ids, problem, senders, plan)
  }

  prove every group: Group { is_full(state, plan, group) } by {
    prove every other: Plan {
      if fits(state, other)
          and keeps_to(state, plan, other)
          and includes(state, group, other, plan) {
        includes(state, group, plan, other)
      }
    } by {
      no_plan_adds_to_flow(state, group, names, ids, problem, senders, plan, other)
    }
  }
}

// The rest shows why a kept plan stays the best, and what follows from its being so.

// The piece's record has the same rank and age.
spec fn is_placed_alike(state: State, was: State, id: PieceId) -> Bool {
  choice.rank_of(state, id) == choice.rank_of(was, id)
    and choice.start_of(state, id) == choice.start_of(was, id)
}

// Each record that needed pieces still needs the same ones, though there may be new records.
spec fn has_same_order(state: State, was: State) -> Bool {
  every id: PieceId {
    if was.is_needed(id) {
      state.is_needed(id) and is_placed_alike(state, was, id) and every other: PieceId {
        state.is_needed_with(id, other) == was.is_needed_with(id, other)
      }
    }
  }
}

// Nothing that a plan depends on is different.
spec fn has_same_facts(state: State, was: State) -> Bool {
  state.aim == was.aim
    and (state.aim is :pieces or has_same_order(state, was))
    and every phone: Text {
      state.room_left(phone) == was.room_left(phone)
        and state.is_present(phone) == was.is_present(phone)
        and every id: PieceId {
          (state.is_needed(id) and state.offers(phone, id))
            == (was.is_needed(id) and was.offers(phone, id))
        }
    }
}

proof fn current_is_best(state: State) {
  require kept(state).size() == state.holdings.contents().size()
  claim if is_never_stale(state) { is_best(state, kept(state)) }
}

pub proof fn stays_best(was: State, earlier: Plan, state: State, plan: Plan) {
  require has_same_facts(state, was)
  require every phone: Text { share_of(plan, phone) == share_of(earlier, phone) }
  claim if is_best(was, earlier) { is_best(state, plan) }

  prove every other: Plan { fits(state, other) == fits(was, other) }
  prove every group: Group {
    if is_full(was, earlier, group) { is_full(state, plan, group) }
  } by {
    prove every other: Plan {
      if fits(state, other)
          and keeps_to(state, plan, other)
          and includes(state, group, other, plan) {
        includes(state, group, plan, other)
      }
    } by {
      prove fits(was, other) and includes(was, group, other, earlier)
      prove keeps_to(was, earlier, other)
      prove includes(was, group, earlier, other)
    }
  }

  if is_best(was, earlier) and state.aim is :whole {
    choice_stands(was, earlier, state, plan)
    favor_stands(was, earlier, state, plan)
  }
}

proof fn choice_stands(was: State, earlier: Plan, state: State, plan: Plan) {
  require has_same_order(state, was), fits(was, earlier), has_chosen_records(was, earlier)
  require every other: Plan { fits(state, other) == fits(was, other) }
  require every id: PieceId {
    gives(state, plan, :everyone, id) == gives(was, earlier, :everyone, id)
  }

  claim has_chosen_records(state, plan)

  prove every id: PieceId {
    if was.is_needed(id) { choice.need_of(state, id) == choice.need_of(was, id) }
  }

  prove every id: PieceId {
    if state.is_needed(id) and not gives(state, plan, :everyone, id) {
      is_out_of_reach(state, plan, id)
    }
  } by {
    prove every other: Plan {
      if fits(state, other) and finishes(state, other, id) {
        any dropped: PieceId {
          gives(state, plan, :everyone, dropped)
            and not gives(state, other, :everyone, dropped)
            and choice.is_no_later(state, dropped, id)
        }
      }
    } by {
      prove was.is_needed(id)
      prove is_out_of_reach(was, earlier, id) and finishes(was, other, id)
    }
  }
}

// A change needn't discard the plan if it leaves the facts as they were.
pub proof fn is_undisturbed(was: State, state: State) {
  require kept(state).size() == 0
    or (has_same_facts(state, was)
      and every phone: Text { share_of(kept(state), phone) == share_of(kept(was), phone) }
      and kept(was).size() > 0)
  claim if is_never_stale(was) { is_never_stale(state) }

  if kept(state).size() > 0 { stays_best(was, kept(was), state, kept(state)) }
}

// The same plan, with one more piece for this phone.
spec fn with_piece(plan: Plan, phone: Text, id: PieceId) -> Plan {
  require share_of(plan, phone).size <= pieces.max_pieces

  plan.with_entry(phone, share_of(plan, phone) + [id])
}

proof fn share_is_small(share: [PieceId]) {
  require lists.has_no_repeats(share)
  claim share.size <= pieces.max_pieces

  pigeonhole_in_range(share, id => id, 0, pieces.max_pieces)
}

// A phone that offers a needed piece has no room left, unless the plan gives that piece to its
// group.
pub proof fn leaves_no_room(state: State, plan: Plan, group: Group, phone: Text, id: PieceId) {
  require is_best(state, plan), is_member(state, group, phone)
  require state.is_needed(id) and is_aimed_at(state, plan, id) and state.offers(phone, id)
  claim gives(state, plan, group, id) or share_of(plan, phone).size == state.room_left(phone)

  if not gives(state, plan, group, id) and share_of(plan, phone).size < state.room_left(phone) {
    share_is_small(share_of(plan, phone))
    other = with_piece(plan, phone, id)
    prove keeps_to(state, plan, other)
  }
}

pub proof fn empty_share_is_fair(state: State, plan: Plan, phone: Text) {
  require state.is_present(phone) and share_of(plan, phone).size == 0
  claim if is_best(state, plan) and state.room_left(phone) > 0 {
    is_left_to_others(state, plan, phone)
  }

  prove every id: PieceId {
    if is_best(state, plan)
        and state.room_left(phone) > 0
        and state.is_needed(id)
        and is_aimed_at(state, plan, id)
        and state.offers(phone, id) {
      gives(state, plan, :those_present, id)
    }
  } by {
    leaves_no_room(state, plan, :those_present, phone, id)
  }
}

// `state` is `was` once this present phone has paid for the piece, and is sending it.
spec fn has_begun(state: State, was: State, phone: Str, id: PieceId) -> Bool {
  was.is_present(phone)
    and state.aim == was.aim
    and (every other: PieceId {
      state.is_needed(other) == (was.is_needed(other) and other != id)
        and state.missing.row(other)?.record == was.missing.row(other)?.record
        and is_placed_alike(state, was, other)
    })
    and every name: Text {
      state.room_left(name) == was.room_left(name) - (if name == phone { 1 } else { 0 })
        and state.is_present(name) == was.is_present(name)
        and every other: PieceId { state.offers(name, other) == was.offers(name, other) }
    }
}

// Any better plan for the rest would have been a better one before, with this piece put back.
pub proof fn rest_is_best(
  was: State,
  earlier: Plan,
  state: State,
  plan: Plan,
  phone: Text,
  id: PieceId,
) {
  require is_best(was, earlier), has_begun(state, was, phone, id)
  require share_of(earlier, phone) == share_of(plan, phone) + [id]
  require every other: Text {
    other == phone or share_of(plan, other) == share_of(earlier, other)
  }

  claim is_best(state, plan)
  claim if state.aim is :whole { can_finish(state, id) }

  prove fits(was, earlier) and has_no_overlap(earlier)
  prove share_of(earlier, phone).has(id) and lists.has_no_repeats(share_of(earlier, phone))
  prove every name: Text {
    every piece: PieceId {
      share_of(plan, name).has(piece) == (share_of(earlier, name).has(piece) and piece != id)
    }
  }

  prove every group: Group { is_full(state, plan, group) } by {
    prove every other: Plan {
      if fits(state, other)
          and keeps_to(state, plan, other)
          and includes(state, group, other, plan) {
        includes(state, group, plan, other)
      }
    } by {
      share_is_small(share_of(other, phone))
      larger = with_piece(other, phone, id)
      piece_goes_back(was, state, other, larger, phone, id)
      prove keeps_to(was, earlier, larger)
      prove includes(was, group, larger, earlier)
      prove includes(was, group, earlier, larger)
    }
  }

  prove fits(state, plan)

  if state.aim is :whole {
    rest_is_chosen(was, earlier, state, plan, phone, id)
    rest_favors_named(was, earlier, state, plan, phone, id)
  }
}

proof fn piece_goes_back(
  was: State,
  state: State,
  plan: Plan,
  larger: Plan,
  phone: Text,
  id: PieceId,
) {
  require has_begun(state, was, phone, id), was.is_needed(id), was.offers(phone, id)
  require fits(state, plan), share_of(plan, phone).size <= pieces.max_pieces
  require identical(larger, with_piece(plan, phone, id))
  claim fits(was, larger)
  claim every group: Group {
    every piece: PieceId {
      gives(was, larger, group, piece) == (gives(state, plan, group, piece) or piece == id)
    }
  }

  prove every name: Text {
    every piece: PieceId {
      share_of(larger, name).has(piece)
        == (share_of(plan, name).has(piece) or (name == phone and piece == id))
    }
  }
}

// The piece's record was chosen, and needing one piece fewer can only move it up the order. So each
// record that was passed over still has the same ones before it, and perhaps one more.
proof fn rest_is_chosen(
  was: State,
  earlier: Plan,
  state: State,
  plan: Plan,
  phone: Text,
  id: PieceId,
) {
  require has_begun(state, was, phone, id), was.is_needed(id), was.offers(phone, id)
  require has_chosen_records(was, earlier), gives(was, earlier, :everyone, id)
  require every piece: PieceId {
    gives(state, plan, :everyone, piece) == (gives(was, earlier, :everyone, piece) and piece != id)
  }

  claim has_chosen_records(state, plan) and finishes(state, plan, id)

  prove every piece: PieceId { choice.need_of(state, piece) <= choice.need_of(was, piece) } by {
    choice.needs_no_more(state, was, piece)
  }

  prove every piece: PieceId {
    if gives(was, earlier, :everyone, piece) { finishes(state, plan, piece) }
  } by {
    prove finishes(was, earlier, piece)
  }

  prove every passed: PieceId {
    if state.is_needed(passed) and not gives(state, plan, :everyone, passed) {
      is_out_of_reach(state, plan, passed)
    }
  } by {
    prove finishes(was, earlier, id) and is_out_of_reach(was, earlier, passed)
    prove not was.is_needed_with(id, passed)
    choice.needs_no_more(was, state, passed)
    prove every other: Plan {
      if fits(state, other) and finishes(state, other, passed) {
        any dropped: PieceId {
          gives(state, plan, :everyone, dropped)
            and not gives(state, other, :everyone, dropped)
            and choice.is_no_later(state, dropped, passed)
        }
      }
    } by {
      share_is_small(share_of(other, phone))
      larger = with_piece(other, phone, id)
      piece_goes_back(was, state, other, larger, phone, id)
      prove finishes(was, larger, passed)
    }
  }
}
