// Why the best flow is a best plan: the problem lists the true phones, pieces and holders, so any
// plan that fits is one of the flows that it was compared with.
part of plan

spec fn lists_phones(state: State, names: [Text], phones: [flow.Phone]) -> Bool {
  lists.has_no_repeats(names)
    and phones.size == names.size
    and (every name: Text { state.holdings.row(name) is none or names.has(name) })
    and every at, phone in phones {
      phone.room == state.room_left(names[at]) and phone.is_present == state.is_present(names[at])
    }
}

spec fn are_holders(state: State, id: PieceId, found: [Size]) -> Bool {
  (every phone in found { phone < state.holdings.entries().size })
    and every phone, entry in state.holdings.entries() {
      found.has(phone) == state.offers(entry.0, id)
    }
}

spec fn lists_holders(state: State, names: [Text], ids: [PieceId], holders: [List<Size>]) -> Bool {
  choice.lists_needed(state, ids) and holders.size == ids.size and every at, found in holders {
    every phone, name in names { found.has(phone) == state.offers(name, ids[at]) }
  }
}

// `share` has just the pieces whose sender is `phone`.
spec fn is_share(ids: [PieceId], senders: [Size?], phone: Int, share: [PieceId]) -> Bool {
  senders.size == ids.size
    and share.size == flow.load_of(senders, phone)
    and lists.has_no_repeats(share)
    and (every id in share { ids.has(id) })
    and every at, id in ids {
      share.has(id) == (senders[at] is some(sender) and sender == phone)
    }
}

// `plan` says by phones' names and pieces' numbers just what `senders` says by positions.
spec fn is_translation(names: [Text], ids: [PieceId], senders: [Size?], plan: Plan) -> Bool {
  (every name: Text {
    if plan.has(name) { names.has(name) }
  }) and every phone, name in names { is_share(ids, senders, phone, share_of(plan, name)) }
}

spec fn is_sent_in(state: State, group: Group, names: [Text], sender: Size?) -> Bool {
  sender is some(phone) and phone < names.size and is_member(state, group, names[phone])
}

// The phone in the group to which a plan gives this piece.
spec fn sender_in(state: State, group: Group, names: [Text], plan: Plan, id: PieceId) -> Size? {
  Size.of(
    try names.find_where(name => is_member(state, group, name) and share_of(plan, name).has(id))
  )
}

proof fn load_is_within_share(ids: [PieceId], senders: [Size?], phone: Int, share: [PieceId]) {
  require lists.has_no_repeats(ids), senders.size == ids.size
  require every at, sender in senders {
    if sender is some(chosen) and chosen == phone { share.has(ids[at]) }
  }

  claim flow.load_of(senders, phone) <= share.size
  decreases ids.size

  if ids.size > 0 {
    last = ids.size - 1
    if senders[last] is some(chosen) and chosen == phone and share.find(ids[last]) is some(at) {
      load_is_within_share(ids[..last], senders[..last], phone, share.without(at))
    } else {
      load_is_within_share(ids[..last], senders[..last], phone, share)
    }
  }
}

// A flow that sends all that ours does sends at least as many, and more if it sends another too.
proof fn more_is_larger(state: State, group: Group, names: [Text], ours: [Size?], theirs: [Size?]) {
  require ours.size == theirs.size
  require every at, sender in ours {
    if is_sent_in(state, group, names, sender) { is_sent_in(state, group, names, theirs[at]) }
  }

  claim sent_in(state, group, names, ours) <= sent_in(state, group, names, theirs)
  claim every at, sender in theirs {
    if is_sent_in(state, group, names, sender) and not is_sent_in(state, group, names, ours[at]) {
      sent_in(state, group, names, ours) < sent_in(state, group, names, theirs)
    }
  }

  if ours.size > 0 {
    more_is_larger(state, group, names, ours[..ours.size - 1], theirs[..ours.size - 1])
  }
}

spec fn sent_in(state: State, group: Group, names: [Text], senders: [Size?]) -> Int {
  senders.count(sender => is_sent_in(state, group, names, sender))
}

proof fn sent_is_covered(state: State, names: [Text], problem: flow.Problem, senders: [Size?]) {
  require lists_phones(state, names, problem.phones), flow.is_possible(problem, senders)
  claim sent_in(state, :everyone, names, senders) == flow.covered(senders)
  claim sent_in(state, :those_present, names, senders) == flow.covered_now(problem, senders)
}

spec fn is_best_flow(state: State, problem: flow.Problem, senders: [Size?]) -> Bool {
  flow.is_possible(problem, senders) and every other: List<Size?> {
    if flow.is_possible(problem, other)
        and (state.aim is :pieces or choice.is_within(other, senders)) {
      flow.covered(other) <= flow.covered(senders)
        and flow.covered_now(problem, other) <= flow.covered_now(problem, senders)
    }
  }
}

// The flow that sends just what a plan gives to the group.
spec fn flow_of(state: State, group: Group, names: [Text], ids: [PieceId], plan: Plan) -> [Size?] {
  ids.map(id => sender_in(state, group, names, plan, id))
}

proof fn plan_is_a_flow(
  state: State,
  group: Group,
  names: [Text],
  ids: [PieceId],
  problem: flow.Problem,
  plan: Plan,
  senders: [Size?],
) {
  require lists_phones(state, names, problem.phones),
    lists_holders(state, names, ids, problem.holders)
  require fits(state, plan), senders == flow_of(state, group, names, ids, plan)
  claim flow.is_possible(problem, senders)
  claim every at, id in ids {
    gives(state, plan, group, id) == is_sent_in(state, group, names, senders[at])
      and gives(state, plan, group, id) == (senders[at] is not none)
  }

  prove every phone, name in names { flow.load_of(senders, phone) <= state.room_left(name) } by {
    load_is_within_share(ids, senders, phone, share_of(plan, name))
  }
}

proof fn choice_has_chosen_records(
  state: State,
  names: [Text],
  ids: [PieceId],
  problem: flow.Problem,
  senders: [Size?],
  plan: Plan,
) {
  require lists_phones(state, names, problem.phones),
    lists_holders(state, names, ids, problem.holders)
  require choice.is_choice(state, ids, problem, senders), fits(state, plan)
  require every at, id in ids {
    gives(state, plan, :everyone, id) == (senders[at] is not none)
  }

  claim has_chosen_records(state, plan)

  prove every at, id in ids {
    if senders[at] is none { is_out_of_reach(state, plan, id) }
  } by {
    prove every other: Plan {
      if fits(state, other) and finishes(state, other, id) {
        any dropped: PieceId {
          gives(state, plan, :everyone, dropped)
            and not gives(state, other, :everyone, dropped)
            and choice.is_no_later(state, dropped, id)
        }
      }
    } by {
      plan_is_a_flow(
        state,
        :everyone,
        names,
        ids,
        problem,
        other,
        flow_of(state, :everyone, names, ids, other),
      )
    }
  }
}

proof fn no_plan_adds_to_flow(
  state: State,
  group: Group,
  names: [Text],
  ids: [PieceId],
  problem: flow.Problem,
  senders: [Size?],
  plan: Plan,
  other: Plan,
) {
  require lists_phones(state, names, problem.phones),
    lists_holders(state, names, ids, problem.holders)
  require is_best_flow(state, problem, senders), is_translation(names, ids, senders, plan)
  require fits(state, other), keeps_to(state, plan, other), includes(state, group, other, plan)
  claim includes(state, group, plan, other)

  theirs = flow_of(state, group, names, ids, other)
  plan_is_a_flow(state, group, names, ids, problem, other, theirs)
  prove every at, id in ids {
    gives(state, plan, group, id) == is_sent_in(state, group, names, senders[at])
  }

  prove state.aim is :pieces or choice.is_within(theirs, senders)
  sent_is_covered(state, names, problem, senders)
  sent_is_covered(state, names, problem, theirs)

  // Ours is a best flow, so theirs can't be the larger one that an extra piece would make it.
  prove sent_in(state, group, names, theirs) <= sent_in(state, group, names, senders)
  more_is_larger(state, group, names, senders, theirs)
}

proof fn best_flow_is_best_plan(
  state: State,
  names: [Text],
  ids: [PieceId],
  problem: flow.Problem,
  senders: [Size?],
  plan: Plan,
) {
  require lists_phones(state, names, problem.phones),
    lists_holders(state, names, ids, problem.holders)
  require is_best_flow(state, problem, senders), is_translation(names, ids, senders, plan)
  require state.aim is :pieces or choice.is_choice(state, ids, problem, senders)
  require state.aim is :pieces or choice.favors_named(state, ids, problem, senders)
  claim is_best(state, plan)

  prove fits(state, plan)
  prove has_no_overlap(plan)

  if state.aim is :whole {
    choice_has_chosen_records(state, names, ids, problem, senders, plan)
    flow_favors_named(state, names, ids, problem, senders, plan)
  }

  prove every group: Group { is_full(state, plan, group) } by {
    prove every other: Plan {
      if fits(state, other)
          and keeps_to(state, plan, other)
          and includes(state, group, other, plan) {
        includes(state, group, plan, other)
      }
    } by {
      no_plan_adds_to_flow(state, group, names, ids, problem, senders, plan, other)
    }
  }
}
