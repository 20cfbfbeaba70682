// Why a kept plan stays the best, and what follows from its being so.
part of plan

// The piece's record has the same rank and age.
spec fn is_placed_alike(state: State, was: State, id: PieceId) -> Bool {
  choice.rank_of(state, id) == choice.rank_of(was, id)
    and choice.start_of(state, id) == choice.start_of(was, id)
}

// Each record that needed pieces still needs the same ones, though there may be new records.
spec fn has_same_order(state: State, was: State) -> Bool {
  every id: PieceId {
    if was.is_needed(id) {
      state.is_needed(id) and is_placed_alike(state, was, id) and every other: PieceId {
        state.is_needed_with(id, other) == was.is_needed_with(id, other)
      }
    }
  }
}

// Nothing that a plan depends on is different.
spec fn has_same_facts(state: State, was: State) -> Bool {
  state.aim == was.aim
    and (state.aim is :pieces or has_same_order(state, was))
    and every phone: Text {
      state.room_left(phone) == was.room_left(phone)
        and state.is_present(phone) == was.is_present(phone)
        and every id: PieceId {
          (state.is_needed(id) and state.offers(phone, id))
            == (was.is_needed(id) and was.offers(phone, id))
        }
    }
}

proof fn current_is_best(state: State) {
  require kept(state).size() == state.holdings.contents().size()
  claim if is_never_stale(state) { is_best(state, kept(state)) }
}

pub proof fn stays_best(was: State, earlier: Plan, state: State, plan: Plan) {
  require has_same_facts(state, was)
  require every phone: Text { share_of(plan, phone) == share_of(earlier, phone) }
  claim if is_best(was, earlier) { is_best(state, plan) }

  prove every other: Plan { fits(state, other) == fits(was, other) }
  prove every group: Group {
    if is_full(was, earlier, group) { is_full(state, plan, group) }
  } by {
    prove every other: Plan {
      if fits(state, other)
          and keeps_to(state, plan, other)
          and includes(state, group, other, plan) {
        includes(state, group, plan, other)
      }
    } by {
      prove fits(was, other) and includes(was, group, other, earlier)
      prove keeps_to(was, earlier, other)
      prove includes(was, group, earlier, other)
    }
  }

  if is_best(was, earlier) and state.aim is :whole {
    choice_stands(was, earlier, state, plan)
    favor_stands(was, earlier, state, plan)
  }
}

proof fn choice_stands(was: State, earlier: Plan, state: State, plan: Plan) {
  require has_same_order(state, was), fits(was, earlier), has_chosen_records(was, earlier)
  require every other: Plan { fits(state, other) == fits(was, other) }
  require every id: PieceId {
    gives(state, plan, :everyone, id) == gives(was, earlier, :everyone, id)
  }

  claim has_chosen_records(state, plan)

  prove every id: PieceId {
    if was.is_needed(id) { choice.need_of(state, id) == choice.need_of(was, id) }
  }

  prove every id: PieceId {
    if state.is_needed(id) and not gives(state, plan, :everyone, id) {
      is_out_of_reach(state, plan, id)
    }
  } by {
    prove every other: Plan {
      if fits(state, other) and finishes(state, other, id) {
        any dropped: PieceId {
          gives(state, plan, :everyone, dropped)
            and not gives(state, other, :everyone, dropped)
            and choice.is_no_later(state, dropped, id)
        }
      }
    } by {
      prove was.is_needed(id)
      prove is_out_of_reach(was, earlier, id) and finishes(was, other, id)
    }
  }
}

// A change needn't discard the plan if it leaves the facts as they were.
pub proof fn is_undisturbed(was: State, state: State) {
  require kept(state).size() == 0
    or (has_same_facts(state, was)
      and every phone: Text { share_of(kept(state), phone) == share_of(kept(was), phone) }
      and kept(was).size() > 0)
  claim if is_never_stale(was) { is_never_stale(state) }

  if kept(state).size() > 0 { stays_best(was, kept(was), state, kept(state)) }
}

// The same plan, with one more piece for this phone.
spec fn with_piece(plan: Plan, phone: Text, id: PieceId) -> Plan {
  require share_of(plan, phone).size <= pieces.max_pieces

  plan.with_entry(phone, share_of(plan, phone) + [id])
}

proof fn share_is_small(share: [PieceId]) {
  require lists.has_no_repeats(share)
  claim share.size <= pieces.max_pieces

  pigeonhole_in_range(share, id => id, 0, pieces.max_pieces)
}

// A phone that offers a needed piece has no room left, unless the plan gives that piece to its
// group.
pub proof fn leaves_no_room(state: State, plan: Plan, group: Group, phone: Text, id: PieceId) {
  require is_best(state, plan), is_member(state, group, phone)
  require state.is_needed(id) and is_aimed_at(state, plan, id) and state.offers(phone, id)
  claim gives(state, plan, group, id) or share_of(plan, phone).size == state.room_left(phone)

  if not gives(state, plan, group, id) and share_of(plan, phone).size < state.room_left(phone) {
    share_is_small(share_of(plan, phone))
    other = with_piece(plan, phone, id)
    prove keeps_to(state, plan, other)
  }
}

pub proof fn empty_share_is_fair(state: State, plan: Plan, phone: Text) {
  require state.is_present(phone) and share_of(plan, phone).size == 0
  claim if is_best(state, plan) and state.room_left(phone) > 0 {
    is_left_to_others(state, plan, phone)
  }

  prove every id: PieceId {
    if is_best(state, plan)
        and state.room_left(phone) > 0
        and state.is_needed(id)
        and is_aimed_at(state, plan, id)
        and state.offers(phone, id) {
      gives(state, plan, :those_present, id)
    }
  } by {
    leaves_no_room(state, plan, :those_present, phone, id)
  }
}

// `state` is `was` once this present phone has paid for the piece, and is sending it.
spec fn has_begun(state: State, was: State, phone: Str, id: PieceId) -> Bool {
  was.is_present(phone)
    and state.aim == was.aim
    and (every other: PieceId {
      state.is_needed(other) == (was.is_needed(other) and other != id)
        and state.missing.row(other)?.record == was.missing.row(other)?.record
        and is_placed_alike(state, was, other)
    })
    and every name: Text {
      state.room_left(name) == was.room_left(name) - (if name == phone { 1 } else { 0 })
        and state.is_present(name) == was.is_present(name)
        and every other: PieceId { state.offers(name, other) == was.offers(name, other) }
    }
}

// Any better plan for the rest would have been a better one before, with this piece put back.
pub proof fn rest_is_best(
  was: State,
  earlier: Plan,
  state: State,
  plan: Plan,
  phone: Text,
  id: PieceId,
) {
  require is_best(was, earlier), has_begun(state, was, phone, id)
  require share_of(earlier, phone) == share_of(plan, phone) + [id]
  require every other: Text {
    other == phone or share_of(plan, other) == share_of(earlier, other)
  }

  claim is_best(state, plan)
  claim if state.aim is :whole { can_finish(state, id) }

  prove fits(was, earlier) and has_no_overlap(earlier)
  prove share_of(earlier, phone).has(id) and lists.has_no_repeats(share_of(earlier, phone))
  prove every name: Text {
    every piece: PieceId {
      share_of(plan, name).has(piece) == (share_of(earlier, name).has(piece) and piece != id)
    }
  }

  prove every group: Group { is_full(state, plan, group) } by {
    prove every other: Plan {
      if fits(state, other)
          and keeps_to(state, plan, other)
          and includes(state, group, other, plan) {
        includes(state, group, plan, other)
      }
    } by {
      share_is_small(share_of(other, phone))
      larger = with_piece(other, phone, id)
      piece_goes_back(was, state, other, larger, phone, id)
      prove keeps_to(was, earlier, larger)
      prove includes(was, group, larger, earlier)
      prove includes(was, group, earlier, larger)
    }
  }

  prove fits(state, plan)

  if state.aim is :whole {
    rest_is_chosen(was, earlier, state, plan, phone, id)
    rest_favors_named(was, earlier, state, plan, phone, id)
  }
}

proof fn piece_goes_back(
  was: State,
  state: State,
  plan: Plan,
  larger: Plan,
  phone: Text,
  id: PieceId,
) {
  require has_begun(state, was, phone, id), was.is_needed(id), was.offers(phone, id)
  require fits(state, plan), share_of(plan, phone).size <= pieces.max_pieces
  require identical(larger, with_piece(plan, phone, id))
  claim fits(was, larger)
  claim every group: Group {
    every piece: PieceId {
      gives(was, larger, group, piece) == (gives(state, plan, group, piece) or piece == id)
    }
  }

  prove every name: Text {
    every piece: PieceId {
      share_of(larger, name).has(piece)
        == (share_of(plan, name).has(piece) or (name == phone and piece == id))
    }
  }
}

// The piece's record was chosen, and needing one piece fewer can only move it up the order. So each
// record that was passed over still has the same ones before it, and perhaps one more.
proof fn rest_is_chosen(
  was: State,
  earlier: Plan,
  state: State,
  plan: Plan,
  phone: Text,
  id: PieceId,
) {
  require has_begun(state, was, phone, id), was.is_needed(id), was.offers(phone, id)
  require has_chosen_records(was, earlier), gives(was, earlier, :everyone, id)
  require every piece: PieceId {
    gives(state, plan, :everyone, piece) == (gives(was, earlier, :everyone, piece) and piece != id)
  }

  claim has_chosen_records(state, plan) and finishes(state, plan, id)

  prove every piece: PieceId { choice.need_of(state, piece) <= choice.need_of(was, piece) } by {
    choice.needs_no_more(state, was, piece)
  }

  prove every piece: PieceId {
    if gives(was, earlier, :everyone, piece) { finishes(state, plan, piece) }
  } by {
    prove finishes(was, earlier, piece)
  }

  prove every passed: PieceId {
    if state.is_needed(passed) and not gives(state, plan, :everyone, passed) {
      is_out_of_reach(state, plan, passed)
    }
  } by {
    prove finishes(was, earlier, id) and is_out_of_reach(was, earlier, passed)
    prove not was.is_needed_with(id, passed)
    choice.needs_no_more(was, state, passed)
    prove every other: Plan {
      if fits(state, other) and finishes(state, other, passed) {
        any dropped: PieceId {
          gives(state, plan, :everyone, dropped)
            and not gives(state, other, :everyone, dropped)
            and choice.is_no_later(state, dropped, passed)
        }
      }
    } by {
      share_is_small(share_of(other, phone))
      larger = with_piece(other, phone, id)
      piece_goes_back(was, state, other, larger, phone, id)
      prove finishes(was, larger, passed)
    }
  }
}
