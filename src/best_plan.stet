// What makes a plan a best one (`is_best`), and what follows from that. None of this runs.
part of plan

// How claims see a plan: each phone's share, by its name.
pub type Plan = SpecMap<Text, List<PieceId>>

pub spec fn share_of(plan: Plan, phone: Str) -> [PieceId] { plan.get(phone) else [] }

// Each phone's share has only needed pieces that it offers, and no more than its owner can pay for.
pub spec fn fits(state: State, plan: Plan) -> Bool {
  every phone: Text {
    share = share_of(plan, phone)
    share.size <= state.room_left(phone)
      and lists.has_no_repeats(share)
      and every id in share { state.is_needed(id) and state.offers(phone, id) }
  }
}

pub type Group = everyone | those_present

spec fn is_member(state: State, group: Group, phone: Str) -> Bool {
  group is :everyone or state.is_present(phone)
}

// The plan gives this piece to a phone in the group.
pub spec fn gives(state: State, plan: Plan, group: Group, id: PieceId) -> Bool {
  any phone: Text {
    is_member(state, group, phone) and share_of(plan, phone).has(id)
  }
}

// `plan` gives the group every piece that `other` does.
pub spec fn includes(state: State, group: Group, plan: Plan, other: Plan) -> Bool {
  every id: PieceId {
    if gives(state, other, group, id) { gives(state, plan, group, id) }
  }
}

// Under `whole`, a piece that the plan leaves out is one that it's meant to.
pub spec fn is_aimed_at(state: State, plan: Plan, id: PieceId) -> Bool {
  state.aim is :pieces or gives(state, plan, :everyone, id)
}

spec fn keeps_to(state: State, plan: Plan, other: Plan) -> Bool {
  every id: PieceId {
    if gives(state, other, :everyone, id) { is_aimed_at(state, plan, id) }
  }
}

// However the shares were rearranged, the group couldn't take on another piece that's aimed at
// without dropping one.
pub spec fn is_full(state: State, plan: Plan, group: Group) -> Bool {
  opaque
  every other: Plan {
    if fits(state, other) and keeps_to(state, plan, other) and includes(state, group, other, plan) {
      includes(state, group, plan, other)
    }
  }
}

// The plan has all the needed pieces of this piece's record.
pub spec fn finishes(state: State, plan: Plan, id: PieceId) -> Bool {
  every other: PieceId {
    if state.is_needed_with(id, other) { gives(state, plan, :everyone, other) }
  }
}

// Any plan that finished this piece's record would have to drop a piece that comes before it.
pub spec fn is_out_of_reach(state: State, plan: Plan, id: PieceId) -> Bool {
  every other: Plan {
    if fits(state, other) and finishes(state, other, id) {
      any dropped: PieceId {
        gives(state, plan, :everyone, dropped)
          and not gives(state, other, :everyone, dropped)
          and choice.is_no_later(state, dropped, id)
      }
    }
  }
}

// The plan finishes each record that it has a piece of, and only passes over one that's out of
// reach.
pub spec fn has_chosen_records(state: State, plan: Plan) -> Bool {
  opaque
  every id: PieceId {
    if gives(state, plan, :everyone, id) {
      finishes(state, plan, id)
    } else {
      not state.is_needed(id) or is_out_of_reach(state, plan, id)
    }
  }
}

spec fn has_no_overlap(plan: Plan) -> Bool {
  every phone: Text {
    every other: Text {
      every id in share_of(plan, phone) { other == phone or not share_of(plan, other).has(id) }
    }
  }
}

// `other` is another way to share out just the pieces that the plan has.
spec fn rearranges(state: State, plan: Plan, other: Plan) -> Bool {
  fits(state, other)
    and has_no_overlap(other)
    and includes(state, :everyone, plan, other)
    and includes(state, :everyone, other, plan)
}

// The plan gives this piece to a phone that's present, and `other` doesn't.
spec fn holds_up(state: State, plan: Plan, other: Plan, id: PieceId) -> Bool {
  gives(state, plan, :those_present, id) and not gives(state, other, :those_present, id)
}

// If the plan holds up a named record's piece that `other` doesn't, then `other` holds up one
// that's at least as urgent.
spec fn is_as_prompt(state: State, plan: Plan, other: Plan) -> Bool {
  every id: PieceId {
    if choice.rank_of(state, id) is not none and holds_up(state, other, plan, id) {
      any urgent: PieceId {
        holds_up(state, plan, other, urgent) and choice.is_as_urgent(state, urgent, id)
      }
    }
  }
}

// No piece of a named record waits for a phone that's away, if the plan could give it to one that's
// present without holding up a piece that's at least as urgent.
pub spec fn favors_named(state: State, plan: Plan) -> Bool {
  opaque
  every other: Plan {
    if rearranges(state, plan, other) { is_as_prompt(state, plan, other) }
  }
}

pub spec fn is_best(state: State, plan: Plan) -> Bool {
  opaque
  fits(state, plan)
    and has_no_overlap(plan)
    and is_full(state, plan, :everyone)
    and is_full(state, plan, :those_present)
    and (state.aim is :pieces or (has_chosen_records(state, plan) and favors_named(state, plan)))
}

// A best plan never waits for a phone that can't sign in.
pub proof fn gives_nothing_without_token(state: State, plan: Plan, phone: Text) {
  require is_best(state, plan), not state.has_token(phone)
  claim share_of(plan, phone).size == 0
}

// If the phones that can sign in can cover all the needed pieces between them, a best plan covers
// them all.
pub proof fn covers_all_if_any_does(state: State, plan: Plan, other: Plan) {
  require is_best(state, plan), fits(state, other)
  require every id: PieceId {
    if state.is_needed(id) { gives(state, other, :everyone, id) }
  }

  claim every id: PieceId {
    if state.is_needed(id) { gives(state, plan, :everyone, id) }
  }

  prove includes(state, :everyone, other, plan)
}

// The phones can cover the rest of this piece's record.
pub spec fn can_finish(state: State, id: PieceId) -> Bool {
  any plan: Plan { fits(state, plan) and finishes(state, plan, id) }
}

// If the record that comes first can be finished at all, no other record takes its room.
pub proof fn first_record_is_chosen(state: State, plan: Plan, id: PieceId) {
  require is_best(state, plan), state.aim is :whole, state.is_needed(id), can_finish(state, id)
  require every other: PieceId {
    if state.is_needed(other) and choice.is_no_later(state, other, id) {
      state.is_needed_with(id, other)
    }
  }

  claim finishes(state, plan, id)

  prove not is_out_of_reach(state, plan, id)
}

// If the present phones could send all of the first named record, with every other piece still
// covered, none of it is left to a phone that's away.
pub proof fn first_named_is_here(state: State, plan: Plan, other: Plan, id: PieceId) {
  require is_best(state, plan), state.aim is :whole, rearranges(state, plan, other)
  require state.is_needed(id), choice.rank_of(state, id) == 0
  require every piece: PieceId {
    if state.is_needed(piece) and choice.rank_of(state, piece) == 0 {
      gives(state, other, :those_present, piece)
    }
  }

  claim gives(state, plan, :those_present, id)

  prove is_as_prompt(state, plan, other)
}

// Each needed piece that's aimed at, and that this phone offers, is in the share of another phone
// that's present.
pub spec fn is_left_to_others(state: State, plan: Plan, phone: Str) -> Bool {
  every id: PieceId {
    if state.is_needed(id) and is_aimed_at(state, plan, id) and state.offers(phone, id) {
      any other: Text {
        other != phone and state.is_present(other) and share_of(plan, other).has(id)
      }
    }
  }
}
