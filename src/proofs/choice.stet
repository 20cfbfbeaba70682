// Why the records' places follow the order, and why the flow covers all that was chosen.
part of choice

spec fn are_places(state: State, ids: [PieceId], places: [Size]) -> Bool {
  places.size == ids.size and every a, first in ids {
    every b, second in ids {
      (places[a] == places[b]) == state.is_needed_with(first, second)
        and if places[a] <= places[b] { is_no_later(state, first, second) }
    }
  }
}

spec fn key_for(state: State, name: RecordName, needed: Int) -> Int {
  if state.ranks.row(name) is some(rank) { return rank - pieces.max_pieces }
  needed * pieces.max_pieces + (state.records.row(name)?.first_piece else 0)
}

proof fn keys_are_in_order(
  state: State,
  first: PieceId,
  second: PieceId,
  name: RecordName,
  other: RecordName,
) {
  require state.missing.row(first)?.record == name, state.missing.row(second)?.record == other
  claim if key_for(state, name, need_of(state, first))
      <= key_for(state, other, need_of(state, second)) {
    is_no_later(state, first, second)
  }
}

spec fn listed_below(state: State, ids: [PieceId], id: PieceId, end: Int) -> Int {
  ids.count(other => other < end and state.is_needed_with(id, other))
}

proof fn all_are_listed(state: State, ids: [PieceId], id: PieceId, end: Int) {
  require lists_needed(state, ids), 0 <= end <= pieces.max_pieces
  claim listed_below(state, ids, id, end) == need_below(state, id, end)
  decreases end

  if end > 0 { all_are_listed(state, ids, id, end - 1) }
}

proof fn names_are_listed(
  state: State,
  ids: [PieceId],
  names: [RecordName],
  id: PieceId,
  name: RecordName,
) {
  require names.size == ids.size
  require every at, other in ids { state.is_needed_with(id, other) == (names[at] == name) }
  claim names.count_of(name) == listed_below(state, ids, id, pieces.max_pieces)

  if ids.size > 0 {
    names_are_listed(state, ids[..ids.size - 1], names[..ids.size - 1], id, name)
  }
}

proof fn count_is_need(
  state: State,
  ids: [PieceId],
  names: [RecordName],
  id: PieceId,
  name: RecordName,
) {
  require lists_needed(state, ids), names.size == ids.size, state.missing.row(id)?.record == name
  require every at, other in ids { state.missing.row(other)?.record == names[at] }
  claim names.count_of(name) == need_of(state, id)

  names_are_listed(state, ids, names, id, name)
  all_are_listed(state, ids, id, pieces.max_pieces)
}

// A record that needs only pieces that it needed before needs no more of them than it did.
pub proof fn needs_no_more(state: State, was: State, id: PieceId) {
  require every other: PieceId {
    if state.is_needed_with(id, other) { was.is_needed_with(id, other) }
  }

  claim need_of(state, id) <= need_of(was, id)
}

spec fn is_narrowed(full: Problem, narrowed: Problem, chosen: [Size?]) -> Bool {
  narrowed.phones == full.phones
    and narrowed.holders.size == chosen.size
    and full.holders.size == chosen.size
    and every at, sender in chosen {
      if sender is none {
        narrowed.holders[at].size == 0
      } else {
        narrowed.holders[at] == full.holders[at]
      }
    }
}

proof fn narrowing_keeps(full: Problem, narrowed: Problem, chosen: [Size?], senders: [Size?]) {
  require is_narrowed(full, narrowed, chosen)
  claim flow.is_possible(narrowed, senders)
    == (flow.is_possible(full, senders) and is_within(senders, chosen))
  claim flow.covered_now(narrowed, senders) == flow.covered_now(full, senders)
  claim if flow.is_possible(narrowed, senders) and flow.is_about_even(narrowed, senders) {
    flow.is_about_even(full, senders)
  }
}

proof fn places_give_choice(
  state: State,
  ids: [PieceId],
  problem: Problem,
  places: [Size],
  chosen: [Size?],
  senders: [Size?],
) {
  require are_places(state, ids, places), chosen.size == ids.size
  require is_within(senders, chosen), is_within(chosen, senders)
  require every a, first in places {
    every b, second in places {
      first != second or (chosen[a] is none) == (chosen[b] is none)
    }
  }

  require every at, place in places {
    chosen[at] is not none or matching.is_blocked(problem, places, chosen, place)
  }

  claim is_choice(state, ids, problem, senders)
}

proof fn ranks_give_favor(
  state: State,
  ids: [PieceId],
  problem: Problem,
  ranks: [Size?],
  senders: [Size?],
) {
  require ranks.size == ids.size, matching.favors_urgent(problem, ranks, senders)
  require every at, id in ids { ranks[at] == rank_of(state, id) }
  claim favors_named(state, ids, problem, senders)
}

proof fn narrowing_keeps_favor(
  state: State,
  ids: [PieceId],
  full: Problem,
  narrowed: Problem,
  chosen: [Size?],
  senders: [Size?],
) {
  require is_narrowed(full, narrowed, chosen), is_within(senders, chosen)
  require favors_named(state, ids, narrowed, senders)
  claim favors_named(state, ids, full, senders)
}
