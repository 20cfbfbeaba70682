// Which records the plan goes for when its aim is `whole`.
part proofs/choice

import ./flow { Problem }
import ./lists
import ./matching
import ./pieces { PieceId, RecordName }
import ./state { State }

// The first piece's record is the second's, or comes before it in the order. The named records come
// first. The rest go by how many pieces they need, and then by which was described first.
pub spec fn is_no_later(state: State, first: PieceId, second: PieceId) -> Bool {
  match (rank_of(state, first), rank_of(state, second)) {
    (some(rank), some(other)) => rank <= other
    (some(_), none) => true
    (none, some(_)) => false
    (none, none) => need_of(state, first) < need_of(state, second)
      or (need_of(state, first) == need_of(state, second)
        and start_of(state, first) <= start_of(state, second))
  }
}

// Both pieces belong to named records, and the first's isn't named later than the second's.
pub spec fn is_as_urgent(state: State, first: PieceId, second: PieceId) -> Bool {
  rank_of(state, first) is some(rank) and rank_of(state, second) is some(other) and rank <= other
}

// These three describe the record that a missing piece belongs to.
pub spec fn rank_of(state: State, id: PieceId) -> Int? {
  state.ranks.row((try state.missing.row(id)).record)
}

pub spec fn start_of(state: State, id: PieceId) -> Int {
  piece = state.missing.row(id) else return 0
  state.records.row(piece.record)?.first_piece else 0
}

pub spec fn need_of(state: State, id: PieceId) -> Int { need_below(state, id, pieces.max_pieces) }

spec fn need_below(state: State, id: PieceId, end: Int) -> Int {
  opaque
  last = PieceId.of(end - 1) else return 0
  need_below(state, id, end - 1) + if state.is_needed_with(id, last) { 1 } else { 0 }
}

// Each record's pieces all have senders, or else none does. In that case no assignment covers them
// together with those that have senders and come before them.
pub spec fn is_choice(state: State, ids: [PieceId], problem: Problem, senders: [Size?]) -> Bool {
  senders.size == ids.size
    and (every a, first in ids {
      every b, second in ids {
        if state.is_needed_with(first, second) { (senders[a] is none) == (senders[b] is none) }
      }
    })
    and every at, id in ids {
      senders[at] is not none or is_blocked(state, ids, problem, senders, id)
    }
}

pub spec fn is_blocked(
  state: State,
  ids: [PieceId],
  problem: Problem,
  senders: [Size?],
  id: PieceId,
) -> Bool {
  senders.size == ids.size and every other: List<Size?> {
    if flow.is_possible(problem, other) {
      any at in 0..ids.size {
        at < other.size
          and other[at] is none
          and (state.is_needed_with(id, ids[at])
            or (senders[at] is not none and is_no_later(state, ids[at], id)))
      }
    }
  }
}

// `other` covers no piece that `senders` doesn't.
pub spec fn is_within(other: [Size?], senders: [Size?]) -> Bool {
  other.size == senders.size
    and every at, sender in senders { sender is not none or other[at] is none }
}

// Another assignment of the same pieces can only bring a named record's piece to a present phone by
// holding up one that's at least as urgent.
pub spec fn favors_named(state: State, ids: [PieceId], problem: Problem, senders: [Size?]) -> Bool {
  opaque
  senders.size == ids.size and every other: List<Size?> {
    if flow.is_possible(problem, other) and matching.covers_alike(other, senders) {
      every at, id in ids {
        if rank_of(state, id) is not none
            and flow.is_here(problem, other[at])
            and not flow.is_here(problem, senders[at]) {
          any held_up in 0..ids.size {
            flow.is_here(problem, senders[held_up])
              and not flow.is_here(problem, other[held_up])
              and is_as_urgent(state, ids[held_up], id)
          }
        }
      }
    }
  }
}

// Like `flow.assign`, but for the chosen records alone. `ids` has the problem's pieces.
pub fn assign(state: State, ids: [PieceId], take problem: Problem) -> List<Size?> {
  proved require lists_needed(state, ids) and problem.holders.size == ids.size
  claim flow.is_possible(old problem, result) and flow.is_about_even(old problem, result)
  claim is_choice(state, ids, old problem, result) and favors_named(state, ids, old problem, result)

  // No other way to share those pieces out gives more to the phones that are present.
  claim every other: List<Size?> {
    if flow.is_possible(old problem, other) and is_within(other, result) {
      flow.covered(other) <= flow.covered(result)
        and flow.covered_now(old problem, other) <= flow.covered_now(old problem, result)
    }
  }

  spec full = problem
  (places, place_count) = places_of(state, ids)
  chosen = matching.choose(problem, places, place_count)
  narrowed = narrow(problem, chosen)

  // `chosen` shows that these pieces can all be covered, so the flow covers them too. It shares
  // them out afresh, since the matching takes no account of who's present.
  senders = flow.assign(narrowed)
  proof narrowing_keeps(full, narrowed, chosen, senders)
  prove is_within(chosen, senders)
  favored = favor_named(state, ids, narrowed, senders)
  proof narrowing_keeps(full, narrowed, chosen, favored)
  proof places_give_choice(state, ids, full, places, chosen, favored)
  proof narrowing_keeps_favor(state, ids, full, narrowed, chosen, favored)

  favored
}

// Gives the named records' pieces to the phones that are present, as far as that can be arranged.
fn favor_named(
  state: State,
  ids: [PieceId],
  problem: Problem,
  take senders: List<Size?>,
) -> List<Size?> {
  proved require flow.is_possible(problem, senders) and flow.is_about_even(problem, senders)
  proved require senders.size == ids.size
  claim flow.is_possible(problem, result) and flow.is_about_even(problem, result)
  claim favors_named(state, ids, problem, result)
  claim matching.covers_alike(result, old senders)
  claim flow.covered(result) == flow.covered(old senders)
  claim flow.covered_now(problem, result) >= flow.covered_now(problem, old senders)

  if state.ranks.size() == 0 { return senders }
  ranks = ids.map(id => state.ranks.get(state.record_of(id)).map(rank => Size(rank)))
  favored = matching.favor_urgent(problem, senders, ranks, state.ranks.size())
  proof ranks_give_favor(state, ids, problem, ranks, favored)

  favored
}

// Takes the holders away from each piece that wasn't chosen, so that the flow leaves it out.
fn narrow(take problem: Problem, chosen: [Size?]) -> Problem {
  proved require chosen.size == problem.holders.size
  claim is_narrowed(old problem, result, chosen)

  var holders = take problem.holders
  for at, sender in chosen {
    if sender is none { holders[at] = [] }
  }

  Problem { phones: take problem.phones, holders }
}

// Puts the records in order. Returns the place of each piece's record, and how many there are.
fn places_of(state: State, ids: [PieceId]) -> (List<Size>, Size) {
  proved require lists_needed(state, ids)
  claim are_places(state, ids, result.0) and every place in result.0 { place < result.1 }

  names = ids.map(id => state.record_of(id))
  var counts = Map<RecordName, Int>()
  for at, name in names {
    invariant every other: RecordName {
      (counts.get(other) else 0) == names[..at].count_of(other)
        and counts.has(other) == names[..at].has(other)
    }

    counts.increment(name)
  }

  var order = counts.keys().map(name => (name, sort_key(state, name, counts[name])))
  order.sort_by_int(((_, key)) => key)
  prove every (name, key) in order { key == key_for(state, name, names.count_of(name)) }
  var places = Map<RecordName, Size>()
  for place, (name, _) in order {
    invariant every other: RecordName {
      if places.get(other) is some(at) { at < place and order[at].0 == other }
    }

    places[name] = place
  }

  found = names.map(name => places[name])
  prove every at, id in ids { names.count_of(names[at]) == need_of(state, id) } by {
    count_is_need(state, ids, names, id, names[at])
  }

  prove every at, id in ids {
    found[at] < order.size
      and order[found[at]].0 == names[at]
      and order[found[at]].1 == key_for(state, names[at], need_of(state, id))
  }

  prove every a, first in ids {
    every b, second in ids {
      if found[a] <= found[b] { is_no_later(state, first, second) }
    }
  } by {
    keys_are_in_order(state, first, second, names[a], names[b])
  }

  (found, order.size)
}

fn sort_key(state: State, name: RecordName, needed: Int) -> Int {
  claim result == key_for(state, name, needed)

  if state.ranks.get(name) is some(rank) { return rank - pieces.max_pieces }
  first_piece = state.records.read(name, record => record.first_piece) else {
    panic("a missing piece has no record")
  }

  needed * pieces.max_pieces + first_piece
}

pub spec fn lists_needed(state: State, ids: [PieceId]) -> Bool {
  lists.has_no_repeats(ids) and every id: PieceId { ids.has(id) == state.is_needed(id) }
}
