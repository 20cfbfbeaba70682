// Moves urgent pieces from phones that are away to those that are present.
//
// It takes the pieces in order of rank, and pins each to the present phones if the others can make
// room for it. A pinned piece may still move among those phones, but never leaves them.
part of matching

pub spec fn is_as_urgent(rank: Size?, other: Size?) -> Bool {
  rank is some(first) and other is some(second) and first <= second
}

// An urgent piece is only left to a phone that's away if giving it to a present one would drop a
// piece, or hold up one that's at least as urgent.
pub spec fn favors_urgent(problem: Problem, ranks: [Size?], senders: [Size?]) -> Bool {
  ranks.size == senders.size and every piece, sender in senders {
    if ranks[piece] is not none and sender is not none and not flow.is_here(problem, sender) {
      has_to_wait(problem, ranks, senders, piece)
    }
  }
}

pub spec fn has_to_wait(problem: Problem, ranks: [Size?], senders: [Size?], piece: Int) -> Bool {
  0 <= piece < senders.size and ranks.size == senders.size and every other: List<Size?> {
    if flow.is_possible(problem, other)
        and covers_alike(other, senders)
        and flow.is_here(problem, other[piece]) {
      any held_up in 0..senders.size {
        flow.is_here(problem, senders[held_up])
          and not flow.is_here(problem, other[held_up])
          and is_as_urgent(ranks[held_up], ranks[piece])
      }
    }
  }
}

pub spec fn covers_alike(senders: [Size?], other: [Size?]) -> Bool {
  senders.size == other.size
    and every piece, sender in senders { (sender is none) == (other[piece] is none) }
}

// Rearranges `senders`. A piece is urgent if it has a rank, and the lowest rank is the most urgent.
pub fn favor_urgent(
  problem: Problem,
  senders: [Size?],
  ranks: [Size?],
  rank_count: Size,
) -> List<Size?> {
  proved require flow.is_possible(problem, senders) and ranks.size == senders.size
  claim terminates
  claim flow.is_possible(problem, result) and flow.is_about_even(problem, result)
  claim favors_urgent(problem, ranks, result)

  // It covers the same pieces, and the present phones take on as many.
  claim covers_alike(result, senders)
  claim flow.covered_now(problem, result) >= flow.covered_now(problem, senders)

  var matching = Matching.of(problem, senders)
  here = present_phones(problem)
  spec var pins = List.filled(senders.size, false)
  spec var pinned = problem
  groups = lists.positions_by_key(ranks, rank_count)
  for rank, group in groups {
    // The matching solves a narrower problem, in which the pinned pieces have no holder that's
    // away.
    invariant is_sound(pinned, matching) and is_pinned(problem, pins, pinned)
    invariant are_pinned_up_to(ranks, senders, pins, rank)
    invariant every piece in 0..ranks.size {
      if ranks[piece] is some(its) and its < rank {
        is_settled(problem, ranks, senders, pins, piece)
      }
    }

    // Those that are here already go first, so that none is handed on for another of its own rank.
    order = group.sorted_by(piece => not matching.is_sent_by(here, piece))
    prove every piece in order { piece < ranks.size and ranks[piece] == rank }

    for at, piece in order {
      invariant covers_alike(matching.senders, senders)
      invariant flow.covered_now(problem, matching.senders) >= flow.covered_now(problem, senders)
      invariant are_pinned_up_to(ranks, senders, pins, rank)
      invariant every other in 0..ranks.size {
        if (ranks[other] is some(its) and its < rank) or order[..at].has(other) {
          is_settled(problem, ranks, senders, pins, other)
        }
      }

      matching.pin(proof_only(pinned), here, piece)
      spec is_here = flow.is_here(problem, matching.senders[piece])
      proof pin_settles(problem, ranks, senders, pins, pinned, matching.senders, piece)
      spec pins = if is_here { pins.with_item_at(piece, true) } else { pins }
      spec pinned = if is_here { with_pin(pinned, piece) } else { pinned }
    }
  }

  proof pins_hold(problem, pins, pinned, matching.senders)
  evened = flow.evened_out(problem, matching.senders)
  proof settled_favors_urgent(problem, ranks, senders, pins, evened)
  evened
}

fn Matching.of(problem: Problem, senders: [Size?]) -> Matching {
  proved require flow.is_possible(problem, senders)
  claim is_sound(problem, result) and result.senders == senders

  var matching = Matching(problem)
  for piece, sender in senders {
    invariant every other, given in matching.senders {
      given == if other < piece { senders[other] } else { none }
    }

    if sender is some(phone) { matching.give(proof_only(problem), piece, phone) }
  }

  matching
}

fn present_phones(problem: Problem) -> BitSet {
  claim every phone: Size { result.has(phone) == flow.is_here(problem, phone) }

  var here = BitSet()
  for at, phone in problem.phones {
    if phone.is_present { here.add(at) }
  }

  here
}

fn Matching.is_sent_by(self, phones: BitSet, piece: Size) -> Bool {
  @senders[piece] is some(sender) and phones.has(sender)
}

// Leaves the piece with just its holders that are here, unless there's no room for it among them.
fn Matching.pin(edit self, problem: ProofOnly<Problem>, here: BitSet, piece: Size) {
  proved require is_sound(problem, self) and piece < @senders.size
  proved require every phone: Size { here.has(phone) == flow.is_here(problem, phone) }
  claim covers_alike(@senders, old @senders)
  claim flow.covered_now(problem, @senders) >= flow.covered_now(problem, old @senders)
  claim if flow.is_here(problem, @senders[piece]) {
    is_sound(with_pin(problem, piece), self)
  } else {
    is_sound(problem, self)
      and (@senders[piece] is none or has_no_room_for(with_pin(problem, piece), @senders, [piece]))
  }

  sender = @senders[piece] else return
  if here.has(sender) {
    @holders[piece].retain_all(here)
    return
  }

  holders = copy @holders[piece]
  @release(problem, piece)
  @holders[piece].retain_all(here)
  if @add(proof_only(with_pin(problem, piece)), piece) { return }

  @holders[piece] = holders
  @give(problem, piece, sender)
}
