// Why a piece that can't be pinned has to wait: the pieces that were pinned before it are at least
// as urgent, and they stay with the present phones.
part of matching

// The same problem, but this piece has only its holders that are present.
spec fn with_pin(problem: Problem, piece: Size) -> Problem {
  opaque

  require piece < problem.holders.size
  claim result.phones == problem.phones and result.holders.size == problem.holders.size
  claim every at, listed in result.holders {
    every phone: Size {
      listed.has(phone)
        == (problem.holders[at].has(phone) and (at != piece or flow.is_here(problem, phone)))
    }
  }

  present = problem.holders[piece].filter(phone => flow.is_here(problem, phone))
  Problem { phones: problem.phones, holders: problem.holders.with_item_at(piece, present) }
}

// `pinned` is the problem with each of `pins` in place.
spec fn is_pinned(problem: Problem, pins: [Bool], pinned: Problem) -> Bool {
  pinned.phones == problem.phones
    and pinned.holders.size == problem.holders.size
    and pins.size == problem.holders.size
    and every piece, listed in pinned.holders {
      every phone: Size {
        listed.has(phone)
          == (problem.holders[piece].has(phone)
            and (not pins[piece] or flow.is_here(problem, phone)))
      }
    }
}

spec fn are_pinned_up_to(ranks: [Size?], senders: [Size?], pins: [Bool], rank: Int) -> Bool {
  ranks.size == pins.size and senders.size == pins.size and every piece, has_pin in pins {
    if has_pin {
      senders[piece] is not none and ranks[piece] is some(its) and its <= rank
    }
  }
}

// The piece is left out or pinned, or else could only be here in place of a pinned one.
spec fn is_settled(
  problem: Problem,
  ranks: [Size?],
  senders: [Size?],
  pins: [Bool],
  piece: Int,
) -> Bool {
  opaque
  if not (0 <= piece < pins.size and ranks.size == pins.size and senders.size == pins.size) {
    return false
  }

  senders[piece] is none or pins[piece] or every other: List<Size?> {
    if flow.is_possible(problem, other)
        and covers_alike(other, senders)
        and flow.is_here(problem, other[piece]) {
      any held_up in 0..pins.size {
        pins[held_up]
          and not flow.is_here(problem, other[held_up])
          and is_as_urgent(ranks[held_up], ranks[piece])
      }
    }
  }
}

proof fn pins_hold(problem: Problem, pins: [Bool], pinned: Problem, senders: [Size?]) {
  require is_pinned(problem, pins, pinned)
  claim flow.is_possible(pinned, senders)
    == (flow.is_possible(problem, senders) and every piece, sender in senders {
      not pins[piece] or sender is none or flow.is_here(problem, sender)
    })
}

// `now` is the assignment after an attempt to pin the piece.
proof fn pin_settles(
  problem: Problem,
  ranks: [Size?],
  senders: [Size?],
  pins: [Bool],
  pinned: Problem,
  now: [Size?],
  piece: Size,
) {
  require is_pinned(problem, pins, pinned), covers_alike(now, senders), piece < pins.size
  require ranks.size == pins.size
  require ranks[piece] is some(rank) and are_pinned_up_to(ranks, senders, pins, rank)
  require flow.is_here(problem, now[piece])
    or now[piece] is none
    or has_no_room_for(with_pin(pinned, piece), now, [piece])

  spec more = pins.with_item_at(piece, true)
  claim is_pinned(problem, more, with_pin(pinned, piece))
  claim is_settled(problem, ranks, senders, more, piece)
  claim flow.is_here(problem, now[piece]) or is_settled(problem, ranks, senders, pins, piece)
  claim every other in 0..pins.size {
    if is_settled(problem, ranks, senders, pins, other) {
      is_settled(problem, ranks, senders, more, other)
    }
  }
}

proof fn settled_favors_urgent(
  problem: Problem,
  ranks: [Size?],
  senders: [Size?],
  pins: [Bool],
  last: [Size?],
) {
  require covers_alike(last, senders), ranks.size == last.size, pins.size == last.size
  require every piece, sender in last {
    (not pins[piece] or flow.is_here(problem, sender))
      and (ranks[piece] is none or is_settled(problem, ranks, senders, pins, piece))
  }

  claim favors_urgent(problem, ranks, last)
}
