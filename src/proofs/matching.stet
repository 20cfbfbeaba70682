// Why a search that fails is the last word: the phones that it reached are full, with pieces that
// no other phone holds.
part of matching

spec fn is_sound(problem: Problem, matching: Matching) -> Bool {
  count = problem.phones.size
  flow.is_possible(problem, matching.senders)
    and matching.holders.size == problem.holders.size
    and (every piece, held in matching.holders {
      every phone: Size { held.has(phone) == problem.holders[piece].has(phone) }
    })
    and matching.phones == problem.phones
    and matching.loads.size == count
    and (every phone, load in matching.loads { load == flow.load_of(matching.senders, phone) })
    and matching.given.size == count
    and matching.links.size == count
    and matching.cursors.size == count
    and (every giver, row in matching.cursors {
      row.size == count and every cursor in row { cursor <= matching.given[giver].size }
    })
    and every piece, sender in matching.senders {
      if sender is some(giver) {
        every taker in problem.holders[piece] { can_find(matching, giver, taker, piece) }
      }
    }
}

spec fn can_find(matching: Matching, giver: Int, taker: Int, piece: Int) -> Bool {
  0 <= giver < matching.links.size
    and giver < matching.given.size
    and giver < matching.cursors.size
    and 0 <= taker < matching.cursors[giver].size
    and matching.links[giver].has(taker)
    and any at in 0..matching.given[giver].size {
      at >= matching.cursors[giver][taker] and matching.given[giver][at] == piece
    }
}

spec fn is_sent(senders: [Size?], piece: Int) -> Bool {
  0 <= piece < senders.size and senders[piece] is not none
}

// No assignment covers these pieces as well as those that `senders` does.
spec fn has_no_room_for(problem: Problem, senders: [Size?], pieces: [Size]) -> Bool {
  every other: List<Size?> {
    if flow.is_possible(problem, other) {
      any piece in 0..other.size {
        other[piece] is none and (is_sent(senders, piece) or pieces.has(piece))
      }
    }
  }
}

// Every holder of this piece has been reached.
spec fn is_enclosed(problem: Problem, reached: BitSet, piece: Int) -> Bool {
  0 <= piece < problem.holders.size and every phone in problem.holders[piece] { reached.has(phone) }
}

// The phone is full, and can only hand its pieces to phones that have been reached.
spec fn is_dead_end(problem: Problem, senders: [Size?], reached: BitSet, phone: Int) -> Bool {
  0 <= phone < problem.phones.size
    and flow.load_of(senders, phone) >= problem.phones[phone].room
    and every piece, sender in senders {
      if sender is some(giver) and giver == phone { is_enclosed(problem, reached, piece) }
    }
}

// Each phone that was reached holds its piece in `via`, which is the new one or a reached phone's.
spec fn is_trail(
  problem: Problem,
  senders: [Size?],
  reached: BitSet,
  via: [Size],
  piece: Int,
) -> Bool {
  via.size == problem.phones.size and senders.size == problem.holders.size and every phone: Size {
    if reached.has(phone) {
      phone < via.size
        and via[phone] < senders.size
        and problem.holders[via[phone]].has(phone)
        and if senders[via[phone]] is some(giver) {
          reached.has(giver)
        } else {
          via[phone] == piece
        }
    }
  }
}

// What a search for room for `piece` has found. A phone is deeper than the one it was reached from.
spec data Trail { piece: Int, reached: BitSet, depths: List<Int> }

// From any phone that's no deeper than `limit`, following `via` leads to a shallower one.
spec fn leads_back(
  senders: [Size?],
  reached: BitSet,
  via: [Size],
  depths: [Int],
  limit: Int,
) -> Bool {
  depths.size == via.size and every phone, depth in depths {
    depth >= 0
      and if reached.has(phone)
          and depth <= limit
          and senders.get(via[phone]) is some(some(giver)) {
            giver < depths.size and depths[giver] < depth
          }
  }
}

spec fn is_reached(reached: BitSet, end: Int, sender: Size?) -> Bool {
  sender is some(phone) and phone < end and reached.has(phone)
}

// How many pieces the reached phones before `end` send between them.
spec fn carried(reached: BitSet, end: Int, senders: [Size?]) -> Int {
  senders.count(sender => is_reached(reached, end, sender))
}

proof fn one_more_phone(reached: BitSet, phone: Size, senders: [Size?]) {
  claim carried(reached, phone + 1, senders)
    == carried(reached, phone, senders)
      + if reached.has(phone) { flow.load_of(senders, phone) } else { 0 }

  if senders.size > 0 { one_more_phone(reached, phone, senders[..senders.size - 1]) }
}

proof fn full_phones_carry_most(
  problem: Problem,
  reached: BitSet,
  ours: [Size?],
  other: [Size?],
  end: Int,
) {
  require 0 <= end <= problem.phones.size, flow.is_possible(problem, other)
  require every at, phone in problem.phones {
    not reached.has(at) or flow.load_of(ours, at) >= phone.room
  }

  claim carried(reached, end, other) <= carried(reached, end, ours)
  decreases end

  if end > 0 {
    full_phones_carry_most(problem, reached, ours, other, end - 1)
    one_more_phone(reached, end - 1, ours)
  }
}

proof fn more_is_larger(reached: BitSet, end: Int, ours: [Size?], other: [Size?], extra: Int) {
  require ours.size == other.size
  require every at, sender in ours {
    if is_reached(reached, end, sender) { is_reached(reached, end, other[at]) }
  }

  claim carried(reached, end, ours) <= carried(reached, end, other)
  claim if 0 <= extra < ours.size
      and ours[extra] is none
      and is_reached(reached, end, other[extra]) {
    carried(reached, end, ours) < carried(reached, end, other)
  }

  if ours.size > 0 {
    more_is_larger(reached, end, ours[..ours.size - 1], other[..ours.size - 1], extra)
  }
}

proof fn dead_ends_leave_no_room(problem: Problem, senders: [Size?], reached: BitSet, piece: Size) {
  require flow.is_possible(problem, senders), is_enclosed(problem, reached, piece)
  require not is_sent(senders, piece)
  require every phone: Size {
    if reached.has(phone) { is_dead_end(problem, senders, reached, phone) }
  }

  claim has_no_room_for(problem, senders, [piece])

  prove every other: List<Size?> {
    if flow.is_possible(problem, other)
        and every at, sender in senders { sender is none or other[at] is not none } {
      other[piece] is none
    }
  } by {
    more_is_larger(reached, problem.phones.size, senders, other, piece)
    full_phones_carry_most(problem, reached, senders, other, problem.phones.size)
  }
}
