// Why the rounds end: each gives the group at least one more piece. Some phone that was reached has
// room, so a piece moves to it, which leaves room at a phone that was reached earlier, and so on
// back to an open piece.
part of flow

spec fn depth_at(depths: [Int], sender: Size?) -> Int {
  if sender is some(phone) { depths.get(phone) else 0 } else { 0 }
}

// The search lists a piece only once, and only if it's open or its sender has been reached.
spec fn is_walk(group: [Bool], senders: [Size?], pieces: [Size], depths: [Int]) -> Bool {
  depths.size == group.size
    and lists.has_no_repeats(pieces)
    and (every phone, depth in depths { depth == 0 or (depth > 0 and group[phone]) })
    and every piece in pieces {
      piece < senders.size and not is_unreached(group, depths, senders[piece])
    }
}

// Each phone that was reached holds a piece that it could take over, which is listed before its
// own.
spec fn has_parents(
  problem: Problem,
  group: [Bool],
  senders: [Size?],
  pieces: [Size],
  depths: [Int],
  parents: [Int],
) -> Bool {
  parents.size == depths.size
    and senders.size == problem.holders.size
    and (every phone, parent in parents {
      if depths[phone] > 0 {
        0 <= parent < pieces.size
          and pieces[parent] < senders.size
          and problem.holders[pieces[parent]].has(phone)
          and depth_at(depths, senders[pieces[parent]]) < depths[phone]
      }
    })
    and every at, piece in pieces {
      if piece < senders.size and senders[piece] is some(phone) and is_in(group, phone) {
        phone < parents.size and parents[phone] < at
      }
    }
}

// A phone with room was reached through one of the first `end` pieces.
spec fn has_room_before(problem: Problem, found: Search, loads: [Int], end: Int) -> Bool {
  found.depths.size == loads.size
    and found.parents.size == loads.size
    and problem.phones.size == loads.size
    and any phone in 0..loads.size {
      found.depths[phone] > 0
        and loads[phone] < problem.phones[phone].room
        and found.parents[phone] < end
    }
}

proof fn few_pieces(pieces: [Size], count: Int) {
  require count >= 0, lists.has_no_repeats(pieces), every piece in pieces { piece < count }
  claim pieces.size <= count

  pigeonhole_in_range(pieces, piece => piece, 0, count)
}

// Evening out ends too, since this falls whenever a piece moves to a phone with at least two fewer.
spec fn spread(loads: [Int]) -> Int { loads.sum(load => load * load) }
