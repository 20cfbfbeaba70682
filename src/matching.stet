// Finds which groups of pieces the phones can cover, taking the groups in order. As in flow.stet,
// phones and pieces are positions in lists.
//
// A maximum flow for each group would take hours at the largest size. So this keeps one assignment,
// and adds a piece at a time. Its search for room goes from phone to phone, so that one which fails
// doesn't cost a pass over the pieces.
part urgency, proofs/matching, proofs/urgency

import bitset { BitSet }
import ./flow { Problem }
import ./lists

type Matching {
  holders: List<BitSet>,  // By piece.
  senders: List<Size?>,   // By piece. The rest are by phone.
  phones: List<flow.Phone>,
  loads: List<Int>,
  given: List<List<Size>>,  // Each piece that it has been given, even if that has since left it.

  // `links[giver]` has every phone that could take over one of its pieces, and perhaps some that no
  // longer could. `cursors[giver][taker]` is where to look for such a piece in `given[giver]`.
  links: List<BitSet>,
  cursors: List<List<Size>>,
}

// No assignment covers the group in this place, along with the earlier ones that `senders` covers.
pub spec fn is_blocked(problem: Problem, places: [Size], senders: [Size?], place: Int) -> Bool {
  places.size == senders.size and every other: List<Size?> {
    if flow.is_possible(problem, other) {
      any piece in 0..places.size {
        piece < other.size
          and other[piece] is none
          and (places[piece] == place or (places[piece] < place and senders[piece] is not none))
      }
    }
  }
}

// `places[piece]` is the place of that piece's group in the order. A group gets senders if the
// phones can cover all of it together with the earlier groups that did, and otherwise none of its
// pieces does.
pub fn choose(problem: Problem, places: [Size], place_count: Size) -> List<Size?> {
  proved require places.size == problem.holders.size
    and every place in places { place < place_count }
  claim terminates
  claim flow.is_possible(problem, result)
  claim every a, first in places {
    every b, second in places {
      first != second or (result[a] is none) == (result[b] is none)
    }
  }

  claim every piece, place in places {
    result[piece] is not none or is_blocked(problem, places, result, place)
  }

  var matching = Matching(problem)
  groups = lists.positions_by_key(places.map(place => some(place)), place_count)
  prove every place, group in groups {
    every piece in 0..places.size { group.has(piece) == (places[piece] == place) }
  }

  for now, group in groups {
    invariant every piece, place in places { place < now or matching.senders[piece] is none }

    invariant every piece, place in places {
      place >= now
        or matching.senders[piece] is not none
        or is_blocked(problem, places, matching.senders, place)
    }

    spec earlier = matching.senders
    matching.add_group(problem, group)
    prove every place in 0..now {
      if is_blocked(problem, places, earlier, place) {
        is_blocked(problem, places, matching.senders, place)
      }
    }
  }

  matching.senders
}

fn Matching.new(problem: Problem) -> Matching {
  claim is_sound(problem, result) and every sender in result.senders { sender is none }

  count = problem.phones.size
  Matching {
    holders: problem.holders.map(listed => BitSet.of(listed)),
    senders: List.filled(problem.holders.size, none),
    phones: problem.phones,
    loads: List.filled(count, 0),
    given: List.filled(count, List<Size>()),
    links: List.filled(count, BitSet()),
    cursors: List.filled(count, List.filled(count, 0)),
  }
}

fn Matching.add_group(edit self, problem: Problem, group: [Size]) {
  proved require is_sound(problem, self) and lists.has_no_repeats(group)
  proved require every piece in group { piece < @senders.size and @senders[piece] is none }
  claim is_sound(problem, self)
  claim every piece in 0..@senders.size {
    group.has(piece) or is_sent(@senders, piece) == is_sent(old @senders, piece)
  }

  claim (every piece in group { is_sent(@senders, piece) })
    or (has_no_room_for(problem, old @senders, group)
      and every piece in group { not is_sent(@senders, piece) })

  for at, piece in group {
    invariant every other in 0..@senders.size {
      is_sent(@senders, other) == (is_sent(old @senders, other) or group[..at].has(other))
    }

    if @add(proof_only(problem), piece) { continue }

    // The pieces that moved to make room can stay where they are.
    prove has_no_room_for(problem, old @senders, group)
    for done, added in group[..at] {
      invariant every other in 0..@senders.size {
        is_sent(@senders, other)
          == (is_sent(old @senders, other) or any i in done..at { group[i] == other })
      }

      @release(proof_only(problem), added)
    }

    return
  }
}

// Finds a sender for one more piece, by a breadth-first search from its holders for a phone with
// room. `via[phone]` is the piece that this phone would take on.
fn Matching.add(edit self, problem: ProofOnly<Problem>, piece: Size) -> Bool {
  proved require is_sound(problem, self) and piece < @senders.size and @senders[piece] is none
  claim is_sound(problem, self)
  claim every other in 0..@senders.size {
    is_sent(@senders, other) == (is_sent(old @senders, other) or (result and other == piece))
  }

  claim result or (has_no_room_for(problem, old @senders, [piece]) and @senders == old @senders)
  claim flow.covered_now(problem, @senders) >= flow.covered_now(problem, old @senders)

  var reached = copy @holders[piece], done: Size = 0
  var queue = reached.list(), via = List.filled(@phones.size, piece)
  spec var depths = List.filled(problem.phones.size, 0)
  while done < queue.size {
    // If the queue runs out, this is true of every phone that was reached, so there's no room.
    invariant done <= queue.size
      and every at in 0..done { is_dead_end(problem, @senders, reached, queue[at]) }
    invariant lists.has_no_repeats(queue) and leads_back(@senders, reached, via, depths, done)
    invariant every depth in depths { 0 <= depth <= done }
    decreases @phones.size - done

    proof pigeonhole_in_range(queue, phone => phone, 0, problem.phones.size)
    phone = queue[done]
    if @loads[phone] < @phones[phone].room {
      @pass_back(problem, proof_only(Trail { piece, reached, depths }), via, phone)
      return true
    }

    takers = unreached(@links[phone], reached)
    spec earlier = reached
    for seen, taker in takers {
      invariant is_sound(problem, self) and identical(@senders, old @senders)
      invariant is_trail(problem, @senders, reached, via, piece)
      invariant every other: Size { reached.has(other) == queue.has(other) }
      invariant every other: Size {
        if earlier.has(other) { reached.has(other) }
      }

      invariant done < queue.size and queue[done] == phone and depths[phone] <= done
      invariant lists.has_no_repeats(queue) and leads_back(@senders, reached, via, depths, done + 1)
      invariant every i in seen..takers.size { not reached.has(takers[i]) }
      invariant every at in 0..done { is_dead_end(problem, @senders, earlier, queue[at]) }
      invariant every other, sender in @senders {
        if sender == phone {
          every holder in problem.holders[other] {
            reached.has(holder) or any i in seen..takers.size { takers[i] == holder }
          }
        }
      }

      via[taker] = @piece_to_move(problem, phone, taker) else continue
      spec depths[taker] = done + 1
      reached.add(taker)
      queue.push(taker)
    }

    done += 1
  }

  proof dead_ends_leave_no_room(problem, @senders, reached, piece)
  false
}

fn unreached(phones: BitSet, reached: BitSet) -> List<Size> {
  claim lists.has_no_repeats(result)
  claim every phone: Size {
    result.has(phone) == (phones.has(phone) and not reached.has(phone))
  }

  // Most phones lead nowhere new, and this saves making two lists to find that out.
  if reached.has_all(phones) { return [] }
  var rest = copy phones
  rest.remove_all(reached)
  rest.list()
}

// Returns one of the giver's pieces that the taker holds. It never looks again at one that it has
// gone past, unless the giver is given that piece again.
fn Matching.piece_to_move(
  edit self,
  problem: ProofOnly<Problem>,
  giver: Size,
  taker: Size,
) -> Size? {
  proved require is_sound(problem, self)
  claim is_sound(problem, self) and identical(@senders, old @senders)
  claim if result is some(piece) {
    piece < @senders.size and @senders[piece] == giver and problem.holders[piece].has(taker)
  } else {
    every piece, sender in @senders { sender != giver or not problem.holders[piece].has(taker) }
  }

  while @cursors[giver][taker] < @given[giver].size {
    decreases @given[giver].size - @cursors[giver][taker]

    piece = @given[giver][@cursors[giver][taker]]
    if @senders[piece] == giver and @holders[piece].has(taker) { return piece }
    @cursors[giver][taker] += 1
  }

  @links[giver].remove(taker)
  none
}

// Each phone on the path takes a piece from the one before, and the first takes the new piece.
fn Matching.pass_back(
  edit self,
  problem: ProofOnly<Problem>,
  trail: ProofOnly<Trail>,
  via: [Size],
  last: Size,
) {
  proved require is_sound(problem, self)
    and is_trail(problem, @senders, trail.reached, via, trail.piece)
  proved require trail.reached.has(last) and @loads[last] < problem.phones[last].room
  proved require trail.depths.size == via.size
    and leads_back(@senders, trail.reached, via, trail.depths, trail.depths[last])
  claim is_sound(problem, self)
  claim every other in 0..@senders.size {
    is_sent(@senders, other) == (is_sent(old @senders, other) or other == trail.piece)
  }

  claim flow.covered_now(problem, @senders) >= flow.covered_now(problem, old @senders)

  var taker = last
  loop {
    invariant is_sound(problem, self)
      and is_trail(problem, @senders, trail.reached, via, trail.piece)
    invariant every other in 0..@senders.size {
      is_sent(@senders, other) == is_sent(old @senders, other)
    }

    invariant leads_back(@senders, trail.reached, via, trail.depths, trail.depths[taker])
    invariant flow.covered_now(problem, @senders) + Int(flow.is_here(problem, taker))
      >= flow.covered_now(problem, old @senders)
    decreases trail.depths[taker]

    piece = via[taker]
    giver = @senders[piece]
    @give(problem, piece, taker)
    taker = giver else return
  }
}

fn Matching.give(edit self, problem: ProofOnly<Problem>, piece: Size, taker: Size) {
  proved require is_sound(problem, self)
    and piece < @senders.size
    and problem.holders[piece].has(taker)
  proved require @loads[taker] < problem.phones[taker].room
  claim is_sound(problem, self) and @senders == (old @senders).with_item_at(piece, taker)
  claim if (old @senders)[piece] is some(giver) { @loads[giver] < problem.phones[giver].room }

  @release(problem, piece)
  @senders[piece] = taker
  @loads[taker] += 1
  @given[taker].push(piece)
  @links[taker].add_all(@holders[piece])
}

fn Matching.release(edit self, problem: ProofOnly<Problem>, piece: Size) {
  proved require is_sound(problem, self) and piece < @senders.size
  claim is_sound(problem, self) and @senders == (old @senders).with_item_at(piece, none)

  if @senders[piece] is some(giver) { @loads[giver] -= 1 }
  @senders[piece] = none
}
