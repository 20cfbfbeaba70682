// Assigns pieces to phones by a maximum flow, in which each piece sends one unit through a phone
// that holds it, and a phone carries no more than its room. Phones and pieces are positions in
// lists here.
//
// Each round searches outward from the pieces that nobody has taken, to the phones that hold them,
// to those phones' assigned pieces, and so on. It then passes pieces back along all of those paths
// at once, so a plan takes a few passes over the holdings and not one for each piece.
part proofs/flow, proofs/progress

import ./lists

// `room` is the number of pieces that its owner can still pay for.
pub data Phone { room: Int, is_present: Bool } where room >= 0

// `holders[piece]` lists the phones that hold that piece.
pub data Problem { phones: List<Phone>, holders: List<List<Size>> }
  where every listed in holders {
    every phone in listed { phone < phones.size }
  }

// A plan in the making. `loads[phone]` counts the pieces that have that phone as their sender.
data Draft { senders: List<Size?>, loads: List<Int> }

// `pieces` is in the order that they were reached. A phone's depth is 0 if it wasn't reached, 1 if
// it holds an open piece, 2 if it holds a piece that's assigned to such a phone, and so on.
// `parents[phone]` is the position in `pieces` of the one that it was reached through.
data Search { pieces: List<Size>, depths: List<Int>, parents: ProofOnly<List<Int>> }

// No phone is given a piece that it lacks, or more pieces than it has room for.
pub spec fn is_possible(problem: Problem, senders: [Size?]) -> Bool {
  senders.size == problem.holders.size
    and (every piece, sender in senders {
      if sender is some(phone) { problem.holders[piece].has(phone) }
    })
    and (every at, phone in problem.phones { load_of(senders, at) <= phone.room })
}

pub spec fn load_of(senders: [Size?], phone: Int) -> Int {
  senders.count(sender => sender is some(chosen) and chosen == phone)
}

pub spec fn covered(senders: [Size?]) -> Int { senders.count(sender => sender is not none) }

pub spec fn is_here(problem: Problem, sender: Size?) -> Bool {
  sender is some(at) and at < problem.phones.size and problem.phones[at].is_present
}

pub spec fn covered_now(problem: Problem, senders: [Size?]) -> Int {
  senders.count(sender => is_here(problem, sender))
}

// A present phone with room to spare has about half as many pieces, at the least, as any present
// phone that it could relieve.
pub spec fn is_about_even(problem: Problem, senders: [Size?]) -> Bool {
  every piece, sender in senders {
    if sender is some(giver) and problem.phones[giver].is_present {
      every taker in problem.holders[piece] {
        load = load_of(senders, taker)
        if problem.phones[taker].is_present and load < problem.phones[taker].room {
          load_of(senders, giver) <= 2 * load + 1
        }
      }
    }
  }
}

// Returns the phone that should send each piece. Earlier pieces get the first choice of phone.
//
// Phones that are away count too, so that a present one doesn't spend its allowance on what they
// could send later, while a piece that only it holds goes without.
pub fn assign(problem: Problem) -> List<Size?> {
  claim terminates
  claim never panics
  claim is_possible(problem, result) and is_about_even(problem, result)

  // If some assignment covers all the pieces, so does this one.
  claim every other: List<Size?> {
    if is_possible(problem, other) and other.all(sender => sender is not none) {
      result.all(sender => sender is not none)
    }
  }

  // None covers more pieces, and none gives more to the phones that are present.
  claim every other: List<Size?> {
    if is_possible(problem, other) {
      covered(other) <= covered(result)
        and covered_now(problem, other) <= covered_now(problem, result)
    }
  }

  var draft = Draft {
    senders: List.filled(problem.holders.size, none),
    loads: List.filled(problem.phones.size, 0),
  }

  everyone = List.filled(problem.phones.size, true)
  saturate(problem, everyone, edit draft)
  prove every other: List<Size?> {
    if is_possible(problem, other) { covered(other) <= covered(draft.senders) }
  } by {
    carried_by_everyone(problem, everyone, other)
  }

  here = problem.phones.map(phone => phone.is_present)
  saturate(problem, here, edit draft)
  prove every other: List<Size?> {
    if is_possible(problem, other) {
      covered_now(problem, other) <= covered_now(problem, draft.senders)
    }
  } by {
    carried_by_present(problem, here, other)
    carried_by_present(problem, here, draft.senders)
  }

  even_out(problem, edit draft)
  prove every other: List<Size?> {
    if is_possible(problem, other) { covered(other) <= covered(draft.senders) }
  }

  draft.senders
}

// Evens out the present phones' shares again, after pieces have changed hands.
pub fn evened_out(problem: Problem, take senders: List<Size?>) -> List<Size?> {
  proved require is_possible(problem, senders)
  claim is_possible(problem, result) and is_about_even(problem, result)
  claim covers_the_same(problem, old senders, result)

  loads = lists.positions_by_key(senders, problem.phones.size).map(share => Int(share.size))
  var draft = Draft { senders, loads }
  even_out(problem, edit draft)
  draft.senders
}

// Gives the phones in `group` as many pieces as they can take between them. A piece may change
// hands, but one that has a sender never loses it.
fn saturate(problem: Problem, group: [Bool], edit draft: Draft) {
  proved require is_sound(problem, draft) and group.size == problem.phones.size
  claim is_sound(problem, draft)
  claim covered(draft.senders) >= covered(old draft.senders)
  claim every other: List<Size?> {
    if is_possible(problem, other) { carried(group, other) <= carried(group, draft.senders) }
  }

  loop {
    invariant is_sound(problem, draft)
    decreases draft.senders.size - carried(group, draft.senders)

    found = search(problem, group, draft.senders)
    has_path = any phone in 0..group.size {
      found.depths[phone] > 0 and draft.loads[phone] < problem.phones[phone].room
    }

    if not has_path {
      prove every other: List<Size?> {
        if is_possible(problem, other) { carried(group, other) <= carried(group, draft.senders) }
      } by {
        cut_limits_flow(problem, group, found.depths, draft.senders, other)
      }

      return
    }

    pass_back(problem, proof_only(group), found, edit draft)
  }
}

// A piece is open if no phone in the group is its sender.
fn is_open(group: [Bool], sender: Size?) -> Bool { not (sender is some(phone) and group[phone]) }

fn depth_of(depths: [Int], sender: Size?) -> Int {
  if sender is some(phone) { depths[phone] } else { 0 }
}

// A breadth-first search from the open pieces, through the phones in `group`.
fn search(problem: Problem, group: [Bool], senders: [Size?]) -> Search {
  proved require is_possible(problem, senders) and group.size == problem.phones.size
  claim is_cut(problem, group, result.depths, senders)
  claim is_walk(group, senders, result.pieces, result.depths)
  claim has_parents(problem, group, senders, result.pieces, result.depths, result.parents)

  shares = lists.positions_by_key(senders, group.size)
  var pieces = List<Size>(), depths = List.filled(group.size, 0), done: Size = 0
  spec var parents = List.filled(group.size, 0)
  for piece, sender in reverse senders {
    invariant every later in piece..senders.size {
      is_in(group, senders[later]) or pieces.has(later)
    }

    invariant lists.has_no_repeats(pieces)
    invariant every later in pieces {
      piece <= later < senders.size and not is_in(group, senders[later])
    }

    if is_open(group, sender) { pieces.push(piece) }
  }

  while done < pieces.size {
    invariant is_walk(group, senders, pieces, depths)
    invariant has_parents(problem, group, senders, pieces, depths, parents)
    invariant depths.all(other => 0 <= other <= done)
    decreases senders.size - done

    proof few_pieces(pieces, senders.size)
    piece = pieces[done]
    depth = depth_of(depths, senders[piece]) + 1
    for seen, phone in problem.holders[piece] {
      invariant depths.size == group.size and depths.all(other => 0 <= other <= done + 1)
      invariant done < pieces.size
        and pieces[done] == piece
        and depth_at(depths, senders[piece]) < depth
      invariant is_walk(group, senders, pieces, depths)
      invariant has_parents(problem, group, senders, pieces, depths, parents)
      invariant every at, sender in senders {
        is_unreached(group, depths, sender) or pieces.has(at)
      }

      invariant every at in 0..done { is_explored(problem, group, depths, pieces[at]) }
      invariant every at in 0..seen { not is_unreached(group, depths, problem.holders[piece][at]) }

      if group[phone] and depths[phone] == 0 {
        depths[phone] = depth
        spec parents[phone] = done
        pieces.extend(shares[phone])
      }
    }

    done += 1
  }

  Search { pieces, depths, parents: proof_only(parents) }
}

// Moves each piece that was reached to a deeper phone, if one has room. The deepest go first, so
// the room that they leave is there for the next, and in the end for an open piece.
fn pass_back(problem: Problem, group: ProofOnly<List<Bool>>, found: Search, edit draft: Draft) {
  proved require is_sound(problem, draft) and group.size == problem.phones.size
  proved require is_walk(group, draft.senders, found.pieces, found.depths)
  proved require has_parents(
    problem, group, draft.senders, found.pieces, found.depths, found.parents,
  )
  proved require has_room_before(problem, found, draft.loads, found.pieces.size)
  claim carried(group, draft.senders) > carried(group, old draft.senders)
  claim is_sound(problem, draft)
  claim covered(draft.senders) >= covered(old draft.senders)

  for at, piece in reverse found.pieces {
    invariant is_sound(problem, draft)
    invariant every earlier in 0..at {
      draft.senders[found.pieces[earlier]] == (old draft.senders)[found.pieces[earlier]]
    }

    invariant carried(group, draft.senders) >= carried(group, old draft.senders)
    invariant carried(group, draft.senders) > carried(group, old draft.senders)
      or has_room_before(problem, found, draft.loads, at)

    depth = depth_of(found.depths, draft.senders[piece])
    taker =
      least_loaded(problem, draft.loads, piece, phone => found.depths[phone] > depth) else continue
    if draft.senders[piece] is some(giver) { draft.loads[giver] -= 1 }
    draft.senders[piece] = taker
    draft.loads[taker] += 1
  }
}

// Passing pieces back can pile them on one phone, so this spreads them among those that are
// present. It stops short of exactly even, which could take thousands of passes along a chain of
// phones.
fn even_out(problem: Problem, edit draft: Draft) {
  proved require is_sound(problem, draft)
  claim is_sound(problem, draft) and is_about_even(problem, draft.senders)
  claim covers_the_same(problem, old draft.senders, draft.senders)

  while any piece in 0..draft.senders.size { is_lopsided(problem, draft, piece) } {
    decreases spread(draft.loads)

    pass_down(problem, edit draft)
  }
}

fn is_lopsided(problem: Problem, draft: Draft, piece: Size) -> Bool {
  proved require is_sound(problem, draft) and piece < draft.senders.size

  (giver, taker) = handover(problem, draft, piece) else return false
  draft.loads[giver] > 2 * draft.loads[taker] + 1
}

// Moves each piece whose handover would leave the two phones' loads closer.
fn pass_down(problem: Problem, edit draft: Draft) {
  proved require is_sound(problem, draft)
  proved require any piece in 0..draft.senders.size { is_lopsided(problem, draft, piece) }
  claim is_sound(problem, draft)
  claim covers_the_same(problem, old draft.senders, draft.senders)
  claim spread(draft.loads) < spread(old draft.loads)

  for piece in 0..draft.senders.size {
    invariant is_sound(problem, draft)
    invariant covers_the_same(problem, old draft.senders, draft.senders)
    invariant spread(draft.loads) < spread(old draft.loads)
      or (identical(draft, old draft)
        and every earlier in 0..piece { not is_lopsided(problem, old draft, earlier) })

    (giver, taker) = handover(problem, draft, piece) else continue
    if draft.loads[giver] <= draft.loads[taker] + 1 { continue }
    draft.loads[giver] -= 1
    draft.senders[piece] = taker
    draft.loads[taker] += 1
  }
}

// If a present phone has this piece, returns that phone and the present one best placed to take it.
fn handover(problem: Problem, draft: Draft, piece: Size) -> (Size, Size)? {
  proved require is_sound(problem, draft) and piece < draft.senders.size

  giver = try draft.senders[piece]
  if not problem.phones[giver].is_present { return none }
  (giver, try least_loaded(problem, draft.loads, piece, phone => problem.phones[phone].is_present))
}

// Of the piece's eligible holders that have room, returns the one with the least to send.
fn least_loaded(
  problem: Problem,
  loads: [Int],
  piece: Size,
  is_eligible: fn(Size) -> Bool,
) -> Size? {
  claim if result is some(phone) {
    problem.holders[piece].has(phone)
      and loads[phone] < problem.phones[phone].room
      and is_eligible(phone)
      and every other in problem.holders[piece] {
        if is_eligible(other) and loads[other] < problem.phones[other].room {
          loads[phone] <= loads[other]
        }
      }
  } else {
    every phone in problem.holders[piece] {
      not is_eligible(phone) or loads[phone] >= problem.phones[phone].room
    }
  }

  var best: Size? = none
  for phone in problem.holders[piece] {
    if not is_eligible(phone) or loads[phone] >= problem.phones[phone].room { continue }
    if best is some(other) and loads[other] <= loads[phone] { continue }
    best = phone
  }

  best
}
