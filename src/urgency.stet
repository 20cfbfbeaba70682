// Moves urgent pieces from phones that are away to those that are present.
//
// It takes the pieces in order of rank, and pins each to the present phones if the others can make
// room for it. A pinned piece may still move among those phones, but never leaves them.
part of matching

// Rearranges `senders`, and covers the same pieces. A piece is urgent if it has a rank, and the
// lowest rank is the most urgent.
pub fn favor_urgent(
  problem: Problem,
  senders: [Size?],
  ranks: [Size?],
  rank_count: Size,
) -> List<Size?> {
  proved require flow.is_possible(problem, senders) and ranks.size == senders.size

  var matching = Matching(problem), here = BitSet()
  for piece, sender in senders {
    if sender is some(phone) { matching.give(proof_only(problem), piece, phone) }
  }

  for at, phone in problem.phones {
    if phone.is_present { here.add(at) }
  }

  for group in flow.shares_of(ranks, rank_count) {
    // Those that are here already go first, so that none is handed on for another of its own rank.
    for piece in group.sorted_by(other => not matching.is_sent_by(here, other)) {
      matching.pin(proof_only(problem), here, piece)
    }
  }

  flow.evened_out(problem, matching.senders)
}

fn Matching.is_sent_by(self, phones: BitSet, piece: Size) -> Bool {
  @senders[piece] is some(sender) and phones.has(sender)
}

// Leaves the piece with just its holders that are here, unless there's no room for it among them.
fn Matching.pin(edit self, problem: ProofOnly<Problem>, here: BitSet, piece: Size) {
  sender = @senders[piece] else return
  holders = copy @holders[piece]
  @holders[piece].retain_all(here)
  if here.has(sender) { return }

  @release(problem, piece)
  if @add(problem, piece) { return }
  @holders[piece] = holders
  @give(problem, piece, sender)
}
