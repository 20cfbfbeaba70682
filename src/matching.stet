// Finds which groups of pieces the phones can cover, taking the groups in turn. As in flow.stet,
// phones and pieces are positions in lists.
//
// A maximum flow for each group would take hours at the largest size. So this keeps one assignment,
// and adds a piece at a time. Its search for room goes from phone to phone, so that one which fails
// doesn't cost a pass over the pieces.
import bitset { BitSet }
import ./flow { Problem }

type Matching {
  holders: List<BitSet>,  // By piece.
  senders: List<Size?>,   // By piece. The rest are by phone.
  loads: List<Int>,
  given: List<List<Size>>,  // Each piece that it has been given, even if that has since left it.

  // `links[giver]` has every phone that could take over one of its pieces, and perhaps some that no
  // longer could. `cursors[giver][taker]` is where to look for such a piece in `given[giver]`.
  links: List<BitSet>,
  cursors: List<List<Size>>,
}

// Pieces that have the same turn are a group. A group gets senders if the phones can cover all of
// it together with the earlier groups that did, and otherwise none of its pieces does.
pub fn choose(problem: Problem, turns: [Size], turn_count: Size) -> List<Size?> {
  var matching = Matching(problem)
  for group in flow.shares_of(turns.map(turn => some(turn)), turn_count) {
    matching.add_group(problem, group)
  }

  matching.senders
}

fn Matching.new(problem: Problem) -> Matching {
  count = problem.phones.size
  Matching {
    holders: problem.holders.map(listed => BitSet.of(listed)),
    senders: List.filled(problem.holders.size, none),
    loads: List.filled(count, 0),
    given: List.filled(count, List<Size>()),
    links: List.filled(count, BitSet()),
    cursors: List.filled(count, List.filled(count, 0)),
  }
}

fn Matching.add_group(edit self, problem: Problem, group: [Size]) {
  for at, piece in group {
    if @add(problem, piece) { continue }

    // The pieces that moved to make room can stay where they are.
    for added in group[..at] { @release(added) }
    return
  }
}

// Finds a sender for one more piece, by a breadth-first search from its holders for a phone with
// room. `via[phone]` is the piece that this phone would take on.
fn Matching.add(edit self, problem: Problem, piece: Size) -> Bool {
  var reached = copy @holders[piece], queue = copy problem.holders[piece], done: Size = 0
  var via = List.filled(problem.phones.size, piece)
  while done < queue.size {
    phone = queue[done]
    if @loads[phone] < problem.phones[phone].room {
      @pass_back(via, phone)
      return true
    }

    var unreached = copy @links[phone]
    unreached.remove_all(reached)
    for taker in unreached.list() {
      via[taker] = @piece_to_move(phone, taker) else continue
      reached.add(taker)
      queue.push(taker)
    }

    done += 1
  }

  false
}

// Returns one of the giver's pieces that the taker holds. It never looks again at one that it has
// gone past, unless the giver is given that piece again.
fn Matching.piece_to_move(edit self, giver: Size, taker: Size) -> Size? {
  while @cursors[giver][taker] < @given[giver].size {
    piece = @given[giver][@cursors[giver][taker]]
    if @senders[piece] == giver and @holders[piece].has(taker) { return piece }
    @cursors[giver][taker] += 1
  }

  @links[giver].remove(taker)
  none
}

// Each phone on the path takes a piece from the one before, and the first takes the new piece.
fn Matching.pass_back(edit self, via: [Size], last: Size) {
  var taker = last
  loop {
    piece = via[taker]
    giver = @senders[piece]
    @give(piece, taker)
    taker = giver else return
  }
}

fn Matching.give(edit self, piece: Size, taker: Size) {
  @release(piece)
  @senders[piece] = taker
  @loads[taker] += 1
  @given[taker].push(piece)
  @links[taker].add_all(@holders[piece])
}

fn Matching.release(edit self, piece: Size) {
  if @senders[piece] is some(giver) { @loads[giver] -= 1 }
  @senders[piece] = none
}
