// Assigns pieces to phones by a maximum flow, in which each piece sends one unit through a phone
// that holds it, and a phone carries no more than its room. Phones and pieces are positions in
// lists here.
//
// Each round searches outward from the pieces that nobody has taken, to the phones that hold them,
// to those phones' assigned pieces, and so on. It then passes pieces back along all of those paths
// at once, so a plan takes a few passes over the holdings and not one for each piece.

// `room` is the number of pieces that its owner can still pay for.
pub data Phone { room: Int, is_present: Bool } where room >= 0

// `holders[piece]` lists the phones that hold that piece.
pub data Problem { phones: List<Phone>, holders: List<List<Size>> }
  where every listed in holders {
    every phone in listed { phone < phones.size }
  }

// A plan in the making. `loads[phone]` counts the pieces that have that phone as their sender.
data Draft { senders: List<Size?>, loads: List<Int> }

// `pieces` is in the order that they were reached. A phone's depth is 0 if it wasn't reached, 1 if
// it holds an open piece, 2 if it holds a piece that's assigned to such a phone, and so on.
data Search { pieces: List<Size>, depths: List<Int> }

// Returns the phone that should send each piece. Earlier pieces get the first choice of phone.
//
// Phones that are away count too, so that a present one doesn't spend its allowance on what they
// could send later, while a piece that only it holds goes without.
pub fn assign(problem: Problem) -> List<Size?> {
  var draft = Draft {
    senders: List.filled(problem.holders.size, none),
    loads: List.filled(problem.phones.size, 0),
  }

  saturate(problem, List.filled(problem.phones.size, true), edit draft)
  saturate(problem, problem.phones.map(phone => phone.is_present), edit draft)
  draft.senders
}

// Gives the phones in `group` as many pieces as they can take between them. A piece may change
// hands, but one that has a sender never loses it.
fn saturate(problem: Problem, group: [Bool], edit draft: Draft) {
  loop {
    found = search(problem, group, draft.senders)
    has_path = any phone in 0..group.size {
      found.depths[phone] > 0 and draft.loads[phone] < problem.phones[phone].room
    }

    if not has_path { return }
    pass_back(problem, found, edit draft)
  }
}

// A piece is open if no phone in the group is its sender.
fn is_open(group: [Bool], sender: Size?) -> Bool { not (sender is some(phone) and group[phone]) }

fn depth_of(depths: [Int], sender: Size?) -> Int {
  if sender is some(phone) { depths[phone] } else { 0 }
}

// Returns the pieces that each phone is to send, in order.
pub fn shares_of(senders: [Size?], phone_count: Size) -> List<List<Size>> {
  var shares = List.filled(phone_count, List<Size>())
  for piece, sender in senders {
    if sender is some(phone) { shares[phone].push(piece) }
  }

  shares
}

// A breadth-first search from the open pieces, through the phones in `group`.
fn search(problem: Problem, group: [Bool], senders: [Size?]) -> Search {
  shares = shares_of(senders, group.size)
  var pieces = List<Size>(), depths = List.filled(group.size, 0), done: Size = 0
  for piece, sender in reverse senders {
    if is_open(group, sender) { pieces.push(piece) }
  }

  while done < pieces.size {
    piece = pieces[done]
    depth = depth_of(depths, senders[piece]) + 1
    for phone in problem.holders[piece] {
      if group[phone] and depths[phone] == 0 {
        depths[phone] = depth
        pieces.extend(shares[phone])
      }
    }

    done += 1
  }

  Search { pieces, depths }
}

// Moves each piece that was reached to a deeper phone, if one has room. The deepest go first, so
// the room that they leave is there for the next, and in the end for an open piece.
fn pass_back(problem: Problem, found: Search, edit draft: Draft) {
  for piece in reverse found.pieces {
    depth = depth_of(found.depths, draft.senders[piece])
    taker =
      least_loaded(problem, draft.loads, piece, phone => found.depths[phone] > depth) else continue
    if draft.senders[piece] is some(giver) { draft.loads[giver] -= 1 }
    draft.senders[piece] = taker
    draft.loads[taker] += 1
  }
}

// Of the piece's eligible holders that have room, returns the one with the least to send.
fn least_loaded(
  problem: Problem,
  loads: [Int],
  piece: Size,
  is_eligible: fn(Size) -> Bool,
) -> Size? {
  var best: Size? = none
  for phone in problem.holders[piece] {
    if not is_eligible(phone) or loads[phone] >= problem.phones[phone].room { continue }
    if best is some(other) and loads[other] <= loads[phone] { continue }
    best = phone
  }

  best
}
