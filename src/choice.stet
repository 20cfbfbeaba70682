// Which records the plan goes for when its aim is `whole`.
import ./flow { Problem }
import ./matching
import ./pieces { PieceId, RecordName }
import ./state { State }

// Takes the holders away from the pieces of each record that's passed over, so that the flow leaves
// them out. `ids` has the problem's pieces, which are all the wanted ones.
pub fn narrow(state: State, ids: [PieceId], take problem: Problem) -> Problem {
  (turns, turn_count) = turns_of(state, ids)
  senders = matching.choose(problem, turns, turn_count)
  var holders = take problem.holders
  for at, sender in senders {
    if sender is none { holders[at] = [] }
  }

  Problem { phones: take problem.phones, holders }
}

// Puts the records in order. Returns the position of each piece's record, and how many there are.
fn turns_of(state: State, ids: [PieceId]) -> (List<Size>, Size) {
  names = ids.map(id => state.record_of(id))
  var counts = Map<RecordName, Int>()
  for name in names { counts.increment(name) }

  var order = counts.keys().map(name => (name, sort_key(state, name, counts[name])))
  order.sort_by_int(((_, key)) => key)
  var turns = Map<RecordName, Size>()
  for turn, (name, _) in order { turns[name] = turn }

  (names.map(name => turns[name]), order.size)
}

// The named records come first. The rest go by how many pieces they need, and then by their age.
fn sort_key(state: State, name: RecordName, needed: Int) -> Int {
  if state.ranks.get(name) is some(rank) { return rank - pieces.max_pieces }
  first_piece = state.records.read(name, record => record.first_piece) else {
    panic("a missing piece has no record")
  }

  needed * pieces.max_pieces + first_piece
}
