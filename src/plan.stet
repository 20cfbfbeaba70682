// The current plan, which is a share of the missing pieces for each phone. Anything that could
// change it discards it, and it's worked out again when it's next needed.
import bitset { BitSet }
import ./flow
import ./pieces { PieceId }
import ./state { State }

pub fn discard(edit state: State) { state.shares.clear() }

// A plan has a share for every phone that has said what it holds, even if that share is empty.
pub fn is_current(state: State) -> Bool { state.shares.size() == state.holdings.size() }

pub fn refresh(edit state: State) {
  if is_current(state) { return }
  for (phone, share) in work_out(state) { state.shares.put(phone, share) }
}

// Returns the plan for a reader, who can't refresh it.
pub fn shares(state: State) -> List<(Text, List<PieceId>)> {
  if is_current(state) { state.shares.all().to_list() } else { work_out(state) }
}

fn work_out(state: State) -> List<(Text, List<PieceId>)> {
  names = state.holdings.all().keys()
  phones =
    names.map(name => flow.Phone { room: state.room_of(name), is_present: state.present.has(name) })
  (ids, holders) = rarest_first(state)
  senders = flow.assign(flow.Problem { phones, holders })
  positions = flow.shares_of(senders, names.size)
  List.filled_by(
    names.size,
    phone => (names[phone], positions[phone].reversed().map(at => ids[at])),
  )
}

// Removes the next piece from a phone's share. What's left is still a best plan, once the phone has
// paid for that piece.
pub fn take_next(edit state: State, phone: Str) -> PieceId? {
  refresh(edit state)
  edit share = state.shares.get_to_edit(phone) else return none
  share.pop()
}

pub fn has_work(state: State, phone: Str) -> Bool {
  state.shares.read(phone, share => not share.is_empty()) else false
}

// Returns the missing pieces that nobody is sending, and each one's holders, as positions in
// `state.holdings`. The rarest come first, since they're the likeliest to go out of reach.
fn rarest_first(state: State) -> (List<PieceId>, List<List<Size>>) {
  holdings = state.holdings.all().values()
  var on_the_way = BitSet(), wanted = List<(PieceId, List<Size>)>()
  for presence in state.present.all().values() {
    if presence.sending is some(id) { on_the_way.add(id) }
  }

  for id in state.missing.all().keys() {
    if on_the_way.has(id) { continue }
    var found = List<Size>()
    for phone, holding in holdings {
      if holding.held.has(id) { found.push(phone) }
    }

    wanted.push((id, found))
  }

  wanted.sort_by_int(((_, found)) => found.size)
  var ids = List<PieceId>(), holders = List<List<Size>>()
  for (id, found) in take wanted {
    ids.push(id)
    holders.push(found)
  }

  (ids, holders)
}
