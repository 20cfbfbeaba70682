import random

fn present(room: Size) -> Phone { Phone { room, is_present: true } }
fn away(room: Size) -> Phone { Phone { room, is_present: false } }

test "an earlier assignment moves when a sole holder needs the room" {
  expect assign(Problem { phones: [present(1), present(1)], holders: [[0, 1]] }) == [0]
  expect assign(Problem { phones: [present(1), present(1)], holders: [[0, 1], [0]] }) == [1, 0]
}

test "room is passed along a whole chain of phones" {
  var holders = List<List<Size>>()
  for phone in 0..99 { holders.push([phone, phone + 1]) }
  holders.push([0])
  senders = assign(Problem { phones: List.filled(100, present(1)), holders })
  for piece, sender in senders { expect sender == (piece + 1) % 100 }
}

test "phones that hold the same pieces share them evenly" {
  phones = [present(100), present(2), present(100)]
  senders = assign(Problem { phones, holders: List.filled(12, [0, 1, 2]) })
  expect lists.positions_by_key(senders, 3).map(share => share.size) == [5, 2, 5]
}

test "a present phone keeps its room for the piece that nobody else could bring" {
  expect assign(Problem { phones: [present(1), away(9)], holders: [[0, 1], [0]] }) == [1, 0]
  expect assign(Problem { phones: [present(2), away(9)], holders: [[0, 1], [0]] }) == [0, 0]
}

test "there may be no phones, or no pieces" {
  expect assign(Problem { phones: [], holders: [[]] }) == [none]
  expect assign(Problem { phones: [present(1)], holders: [] }).is_empty()
}

// Tries every assignment, and returns the most pieces that any of them covers.
fn best_by_trial(holders: [List<Size>], edit rooms: [Int]) -> Int {
  if holders.is_empty() { return 0 }
  var best = best_by_trial(holders[1..], edit rooms)
  for phone in holders[0] {
    if rooms[phone] == 0 { continue }
    rooms[phone] -= 1
    best = max(best, 1 + best_by_trial(holders[1..], edit rooms))
    rooms[phone] += 1
  }

  best
}

test "a plan is as good as the best that trying everything finds" (seed: u64) {
  var rng = random.new(seed), phones = List<Phone>(), holders = List<List<Size>>()
  for _ in 0..5 {
    phones.push(Phone { room: rng.below(4), is_present: rng.below(3) > 0 })
  }

  for _ in 0..7 {
    var listed = List<Size>()
    for phone in 0..5 {
      if rng.below(5) < 2 { listed.push(phone) }
    }

    holders.push(listed)
  }

  senders = assign(Problem { phones, holders })
  for piece, sender in senders {
    if sender is some(phone) { expect holders[piece].has(phone) }
  }

  for at, phone in phones { expect senders.count(sender => sender == at) <= phone.room }

  var rooms = phones.map(phone => phone.room)
  expect senders.count(sender => sender is not none) == best_by_trial(holders, edit rooms)

  rooms = phones.map(phone => if phone.is_present { phone.room } else { 0 })
  expect senders.count(sender => sender is some(at) and phones[at].is_present)
    == best_by_trial(holders, edit rooms)
}
