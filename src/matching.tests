import random

fn with_rooms(rooms: [Size], take holders: List<List<Size>>) -> Problem {
  Problem { phones: rooms.map(room => flow.Phone { room, is_present: false }), holders }
}

test "an earlier group's pieces move to make room for a later one" {
  expect choose(with_rooms([1, 1], [[0, 1], [0]]), [0, 1], 2) == [1, 0]
}

test "a group that doesn't fit takes nothing from the later ones" {
  expect choose(with_rooms([2], List.filled(5, [0])), [0, 0, 0, 1, 1], 2)
    == [none, none, none, 0, 0]
  expect choose(with_rooms([1], [[0], [], [0]]), [0, 0, 1], 2) == [none, none, 0]
}

test "there may be no phones, or no pieces" {
  expect choose(with_rooms([], [[]]), [0], 1) == [none]
  expect choose(with_rooms([1], []), [], 0).is_empty()
}

type PhoneCount = Int where 1 <= it <= 12

test "the choice is the one that a maximum flow for each group makes" (
  seed: u64,
  count: PhoneCount,
) {
  var rng = random.new(seed), holders = List<List<Size>>(), turns = List<Size>()
  for _ in 0..60 {
    // Neighbors hold most pieces, which makes for long paths.
    first = rng.below(count)
    others = [(first + 1) % count, [first, rng.below(count)][rng.below(5) / 4]]
    holders.push(Set.of([first] + others.first_items(rng.below(3))).map(phone => Size(phone)))
    turns.push(rng.below(25))
  }

  problem = with_rooms(List.filled_by(count, _ => rng.below(8)), holders)
  var chosen = List<Int>()
  for turn in 0..25 {
    trial = chosen + List.filled_by(60, piece => piece).filter(piece => turns[piece] == turn)
    smaller = Problem { phones: problem.phones, holders: trial.map(piece => holders[piece]) }
    if flow.assign(smaller).all(sender => sender is not none) { chosen = trial }
  }

  senders = choose(problem, turns, 25)
  for piece, sender in senders {
    expect (sender is not none) == chosen.has(piece)
    if sender is some(phone) { expect holders[piece].has(phone) }
  }

  for at, phone in problem.phones { expect senders.count(sender => sender == at) <= phone.room }
}
