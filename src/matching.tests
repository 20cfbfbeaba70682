import random

fn with_rooms(rooms: [Size], take holders: List<List<Size>>) -> Problem {
  Problem { phones: rooms.map(room => flow.Phone { room, is_present: false }), holders }
}

test "an earlier group's pieces move to make room for a later one" {
  expect choose(with_rooms([1, 1], [[0, 1], [0]]), [0, 1], 2) == [1, 0]
}

test "a group that doesn't fit takes nothing from the later ones" {
  expect choose(with_rooms([2], List.filled(5, [0])), [0, 0, 0, 1, 1], 2)
    == [none, none, none, 0, 0]
  expect choose(with_rooms([1], [[0], [], [0]]), [0, 0, 1], 2) == [none, none, 0]
}

test "there may be no phones, or no pieces" {
  expect choose(with_rooms([], [[]]), [0], 1) == [none]
  expect choose(with_rooms([1], []), [], 0).is_empty()
}

type PhoneCount = Int where 1 <= it <= 12

test "the choice is the one that a maximum flow for each group makes" (
  seed: u64,
  count: PhoneCount,
) {
  var rng = random.new(seed), holders = List<List<Size>>(), places = List<Size>()
  for _ in 0..60 {
    // Neighbors hold most pieces, which makes for long paths.
    first = rng.below(count)
    others = [(first + 1) % count, [first, rng.below(count)][rng.below(5) / 4]]
    holders.push(Set.of([first] + others.first_items(rng.below(3))).map(phone => Size(phone)))
    places.push(rng.below(25))
  }

  problem = with_rooms(List.filled_by(count, _ => rng.below(8)), holders)
  var chosen = List<Int>()
  for place in 0..25 {
    trial = chosen + List.filled_by(60, piece => piece).filter(piece => places[piece] == place)
    smaller = Problem { phones: problem.phones, holders: trial.map(piece => holders[piece]) }
    if flow.assign(smaller).all(sender => sender is not none) { chosen = trial }
  }

  senders = choose(problem, places, 25)
  for piece, sender in senders {
    expect (sender is not none) == chosen.has(piece)
    if sender is some(phone) { expect holders[piece].has(phone) }
  }

  for at, phone in problem.phones { expect senders.count(sender => sender == at) <= phone.room }
}

fn present(room: Size) -> flow.Phone { flow.Phone { room, is_present: true } }
fn away(room: Size) -> flow.Phone { flow.Phone { room, is_present: false } }

test "a present phone hands on a piece that's less urgent, and no other" {
  problem = Problem { phones: [present(1), away(1)], holders: [[0, 1], [0, 1]] }
  expect favor_urgent(problem, [0, 1], [none, 0], 1) == [1, 0]
  expect favor_urgent(problem, [0, 1], [1, 0], 2) == [1, 0]
  expect favor_urgent(problem, [0, 1], [0, 1], 2) == [0, 1]
  expect favor_urgent(problem, [1, 0], [0, 0], 1) == [1, 0]
}

test "an urgent piece waits if the room is needed for one that nobody else could bring" {
  problem = Problem { phones: [present(1), away(9)], holders: [[0], [0, 1], []] }
  expect favor_urgent(problem, [0, 1, none], [none, 1, 0], 2) == [0, 1, none]
}

test "room for an urgent piece is passed along a whole chain of phones that are away" {
  phones = [present(1)] + List.filled(99, away(1))
  holders: List<List<Size>> = List.filled_by(100, piece => [Size(piece), Size((piece + 1) % 100)])
  var ranks: List<Size?> = List.filled(100, none)
  ranks[99] = 0
  senders = favor_urgent(Problem { phones, holders }, List.filled_by(100, at => Size(at)), ranks, 1)
  for piece, sender in senders { expect sender == (piece + 1) % 100 }
}

test "two pieces of a record aren't handed on for the sake of a third" {
  phones = [present(1), present(1), away(1), away(1)]
  problem = Problem { phones, holders: [[0, 2], [0, 3], [1, 2], [1, 3]] }
  expect favor_urgent(problem, [2, 0, 1, 3], [0, 0, 0, none], 1) == [2, 0, 1, 3]
}

fn is_here(problem: Problem, sender: Size?) -> Bool {
  sender is some(phone) and problem.phones[phone].is_present
}

test "no urgent piece waits that a maximum flow could bring here" (seed: u64, count: PhoneCount) {
  var rng = random.new(seed), holders = List<List<Size>>(), ranks = List<Size?>()
  for _ in 0..30 {
    first = rng.below(count)
    others = [(first + 1) % count, rng.below(count)]
    holders.push(Set.of([first] + others.first_items(1 + rng.below(2))).map(phone => Size(phone)))
    ranks.push(if rng.below(3) == 0 { none } else { Size(rng.below(8)) })
  }

  phones =
    List.filled_by(count, _ => flow.Phone { room: rng.below(8), is_present: rng.below(2) == 0 })
  problem = Problem { phones, holders }
  before = flow.assign(problem)
  senders = favor_urgent(problem, before, ranks, 8)
  expect senders.map(sender => sender is none) == before.map(sender => sender is none)
  expect senders.count(sender => is_here(problem, sender))
    == before.count(sender => is_here(problem, sender))

  loads = List.filled_by(count, phone => senders.count(sender => sender == phone))
  for piece, sender in senders {
    giver = sender else continue
    expect holders[piece].has(giver) and loads[giver] <= phones[giver].room
    if phones[giver].is_present {
      for taker in holders[piece] {
        if phones[taker].is_present and loads[taker] < phones[taker].room {
          expect loads[giver] <= 2 * loads[taker] + 1
        }
      }

      continue
    }

    // Try it here, together with those that are here and at least as urgent.
    rank = ranks[piece] else continue
    var trial = List<List<Size>>()
    for other, listed in holders {
      if senders[other] is none { continue }
      is_kept = is_here(problem, senders[other]) and ranks[other] is some(its) and its <= rank
      trial.push(
        listed.filter(phone => phones[phone].is_present or not (is_kept or other == piece))
      )
    }

    expect flow.assign(Problem { phones, holders: trial }).has(none)
  }
}
