// Why no assignment beats one whose search reaches only full phones: the search has found a cut.
part of flow

spec fn is_sound(problem: Problem, draft: Draft) -> Bool {
  is_possible(problem, draft.senders)
    and draft.loads.size == problem.phones.size
    and every phone, load in draft.loads { load == load_of(draft.senders, phone) }
}

spec fn is_in(group: [Bool], sender: Size?) -> Bool {
  sender is some(phone) and phone < group.size and group[phone]
}

// How many pieces the phones in the group send between them.
spec fn carried(group: [Bool], senders: [Size?]) -> Int {
  senders.count(sender => is_in(group, sender))
}

spec fn is_unreached(group: [Bool], depths: [Int], sender: Size?) -> Bool {
  is_in(group, sender) and sender is some(phone) and phone < depths.size and depths[phone] <= 0
}

// The search has reached every phone in the group that holds this piece.
spec fn is_explored(problem: Problem, group: [Bool], depths: [Int], piece: Int) -> Bool {
  0 <= piece < problem.holders.size
    and every phone in problem.holders[piece] { not is_unreached(group, depths, phone) }
}

// The phones that weren't reached already send every piece that any of them holds.
spec fn is_cut(problem: Problem, group: [Bool], depths: [Int], senders: [Size?]) -> Bool {
  depths.size == group.size and every piece, sender in senders {
    is_unreached(group, depths, sender) or is_explored(problem, group, depths, piece)
  }
}

// Whether the sender is in the group, leaving out the reached phones from `end` on.
spec fn is_counted(group: [Bool], depths: [Int], end: Int, sender: Size?) -> Bool {
  is_unreached(group, depths, sender)
    or (is_in(group, sender) and sender is some(phone) and phone < end)
}

spec fn carried_below(group: [Bool], depths: [Int], end: Int, senders: [Size?]) -> Int {
  senders.count(sender => is_counted(group, depths, end, sender))
}

proof fn one_more_phone(group: [Bool], depths: [Int], phone: Int, senders: [Size?]) {
  require 0 <= phone < group.size, depths.size == group.size
  claim carried_below(group, depths, phone + 1, senders)
    == carried_below(group, depths, phone, senders)
      + if group[phone] and depths[phone] > 0 { load_of(senders, phone) } else { 0 }

  if senders.size > 0 {
    one_more_phone(group, depths, phone, senders[..senders.size - 1])
  }
}

// The unreached phones have no more pieces to send, and each reached one has no more room.
proof fn cut_limits_phones(
  problem: Problem,
  group: [Bool],
  depths: [Int],
  ours: [Size?],
  other: [Size?],
  end: Int,
) {
  require 0 <= end <= group.size, group.size == problem.phones.size
  require is_possible(problem, other), ours.size == other.size, is_cut(problem, group, depths, ours)
  require every at, phone in problem.phones { depths[at] <= 0 or load_of(ours, at) >= phone.room }
  claim carried_below(group, depths, end, other) <= carried_below(group, depths, end, ours)
  decreases end

  if end > 0 {
    cut_limits_phones(problem, group, depths, ours, other, end - 1)
    one_more_phone(group, depths, end - 1, ours)
    one_more_phone(group, depths, end - 1, other)
  }
}

proof fn cut_limits_flow(
  problem: Problem,
  group: [Bool],
  depths: [Int],
  ours: [Size?],
  other: [Size?],
) {
  require group.size == problem.phones.size
  require is_possible(problem, other), ours.size == other.size, is_cut(problem, group, depths, ours)
  require every at, phone in problem.phones { depths[at] <= 0 or load_of(ours, at) >= phone.room }
  claim carried(group, other) <= carried(group, ours)

  cut_limits_phones(problem, group, depths, ours, other, group.size)
}

proof fn carried_by_everyone(problem: Problem, group: [Bool], senders: [Size?]) {
  require is_possible(problem, senders), group.size == problem.phones.size
  require every is_member in group { is_member }
  claim carried(group, senders) == covered(senders)
}

proof fn carried_by_present(problem: Problem, group: [Bool], senders: [Size?]) {
  require group.size == problem.phones.size
  require every at, phone in problem.phones { group[at] == phone.is_present }
  claim carried(group, senders) == covered_now(problem, senders)
}

pub spec fn covers_the_same(problem: Problem, was: [Size?], senders: [Size?]) -> Bool {
  covered(senders) == covered(was)
    and covered_now(problem, senders) == covered_now(problem, was)
    and senders.size == was.size
    and every piece, sender in senders {
      (sender is none) == (was[piece] is none)
        and is_here(problem, sender) == is_here(problem, was[piece])
    }
}
