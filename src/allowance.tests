test "an allowance pays for whole pieces only" {
  var allowance = Allowance { limit: 11 }
  expect allowance.room(4) == 2
  expect allowance.charge(4) and allowance.charge(4) and not allowance.charge(4)
  expect allowance.remaining() == 3
}

test "nothing remains of a limit that's lowered below what's spent" {
  allowance = Allowance { limit: 1, spent: 8 }
  expect allowance.remaining() == 0 and allowance.room(4) == 0
}
