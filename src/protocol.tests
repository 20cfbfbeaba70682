test "a malformed line is rejected" {
  line = each(
    "",
    "record a 1",
    "RECORD a",
    "RECORD a 0",
    "RECORD a 16777217",
    "RECORD é 1",
    "RECORD a 1 abcd",
    "RECORD a 1 xyz",
    "BYE now",
  )
  expect parse(line) fails :bad
}
