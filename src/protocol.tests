test "a malformed line is rejected" {
  line = each(
    "",
    "record a 1",
    "RECORD a",
    "RECORD a 0",
    "RECORD a 16777217",
    "RECORD é 1",
    "RECORD a 1 abcd",
    "RECORD a 1 xyz",
    "BYE now",
    "HAVE",
    "HAVE 3-2",
    "HAVE 1-",
    "HAVE -1",
    "LACK 100000",
    "AIM all",
    "AIM WHOLE",
    "AIM pieces a",
    "AIM whole é",
    "OUTLOOK a b",
    "SPARE -1",
    "SPARE 9223372036854775808",
  )
  expect parse(line) fails :bad
}

test "runs of pieces may overlap, and come in any order" {
  expect parse("HAVE 7 1-3 2-4 99999") is :have(held) and held.list() == [1, 2, 3, 4, 7, 99_999]
}
