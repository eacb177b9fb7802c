fn n(text: Str) -> Number { Number.read(text) else panic("{text} isn't a number") }

test "a number is read and written without losing a digit" {
  text = each("0", "0.00", "-12.50", "0.001", "-0.001", "123456789012345678901234567890.123456789")
  expect "{n(text)}" == text
}

test "other ways to write a number" {
  expect "{n("+.5")} {n("5.")} {n("007.10")} {n("-0.0")}" == "0.5 5 7.10 0.0"
}

test "what isn't a plain decimal is refused" {
  text =
    each("", "-", ".", "+.", "1,5", "1.2.3", " 1", "1 ", "1e3", "--1", "0-1", ".-1", "NaN", "٣")
  expect Number.read(text) is none
}

test "what's written reads back the same" (units: i128, places: u8) {
  number = Number { units: Integer.from_i128(units), places }
  expect Number.read("{number}") == number
}

test "the limit is 1,000 digits, in all and after the point" {
  nines = "9".repeat(1000)
  expect n(nines).is_within_limit() and n("-0.{nines}").is_within_limit()
  expect n("000{nines}") == n(nines)
  expect Number.read("{nines}9") is none and Number.read("9.{nines}") is none
  expect Number.read("0.{"0".repeat(1001)}") is none
  expect not n(nines).plus(n("1")).is_within_limit()
  expect not n("-{nines}").minus(n("1")).is_within_limit()
}

test "sums that floats get wrong" {
  expect "{n("0.1").plus(n("0.2"))}" == "0.3"
  expect "{n("9007199254740992").plus(n("0.01"))}" == "9007199254740992.01"
  expect "{n("1.50").minus(n("2"))}" == "-0.50"
}

test "trailing zeros don't count in a comparison" {
  expect n("1.50").compare(n("1.5")) == 0
  expect n("-2").compare(n("-1.99")) == -1
  expect n("10").compare(n("9.999")) == 1
}
