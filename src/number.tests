fn n(text: Str) -> Number { Number.read(text) else panic("{text} isn't a number") }

test "a number is read and written without losing a digit" {
  text = each("0", "0.00", "-12.50", "0.001", "-0.001", "123456789012345678901234567890.123456789")
  expect "{n(text)}" == text
}

test "other ways to write a number" {
  expect "{n("+.5")} {n("5.")} {n("007.10")} {n("-0.0")}" == "0.5 5 7.10 0.0"
}

test "what isn't a plain decimal is refused" {
  text =
    each("", "-", ".", "+.", "1,5", "1.2.3", " 1", "1 ", "1e3", "--1", "0-1", ".-1", "NaN", "٣")
  expect Number.read(text) is none
}

test "what's written reads back the same" (units: i128, places: u8) {
  number = Number { units: Integer.from_i128(units), places }
  expect Number.read("{number}") == number
}

test "the limit is 1,000 digits, in all and after the point" {
  nines = "9".repeat(1000)
  expect n(nines).is_within_limit() and n("-0.{nines}").is_within_limit()
  expect n("000{nines}") == n(nines)
  expect Number.read("{nines}9") is none and Number.read("9.{nines}") is none
  expect Number.read("0.{"0".repeat(1001)}") is none
  expect not n(nines).plus(n("1")).is_within_limit()
  expect not n("-{nines}").minus(n("1")).is_within_limit()
}

test "sums that floats get wrong" {
  expect "{n("0.1").plus(n("0.2"))}" == "0.3"
  expect "{n("9007199254740992").plus(n("0.01"))}" == "9007199254740992.01"
  expect "{n("1.50").minus(n("2"))}" == "-0.50"
}

test "trailing zeros don't count in a comparison" {
  expect n("1.50").compare(n("1.5")) == 0
  expect n("-2").compare(n("-1.99")) == -1
  expect n("10").compare(n("9.999")) == 1
}

test "a product keeps every digit" {
  expect "{n("19.99").times(n("-0.075"))}" == "-1.49925"
  expect "{n("99999999999999999999").times(n("99999999999999999999"))}"
    == "9999999999999999999800000000000000000001"
}

fn quotient(a: Str, b: Str) -> Text { "{n(a).divided_by(n(b)) else panic("b is zero")}" }

test "a quotient that comes out exactly is short" {
  expect quotient("1", "4") == "0.25" and quotient("10.00", "4") == "2.50"
  expect quotient("100", "-0.5") == "-200" and quotient("0.0", "7") == "0.0"
  expect n("1").divided_by(n("0.00")) is none
}

test "other quotients keep 28 digits, however small they are, and round half to even" {
  expect quotient("2", "3") == "0.6666666666666666666666666667"
  expect quotient("-1", "3{"0".repeat(40)}") == "-0.{"0".repeat(40)}{"3".repeat(28)}"
  expect quotient("1{"0".repeat(29)}1", "2") == "5{"0".repeat(29)}"
  expect quotient("1{"0".repeat(29)}3", "2") == "5{"0".repeat(28)}2"
}

test "a quotient times its divisor is the dividend, to 27 digits" (
  a: Int,
  a_places: u8,
  b: Int,
  b_places: u8,
) {
  dividend = Number { units: Integer.from_int(a), places: a_places }
  divisor = Number { units: Integer.from_int(b), places: b_places }
  if b == 0 { return }

  share = dividend.divided_by(divisor) else panic("the divisor isn't zero")
  error = share.times(divisor).minus(dividend).abs()
  expect error.times(n("2{"0".repeat(27)}")).compare(dividend.abs()) <= 0
}

test "rounding takes a half away from zero" {
  expect "{n("2.675").rounded(2)} {n("-2.5").rounded(0)} {n("-0.004").rounded(2)}" == "2.68 -3 0.00"
  expect "{n("1.5").rounded(3)} {n("1250").rounded(-2)} {n("49.9").rounded(-2)}" == "1.500 1300 0"
}

test "only a whole number is an Int" {
  expect n("-30.00").to_int() == -30 and n("0.0").to_int() == 0 and n("100").to_int() == 100
  expect n("30.01").to_int() is none and n("9".repeat(30)).to_int() is none
}
