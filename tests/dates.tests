// Which numbers are refused as a date, and which are arithmetic.

import ./helpers { Reading, date, number, reading_beside, syntax_mistake, text }

fn reading_of(formula: Str) -> Reading {
  reading_beside(
    [("due", date(2027, 1, 31)), ("2027-01-06", number("1")), ("q2027", number("10"))],
    formula,
  )
}

fn refused_at(start: Size, end: Size) -> Reading {
  syntax_mistake(
    start,
    end,
    "this looks like a date: write date(year, month, day), or add spaces if you meant arithmetic",
  )
}

test "a date that's written with hyphens or slashes is refused, with advice" {
  expect reading_of("due - 2027-01-06") == refused_at(6, 16)
  expect reading_of("due - 2027-1-6") == refused_at(6, 14)
  expect reading_of("due - 06-01-2027") == refused_at(6, 16)
  expect reading_of("due - 2027/1/1") == refused_at(6, 14)
  expect reading_of("due - 12/31/2026") == refused_at(6, 16)
  expect reading_of("due > 2027-01-06") == refused_at(6, 16)
  expect reading_of("date(2027-01-06)") == refused_at(5, 15)
  expect reading_of(each("2027-99-99", "1200/12/30")) == refused_at(0, 10)
}

test "either piece of advice works" {
  expect reading_of("due - date(2027, 1, 6)") == :computed(number("25"))
  expect reading_of("due - 2027 - 01 - 06") == :computed(date(2021, 7, 7))
}

test "other forms are arithmetic" {
  expect reading_of("100-10-5") == :computed(number("85"))
  expect reading_of("06-01-27") == :computed(number("-22"))
  expect reading_of("2027-01") == :computed(number("2026"))
  expect reading_of("1200/12-30") == :computed(number("70"))
  expect reading_of("1200/12/2.5") == :computed(number("40"))
}

test "a date in quotes or in a name is left alone" {
  expect reading_of(`"2027-01-06"`) == :computed(text("2027-01-06"))
  expect reading_of("[2027-01-06] + q2027-01-06") == :computed(number("4"))
}
