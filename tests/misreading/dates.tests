// Which numbers are refused as a date, and which are arithmetic.

import ../helpers { Reading, date, number, one_row, syntax_mistake, text }

const terms =
  one_row([("due", date(2027, 1, 31)), ("2027-01-06", number("1")), ("q2027", number("10"))])

pub fn date_at(start: Size, end: Size) -> Reading {
  syntax_mistake(
    start,
    end,
    "this looks like a date: write date(year, month, day), or add spaces if you meant arithmetic",
  )
}

test "a date that's written with hyphens or slashes is refused, with advice" {
  expect terms.reading_of("due - 2027-01-06") == date_at(6, 16)
  expect terms.reading_of("due - 2027-1-6") == date_at(6, 14)
  expect terms.reading_of("due - 06-01-2027") == date_at(6, 16)
  expect terms.reading_of("due - 2027/1/1") == date_at(6, 14)
  expect terms.reading_of("due - 12/31/2026") == date_at(6, 16)
  expect terms.reading_of("due > 2027-01-06") == date_at(6, 16)
  expect terms.reading_of("date(2027-01-06)") == date_at(5, 15)
  expect terms.reading_of(each("2027-99-99", "1200/12/30")) == date_at(0, 10)
}

test "either piece of advice works" {
  expect terms.reading_of("due - date(2027, 1, 6)") == :computed(number("25"))
  expect terms.reading_of("due - 2027 - 01 - 06") == :computed(date(2021, 7, 7))
}

test "other forms are arithmetic" {
  expect terms.reading_of("100-10-5") == :computed(number("85"))
  expect terms.reading_of("06-01-27") == :computed(number("-22"))
  expect terms.reading_of("2027-01") == :computed(number("2026"))
  expect terms.reading_of("1200/12-30") == :computed(number("70"))
  expect terms.reading_of("1200/12/2.5") == :computed(number("40"))
}

test "a date in quotes or in a name is left alone" {
  expect terms.reading_of(`"2027-01-06"`) == :computed(text("2027-01-06"))
  expect terms.reading_of("[2027-01-06] + q2027-01-06") == :computed(number("4"))
}

// A date may go in place of each #. In most of them, a number would be accepted.
const places: List<Text> = [
  "#",
  "(#)",
  "-#",
  "due-#",
  "due - #+1",
  "due > #",
  "1-#-1",
  "2*#/2",
  "1.5/#",
  "q2027-#",
  "max(0,#,1)",
  "if(false,\n#)",
  "not # = 0",
]

test "no date is read as arithmetic, in any order or place" (y: u16, m: u8, d: u8) {
  year = (Int(y) % 10_000).zero_pad(4)
  for (month_width, day_width) in [(1, 1), (1, 2), (2, 1), (2, 2)] {
    month = (1 + Int(m) % 12).zero_pad(month_width)
    day = (1 + Int(d) % 31).zero_pad(day_width)
    for parts in [[year, month, day], [day, month, year], [month, day, year]] {
      for mark in ["-", "/"] {
        for place in places {
          formula = place.replace("#", parts.join(mark))
          expect terms.reading_of(formula) is :refused([problem])
            and problem.kind == :bad_syntax
            and problem.message.contains("date(year, month, day)")
        }
      }
    }
  }
}

// What could be a day or a month, what could be a year, and what could be neither.
const shorts: List<Text> = ["6", "01", "99"]
const years: List<Text> = ["2027", "0001"]
const others: List<Text> = ["100", "02027", "1.", ".5", "20.5", "2027.", "q2027", "(1)"]

test "three numbers are refused just when they could be a date, and otherwise need no spaces" {
  parts = shorts + years + others
  (left, right) = (each("-", "/", "+", " -"), each("-", "/", "*", "/ "))
  for first in parts {
    for middle in parts {
      for last in parts {
        formula = "{first}{left}{middle}{right}{last}"
        could_be_date = (left, right) is ("-", "-") | ("/", "/")
          and shorts.has(middle)
          and ((years.has(first) and shorts.has(last)) or (shorts.has(first) and years.has(last)))
        spaced = terms.reading_of("{first} {left} {middle} {right} {last}")
        expect spaced is :computed(_)
        expect terms.reading_of(formula)
          == if could_be_date { date_at(0, formula.size) } else { spaced }
      }
    }
  }
}
