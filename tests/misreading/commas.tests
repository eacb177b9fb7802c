// Which commas part two arguments, and which are refused as thousands separators.

import ../helpers { Reading, number, one_row, syntax_mistake, text }

const prices = one_row([("price", number("250.00")), ("q1", number("5")), ("1,000", number("7"))])

pub fn separator_at(comma: Size) -> Reading {
  syntax_mistake(
    comma,
    comma + 1,
    "this looks like a thousands separator: leave the comma out, or put a space after it",
  )
}

test "a thousands separator is refused, with advice" {
  expect prices.reading_of("min(price, 1,000)") == separator_at(12)
  expect prices.reading_of("min(price, 1,500)") == separator_at(12)
  expect prices.reading_of("if(price > 100, 2,500.00)") == separator_at(17)
  expect prices.reading_of("min(price, 1,00,000)") == separator_at(15)
  expect prices.reading_of("price * 1,000") == separator_at(9)
}

test "any other comma parts two arguments" {
  expect prices.reading_of("min(price, 1, 500)") == :computed(number("1"))
  expect prices.reading_of(each("max(0,100)", "max(1.5,100)", "max(q1,100)"))
    == :computed(number("100"))
  expect prices.reading_of("max(1,1000)") == :computed(number("1000"))
  expect prices.reading_of("max(1,5)") == :computed(number("5"))
  expect prices.reading_of("round(price * 100,2)") == :computed(number("25000.00"))
}

test "a point is always a decimal point" {
  expect prices.reading_of("min(price, 1.000,50)") == :computed(number("1.000"))
}

test "a comma in quotes or brackets is left alone" {
  expect prices.reading_of(`"1,000"`) == :computed(text("1,000"))
  expect prices.reading_of("[1,000]") == :computed(number("7"))
}

// Writes 1234567 as 1,234,567, or with groups of 2 as 12,34,567.
fn grouped(amount: Int, group_size: Int) -> Text {
  var digits = "{amount}", at = digits.size - 3
  while at > 0 {
    digits.insert(at, ",")
    at -= group_size
  }

  digits
}

// A number may go in place of each #. In most of them, one more argument would be accepted.
const places: List<Text> = [
  "#",
  "(#)",
  "min(price, #)",
  "max(#,price)",
  "max(0,#)",
  "max(1.5,#,q1)",
  "coalesce(price*#+1, 0)",
  "if(price > 100, #)",
  "if(price > #, 1)",
  "round(#)",
  "date(#, 1)",
  "abs(min(q1,\n#))",
]

test "no number with thousands separators is read as two" (extra: u32, zeros: u8) {
  amount = (1000 + Int(extra)) * Int(10).pow(Int(zeros) % 7)
  for place in places {
    for (sign, cents) in [("", ""), ("-", ""), ("", ".50"), ("-", ".")] {
      for group_size in [2, 3] {
        formula = place.replace("#", "{sign}{grouped(amount, group_size)}{cents}")
        expect prices.reading_of(formula) is :refused([problem])
          and problem.kind == :bad_syntax
          and problem.span.within(formula) == ","
      }
    }
  }
}

// What could come before a separator and after one, and then what couldn't.
const heads: List<Text> = ["1", "10", "999", "1234", "00", "01", "-7", "q1 + 2"]
const groups: List<Text> = ["000", "500", "500.", "123.4567", "100*2"]
const not_heads: List<Text> = ["0", "-0", "1.5", "1.", ".5", "1.000", "q1", "(1)", "[1,000]", "1 "]
const not_groups: List<Text> = ["5", "00", "1000", "1.5", ".500", "-10", "-100", " 000", "\n000"]

test "a comma is refused just where it could be a separator, and otherwise needs no space" {
  for left in heads + not_heads {
    for right in groups + not_groups {
      spaced = prices.reading_of("max({left}, {right})")
      expect spaced is :computed(_)
      expect prices.reading_of("max({left},{right})")
        == if heads.has(left) and groups.has(right) { separator_at(4 + left.size) } else { spaced }
    }
  }
}
