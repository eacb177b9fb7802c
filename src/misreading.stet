// Refuses a numeral that would be read as something that its writer didn't mean.

import scan
import ./naming { Names }
import ./scanning { Numeral, numeral_chars }
import ./syntax { Mistake, Span }

// `after` is at the end of the numeral, and `own_column` is the one whose formula this is.
pub inline fn check(numeral: Numeral, after: scan.Scanner, names: Names, own_column: Size)
    fails Mistake {
  // A column's name has to come last. If a column is called `2026`, its advice for `2026-01-06`
  // would be `02026-01-06`, which is accepted as arithmetic.
  refuse_separator(numeral, after)
  refuse_date(numeral, after)
  refuse_column_name(numeral, names, own_column)
}

const digit_chars = ascii_set("0123456789")

// Otherwise `min(price, 1,000)` would be the least of three numbers, and so 0.
fn refuse_separator(numeral: Numeral, after: scan.Scanner) fails Mistake {
  if numeral.digits == "0" or numeral.digits.has('.') { return }

  var ahead = after
  if ahead.eat(",") and ahead.eat_while(digit_chars).size == 3 {
    fail Mistake.of_syntax(
      Span { start: after.offset(), end: after.offset() + 1 },
      "this looks like a thousands separator: leave the comma out, or put a space after it",
    )
  }
}

// Otherwise `due - 2027-01-06` would go back 2,034 days.
fn refuse_date(numeral: Numeral, after: scan.Scanner) fails Mistake {
  first = numeral.digits
  mark = if after.peek_byte() == '/' { "/" } else { "-" }
  var ahead = after
  if not ahead.eat(mark) { return }
  middle = ahead.eat_while(numeral_chars)
  if not ahead.eat(mark) { return }
  last = ahead.eat_while(numeral_chars)

  if (first.size, middle.size, last.size) is (4, 1 | 2, 1 | 2) | (1 | 2, 1 | 2, 4)
      and not (first.has('.') or middle.has('.') or last.has('.')) {
    fail Mistake.of_syntax(
      Span { ..numeral.span, end: ahead.offset() },
      "this looks like a date: write date(year, month, day), or add spaces if you meant arithmetic",
    )
  }
}

// Otherwise `2026 - 2025` would be 1, whatever the columns of those names hold.
pub fn refuse_column_name(numeral: Numeral, names: Names, own_column: Size) fails Mistake {
  digits = numeral.digits
  if not names_another_column(digits, names, own_column) { return }

  var padded = "0{digits}"
  while names_another_column(padded, names, own_column) { padded.insert(0, "0") }
  fail Mistake.of_syntax(
    numeral.span,
    "a column has this name: write [{digits}] for the column, or {padded} for the number",
  )
}

// Digits have no case or spaces, so they're their own `naming.key`.
fn names_another_column(digits: Str, names: Names, own_column: Size) -> Bool {
  names.columns.get(digits) is some(column) and column != own_column
}
