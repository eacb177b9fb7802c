// Which advice a number gets if it could be misread in more than one way.

import ../helpers { number, one_row }
import ./column_names { name_at }
import ./commas { separator_at }
import ./dates { date_at }

test "a date or a thousands separator is reported before a column's name" {
  numbered = one_row([("2026", number("900")), ("1", number("7"))])
  expect numbered.reading_of("2026-01-06") == date_at(0, 10)
  expect numbered.reading_of("max(1,000)") == separator_at(5)
  expect numbered.reading_of("2026 - 01 - 06") == name_at(0, "2026")
  expect numbered.reading_of("max(1, 000)") == name_at(4, "1")
}
