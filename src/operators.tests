fn n(text: Str) -> Datum {
  :number(Number.read(text) else panic("{text} isn't a number"))
}

fn day(text: Str) -> Datum {
  :date(time.Date.parse(text) else panic("{text} isn't a date"))
}

test "dates are counted in days" {
  expect Operator.subtract.apply(day("2024-03-01"), day("2024-02-01")) == n("29")
  expect Operator.subtract.apply(day("2023-02-01"), day("2023-03-01")) == n("-28")
  expect Operator.add.apply(day("2026-12-31"), n("30.0")) == day("2027-01-30")
  expect Operator.add.apply(n("1"), day("2026-12-31")) == day("2027-01-01")
  expect Operator.subtract.apply(day("2027-01-01"), n("1")) == day("2026-12-31")
}

test "a date doesn't move by part of a day, or out of the calendar" {
  days = each("0.5", "1", "-4000000", "9223372036854775807", "-9223372036854775808", "9".repeat(30))
  expect Operator.add.apply(day("9999-12-31"), n(days)) fails Fault { reason: :bad_argument, .. }
}

test "arithmetic that has no answer says why" {
  expect Operator.divide.apply(n("0"), n("0.00")) fails Fault { reason: :division_by_zero, .. }

  huge = n("9".repeat(1000))
  expect each(Operator.add, Operator.multiply).apply(huge, n("2")) fails Fault {
    reason: :too_many_digits,
    ..,
  }

  expect Operator.divide.apply(huge, n("0.1")) fails Fault { reason: :too_many_digits, .. }
}

test "each comparison, on each ordered type" {
  (low, high) = each(
    (n("-1"), n("0.5")),
    (day("2026-12-31"), day("2027-01-01")),
    (Datum.text("Z"), Datum.text("a")),
  )
  (operator, below, same, above) = each(
    (Operator.equal, false, true, false),
    (Operator.not_equal, true, false, true),
    (Operator.less, true, false, false),
    (Operator.at_most, true, true, false),
    (Operator.greater, false, false, true),
    (Operator.at_least, false, true, true),
  )
  expect operator.apply(low, high) == :boolean(below)
  expect operator.apply(low, low) == :boolean(same)
  expect operator.apply(high, low) == :boolean(above)
}

test "nothing is converted to another type" {
  expect Operator.equal.result_type(:number, :text) is none
  expect Operator.add.result_type(:boolean, :number) is none
  expect Operator.add.result_type(:date, :date) is none
  expect Operator.subtract.result_type(:number, :date) is none
  expect Operator.less.result_type(:boolean, :boolean) is none
  expect Operator.both.result_type(:number, :number) is none
}
