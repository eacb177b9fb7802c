// Which column a name finds. Names that are numbers are in misreading/column_names.tests.

import ./helpers { number, one_row }

test "a name that reads as a formula is that formula, unless it's in brackets" {
  odd = one_row([("1-30", number("5")), ("-5", number("7")), ("true", :boolean(false))])
  expect odd.reading_of("1-30") == :computed(number("-29"))
  expect odd.reading_of("-5") == :computed(number("-5"))
  expect odd.reading_of("true") == :computed(:boolean(true))
  expect odd.reading_of("[1-30]") == :computed(number("5"))
  expect odd.reading_of("[-5]") == :computed(number("7"))
  expect odd.reading_of("[true]") == :computed(:boolean(false))
}

const foreign = one_row([("Satış", number("1")), ("Maße", number("2")), ("Jos\u{e9}", number("3"))])

test "case is ignored by Unicode's default rules, and not by Turkish ones" {
  expect foreign.reading_of("satış") == :computed(number("1"))
  expect foreign.reading_of("SATIŞ") is :refused([problem]) and problem.kind == :unknown_name
  expect foreign.reading_of("Masse") == :computed(number("2"))
}

test "an accented letter may be one character or two" {
  expect foreign.reading_of("Jose\u{301}") == :computed(number("3"))
}

test "a report can't have two names that are the same by those rules" {
  expect one_row([("Maße", number("1")), ("Masse", number("2"))]).problems_in([]) is [problem]
    and (problem.name, problem.kind) == ("Masse", :bad_name)
}
