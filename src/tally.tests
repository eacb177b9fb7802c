import ./syntax { Span }

// A cell is a number, or else "gone" if it's missing and "bad" if it's damaged.
fn cell_of(word: Str) -> Outcome {
  if Number.read(word) is some(number) { return :known(:number(number)) }

  reason: Reason = if word == "gone" { :missing_input } else { :bad_input }
  :blank(Blank { fault: Fault { reason }, span: Span.empty() })
}

// A word that ends with ? is a blank condition.
fn total(aggregate: Aggregate, words: Str) -> Text {
  var tally = Tally(aggregate)
  for row, word in words.words().list() {
    match cell_of(word.trim_suffix("?")) {
      :blank(blank) if word.ends_with("?") => tally.add_blank_condition(row, 0, blank)
      cell => tally.add(row, 0, cell)
    }
  }

  match tally.verdict() {
    :known(datum) => "{datum}"
    :declined(fault) => fault.reason.name
    :spoiled(culprit) => "{culprit.reason.name} in {culprit.row}"
  }
}

test "a sum is exact, and has the most places of any cell" {
  expect total(:sum, "0.1 0.200 -5") == "-4.700" and total(:sum, "1.50 -1.5") == "0.00"
  expect total(:average, "100.10 0.2") == "50.15"
  expect total(:average, "1 0 0") == "0.{"3".repeat(28)}"
}

test "only the final sum is held to the limit on digits" {
  n = "9".repeat(1000)
  expect total(:sum, "{n} {n} -{n}") == n and total(:sum, "{n} 0.5 -{n}") == "0.5"
  expect total(each(:sum, :average), "{n} {n}") == "too_many_digits"
}

test "of equal numbers, the lowest or highest is the one with most places" {
  cells = each("1.5 2 1.500 2.0 1.50", "2.0 1.500 1.50 2 1.5")
  expect total(:lowest, cells) == "1.500" and total(:highest, cells) == "2.0"
}

test "the first error spoils a total, or else the first missing cell" {
  aggregate = each(Aggregate.all)
  expect total(aggregate, "1 gone bad bad") == "bad_input in 2"
  expect total(aggregate, "1 gone 0 gone")
    == if aggregate == :count { "2" } else { "missing_input in 1" }
  expect total(:count, "gone") == "0"
}

test "with no cells, a sum or a count is 0, and the others are missing" {
  expect total(each(:sum, :running_sum, :count), "") == "0"
  expect total(each(:average, :lowest, :highest), "") == "no_condition_held"
}

test "a blank condition spoils any total, even a count, and errors still come first" {
  aggregate = each(Aggregate.all)
  expect total(aggregate, "1 gone? gone") == "missing_input in 1"
  expect total(aggregate, each("gone? 1 bad", "gone 1 bad? bad")) == "bad_input in 2"
  expect total(aggregate, "gone gone?") == "missing_input in {Int(aggregate == :count)}"
}
