// Totals that have a condition, in worked examples. Rows are counted from 1 in messages, and from 0
// elsewhere.

import ../src/exchange { Value }
import ../src/syntax { ProblemKind }
import ./helpers { Dataset, ann_and_bo, by_customer, number, text }

// The invoices, and then the same with no usable amount in two rows that aren't late.
fn either_table() -> Dataset {
  var invoices = ann_and_bo
  if each(false, true) {
    invoices.rows[1][1] = :blank
    invoices.rows[2][1] = number("4x")
  }

  invoices
}

test "a total covers just the rows where its condition is true, and needs no other amount" {
  invoices = either_table()
  expect invoices.down("sum(amount where late)") == invoices.everywhere("149.80")
  expect invoices.down("count(amount where late)") == invoices.everywhere("2")
  expect invoices.down("average(amount where late)") == invoices.everywhere("74.90")
  expect invoices.down("lowest(amount where late)") == invoices.everywhere("49.7")
  expect invoices.down("highest(amount where late)") == invoices.everywhere("100.10")
}

test "a row that's left out gets its group's total, and a group may have no row that's covered" {
  invoices = either_table()
  expect invoices.down("sum(amount, customer where late)") == by_customer("149.80", "0")
  expect invoices.down("count(amount, customer where late)") == by_customer("2", "0")
  expect invoices.down("average(amount, customer where late)")
    == ["74.90", "no_condition_held: it in 2", "74.90", "74.90", "no_condition_held: it in 5"]
  expect invoices.down("coalesce(highest(amount, customer where late), 0)")
    == by_customer("100.10", "0")
}

test "a total that's missing for want of rows is its own cause" {
  formula = "{each("average", "lowest", "highest")}(amount, customer where late)"
  cause = try either_table().causes_down(formula)[1]
  expect cause.path == [3] and cause.rows == [1]
  expect cause.message == "it has no true condition in {formula}: no row met the condition"
}

test "a running sum stands still in a row that's left out" {
  invoices = either_table()
  expect invoices.down("running_sum(amount where late)")
    == ["100.10", "100.10", "100.10", "149.80", "149.80"]
  expect invoices.down("running_sum(amount, customer where late)")
    == ["100.10", "0", "100.10", "149.80", "0"]
}

test "a covered row's amount is still needed" {
  var invoices = either_table()
  invoices.rows[3][1] = :blank
  expect invoices.down("sum(amount where late)")
    == invoices.everywhere("missing_input: amount in 4")
  expect invoices.down("count(amount where late)") == invoices.everywhere("1")
}

test "a missing condition doesn't count as false, unless a formula says so" {
  var invoices = either_table()
  invoices.rows[2][2] = :blank
  gone = "missing_input: late in 3"
  expect invoices.down("{each("sum", "count", "average", "lowest", "highest")}(amount where late)")
    == invoices.everywhere(gone)
  expect invoices.down("sum(amount, customer where late)") == by_customer(gone, "0")
  expect invoices.down("running_sum(amount where late)") == ["100.10", "100.10", gone, gone, gone]
  expect invoices.down("sum(amount where known)", ["known: coalesce(late, false)"])
    == invoices.everywhere("149.80")
}

test "an error in a condition or a covered amount comes before a missing one, and isn't hidden" {
  var invoices = ann_and_bo
  invoices.rows[0][each(1, 2)] = :blank
  (column, name) = each((1, "amount"), (2, "late"))
  invoices.rows[3][column] = text("?")
  expect invoices.down("coalesce(sum(amount, customer where late), 0)")
    == by_customer("bad_input: {name} in 4", "0")
}

test "groups are formed from every row, even one that's left out" {
  var invoices = ann_and_bo
  invoices.rows[1][0] = :blank
  invoices.rows[1][2] = each(Value.boolean(false), :blank)
  expect invoices.down("sum(amount, customer where late)")
    == ["149.80", "missing_input: customer in 2", "149.80", "149.80", "0"]

  invoices.rows[1][0] = number("1")
  expect invoices.down("sum(amount, customer where late)")
    == invoices.everywhere("bad_input: customer in 2")
}

test "a condition may be computed from totals, or be called where" {
  expect ann_and_bo.down("sum(amount where big)", ["big: amount > average(amount)"])
    == ann_and_bo.everywhere("199.80")
  expect ann_and_bo.down("sum(amount WHERE where)", ["where: late"])
    == ann_and_bo.everywhere("149.80")
  expect ann_and_bo.down("sum(amount, where)", ["where: late"])
    == ["149.80", "80.20", "80.20", "149.80", "80.20"]
}

test "totals that differ only in their conditions are kept apart" {
  expect ann_and_bo.down("sum(amount) - sum(amount where late) - sum(amount where prompt)", [
    "prompt: not late",
  ]) == ann_and_bo.everywhere("0.00")
}

// Checks how the line of a total's only step ends, and the rows that it covered.
fn expect_step(given: Dataset, total: Str, row: Size, ending: Str, covered: List<Size>?) {
  found = given.explained(total, row)
  expect found.lines[1] == "  {total} -> {ending}" and found.covered == [covered]
}

test "an explanation counts just the covered rows, and gives those on request" {
  var invoices = ann_and_bo
  expect_step(invoices, "sum(amount, customer where late)", 2, "149.80, over 2 rows", [0, 3])
  expect_step(invoices, "sum(amount, customer where late)", 1, "0, over 0 rows", [])
  expect_step(invoices, "lowest(amount, customer where late)", 1, "blank, over 0 rows", none)
  expect_step(invoices, "running_sum(amount where late)", 2, "100.10, over 1 row", [0])
  expect_step(invoices, "running_sum(amount where late)", 3, "149.80, over 2 rows", [0, 3])

  invoices.rows[0][1] = :blank
  expect_step(invoices, "count(amount where late)", 4, "1, over 2 rows", [0, 3])
  invoices.rows[0][2] = :blank
  expect_step(invoices, "count(amount where late)", 4, "blank, over 1 row", none)
}

test "where takes the name of one column of conditions, which is a mention" {
  (formula, kind, message) = each(
    (
      "sum(amount where amount > 50)",
      ProblemKind.bad_syntax,
      "a total takes only the names of columns: give the condition a column of its own",
    ),
    ("sum(amount where customer)", :wrong_type, "expected a condition, but this is text"),
    ("count(amount where c) > 0", :circle, "the formulas go in a circle: c -> c"),
  )
  expect ann_and_bo.problems_in(["c: {formula}"]) is [problem]
    and problem.kind == kind
    and problem.message == message
}

test "where comes last, with no comma before it and a name after it" {
  formula = each("sum(amount where late, customer)", "sum(amount where)", "sum(amount, where late)")
  expect ann_and_bo.problems_in(["c: {formula}"]) is [problem] and problem.kind == :bad_syntax
}
