// Totals that have a condition, in worked examples. Rows are counted from 1 in messages, and from 0
// elsewhere.

import ../columns { Report }
import ../src/exchange { Value }
import ../src/plan { Input }
import ./helpers { answer, number, text }

// The inputs are columns 0 to 2, so the first definition is column 3.
fn compile(definitions: [Str]) -> Report {
  inputs = [
    Input { name: "customer", value_type: :text },
    Input { name: "amount", value_type: :number },
    Input { name: "late", value_type: :boolean },
  ]
  Report.compile(inputs, helpers.formulas_of(definitions), [])
}

fn invoices() -> List<List<Value>> {
  [
    [text("Ann"), number("100.10"), :boolean(true)],
    [text("Bo"), number("50"), :boolean(false)],
    [text("Ann"), number("0.20"), :boolean(false)],
    [text("Ann"), number("49.7"), :boolean(true)],
    [text("Bo"), number("30"), :boolean(false)],
  ]
}

// The formula's cell in each row. A blank shows its reason, and the cell where it began.
fn down(formula: Str, rows: [List<Value>] = invoices(), others: [Str] = []) -> List<Text> {
  definition = "it: {formula}"
  report = compile([definition[..]] + others)
  filled = report.fill_table(rows, answer)
  List.filled_by(
    rows.size,
    row => match (filled.value(row, 3), report.why_blank_in(filled, row, 3)) {
      (:number(digits), none) => digits.utf8_lossy()
      (:blank, some(cause)) => {
        last = cause.path.size - 1
        "{cause.reason.name}: {report.columns()[cause.path[last]].name} in {cause.rows[last] + 1}"
      }
      else => panic("a cell is a number, or a blank with a cause")
    },
  )
}

fn everywhere(cell: Str) -> List<Text> { List.filled(5, copy cell) }

fn by_customer(ann: Str, bo: Str) -> List<Text> { [ann, bo, ann, ann, bo] }

// The invoices, and then the same with no usable amount in two rows that aren't late.
fn either_table() -> List<List<Value>> {
  var rows = invoices()
  if each(false, true) {
    rows[1][1] = :blank
    rows[2][1] = number("4x")
  }

  rows
}

test "a total covers just the rows where its condition is true, and needs no other amount" {
  rows = either_table()
  expect down("sum(amount where late)", rows) == everywhere("149.80")
  expect down("count(amount where late)", rows) == everywhere("2")
  expect down("average(amount where late)", rows) == everywhere("74.90")
  expect down("lowest(amount where late)", rows) == everywhere("49.7")
  expect down("highest(amount where late)", rows) == everywhere("100.10")
}

test "a row that's left out gets its group's total, and a group may have no row that's covered" {
  rows = either_table()
  expect down("sum(amount, customer where late)", rows) == by_customer("149.80", "0")
  expect down("count(amount, customer where late)", rows) == by_customer("2", "0")
  expect down("average(amount, customer where late)", rows)
    == ["74.90", "no_condition_held: it in 2", "74.90", "74.90", "no_condition_held: it in 5"]
  expect down("coalesce(highest(amount, customer where late), 0)", rows)
    == by_customer("100.10", "0")
}

test "a total that's missing for want of rows is its own cause" {
  formula = "{each("average", "lowest", "highest")}(amount, customer where late)"
  report = compile(["it: {formula}"])
  cause = try report.why_blank_in(report.fill_table(either_table(), answer), 1, 3)
  expect cause.path == [3] and cause.rows == [1]
  expect cause.message == "it has no true condition in {formula}: no row met the condition"
}

test "a running sum stands still in a row that's left out" {
  rows = either_table()
  expect down("running_sum(amount where late)", rows)
    == ["100.10", "100.10", "100.10", "149.80", "149.80"]
  expect down("running_sum(amount, customer where late)", rows)
    == ["100.10", "0", "100.10", "149.80", "0"]
}

test "a covered row's amount is still needed" {
  var rows = either_table()
  rows[3][1] = :blank
  expect down("sum(amount where late)", rows) == everywhere("missing_input: amount in 4")
  expect down("count(amount where late)", rows) == everywhere("1")
}

test "a missing condition doesn't count as false, unless a formula says so" {
  var rows = either_table()
  rows[2][2] = :blank
  gone = "missing_input: late in 3"
  expect down("{each("sum", "count", "average", "lowest", "highest")}(amount where late)", rows)
    == everywhere(gone)
  expect down("sum(amount, customer where late)", rows) == by_customer(gone, "0")
  expect down("running_sum(amount where late)", rows) == ["100.10", "100.10", gone, gone, gone]
  expect down("sum(amount where known)", rows, ["known: coalesce(late, false)"])
    == everywhere("149.80")
}

test "an error in a condition or a covered amount comes before a missing one, and isn't hidden" {
  var rows = invoices()
  rows[0][each(1, 2)] = :blank
  (column, name) = each((1, "amount"), (2, "late"))
  rows[3][column] = text("?")
  expect down("coalesce(sum(amount, customer where late), 0)", rows)
    == by_customer("bad_input: {name} in 4", "0")
}

test "groups are formed from every row, even one that's left out" {
  var rows = invoices()
  rows[1][0] = :blank
  rows[1][2] = each(Value.boolean(false), :blank)
  expect down("sum(amount, customer where late)", rows)
    == ["149.80", "missing_input: customer in 2", "149.80", "149.80", "0"]

  rows[1][0] = number("1")
  expect down("sum(amount, customer where late)", rows) == everywhere("bad_input: customer in 2")
}

test "a condition may be computed from totals, or be called where" {
  expect down("sum(amount where big)", others: ["big: amount > average(amount)"])
    == everywhere("199.80")
  expect down("sum(amount WHERE where)", others: ["where: late"]) == everywhere("149.80")
  expect down("sum(amount, where)", others: ["where: late"])
    == ["149.80", "80.20", "80.20", "149.80", "80.20"]
}

test "totals that differ only in their conditions are kept apart" {
  expect down("sum(amount) - sum(amount where late) - sum(amount where prompt)", others: [
    "prompt: not late",
  ]) == everywhere("0.00")
}

// The line of a total's only step, and the rows that it covered.
fn explained(formula: Str, row: Size, rows: [List<Value>] = invoices()) -> (Text, List<Size>?) {
  report = compile(["it: {formula}"])
  filled = report.fill_table(rows, answer)
  explanation = report.explain_in(filled, row, 3)
  [step] = explanation.steps else panic("a total is one step")
  line = explanation.text.lines()[1].trim_prefix("  {formula} -> ")
  (line, report.covered_rows(filled, row, 3, step.span))
}

test "an explanation counts just the covered rows, and gives those on request" {
  expect explained("sum(amount, customer where late)", 2) == ("149.80, over 2 rows", [0, 3])
  expect explained("sum(amount, customer where late)", 1) == ("0, over 0 rows", [])
  expect explained("lowest(amount, customer where late)", 1) == ("blank, over 0 rows", none)
  expect explained("running_sum(amount where late)", 2) == ("100.10, over 1 row", [0])
  expect explained("running_sum(amount where late)", 3) == ("149.80, over 2 rows", [0, 3])

  var rows = invoices()
  rows[0][1] = :blank
  expect explained("count(amount where late)", 4, rows) == ("1, over 2 rows", [0, 3])
  rows[0][2] = :blank
  expect explained("count(amount where late)", 4, rows) == ("blank, over 1 row", none)
}

fn refusal_of(formula: Str) -> Text {
  _ = compile(["c: {formula}"]) catch refusal {
    return refusal.problems.map(problem => "{problem.kind.name}: {problem.message}").join("\n")
  }

  "accepted"
}

test "where takes the name of one column of conditions, which is a mention" {
  expect refusal_of("sum(amount where amount > 50)")
    == "bad_syntax: a total takes only the names of columns: give the condition a column of its own"
  expect refusal_of(
    each("sum(amount where late, customer)", "sum(amount where)", "sum(amount, where late)")
  ).starts_with("bad_syntax: ")
  expect refusal_of("sum(amount where customer)")
    == "wrong_type: expected a condition, but this is text"
  expect refusal_of("count(amount where c) > 0") == "circle: the formulas go in a circle: c -> c"
}
