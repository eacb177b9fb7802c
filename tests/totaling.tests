// Totals, in worked examples. Rows are counted from 1 in names and messages, and from 0 elsewhere.

import ../columns { Report }
import ../src/checker { Function }
import ../src/exchange { Value }
import ../src/plan { Input }
import ./helpers { answer, number, text }

// The inputs are columns 0 to 2, so the first definition is column 3.
fn compile(definitions: [Str], functions: [Function] = []) -> Report {
  inputs = [
    Input { name: "region", value_type: :text },
    Input { name: "amount", value_type: :number },
    Input { name: "cost", value_type: :number },
  ]
  Report.compile(inputs, helpers.formulas_of(definitions), functions)
}

fn sale(region: Str, amount: Str) -> List<Value> { [text(region), number(amount), number("0")] }

fn sales() -> List<List<Value>> {
  [sale("North", "100.10"), sale("South", "50"), sale("North", "0.20"), sale("South", "49.70")]
}

// The formula's cell in each row. A blank shows its reason, and the row where it began.
fn down(formula: Str, rows: [List<Value>] = sales(), others: [Str] = []) -> List<Text> {
  definition = "it: {formula}"
  report = compile([definition[..]] + others)
  filled = report.fill_table(rows, answer)
  List.filled_by(
    rows.size,
    row => match (filled.value(row, 3), report.why_blank_in(filled, row, 3)) {
      (:number(shown) | :text(shown), none) => shown.utf8_lossy()
      (:blank, some(cause)) => "{cause.reason.name} in {cause.rows[cause.rows.size - 1] + 1}"
      else => panic("a cell is a number, text or a blank with a cause")
    },
  )
}

fn everywhere(cell: Str) -> List<Text> { List.filled(4, copy cell) }

test "a total covers the table, or this row's group" {
  expect down("sum(amount)") == everywhere("200.00")
  expect down("count(region)") == everywhere("4")
  expect down("lowest(amount)") == everywhere("0.20")
  expect down("highest(region)") == everywhere("South")
  expect down("sum(amount, region)") == ["100.30", "99.70", "100.30", "99.70"]
  expect down("average(amount, region)") == ["50.15", "49.85", "50.15", "49.85"]
  expect down("highest(amount, region)") == ["100.10", "50", "100.10", "50"]
  expect down("running_sum(amount)") == ["100.10", "150.10", "150.30", "200.00"]
  expect down("running_sum(amount, region)") == ["100.10", "50", "100.30", "99.70"]
}

test "a total's columns may be computed, and may use totals" {
  share = "round(100 * amount / sum(amount), 1)"
  expect down(share) == ["50.1", "25.0", "0.1", "24.9"]
  expect down("sum(share)", others: ["share: {share}"]) == everywhere("100.1")
  expect down("count(amount, region, big)", others: ["big: amount >= 50"]) == everywhere("1")

  k = `k: if(region = "North", 1.5, 1.50)`
  expect down("sum(amount, k)", others: [k]) == everywhere("200.00")
  expect down("lowest(k)", others: [k]) == everywhere("1.50")
}

test "a missing amount makes its totals missing, and a damaged one makes them errors" {
  var rows = sales()
  rows[1][1] = :blank
  gone = "missing_input in 2"
  expect down("sum(amount)", rows) == everywhere(gone)
  expect down("count(amount)", rows) == everywhere("3")
  expect down("sum(amount, region)", rows) == ["100.30", gone, "100.30", gone]
  expect down("running_sum(amount)", rows) == ["100.10", gone, gone, gone]
  expect down("sum(known)", rows, ["known: coalesce(amount, 0)"]) == everywhere("150.00")

  rows[3][1] = number("4x")
  bad = "bad_input in 4"
  expect down(each("coalesce(sum(amount), 0)", "count(amount)"), rows) == everywhere(bad)
  expect down(`if(region = "North", 0, sum(amount))`, rows) == ["0", bad, "0", bad]
}

test "a missing key leaves its row in no group, and a damaged one spoils every group" {
  var rows = sales()
  rows[2][0] = :blank
  expect down("sum(amount)", rows) == everywhere("200.00")
  expect down("sum(amount, region)", rows) == ["100.10", "99.70", "missing_input in 3", "99.70"]
  expect down("sum(amount, area)", rows, [`area: coalesce(region, "(none)")`])
    == ["100.10", "99.70", "0.20", "99.70"]

  rows[2][0] = number("1")
  bad = "bad_input in 3"
  expect down("sum(amount, region)", rows) == everywhere(bad)
  expect down("running_sum(amount, region)", rows) == ["100.10", "50", bad, bad]
}

test "a blank total is traced to its row, which is named wherever the path moves" {
  var rows = sales()
  rows[2][2] = :blank
  report = compile(["part: profit / total", "total: sum(profit)", "profit: amount - cost"])
  filled = report.fill_table(rows, answer)

  cause = try report.why_blank_in(filled, 0, 3)
  expect cause.path == [3, 4, 5, 2] and cause.rows == [0, 0, 2, 2]
  expect cause.message
    == "part needs total, which needs profit in row 3, which needs cost, which is missing"
  expect report.why_blank_in(filled, 2, 4)?.message
    == "total needs profit, which needs cost, which is missing"
}

// The lines of a cell's explanation, and the rows that each of its steps covered.
fn explained(formula: Str, row: Size, rows: [List<Value>] = sales()) -> (List<Text>, List<Text>) {
  report = compile(["it: {formula}"])
  filled = report.fill_table(rows, answer)
  explanation = report.explain_in(filled, row, 3)
  covered = explanation.steps.map(step => report.covered_rows(filled, row, 3, step.span))
  (
    explanation.text.lines().map(line => copy line),
    covered.map(found => found.map(list => "{list}") else "-"),
  )
}

test "a total is one step, which says what it covered" {
  expect explained("sum(amount, region)", 1)
    == (["it is 99.70", "  sum(amount, region) -> 99.70, over 2 rows"], ["[1, 3]"])
  expect explained("(running_sum(amount, region)) / count(cost)", 1)
    == (
      [
        "it is 12.5",
        "  (running_sum(amount, region)) / count(cost) -> 12.5",
        "    (running_sum(amount, region)) -> 50, over 1 row",
        "    count(cost) -> 4, over 4 rows",
      ],
      ["-", "[1]", "[0, 1, 2, 3]"],
    )
}

test "a total that's skipped or blank gives no rows" {
  var rows = sales()
  rows[3][1] = number("4x")
  rows[2][0] = :blank
  expect explained(`if(region = "North", 0, sum(amount))`, 0, rows).0.last()
    == "    sum(amount) -> skipped"
  expect explained("if(true, 0, sum(cost))", 0)
    == (["it is 0", "  if(true, 0, sum(cost)) -> 0", "    sum(cost) -> skipped"], ["-", "-"])

  (damaged, its_rows) = explained("sum(amount, region)", 1, rows)
  expect damaged[1] == "  sum(amount, region) -> blank, over 2 rows" and its_rows == ["-"]
  expect explained("sum(amount, region)", 2, rows).0[1]
    == "  sum(amount, region) -> blank, over 0 rows"
}

fn problems_in(definitions: [Str]) -> List<Text> {
  _ = compile(definitions) catch refusal {
    return refusal.problems.map(problem => "{problem.kind.name} {problem.circle.join(" ")}")
  }

  []
}

test "a total's arguments are mentions, whose types are checked" {
  expect problems_in(["a: amount / sum(b)", "b: a + 1"]) == ["circle a b"]
  expect problems_in(["c: running_sum(amount, c)"]) == ["circle c"]
  expect problems_in(["a: sum(region)"]) == ["wrong_type "]
  expect problems_in(["a: sum(amount * 2)"]) == ["bad_syntax "]
}

test "a report says whether it has totals, and its table may be empty" {
  report = compile(["a: 1", "b: if(false, -sum(amount), 0)"])
  expect report.has_totals() and report.fill_table([], answer).size() == 0
  expect not compile(["sum: amount", "count: sum"]).has_totals()
}

test "a caller's function keeps its name, even if that's a total's" {
  functions = [Function { name: "Sum", parameters: [:number], result_type: :number }]
  report = compile(["a: sum(amount)", "b: sum(amount * 1)"], functions)
  lone = report.fill(
    sales()[0],
    (_, arguments) => :value(
      if arguments == [number("100.10")] { number("200.20") } else { :blank }
    ),
  )
  expect not report.has_totals() and lone.value(3) == number("200.20")
  expect compile(["a: sum(count(amount))"], functions).has_totals()
}

test "only a sum's final answer is held to 1,000 digits" {
  n = "9".repeat(1000)
  rows = [sale("", n), sale("", n), sale("", "-{n}")]
  expect down("sum(amount)", rows) == [n, n, n]
  expect down("running_sum(amount)", rows) == [n, "too_many_digits in 2", n]
}
