// Totals, in worked examples. Rows are counted from 1 in names and messages, and from 0 elsewhere.

import ../src/checker { Function }
import ../src/syntax { ProblemKind }
import ./helpers { Dataset, Explained, answer, number, sale, sales }

test "a total covers the table, or this row's group" {
  expect sales.down("sum(amount)") == sales.everywhere("200.00")
  expect sales.down("count(region)") == sales.everywhere("4")
  expect sales.down("lowest(amount)") == sales.everywhere("0.20")
  expect sales.down("highest(region)") == sales.everywhere(`"South"`)
  expect sales.down("sum(amount, region)") == ["100.30", "99.70", "100.30", "99.70"]
  expect sales.down("average(amount, region)") == ["50.15", "49.85", "50.15", "49.85"]
  expect sales.down("highest(amount, region)") == ["100.10", "50", "100.10", "50"]
  expect sales.down("running_sum(amount)") == ["100.10", "150.10", "150.30", "200.00"]
  expect sales.down("running_sum(amount, region)") == ["100.10", "50", "100.30", "99.70"]
}

test "a total's columns may be computed, and may use totals" {
  share = "round(100 * amount / sum(amount), 1)"
  expect sales.down(share) == ["50.1", "25.0", "0.1", "24.9"]
  expect sales.down("sum(share)", ["share: {share}"]) == sales.everywhere("100.1")
  expect sales.down("count(amount, region, big)", ["big: amount >= 50"]) == sales.everywhere("1")

  k = `k: if(region = "North", 1.5, 1.50)`
  expect sales.down("sum(amount, k)", [k]) == sales.everywhere("200.00")
  expect sales.down("lowest(k)", [k]) == sales.everywhere("1.50")
}

test "a missing amount makes its totals missing, and a damaged one makes them errors" {
  var spoiled = sales
  spoiled.rows[1][1] = :blank
  gone = "missing_input: amount in 2"
  expect spoiled.down("sum(amount)") == spoiled.everywhere(gone)
  expect spoiled.down("count(amount)") == spoiled.everywhere("3")
  expect spoiled.down("sum(amount, region)") == ["100.30", gone, "100.30", gone]
  expect spoiled.down("running_sum(amount)") == ["100.10", gone, gone, gone]
  expect spoiled.down("sum(known)", ["known: coalesce(amount, 0)"]) == spoiled.everywhere("150.00")

  spoiled.rows[3][1] = number("4x")
  bad = "bad_input: amount in 4"
  expect spoiled.down(each("coalesce(sum(amount), 0)", "count(amount)")) == spoiled.everywhere(bad)
  expect spoiled.down(`if(region = "North", 0, sum(amount))`) == ["0", bad, "0", bad]
}

test "a missing key leaves its row in no group, and a damaged one spoils every group" {
  var spoiled = sales
  spoiled.rows[2][0] = :blank
  expect spoiled.down("sum(amount)") == spoiled.everywhere("200.00")
  expect spoiled.down("sum(amount, region)")
    == ["100.10", "99.70", "missing_input: region in 3", "99.70"]
  expect spoiled.down("sum(amount, area)", [`area: coalesce(region, "(none)")`])
    == ["100.10", "99.70", "0.20", "99.70"]

  spoiled.rows[2][0] = number("1")
  bad = "bad_input: region in 3"
  expect spoiled.down("sum(amount, region)") == spoiled.everywhere(bad)
  expect spoiled.down("running_sum(amount, region)") == ["100.10", "50", bad, bad]
}

test "a blank total is traced to its row, which is named wherever the path moves" {
  var spoiled = sales
  spoiled.rows[2][2] = :blank
  report = sales.compile(["part: profit / total", "total: sum(profit)", "profit: amount - cost"])
  filled = report.fill_table(spoiled.rows, answer)

  cause = try report.why_blank_in(filled, 0, 3)
  expect cause.path == [3, 4, 5, 2] and cause.rows == [0, 0, 2, 2]
  expect cause.message
    == "part needs total, which needs profit in row 3, which needs cost, which is missing"
  expect report.why_blank_in(filled, 2, 4)?.message
    == "total needs profit, which needs cost, which is missing"
}

test "a total is one step, which says what it covered" {
  expect sales.explained("sum(amount, region)", 1) == Explained {
    lines: ["it is 99.70", "  sum(amount, region) -> 99.70, over 2 rows"],
    covered: [some([1, 3])],
  }

  expect sales.explained("(running_sum(amount, region)) / count(cost)", 1) == Explained {
    lines: [
      "it is 12.5",
      "  (running_sum(amount, region)) / count(cost) -> 12.5",
      "    (running_sum(amount, region)) -> 50, over 1 row",
      "    count(cost) -> 4, over 4 rows",
    ],
    covered: [none, some([1]), some([0, 1, 2, 3])],
  }
}

test "a total that's skipped or blank gives no rows" {
  var spoiled = sales
  spoiled.rows[3][1] = number("4x")
  spoiled.rows[2][0] = :blank
  expect spoiled.explained(`if(region = "North", 0, sum(amount))`, 0).lines.last()
    == "    sum(amount) -> skipped"
  expect sales.explained("if(true, 0, sum(cost))", 0) == Explained {
    lines: ["it is 0", "  if(true, 0, sum(cost)) -> 0", "    sum(cost) -> skipped"],
    covered: [none, none],
  }

  damaged = spoiled.explained("sum(amount, region)", 1)
  expect damaged.lines[1] == "  sum(amount, region) -> blank, over 2 rows"
    and damaged.covered == [none]
  expect spoiled.explained("sum(amount, region)", 2).lines[1]
    == "  sum(amount, region) -> blank, over 0 rows"
}

test "a total's arguments are mentions, whose types are checked" {
  expect sales.problems_in(["a: amount / sum(b)", "b: a + 1"]) is [pair]
    and pair.kind == :circle
    and pair.circle == ["a", "b"]
  expect sales.problems_in(["c: running_sum(amount, c)"]) is [own]
    and own.kind == :circle
    and own.circle == ["c"]
  (formula, kind) = each(("sum(region)", ProblemKind.wrong_type), ("sum(amount * 2)", :bad_syntax))
  expect sales.problems_in(["a: {formula}"]) is [problem]
    and problem.kind == kind
    and problem.circle.is_empty()
}

test "a report says whether it has totals, and its table may be empty" {
  report = sales.compile(["a: 1", "b: if(false, -sum(amount), 0)"])
  expect report.has_totals() and report.fill_table([], answer).size() == 0
  expect not sales.compile(["sum: amount", "count: sum"]).has_totals()
}

test "a caller's function keeps its name, even if that's a total's" {
  functions = [Function { name: "Sum", parameters: [:number], result_type: :number }]
  with_sum = Dataset { ..sales, functions }
  report = with_sum.compile(["a: sum(amount)", "b: sum(amount * 1)"])
  lone = report.fill(
    sales.rows[0],
    (_, arguments) => :value(
      if arguments == [number("100.10")] { number("200.20") } else { :blank }
    ),
  )
  expect not report.has_totals() and lone.value(3) == number("200.20")
  expect with_sum.compile(["a: sum(count(amount))"]).has_totals()
}

test "only a sum's final answer is held to 1,000 digits" {
  n = "9".repeat(1000)
  huge = Dataset { ..sales, rows: [sale("", n), sale("", n), sale("", "-{n}")] }
  expect huge.down("sum(amount)") == [n, n, n]
  expect huge.down("running_sum(amount)") == [n, "too_many_digits: it in 2", n]
}
