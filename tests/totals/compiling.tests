// Which totals are refused, and which reports have totals.

import ../../src/checker { Function }
import ../../src/syntax { ProblemKind }
import ../helpers { Dataset, ann_and_bo, answer, number, sales }

test "a total's arguments are mentions, whose types are checked" {
  expect sales.problems_in(["a: amount / sum(b)", "b: a + 1"]) is [pair]
    and pair.kind == :circle
    and pair.circle == ["a", "b"]
  expect sales.problems_in(["c: running_sum(amount, c)"]) is [own]
    and own.kind == :circle
    and own.circle == ["c"]
  (formula, kind) = each(("sum(region)", ProblemKind.wrong_type), ("sum(amount * 2)", :bad_syntax))
  expect sales.problems_in(["a: {formula}"]) is [problem]
    and problem.kind == kind
    and problem.circle.is_empty()
}

test "where takes the name of one column of conditions, which is a mention" {
  (formula, kind, message) = each(
    (
      "sum(amount where amount > 50)",
      ProblemKind.bad_syntax,
      "a total takes only the names of columns: give the condition a column of its own",
    ),
    ("sum(amount where customer)", :wrong_type, "expected a condition, but this is text"),
    ("count(amount where c) > 0", :circle, "the formulas go in a circle: c -> c"),
  )
  expect ann_and_bo.problems_in(["c: {formula}"]) is [problem]
    and problem.kind == kind
    and problem.message == message
}

test "where comes last, with no comma before it and a name after it" {
  formula = each("sum(amount where late, customer)", "sum(amount where)", "sum(amount, where late)")
  expect ann_and_bo.problems_in(["c: {formula}"]) is [problem] and problem.kind == :bad_syntax
}

test "a report says whether it has totals, and its table may be empty" {
  report = sales.compile(["a: 1", "b: if(false, -sum(amount), 0)"])
  expect report.has_totals() and report.fill_table([], answer).size() == 0
  expect not sales.compile(["sum: amount", "count: sum"]).has_totals()
}

test "a caller's function keeps its name, even if that's a total's" {
  functions = [Function { name: "Sum", parameters: [:number], result_type: :number }]
  with_sum = Dataset { ..sales, functions }
  report = with_sum.compile(["a: sum(amount)", "b: sum(amount * 1)"])
  lone = report.fill(
    sales.rows[0],
    (_, arguments) => :value(
      if arguments == [number("100.10")] { number("200.20") } else { :blank }
    ),
  )
  expect not report.has_totals() and lone.value(3) == number("200.20")
  expect with_sum.compile(["a: sum(count(amount))"]).has_totals()
}
