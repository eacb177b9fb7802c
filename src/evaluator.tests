import ./checker { Function, Scope }
import ./naming { Names }
import ./parser
import ./value { Reason, Type }

fn blank_cell(reason: Reason) -> Outcome? {
  :blank(Blank { fault: Fault { reason }, span: Span.empty() })
}

// Returns the value, or else the reason and the part that was blank first. `gone` is a missing
// number, `unsure` a missing condition and `bad` an unreadable number. `forbidden` mustn't be
// called.
fn run(formula: Str) -> Text {
  names = Names {
    columns: Map.of_pairs([("gone", 0), ("unsure", 1), ("bad", 2)]),
    functions: Map.of_pairs([("forbidden", 0)]),
  }

  column_types: List<Type?> = [:number, :boolean, :number]
  functions = [Function { name: "forbidden", parameters: [:number, :number], result_type: :number }]
  tree = parser.parse(formula, names, own_column: column_types.size)
  _ = Scope { column_types, functions }.type_of(tree)

  cells = [blank_cell(:missing_input), blank_cell(:missing_input), blank_cell(:bad_input)]
  var evaluator = Evaluator(cells, totals.no_breakdowns, 0), was_called = false
  outcome = evaluator.outcome(tree, (_, arguments) => {
    was_called = true
    arguments[0]
  })

  if was_called { return "forbidden was called" }

  match outcome {
    :known(datum) => "{datum}"
    :blank(blank) => "{blank.fault.reason.name} at {formula[blank.span.start..blank.span.end]}"
  }
}

test "arithmetic and the built-in functions" {
  expect run("10 - 2 - 3 * -0.5") == "9.5"
  expect run("0.1 + 0.2 = 0.3") == "true"
  expect run("round(100 / 3, 2) + abs(-1)") == "34.33"
  expect run("min(3, 1.0, 1) + max(-1, 20, 2)") == "21.0"
  expect run("max(date(2024, 2, 29), date(2024, 1, 1) + 60)") == "date(2024, 3, 1)"
}

test "a comparison sees a difference in any place" {
  more = "1.{"0".repeat(each(0, 19, 20, 28, 998))}1"
  expect run("1 < {more} and {more} > 1 and 1 <> {more} and -{more} < -1") == "true"
  expect run("1 = {more} or 1 >= {more} or {more} <= 1") == "false"
  expect run("max(1, {more})") == more and run("min({more}, 1)") == "1"
}

test "round sees every digit" {
  nines = "9".repeat(each(1, 20, 40, 990))
  expect run("round(0.4{nines}, 0)") == "0" and run("round(-14.{nines}, -1)") == "-10"
  expect run("round(0.{nines}, 995)") == "0.{nines.pad_end(995, '0')}"
}

test "abs leaves a positive number alone" {
  expect run("abs(2.50)") == "2.50" and run("abs(-2.50)") == "2.50" and run("abs(0)") == "0"
}

test "min and max look at every argument" {
  others = "5, ".repeat(each(1..8))
  expect run("min({others}4, 5)") == "4" and run("max({others}6)") == "6"
}

test "a missing value never counts as zero, or as false" {
  number = each(
    "gone + 1",
    "0 * gone",
    "-gone",
    "gone / 0",
    "max(1, gone)",
    "gone = gone",
    "round(1, gone)",
  )
  expect run(number) == "missing_input at gone"

  condition = each("not unsure", "if(unsure, 1, 2)", "unsure or true", "true and unsure")
  expect run(condition) == "missing_input at unsure"
}

test "a function isn't called with a blank" {
  expect run("forbidden(1, gone)") == "missing_input at gone"
}

test "a branch that isn't taken isn't worked out" {
  spoiler = each("1 / 0", "gone", "bad", "forbidden(1, 2)")
  expect run("if(true, 1, {spoiler})") == "1"
  expect run("if(false, {spoiler}, 2)") == "2"
  expect run("if(false, {spoiler}, true, 3, {spoiler} > 0, {spoiler})") == "3"
  expect run("true or {spoiler} > 0") == "true"
  expect run("true and false and {spoiler} > 0") == "false"
  expect run("coalesce(gone, 4, {spoiler})") == "4"
}

test "a formula can stand in for a missing value, and not for an error" {
  expect run("coalesce(gone * 2, if(false, 1), 0)") == "0"
  expect run("is_missing(gone + 1) and not is_missing(0)") == "true"
  expect run("coalesce(gone, if(false, 1))") == "no_condition_held at if(false, 1)"
  expect run("coalesce(gone + bad, 0)") == "0"
  expect run("coalesce(bad, 0)") == "bad_input at bad"
  expect run("is_missing(1 / 0)") == "division_by_zero at 1 / 0"
}

test "no kind of error is taken for a missing value" {
  error = each("bad", "1 / 0", "round(1, 1000)", "round(1, 0.5)", "{"9".repeat(1000)} + 1")
  expect run("coalesce({error}, 0)") == run(error) and run("is_missing({error})") == run(error)
}

test "an error points at the part that has no answer" {
  expect run("1 + 6 * 2 / (3 - 3) * 4") == "division_by_zero at 6 * 2 / (3 - 3)"
  expect run("round(1, 1000)") == "too_many_digits at round(1, 1000)"

  formula = each(
    "round(1, 0.5)",
    "round(1, -1001)",
    "date(2027, 2, 29)",
    "date(2027.5, 1, 1)",
    "date(10000, 1, 1)",
  )
  expect run(formula) == "bad_argument at {formula}"
}
