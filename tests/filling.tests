// Filling in lone rows, and tables that have no totals.

import ../columns { Report }
import ../src/checker { Function }
import ../src/exchange { Answer, Value }
import ../src/plan { Formula }
import ./helpers { answer, billing, date, invoice, number, one_row, text }

fn computed(definitions: [Str], inputs: [Value]) -> List<Value> {
  row = billing.compile(definitions).fill(inputs, answer)
  List.filled_by(definitions.size, index => row.value(inputs.size + index))
}

test "a row is filled in, whatever the order of its formulas" {
  definitions = [
    `label: if(overdue > 30, "chase", "wait")`,
    "margin: profit / price",
    "overdue: if(paid, 0, max(0, today() - due))",
    "profit: price - cost",
    "dollars: round(price * rate(currency), 2)",
    "reminder: due + 45",
  ]
  expect computed(definitions, invoice()) == [
    text("chase"),
    number("0.25"),
    number("36"),
    number("20.00"),
    number("88.00"),
    date(2027, 1, 15),
  ]
}

test "dividing before multiplying can lose a cent, as README.md shows" {
  expect computed(["a: round(100.03 * 6 / 12, 2)", "b: round(100.03 / 12 * 6, 2)"], invoice())
    == [number("50.02"), number("50.01")]
}

test "33 months of interest have too many digits, as README.md says" {
  month = " * (1 + 0.05 / 12)"
  expect one_row([]).down("round(1000{month.repeat(32)}, 2)") == ["1142.31"]
  expect one_row([]).down("round(1000{month.repeat(33)}, 2)") == ["too_many_digits: it in 1"]
}

test "a blank reaches only the columns that need it" {
  definitions = [
    "profit: price - cost",
    "double: profit * 2",
    "tax: price * 0.2",
    "safe: coalesce(double, 0)",
  ]
  expect computed(definitions, invoice(cost: :blank))
    == [:blank, :blank, number("16.000"), number("0")]
}

test "a damaged input is blank, and isn't taken for a missing one" {
  cost = each(number("12,5"), number(""), number("9".repeat(1001)), text("1"), Value.boolean(true))
  expect computed(["a: coalesce(cost, 0)", "b: if(paid, cost, price)"], invoice(cost: cost))
    == [:blank, number("80.00")]
  expect computed(
    ["a: is_missing(currency)", "b: is_missing(due)"],
    invoice(currency: :text([0xff]), due: date(0, 0, 0)),
  ) == [:blank, :blank]
}

test "the first blank that's needed decides, even if a later one is an error" {
  definitions = ["a: coalesce(price + cost, 0)", "b: coalesce(cost + price, 0)"]
  expect computed(definitions, invoice(price: :blank, cost: number("n/a"))) == [number("0"), :blank]
}

test "empty text and zero aren't missing" {
  expect computed(
    ["a: is_missing(currency) or is_missing(cost)"],
    invoice(cost: number("0"), currency: text("")),
  ) == [:boolean(false)]
}

test "a function with no answer gives a missing value, and one that fails gives an error" {
  definitions = ["a: coalesce(rate(currency), 1)"]
  expect computed(definitions, invoice(currency: text("GBP"))) == [number("1")]
  expect computed(definitions, invoice(currency: text(each("XXX", "BAD")))) == [:blank]
}

test "a function gets its arguments in the order that they're written" {
  functions = [Function { name: "f", parameters: [:number, :number, :text], result_type: :number }]
  report = Report.compile([], [Formula { name: "a", text: `f(1, 2.0, "c")` }], functions)
  var given = List<Value>()
  _ = report.fill([], (_, arguments) => {
    given.extend(arguments)
    :value(:blank)
  })

  expect given == [number("1"), number("2.0"), text("c")]
}

test "a column is worked out once, however often it's mentioned" {
  var calls = 0
  _ = billing.compile(["a: b + b * b", "b: rate(currency)"])
    .fill(invoice(), (function, arguments) => {
      calls += 1
      answer(function, arguments)
    })

  expect calls == 1
}

test "a number that keeps growing goes blank, and doesn't use up the memory" {
  var definitions: List<Text> = ["c0: price"]
  for step in 1..60 { definitions.push("c{step}: c{step - 1} * c{step - 1}") }

  values = computed(definitions.map(definition => definition[..]), invoice(price: number("10")))
  expect values[9] == number("1{"0".repeat(512)}") and values[10] == :blank and values[59] == :blank
}

test "no input or answer stops a row" (inputs: [Value; 5], given: Answer) {
  report =
    billing.compile(["a: if(paid, price / cost, rate(currency))", "b: max(due, today()) + price"])
  row = report.fill(inputs, (_, _) => given)
  expect row.value(5) is :blank | :number(_) and row.value(6) is :blank | :date(_)
}

test "a table may be empty" {
  expect billing.compile(["a: price"]).fill_table([], answer).size() == 0
}

// Each answer is new, so a call that's out of turn changes a cell.
fn next_number(edit calls: Int) -> Answer {
  calls += 1
  :value(number("{calls}"))
}

test "a table answers as its rows would, one after another" {
  report = billing.compile(["a: b + rate(currency) * cost", "b: price / rate(currency)"])
  inputs = [invoice(), invoice(cost: :blank), invoice(price: text("x")), invoice(currency: :blank)]

  var table_calls = 0, row_calls = 0
  filled = report.fill_table(inputs, (_, _) => next_number(edit table_calls))
  expect filled.size() == inputs.size
  for at, given in inputs {
    lone = report.fill(given, (_, _) => next_number(edit row_calls))
    for column in 0..7 {
      var explanation = report.explain(lone, column)
      if edit explanation.cause is some(found) { found.rows.fill(at) }

      expect filled.value(at, column) == lone.value(column)
      expect report.why_blank_in(filled, at, column) == explanation.cause
      expect report.explain_in(filled, at, column) == explanation
    }
  }

  expect table_calls == row_calls
}
