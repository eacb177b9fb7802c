// Tables of reports that have no totals.

import ../src/exchange { Answer, Value }
import ./helpers { answer, billing, invoice, number, text }

test "a table may be empty" {
  expect billing.compile(["a: price"]).fill_table([], answer).size() == 0
}

// Each answer is new, so a call that's out of turn changes a cell.
fn next_number(edit calls: Int) -> Answer {
  calls += 1
  :value(number("{calls}"))
}

test "a table answers as its rows would, one after another" {
  report = billing.compile(["a: b + rate(currency) * cost", "b: price / rate(currency)"])
  inputs = [invoice(), invoice(cost: :blank), invoice(price: text("x")), invoice(currency: :blank)]

  var table_calls = 0, row_calls = 0
  filled = report.fill_table(inputs, (_, _) => next_number(edit table_calls))
  expect filled.size() == inputs.size
  for at, given in inputs {
    lone = report.fill(given, (_, _) => next_number(edit row_calls))
    for column in 0..7 {
      var explanation = report.explain(lone, column)
      if edit explanation.cause is some(found) { found.rows.fill(at) }

      expect filled.value(at, column) == lone.value(column)
      expect report.why_blank_in(filled, at, column) == explanation.cause
      expect report.explain_in(filled, at, column) == explanation
    }
  }

  expect table_calls == row_calls
}
