// How a blank cell that has no total is traced to its cause.

import ../src/cause { Cause }
import ../src/exchange { Value }
import ../src/syntax { Span }
import ./helpers { answer, billing, date, invoice, number, text }

// The cause for the first of the definitions.
fn cause_in(definitions: [Str], inputs: [Value]) -> Cause? {
  report = billing.compile(definitions)
  report.why_blank(report.fill(inputs, answer), inputs.size)
}

fn message_for(formula: Str, inputs: [Value] = invoice()) -> Text {
  cause_in(["a: {formula}"], inputs)?.message else "not blank"
}

test "a blank is traced through other columns to its input" {
  expect cause_in(["margin: profit / price", "profit: price - cost"], invoice(cost: :blank))
    == Cause {
      reason: :missing_input,
      path: [5, 6, 1],
      span: Span.empty(),
      message: "margin needs profit, which needs cost, which is missing",
      rows: [0, 0, 0],
    }
}

test "only a blank that mattered is blamed" {
  inputs = invoice(price: :blank, cost: :blank)
  expect message_for("if(paid, price, cost)", inputs) == "a needs cost, which is missing"
  expect message_for("coalesce(price, 1) * cost", inputs) == "a needs cost, which is missing"
  expect message_for("cost + price", inputs) == "a needs cost, which is missing"
  expect message_for("if(paid, price, 0)", inputs) == "not blank"
}

test "a formula's own blanks name the part at fault" {
  expect message_for("1 + price / (cost - 60)") == "a divides by zero in price / (cost - 60)"
  expect message_for("if(paid, 1)") == "a has no true condition in if(paid, 1)"
  expect message_for("round(1, 1000)") == "a needs more than 1000 digits for round(1, 1000)"
  expect message_for("date(2027, 2, 30)")
    == "a can't work out date(2027, 2, 30): there's no such date"
}

test "a function's blanks name the call" {
  expect message_for(`2 * rate("GBP")`) == `a got no answer from rate("GBP")`
  expect message_for(`rate("XXX")`) == `a got an error from rate("XXX"): the service is down`
  expect message_for(`rate("BAD")`)
    == `a got an error from rate("BAD"): expected a number, but got text`
}

test "a damaged input says what's wrong with it" {
  expect message_for("cost", invoice(cost: number("1,5")))
    == "a needs cost, which can't be read: expected a plain decimal of at most 1000 digits"
  expect message_for("cost", invoice(cost: text("1")))
    == "a needs cost, which can't be read: expected a number, but got text"
  expect message_for("due", invoice(due: date(2027, 13, 1)))
    == "a needs due, which can't be read: there's no such date"
}
