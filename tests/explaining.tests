// How a cell that has no total is explained.

import ../columns { Report }
import ../src/exchange { Value }
import ../src/plan { Formula, Input }
import ./helpers { answer, billing, invoice, number, text }

fn lone_explanation(definitions: [Str], name: Str, inputs: [Value] = invoice()) -> List<Text> {
  report = billing.compile(definitions)
  column = report.find(name) else panic("there's no column {name}")
  report.explain(report.fill(inputs, answer), column).text.lines().map(line => copy line)
}

test "a value is explained part by part" {
  expect lone_explanation(["overdue: if(paid, 0,\n  max(0, today() - due))"], "overdue") == [
    "overdue is 36",
    "  if(paid, 0, max(0, today() - due)) -> 36",
    "    paid -> false",
    "    0 -> skipped",
    "    max(0, today() - due) -> 36",
    "      today() - due -> 36",
    "        today() -> date(2027, 1, 6)",
    "        due -> date(2026, 12, 1)",
  ]
}

test "a line break in quotes isn't shown as a space" {
  expect lone_explanation(["a: currency = \"E\n  R\""], "a", invoice(currency: text("E R")))
    == ["a is false", `  currency = "E`, `  R" -> false`, `    currency -> "E R"`]
}

const marks: List<Text> = ["a", " ", "\t", "\n", "\r", "\"", "[", "]"]

// Each way to part two words of a formula, and how an explanation shows it.
const gaps: List<(Text, Text)> = [("", ""), (" \t", " \t"), ("\n", " "), (" \r\n\t ", " ")]

test "an explanation changes only the line breaks between a formula's words" (
  picks: List<u8>,
  spacing: [u8; 7],
) {
  inside = picks.map(pick => marks[Int(pick) % marks.size]).join("")
  name = "<{inside}>"
  mention = "[{name.replace("]", "]]")}]"
  literal = `"` + inside.replace(`"`, `""`) + `"`

  var written = "max", shown = "max"
  for at, word in ["(", "{literal}", ",", "{mention}", ",", "{literal}", ")"] {
    gap = gaps[Int(spacing[at]) % gaps.size]
    written.add("{gap.0}{word}")
    shown.add("{gap.1}{word}")
  }

  report =
    Report.compile([Input { name, value_type: :text }], [Formula { name: "a", text: written }], [])
  expect report.explain(report.fill([text(inside)], answer), 1).text
    == "a is {literal}\n  {shown} -> {literal}\n    {mention} -> {literal}\n"
}

test "the deepest formula is explained all the way down" {
  report = billing.compile(["a: {"-".repeat(64)}price"])
  steps = report.explain(report.fill(invoice(), answer), 5).steps
  expect steps.size == 65
  for depth, step in steps {
    expect step.depth == depth
      and step.value == number(if depth % 2 == 0 { "80.00" } else { "-80.00" })
  }
}

test "a blank's explanation ends with its cause" {
  definitions = ["share: (profit + 1) / (price * 2)", "profit: price - cost"]
  expect lone_explanation(definitions, "share", invoice(cost: :blank)) == [
    "share is blank",
    "  (profit + 1) / (price * 2) -> blank",
    "    (profit + 1) -> blank",
    "      profit -> blank",
    "      1 -> skipped",
    "    (price * 2) -> skipped",
    "share needs profit, which needs cost, which is missing",
  ]
}

test "a blank that was replaced still shows" {
  expect lone_explanation(["a: coalesce(cost, 0)"], "a", invoice(cost: :blank))
    == ["a is 0", "  coalesce(cost, 0) -> 0", "    cost -> blank"]
}

test "inputs and constants are explained too" {
  expect lone_explanation([], "currency") == [`currency is "EUR"`]
  expect lone_explanation([], "cost", invoice(cost: :blank)) == ["cost is blank", "cost is missing"]
  expect lone_explanation(["a: 1.0"], "a") == ["a is 1.0", "  1.0 -> 1.0"]
}

test "each cell is explained by the answers that it was given" {
  report = billing.compile([`a: b + rate("x") + rate("x")`, `b: rate("x")`])
  var calls = 0
  row = report.fill(invoice(), (_, _) => {
    calls += 1
    :value(number("{calls}"))
  })

  expect report.explain(row, 5).steps.map(step => step.value)
    == [some(number("6")), some(number("1")), some(number("2")), some(number("3"))]
  expect report.explain(row, 5).steps[1].column == 6
  expect report.explain(row, 6).steps[0].value == number("1")
}
