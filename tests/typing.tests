// Checks that the type check and the evaluator agree, on every small formula.

import ../src/exchange { Value }
import ../src/operators { Operator }
import ../src/syntax { Builtin }
import ./helpers { answer, billing, invoice, number }

// There's one of each type.
const operands: List<Text> = ["price", "currency", "paid", "due"]

fn argument_lists(most: Int) -> List<Text> {
  if most == 1 { return operands }
  operands + argument_lists(most - 1).flat_map(list => operands.map(next => "{list}, {next}"))
}

// Returns whether the formula was accepted.
fn gives_its_type(formula: Str) -> Bool {
  report = billing.compile(["a: {formula}"]) catch refusal {
    expect refusal.problems.map(problem => problem.kind) == [:wrong_type]
    return false
  }

  for paid in [true, false] {
    row = report.fill(invoice(price: number("2"), paid: :boolean(paid)), answer)
    match row.value(5) {
      :blank => {
        expect report.why_blank(row, 5)?.reason == :no_condition_held
      }
      given => { _ = given.as_input(report.columns()[5].value_type) }
    }
  }

  // Only `is_missing` can make something of a row that has no values.
  nothing = report.fill(List.filled(5, Value.blank), answer).value(5)
  expect nothing == if formula.starts_with("is_missing") { :boolean(true) } else { :blank }
  true
}

test "an operator that's accepted gives a value of its type" {
  operator = each(Operator.all)
  formulas = operands.flat_map(a => operands.map(b => "{a} {operator.symbol} {b}"))
  expect formulas.count(formula => gives_its_type(formula)) > 0
}

test "a call or a prefix that's accepted gives a value of its type" {
  name = each(Builtin.all.map(builtin => copy builtin.word) + ["rate"])
  expect argument_lists(4).count(list => gives_its_type("{name}({list})")) > 0
  expect operands.count(a => gives_its_type("-{a}")) == 1
  expect operands.count(a => gives_its_type("not {a}")) == 1
}
