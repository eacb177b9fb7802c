// Shows how a cell got its value.

import ./cause { Cause }
import ./evaluator { Outcome }
import ./exchange { Value }
import ./parser
import ./plan { Plan }
import ./syntax { Expr, Span }
import ./table { Sheet }

// One part of a formula, whose own parts follow it at the next `depth`. `value` is none if the part
// wasn't worked out. If it's a mention, `column` is the cell to explain next.
pub data Step { depth: Size, span: Span, text: Text, value: Value?, column: Size? }

// `steps` begins with the whole formula, and leaves out the literals that were used. It's empty for
// an input. `text` says all of this in lines that a person can read.
pub data Explanation { value: Value, steps: List<Step>, cause: Cause?, text: Text }

pub fn explain(plan: Plan, sheet: Sheet, at: Size, column: Size) -> Explanation {
  row = sheet.row(at)
  var explanation = Explanation {
    value: row.value(column),
    steps: [],
    cause: cause.trace(plan, sheet, at, column),
    text: "{plan.columns[column].name} is {shown(row.cell(column))}\n",
  }

  if column >= plan.input_count {
    formula = plan.formula(column)
    explanation.add_steps(
      formula.tree,
      0,
      formula.text,
      row.replay(plan, column, sheet.totals(), at),
    )
  }

  if explanation.cause is some(found) { explanation.text.add("{found.message}\n") }
  explanation
}

fn Explanation.add_steps(
  edit self,
  expr: Expr,
  depth: Size,
  formula: Str,
  parts: Map<Span, Outcome>,
) {
  outcome = parts.get(expr.span)
  if expr.form is :literal(_) and outcome is not none and depth > 0 { return }

  text = expr.span.within(formula)
  @steps.push(Step {
    depth,
    span: expr.span,
    text,
    value: outcome.map(found => Value.of_outcome(found)),
    column: if expr.form is :column(column) { column } else { none },
  })

  ending = if outcome is some(found) { shown(found) } else { "skipped" }
  @text.add("{"  ".repeat(depth + 1)}{parser.without_layout(text)} -> {ending}\n")

  if outcome is none or expr.form is :total(_) { return }
  for operand in expr.operands { @add_steps(operand, depth + 1, formula, parts) }
}

fn shown(outcome: Outcome) -> Text {
  match outcome {
    :known(datum) => "{datum}"
    :blank(_) => "blank"
  }
}
