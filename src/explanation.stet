// Shows how a cell got its value.

import scan
import ./cause { Cause }
import ./evaluator { Outcome }
import ./exchange { Value }
import ./plan { Plan }
import ./scanning
import ./syntax { Expr, Span }
import ./table { Sheet }
import ./totals { Breakdowns }

// One part of a formula, whose own parts follow it at the next `depth`. `value` is none if the part
// wasn't worked out. If it's a mention, `column` is the cell to explain next. A total has no parts.
pub data Step { depth: Size, span: Span, text: Text, value: Value?, column: Size? }

// `steps` begins with the whole formula, and leaves out the literals that were used. It's empty for
// an input. `text` says all of this in lines that a person can read.
pub data Explanation { value: Value, steps: List<Step>, cause: Cause?, text: Text }

pub fn explain(plan: Plan, sheet: Sheet, at: Size, column: Size) -> Explanation {
  row = sheet.row(at)
  var explanation = Explanation {
    value: row.value(column),
    steps: [],
    cause: cause.trace(plan, sheet, at, column),
    text: "{plan.columns[column].name} is {shown(row.cell(column))}\n",
  }

  if column >= plan.input_count {
    formula = plan.formula(column)
    parts = row.replay(plan, column, sheet.breakdowns(), at)
    explanation.add_steps(formula.tree, 0, Replay {
      formula: formula.text,
      parts,
      breakdowns: sheet.breakdowns(),
      row: at,
    })
  }

  if explanation.cause is some(found) { explanation.text.add("{found.message}\n") }
  explanation
}

// Returns none unless the step at `span` is a total that has a value. These rows aren't in the step
// itself, so that explaining a cell costs the same in any size of table.
pub fn covered_rows(plan: Plan, sheet: Sheet, at: Size, column: Size, span: Span) -> List<Size>? {
  if column < plan.input_count { return none }

  totals = plan.formula(column).tree.total_list()
  (total, _) = try totals.first_where(((_, place)) => place == span)
  parts = sheet.row(at).replay(plan, column, sheet.breakdowns(), at)
  if parts.get(span) is not some(:known(_)) { return none }
  copy sheet.breakdowns()[total].covered(at)
}

// How a formula was worked out in one row.
type Replay { formula: Str, parts: read Map<Span, Outcome>, breakdowns: read Breakdowns, row: Size }

fn Explanation.add_steps(edit self, expr: Expr, depth: Size, replay: Replay) {
  outcome = replay.parts.get(expr.span)
  if expr.form is :literal(_) and outcome is not none and depth > 0 { return }

  text = expr.span.within(replay.formula)
  @steps.push(Step {
    depth,
    span: expr.span,
    text,
    value: outcome.map(found => Value.of_outcome(found)),
    column: if expr.form is :column(column) { column } else { none },
  })

  ending = match (outcome, expr.form) {
    (none, _) => "skipped"
    (some(found), :total(total)) => {
      count = replay.breakdowns[total].covered(replay.row).size
      "{shown(found)}, over {count} {if count == 1 { "row" } else { "rows" }}"
    }
    (some(found), _) => shown(found)
  }

  @text.add("{"  ".repeat(depth + 1)}{without_layout(text)} -> {ending}\n")

  if outcome is none or expr.form is :total(_) { return }
  for operand in expr.operands { @add_steps(operand, depth + 1, replay) }
}

fn shown(outcome: Outcome) -> Text {
  match outcome {
    :known(datum) => "{datum}"
    :blank(_) => "blank"
  }
}

const breaks_and_quotes = ascii_set("\r\n\"[]")

// Puts a space in place of each line break and the spaces around it, in a part of a formula that's
// been parsed. What's in quotes or brackets is left alone, since its line breaks count.
fn without_layout(part: Str) -> Text {
  var input = scan.new(part), shown = ""
  loop {
    plain = input.eat_until_one_of(breaks_and_quotes)
    mark = input.peek_byte() else return shown + plain
    if mark is '\r' | '\n' {
      shown.add("{plain.trim_end()} ")
      _ = input.skip_to_token()
    } else {
      start = input.offset()
      scanning.skip_quotation(edit input)
      shown.add("{plain}{input.text_since(start)}")
    }
  }
}
