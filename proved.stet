// The harm that no formula may do. These are worded without looking at the rules in
// src/meaning.stet, and proved from them.

part proofs/spreading

import ./src/evaluator { Outcome }
import ./src/meaning { Event, Run, World }
import ./src/operators { Operator }
import ./src/syntax { Expr, Span }
import ./src/value { Datum }

// If any part that's worked out is an error, so is the whole formula. Nothing turns it into zero.
pub proof fn no_error_is_hidden(formula: Expr, world: World) {
  spec run = meaning.meaning(formula, world, [])
  claim if run.events.any(event => event is :finished(_, part) and is_error(part)) {
    is_error(run.outcome)
  }

  spreads(:error, formula, world, [])
}

// If any part that's worked out is blank, so is the whole formula, unless it says what to do about
// a missing value.
pub proof fn no_blank_becomes_a_value(formula: Expr, world: World) {
  require not has_fallback(formula)

  spec run = meaning.meaning(formula, world, [])
  claim if run.events.any(event => event is :finished(_, :blank(_))) { run.outcome is :blank(_) }

  spreads(:any_blank, formula, world, [])
}

spec fn is_error(outcome: Outcome) -> Bool {
  outcome is :blank(blank)
    and blank.fault.reason is :bad_input | :division_by_zero | :too_many_digits | :bad_argument
      | :function_failed
}

spec fn has_fallback(expr: Expr) -> Bool {
  expr.form is :builtin(:coalesce | :is_missing)
    or any operand in expr.operands { has_fallback(operand) }
}
