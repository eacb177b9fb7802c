// The harm that no formula may do. These are worded without looking at the rules in
// src/meaning.stet, and proved from them.

part proofs/skipping, proofs/spreading

import ./src/evaluator { Outcome }
import ./src/meaning { Event, Run, World }
import ./src/operators { Operator }
import ./src/plan { Plan }
import ./src/syntax { Expr, Span }
import ./src/value { Datum }

// If any part that's worked out is an error, so is the whole formula. Nothing turns it into zero.
pub proof fn no_error_is_hidden(formula: Expr, world: World) {
  spec run = meaning.meaning(formula, world, [])
  claim if run.events.any(event => event is :finished(_, part) and is_error(part)) {
    is_error(run.outcome)
  }

  spreads(:error, formula, world, [])
}

// If any part that's worked out is blank, so is the whole formula, unless it says what to do about
// a missing value.
pub proof fn no_blank_becomes_a_value(formula: Expr, world: World) {
  require not has_fallback(formula)

  spec run = meaning.meaning(formula, world, [])
  claim if run.events.any(event => event is :finished(_, :blank(_))) { run.outcome is :blank(_) }

  spreads(:any_blank, formula, world, [])
}

// No report that's been accepted has formulas that go in a circle.
pub proof fn no_circle_is_accepted(accepted: Plan, circle: [Size]) {
  require not circle.is_empty()

  claim not every at, column in circle {
    accepted.formulas.get(column - accepted.input_count) is some(formula)
      and formula.tree.mentions(circle[(at + 1) % circle.size])
  }

  // The circle's earliest column in the order would have to come after the one that it mentions.
  if accepted.order.find_where(column => circle.has(column)) is some(first) {
    if circle.find(accepted.order[first]) is some(at) {
      next = circle[(at + 1) % circle.size]
      prove not accepted.order[..first].has(next)
    }
  }
}

// A branch that isn't taken can be swapped for any other, however deep in a formula it is, and the
// outcome and the calls stay the same. So nothing in it can cause an error or a call.
pub proof fn skipped_branches_do_nothing(formula: Expr, other: Expr, world: World) {
  require meaning.meaning(formula, world, []).events == world.history
  require differs_only_where_skipped(formula, other, world)

  claim meaning.meaning(formula, world, []) == meaning.meaning(other, world, [])

  ignores_skipped(formula, other, world, [])
}

spec fn differs_only_where_skipped(expr: Expr, other: Expr, world: World) -> Bool {
  identical(expr.form, other.form)
    and expr.span == other.span
    and expr.operands.size == other.operands.size
    and every at in 0..expr.operands.size {
      is_skipped(expr, at, world)
        or differs_only_where_skipped(expr.operands[at], other.operands[at], world)
    }
}

// Whether this row's values rule out the operand `at`.
spec fn is_skipped(expr: Expr, at: Int, world: World) -> Bool {
  require 0 <= at < expr.operands.size

  operands = expr.operands
  match expr.form {
    :builtin(:choice) => (at % 2 == 1 and always(false, operands[at - 1], world))
      or any earlier in 0..at - 1 { earlier % 2 == 0 and always(true, operands[earlier], world) }
    :builtin(:coalesce) => any earlier in 0..at { always_has_value(operands[earlier], world) }
    :chain(operators) if operators.all(operator => operator == :either) => any earlier in 0..at {
      always(true, operands[earlier], world)
    }
    :chain(operators) if operators.all(operator => operator == :both) => any earlier in 0..at {
      always(false, operands[earlier], world)
    }
    else => false
  }
}

// Whether the condition came out this way, if it was worked out in this row.
spec fn always(truth: Bool, condition: Expr, world: World) -> Bool {
  every event in world.history {
    if event is :finished(span, outcome) and span == condition.span {
      outcome == :known(:boolean(truth))
    }
  }
}

spec fn always_has_value(expr: Expr, world: World) -> Bool {
  every event in world.history {
    if event is :finished(span, outcome) and span == expr.span { outcome is :known(_) }
  }
}

spec fn is_error(outcome: Outcome) -> Bool {
  outcome is :blank(blank)
    and blank.fault.reason is :bad_input | :division_by_zero | :too_many_digits | :bad_argument
      | :function_failed
}

spec fn has_fallback(expr: Expr) -> Bool {
  expr.form is :builtin(:coalesce | :is_missing)
    or any operand in expr.operands { has_fallback(operand) }
}
