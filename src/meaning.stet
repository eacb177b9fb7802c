// What a formula means. The evaluator is proved to do exactly this, and none of it is ever run.
//
// It's a second statement of the rules on purpose. It shares only the work of single operators,
// built-in functions and totals with the evaluator, and those have their own claims.

import ./builtins
import ./evaluator { Blank, Outcome }
import ./operators { Operator }
import ./syntax { Builtin, Expr, Span, Total }
import ./totals { Breakdowns }
import ./value { Datum, Fault, Reason }

// A part of a formula was worked out, or one of the caller's functions was called and answered.
pub spec type Event = finished(Span, Outcome) | called(Size, List<Datum>, Reply)

pub spec type Reply = answered(Datum) | declined(Fault)

// All that a formula depends on. A caller's function may answer anything, and something else each
// time, so its answers are looked up in the `history` of the whole formula.
pub spec data World {
  cells: List<Outcome?>,
  breakdowns: Breakdowns,
  row: Size,
  history: List<Event>,
}

// Whether it has each of these cells that's been worked out. It may have later ones too.
pub spec fn World.has_cells(self, cells: [Outcome?]) -> Bool {
  every column, cell in cells { cell is none or @cells.get(column) == some(cell) }
}

// The same for totals, as this row sees them.
pub spec fn World.has_breakdowns(self, breakdowns: Breakdowns, row: Size) -> Bool {
  @row == row and every total, breakdown in breakdowns { @breakdowns.get(total) == breakdown }
}

// How a part ended, and all that had happened by then.
pub spec data Run { outcome: Outcome, events: List<Event> }

// Whether the formula has this outcome in this row, for some answers from the caller's functions.
pub spec fn can_mean(
  formula: Expr,
  cells: [Outcome?],
  breakdowns: Breakdowns,
  row: Size,
  outcome: Outcome,
) -> Bool {
  any run: Run {
    run.outcome == outcome
      and meaning(formula, World { cells, breakdowns, row, history: run.events }, []) == run
  }
}

// `past` is all that happened before this part was reached.
pub spec fn meaning(expr: Expr, world: World, past: [Event]) -> Run {
  claim past.is_prefix_of(result.events)

  run = meaning_of_form(expr, world, past)
  Run { outcome: run.outcome, events: run.events + [:finished(expr.span, run.outcome)] }
}

pub spec fn meaning_of_form(expr: Expr, world: World, past: [Event]) -> Run {
  claim past.is_prefix_of(result.events)

  match expr.form {
    :literal(datum) => Run { outcome: :known(datum), events: past }
    :column(column) => Run { outcome: mention(column, expr.span, world.cells), events: past }
    :total(total) => Run { outcome: totaled(total, expr.span, world), events: past }
    :minus | :negation | :builtin(:is_missing) => {
      if expr.operands.is_empty() { return Run { outcome: nonsense(), events: past } }

      operand = meaning(expr.operands[0], world, past)
      Run { outcome: prefixed(expr, operand.outcome), events: operand.events }
    }
    :chain(operators) => whole_chain(operators, expr.operands, world, past)
    :builtin(:choice) => choice(expr.operands, 0, expr.span, world, past)
    :builtin(:coalesce) => coalesce(expr.operands, 0, world, past)
    :builtin(builtin) => {
      given = arguments(expr.operands, 0, [], world, past)
      if given.blank is some(blank) { return Run { outcome: :blank(blank), events: given.events } }

      Run { outcome: applied(builtin, given.values, expr.span), events: given.events }
    }
    :call(function) => {
      given = arguments(expr.operands, 0, [], world, past)
      if given.blank is some(blank) { return Run { outcome: :blank(blank), events: given.events } }

      called(function, given.values, expr.span, world, given.events)
    }
  }
}

spec fn applied(builtin: Builtin, values: [Datum], span: Span) -> Outcome {
  if values.size > Size.max_items() or not builtins.takes(builtin, values) { return nonsense() }
  :known(builtins.apply(builtin, values) catch fault { return began(fault, span) })
}

pub spec fn called(
  function: Size,
  values: [Datum],
  span: Span,
  world: World,
  past: [Event],
) -> Run {
  some(:called(_, _, reply)) = world.history.get(past.size)
    else return Run { outcome: nonsense(), events: past }
  outcome: Outcome = match reply {
    :answered(datum) => :known(datum)
    :declined(fault) => began(fault, span)
  }

  Run { outcome, events: past + [:called(function, values, reply)] }
}

// Any other blank is an error. This doesn't read Reason's table, so that the table is checked too.
pub spec fn is_missing(outcome: Outcome) -> Bool {
  outcome is :blank(blank)
    and blank.fault.reason is :missing_input | :no_condition_held | :no_answer
}

// This stands in for the outcome of a formula that can't be worked out, as with mixed-up types.
pub spec fn nonsense() -> Outcome {
  began(Fault { reason: :bad_argument }, Span { start: 0, end: 0 })
}

// A blank that began in this formula, and not in another column.
pub spec fn began(fault: Fault, span: Span) -> Outcome { :blank(Blank { fault, span }) }

spec fn mention(column: Size, span: Span, cells: [Outcome?]) -> Outcome {
  match cells.get(column) {
    some(some(:known(datum))) => :known(datum)
    some(some(:blank(blank))) =>
      :blank(Blank { fault: Fault { reason: blank.fault.reason }, span, source: column })
    else => nonsense()
  }
}

spec fn totaled(total: Total, span: Span, world: World) -> Outcome {
  found = world.breakdowns.get(total) else return nonsense()
  match found.verdict_at(world.row) {
    some(:known(datum)) => :known(datum)
    some(:declined(fault)) => began(fault, span)
    some(:spoiled(cell)) => :blank(Blank {
      fault: Fault { reason: cell.reason },
      span,
      source: cell.column,
      source_row: cell.row,
    })
    none => nonsense()
  }
}

spec fn prefixed(expr: Expr, operand: Outcome) -> Outcome {
  match (expr.form, operand) {
    (:builtin(:is_missing), :known(_)) => :known(:boolean(false))
    (:builtin(:is_missing), _) if is_missing(operand) => :known(:boolean(true))
    (_, :blank(_)) => operand
    (:minus, :known(:number(number))) => :known(:number(number.negated()))
    (:negation, :known(:boolean(truth))) => :known(:boolean(not truth))
    else => nonsense()
  }
}

pub spec fn whole_chain(
  operators: [Operator],
  operands: [Expr],
  world: World,
  past: [Event],
) -> Run {
  claim past.is_prefix_of(result.events)

  if operands.is_empty() { return Run { outcome: nonsense(), events: past } }
  chain(operators, operands, 0, world, meaning(operands[0], world, past))
}

// `left` is the run of all that's before the operator `at`.
pub spec fn chain(
  operators: [Operator],
  operands: [Expr],
  at: Int,
  world: World,
  left: Run,
) -> Run {
  claim left.events.is_prefix_of(result.events)

  if not 0 <= at < operators.size or at + 1 >= operands.size { return left }
  :known(a) = left.outcome else return left
  if (operators[at], a) is (:either, :boolean(true)) | (:both, :boolean(false)) { return left }

  right = meaning(operands[at + 1], world, left.events)
  :known(b) = right.outcome else return right
  span = Span { start: operands[0].span.start, end: operands[at + 1].span.end }
  both = Run { outcome: operated(operators[at], a, b, span), events: right.events }
  chain(operators, operands, at + 1, world, both)
}

pub spec fn operated(operator: Operator, a: Datum, b: Datum, span: Span) -> Outcome {
  if operator.result_type(a.value_type(), b.value_type()) is none { return nonsense() }
  if operator is :either | :both { return :known(b) }  // The left side didn't settle it.
  :known(operator.apply(a, b) catch fault { return began(fault, span) })
}

// An `if`, whose conditions before the operand `at` were all false.
pub spec fn choice(operands: [Expr], at: Int, span: Span, world: World, past: [Event]) -> Run {
  claim past.is_prefix_of(result.events)

  if not 0 <= at < operands.size {
    return Run { outcome: began(Fault { reason: :no_condition_held }, span), events: past }
  }

  first = meaning(operands[at], world, past)
  if at == operands.size - 1 or first.outcome is :blank(_) { return first }
  if first.outcome is :known(:boolean(true)) {
    return meaning(operands[at + 1], world, first.events)
  }

  choice(operands, at + 2, span, world, first.events)
}

// A `coalesce`, whose operands before `at` were all missing.
pub spec fn coalesce(operands: [Expr], at: Int, world: World, past: [Event]) -> Run {
  claim past.is_prefix_of(result.events)

  if not 0 <= at < operands.size { return Run { outcome: nonsense(), events: past } }

  first = meaning(operands[at], world, past)
  if at == operands.size - 1 or not is_missing(first.outcome) { return first }
  coalesce(operands, at + 1, world, first.events)
}

// The values of a call's operands, up to the first that's blank.
pub spec data Arguments { values: List<Datum>, blank: Blank?, events: List<Event> }

pub spec fn arguments(
  operands: [Expr],
  at: Int,
  values: [Datum],
  world: World,
  past: [Event],
) -> Arguments {
  claim past.is_prefix_of(result.events)

  if not 0 <= at < operands.size { return Arguments { values, blank: none, events: past } }

  next = meaning(operands[at], world, past)
  match next.outcome {
    :known(datum) => arguments(operands, at + 1, values + [datum], world, next.events)
    :blank(blank) => Arguments { values, blank, events: next.events }
  }
}
