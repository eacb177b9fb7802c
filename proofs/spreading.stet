// Proves that errors and blanks spread to the whole formula, by following each function in
// meaning.stet.

part of proved

spec type Trouble = error | any_blank

spec fn Trouble.is_in(self, outcome: Outcome) -> Bool {
  if self == :error { is_error(outcome) } else { outcome is :blank(_) }
}

spec fn Trouble.is_among(self, events: [Event]) -> Bool {
  events.any(event => event is :finished(_, part) and @is_in(part))
}

spec fn Trouble.shows_in(self, run: Run) -> Bool {
  @is_in(run.outcome) or not @is_among(run.events)
}

spec fn Trouble.can_spread_from(self, operands: [Expr], past: [Event]) -> Bool {
  not @is_among(past)
    and (self == :error or every operand in operands { not has_fallback(operand) })
}

proof fn spreads(trouble: Trouble, expr: Expr, world: World, past: [Event]) {
  require not trouble.is_among(past), trouble == :error or not has_fallback(expr)

  claim trouble.shows_in(meaning.meaning(expr, world, past))

  operands = expr.operands
  if not operands.is_empty() {
    spreads(trouble, operands[0], world, past)
    if expr.form is :chain(operators) {
      spreads_in_chain(
        trouble,
        operators,
        operands,
        0,
        world,
        meaning.meaning(operands[0], world, past),
      )
    }
  }

  spreads_in_choice(trouble, operands, 0, expr.span, world, past)
  spreads_in_arguments(trouble, operands, 0, [], world, past)
  if trouble == :error { spreads_in_coalesce(operands, 0, world, past) }
}

proof fn spreads_in_chain(
  trouble: Trouble,
  operators: [Operator],
  operands: [Expr],
  at: Int,
  world: World,
  left: Run,
) {
  require trouble.shows_in(left), trouble.can_spread_from(operands, [])

  claim trouble.shows_in(meaning.chain(operators, operands, at, world, left))

  if 0 <= at < operators.size and at + 1 < operands.size and left.outcome is :known(a) {
    spreads(trouble, operands[at + 1], world, left.events)
    right = meaning.meaning(operands[at + 1], world, left.events)
    if right.outcome is :known(b) {
      span = Span { start: operands[0].span.start, end: operands[at + 1].span.end }
      both = Run { outcome: meaning.operated(operators[at], a, b, span), events: right.events }
      spreads_in_chain(trouble, operators, operands, at + 1, world, both)
    }
  }
}

proof fn spreads_in_choice(
  trouble: Trouble,
  operands: [Expr],
  at: Int,
  span: Span,
  world: World,
  past: [Event],
) {
  require trouble.can_spread_from(operands, past)

  claim trouble.shows_in(meaning.choice(operands, at, span, world, past))

  if 0 <= at < operands.size {
    spreads(trouble, operands[at], world, past)
    first = meaning.meaning(operands[at], world, past)
    if at + 1 < operands.size and first.outcome is :known(_) {
      spreads(trouble, operands[at + 1], world, first.events)
      spreads_in_choice(trouble, operands, at + 2, span, world, first.events)
    }
  }
}

proof fn spreads_in_coalesce(operands: [Expr], at: Int, world: World, past: [Event]) {
  require not Trouble.error.is_among(past)

  claim Trouble.error.shows_in(meaning.coalesce(operands, at, world, past))

  if 0 <= at < operands.size {
    spreads(:error, operands[at], world, past)
    first = meaning.meaning(operands[at], world, past)
    if not is_error(first.outcome) { spreads_in_coalesce(operands, at + 1, world, first.events) }
  }
}

proof fn spreads_in_arguments(
  trouble: Trouble,
  operands: [Expr],
  at: Int,
  values: [Datum],
  world: World,
  past: [Event],
) {
  require trouble.can_spread_from(operands, past)

  spec given = meaning.arguments(operands, at, values, world, past)
  claim not trouble.is_among(given.events)
    or (given.blank is some(blank) and trouble.is_in(:blank(blank)))

  if 0 <= at < operands.size {
    spreads(trouble, operands[at], world, past)
    next = meaning.meaning(operands[at], world, past)
    if next.outcome is :known(datum) {
      spreads_in_arguments(trouble, operands, at + 1, values + [datum], world, next.events)
    }
  }
}
