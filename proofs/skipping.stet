// Proves that a skipped branch makes no difference, by following each function in meaning.stet.

part of proved

proof fn ignores_skipped(expr: Expr, other: Expr, world: World, past: [Event]) {
  require differs_only_where_skipped(expr, other, world)
  require meaning.meaning(expr, world, past).events.is_prefix_of(world.history)

  claim meaning.meaning(expr, world, past) == meaning.meaning(other, world, past)

  if not expr.operands.is_empty() and expr.form is not (:literal(_) | :column(_) | :total(_)) {
    ignores_skipped(expr.operands[0], other.operands[0], world, past)
    if expr.form is :chain(operators) {
      ends_as_recorded(expr.operands[0], world, past)
      chain_ignores_skipped(
        expr,
        other,
        operators,
        0,
        world,
        meaning.meaning(expr.operands[0], world, past),
      )
    }
  }

  if expr.form is :builtin(:choice) {
    choice_ignores_skipped(expr, other, 0, world, past)
  } else if expr.form is :builtin(:coalesce) {
    coalesce_ignores_skipped(expr, other, 0, world, past)
  } else if expr.form is :builtin(_) | :call(_) and expr.form is not :builtin(:is_missing) {
    arguments_are_the_same(expr, other, 0, [], world, past)
  }
}

// A part that was worked out ended as the row's history says.
proof fn ends_as_recorded(expr: Expr, world: World, past: [Event]) {
  spec run = meaning.meaning(expr, world, past)

  require run.events.is_prefix_of(world.history)

  claim if always(true, expr, world) { run.outcome == :known(:boolean(true)) }
  claim if always(false, expr, world) { run.outcome == :known(:boolean(false)) }
  claim if always_has_value(expr, world) { run.outcome is :known(_) }
}

proof fn chain_ignores_skipped(
  expr: Expr,
  other: Expr,
  operators: [Operator],
  at: Int,
  world: World,
  left: Run,
) {
  require differs_only_where_skipped(expr, other, world),
    expr.form is :chain(own) and own == operators,
    0 <= at
  require if at + 1 < expr.operands.size
      and at < operators.size
      and is_skipped(expr, at + 1, world) {
    left.outcome is :blank(_) or left.outcome == :known(:boolean(operators[at] == :either))
  }

  require meaning.chain(operators, expr.operands, at, world, left).events
    .is_prefix_of(world.history)

  claim meaning.chain(operators, expr.operands, at, world, left)
    == meaning.chain(operators, other.operands, at, world, left)

  operands = expr.operands
  if at < operators.size
      and at + 1 < operands.size
      and left.outcome is :known(a)
      and (operators[at], a) is not ((:either, :boolean(true)) | (:both, :boolean(false))) {
    ignores_skipped(operands[at + 1], other.operands[at + 1], world, left.events)
    right = meaning.meaning(operands[at + 1], world, left.events)
    if right.outcome is :known(b) {
      span = Span { start: operands[0].span.start, end: operands[at + 1].span.end }
      both = Run { outcome: meaning.operated(operators[at], a, b, span), events: right.events }
      chain_ignores_skipped(expr, other, operators, at + 1, world, both)
    }
  }
}

proof fn choice_ignores_skipped(expr: Expr, other: Expr, at: Int, world: World, past: [Event]) {
  require differs_only_where_skipped(expr, other, world),
    expr.form is :builtin(:choice),
    0 <= at,
    at % 2 == 0
  require every earlier in 0..min(at, expr.operands.size) {
    earlier % 2 == 1 or not always(true, expr.operands[earlier], world)
  }

  require meaning.choice(expr.operands, at, expr.span, world, past).events
    .is_prefix_of(world.history)

  claim meaning.choice(expr.operands, at, expr.span, world, past)
    == meaning.choice(other.operands, at, expr.span, world, past)

  operands = expr.operands
  if at < operands.size {
    ignores_skipped(operands[at], other.operands[at], world, past)
    first = meaning.meaning(operands[at], world, past)
    if at + 1 < operands.size {
      if first.outcome is :known(:boolean(true)) {
        // The condition held, so its branch isn't a skipped one.
        ignores_skipped(operands[at + 1], other.operands[at + 1], world, first.events)
      } else if first.outcome is :known(_) {
        choice_ignores_skipped(expr, other, at + 2, world, first.events)
      }
    }
  }
}

proof fn coalesce_ignores_skipped(expr: Expr, other: Expr, at: Int, world: World, past: [Event]) {
  require differs_only_where_skipped(expr, other, world), expr.form is :builtin(:coalesce), 0 <= at
  require at >= expr.operands.size or not is_skipped(expr, at, world)
  require meaning.coalesce(expr.operands, at, world, past).events.is_prefix_of(world.history)

  claim meaning.coalesce(expr.operands, at, world, past)
    == meaning.coalesce(other.operands, at, world, past)

  if at < expr.operands.size {
    ignores_skipped(expr.operands[at], other.operands[at], world, past)
    first = meaning.meaning(expr.operands[at], world, past)
    if at + 1 < expr.operands.size and meaning.is_missing(first.outcome) {
      coalesce_ignores_skipped(expr, other, at + 1, world, first.events)
    }
  }
}

proof fn arguments_are_the_same(
  expr: Expr,
  other: Expr,
  at: Int,
  values: [Datum],
  world: World,
  past: [Event],
) {
  require differs_only_where_skipped(expr, other, world),
    expr.form is not (:chain(_) | :builtin(:choice | :coalesce))
  require meaning.arguments(expr.operands, at, values, world, past).events
    .is_prefix_of(world.history)

  claim meaning.arguments(expr.operands, at, values, world, past)
    == meaning.arguments(other.operands, at, values, world, past)

  if 0 <= at < expr.operands.size {
    ignores_skipped(expr.operands[at], other.operands[at], world, past)
    next = meaning.meaning(expr.operands[at], world, past)
    if next.outcome is :known(datum) {
      arguments_are_the_same(expr, other, at + 1, values + [datum], world, next.events)
    }
  }
}
