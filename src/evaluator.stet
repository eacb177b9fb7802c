// Works out one formula for one row.
//
// A blank travels as a failure, so whatever needs its value stops there. Only `unless_missing`
// turns one into something else. Each method claims that it does what meaning.stet says.

import ./builtins
import ./meaning { Event, Run, World }
import ./operators { Operator }
import ./syntax { Expr, Span, Total }
import ./totals { Breakdowns }
import ./value { Datum, Fault }

// Why a formula has no value. `span` is the part of it that was blank first. If that part is a
// mention, `source` is its column, which has the fault's details. If it's a total that a cell
// spoiled, `source` and `source_row` are that cell's.
pub data Blank { fault: Fault, span: Span, source: Size? = none, source_row: Size? = none }

pub type Outcome = known(Datum) | blank(Blank)

// Calls the caller's function at this position.
pub type Ask = fn(Size, [Datum]) -> Datum fails Fault

// `cells` are those of `row`, and each is none until it's been worked out. If there are `parts`,
// they collect the outcome of each part of the formula that's worked out. No two parts have the
// same span. `events` is for proofs.
pub type Evaluator {
  pub readonly cells: [Outcome?],
  pub readonly breakdowns: read Breakdowns,
  pub readonly row: Size,
  pub parts: Map<Span, Outcome>?,
  pub readonly events: ProofOnly<List<Event>>,
}
  claim every method { @cells == old @cells and (old @events).is_prefix_of(@events) }
  claim every method { identical(@breakdowns, old @breakdowns) and @row == old @row }

pub fn Evaluator.new(
  cells: [Outcome?],
  breakdowns: Breakdowns,
  row: Size,
  take parts: Map<Span, Outcome>? = none,
) -> Evaluator {
  Evaluator { cells, breakdowns, row, parts, events: proof_only([]) }
}

// Whether the world has the cells, the totals and the answers that there have been so far.
pub spec fn Evaluator.is_in(self, world: World) -> Bool {
  world.has_cells(@cells)
    and world.has_breakdowns(@breakdowns, @row)
    and @events.is_prefix_of(world.history)
}

// Whether the run has this outcome, and just the events that there have been.
pub spec fn Evaluator.ends(self, run: Run, outcome: Outcome) -> Bool {
  run.outcome == outcome and run.events == @events
}

// The formula has to have passed the type check.
pub fn Evaluator.outcome(edit self, expr: Expr, ask: Ask) -> Outcome {
  // Whatever the caller's functions answer, the outcome, the parts that are worked out and the
  // calls that are made are just those that the formula means.
  claim every world: World {
    if @is_in(world) { @ends(meaning.meaning(expr, world, old @events), result) }
  }

  :known(@evaluate(expr, ask) catch blank { return :blank(blank) })
}

// allow(may-not-terminate): Each call is on an operand, and the parser limits a tree's depth.
fn Evaluator.evaluate(edit self, expr: Expr, ask: Ask) -> Datum fails Blank {
  claim every world: World {
    if @is_in(world) {
      run = meaning.meaning(expr, world, old @events)
      if succeeds { @ends(run, :known(result)) } else { fails blank and @ends(run, :blank(blank)) }
    }
  }

  datum = @compute(expr, ask) catch blank {
    @events = proof_only(@events + [:finished(expr.span, :blank(blank))])
    if edit @parts is some(parts) { parts[expr.span] = :blank(blank) }
    fail blank
  }

  @events = proof_only(@events + [:finished(expr.span, :known(datum))])
  if edit @parts is some(parts) { parts[expr.span] = :known(datum) }
  datum
}

fn Evaluator.compute(edit self, expr: Expr, ask: Ask) -> Datum fails Blank {
  claim every world: World {
    if @is_in(world) {
      run = meaning.meaning_of_form(expr, world, old @events)
      if succeeds { @ends(run, :known(result)) } else { fails blank and @ends(run, :blank(blank)) }
    }
  }

  match expr.form {
    :literal(datum) => datum
    :column(column) => @read_cell(column, expr.span)
    :total(total) => @read_total(total, expr.span)
    :minus => :number(@evaluate(expr.operands[0], ask).as_number().negated())
    :negation => :boolean(not @evaluate(expr.operands[0], ask).as_boolean())
    :chain(operators) => @chain(operators, expr.operands, ask)
    :builtin(:choice) => @choose(expr, ask)
    :builtin(:coalesce) => @coalesce(expr.operands, ask)
    :builtin(:is_missing) => :boolean(@unless_missing(expr.operands[0], ask) is none)
    :builtin(builtin) => {
      arguments = @evaluate_all(expr.operands, ask)
      builtins.apply(builtin, arguments) catch fault { fail Blank { fault, span: expr.span } }
    }
    :call(function) => {
      arguments = @evaluate_all(expr.operands, ask)
      @call(function, arguments, ask) catch fault { fail Blank { fault, span: expr.span } }
    }
  }
}

// The only way to the caller's functions, so that each call is among the events.
fn Evaluator.call(edit self, function: Size, arguments: [Datum], ask: Ask) -> Datum fails Fault {
  datum = ask(function, arguments) catch fault {
    @events = proof_only(@events + [:called(function, arguments, :declined(fault))])
    fail fault
  }

  @events = proof_only(@events + [:called(function, arguments, :answered(datum))])
  datum
}

fn Evaluator.evaluate_all(edit self, operands: [Expr], ask: Ask) -> List<Datum> fails Blank {
  claim every world: World {
    if @is_in(world) {
      given = meaning.arguments(operands, 0, [], world, old @events)
      given.events == @events
        and if succeeds {
          given.blank is none and given.values == result
        } else {
          fails blank and given.blank == blank
        }
    }
  }

  var values = List<Datum>()
  for at, operand in operands {
    invariant every world: World {
      if @is_in(world) {
        meaning.arguments(operands, 0, [], world, old @events)
          == meaning.arguments(operands, at, values, world, @events)
      }
    }

    values.push(@evaluate(operand, ask))
  }

  values
}

fn Evaluator.read_cell(self, column: Size, span: Span) -> Datum fails Blank {
  // A blank cell never reads as a value.
  claim succeeds == (@cells[column] is some(:known(_)))
  claim if succeeds { @cells[column] == some(:known(result)) }

  cell = @cells[column] else panic("columns are worked out in dependency order")
  match cell {
    :known(datum) => datum
    :blank(blank) => fail Blank {
      fault: Fault { reason: blank.fault.reason },
      span,
      source: column,
    }
  }
}

fn Evaluator.read_total(self, total: Total, span: Span) -> Datum fails Blank {
  breakdown = @breakdowns.get(total) else panic("a total is worked out before its formula")
  match take breakdown.verdict(@row) {
    :known(datum) => datum
    :declined(fault) => fail Blank { fault, span }
    :spoiled(culprit) => fail Blank {
      fault: Fault { reason: culprit.reason },
      span,
      source: culprit.column,
      source_row: culprit.row,
    }
  }
}

fn Evaluator.chain(edit self, operators: [Operator], operands: [Expr], ask: Ask) -> Datum
    fails Blank {
  claim every world: World {
    if @is_in(world) {
      run = meaning.whole_chain(operators, operands, world, old @events)
      if succeeds { @ends(run, :known(result)) } else { fails blank and @ends(run, :blank(blank)) }
    }
  }

  var left = @evaluate(operands[0], ask)
  for index, operator in operators {
    invariant every world: World {
      if @is_in(world) {
        so_far = Run { outcome: :known(left), events: @events }
        meaning.whole_chain(operators, operands, world, old @events)
          == meaning.chain(operators, operands, index, world, so_far)
      }
    }

    if (operator, left) is (:either, :boolean(true)) | (:both, :boolean(false)) { break }

    right = @evaluate(operands[index + 1], ask)
    left = operator.apply(left, right) catch fault {
      span = Span { start: operands[0].span.start, end: operands[index + 1].span.end }
      fail Blank { fault, span }
    }
  }

  left
}

// The operands are conditions with their values, and then perhaps one for when none holds.
fn Evaluator.choose(edit self, expr: Expr, ask: Ask) -> Datum fails Blank {
  claim every world: World {
    if @is_in(world) {
      run = meaning.choice(expr.operands, 0, expr.span, world, old @events)
      if succeeds { @ends(run, :known(result)) } else { fails blank and @ends(run, :blank(blank)) }
    }
  }

  var at = 0
  while at < expr.operands.size {
    invariant every world: World {
      if @is_in(world) {
        meaning.choice(expr.operands, 0, expr.span, world, old @events)
          == meaning.choice(expr.operands, at, expr.span, world, @events)
      }
    }

    first = @evaluate(expr.operands[at], ask)
    if at == expr.operands.size - 1 { return first }
    if first.as_boolean() { return @evaluate(expr.operands[at + 1], ask) }
    at += 2
  }

  fail Blank { fault: Fault { reason: :no_condition_held }, span: expr.span }
}

fn Evaluator.coalesce(edit self, operands: [Expr], ask: Ask) -> Datum fails Blank {
  claim every world: World {
    if @is_in(world) {
      run = meaning.coalesce(operands, 0, world, old @events)
      if succeeds { @ends(run, :known(result)) } else { fails blank and @ends(run, :blank(blank)) }
    }
  }

  last = operands.size - 1
  for at, operand in operands[..last] {
    invariant every world: World {
      if @is_in(world) {
        meaning.coalesce(operands, 0, world, old @events)
          == meaning.coalesce(operands, at, world, @events)
      }
    }

    if @unless_missing(operand, ask) is some(datum) { return datum }
  }

  @evaluate(operands[last], ask)
}

// Returns none for a missing value. An error stays an error, or `coalesce(discount, 0)` would turn
// an unreadable discount into zero.
fn Evaluator.unless_missing(edit self, expr: Expr, ask: Ask) -> Datum? fails Blank {
  claim every world: World {
    if @is_in(world) {
      run = meaning.meaning(expr, world, old @events)
      if succeeds {
        if result is some(datum) {
          @ends(run, :known(datum))
        } else {
          run.events == @events and meaning.is_missing(run.outcome)
        }
      } else {
        fails blank and @ends(run, :blank(blank)) and not meaning.is_missing(run.outcome)
      }
    }
  }

  @evaluate(expr, ask) catch blank {
    if not blank.fault.reason.is_missing { fail blank }
    return none
  }
}
