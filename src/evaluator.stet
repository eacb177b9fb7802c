// Works out one formula for one row.
//
// A blank travels as a failure, so whatever needs its value stops there. Only `unless_missing`
// turns one into something else.

import ./builtins
import ./operators { Operator }
import ./syntax { Expr, Span }
import ./value { Datum, Fault }

// Why a formula has no value. `span` is the part of it that was blank first. If that part is a
// mention, `source` is its column, which has the fault's details.
pub data Blank { fault: Fault, span: Span, source: Size? = none }

pub type Outcome = known(Datum) | blank(Blank)

// Calls the caller's function at this position.
pub type Ask = fn(Size, [Datum]) -> Datum fails Fault

// A cell is none until it's been worked out. If there are `parts`, they collect the outcome of each
// part of the formula that's worked out. No two parts have the same span.
pub data Evaluator { cells: [Outcome?], parts: Map<Span, Outcome>? = none }

// The formula has to have passed the type check.
pub fn Evaluator.outcome(edit self, expr: Expr, ask: Ask) -> Outcome {
  :known(@evaluate(expr, ask) catch blank { return :blank(blank) })
}

// allow(may-not-terminate): Each call is on an operand, and the parser limits a tree's depth.
fn Evaluator.evaluate(edit self, expr: Expr, ask: Ask) -> Datum fails Blank {
  datum = @compute(expr, ask) catch blank {
    if edit @parts is some(parts) { parts[expr.span] = :blank(blank) }
    fail blank
  }

  if edit @parts is some(parts) { parts[expr.span] = :known(datum) }
  datum
}

fn Evaluator.compute(edit self, expr: Expr, ask: Ask) -> Datum fails Blank {
  match expr.form {
    :literal(datum) => datum
    :column(column) => @read_cell(column, expr.span)
    :minus => :number(@evaluate(expr.operands[0], ask).as_number().negated())
    :negation => :boolean(not @evaluate(expr.operands[0], ask).as_boolean())
    :chain(operators) => @chain(operators, expr.operands, ask)
    :builtin(:choice) => @choose(expr, ask)
    :builtin(:coalesce) => @coalesce(expr.operands, ask)
    :builtin(:is_missing) => :boolean(@unless_missing(expr.operands[0], ask) is none)
    :builtin(builtin) => {
      arguments = @evaluate_all(expr.operands, ask)
      builtins.apply(builtin, arguments) catch fault { fail Blank { fault, span: expr.span } }
    }
    :call(function) => {
      arguments = @evaluate_all(expr.operands, ask)
      ask(function, arguments) catch fault { fail Blank { fault, span: expr.span } }
    }
  }
}

fn Evaluator.evaluate_all(edit self, operands: [Expr], ask: Ask) -> List<Datum> fails Blank {
  var values = List<Datum>()
  for operand in operands { values.push(@evaluate(operand, ask)) }
  values
}

fn Evaluator.read_cell(self, column: Size, span: Span) -> Datum fails Blank {
  // A blank cell never reads as a value.
  claim succeeds == (@cells[column] is some(:known(_)))
  claim if succeeds { @cells[column] == some(:known(result)) }

  cell = @cells[column] else panic("columns are worked out in dependency order")
  match cell {
    :known(datum) => datum
    :blank(blank) => fail Blank {
      fault: Fault { reason: blank.fault.reason },
      span,
      source: column,
    }
  }
}

fn Evaluator.chain(edit self, operators: [Operator], operands: [Expr], ask: Ask) -> Datum
    fails Blank {
  var left = @evaluate(operands[0], ask)
  for index, operator in operators {
    if (operator, left) is (:either, :boolean(true)) | (:both, :boolean(false)) { break }

    right = @evaluate(operands[index + 1], ask)
    left = operator.apply(left, right) catch fault {
      span = Span { start: operands[0].span.start, end: operands[index + 1].span.end }
      fail Blank { fault, span }
    }
  }

  left
}

// The operands are conditions with their values, and then perhaps one for when none holds.
fn Evaluator.choose(edit self, expr: Expr, ask: Ask) -> Datum fails Blank {
  for part in expr.operands.chunks(2) {
    [condition, branch] = part else return @evaluate(part[0], ask)
    if @evaluate(condition, ask).as_boolean() { return @evaluate(branch, ask) }
  }

  fail Blank { fault: Fault { reason: :no_condition_held }, span: expr.span }
}

fn Evaluator.coalesce(edit self, operands: [Expr], ask: Ask) -> Datum fails Blank {
  last = operands.size - 1
  for operand in operands[..last] {
    if @unless_missing(operand, ask) is some(datum) { return datum }
  }

  @evaluate(operands[last], ask)
}

// Returns none for a missing value. An error stays an error, or `coalesce(discount, 0)` would turn
// an unreadable discount into zero.
fn Evaluator.unless_missing(edit self, expr: Expr, ask: Ask) -> Datum? fails Blank {
  @evaluate(expr, ask) catch blank {
    if not blank.fault.reason.is_missing { fail blank }
    return none
  }
}
