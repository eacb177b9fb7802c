// A plain model of how a row is filled in, written from README.md and NOTES.md.

import ../src/exchange { Value }
import ../src/value { Reason }
import ./exact { Exact }

// A formula. A `chain` has an operator between each two operands.
pub data Term { kind: Kind, operands: List<Term> = [] }

pub type Kind =
  | constant(Result)
  | mention(Int)
  | chain(List<Text>)
  | prefixed(Text)
  | builtin(Text)
  | call(Int)

// A blank has the columns that it came through.
pub type Result = number(Exact) | truth(Bool) | blank(Reason, List<Int>)

pub fn Result.as_value(self) -> Value {
  match self {
    :number(x) => :number(x.written().into_bytes())
    :truth(holds) => :boolean(holds)
    :blank(_, _) => :blank
  }
}

fn Result.is_missing(self) -> Bool {
  self is :blank(:missing_input | :no_condition_held | :no_answer, _)
}

pub data Call { function: Int, arguments: List<Value> }

// `cells` has the columns that have been worked out, and `calls` the calls of the caller's
// functions so far.
pub data Model { cells: Map<Int, Result>, calls: List<Call> = [] }

pub fn Model.work_out(edit self, term: Term) -> Result {
  match term.kind {
    :constant(constant) => constant
    :mention(column) => match @cells[column] {
      :blank(reason, path) => :blank(reason, [column] + path)
      known => known
    }
    :prefixed(_) => match @work_out(term.operands[0]) {
      :number(x) => :number(x.negated())
      :truth(holds) => :truth(not holds)
      blank => blank
    }
    :chain(symbols) => @chain(symbols, term.operands)
    :builtin("if") => @choose(term.operands)
    :builtin("coalesce") => @coalesce(term.operands)
    :builtin("is_missing") => {
      inner = @work_out(term.operands[0])
      if inner is :blank(_, _) and not inner.is_missing() {
        inner
      } else {
        :truth(inner.is_missing())
      }
    }
    :builtin(_) | :call(_) => @call(term)
  }
}

// Works out all but the last operand, and then the last.
fn Model.chain(edit self, symbols: [Text], operands: [Term]) -> Result {
  last = symbols.size
  if last == 0 { return @work_out(operands[0]) }

  symbol = symbols[last - 1]
  left = @chain(symbols[..last - 1], operands[..last])
  if left is :blank(_, _)
      or (left is :truth(holds) and symbol == if holds { "or" } else { "and" }) {
    return left
  }

  right = @work_out(operands[last])
  if right is :blank(_, _) { right } else { combine(symbol, left, right) }
}

fn Model.choose(edit self, operands: [Term]) -> Result {
  if operands.is_empty() { return :blank(:no_condition_held, []) }

  first = @work_out(operands[0])
  if operands.size == 1 or first is :blank(_, _) { return first }
  if first is :truth(true) { @work_out(operands[1]) } else { @choose(operands[2..]) }
}

fn Model.coalesce(edit self, operands: [Term]) -> Result {
  first = @work_out(operands[0])
  if first.is_missing() and operands.size > 1 { @coalesce(operands[1..]) } else { first }
}

fn Model.call(edit self, term: Term) -> Result {
  var arguments = List<Result>()
  for operand in term.operands {
    argument = @work_out(operand)
    if argument is :blank(_, _) { return argument }
    arguments.push(argument)
  }

  match (term.kind, arguments) {
    (:call(function), [:number(x)]) => {
      @calls.push(Call { function, arguments: arguments.map(argument => argument.as_value()) })
      match x.units.sign() {
        0 => :blank(:no_answer, [])
        -1 => :blank(:function_failed, [])
        _ => :number(x)
      }
    }
    (:builtin("abs"), [:number(x)]) => :number(if x.units.sign() < 0 { x.negated() } else { x })
    (:builtin("round"), [:number(x), :number(count)]) => if count.whole() is some(places)
        and places.abs() <= 1000 {
      limited(x.rounded(places))
    } else {
      :blank(:bad_argument, [])
    }
    (:builtin("min"), _) => first_at_the_end(arguments, -1)
    (:builtin("max"), _) => first_at_the_end(arguments, 1)
    _ => panic("the call is well typed")
  }
}

// The first that has no other on that side of it.
fn first_at_the_end(values: [Result], side: Int) -> Result {
  values.first_where(value => values.all(other => compared(other, value) != side))
    else panic("values have an order")
}

fn combine(symbol: Str, left: Result, right: Result) -> Result {
  match (left, symbol, right) {
    (_, "and" | "or", _) => right  // The left side didn't settle it.
    (_, "=", _) => :truth(compared(left, right) == 0)
    (_, "<>", _) => :truth(compared(left, right) != 0)
    (_, "<", _) => :truth(compared(left, right) == -1)
    (_, "<=", _) => :truth(compared(left, right) != 1)
    (_, ">", _) => :truth(compared(left, right) == 1)
    (_, ">=", _) => :truth(compared(left, right) != -1)
    (:number(a), "+", :number(b)) => limited(a.plus(b))
    (:number(a), "-", :number(b)) => limited(a.plus(b.negated()))
    (:number(a), "*", :number(b)) => limited(a.times(b))
    (_, "/", :number(b)) if b.units.is_zero() => :blank(:division_by_zero, [])
    (:number(a), "/", :number(b)) => limited(a.over(b))
    _ => panic("the operands are well typed")
  }
}

fn compared(left: Result, right: Result) -> Int {
  match (left, right) {
    (:number(a), :number(b)) => a.compared_with(b)
    (:truth(a), :truth(b)) => Int(a) - Int(b)
    _ => panic("the types are the same")
  }
}

fn limited(x: Exact) -> Result {
  if x.is_too_long() { :blank(:too_many_digits, []) } else { :number(x) }
}
