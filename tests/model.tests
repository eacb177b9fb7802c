// Compares the library with a plain model, on random reports that are well typed. The model uses
// floats, which are exact here: every factor and divisor is 0 or a small power of two.

import random
import ../columns { Report }
import ../src/checker { Function }
import ../src/exchange { Answer, Value }
import ../src/plan { Formula, Input }
import ../src/value { Reason }

// Columns 0 to 2 are inputs, and every column is a number. A condition is 0 or 1.
const input_count = 3
const column_count = 8

type Term =
  | constant(F64)
  | mention(Int)
  | binary(Text, Term, Term)
  | prefixed(Text, Term)
  | call(Text, List<Term>)

// A blank has the columns that it came through.
type Result = number(F64) | blank(Reason, List<Int>)

// `calls` has the argument of each call of `f` so far.
type Model { inputs: List<Result>, formulas: Map<Int, Term>, calls: List<F64> = [] }

fn Model.cell(edit self, column: Int) -> Result {
  if column < input_count { @inputs[column] } else { @work_out(copy @formulas[column]) }
}

fn Model.work_out(edit self, term: Term) -> Result {
  match term {
    :constant(x) => :number(x)
    :mention(column) => {
      var other = copy self
      match other.cell(column) {
        :number(x) => :number(x)
        :blank(reason, path) => :blank(reason, [column] + path)
      }
    }
    :prefixed(symbol, operand) => {
      inner = @work_out(operand)
      :number(x) = inner else return inner
      :number(if symbol == "-" { -x } else { 1.0 - x })
    }
    :binary(symbol, left, right) => {
      first = @work_out(left)
      :number(a) = first else return first
      if (symbol == "or" and a == 1.0) or (symbol == "and" and a == 0.0) { return first }

      second = @work_out(right)
      :number(b) = second else return second
      combine(symbol, a, b)
    }
    :call(name, arguments) => @call(name, arguments)
  }
}

fn Model.call(edit self, name: Str, arguments: [Term]) -> Result {
  first = @work_out(arguments[0])
  is_missing = first is :blank(:missing_input | :no_condition_held | :no_answer, _)
  if is_missing and name == "coalesce" { return @work_out(arguments[1]) }
  if is_missing and name == "is_missing" { return truth(true) }

  :number(a) = first else return first
  match (name, arguments.size) {
    ("coalesce", _) => first
    ("is_missing", _) => truth(false)
    ("if", _) if a == 1.0 => @work_out(arguments[1])
    ("if", 2) => :blank(:no_condition_held, [])
    ("if", 3) => @work_out(arguments[2])
    ("if", _) => @call("if", arguments[2..])
    ("f", _) => {
      @calls.push(a)
      if a == 0.0 {
        :blank(:no_answer, [])
      } else if a < 0.0 {
        :blank(:function_failed, [])
      } else {
        first
      }
    }
    _ => {
      second = @work_out(arguments[1])
      :number(b) = second else return second
      combine(name, a, b)
    }
  }
}

fn combine(symbol: Str, a: F64, b: F64) -> Result {
  match symbol {
    "+" => :number(a + b)
    "-" => :number(a - b)
    "*" => :number(a * b)
    "/" => if b == 0.0 { :blank(:division_by_zero, []) } else { :number(a / b) }
    "min" => :number(if a < b { a } else { b })
    "max" => :number(if a < b { b } else { a })
    "<" => truth(a < b)
    "=" => truth(a == b)
    ">=" => truth(a >= b)
    _ => :number(b)  // An `and` or an `or` that its left side didn't settle.
  }
}

fn truth(holds: Bool) -> Result {
  :number(if holds { 1.0 } else { 0.0 })
}

const factors = [0.0, 1.0, 2.0, -2.0, 0.5]

fn random_factor(edit rng: random.Rng) -> Term {
  if rng.below(2) == 0 {
    :mention(rng.below(input_count))
  } else {
    :constant(factors[rng.below(5)])
  }
}

fn random_number(edit rng: random.Rng, columns: [Int], depth: Int) -> Term {
  if depth == 0 and rng.below(2) == 0 { return :mention(columns[rng.below(columns.size)]) }
  if depth == 0 { return random_factor(edit rng) }

  a = random_number(edit rng, columns, rng.below(depth))
  b = random_number(edit rng, columns, depth - 1)
  when = random_condition(edit rng, columns, depth - 1)
  match rng.below(13) {
    0 => :binary("+", b, a)
    1 => :binary("-", b, a)
    2 => :binary("-", a, b)
    3 => :binary("*", b, random_factor(edit rng))
    4 => :binary("/", b, random_factor(edit rng))
    5 => :prefixed("-", b)
    6 => :call("if", [when, b])
    7 => :call("if", [when, a, b])
    8 => :call("if", [when, a, random_condition(edit rng, columns, depth - 1), b])
    9 => :call("coalesce", [b, a])
    10 => :call("min", [a, b])
    11 => :call("max", [a, b])
    _ => :call("f", [b])
  }
}

fn random_condition(edit rng: random.Rng, columns: [Int], depth: Int) -> Term {
  kind = rng.below(if depth == 0 { 4 } else { 8 })
  if kind < 4 {
    a = random_number(edit rng, columns, depth)
    if kind == 3 { return :call("is_missing", [a]) }
    return :binary(["<", "=", ">="][kind], a, random_number(edit rng, columns, 0))
  }

  a = random_condition(edit rng, columns, depth - 1)
  if kind == 4 { return :prefixed("not", a) }
  :binary(if kind == 5 { "or" } else { "and" }, a, random_condition(edit rng, columns, depth - 1))
}

fn tightness(term: Term) -> Int {
  match term {
    :binary("or", _, _) => 1
    :binary("and", _, _) => 2
    :prefixed("not", _) => 3
    :binary("<" | "=" | ">=", _, _) => 4
    :binary("+" | "-", _, _) => 5
    :binary(_, _, _) => 6
    _ => 7
  }
}

// Uses only the parentheses that are needed, so that the parser's precedence is tested too.
fn written(term: Term, least_tightness: Int = 0) -> Text {
  own = tightness(term)
  text = match term {
    :constant(x) => "{x}"
    :mention(column) => "c{column}"
    :binary(symbol, left, right) => "{written(left, own)} {symbol} {written(right, own + 1)}"
    :prefixed(symbol, operand) => "{symbol} {written(operand, own)}"
    :call(name, arguments) => "{name}({arguments.map(argument => written(argument)).join(", ")})"
  }

  if own < least_tightness { "({text})" } else { text }
}

fn float_of(value: Value) -> F64 {
  :number(digits) = value else panic("every column is a number")
  digits.to_float() else panic("a number is decimal text")
}

fn check_random_report(seed: u64) {
  var rng = random.new(seed)
  var model = Model { inputs: [], formulas: Map() }, inputs = List<Value>()
  for _ in 0..input_count {
    x = factors[rng.below(5)]
    (given, meant): (Value, Result) = match rng.below(8) {
      0 => (:blank, :blank(:missing_input, []))
      1 => (:number(copy "n/a".bytes), :blank(:bad_input, []))
      _ => (:number("{x}".into_bytes()), :number(x))
    }

    inputs.push(given)
    model.inputs.push(meant)
  }

  // Each formula mentions only those before it in a shuffled order.
  var order = List.filled_by(column_count - input_count, index => input_count + index)
  rng.shuffle(edit order)
  for done, column in order {
    model.formulas[column] = random_number(edit rng, [0] + order[..done], rng.below(4))
  }

  report = Report.compile(
    List.filled_by(input_count, column => Input { name: "c{column}", value_type: :number }),
    order.sorted()
      .map(column => Formula { name: "c{column}", text: written(model.formulas[column]) }),
    [Function { name: "f", parameters: [:number], result_type: :number }],
  )

  var calls = List<F64>()
  row = report.fill(inputs, (_, arguments) => {
    x = float_of(arguments[0])
    calls.push(x)
    if x == 0.0 {
      Answer.value(:blank)
    } else if x < 0.0 {
      :failed([])
    } else {
      :value(arguments[0])
    }
  })

  for column in List.filled_by(input_count, index => index) + report.order() {
    explanation = report.explain(row, column)
    expect explanation.value == row.value(column)
    expect column < input_count or explanation.steps[0].value == row.value(column)

    match model.cell(column) {
      :number(x) => {
        expect float_of(row.value(column)) == x and explanation.cause is none
      }
      :blank(reason, path) => {
        cause = report.why_blank(row, column) else panic("c{column} should be blank")
        expect row.value(column) is :blank
          and (cause.reason, cause.path) == (reason, [column] + path)
      }
    }
  }

  expect calls == model.calls
}

test "values, causes and calls agree with the model on 3,000 reports" {
  set_time_limit(120s)
  for seed in 0..3000 { check_random_report(u64(seed)) }
}

test "values, causes and calls agree with the model on any report" (seed: u64) {
  check_random_report(seed)
}
