// Works out a formula's type.

import ./syntax { Aggregate, Builtin, Expr, Mistake, Span }
import ./value { Type }

// A function that the caller supplies.
pub data Function { name: Text, parameters: List<Type>, result_type: Type }

// A column's type is none until it's been worked out.
pub data Scope { column_types: [Type?], functions: [Function] }

// Every column that the formula mentions has to have a type already.
pub fn Scope.type_of(self, expr: Expr) -> Type fails Mistake {
  var operands = List<Typed>()
  for operand in expr.operands {
    operands.push(Typed { value_type: @type_of(operand), span: operand.span })
  }

  match expr.form {
    :literal(datum) => datum.value_type()
    :column(column) => @column_types[column] else panic("columns are typed in dependency order")
    :minus => all_of(:number, operands)
    :negation => all_of(:boolean, operands)
    :chain(operators) => {
      var left = operands[0].value_type
      for index, operator in operators {
        right = operands[index + 1]
        left = operator.result_type(left, right.value_type) else fail wrong_type(
          Span { start: operands[0].span.start, end: right.span.end },
          "\"{operator.symbol}\" can't go between {left.noun} and {right.value_type.noun}",
        )
      }

      left
    }
    :builtin(builtin) => builtin_type(builtin, operands, expr.span)
    :call(function) => call_type(@functions[function], operands, expr.span)
    :total(total) => {
      found = total_type(total.aggregate, operands[0])
      if total.condition is not none { operands[operands.size - 1].must_be(:boolean) }
      found
    }
  }
}

type Typed { value_type: Type, span: Span }

fn builtin_type(builtin: Builtin, arguments: [Typed], span: Span) -> Type fails Mistake {
  if not takes_count(builtin, arguments.size) {
    fail wrong_type(span, "expected the form {builtin.usage}")
  }

  first = arguments[0]
  match builtin {
    :choice => {
      for index, argument in arguments {
        is_condition = index % 2 == 0 and index + 1 < arguments.size
        argument.must_be(if is_condition { :boolean } else { arguments[1].value_type })
      }

      arguments[1].value_type
    }
    :coalesce => all_of(first.value_type, arguments)
    :is_missing => :boolean
    :round | :abs => all_of(:number, arguments)
    :min | :max => all_of(first.ordered_type(), arguments)
    :date => {
      _ = all_of(:number, arguments)
      :date
    }
  }
}

table takes_count(builtin: Builtin, count: Size) -> Bool {
  :choice or :coalesce or :min or :max | _ => count >= 2
  :is_missing or :abs                  | _ => count == 1
  :round                               | _ => count == 2
  :date                                | _ => count == 3
}

// The keys may have any type.
fn total_type(aggregate: Aggregate, column: Typed) -> Type fails Mistake {
  match aggregate {
    :sum | :average | :running_sum => all_of(:number, [column])
    :count => :number
    :lowest | :highest => column.ordered_type()
  }
}

fn call_type(function: Function, arguments: [Typed], span: Span) -> Type fails Mistake {
  if arguments.size != function.parameters.size {
    usage = "{function.name}({function.parameters.map(parameter => parameter.name).join(", ")})"
    fail wrong_type(span, "expected the form {usage}")
  }

  for index, argument in arguments { argument.must_be(function.parameters[index]) }
  function.result_type
}

fn all_of(wanted: Type, operands: [Typed]) -> Type fails Mistake {
  for operand in operands { operand.must_be(wanted) }
  wanted
}

fn Typed.must_be(self, wanted: Type) fails Mistake {
  if @value_type != wanted {
    fail wrong_type(@span, "expected {wanted.noun}, but this is {@value_type.noun}")
  }
}

fn Typed.ordered_type(self) -> Type fails Mistake {
  if @value_type == :boolean {
    fail wrong_type(@span, "expected a number, text or a date, but this is a condition")
  }

  @value_type
}

fn wrong_type(span: Span, message: Str) -> Mistake { Mistake { kind: :wrong_type, span, message } }
