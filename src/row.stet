// Fills in a row.

import ./evaluator { Blank, Evaluator, Outcome }
import ./exchange { Answer, Value }
import ./plan { Plan }
import ./syntax { Span }
import ./value { Type }

// A row that's been filled in.
pub type Row { pub readonly cells: List<Outcome?> }

pub fn fill(plan: Plan, inputs: [Value], call: fn(Size, [Value]) -> Answer) -> Row {
  require inputs.size == plan.input_count

  var cells: List<Outcome?> = List.filled(plan.columns.size, none)
  for column, input in inputs {
    cells[column] = input_cell(input, plan.columns[column].value_type)
  }

  for column in plan.order {
    var evaluator = Evaluator { cells }
    outcome = evaluator.outcome(plan.formula(column).tree, (function, arguments) => {
      answer = call(function, arguments.map(argument => Value.of(argument)))
      answer.as_result(plan.functions[function].result_type)
    })

    cells[column] = outcome
  }

  Row { cells }
}

pub fn Row.cell(self, column: Size) -> read Outcome {
  @cells[column] else panic("fill works out every column")
}

// The cell's value, which may be blank.
export fn Row.value(self, column: Size) -> Value {
  require column < @cells.size, "there's no such column"

  claim (result is :blank) == (@cells[column] is some(:blank(_)))

  match @cell(column) {
    :known(datum) => Value.of(datum)
    :blank(_) => :blank
  }
}

fn input_cell(input: Value, wanted: Type) -> Outcome {
  :known(input.as_input(wanted) catch fault { return :blank(Blank { fault, span: Span.empty() }) })
}
