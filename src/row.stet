// Fills in a row.

import ./evaluator { Blank, Evaluator, Outcome }
import ./exchange { Answer, Value }
import ./plan { Plan }
import ./syntax { Span }
import ./value { Type }

// A row that's been filled in. It keeps what the caller's functions answered, so that explaining a
// cell doesn't ask them again, and perhaps get another answer.
pub type Row { pub readonly cells: List<Outcome?>, calls: List<Call> }

type Call { column: Size, answer: Answer }

pub fn fill(plan: Plan, inputs: [Value], call: fn(Size, [Value]) -> Answer) -> Row {
  require inputs.size == plan.input_count

  var cells: List<Outcome?> = List.filled(plan.columns.size, none)
  for column, input in inputs {
    cells[column] = input_cell(input, plan.columns[column].value_type)
  }

  var calls = List<Call>()
  for column in plan.order {
    var evaluator = Evaluator(cells)
    outcome = evaluator.outcome(plan.formula(column).tree, (function, arguments) => {
      answer = call(function, arguments.map(argument => Value.of(argument)))
      calls.push(Call { column, answer })
      calls[calls.size - 1].answer.as_result(plan.functions[function].result_type)
    })

    cells[column] = outcome
  }

  Row { cells, calls }
}

// Works out a cell's formula again, and returns the outcome of each part that it reaches.
pub fn Row.replay(self, plan: Plan, column: Size) -> Map<Span, Outcome> {
  var evaluator = Evaluator(@cells, parts: Map())
  var next = @calls.find_where(call => call.column == column) else @calls.size
  _ = evaluator.outcome(plan.formula(column).tree, (function, _) => {
    next += 1
    @calls[next - 1].answer.as_result(plan.functions[function].result_type)
  })

  evaluator.parts else panic("the evaluator was given a map of parts")
}

pub fn Row.cell(self, column: Size) -> read Outcome {
  @cells[column] else panic("fill works out every column")
}

// The cell's value, which may be blank.
export fn Row.value(self, column: Size) -> Value {
  require column < @cells.size, "there's no such column"

  claim (result is :blank) == (@cells[column] is some(:blank(_)))

  Value.of_outcome(@cell(column))
}

fn input_cell(input: Value, wanted: Type) -> Outcome {
  :known(input.as_input(wanted) catch fault { return :blank(Blank { fault, span: Span.empty() }) })
}
