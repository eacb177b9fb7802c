// Fills in a row.

import ./evaluator { Blank, Evaluator, Outcome }
import ./exchange { Answer, Value }
import ./meaning { Run, World }
import ./plan { Plan }
import ./syntax { Span }
import ./value { Type }

// A row that's been filled in. It keeps what the caller's functions answered, so that explaining a
// cell doesn't ask them again, and perhaps get another answer. `starts` says where each
// column's answers begin.
pub type Row { pub readonly cells: List<Outcome?>, answers: List<Answer>, starts: List<Size> }

// Whether each input's cell holds what was given, and each formula's what that formula means in the
// finished row.
pub spec fn Row.is_filled_from(self, plan: Plan, inputs: [Value]) -> Bool {
  @cells.size == plan.columns.size
    and has_inputs(@cells, plan, inputs)
    and every index, formula in plan.formulas {
      @cells[plan.input_count + index] is some(cell)
        and meaning.can_mean(formula.tree, @cells, cell)
    }
}

spec fn has_inputs(cells: [Outcome?], plan: Plan, inputs: [Value]) -> Bool {
  every column, input in inputs {
    cells.get(column) is some(some(cell))
      and plan.columns.get(column) is some(declared)
      and is_input_cell(cell, input, declared.value_type)
  }
}

// A good input is accepted, and only one with no value is missing. Any other is an error.
spec fn is_input_cell(cell: Outcome, input: Value, wanted: Type) -> Bool {
  match cell {
    :known(datum) => input.stands_for(datum) and datum.value_type() == wanted
    :blank(blank) => not input.is_good(wanted)
      and blank.source is none
      and blank.fault.reason == if input is :blank { :missing_input } else { :bad_input }
  }
}

pub fn fill(plan: Plan, inputs: [Value], call: fn(Size, [Value]) -> Answer) -> Row {
  require inputs.size == plan.input_count

  claim result.is_filled_from(plan, inputs)

  var cells: List<Outcome?> = List.filled(plan.columns.size, none)
  for column, input in inputs {
    invariant cells.size == plan.columns.size and has_inputs(cells, plan, inputs[..column])

    cells[column] = input_cell(input, plan.columns[column].value_type)
  }

  var answers = List<Answer>(), starts: List<Size> = List.filled(plan.columns.size, 0)
  spec var runs = List<Run>()
  for done, column in plan.order {
    invariant cells.size == plan.columns.size and has_inputs(cells, plan, inputs)
    invariant every later in done..plan.order.size { cells[plan.order[later]] is none }
    invariant runs.size == done
    invariant every at in 0..done { cells[plan.order[at]] == runs[at].outcome }
    invariant every at in 0..done {
      every world: World {
        if world.has_cells(cells) and world.history == runs[at].events {
          meaning.meaning(plan.formulas[plan.order[at] - plan.input_count].tree, world, [])
            == runs[at]
        }
      }
    }

    starts[column] = answers.size
    var evaluator = Evaluator(cells)
    outcome = evaluator.outcome(plan.formula(column).tree, (function, arguments) => {
      answers.push(call(function, arguments.map(argument => Value.of(argument))))
      answers[answers.size - 1].as_result(plan.functions[function].result_type)
    })

    spec runs = runs + [Run { outcome, events: evaluator.events }]
    cells[column] = outcome
  }

  prove every at, column in plan.order {
    meaning.can_mean(plan.formulas[column - plan.input_count].tree, cells, runs[at].outcome)
  }

  prove every index, formula in plan.formulas {
    cells[plan.input_count + index] is some(cell) and meaning.can_mean(formula.tree, cells, cell)
  } by {
    prove plan.order.has(Size(plan.input_count + index))
  }

  Row { cells, answers, starts }
}

// Works out a cell's formula again, and returns the outcome of each part that it reaches.
pub fn Row.replay(self, plan: Plan, column: Size) -> Map<Span, Outcome> {
  var evaluator = Evaluator(@cells, parts: Map())
  var next = @starts[column]
  _ = evaluator.outcome(plan.formula(column).tree, (function, _) => {
    next += 1
    @answers[next - 1].as_result(plan.functions[function].result_type)
  })

  evaluator.parts else panic("the evaluator was given a map of parts")
}

pub fn Row.cell(self, column: Size) -> read Outcome {
  @cells[column] else panic("fill works out every column")
}

// The cell's value, which may be blank.
export fn Row.value(self, column: Size) -> Value {
  require column < @cells.size, "there's no such column"

  claim (result is :blank) == (@cells[column] is some(:blank(_)))
  claim if @cells[column] is some(:known(datum)) { result.stands_for(datum) }

  Value.of_outcome(@cell(column))
}

fn input_cell(input: Value, wanted: Type) -> Outcome {
  :known(input.as_input(wanted) catch fault { return :blank(Blank { fault, span: Span.empty() }) })
}
