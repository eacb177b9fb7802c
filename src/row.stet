// Fills in a row.

import ./evaluator { Blank, Evaluator, Outcome }
import ./exchange { Answer, Value }
import ./meaning { Run, World }
import ./plan { Plan }
import ./syntax { Span }
import ./totals { Breakdowns, no_breakdowns }
import ./value { Type }

// A row that's been filled in. It keeps what the caller's functions answered, so that explaining a
// cell doesn't ask them again, and perhaps get another answer. `starts` says where each
// column's answers begin. `runs` is for proofs, and has one for each formula that's worked out.
pub type Row {
  pub readonly cells: List<Outcome?>,
  answers: List<Answer>,
  starts: List<Size>,
  runs: ProofOnly<List<Run>>,
}

// Whether each input's cell holds what was given, and each formula's what that formula means in the
// finished row, which is row `at` to the totals.
pub spec fn Row.is_filled_from(
  self,
  plan: Plan,
  inputs: [Value],
  breakdowns: Breakdowns,
  at: Size,
) -> Bool {
  @cells.size == plan.columns.size
    and has_inputs(@cells, plan, inputs)
    and every index, formula in plan.formulas {
      @cells[plan.input_count + index] is some(cell)
        and meaning.can_mean(formula.tree, @cells, breakdowns, at, cell)
    }
}

// Whether just the first `done` formulas in the plan's order have been worked out, and each has
// what it means, whatever cells and totals are worked out later.
pub spec fn Row.is_filled_to(
  self,
  done: Int,
  plan: Plan,
  inputs: [Value],
  breakdowns: Breakdowns,
  at: Size,
) -> Bool {
  @cells.size == plan.columns.size
    and inputs.size == plan.input_count
    and has_inputs(@cells, plan, inputs)
    and @runs.size == done
    and 0 <= done <= plan.order.size
    and (every later in done..plan.order.size { @cells[plan.order[later]] is none })
    and (every step in 0..done { @cells[plan.order[step]] == @runs[step].outcome })
    and every step in 0..done {
      every world: World {
        if world.has_cells(@cells)
            and world.has_breakdowns(breakdowns, at)
            and world.history == @runs[step].events {
          meaning.meaning(plan.formulas[plan.order[step] - plan.input_count].tree, world, [])
            == @runs[step]
        }
      }
    }
}

pub proof fn finished(row: Row, plan: Plan, inputs: [Value], breakdowns: Breakdowns, at: Size) {
  require row.is_filled_to(plan.order.size, plan, inputs, breakdowns, at)

  claim row.is_filled_from(plan, inputs, breakdowns, at)

  prove every index, formula in plan.formulas {
    row.cells[plan.input_count + index] is some(cell)
      and meaning.can_mean(formula.tree, row.cells, breakdowns, at, cell)
  } by {
    prove plan.order.has(Size(plan.input_count + index))
  }
}

pub proof fn more_breakdowns_change_nothing(
  row: Row,
  done: Int,
  plan: Plan,
  inputs: [Value],
  breakdowns: Breakdowns,
  more: Breakdowns,
  at: Size,
) {
  require row.is_filled_to(done, plan, inputs, breakdowns, at)
  require every total, breakdown in breakdowns { more.get(total) == breakdown }

  claim row.is_filled_to(done, plan, inputs, more, at)
}

// Whether it has each cell that the earlier row had worked out.
pub spec fn Row.has_cells_of(self, earlier: Row) -> Bool {
  every column, cell in earlier.cells { cell is none or @cells.get(column) == some(cell) }
}

spec fn has_inputs(cells: [Outcome?], plan: Plan, inputs: [Value]) -> Bool {
  every column, input in inputs {
    cells.get(column) is some(some(cell))
      and plan.columns.get(column) is some(declared)
      and is_input_cell(cell, input, declared.value_type)
  }
}

// A good input is accepted, and only one with no value is missing. Any other is an error.
spec fn is_input_cell(cell: Outcome, input: Value, wanted: Type) -> Bool {
  match cell {
    :known(datum) => input.stands_for(datum) and datum.value_type() == wanted
    :blank(blank) => not input.is_good(wanted)
      and blank.source is none
      and blank.fault.reason == if input is :blank { :missing_input } else { :bad_input }
  }
}

// Fills in a lone row, of a plan that has no totals.
pub fn fill(plan: Plan, inputs: [Value], call: fn(Size, [Value]) -> Answer) -> Row {
  require inputs.size == plan.input_count

  claim result.is_filled_from(plan, inputs, no_breakdowns, 0)

  var lone = Row.of_inputs(plan, inputs)
  lone.work_out(plan, 0, plan.order.size, no_breakdowns, 0, call)
  proof finished(lone, plan, inputs, no_breakdowns, 0)
  lone
}

// A row whose formulas are still to be worked out.
pub fn Row.of_inputs(plan: Plan, inputs: [Value]) -> Row {
  require inputs.size == plan.input_count

  claim every breakdowns: Breakdowns, at: Size {
    result.is_filled_to(0, plan, inputs, breakdowns, at)
  }

  var cells: List<Outcome?> = List.filled(plan.columns.size, none)
  for column, input in inputs {
    invariant cells.size == plan.columns.size and has_inputs(cells, plan, inputs[..column])

    cells[column] = input_cell(input, plan.columns[column].value_type)
  }

  Row { cells, answers: [], starts: List.filled(plan.columns.size, 0), runs: proof_only([]) }
}

// Works out the formulas from `start` up to `end` in the plan's order. Their totals have to be in
// `breakdowns`.
pub fn Row.work_out(
  edit self,
  plan: Plan,
  start: Size,
  end: Size,
  breakdowns: Breakdowns,
  at: Size,
  call: fn(Size, [Value]) -> Answer,
) {
  require start <= end

  claim every inputs: List<Value> {
    if (old self).is_filled_to(start, plan, inputs, breakdowns, at) {
      @is_filled_to(end, plan, inputs, breakdowns, at) and @has_cells_of(old self)
    }
  }

  for done in start..end { @work_out_next(plan, done, breakdowns, at, call) }
}

fn Row.work_out_next(
  edit self,
  plan: Plan,
  done: Size,
  breakdowns: Breakdowns,
  at: Size,
  call: fn(Size, [Value]) -> Answer,
) {
  claim every inputs: List<Value> {
    if (old self).is_filled_to(done, plan, inputs, breakdowns, at) {
      @is_filled_to(done + 1, plan, inputs, breakdowns, at) and @has_cells_of(old self)
    }
  }

  column = plan.order[done]
  @starts[column] = @answers.size
  var evaluator = Evaluator(@cells, breakdowns, at)
  outcome = evaluator.outcome(plan.formula(column).tree, (function, arguments) => {
    @answers.push(call(function, arguments.map(argument => Value.of(argument))))
    @answers[@answers.size - 1].as_result(plan.functions[function].result_type)
  })

  @runs = proof_only(@runs + [Run { outcome, events: evaluator.events }])
  @cells[column] = outcome
}

// Works out a cell's formula again, and returns the outcome of each part that it reaches.
pub fn Row.replay(
  self,
  plan: Plan,
  column: Size,
  breakdowns: Breakdowns,
  at: Size,
) -> Map<Span, Outcome> {
  var evaluator = Evaluator(@cells, breakdowns, at, parts: Map())
  var next = @starts[column]
  _ = evaluator.outcome(plan.formula(column).tree, (function, _) => {
    next += 1
    @answers[next - 1].as_result(plan.functions[function].result_type)
  })

  evaluator.parts else panic("the evaluator was given a map of parts")
}

pub fn Row.cell(self, column: Size) -> read Outcome {
  @cells[column] else panic("fill works out every column")
}

// The cell's value, which may be blank.
export fn Row.value(self, column: Size) -> Value {
  require column < @cells.size, "there's no such column"

  claim (result is :blank) == (@cells[column] is some(:blank(_)))
  claim if @cells[column] is some(:known(datum)) { result.stands_for(datum) }

  Value.of_outcome(@cell(column))
}

fn input_cell(input: Value, wanted: Type) -> Outcome {
  :known(input.as_input(wanted) catch fault { return :blank(Blank { fault, span: Span.empty() }) })
}
