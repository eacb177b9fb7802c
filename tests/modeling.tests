// Compares the library with the model, on random reports.

import random
import ../columns { Report }
import ../src/checker { Function }
import ../src/exchange { Answer, Value }
import ../src/explanation { Explanation, Step }
import ../src/plan { Formula, Input, Problem }
import ../src/syntax { Span }
import ../src/value { Reason, Type }
import ./drawing { Drawer }
import ./model { Call, Model, Result, Term }

// There's an input of each type, and two more numbers.
const input_types: List<Type> = [:number, :text, :boolean, :date, :number, :number]
const input_count = input_types.size
const column_count = input_count + 6

// `terms` has each computed column's formula, which mentions only those before it in that Map.
pub data Sample { drawer: Drawer, terms: Map<Int, Term>, texts: Map<Int, Text> }

pub fn Sample.new(seed: u64, has_totals: Bool = false, has_conditions: Bool = false) -> Sample {
  var drawer = Drawer { rng: random.new(seed), has_totals, has_conditions }
  for column, input_type in input_types { drawer.columns[column] = input_type }
  for index, result_type in Type.all {
    parameters = List.filled_by(drawer.below(5), _ => drawer.any_type())
    drawer.functions.push(Function { name: "f{index}", parameters, result_type })
  }

  var order = List.filled_by(column_count - input_count, index => input_count + index)
  drawer.rng.shuffle(edit order)
  var sample = Sample { drawer, terms: Map(), texts: Map() }
  for column in order {
    wanted = sample.drawer.any_type()
    sample.define(column, sample.drawer.term(wanted, sample.drawer.below(5)))
    sample.drawer.columns[column] = wanted
  }

  sample
}

pub fn Sample.define(edit self, column: Int, take term: Term) {
  var text = ""
  drawing.write(edit term, edit text)
  @terms[column] = term
  @texts[column] = text
}

pub fn Sample.problems(self) -> List<Problem> {
  _ = @compile() catch refusal { return refusal.problems }
  []
}

fn Sample.compile(self) -> Report {
  formulas =
    @terms.keys().sorted().map(column => Formula { name: "c{column}", text: @texts[column] })
  inputs = List.filled_by(input_count, column => Input {
    name: "c{column}",
    value_type: input_types[column],
  })

  Report.compile(inputs, formulas, @drawer.functions)
}

// Returns an input, and what the model makes of it.
fn Drawer.input(edit self, wanted: Type) -> (Value, Result) {
  meant = @value(wanted)
  match @below(10) {
    0 => (:blank, :blank(:missing_input, []))
    1 => (@unusable(wanted), :blank(:bad_input, []))
    _ => (meant.as_value(), meant)
  }
}

// The same for a function's answer. It's drawn anew for each call, whatever the arguments are.
fn Drawer.answer(edit self, wanted: Type) -> (Answer, Result) {
  meant = @value(wanted)
  match @below(10) {
    0 | 1 => (:value(:blank), :blank(:no_answer, []))
    2 => (:value(@unusable(wanted)), :blank(:function_failed, []))
    3 => (:failed([]), :blank(:function_failed, []))
    _ => (:value(meant.as_value()), meant)
  }
}

// Adds the steps that an explanation should have for a term, and their lines of text.
fn add_steps(
  edit steps: List<Step>,
  edit lines: Text,
  term: Term,
  depth: Size,
  formula: Str,
  model: Model,
) {
  result = model.parts.get(term.span)
  if term.kind is :constant(_) and result is not none and depth > 0 { return }

  text = formula[term.span.start..term.span.end]
  column: Size? = if term.kind is :mention(mentioned) { Size(mentioned) } else { none }
  steps.push(Step {
    depth,
    span: term.span,
    text,
    value: result.map(found => found.as_value()),
    column,
  })

  var ending = result.map(found => drawing.spelled(found)) else "skipped"
  if model.covered.get(term.span) is some(rows) {
    ending.add(if rows.size == 1 { ", over 1 row" } else { ", over {rows.size} rows" })
  }

  lines.add("{"  ".repeat(depth + 1)}{text} -> {ending}\n")

  if result is none or term.kind is :total(_) | :total_where(_) { return }
  for operand in term.operands {
    add_steps(edit steps, edit lines, operand, depth + 1, formula, model)
  }
}

// The model, beside a library that has been given the same inputs and answers. For a cell whose
// blank began in its own formula, `blank_spans` has the part at fault.
type Judge { sample: Sample, model: Model, blank_spans: Map<(Int, Int), Span> = Map() }

fn Judge.new(take sample: Sample, report: Report) -> Judge {
  expect every column, wanted in sample.drawer.columns {
    report.columns()[column].value_type == wanted
  }

  Judge { sample, model: Model { rows: [] } }
}

// If it's `like` another row, most of its inputs are that row's, so that the two are often grouped.
fn Judge.add_row(edit self, like: Int? = none) -> List<Value> {
  var inputs = List<Value>(), cells = Map<Int, Result>()
  for column, input_type in input_types {
    var drawn = @sample.drawer.input(input_type)
    if like is some(row)
        and @sample.drawer.below(3) > 0
        and @model.rows[row][column] is not :blank(_, _) {
      drawn = (@model.rows[row][column].as_value(), @model.rows[row][column])
    }

    inputs.push(drawn.0)
    cells[column] = drawn.1
  }

  @model.rows.push(cells)
  inputs
}

fn Judge.answer(edit self, function: Size) -> Answer {
  (given, meant) = @sample.drawer.answer(Type.all[function])
  @model.answers.push(meant)
  given
}

// Has the model work out a cell, and checks the library's explanation of it.
fn Judge.check(edit self, row: Int, column: Int, explanation: Explanation) {
  var steps = List<Step>(), lines = ""
  if @sample.terms.get(column) is some(term) {
    @model.fill_in(row, column, term)
    @blank_spans[(row, column)] = @model.blank_span
    add_steps(edit steps, edit lines, term, 0, @sample.texts[column], @model)
  }

  meant = @model.rows[row][column]
  expect explanation.value == meant.as_value()
  expect explanation.steps == steps

  if meant is :blank(reason, sources) {
    cause = explanation.cause else panic("c{column} should be blank")
    path = [(row, column)] + sources
    expect (cause.reason, cause.rows, cause.path, cause.span)
      == (
        reason,
        path.map(cell => cell.0),
        path.map(cell => cell.1),
        @blank_spans.get(path[path.size - 1]) else Span.empty(),
      )

    var start = "c{column} "
    for at, (source_row, source) in sources {
      place = if source_row == path[at].0 { "" } else { " in row {source_row + 1}" }
      start.add("needs c{source}{place}, which ")
    }

    expect cause.message.starts_with(start)
    lines.add("{cause.message}\n")
  } else {
    expect explanation.cause is none
  }

  expect explanation.text == "c{column} is {drawing.spelled(meant)}\n{lines}"
}

// Returns how each computed cell came out.
pub fn check_against_model(take sample: Sample) -> List<Result> {
  report = sample.compile()
  var judge = Judge(sample, report), calls = List<Call>()
  inputs = judge.add_row()
  row = report.fill(inputs, (function, arguments) => {
    calls.push(Call { function, arguments })
    judge.answer(function)
  })

  for column in List.filled_by(input_count, index => index) + report.order() {
    explanation = report.explain(row, column)
    judge.check(0, column, explanation)
    expect row.value(column) == explanation.value
    expect report.why_blank(row, column) == explanation.cause
  }

  expect calls == judge.model.calls
  report.order().map(column => judge.model.rows[0][column])
}

fn has_total(term: Term) -> Bool {
  term.kind is :total(_) | :total_where(_) or term.operands.any(operand => has_total(operand))
}

// Returns how each total that was worked out came out, and how many rows it covered.
fn check_table_against_model(take sample: Sample) -> List<(Result, Int)> {
  report = sample.compile()
  expect report.has_totals() == sample.terms.any((_, term) => has_total(term))

  // The calls are made a pass at a time, and each formula that has a total starts a pass.
  var passes: List<List<Int>> = [List.filled_by(input_count, index => Int(index))]
  for column in report.order() {
    if has_total(sample.terms[column]) { passes.push([]) }
    passes[passes.size - 1].push(column)
  }

  var judge = Judge(sample, report), calls = List<Call>(), inputs = List<List<Value>>()
  for row in 0..judge.sample.drawer.below(7) {
    like: Int? = if row > 0 { judge.sample.drawer.below(row) } else { none }
    inputs.push(judge.add_row(like))
  }

  filled = report.fill_table(inputs, (function, arguments) => {
    calls.push(Call { function, arguments })
    judge.answer(function)
  })

  var totals = List<(Result, Int)>()
  for pass in passes {
    for row in 0..inputs.size {
      for column in pass {
        explanation = report.explain_in(filled, row, column)
        judge.check(row, column, explanation)
        expect filled.value(row, column) == explanation.value
        expect report.why_blank_in(filled, row, column) == explanation.cause

        for step in explanation.steps {
          covered = judge.model.covered.get(step.span)
          given = report.covered_rows(filled, row, column, step.span)
          expect given.map(rows => rows.map(at => Int(at)))
            == if step.value is some(:blank) { none } else { covered }
          if covered is some(rows) { totals.push((judge.model.parts[step.span], rows.size)) }
        }
      }
    }
  }

  expect calls == judge.model.calls
  totals
}

test "the library agrees with the model on 3,000 reports" {
  set_time_limit(120s)

  var results = List<Result>()
  for seed in 0..3000 { results.append(check_against_model(Sample(u64(seed)))) }

  // The reports are varied enough to mean something.
  expect results.count(result => result is not :blank(_, _)) > results.size / 3
  for wanted in Reason.all {
    expect results.count(result => result is :blank(reason, _) and reason == wanted) >= 20
  }
}

test "the library agrees with the model on any report" (seed: u64) {
  _ = check_against_model(Sample(seed))
}

test "the library agrees with the model on 2,000 tables" {
  set_time_limit(120s)

  var totals = List<(Result, Int)>()
  for seed in 0..2000 {
    totals.append(check_table_against_model(Sample(u64(seed), has_totals: true)))
  }

  // The totals are varied enough to mean something.
  expect totals.count(((result, size)) => result is not :blank(_, _) and size > 2) > 1000
  for wanted in Reason.all {
    expect totals.count(((result, _)) => result is :blank(reason, _) and reason == wanted) >= 10
  }
}

test "the library agrees with the model on any table" (seed: u64, has_totals: Bool) {
  _ = check_table_against_model(Sample(seed, has_totals))
}

test "the library agrees with the model on 2,000 tables whose totals have conditions" {
  set_time_limit(120s)

  var totals = List<(Result, Int)>()
  for seed in 0..2000 {
    sample = Sample(u64(seed), has_totals: true, has_conditions: true)
    totals.append(check_table_against_model(sample))
  }

  // Many cover several rows, and many of each kind cover none.
  expect totals.count(((result, size)) => result is not :blank(_, _) and size > 2) > 1000
  expect totals.count(((result, size)) => result is :number(_) and size == 0) > 1000
  expect totals.count(((result, _)) => result is :blank(:no_condition_held, [])) > 1000
}
