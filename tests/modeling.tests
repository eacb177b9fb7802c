// Compares the library with the model, on random reports.

import random
import ../columns { Report }
import ../src/checker { Function }
import ../src/exchange { Answer, Value }
import ../src/explanation { Step }
import ../src/plan { Formula, Input, Problem }
import ../src/syntax { Span }
import ../src/value { Reason, Type }
import ./drawing { Drawer }
import ./model { Call, Model, Result, Term }

// There's an input of each type, and two more numbers.
const input_types: List<Type> = [:number, :text, :boolean, :date, :number, :number]
const input_count = input_types.size
const column_count = input_count + 6

// `terms` has each computed column's formula, which mentions only those before it in that Map.
pub data Sample { drawer: Drawer, terms: Map<Int, Term>, texts: Map<Int, Text> }

pub fn Sample.new(seed: u64) -> Sample {
  var drawer = Drawer { rng: random.new(seed) }
  for column, input_type in input_types { drawer.columns[column] = input_type }
  for index, result_type in Type.all {
    parameters = List.filled_by(drawer.below(5), _ => drawer.any_type())
    drawer.functions.push(Function { name: "f{index}", parameters, result_type })
  }

  var order = List.filled_by(column_count - input_count, index => input_count + index)
  drawer.rng.shuffle(edit order)
  var sample = Sample { drawer, terms: Map(), texts: Map() }
  for column in order {
    wanted = sample.drawer.any_type()
    sample.define(column, sample.drawer.term(wanted, sample.drawer.below(5)))
    sample.drawer.columns[column] = wanted
  }

  sample
}

pub fn Sample.define(edit self, column: Int, take term: Term) {
  var text = ""
  drawing.write(edit term, edit text)
  @terms[column] = term
  @texts[column] = text
}

pub fn Sample.problems(self) -> List<Problem> {
  _ = @compile() catch refusal { return refusal.problems }
  []
}

fn Sample.compile(self) -> Report {
  formulas =
    @terms.keys().sorted().map(column => Formula { name: "c{column}", text: @texts[column] })
  inputs = List.filled_by(input_count, column => Input {
    name: "c{column}",
    value_type: input_types[column],
  })

  Report.compile(inputs, formulas, @drawer.functions)
}

// Returns an input, and what the model makes of it.
fn Drawer.input(edit self, wanted: Type) -> (Value, Result) {
  meant = @value(wanted)
  match @below(10) {
    0 => (:blank, :blank(:missing_input, []))
    1 => (@unusable(wanted), :blank(:bad_input, []))
    _ => (meant.as_value(), meant)
  }
}

// The same for a function's answer. It's drawn anew for each call, whatever the arguments are.
fn Drawer.answer(edit self, wanted: Type) -> (Answer, Result) {
  meant = @value(wanted)
  match @below(10) {
    0 | 1 => (:value(:blank), :blank(:no_answer, []))
    2 => (:value(@unusable(wanted)), :blank(:function_failed, []))
    3 => (:failed([]), :blank(:function_failed, []))
    _ => (:value(meant.as_value()), meant)
  }
}

// Adds the steps that an explanation should have for a term, and their lines of text.
fn add_steps(
  edit steps: List<Step>,
  edit lines: Text,
  term: Term,
  depth: Size,
  formula: Str,
  parts: Map<Span, Result>,
) {
  result = parts.get(term.span)
  if term.kind is :constant(_) and result is not none and depth > 0 { return }

  text = formula[term.span.start..term.span.end]
  column: Size? = if term.kind is :mention(mentioned) { Size(mentioned) } else { none }
  steps.push(Step {
    depth,
    span: term.span,
    text,
    value: result.map(found => found.as_value()),
    column,
  })

  ending = result.map(found => drawing.spelled(found)) else "skipped"
  lines.add("{"  ".repeat(depth + 1)}{text} -> {ending}\n")

  if result is none { return }
  for operand in term.operands {
    add_steps(edit steps, edit lines, operand, depth + 1, formula, parts)
  }
}

// Returns how each computed cell came out.
pub fn check_against_model(take sample: Sample) -> List<Result> {
  report = sample.compile()
  expect every column, wanted in sample.drawer.columns {
    report.columns()[column].value_type == wanted
  }

  var model = Model { cells: Map() }, inputs = List<Value>()
  for column, input_type in input_types {
    (given, meant) = sample.drawer.input(input_type)
    inputs.push(given)
    model.cells[column] = meant
  }

  var calls = List<Call>()
  row = report.fill(inputs, (function, arguments) => {
    calls.push(Call { function, arguments })
    (given, meant) = sample.drawer.answer(Type.all[function])
    model.answers.push(meant)
    given
  })

  // For a cell whose blank began in its own formula, this has the part at fault.
  var blank_spans = List.filled(column_count, Span.empty())
  for column in List.filled_by(input_count, index => index) + report.order() {
    var steps = List<Step>(), lines = ""
    if sample.terms.get(column) is some(term) {
      model.fill_in(column, term)
      blank_spans[column] = model.blank_span
      add_steps(edit steps, edit lines, term, 0, sample.texts[column], model.parts)
    }

    meant = model.cells[column]
    explanation = report.explain(row, column)
    expect row.value(column) == meant.as_value() and explanation.value == meant.as_value()
    expect explanation.steps == steps
    expect explanation.cause == report.why_blank(row, column)

    if meant is :blank(reason, sources) {
      cause = explanation.cause else panic("c{column} should be blank")
      path = [column] + sources
      expect (cause.reason, cause.path, cause.span)
        == (reason, path, blank_spans[path[path.size - 1]])
      needs = sources.map(source => "needs c{source}, which ").join("")
      expect cause.message.starts_with("c{column} {needs}")
      lines.add("{cause.message}\n")
    } else {
      expect explanation.cause is none
    }

    expect explanation.text == "c{column} is {drawing.spelled(meant)}\n{lines}"
  }

  expect calls == model.calls
  report.order().map(column => model.cells[column])
}

test "the library agrees with the model on 3,000 reports" {
  set_time_limit(120s)

  var results = List<Result>()
  for seed in 0..3000 { results.append(check_against_model(Sample(u64(seed)))) }

  // The reports are varied enough to mean something.
  expect results.count(result => result is not :blank(_, _)) > results.size / 3
  for wanted in Reason.all {
    expect results.count(result => result is :blank(reason, _) and reason == wanted) >= 20
  }
}

test "the library agrees with the model on any report" (seed: u64) {
  _ = check_against_model(Sample(seed))
}
