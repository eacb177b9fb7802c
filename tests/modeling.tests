// Compares the library with the model, on random reports.

import random
import ../columns { Report }
import ../src/checker { Function }
import ../src/exchange { Answer, Value }
import ../src/plan { Formula, Input }
import ../src/value { Reason, Type }
import ./drawing { Drawer }
import ./model { Call, Model, Result, Term }

// There's an input of each type, and two more numbers.
const input_types: List<Type> = [:number, :text, :boolean, :date, :number, :number]
const input_count = input_types.size
const column_count = input_count + 6

// `terms` has each computed column's formula, which mentions only those before it in that Map.
type Sample { drawer: Drawer, terms: Map<Int, Term> }

fn Sample.new(seed: u64) -> Sample {
  var drawer = Drawer { rng: random.new(seed) }
  for column, input_type in input_types { drawer.columns[column] = input_type }
  for index, result_type in Type.all {
    parameters = List.filled_by(drawer.below(5), _ => drawer.any_type())
    drawer.functions.push(Function { name: "f{index}", parameters, result_type })
  }

  var order = List.filled_by(column_count - input_count, index => input_count + index)
  drawer.rng.shuffle(edit order)
  var terms = Map<Int, Term>()
  for column in order {
    wanted = drawer.any_type()
    terms[column] = drawer.term(wanted, drawer.below(5))
    drawer.columns[column] = wanted
  }

  Sample { drawer, terms }
}

fn Sample.compile(self) -> Report {
  formulas = @terms.keys().sorted().map(column => {
    var text = ""
    drawing.write(@terms[column], edit text)
    Formula { name: "c{column}", text }
  })

  inputs = List.filled_by(input_count, column => Input {
    name: "c{column}",
    value_type: input_types[column],
  })

  Report.compile(inputs, formulas, @drawer.functions)
}

// Returns an input, and what the model makes of it.
fn Drawer.input(edit self, wanted: Type) -> (Value, Result) {
  meant = @value(wanted)
  match @below(10) {
    0 => (:blank, :blank(:missing_input, []))
    1 => (@unusable(wanted), :blank(:bad_input, []))
    _ => (meant.as_value(), meant)
  }
}

// The same for a function's answer. It's drawn anew for each call, whatever the arguments are.
fn Drawer.answer(edit self, wanted: Type) -> (Answer, Result) {
  meant = @value(wanted)
  match @below(10) {
    0 | 1 => (:value(:blank), :blank(:no_answer, []))
    2 => (:value(@unusable(wanted)), :blank(:function_failed, []))
    3 => (:failed([]), :blank(:function_failed, []))
    _ => (:value(meant.as_value()), meant)
  }
}

// Returns how each computed cell came out.
fn check_random_report(seed: u64) -> List<Result> {
  var sample = Sample(seed)
  report = sample.compile()
  expect every column, wanted in sample.drawer.columns {
    report.columns()[column].value_type == wanted
  }

  var model = Model { cells: Map() }, inputs = List<Value>()
  for column, input_type in input_types {
    (given, meant) = sample.drawer.input(input_type)
    inputs.push(given)
    model.cells[column] = meant
  }

  var calls = List<Call>()
  row = report.fill(inputs, (function, arguments) => {
    calls.push(Call { function, arguments })
    (given, meant) = sample.drawer.answer(Type.all[function])
    model.answers.push(meant)
    given
  })

  for column in report.order() { model.cells[column] = model.work_out(sample.terms[column]) }
  expect calls == model.calls

  for column in 0..column_count {
    meant = model.cells[column]
    explanation = report.explain(row, column)
    expect row.value(column) == meant.as_value() and explanation.value == meant.as_value()
    expect column < input_count or explanation.steps[0].value == meant.as_value()
    expect explanation.cause == report.why_blank(row, column)

    if meant is :blank(reason, path) {
      cause = explanation.cause else panic("c{column} should be blank")
      expect (cause.reason, cause.path) == (reason, [column] + path)
    } else {
      expect explanation.cause is none
    }
  }

  report.order().map(column => model.cells[column])
}

test "the library agrees with the model on 3,000 reports" {
  set_time_limit(120s)

  var results = List<Result>()
  for seed in 0..3000 { results.append(check_random_report(u64(seed))) }

  // The reports are varied enough to mean something.
  expect results.count(result => result is not :blank(_, _)) > results.size / 3
  for wanted in Reason.all {
    expect results.count(result => result is :blank(reason, _) and reason == wanted) >= 20
  }
}

test "the library agrees with the model on any report" (seed: u64) { _ = check_random_report(seed) }
