// Compares the library with the model, on random reports.

import random
import ../columns { Report }
import ../src/checker { Function }
import ../src/exchange { Answer, Value }
import ../src/plan { Formula, Input }
import ../src/value { Reason }
import ./drawing { Drawer }
import ./model { Call, Model, Result, Term }

const input_count = 3
const column_count = 8

// Returns how each computed cell came out.
fn check_random_report(seed: u64) -> List<Result> {
  var drawer = Drawer { rng: random.new(seed) }
  var model = Model { cells: Map() }, inputs = List<Value>()
  for column in 0..input_count {
    x = Result.number(drawer.exact())
    (given, meant): (Value, Result) = match drawer.below(8) {
      0 => (:blank, :blank(:missing_input, []))
      1 => (:number(copy "n/a".bytes), :blank(:bad_input, []))
      _ => (x.as_value(), x)
    }

    inputs.push(given)
    model.cells[column] = meant
    drawer.columns.push(column)
  }

  // Each formula mentions only those before it in a shuffled order.
  var order = List.filled_by(column_count - input_count, index => input_count + index)
  drawer.rng.shuffle(edit order)
  var terms = Map<Int, Term>(), texts = List.filled(column_count, Text())
  for column in order {
    terms[column] = drawer.formula()
    drawing.write(terms[column], edit texts[column])
    drawer.columns.push(column)
  }

  report = Report.compile(
    List.filled_by(input_count, column => Input { name: "c{column}", value_type: :number }),
    order.sorted().map(column => Formula { name: "c{column}", text: texts[column] }),
    [Function { name: "f0", parameters: [:number], result_type: :number }],
  )

  var calls = List<Call>()
  row = report.fill(inputs, (function, arguments) => {
    calls.push(Call { function, arguments })
    :number(digits) = arguments[0] else panic("f0 takes a number")
    if digits.all(c => c is '0' | '.') {
      Answer.value(:blank)
    } else if digits[0] == '-' {
      :failed([])
    } else {
      :value(arguments[0])
    }
  })

  for column in report.order() { model.cells[column] = model.work_out(terms[column]) }
  expect calls == model.calls

  for column in 0..column_count {
    meant = model.cells[column]
    explanation = report.explain(row, column)
    expect row.value(column) == meant.as_value() and explanation.value == meant.as_value()
    expect column < input_count or explanation.steps[0].value == meant.as_value()
    expect explanation.cause == report.why_blank(row, column)

    if meant is :blank(reason, path) {
      cause = explanation.cause else panic("c{column} should be blank")
      expect (cause.reason, cause.path) == (reason, [column] + path)
    } else {
      expect explanation.cause is none
    }
  }

  order.map(column => model.cells[column])
}

test "the library agrees with the model on 3,000 reports" {
  set_time_limit(120s)

  var results = List<Result>()
  for seed in 0..3000 { results.append(check_random_report(u64(seed))) }

  // The reports are varied enough to mean something.
  expect results.count(result => result is not :blank(_, _)) > results.size / 3
  for wanted in Reason.all {
    expect results.count(result => result is :blank(reason, _) and reason == wanted) >= 20
  }
}

test "the library agrees with the model on any report" (seed: u64) { _ = check_random_report(seed) }
