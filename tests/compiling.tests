// The order of formulas, circles, and which problems a refusal has.

import ../columns { Report }
import ../src/checker { Function }
import ../src/plan { Problem }
import ../src/syntax { Span }
import ./helpers { billing }

fn summary(definitions: [Str]) -> List<Text> {
  billing.problems_in(definitions).map(problem => "{problem.name}: {problem.kind.name}")
}

test "formulas can be given in any order, and get their types from each other" {
  report = billing.compile(["good: margin > 0.2", "margin: profit / price", "profit: price - cost"])
  expect report.order() == [7, 6, 5]
  expect report.columns().map(column => column.value_type.name).join(" ")
    == "number number text boolean date boolean number number"
  expect report.find("MARGIN") == 6 and report.find("loss") is none
}

test "a report may be empty" { expect Report.compile([], [], []).columns().is_empty() }

test "a circle is refused and named" {
  expect billing.problems_in(["outside: a", "a: price + b", "b: 2 * c", "c: A"]) == [
    Problem {
      kind: :circle,
      name: "a",
      span: Span { start: 8, end: 9 },
      message: "the formulas go in a circle: a -> b -> c -> a",
      circle: ["a", "b", "c"],
    },
  ]
}

test "a mention makes a circle wherever it is" {
  text = each("a", "-a", "1 + 2 * a", "if(false, a, 1)", "if(true, 1, a)", "rate(a)", "not (a)")
  expect billing.problems_in(["a: {text}"]).map(problem => problem.circle) == [["a"]]
}

test "each broken formula is reported, and those that depend on one aren't" {
  expect summary(["a: 1 +", "b: a + due + due", "c: price + paid", "d: not c", "e: nothing"])
    == ["a: bad_syntax", "e: unknown_name", "c: wrong_type"]
  expect summary(["a: 1 +", "b: b"]) == ["a: bad_syntax", "b: circle"]
}

test "bad names are reported alone, and types wait until there's no circle" {
  expect summary(["PRICE: 1", "a: 1 +", "b: b"]) == ["PRICE: bad_name"]
  expect summary(["a: a", "b: b", "c: price + paid"]) == ["a: circle"]
}

test "a name has to pick out one column or function" {
  expect summary(["Price : 1", " : 2", "rate: 3"]) == ["Price : bad_name", " : bad_name"]

  name = each("ROUND", "not", "two words", "", "F")
  functions = [
    Function { name: "f", parameters: [], result_type: :text },
    Function { name, parameters: [], result_type: :text },
  ]
  _ = Report.compile([], [], functions) catch refusal {
    expect refusal.problems.map(problem => (problem.name, problem.kind)) == [(name, :bad_name)]
    return
  }

  expect false
}
