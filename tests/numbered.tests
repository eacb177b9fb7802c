// Columns whose names are numbers, such as one for each year.

import ../columns { Report }
import ../src/plan { Input, Problem }
import ./helpers { Reading, answer, formulas_of, number, reading_beside, syntax_mistake, text }

fn reading_of(formula: Str) -> Reading {
  reading_beside([("2026", number("900")), ("2025", number("400"))], formula)
}

fn refused_at(start: Size, name: Str) -> Reading {
  syntax_mistake(
    start,
    start + name.size,
    "a column has this name: write [{name}] for the column, or 0{name} for the number",
  )
}

test "a number that names a column is refused, with both ways out" {
  expect reading_of("2026 - 2025") == refused_at(0, "2026")
  expect reading_of("[2026] - 2025") == refused_at(9, "2025")
  expect reading_of("date(2026, 1, 6)") == refused_at(5, "2026")
  expect reading_of("sum(2026)") == refused_at(4, "2026")
}

test "brackets give the column, and any other spelling gives the number" {
  expect reading_of("[2026] - [2025]") == :computed(number("500"))
  expect reading_of("[2026] - 02025") == :computed(number("-1125"))
  expect reading_of("2026.0 - 2024") == :computed(number("2.0"))
  expect reading_of(`"2026"`) == :computed(text("2026"))
  expect reading_beside([], "2026 - 2025") == :computed(number("1"))
}

const by_year: List<Str> = ["2026: if(year = 2026, amount, 0)", "2025: if(year = 2025, amount, 0)"]

// The inputs are columns 0 and 1.
fn compile(definitions: [Str]) -> Report {
  inputs = ["year", "amount"].map(name => Input { name, value_type: :number })
  Report.compile(inputs, formulas_of(definitions), [])
}

fn problems_in(definitions: [Str]) -> List<Problem> {
  _ = compile(definitions) catch refusal { return refusal.problems }
  []
}

test "a formula may use the number that's its own name" {
  row = compile(by_year + ["change: [2026] - [2025]"]).fill([number("2026"), number("70")], answer)
  expect [2, 3, 4].map(column => row.value(column)) == [number("70"), number("0"), number("70")]
}

test "a formula's name counts too, wherever it's defined" {
  change: List<Str> = ["change: 2026 - 2025"]
  expect problems_in(each(by_year + change, change + by_year)) is [problem]
    and (problem.name, problem.kind) == ("change", :bad_syntax)
}
