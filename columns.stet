// Compiles the formulas of a report's computed columns, fills in its rows and explains its cells.

import ./src/cause { Cause }
import ./src/checker { Function }
import ./src/exchange { Answer, Value }
import ./src/explanation { Explanation }
import ./src/plan { Column, Formula, Input, Plan, Refusal }
import ./src/row { Row }
import ./src/syntax { Span }
import ./src/table { Table }
import ./src/totals { no_breakdowns }

// A report's columns, compiled. They're numbered from 0, with the inputs first and then the
// formulas, each in the order that they were given. Nothing changes a Report, so threads can share
// one.
pub type Report { plan: Plan }

// Checks and orders the formulas, or says what's wrong with them.
export fn Report.compile(inputs: [Input], formulas: [Formula], functions: [Function]) -> Report
    fails Refusal {
  claim if succeeds { result.plan.is_compiled_from(inputs, formulas) }
  claim if succeeds { result.plan.declares(inputs, formulas, functions) }

  // The C++ layer reads the first problem without checking that there is one.
  claim if fails refusal { not refusal.problems.is_empty() }

  // In a circle that's named, each column's formula mentions the next.
  claim if fails refusal {
    every problem in refusal.problems {
      problem.circle.is_empty() or plan.is_circle(problem.circle, inputs, formulas, functions)
    }
  }

  Report { plan: plan.compile(inputs, formulas, functions) }
}

// A name or a formula that isn't UTF-8 stops a call, and this lets the caller say which it is.
export fn is_utf8(bytes: [u8]) -> Bool { bytes.utf8() is not none }

// Each column's name and type.
export fn Report.columns(self) -> [Column] { @plan.columns }

// The column with this name, whatever its case.
export fn Report.find(self, name: Str) -> Size? { @plan.find(name) }

// The computed columns, in the order in which they're worked out.
export fn Report.order(self) -> [Size] {
  // Each formula is there once, after every formula that it mentions.
  claim plan.is_evaluation_order(result, @plan.input_count, @plan.formulas)

  @plan.order
}

// Whether any formula has a total. Such a report can only fill a table.
export fn Report.has_totals(self) -> Bool { @plan.has_totals }

// Works out a row's computed columns. `call` is given the position of one of the caller's
// functions, and arguments of the types that it declared, none of which is blank.
export fn Report.fill(self, inputs: [Value], call: fn(Size, [Value]) -> Answer) -> Row {
  require inputs.size == @plan.input_count, "a row needs one value for each input"
  require not @plan.has_totals, "a report that has totals fills a table, and not a lone row"

  claim result.is_filled_from(@plan, inputs, no_breakdowns, 0)

  row.fill(@plan, inputs, call)
}

// Traces a blank cell to its cause, or returns none if it has a value. The row has to be one that
// this report filled in.
export fn Report.why_blank(self, filled: Row, column: Size) -> Cause? {
  require filled.cells.size == @plan.columns.size, "the row is from another report"
  require column < filled.cells.size, "there's no such column"

  claim (result is not none) == (filled.cells[column] is some(:blank(_)))
  claim if result is some(found) { found.is_origin_of(0, column, :lone(filled)) }

  cause.trace(@plan, :lone(filled), 0, column)
}

// Shows how a cell got its value, without calling the caller's functions again. The row has to be
// one that this report filled in.
export fn Report.explain(self, filled: Row, column: Size) -> Explanation {
  require filled.cells.size == @plan.columns.size, "the row is from another report"
  require column < filled.cells.size, "there's no such column"

  explanation.explain(@plan, :lone(filled), 0, column)
}

// Works out the computed columns of a list of rows, which may be empty. `call` is as for `fill`.
export fn Report.fill_table(self, rows: [List<Value>], call: fn(Size, [Value]) -> Answer) -> Table {
  require rows.all(inputs => inputs.size == @plan.input_count),
    "a row needs one value for each input"

  claim result.is_filled_from(@plan, rows)

  table.fill(@plan, rows, call)
}

// `why_blank`, for a table that this report filled in.
export fn Report.why_blank_in(self, filled: Table, row: Size, column: Size) -> Cause? {
  require row < filled.rows.size, "there's no such row"
  require filled.rows[row].cells.size == @plan.columns.size, "the table is from another report"
  require column < @plan.columns.size, "there's no such column"

  claim (result is not none) == (filled.rows[row].cells[column] is some(:blank(_)))
  claim if result is some(found) { found.is_origin_of(row, column, :table(filled)) }

  cause.trace(@plan, :table(filled), row, column)
}

// `explain`, for a table that this report filled in.
export fn Report.explain_in(self, filled: Table, row: Size, column: Size) -> Explanation {
  require row < filled.rows.size, "there's no such row"
  require filled.rows[row].cells.size == @plan.columns.size, "the table is from another report"
  require column < @plan.columns.size, "there's no such column"

  explanation.explain(@plan, :table(filled), row, column)
}

// The rows that a total covered, from the top down. `span` is that of a step in the cell's
// explanation. Returns none unless that step is a total that has a value.
export fn Report.covered_rows(
  self,
  filled: Table,
  row: Size,
  column: Size,
  span: Span,
) -> List<Size>? {
  require row < filled.rows.size, "there's no such row"
  require filled.rows[row].cells.size == @plan.columns.size, "the table is from another report"
  require column < @plan.columns.size, "there's no such column"

  explanation.covered_rows(@plan, :table(filled), row, column, span)
}
