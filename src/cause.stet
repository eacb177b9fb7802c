// Traces a blank cell back to where the blank began.

import ./evaluator { Blank }
import ./number { max_digits }
import ./plan { Plan }
import ./row { Row }
import ./syntax { Span }
import ./value { Reason }

// Why a cell is blank. `path` leads from its column, through each blank column that was needed, to
// the one where the blank began. `span` is in that last column's formula, and is empty for an
// input.
pub data Cause { reason: Reason, path: List<Size>, span: Span, message: Text }

// Returns none if the cell has a value.
pub fn trace(plan: Plan, row: Row, column: Size) -> Cause? {
  claim (result is not none) == (row.cells[column] is some(:blank(_)))
  claim if result is some(cause) { cause.is_origin_of(column, row) }

  if row.cell(column) is :known(_) { return none }

  // This ends, since each source was worked out before the cell that names it.
  var path: List<Size> = [column]
  loop {
    :blank(blank) = row.cell(path[path.size - 1]) else panic("a blank's source is blank")
    source = blank.source else {
      message = describe(plan, path, blank)
      return Cause { reason: blank.fault.reason, path, span: blank.span, message }
    }

    path.push(source)
  }
}

// Whether the path leads from `column` to a cell whose blank began there, for this reason.
pub spec fn Cause.is_origin_of(self, column: Int, row: Row) -> Bool {
  leads_from(column, @path, row)
    and row.cells.get(@path[@path.size - 1]) is some(some(:blank(first)))
    and first.source is none
    and (@reason, @span) == (first.fault.reason, first.span)
}

// Whether the path begins at `column`, and each cell on it got its blank from the next.
spec fn leads_from(column: Int, path: [Size], row: Row) -> Bool {
  path.size > 0 and path[0] == column and every at in 1..path.size {
    row.cells.get(path[at - 1]) is some(some(:blank(blank))) and blank.source == path[at]
  }
}

// As in "margin needs profit, which needs cost, which is missing".
fn describe(plan: Plan, path: [Size], blank: Blank) -> Text {
  var message = "{plan.columns[path[0]].name} "
  for column in path[1..] { message.add("needs {plan.columns[column].name}, which ") }

  origin = path[path.size - 1]
  part = if origin < plan.input_count { "" } else { blank.span.within(plan.formula(origin).text) }
  message.add(match blank.fault.reason {
    :missing_input => "is missing"
    :no_condition_held => "has no true condition in {part}"
    :no_answer => "got no answer from {part}"
    :bad_input => "can't be read"
    :division_by_zero => "divides by zero in {part}"
    :too_many_digits => "needs more than {max_digits} digits for {part}"
    :bad_argument => "can't work out {part}"
    :function_failed => "got an error from {part}"
  })

  if not blank.fault.detail.is_empty() { message.add(": {blank.fault.detail}") }
  message
}
