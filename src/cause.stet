// Traces a blank cell back to where the blank began.

import ./evaluator { Blank }
import ./number { max_digits }
import ./plan { Plan }
import ./syntax { Span }
import ./table { Sheet }
import ./value { Reason }

// Why a cell is blank. `path` leads from its column, through each blank column that was needed, to
// the one where the blank began, and `rows` has the row of each of those cells. `span` is in that
// last column's formula, and is empty for an input.
pub data Cause { reason: Reason, path: List<Size>, span: Span, message: Text, rows: List<Size> }

// Returns none if the cell has a value.
pub fn trace(plan: Plan, sheet: Sheet, row: Size, column: Size) -> Cause? {
  claim (result is not none) == (sheet.cell_at(row, column) is some(:blank(_)))
  claim if result is some(cause) { cause.is_origin_of(row, column, sheet) }

  if sheet.row(row).cell(column) is :known(_) { return none }

  // This ends, since each source was worked out before the cell that names it.
  var path: List<Size> = [column], rows: List<Size> = [row]
  loop {
    last = path.size - 1
    :blank(blank) = sheet.row(rows[last]).cell(path[last]) else panic("a blank's source is blank")
    source = blank.source else {
      message = describe(plan, path, rows, blank)
      return Cause { reason: blank.fault.reason, path, span: blank.span, message, rows }
    }

    path.push(source)
    rows.push(blank.source_row else rows[last])
  }
}

// Whether the path leads from this cell to one whose blank began there, for this reason.
pub spec fn Cause.is_origin_of(self, row: Int, column: Int, sheet: Sheet) -> Bool {
  leads_from(row, column, @rows, @path, sheet)
    and sheet.cell_at(@rows[@path.size - 1], @path[@path.size - 1]) is some(:blank(first))
    and first.source is none
    and (@reason, @span) == (first.fault.reason, first.span)
}

// Whether the path begins at this cell, and each cell on it got its blank from the next.
spec fn leads_from(row: Int, column: Int, rows: [Size], path: [Size], sheet: Sheet) -> Bool {
  rows.size == path.size
    and path.size > 0
    and rows[0] == row
    and path[0] == column
    and every at in 1..path.size {
      sheet.cell_at(rows[at - 1], path[at - 1]) is some(:blank(blank))
        and blank.source == path[at]
        and (blank.source_row else rows[at - 1]) == rows[at]
    }
}

// As in "margin needs profit, which needs cost, which is missing". A row is named
// wherever the path moves to another.
fn describe(plan: Plan, path: [Size], rows: [Size], blank: Blank) -> Text {
  var message = "{plan.columns[path[0]].name} "
  for at in 1..path.size {
    message.add("needs {plan.columns[path[at]].name}")
    if rows[at] != rows[at - 1] { message.add(" in row {rows[at] + 1}") }
    message.add(", which ")
  }

  origin = path[path.size - 1]
  part = if origin < plan.input_count { "" } else { blank.span.within(plan.formula(origin).text) }
  message.add(match blank.fault.reason {
    :missing_input => "is missing"
    :no_condition_held => "has no true condition in {part}"
    :no_answer => "got no answer from {part}"
    :bad_input => "can't be read"
    :division_by_zero => "divides by zero in {part}"
    :too_many_digits => "needs more than {max_digits} digits for {part}"
    :bad_argument => "can't work out {part}"
    :function_failed => "got an error from {part}"
  })

  if not blank.fault.detail.is_empty() { message.add(": {blank.fault.detail}") }
  message
}
