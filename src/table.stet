// Fills in a list of rows together.

import ./evaluator { Outcome }
import ./exchange { Answer, Value }
import ./plan { Plan }
import ./row { Row }
import ./syntax { Span, Total }
import ./totals { Totaled, Totals, no_totals }

// Rows that were filled in together. They're numbered from 0.
pub type Table { pub readonly rows: List<Row>, pub readonly totals: Totals }

pub spec fn Table.is_filled_from(self, plan: Plan, inputs: [List<Value>]) -> Bool {
  @rows.size == inputs.size
    and every at, filled in @rows { filled.is_filled_from(plan, inputs[at], @totals, at) }
}

pub fn fill(plan: Plan, inputs: [List<Value>], call: fn(Size, [Value]) -> Answer) -> Table {
  require inputs.all(given => given.size == plan.input_count)

  claim result.is_filled_from(plan, inputs)

  var rows = inputs.map(given => Row.of_inputs(plan, given)), totals = Totals()

  // A total needs its columns in every row, so each formula that has one starts a new pass down the
  // table. With no totals there's one pass, which calls the functions just as lone rows would.
  var done = 0
  while done < plan.order.size {
    for (total, _) in totals_in(plan, plan.order[done]) {
      if not totals.has(total) { totals[total] = Totaled.of(total, rows) }
    }

    var end = done + 1
    while end < plan.order.size and totals_in(plan, plan.order[end]).is_empty() { end += 1 }

    for at, edit filling in rows {
      for column in plan.order[done..end] { filling.work_out(plan, column, totals, at, call) }
    }

    done = end
  }

  Table { rows, totals }
}

fn totals_in(plan: Plan, column: Size) -> List<(Total, Span)> {
  plan.formula(column).tree.total_list()
}

export fn Table.size(self) -> Size { @rows.size }

// The cell's value, which may be blank.
export fn Table.value(self, row: Size, column: Size) -> Value {
  require row < @rows.size, "there's no such row"
  require column < @rows[row].cells.size, "there's no such column"

  claim (result is :blank) == (@rows[row].cells[column] is some(:blank(_)))
  claim if @rows[row].cells[column] is some(:known(datum)) { result.stands_for(datum) }

  @rows[row].value(column)
}

// The rows that a cell can be traced through. A lone row is row 0.
pub type Sheet = lone(read Row) | table(read Table)

pub fn Sheet.row(self, at: Size) -> read Row {
  match self {
    :lone(filled) if at == 0 => filled
    :lone(_) => panic("only a total leads to another row")
    :table(filled) => filled.rows[at]
  }
}

pub fn Sheet.totals(self) -> read Totals {
  match self {
    :lone(_) => no_totals
    :table(filled) => filled.totals
  }
}

pub spec fn Sheet.cell_at(self, at: Int, column: Int) -> Outcome? {
  match self {
    :lone(filled) => if at == 0 { try filled.cells.get(column) } else { none }
    :table(filled) => try (try filled.rows.get(at)).cells.get(column)
  }
}
