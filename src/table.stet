// Fills in a list of rows together.

import ./evaluator { Outcome }
import ./exchange { Answer, Value }
import ./plan { Plan }
import ./row { Row }
import ./syntax { Expr }
import ./totals { Breakdown, Breakdowns, no_breakdowns }

// Rows that were filled in together. They're numbered from 0.
pub type Table { pub readonly rows: List<Row>, pub readonly breakdowns: Breakdowns }

// Whether each cell holds what its formula means, and each total is that of the finished rows.
pub spec fn Table.is_filled_from(self, plan: Plan, inputs: [List<Value>]) -> Bool {
  @rows.size == inputs.size
    and (every at, filled in @rows { filled.is_filled_from(plan, inputs[at], @breakdowns, at) })
    and are_breakdowns_of(@breakdowns, @rows)
}

spec fn are_breakdowns_of(breakdowns: Breakdowns, rows: [Row]) -> Bool {
  every total, breakdown in breakdowns { breakdown.is_of(total, rows) }
}

pub fn fill(plan: Plan, inputs: [List<Value>], call: fn(Size, [Value]) -> Answer) -> Table {
  require inputs.all(given => given.size == plan.input_count)

  claim result.is_filled_from(plan, inputs)

  var rows = inputs.map(given => Row.of_inputs(plan, given)), breakdowns = Breakdowns()

  // A total needs its columns in every row, so each formula that has one starts a new pass down the
  // table. With no totals there's one pass, which calls the functions just as lone rows would.
  var done: Size = 0
  while done < plan.order.size {
    invariant done <= plan.order.size
      and rows.size == inputs.size
      and are_breakdowns_of(breakdowns, rows)
    invariant every at, filling in rows {
      filling.is_filled_to(done, plan, inputs[at], breakdowns, at)
    }

    spec before = breakdowns
    add_breakdowns(edit breakdowns, plan.formula(plan.order[done]).tree, rows)
    prove every at, filling in rows {
      filling.is_filled_to(done, plan, inputs[at], breakdowns, at)
    } by {
      row.more_breakdowns_change_nothing(filling, done, plan, inputs[at], before, breakdowns, at)
    }

    end = end_of_pass(plan, done)
    spec unfilled = rows
    for at in 0..rows.size {
      invariant every above in 0..at {
        rows[above].is_filled_to(end, plan, inputs[above], breakdowns, above)
      }

      rows[at].work_out(plan, done, end, breakdowns, at, call)
    }

    prove every total, breakdown in breakdowns { breakdown.is_of(total, rows) } by {
      totals.more_cells_change_nothing(breakdown, total, unfilled, rows)
    }

    done = end
  }

  prove every at, filled in rows { filled.is_filled_from(plan, inputs[at], breakdowns, at) } by {
    row.finished(filled, plan, inputs[at], breakdowns, at)
  }

  Table { rows, breakdowns }
}

fn add_breakdowns(edit breakdowns: Breakdowns, formula: Expr, rows: [Row]) {
  claim every total, breakdown in old breakdowns { breakdowns.get(total) == breakdown }
  claim if are_breakdowns_of(old breakdowns, rows) { are_breakdowns_of(breakdowns, rows) }

  for (total, _) in formula.total_list() {
    if not breakdowns.has(total) { breakdowns[total] = Breakdown.of(total, rows) }
  }
}

// The next position in the plan's order whose formula has a total, or else the order's size.
fn end_of_pass(plan: Plan, start: Size) -> Size {
  require start < plan.order.size

  claim start < result <= plan.order.size

  for at in start + 1..plan.order.size {
    if not plan.formula(plan.order[at]).tree.total_list().is_empty() { return at }
  }

  plan.order.size
}

export fn Table.size(self) -> Size { @rows.size }

// The cell's value, which may be blank.
export fn Table.value(self, row: Size, column: Size) -> Value {
  require row < @rows.size, "there's no such row"
  require column < @rows[row].cells.size, "there's no such column"

  claim (result is :blank) == (@rows[row].cells[column] is some(:blank(_)))
  claim if @rows[row].cells[column] is some(:known(datum)) { result.stands_for(datum) }

  @rows[row].value(column)
}

// The rows that a cell can be traced through. A lone row is row 0.
pub type Sheet = lone(read Row) | table(read Table)

pub fn Sheet.row(self, at: Size) -> read Row {
  match self {
    :lone(filled) if at == 0 => filled
    :lone(_) => panic("only a total leads to another row")
    :table(filled) => filled.rows[at]
  }
}

pub fn Sheet.breakdowns(self) -> read Breakdowns {
  match self {
    :lone(_) => no_breakdowns
    :table(filled) => filled.breakdowns
  }
}

pub spec fn Sheet.cell_at(self, at: Int, column: Int) -> Outcome? {
  match self {
    :lone(filled) => if at == 0 { try filled.cells.get(column) } else { none }
    :table(filled) => try (try filled.rows.get(at)).cells.get(column)
  }
}
