// Fills in a list of rows together.

import ./evaluator { Outcome }
import ./exchange { Answer, Value }
import ./plan { Plan }
import ./row { Row }

// Rows that were filled in together. They're numbered from 0.
pub type Table { pub readonly rows: List<Row> }

pub spec fn Table.is_filled_from(self, plan: Plan, inputs: [List<Value>]) -> Bool {
  @rows.size == inputs.size
    and every at, filled in @rows { filled.is_filled_from(plan, inputs[at]) }
}

pub fn fill(plan: Plan, inputs: [List<Value>], call: fn(Size, [Value]) -> Answer) -> Table {
  require inputs.all(given => given.size == plan.input_count)

  claim result.is_filled_from(plan, inputs)

  Table { rows: inputs.map(given => row.fill(plan, given, call)) }
}

export fn Table.size(self) -> Size { @rows.size }

// The cell's value, which may be blank.
export fn Table.value(self, row: Size, column: Size) -> Value {
  require row < @rows.size, "there's no such row"
  require column < @rows[row].cells.size, "there's no such column"

  claim (result is :blank) == (@rows[row].cells[column] is some(:blank(_)))
  claim if @rows[row].cells[column] is some(:known(datum)) { result.stands_for(datum) }

  @rows[row].value(column)
}

// The rows that a cell can be traced through. A lone row is row 0.
pub type Sheet = lone(read Row) | table(read Table)

pub fn Sheet.row(self, at: Size) -> read Row {
  match self {
    :lone(filled) if at == 0 => filled
    :lone(_) => panic("only a total leads to another row")
    :table(filled) => filled.rows[at]
  }
}

pub spec fn Sheet.cell_at(self, at: Int, column: Int) -> Outcome? {
  match self {
    :lone(filled) => if at == 0 { try filled.cells.get(column) } else { none }
    :table(filled) => try (try filled.rows.get(at)).cells.get(column)
  }
}
