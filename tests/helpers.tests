// The data that the worked examples share, and the ways to try a formula on it.

import ../columns { Report }
import ../src/cause { Cause }
import ../src/checker { Function }
import ../src/exchange { Answer, Day, Value }
import ../src/plan { Formula, Input, Problem }
import ../src/syntax { Span }
import ../src/value { Type }

pub fn number(digits: Str) -> Value { :number(copy digits.bytes) }
pub fn text(words: Str) -> Value { :text(copy words.bytes) }
pub fn date(year: Int, month: Int, day: Int) -> Value { :date(Day { year, month, day }) }

// All that a caller gives besides the formulas. The inputs are a report's first columns.
pub data Dataset {
  inputs: List<Input>,
  functions: List<Function> = [],
  rows: List<List<Value>> = [],
}

pub fn inputs_of(columns: [(Str, Type)]) -> List<Input> {
  columns.map(((name, value_type)) => Input { name, value_type })
}

// This has an input of each type, and `invoice` makes a row for it.
pub const billing = Dataset {
  inputs: inputs_of([
    ("price", :number),
    ("cost", :number),
    ("currency", :text),
    ("paid", :boolean),
    ("due", :date),
  ]),
  functions: [
    Function { name: "rate", parameters: [:text], result_type: :number },
    Function { name: "today", parameters: [], result_type: :date },
  ],
}

// An unpaid invoice that was due on the first of December.
pub fn invoice(
  price: Value = number("80.00"),
  cost: Value = number("60.00"),
  currency: Value = text("EUR"),
  paid: Value = :boolean(false),
  due: Value = date(2026, 12, 1),
) -> List<Value> {
  [price, cost, currency, paid, due]
}

// The two functions of `billing`. Each currency but EUR gets another kind of blank from `rate`.
pub fn answer(function: Size, arguments: [Value]) -> Answer {
  if function == 1 { return :value(date(2027, 1, 6)) }
  if arguments == [text("EUR")] { return :value(number("1.10")) }
  if arguments == [text("XXX")] { return :failed(copy "the service is down".bytes) }
  if arguments == [text("BAD")] { return :value(text("1.10")) }
  :value(:blank)
}

pub const sales = Dataset {
  inputs: inputs_of([("region", :text), ("amount", :number), ("cost", :number)]),
  rows: [
    sale("North", "100.10"),
    sale("South", "50"),
    sale("North", "0.20"),
    sale("South", "49.70"),
  ],
}

pub fn sale(region: Str, amount: Str) -> List<Value> { [text(region), number(amount), number("0")] }

// The first four of these invoices are the ones in README.md.
pub const ann_and_bo = Dataset {
  inputs: inputs_of([("customer", :text), ("amount", :number), ("late", :boolean)]),
  rows: [
    [text("Ann"), number("100.10"), :boolean(true)],
    [text("Bo"), number("50"), :boolean(false)],
    [text("Ann"), number("0.20"), :boolean(false)],
    [text("Ann"), number("49.7"), :boolean(true)],
    [text("Bo"), number("30"), :boolean(false)],
  ],
}

// Those invoices, and then the same with no usable amount in two rows that aren't late.
pub fn ann_and_bo_either_way() -> Dataset {
  var invoices = ann_and_bo
  if each(false, true) {
    invoices.rows[1][1] = :blank
    invoices.rows[2][1] = number("4x")
  }

  invoices
}

// A column of `ann_and_bo` that has one cell in all of Ann's rows, and another in Bo's.
pub fn by_customer(ann: Str, bo: Str) -> List<Text> { [ann, bo, ann, ann, bo] }

// Compiles definitions such as "margin: price - cost".
pub fn Dataset.compile(self, definitions: [Str]) -> Report {
  formulas = definitions.map(definition => {
    (name, formula) = definition.cut_text(": ")
    Formula { name, text: formula else panic("a definition has a colon") }
  })

  Report.compile(@inputs, formulas, @functions)
}

pub fn Dataset.problems_in(self, definitions: [Str]) -> List<Problem> {
  _ = @compile(definitions) catch refusal { return refusal.problems }
  []
}

// The cells of a column called `it` that has this formula, from the top down. Text is in quotes. A
// blank shows its reason and the cell where it began, as in "bad_input: cost in 1" for the top row.
pub fn Dataset.down(self, formula: Str, others: [Str] = []) -> List<Text> {
  definition = "it: {formula}"
  report = @compile([definition[..]] + others)
  filled = report.fill_table(@rows, answer)
  column = @inputs.size
  List.filled_by(
    @rows.size,
    row => match (filled.value(row, column), report.why_blank_in(filled, row, column)) {
      (:number(digits), none) => digits.utf8_lossy()
      (:text(bytes), none) => `"` + bytes.utf8_lossy() + `"`
      (:blank, some(cause)) => {
        last = cause.path.size - 1
        "{cause.reason.name}: {report.columns()[cause.path[last]].name} in {cause.rows[last] + 1}"
      }
      else => panic("a cell is a number, text or a blank with a cause")
    },
  )
}

// What `down` gives if each row has this cell.
pub fn Dataset.everywhere(self, cell: Str) -> List<Text> { List.filled(@rows.size, copy cell) }

// The cause of each cell that `down` shows.
pub fn Dataset.causes_down(self, formula: Str) -> List<Cause?> {
  report = @compile(["it: {formula}"])
  filled = report.fill_table(@rows, answer)
  List.filled_by(@rows.size, row => report.why_blank_in(filled, row, @inputs.size))
}

// The lines of an explanation, and the rows that each of its steps covered.
pub data Explained { lines: List<Text>, covered: List<List<Size>?> }

// Explains one of the cells that `down` shows. The top row is row 0.
pub fn Dataset.explained(self, formula: Str, row: Size) -> Explained {
  report = @compile(["it: {formula}"])
  filled = report.fill_table(@rows, answer)
  column = @inputs.size
  explanation = report.explain_in(filled, row, column)
  Explained {
    lines: explanation.text.lines().map(line => copy line),
    covered: explanation.steps.map(step => report.covered_rows(filled, row, column, step.span)),
  }
}

// Inputs that have these names, and one row of these values, none of which is blank.
pub fn one_row(cells: [(Str, Value)]) -> Dataset {
  Dataset {
    inputs: cells.map(((name, cell)) => Input { name, value_type: type_of(cell) }),
    rows: [cells.map(((_, cell)) => cell)],
  }
}

fn type_of(cell: Value) -> Type {
  match cell {
    :number(_) => :number
    :text(_) => :text
    :boolean(_) => :boolean
    :date(_) => :date
    :blank => panic("a blank has no type")
  }
}

// What becomes of a formula.
pub type Reading = computed(Value) | refused(List<Problem>)

// Works out a column called `name` that has this formula, in the top row alone.
pub fn Dataset.reading_of(self, formula: Str, name: Str = "a", others: [Str] = []) -> Reading {
  definition = "{name}: {formula}"
  report = @compile([definition[..]] + others) catch refusal { return :refused(refusal.problems) }
  :computed(report.fill(@rows[0], answer).value(@inputs.size))
}

// The reading of a formula that has a syntax mistake.
pub fn syntax_mistake(start: Size, end: Size, message: Str) -> Reading {
  :refused([Problem { kind: :bad_syntax, name: "a", span: Span { start, end }, message }])
}
