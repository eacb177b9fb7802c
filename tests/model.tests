// A plain model of how rows are filled in, written from README.md and NOTES.md.

import ../src/exchange { Value }
import ../src/syntax { Span }
import ../src/value { Reason }
import ./calendar
import ./exact { Exact }

// A formula. A `chain` has an operator between each two operands, and a `total_where` has its
// condition last. `span` is set when the formula is written out.
pub data Term { kind: Kind, operands: List<Term> = [], span: Span = Span.empty() }

pub type Kind =
  | constant(Result)
  | mention(Int)
  | chain(List<Text>)
  | prefixed(Text)
  | builtin(Text)
  | call(Int)
  | total(Text)
  | total_where(Text)

// A date is a count of days, and a blank has the row and column of each cell that it came through.
pub type Result =
  | number(Exact)
  | text(Text)
  | truth(Bool)
  | date(Int)
  | blank(Reason, List<(Int, Int)>)

pub fn Result.as_value(self) -> Value {
  match self {
    :number(x) => :number(x.written().into_bytes())
    :text(text) => :text(copy text.bytes)
    :truth(holds) => :boolean(holds)
    :date(count) => :date(calendar.day_at(count))
    :blank(_, _) => :blank
  }
}

fn Result.is_missing(self) -> Bool {
  self is :blank(:missing_input | :no_condition_held | :no_answer, _)
}

fn Result.is_error(self) -> Bool { self is :blank(_, _) and not @is_missing() }

pub data Call { function: Int, arguments: List<Value> }

// Each of `rows` has the columns that have been worked out. `answers` has what the caller's
// functions gave, one call after another, and `calls` has the calls so far.
pub data Model {
  rows: List<Map<Int, Result>>,
  answers: List<Result> = [],
  calls: List<Call> = [],
  // These are about the latest cell: its row, each part that was worked out, the rows that each
  // total covered, and where the latest blank began.
  row: Int = 0,
  parts: Map<Span, Result> = Map(),
  covered: Map<Span, List<Int>> = Map(),
  blank_span: Span = Span.empty(),
}

pub fn Model.fill_in(edit self, row: Int, column: Int, formula: Term) {
  @row = row
  @parts.clear()
  @covered.clear()
  result = @work_out(formula)
  @rows[row][column] = result
}

fn Model.work_out(edit self, term: Term) -> Result {
  result = @result_of(term)
  @parts[term.span] = result
  result
}

// Notes that if this is a blank, it began there.
fn Model.made_at(edit self, span: Span, take result: Result) -> Result {
  if result is :blank(_, _) { @blank_span = span }
  result
}

fn Model.result_of(edit self, term: Term) -> Result {
  match term.kind {
    :constant(constant) => constant
    :mention(column) => @read(@row, column)
    :total(name) | :total_where(name) => @total(name, term)
    :prefixed(_) => match @work_out(term.operands[0]) {
      :number(x) => :number(x.negated())
      :truth(holds) => :truth(not holds)
      blank => blank
    }
    :chain(symbols) => @chain(symbols, term.operands)
    :builtin("if") => @choose(term.operands, term.span)
    :builtin("coalesce") => @coalesce(term.operands)
    :builtin("is_missing") => {
      inner = @work_out(term.operands[0])
      if inner is :blank(_, _) and not inner.is_missing() {
        inner
      } else {
        :truth(inner.is_missing())
      }
    }
    :builtin(_) | :call(_) => @call(term)
  }
}

fn Model.read(self, row: Int, column: Int) -> Result {
  match @rows[row][column] {
    :blank(reason, path) => :blank(reason, [(row, column)] + path)
    known => known
  }
}

// This looks through the whole table again for each row.
fn Model.total(edit self, name: Str, term: Term) -> Result {
  var columns = term.operands.filter_map(operand => if operand.kind is :mention(column) {
    column
  } else {
    none
  })

  condition = if term.kind is :total_where(_) { columns.pop() } else { none }
  keys = columns[1..]
  table = List.filled_by(if name == "running_sum" { @row + 1 } else { @rows.size }, row => Int(row))
  @covered[term.span] = []

  every_key = table.flat_map(row => keys.map(key => @read(row, key)))
  if every_key.first_where(key => key.is_error()) is some(error) { return error }
  own_keys = keys.map(key => @read(@row, key))
  if own_keys.first_where(key => key.is_missing()) is some(missing) { return missing }

  group = table.filter(row => keys.all(key => {
    not @read(row, key).is_missing()
      and combine("=", @read(row, key), @read(@row, key)) is :truth(true)
  }))

  // Each row has its `x` if it's covered, and otherwise its condition, which is false or blank.
  var covered = List<Int>(), needed = List<Result>()
  for row in group {
    if condition is some(column) and @read(row, column) is not :truth(true) {
      needed.push(@read(row, column))
    } else {
      covered.push(row)
      needed.push(@read(row, columns[0]))
    }
  }

  @covered[term.span] = covered

  if needed.first_where(cell => cell.is_error()) is some(error) { return error }
  for at, cell in needed {
    if cell.is_missing() and not (name == "count" and covered.has(group[at])) { return cell }
  }

  cells = covered.map(row => @read(row, columns[0]))
  count: Result = :number(Exact.of(cells.count(cell => not cell.is_missing())))
  if name == "count" { return count }
  if cells.is_empty() and name is "average" | "lowest" | "highest" {
    return @made_at(term.span, :blank(:no_condition_held, []))
  }

  longest_first = cells.sorted_by(cell => if cell is :number(x) { -x.places } else { 0 })
  if name == "lowest" { return first_at_the_end(longest_first, -1) }
  if name == "highest" { return first_at_the_end(longest_first, 1) }

  var exact = Exact.of(0)
  for cell in cells {
    :number(x) = cell else panic("the total is well typed")
    exact = exact.plus(x)
  }

  sum = limited(exact)
  @made_at(
    term.span,
    if name == "average" and sum is :number(_) { combine("/", sum, count) } else { sum },
  )
}

// Works out all but the last operand, and then the last.
fn Model.chain(edit self, symbols: [Text], operands: [Term]) -> Result {
  last = symbols.size
  if last == 0 { return @work_out(operands[0]) }

  symbol = symbols[last - 1]
  left = @chain(symbols[..last - 1], operands[..last])
  if left is :blank(_, _)
      or (left is :truth(holds) and symbol == if holds { "or" } else { "and" }) {
    return left
  }

  right = @work_out(operands[last])
  if right is :blank(_, _) { return right }
  @made_at(Span { ..operands[0].span, end: operands[last].span.end }, combine(symbol, left, right))
}

fn Model.choose(edit self, operands: [Term], span: Span) -> Result {
  if operands.is_empty() { return @made_at(span, :blank(:no_condition_held, [])) }

  first = @work_out(operands[0])
  if operands.size == 1 or first is :blank(_, _) { return first }
  if first is :truth(true) { @work_out(operands[1]) } else { @choose(operands[2..], span) }
}

fn Model.coalesce(edit self, operands: [Term]) -> Result {
  first = @work_out(operands[0])
  if first.is_missing() and operands.size > 1 { @coalesce(operands[1..]) } else { first }
}

fn Model.call(edit self, term: Term) -> Result {
  var arguments = List<Result>()
  for operand in term.operands {
    argument = @work_out(operand)
    if argument is :blank(_, _) { return argument }
    arguments.push(argument)
  }

  result: Result = match (term.kind, arguments) {
    (:call(function), _) => {
      @calls.push(Call { function, arguments: arguments.map(argument => argument.as_value()) })
      @answers.get(@calls.size - 1) else panic("the library left out a call")
    }
    (:builtin("date"), [:number(year), :number(month), :number(day)]) =>
      dated(named_day(year, month, day))
    (:builtin("abs"), [:number(x)]) => :number(if x.units.sign() < 0 { x.negated() } else { x })
    (:builtin("round"), [:number(x), :number(count)]) => if count.whole() is some(places)
        and places.abs() <= 1000 {
      limited(x.rounded(places))
    } else {
      :blank(:bad_argument, [])
    }
    (:builtin("min"), _) => first_at_the_end(arguments, -1)
    (:builtin("max"), _) => first_at_the_end(arguments, 1)
    _ => panic("the call is well typed")
  }

  @made_at(term.span, result)
}

// The first that has no other on that side of it.
fn first_at_the_end(values: [Result], side: Int) -> Result {
  values.first_where(value => values.all(other => compared(other, value) != side))
    else panic("values have an order")
}

fn combine(symbol: Str, left: Result, right: Result) -> Result {
  match (left, symbol, right) {
    (_, "and" | "or", _) => right  // The left side didn't settle it.
    (_, "=", _) => :truth(compared(left, right) == 0)
    (_, "<>", _) => :truth(compared(left, right) != 0)
    (_, "<", _) => :truth(compared(left, right) == -1)
    (_, "<=", _) => :truth(compared(left, right) != 1)
    (_, ">", _) => :truth(compared(left, right) == 1)
    (_, ">=", _) => :truth(compared(left, right) != -1)
    (:number(a), "+", :number(b)) => limited(a.plus(b))
    (:number(a), "-", :number(b)) => limited(a.plus(b.negated()))
    (:number(a), "*", :number(b)) => limited(a.times(b))
    (_, "/", :number(b)) if b.units.is_zero() => :blank(:division_by_zero, [])
    (:number(a), "/", :number(b)) => limited(a.over(b))
    (:date(count), "+", :number(days)) | (:number(days), "+", :date(count)) =>
      dated(days.whole().map(whole => count + whole))
    (:date(count), "-", :number(days)) => dated(days.whole().map(whole => count - whole))
    (:date(a), "-", :date(b)) => :number(Exact.of(a - b))
    _ => panic("the operands are well typed")
  }
}

fn compared(left: Result, right: Result) -> Int {
  match (left, right) {
    (:number(a), :number(b)) => a.compared_with(b)
    (:text(a), :text(b)) =>
      Int(code_points(a) > code_points(b)) - Int(code_points(a) < code_points(b))
    (:truth(a), :truth(b)) => Int(a) - Int(b)
    (:date(a), :date(b)) => (a - b).sign()
    _ => panic("the types are the same")
  }
}

fn limited(x: Exact) -> Result {
  if x.is_too_long() { :blank(:too_many_digits, []) } else { :number(x) }
}

fn code_points(text: Str) -> List<Int> { text.char_list().map(c => Int(c)) }

fn named_day(year: Exact, month: Exact, day: Exact) -> Int? {
  calendar.count_of(try year.whole(), try month.whole(), try day.whole())
}

fn dated(count: Int?) -> Result {
  if count is some(day) and 0 <= day <= calendar.last_day {
    :date(day)
  } else {
    :blank(:bad_argument, [])
  }
}
