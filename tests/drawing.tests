// Draws random values and formulas that are well typed, and writes the formulas out.

import big { Integer }
import random
import ../src/checker { Function }
import ../src/exchange { Day, Value }
import ../src/syntax { Span }
import ../src/value { Type }
import ./calendar
import ./exact { Exact }
import ./model { Kind, Result, Term }

// A formula may mention any of `columns`, and call any of `functions`. Those have to include one of
// each type.
pub data Drawer {
  rng: random.Rng,
  columns: Map<Int, Type> = Map(),
  functions: List<Function> = [],
  has_totals: Bool = false,
  has_conditions: Bool = false,
}

pub fn Drawer.below(edit self, count: Int) -> Int { @rng.below(count) }

fn Drawer.one_of(edit self, words: [Str]) -> Text { words[@below(words.size)] }

// Most are small, so that they're often zero, equal or a valid count. The rest are long, differ
// from a small one only far after the point, or are near the limit on digits.
fn Drawer.exact(edit self) -> Exact {
  small = Exact.of(@below(7) - 2)
  match @below(16) {
    0..=2 => Exact { units: Integer.from_int(5 * (@below(100) - 30)), places: @below(4) }
    3 => small.rounded(@below(30))
    4 | 5 => small.plus(Exact { units: Integer.from_int(@below(11) - 5), places: 1 + @below(45) })
    6 | 7 => @long_exact(1 + @below(45))
    8 if @below(4) == 0 => @long_exact([500, 999, 1000][@below(3)])
    _ => small
  }
}

fn Drawer.long_exact(edit self, size: Int) -> Exact {
  var text = @one_of(["", "-"])
  digits = @one_of(["0123456789", "0123456789", "9", "49", "05"])
  for _ in 0..size { text.push_char(Char(digits[@below(digits.size)])) }
  Exact {
    units: Integer.parse_decimal(text) else panic("those are digits"),
    places: @below(size + 1),
  }
}

// The last two are in the other order in UTF-16.
const texts: List<Text> = [
  "",
  "a",
  "A",
  "a ",
  "ab",
  "b",
  "0",
  "say \"hi\"",
  "é",
  "e\u{301}",
  "～",
  "😀",
]

// Each date is within three days of one of these.
const landmarks = [
  (0, 1, 4),
  (1900, 3, 1),
  (2000, 3, 1),
  (2024, 3, 1),
  (2027, 1, 1),
  (9999, 12, 28),
]

pub fn Drawer.value(edit self, wanted: Type) -> Result {
  match wanted {
    :number => :number(@exact())
    :text => :text(texts[@below(texts.size)])
    :boolean => :truth(@below(2) == 0)
    :date => {
      (year, month, day) = landmarks[@below(landmarks.size)]
      landmark = calendar.count_of(year, month, day) else panic("that's a date")
      :date(landmark + @below(7) - 3)
    }
  }
}

// A value that's damaged, or of another type.
pub fn Drawer.unusable(edit self, wanted: Type) -> Value {
  match @below(4) {
    0 => :number(copy "n/a".bytes)
    1 => :text([0xff])
    2 => :date(Day { year: 2027, month: 2, day: 29 })
    _ => @value(@other_type(wanted)).as_value()
  }
}

// Half are numbers.
pub fn Drawer.any_type(edit self) -> Type {
  if @below(3) == 0 { :number } else { Type.all[@below(4)] }
}

fn Drawer.other_type(edit self, unwanted: Type) -> Type {
  Type.all[(Int(unwanted) + 1 + @below(3)) % 4]
}

fn constant(value: Result) -> Term {
  match value {
    :number(x) if x.units.sign() < 0 => Term {
      kind: :prefixed("-"),
      operands: [constant(:number(x.negated()))],
    }
    :date(count) => {
      day = calendar.day_at(count)
      parts = [day.year, day.month, day.day]
      Term {
        kind: :builtin("date"),
        operands: parts.map(part => constant(:number(Exact.of(part)))),
      }
    }
    _ => Term { kind: :constant(value) }
  }
}

fn Drawer.leaf(edit self, wanted: Type) -> Term {
  if @has_totals and wanted != :boolean and @below(3) == 0 { return @total(wanted) }
  if @below(2) == 0 { constant(@value(wanted)) } else { @mention(wanted) }
}

fn Drawer.total(edit self, wanted: Type) -> Term {
  names: List<Str> = ["lowest", "highest", "sum", "average", "running_sum", "count"]
  name = @one_of(if wanted == :number { names[..] } else { names[..2] })
  var operands: List<Term> = [@mention(if name == "count" { @any_type() } else { wanted })]
  for _ in 0..[0, 0, 1, 1, 1, 2, 3][@below(7)] { operands.push(@mention(Type.all[@below(4)])) }
  if not @has_conditions or @below(4) == 0 { return Term { kind: :total(name), operands } }

  Term { kind: :total_where(name), operands: operands + [@mention(:boolean)] }
}

fn Drawer.mention(edit self, wanted: Type) -> Term {
  columns = @columns.keys().filter(column => @columns[column] == wanted)
  Term { kind: :mention(columns[@below(columns.size)]) }
}

pub fn Drawer.term(edit self, wanted: Type, depth: Int) -> Term {
  if depth == 0 { return @leaf(wanted) }

  (kind, operand_types) = @form(wanted)
  deepest = @below(max(operand_types.size, 1))
  var operands = List<Term>()
  for at, operand_type in operand_types {
    operands.push(@term(operand_type, if at == deepest { depth - 1 } else { @below(depth) }))
  }

  Term { kind, operands }
}

// A kind of term, and the type of each of its operands.
type Form = (Kind, List<Type>)

fn Drawer.form(edit self, wanted: Type) -> Form {
  match (@below(if wanted == :text { 5 } else { 12 }), wanted) {
    (0 | 1, _) => @choice_form(wanted)
    (2, _) => (:builtin("coalesce"), List.filled(2 + @below(4), wanted))
    (3, _) => {
      function = @functions.find_where(function => function.result_type == wanted)
        else panic("there's one of each type")
      (:call(function), copy @functions[function].parameters)
    }
    (_, :boolean) => @condition_form()
    (4, _) | (_, :text) => (:builtin(@one_of(["min", "max"])), List.filled(2 + @below(5), wanted))
    (_, :number) => @number_form()
    (_, :date) => @date_form()
  }
}

fn Drawer.number_form(edit self) -> Form {
  match @below(8) {
    0 | 1 => @chain_form(["+", "-"], :number)
    2 | 3 => @chain_form(["*", "/"], :number)
    4 => (:prefixed("-"), [:number])
    5 => (:builtin("abs"), [:number])
    6 => (:builtin("round"), [:number, :number])
    _ => (:chain(["-"]), [:date, :date])
  }
}

fn Drawer.date_form(edit self) -> Form {
  match @below(6) {
    0..=2 => (:chain([@one_of(["+", "-"])]), [:date, :number])
    3 => (:chain(["+"]), [:number, :date])
    4 => (:chain(["-", "+"]), [:date, :date, :date])
    _ => (:builtin("date"), [:number, :number, :number])
  }
}

fn Drawer.condition_form(edit self) -> Form {
  compared = @any_type()
  match @below(8) {
    0..=3 if compared == :boolean => (:chain([@one_of(["=", "<>"])]), [compared, compared])
    0..=3 => (:chain([@one_of(["=", "<>", "<", "<=", ">", ">="])]), [compared, compared])
    4 => (:builtin("is_missing"), [compared])
    5 => (:prefixed("not"), [:boolean])
    6 => @chain_form(["or"], :boolean)
    _ => @chain_form(["and"], :boolean)
  }
}

fn Drawer.chain_form(edit self, choices: [Str], wanted: Type) -> Form {
  var symbols = List<Text>()
  for _ in 0..[1, 1, 2, 4][@below(4)] { symbols.push(@one_of(choices)) }
  (:chain(symbols), List.filled(symbols.size + 1, wanted))
}

fn Drawer.choice_form(edit self, wanted: Type) -> Form {
  count = [2, 3, 3, 3, 4, 5, 7][@below(7)]
  types =
    List.filled_by(count, at => if at % 2 == 0 and at + 1 < count { Type.boolean } else { wanted })
  (:builtin("if"), types)
}

fn tightness(kind: Kind) -> Int {
  match kind {
    :chain(symbols) => match symbols[0] {
      "or" => 1
      "and" => 2
      "+" | "-" => 5
      "*" | "/" => 6
      _ => 4
    }
    :prefixed("not") => 3
    _ => 7
  }
}

// Uses only the parentheses that are needed, so that the parser's precedence is tested too.
pub fn write(edit term: Term, edit text: Text, least_tightness: Int = 0) {
  start = text.size
  own = tightness(term.kind)
  if own < least_tightness { text.add("(") }

  match term.kind {
    :constant(literal) => text.add(spelled(literal))
    :mention(column) => text.add("c{column}")
    :prefixed(symbol) => {
      text.add("{symbol} ")
      write(edit term.operands[0], edit text, own)
    }
    :chain(symbols) => for at, edit operand in term.operands {
      if at > 0 { text.add(" {symbols[at - 1]} ") }
      write(edit operand, edit text, own + 1)
    }
    :builtin(name) | :total(name) => write_call(name, edit term.operands, edit text)
    :total_where(name) => write_call(name, edit term.operands, edit text, before_last: " where ")
    :call(function) => write_call("f{function}", edit term.operands, edit text)
  }

  if own < least_tightness { text.add(")") }
  term.span = Span { start, end: text.size }
}

fn write_call(name: Str, edit operands: [Term], edit text: Text, before_last: Str = ", ") {
  text.add("{name}(")
  last = operands.size - 1
  for at, edit operand in operands {
    if at > 0 {
      text.add(if at == last { before_last } else { ", " })
    }

    write(edit operand, edit text)
  }

  text.add(")")
}

pub fn spelled(result: Result) -> Text {
  match result {
    :number(x) => x.written()
    :text(text) => `"` + text.replace(`"`, `""`) + `"`
    :truth(holds) => "{holds}"
    :date(count) => {
      day = calendar.day_at(count)
      "date({day.year}, {day.month}, {day.day})"
    }
    :blank(_, _) => "blank"
  }
}
