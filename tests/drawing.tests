// Draws random values and formulas that are well typed, and writes the formulas out.

import big { Integer }
import random
import ./exact { Exact }
import ./model { Kind, Result, Term }

// A formula may mention any of `columns`.
pub data Drawer { rng: random.Rng, columns: List<Int> = [] }

pub fn Drawer.below(edit self, count: Int) -> Int { @rng.below(count) }

fn Drawer.one_of(edit self, words: [Str]) -> Text { words[@below(words.size)] }

// Most are small, so that they're often zero, equal or a valid count. The rest are long, differ
// from a small one only far after the point, or are near the limit on digits.
pub fn Drawer.exact(edit self) -> Exact {
  small = Exact.of(@below(7) - 2)
  match @below(16) {
    0..=2 => Exact { units: Integer.from_int(5 * (@below(100) - 30)), places: @below(4) }
    3 => small.rounded(@below(30))
    4 | 5 => small.plus(Exact { units: Integer.from_int(@below(11) - 5), places: 1 + @below(45) })
    6 | 7 => @long_exact(1 + @below(45))
    8 if @below(4) == 0 => @long_exact([500, 999, 1000][@below(3)])
    _ => small
  }
}

fn Drawer.long_exact(edit self, size: Int) -> Exact {
  var text = @one_of(["", "-"])
  digits = @one_of(["0123456789", "0123456789", "9", "49", "05"])
  for _ in 0..size { text.push_char(Char(digits[@below(digits.size)])) }
  Exact {
    units: Integer.parse_decimal(text) else panic("those are digits"),
    places: @below(size + 1),
  }
}

fn Drawer.leaf(edit self) -> Term {
  if @below(2) == 0 {
    return Term { kind: :mention(@columns[@below(@columns.size)]) }
  }

  x = @exact()
  if x.units.sign() >= 0 { return Term { kind: :constant(:number(x)) } }
  Term { kind: :prefixed("-"), operands: [Term { kind: :constant(:number(x.negated())) }] }
}

// What a term gives.
type Sort = number | boolean

fn Drawer.term(edit self, sort: Sort, depth: Int) -> Term {
  if depth <= 0 and sort == :number { return @leaf() }
  if depth <= 0 and @below(8) == 0 { return Term { kind: :constant(:truth(@below(2) == 0)) } }

  (kind, sorts) = if sort == :number { @number_form() } else { @condition_form(depth) }
  deepest = @below(sorts.size)
  var operands = List<Term>()
  for at, each_sort in sorts {
    operands.push(@term(each_sort, if at == deepest { depth - 1 } else { @below(max(depth, 1)) }))
  }

  Term { kind, operands }
}

pub fn Drawer.formula(edit self) -> Term { @term(:number, @below(5)) }

// A kind of term, and what each of its operands has to give.
type Form = (Kind, List<Sort>)

fn Drawer.number_form(edit self) -> Form {
  match @below(12) {
    0 | 1 => @chain_form(["+", "-"], :number)
    2 | 3 => @chain_form(["*", "/"], :number)
    4 => (:prefixed("-"), [:number])
    5 | 6 => @choice_form(:number)
    7 => (:builtin("coalesce"), List.filled(2 + @below(4), Sort.number))
    8 => (:builtin(@one_of(["min", "max"])), List.filled(2 + @below(5), Sort.number))
    9 => (:builtin("abs"), [:number])
    10 => (:builtin("round"), [:number, :number])
    _ => (:call(0), [:number])
  }
}

fn Drawer.condition_form(edit self, depth: Int) -> Form {
  match @below(if depth <= 0 { 4 } else { 8 }) {
    0..=2 => (:chain([@one_of(["=", "<>", "<", "<=", ">", ">="])]), [:number, :number])
    3 => (:builtin("is_missing"), [:number])
    4 => (:prefixed("not"), [:boolean])
    5 => @chain_form(["or"], :boolean)
    6 => @chain_form(["and"], :boolean)
    _ => (:chain([@one_of(["=", "<>"])]), [:boolean, :boolean])
  }
}

fn Drawer.chain_form(edit self, choices: [Str], sort: Sort) -> Form {
  var symbols = List<Text>()
  for _ in 0..[1, 1, 2, 4][@below(4)] { symbols.push(@one_of(choices)) }
  (:chain(symbols), List.filled(symbols.size + 1, sort))
}

fn Drawer.choice_form(edit self, sort: Sort) -> Form {
  count = [2, 3, 3, 3, 4, 5, 7][@below(7)]
  (
    :builtin("if"),
    List.filled_by(count, at => if at % 2 == 0 and at + 1 < count { Sort.boolean } else { sort }),
  )
}

fn tightness(kind: Kind) -> Int {
  match kind {
    :chain(symbols) => match symbols[0] {
      "or" => 1
      "and" => 2
      "+" | "-" => 5
      "*" | "/" => 6
      _ => 4
    }
    :prefixed("not") => 3
    _ => 7
  }
}

// Uses only the parentheses that are needed, so that the parser's precedence is tested too.
pub fn write(term: Term, edit text: Text, least_tightness: Int = 0) {
  own = tightness(term.kind)
  if own < least_tightness { text.add("(") }

  match term.kind {
    :constant(constant) => text.add(spelled(constant))
    :mention(column) => text.add("c{column}")
    :prefixed(symbol) => {
      text.add("{symbol} ")
      write(term.operands[0], edit text, own)
    }
    :chain(symbols) => for at, operand in term.operands {
      if at > 0 { text.add(" {symbols[at - 1]} ") }
      write(operand, edit text, own + 1)
    }
    :builtin(name) => write_call(name, term.operands, edit text)
    :call(function) => write_call("f{function}", term.operands, edit text)
  }

  if own < least_tightness { text.add(")") }
}

fn write_call(name: Str, operands: [Term], edit text: Text) {
  text.add("{name}(")
  for at, operand in operands {
    if at > 0 { text.add(", ") }
    write(operand, edit text)
  }

  text.add(")")
}

fn spelled(result: Result) -> Text {
  match result {
    :number(x) => x.written()
    :truth(holds) => "{holds}"
    :blank(_, _) => "blank"
  }
}
