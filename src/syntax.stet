// A formula as a tree, with its names already looked up.

import ./operators { Operator }
import ./value { Datum }

// A part of a formula, in bytes from its start. It doesn't include `end`.
pub data Span { start: Size, end: Size }

pub fn Span.empty() -> Span { Span { start: 0, end: 0 } }

pub fn Span.within(self, formula: Str) -> Str { formula[@start..@end] }

pub data Expr { form: Form, operands: List<Expr>, span: Span }

// - `column` and `call` have a position among the columns, or the caller's functions.
// - A `chain` such as `a - b + c` has an operator between each two operands. It's flat, so that a
//   long sum doesn't make a deep tree.
pub type Form =
  | literal(Datum)
  | column(Size)
  | minus
  | negation
  | chain(List<Operator>)
  | builtin(Builtin)
  | call(Size)

pub table Builtin | word: Str    | usage: Str {
  choice          | "if"         | "if(condition, value, ..., otherwise)"
  coalesce        | "coalesce"   | "coalesce(value, fallback, ...)"
  is_missing      | "is_missing" | "is_missing(value)"
  round           | "round"      | "round(number, places)"
  abs             | "abs"        | "abs(number)"
  min             | "min"        | "min(value, value, ...)"
  max             | "max"        | "max(value, value, ...)"
  date            | "date"       | "date(year, month, day)"
}

pub fn Builtin.named(word: Str) -> Builtin? {
  try Builtin.all.first_where(each => each.word == word)
}

pub type ProblemKind = bad_name | bad_syntax | unknown_name | circle | wrong_type

// What's wrong with one formula.
pub data Mistake { kind: ProblemKind, span: Span, message: Text }

// Calls `visit` with each column that's mentioned, from left to right, and where it's mentioned.
pub fn Expr.each_mention(self, visit: fn(Size, Span)) {
  if @form is :column(column) { visit(column, @span) }
  for operand in @operands { operand.each_mention(visit) }
}
