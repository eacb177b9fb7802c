// A formula as a tree, with its names already looked up.

import ./operators { Operator }
import ./value { Datum }

// A part of a formula, in bytes from its start. It doesn't include `end`.
pub data Span { start: Size, end: Size }

pub fn Span.empty() -> Span { Span { start: 0, end: 0 } }

pub fn Span.within(self, formula: Str) -> Str { formula[@start..@end] }

pub data Expr { form: Form, operands: List<Expr>, span: Span }

// - `column` and `call` have a position among the columns, or the caller's functions.
// - A `chain` such as `a - b + c` has an operator between each two operands. It's flat, so that a
//   long sum doesn't make a deep tree.
// - A `total` has its columns as operands too, with any condition last, since they're mentions.
//   They aren't evaluated.
pub type Form =
  | literal(Datum)
  | column(Size)
  | minus
  | negation
  | chain(List<Operator>)
  | builtin(Builtin)
  | call(Size)
  | total(Total)

pub table Builtin | word: Str    | usage: Str {
  choice          | "if"         | "if(condition, value, ..., otherwise)"
  coalesce        | "coalesce"   | "coalesce(value, fallback, ...)"
  is_missing      | "is_missing" | "is_missing(value)"
  round           | "round"      | "round(number, places)"
  abs             | "abs"        | "abs(number)"
  min             | "min"        | "min(value, value, ...)"
  max             | "max"        | "max(value, value, ...)"
  date            | "date"       | "date(year, month, day)"
}

pub fn Builtin.named(word: Str) -> Builtin? {
  try Builtin.all.first_where(each => each.word == word)
}

// The ways to total a column.
pub type Aggregate = sum | count | average | lowest | highest | running_sum

// A total of `column`, over the rows that have the same values in the columns `keys`. If it has
// a `condition`, it covers just those of them where that column is true.
pub data Total { aggregate: Aggregate, column: Size, keys: List<Size>, condition: Size? = none }

pub type ProblemKind = bad_name | bad_syntax | unknown_name | circle | wrong_type

// What's wrong with one formula.
pub data Mistake { kind: ProblemKind, span: Span, message: Text }

pub fn Mistake.of_syntax(span: Span, message: Str) -> Mistake {
  Mistake { kind: :bad_syntax, span, message }
}

// Whether the column is mentioned anywhere, even in a branch that can't be taken.
pub spec fn Expr.mentions(self, column: Int) -> Bool {
  (@form is :column(own) and own == column) or any operand in @operands { operand.mentions(column) }
}

// Each column that's mentioned, from left to right, and where it's mentioned.
pub fn Expr.mention_list(self) -> List<(Size, Span)> {
  claim every column: Size { @mentions(column) == result.any(found => found.0 == column) }

  var mentions = List<(Size, Span)>()
  @add_mentions(edit mentions)
  mentions
}

fn Expr.add_mentions(self, edit mentions: List<(Size, Span)>) {
  claim every column: Size {
    mentions.any(found => found.0 == column)
      == ((old mentions).any(found => found.0 == column) or @mentions(column))
  }

  if @form is :column(column) { mentions.push((column, @span)) }
  for operand in @operands { operand.add_mentions(edit mentions) }
}

// Each total in the formula, even in a branch that can't be taken, and where it is.
pub fn Expr.total_list(self) -> List<(Total, Span)> {
  if @form is :total(total) { return [(total, @span)] }
  @operands.flat_map(operand => operand.total_list())
}
