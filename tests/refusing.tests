// Spoils random reports, and checks that just those with mixed-up types or a circle are refused.

import ../src/value { Type }
import ./drawing { Drawer }
import ./model { Term }
import ./modeling { Sample }

// A plain type check, written from README.md. Returns none if the term mixes up types.
fn type_of(term: Term, drawer: Drawer) -> Type? {
  types = term.operands.filter_map(operand => type_of(operand, drawer))
  if types.size < term.operands.size { return none }

  are_alike = types.size >= 2 and types.all(other => other == types[0])
  match (term.kind, types) {
    (:constant(:number(_)), _) => :number
    (:constant(:text(_)), _) => :text
    (:constant(:truth(_)), _) => :boolean
    (:mention(column), _) => drawer.columns[column]
    (:prefixed("-") | :builtin("abs"), [:number]) | (:builtin("round"), [:number, :number]) =>
      :number
    (:prefixed("not"), [:boolean]) | (:builtin("is_missing"), [_]) => :boolean
    (:builtin("date"), [:number, :number, :number]) => :date
    (:builtin("coalesce"), _) if are_alike => types[0]
    (:builtin("min" | "max"), _) if are_alike and types[0] != :boolean => types[0]
    (:builtin("if"), _) => choice_type(types)
    (:call(index), _) if types == drawer.functions[index].parameters =>
      drawer.functions[index].result_type
    (:chain(symbols), _) => {
      var left = types[0]
      for at, symbol in symbols { left = try combined_type(left, symbol, types[at + 1]) }
      left
    }
    _ => none
  }
}

fn choice_type(types: [Type]) -> Type? {
  match types {
    [:boolean, value] => value
    [:boolean, value, otherwise] if value == otherwise => value
    [:boolean, value, _, _, ..] if choice_type(types[2..]) == value => value
    _ => none
  }
}

fn combined_type(left: Type, symbol: Str, right: Type) -> Type? {
  match (left, symbol, right) {
    (:boolean, "and" | "or" | "=" | "<>", :boolean) => :boolean
    (:boolean, _, _) => none
    (_, "=" | "<>" | "<" | "<=" | ">" | ">=", _) if left == right => :boolean
    (:number, "+" | "-" | "*" | "/", :number) | (:date, "-", :date) => :number
    (:date, "+" | "-", :number) | (:number, "+", :date) => :date
    _ => none
  }
}

// Puts `part` in place of an operand at any depth. If `may_miscount`, it may instead give a call
// one argument more or fewer.
fn Drawer.plant(edit self, edit term: Term, take part: Term, may_miscount: Bool) {
  if may_miscount and term.kind is :builtin(_) | :call(_) and @below(4) == 0 {
    if @below(2) == 0 { term.operands.push(part) } else { _ = term.operands.pop() }
  } else if term.operands.is_empty() or @below(8) == 0 {
    term = part
  } else {
    at = @below(term.operands.size)
    @plant(edit term.operands[at], part, may_miscount)
  }
}

test "a formula is refused if it mixes up types, and otherwise agrees with the model" {
  set_time_limit(120s)

  var refused = 0
  for seed in 0..3000 {
    var sample = Sample(u64(seed))

    // Nothing mentions the last column, so it can have any type, and mention any other.
    column = sample.terms.keys()[sample.terms.size - 1]
    _ = sample.drawer.columns.swap_remove(column)
    var term = sample.drawer.term(sample.drawer.any_type(), 1 + sample.drawer.below(3))
    part = sample.drawer.term(Type.all[sample.drawer.below(4)], sample.drawer.below(2))
    sample.drawer.plant(edit term, part, may_miscount: true)
    sample.define(column, term)

    if type_of(term, sample.drawer) is some(found) {
      sample.drawer.columns[column] = found
      _ = modeling.check_against_model(sample)
    } else {
      refused += 1
      expect sample.problems().map(problem => (problem.name, problem.kind))
        == [("c{column}", :wrong_type)]
    }
  }

  expect 1000 < refused < 2500
}

fn mentions(term: Term, column: Int) -> Bool {
  term.kind is :mention(own) and own == column
    or term.operands.any(operand => mentions(operand, column))
}

// Whether a path of at most `steps` mentions leads from one column to the other.
fn leads(terms: Map<Int, Term>, from: Int, to: Int, steps: Int) -> Bool {
  steps > 0
    and terms.any(
      (next, _) => mentions(terms[from], next) and (next == to or leads(terms, next, to, steps - 1))
    )
}

test "a circle is named exactly when there is one, and has no column twice" {
  set_time_limit(120s)

  var long_circles = 0
  for seed in 0..1500 {
    var sample = Sample(u64(seed))
    columns = sample.terms.keys()
    for _ in 0..1 + sample.drawer.below(4) {
      column = columns[sample.drawer.below(columns.size)]
      var term = copy sample.terms[column]
      part = Term { kind: :mention(columns[sample.drawer.below(columns.size)]) }
      sample.drawer.plant(edit term, part, may_miscount: false)
      sample.define(column, term)
    }

    named = sample.problems().filter(problem => problem.kind == :circle)
    has_circle = columns.any(column => leads(sample.terms, column, column, columns.size))
    expect named.size == Int(has_circle)

    problem = named.first() else continue
    circle = problem.circle.map(name => name[1..].to_int() else panic("a name is c and a number"))
    expect problem.name == problem.circle[0] and Set.of(circle).size == circle.size
    for at, column in circle {
      expect mentions(sample.terms[column], circle[(at + 1) % circle.size])
    }

    pointed_at = problem.span.within(sample.texts[circle[0]])
    expect pointed_at == problem.circle[1 % circle.size]
    if circle.size > 2 { long_circles += 1 }
  }

  expect long_circles >= 20
}
