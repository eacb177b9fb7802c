// Compiles a report's definitions: looks up their names, orders the formulas and checks the types.

import ./checker { Function, Scope }
import ./naming { Names }
import ./order { Circle, Mention }
import ./parser
import ./syntax { Builtin, Expr, Mistake, ProblemKind, Span }
import ./value { Type }

// A column whose values the caller gives.
pub data Input { name: Text, value_type: Type }

// A column that's computed.
pub data Formula { name: Text, text: Text }

// What's wrong with the column or function called `name`. `span` is in that column's formula, and
// is empty for a bad name. In a `circle`, each column mentions the next, and the last the first.
pub data Problem {
  kind: ProblemKind,
  name: Text,
  span: Span,
  message: Text,
  circle: List<Text> = [],
}

pub data Refusal { problems: List<Problem> }

pub data Column { name: Text, value_type: Type }
pub data Compiled { text: Text, tree: Expr }

// The inputs are the first columns, and then come the formulas, each in the order that they were
// given. `order` has the formulas' columns, each after those that it mentions.
pub type Plan {
  pub readonly columns: List<Column>,
  pub readonly input_count: Size,
  pub readonly functions: List<Function>,
  pub readonly order: List<Size>,
  pub readonly formulas: List<Compiled>,
  pub readonly has_totals: Bool,
  names: Names,
}
  claim @columns.size == @input_count + @formulas.size
  claim is_evaluation_order(@order, @input_count, @formulas)

// Whether this has each formula's column once, after every formula that it mentions.
pub spec fn is_evaluation_order(columns: [Size], input_count: Size, formulas: [Compiled]) -> Bool {
  (every column in input_count..input_count + formulas.size { columns.has(column) })
    and columns.all_distinct(column => column)
    and every at, column in columns {
      formulas.get(column - input_count) is some(formula) and every other: Size {
        if formula.tree.mentions(other) { other < input_count or columns[..at].has(other) }
      }
    }
}

pub fn Plan.formula(self, column: Size) -> read Compiled { @formulas[column - @input_count] }

pub fn Plan.find(self, name: Str) -> Size? { try @names.columns.get(naming.key(name)) }

// Whether the plan has just these formulas, so that its order is an order of those.
pub spec fn Plan.is_compiled_from(self, inputs: [Input], formulas: [Formula]) -> Bool {
  @input_count == inputs.size
    and @formulas.size == formulas.size
    and every index, formula in formulas {
      @formulas[index].text == formula.text
        and is_parse_of(@formulas[index].tree, formula, @names, inputs.size + index)
    }
}

// Whether the plan has the names and types that the caller gave.
pub spec fn Plan.declares(
  self,
  inputs: [Input],
  formulas: [Formula],
  functions: [Function],
) -> Bool {
  @functions == functions
    and (every column, input in inputs {
      @columns.get(column) == Column { name: input.name, value_type: input.value_type }
    })
    and every index, formula in formulas {
      @columns.get(inputs.size + index) is some(column) and column.name == formula.name
    }
}

// Finds a mistake in each formula that has any. One that depends on a broken formula isn't blamed
// too.
pub fn compile(inputs: [Input], formulas: [Formula], functions: [Function]) -> Plan fails Refusal {
  claim if succeeds { result.is_compiled_from(inputs, formulas) }
  claim if succeeds { result.declares(inputs, formulas, functions) }
  claim if fails refusal { not refusal.problems.is_empty() }

  // In a circle that's named, each column's formula mentions the next.
  claim if fails refusal {
    every problem in refusal.problems {
      problem.circle.is_empty() or is_circle(problem.circle, inputs, formulas, functions)
    }
  }

  column_names = names_of(inputs, formulas)
  names = index_names(column_names, functions)

  // These have an item for each column. An input has no tree, and nor does a broken formula.
  var problems = List<Problem>()
  trees = parse_all(inputs.size, formulas, names, edit problems)
  var types: List<Type?> = inputs.map(input => some(input.value_type))
  types.grow_by(formulas.size, none)

  computed = order_formulas(inputs.size, trees) catch circle {
    problems.push(circle_problem(circle, column_names, trees))
    fail Refusal { problems }
  }

  for column in computed {
    invariant every at, input in inputs { types.get(at) == some(some(input.value_type)) }

    tree = trees[column] else continue
    if not can_be_typed(tree, types) { continue }

    found = Scope { column_types: types, functions }.type_of(tree) catch mistake {
      problems.push(problem_in(column_names[column], mistake))
      continue
    }

    types[column] = found
  }

  if not problems.is_empty() { fail Refusal { problems } }

  has_totals = trees.any(parsed => parsed is some(tree) and not tree.total_list().is_empty())
  Plan {
    columns: List.filled_by(column_names.size, column => Column {
      name: column_names[column],
      value_type: types[column] else panic("only a problem leaves a column without a type"),
    }),
    input_count: inputs.size,
    functions,
    order: computed,
    formulas: with_trees(formulas, inputs.size, trees),
    has_totals,
    names,
  }
}

// Whether each of these names is a formula that mentions the next, and the last mentions the first.
pub spec fn is_circle(
  circle: [Text],
  inputs: [Input],
  formulas: [Formula],
  functions: [Function],
) -> Bool {
  index_names(names_of(inputs, formulas), functions) returns names and every at, name in circle {
    any index, formula in formulas {
      formula.name == name
        and parser.parse(formula.text, names, inputs.size + index) returns tree
        and any other, next in formulas {
          next.name == circle[(at + 1) % circle.size] and tree.mentions(inputs.size + other)
        }
    }
  }
}

spec fn is_parse_of(tree: Expr, formula: Formula, names: Names, column: Size) -> Bool {
  parser.parse(formula.text, names, column) returns parsed and identical(parsed, tree)
}

fn parse_all(
  input_count: Size,
  formulas: [Formula],
  names: Names,
  edit problems: List<Problem>,
) -> List<Expr?> {
  claim result.size == input_count + formulas.size
  claim every problem in problems { problem.circle.is_empty() or (old problems).has(problem) }
  claim every column, parsed in result {
    if parsed is some(tree) {
      column >= input_count and is_parse_of(tree, formulas[column - input_count], names, column)
    }
  }

  var trees: List<Expr?> = List.filled(input_count + formulas.size, none)
  for index, formula in formulas {
    column = input_count + index
    trees[column] = parser.parse(formula.text, names, column) catch mistake {
      problems.push(problem_in(formula.name, mistake))
      continue
    }
  }

  trees
}

// Leaves the inputs out. A broken formula mentions nothing.
fn order_formulas(input_count: Size, trees: [Expr?]) -> List<Size> fails Circle {
  claim if succeeds {
    (every column in input_count..trees.size { result.has(column) })
      and result.all_distinct(column => column)
      and every at, column in result {
        input_count <= column < trees.size and every other: Size {
          if trees[column] is some(tree) and tree.mentions(other) {
            other < input_count or result[..at].has(other)
          }
        }
      }
  }

  claim if fails circle { goes_round(circle.columns, trees) }

  mentions = mentions_in(trees)
  sorted = order.evaluation_order(trees.size, mentions)
  prove every at, column in sorted {
    every other: Size {
      if trees[column] is some(tree) and tree.mentions(other) {
        mentions.has(Mention { column, other }) and sorted[..at].has(other)
      }
    }
  }

  sorted.filter(column => column >= input_count)
}

spec fn goes_round(columns: [Size], trees: [Expr?]) -> Bool {
  columns.size > 0 and every at, column in columns {
    trees.get(column) is some(some(tree)) and tree.mentions(columns[(at + 1) % columns.size])
  }
}

fn with_trees(formulas: [Formula], input_count: Size, take trees: List<Expr?>) -> List<Compiled> {
  claim result.size == formulas.size
  claim every index, compiled in result {
    compiled.text == formulas[index].text
      and trees.get(input_count + index) is some(some(tree))
      and identical(tree, compiled.tree)
  }

  var compiled = List<Compiled>()
  for index, formula in formulas {
    tree = trees[input_count + index].take() else panic("only a problem leaves a formula unparsed")
    compiled.push(Compiled { text: formula.text, tree })
  }

  compiled
}

fn names_of(inputs: [Input], formulas: [Formula]) -> List<Text> {
  inputs.map(input => input.name) + formulas.map(formula => formula.name)
}

fn index_names(column_names: [Text], functions: [Function]) -> Names fails Refusal {
  claim if fails refusal { not refusal.problems.is_empty() }
  claim if fails refusal { refusal.problems.all(problem => problem.circle.is_empty()) }

  var names = Names { columns: Map(), functions: Map() }, problems = List<Problem>()
  for column, name in column_names {
    key = naming.key(name)
    if key.is_empty() {
      problems.push(bad_name(name, "a column needs a name"))
    } else if names.columns.has(key) {
      problems.push(bad_name(name, "another column has this name"))
    }

    names.columns[key] = column
  }

  for index, function in functions {
    key = naming.key(function.name)
    if not naming.is_plain_name(function.name) {
      problems.push(bad_name(function.name, "a function's name has to be a plain word"))
    } else if names.functions.has(key) or Builtin.named(key) is not none {
      problems.push(bad_name(function.name, "another function has this name"))
    }

    names.functions[key] = index
  }

  if not problems.is_empty() { fail Refusal { problems } }
  names
}

fn mentions_in(trees: [Expr?]) -> List<Mention> {
  claim every mention: Mention {
    result.has(mention)
      == (trees.get(mention.column) is some(some(tree)) and tree.mentions(mention.other))
  }

  var mentions = List<Mention>()
  for column, parsed in trees {
    tree = parsed else continue
    mentions.append(tree.mention_list().map(((other, _)) => Mention { column, other }))
  }

  mentions
}

fn can_be_typed(tree: Expr, types: [Type?]) -> Bool {
  if tree.form is :column(column) { return types[column] is not none }
  tree.operands.all(operand => can_be_typed(operand, types))
}

fn problem_in(name: Str, mistake: Mistake) -> Problem {
  Problem { kind: mistake.kind, name, span: mistake.span, message: mistake.message }
}

fn bad_name(name: Str, message: Str) -> Problem {
  Problem { kind: :bad_name, name, span: Span.empty(), message }
}

// Blames the circle's first column, and points at where that mentions the next.
fn circle_problem(circle: Circle, column_names: [Text], trees: [Expr?]) -> Problem {
  claim result.circle.size == circle.columns.size
  claim every at, column in circle.columns { column_names.get(column) == result.circle[at] }

  next = circle.columns[1 % circle.columns.size]
  tree = trees[circle.columns[0]] else panic("a column that mentions another has a formula")
  mentions = tree.mention_list()
  (_, span) = mentions.first_where(((column, _)) => column == next) else panic("the circle is real")
  names = circle.columns.map(column => column_names[column])
  Problem {
    kind: :circle,
    name: names[0],
    span,
    message: "the formulas go in a circle: {names.join(" -> ")} -> {names[0]}",
    circle: names,
  }
}
