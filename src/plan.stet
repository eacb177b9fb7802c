// Compiles a report's definitions: looks up their names, orders the formulas and checks the types.

import ./checker { Function, Scope }
import ./order { Circle, Mention }
import ./parser { Names }
import ./syntax { Builtin, Expr, Mistake, ProblemKind, Span }
import ./value { Type }

// A column whose values the caller gives.
pub data Input { name: Text, value_type: Type }

// A column that's computed.
pub data Formula { name: Text, text: Text }

// What's wrong with the column or function called `name`. `span` is in that column's formula, and
// is empty for a bad name. In a `circle`, each column mentions the next, and the last the first.
pub data Problem {
  kind: ProblemKind,
  name: Text,
  span: Span,
  message: Text,
  circle: List<Text> = [],
}

pub data Refusal { problems: List<Problem> }

pub data Column { name: Text, value_type: Type }
pub data Compiled { text: Text, tree: Expr }

// The inputs are the first columns, and then come the formulas, each in the order that they were
// given. `order` has the formulas' columns, each after those that it mentions.
pub type Plan {
  pub readonly columns: List<Column>,
  pub readonly input_count: Size,
  pub readonly functions: List<Function>,
  pub readonly order: List<Size>,
  formulas: List<Compiled>,
  names: Names,
}

pub fn Plan.formula(self, column: Size) -> read Compiled { @formulas[column - @input_count] }

pub fn Plan.find(self, name: Str) -> Size? { try @names.columns.get(parser.key(name)) }

// Finds the first mistake in each formula. One that depends on a broken formula isn't blamed too.
pub fn compile(inputs: [Input], formulas: [Formula], functions: [Function]) -> Plan fails Refusal {
  column_names = inputs.map(input => input.name) + formulas.map(formula => formula.name)
  names = index_names(column_names, functions)

  // These have an item for each column. An input has no tree, and nor does a broken formula.
  var trees: List<Expr?> = List.filled(column_names.size, none)
  var types: List<Type?> = inputs.map(input => some(input.value_type))
  types.grow_by(formulas.size, none)

  var problems = List<Problem>()
  for index, formula in formulas {
    trees[inputs.size + index] = parser.parse(formula.text, names) catch mistake {
      problems.push(problem_in(formula.name, mistake))
      continue
    }
  }

  sorted = order.evaluation_order(trees.size, mentions_in(trees)) catch circle {
    problems.push(circle_problem(circle, column_names, trees))
    fail Refusal { problems }
  }

  for column in sorted {
    tree = trees[column] else continue
    if not can_be_typed(tree, types) { continue }

    found = Scope { column_types: types, functions }.type_of(tree) catch mistake {
      problems.push(problem_in(column_names[column], mistake))
      continue
    }

    types[column] = found
  }

  if not problems.is_empty() { fail Refusal { problems } }

  Plan {
    columns: List.filled_by(types.size, column => Column {
      name: column_names[column],
      value_type: types[column] else panic("only a problem leaves a column without a type"),
    }),
    input_count: inputs.size,
    functions,
    order: sorted.filter(column => column >= inputs.size),
    formulas: List.filled_by(formulas.size, index => Compiled {
      text: formulas[index].text,
      tree: trees[inputs.size + index].take()
        else panic("only a problem leaves a formula unparsed"),
    }),
    names,
  }
}

fn index_names(column_names: [Text], functions: [Function]) -> Names fails Refusal {
  var names = Names { columns: Map(), functions: Map() }, problems = List<Problem>()
  for column, name in column_names {
    key = parser.key(name)
    if key.is_empty() {
      problems.push(bad_name(name, "a column needs a name"))
    } else if names.columns.has(key) {
      problems.push(bad_name(name, "another column has this name"))
    }

    names.columns[key] = column
  }

  for index, function in functions {
    key = parser.key(function.name)
    if not parser.is_plain_name(function.name) {
      problems.push(bad_name(function.name, "a function's name has to be a plain word"))
    } else if names.functions.has(key) or Builtin.named(key) is not none {
      problems.push(bad_name(function.name, "another function has this name"))
    }

    names.functions[key] = index
  }

  if not problems.is_empty() { fail Refusal { problems } }
  names
}

fn mentions_in(trees: [Expr?]) -> List<Mention> {
  var mentions = List<Mention>()
  for column, parsed in trees {
    tree = parsed else continue
    tree.each_mention((other, _) => mentions.push(Mention { column, other }))
  }

  mentions
}

fn can_be_typed(tree: Expr, types: [Type?]) -> Bool {
  var are_all_typed = true
  tree.each_mention((column, _) => {
    if types[column] is none { are_all_typed = false }
  })

  are_all_typed
}

fn problem_in(name: Str, mistake: Mistake) -> Problem {
  Problem { kind: mistake.kind, name, span: mistake.span, message: mistake.message }
}

fn bad_name(name: Str, message: Str) -> Problem {
  Problem { kind: :bad_name, name, span: Span.empty(), message }
}

// Blames the circle's first column, and points at where that mentions the next.
fn circle_problem(circle: Circle, column_names: [Text], trees: [Expr?]) -> Problem {
  next = circle.columns[1 % circle.columns.size]
  tree = trees[circle.columns[0]] else panic("a column that mentions another has a formula")
  var spans = List<Span>()
  tree.each_mention((column, span) => {
    if column == next { spans.push(span) }
  })

  names = circle.columns.map(column => column_names[column])
  Problem {
    kind: :circle,
    name: names[0],
    span: spans[0],
    message: "the formulas go in a circle: {names.join(" -> ")} -> {names[0]}",
    circle: names,
  }
}
