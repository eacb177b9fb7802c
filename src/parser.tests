fn names() -> Names {
  columns = ["a", "b", "c", "Unit Price", "größe", "x]y", "order", "मूल्य", "where"]
  var names = Names { columns: Map(), functions: Map.of_pairs([("rate", 0)]) }
  for index, name in columns { names.columns[key(name)] = index }
  names
}

// The formula is that of a column after those.
fn tree_of(formula: Str) -> Expr {
  known = names()
  parse(formula, known, own_column: known.columns.size)
}

// Writes a tree with its operators first, and with # for a column.
fn shape(expr: Expr) -> Text {
  head = match expr.form {
    :literal(datum) => return "{datum}"
    :column(column) => return "#{column}"
    :minus => "minus"
    :negation => "not"
    :chain(operators) => operators.map(operator => operator.symbol).join("")
    :builtin(builtin) => copy builtin.word
    :call(function) => "call{function}"
    :total(total) => {
      condition = total.condition.map(column => "?{column}") else ""
      "{total.aggregate.name}:{total.column}{total.keys}{condition}"
    }
  }

  "{head}({expr.operands.map(operand => shape(operand)).join(" ")})"
}

fn parsed(formula: Str) -> Text { shape(tree_of(formula)) }

// Returns the part that's pointed at, and the message.
fn refusal(formula: Str) -> Text {
  _ = tree_of(formula) catch mistake {
    return "{formula[mistake.span.start..mistake.span.end]}|{mistake.message}"
  }

  "accepted"
}

test "operators bind as they do in arithmetic and SQL" {
  expect parsed("a - b + c * 2 / -a") == "-+(#0 #1 */(#2 2 minus(#0)))"
  expect parsed("a-(b+c)") == "-(#0 +(#1 #2))"
  expect parsed("a or not b+1 >= c and a") == "or(#0 and(not(>=(+(#1 1) #2)) #0))"
  expect parsed("a<>b or a!=b or a==b or a<=-b")
    == "ororor(<>(#0 #1) <>(#0 #1) =(#0 #1) <=(#0 minus(#1)))"
}

test "each operator is read in each of its spellings, and a word only if it's whole" {
  operator = each(Operator.all)
  symbol = each(operator.symbol, operator.other_symbol else operator.symbol)
  expect parsed("[a]{each(copy symbol, symbol.upper_ascii())}[b]") == "{operator.symbol}(#0 #1)"
  expect refusal("a order") == `order|expected an operator, but found "order"`
}

test "names ignore case, and go in brackets if they aren't plain words" {
  expect parsed("[unit price] * GRÖßE * [x]]y] * मूल्य") == "***(#3 #4 #5 #7)"
  expect parsed("NOT order Or\n  True") == "or(not(#6) true)"
}

test "calls and literals" {
  expect parsed(`IF (a, rate(), Rate(.50, "say ""hi"""))`)
    == `if(#0 call0() call0(0.50 "say ""hi"""))`
}

test "a mistake is pointed at" {
  expect refusal("") == "|expected a value, but the formula ends"
  expect refusal("a + * b") == `*|expected a value, but found "*"`
  expect refusal("a × b") == `×|expected an operator, but found "×"`
  expect refusal("1e3") == `e3|expected an operator, but found "e3"`
  expect refusal("(a") == `|expected an operator or ")", but the formula ends`
  expect refusal("abs(a,)") == `)|expected a value, but found ")"`
  expect refusal("a + and") == `and|expected a value, but found "and"`
  expect refusal("1.2.3") == "1.2.3|expected a number of at most 1000 digits"
  expect refusal(`a = "b`) == `"b|the closing " is missing`
  expect refusal("a < b < c") == `<|comparisons have to be joined by "and" or "or"`
  expect refusal("a + cost ") == `cost|there's no column named "cost"`
  expect refusal("sqrt(a)") == `sqrt|there's no function named "sqrt"`
}

test "a total's arguments are columns' names" {
  expect parsed("1 + Running_Sum ( a ,[x]]y],\n b )") == "+(1 running_sum:0[5, 1](#0 #5 #1))"
  expect refusal("sum()") == `)|expected a column's name, but found ")"`
  expect refusal("sum(a,") == "|expected a column's name, but the formula ends"
  expect refusal("sum(a") == `|expected "," or ")", but the formula ends`
  expect refusal("sum(a, cost)") == `cost|there's no column named "cost"`
}

test "anything else in a total is pointed at, with advice" {
  argument = each(
    "a * 2",
    "[a] + 1",
    "cost * 2",
    "(a)",
    "-a",
    "1",
    "true",
    `"a, b)"`,
    "max(a, [)]], b])",
    "sum(a)",
    "sqrt(a)",
    "not a",
    "not where",
    "a * where",
  )
  expect refusal(each("sum({argument})", "count(a, {argument} , b)", "sum({argument} where b)"))
    == "{argument}|a total takes only the names of columns: give this a column of its own"
  expect refusal("sum(a where {argument})")
    == "{argument}|a total takes only the names of columns: give the condition a column of its own"
}

test "a total may end with a condition" {
  expect parsed(each("sum(a where b)", "sum([a]Where[b])", "sum(a\nWHERE\tb )"))
    == "sum:0[]?1(#0 #1)"
  expect parsed("count(a, c, [x]]y] where b)") == "count:0[2, 5]?1(#0 #2 #5 #1)"
  expect refusal("sum(a where)") == `)|expected a column's name, but found ")"`
  expect refusal("sum(a where b, c)") == `,|expected ")" after the condition, but found ","`
  expect refusal("sum(a where b where c)")
    == `where|expected ")" after the condition, but found "where"`
  expect refusal("sum(a where late)") == `late|there's no column named "late"`
  expect refusal("abs(a where b)") == `where|expected an operator, "," or ")", but found "where"`

  argument = each("where b", "a whereb", "a [where] b")
  expect refusal(each("sum({argument})", "sum(a, {argument})")).starts_with("{argument}|")
}

test "a column may be called where" {
  expect parsed("where + sum(where, where)") == "+(#8 sum:8[8](#8 #8))"
  expect parsed("sum(where, where where where)") == "sum:8[8]?8(#8 #8 #8)"
}

test "nesting is limited, and length isn't" {
  (open, close) = each(("(", ")"), ("abs(", ")"), ("-", ""), ("not ", ""))
  expect refusal("{open.repeat(64)}a{close.repeat(64)}") == "accepted"
  expect refusal("{open.repeat(65)}a{close.repeat(65)}").ends_with("more than 64 levels deep")
  expect refusal("{open}a{close} or ".repeat(200) + "a") == "accepted"
}

const tokens: List<Text> = [
  "a", "[", "]", "\"", "(", ")", ",", " ", "-", "*", "<", "=", "not", "or", "if", "rate", "1", ".",
  "é", "sum(", "where",
]

test "any text is parsed or refused, with a span that's inside it" (picks: List<u8>, tail: Text) {
  expect not refusal(picks.map(pick => tokens[pick % u8(tokens.size)]).join("") + tail).is_empty()
}
