import ./naming { Names }
import ./parser

// Returns the formula's type, or else the part that's pointed at and the message. Each of the four
// columns is named after its type.
fn checked(formula: Str) -> Text {
  names = Names {
    columns: Map.of(Type.all, each_type => (copy each_type.name, Size(Int(each_type)))),
    functions: Map.of_pairs([("rate", 0)]),
  }

  column_types: List<Type?> = Type.all.map(each_type => some(each_type))
  functions = [Function { name: "rate", parameters: [:text, :date], result_type: :number }]
  tree = parser.parse(formula, names, own_column: column_types.size)
  found = Scope { column_types, functions }.type_of(tree) catch mistake {
    return "{formula[mistake.span.start..mistake.span.end]}|{mistake.message}"
  }

  found.name
}

test "a formula's type comes from its parts" {
  expect checked("-number * rate(text, date + 1)") == "number"
  expect checked("date - date + date") == "date"
  expect checked("not is_missing(text) and boolean = true") == "boolean"
  expect checked(`if(boolean, "a", number > 1, text, coalesce(text, ""))`) == "text"
  expect checked("if(boolean, max(date, date(2027, 1, 6)))") == "date"
  expect checked("round(abs(number), 2)") == "number"
}

test "operands of the wrong type are pointed at" {
  expect checked("1 + 2 + text + 3") == `1 + 2 + text|"+" can't go between a number and text`
  expect checked("-date") == "date|expected a number, but this is a date"
  expect checked("not number") == "number|expected a condition, but this is a number"
  expect checked("rate(date, text)") == "date|expected text, but this is a date"
  expect checked("coalesce(number, text)") == "text|expected a number, but this is text"
  expect checked("date(1, text, 3)") == "text|expected a number, but this is text"
  expect checked("min(boolean, true)").starts_with("boolean|expected a number, text or a date")
}

test "a total takes the types that it can add up or order, and keys of any type" {
  adding = each("sum", "average", "running_sum")
  expect checked("{adding}(number, text, boolean, date, number)") == "number"
  expect checked("{adding}(date)") == "date|expected a number, but this is a date"

  name = each("number", "text", "date")
  expect checked("min(lowest({name}), highest({name}, boolean))") == name
  expect checked("count({name}) + count(boolean)") == "number"
  expect checked("lowest(boolean)").starts_with("boolean|expected a number, text or a date")
}

test "what follows where has to be a condition" {
  expect checked("highest(date, text where boolean)") == "date"
  name = each("number", "text", "date")
  expect checked("count(boolean, boolean where {name})").starts_with("{name}|expected a condition")
}

test "every branch is checked, even one that can't be taken" {
  expect checked("if(true, 1, text)") == "text|expected a number, but this is text"
  expect checked("if(true, 1, 2, 3)") == "2|expected a condition, but this is a number"
  expect checked("if(number, 1)") == "number|expected a condition, but this is a number"
}

test "a call with the wrong number of arguments shows its form" {
  expect checked("rate(text)") == "rate(text)|expected the form rate(text, date)"
  formula =
    each("if(true)", "abs()", "abs(1, 2)", "round(1)", "min(1)", "coalesce(1)", "date(1, 2)")
  expect checked(formula).starts_with("{formula}|expected the form")
}
