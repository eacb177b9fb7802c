import ../columns { Report }
import ../src/checker { Function }
import ../src/exchange { Answer, Day, Value }
import ../src/plan { Formula, Input, Problem }
import ../src/syntax { Span }

// Compiles definitions such as "margin: price - cost", beside five inputs and two functions.
pub fn compile(definitions: [Str]) -> Report {
  inputs = [
    Input { name: "price", value_type: :number },
    Input { name: "cost", value_type: :number },
    Input { name: "currency", value_type: :text },
    Input { name: "paid", value_type: :boolean },
    Input { name: "due", value_type: :date },
  ]
  functions = [
    Function { name: "rate", parameters: [:text], result_type: :number },
    Function { name: "today", parameters: [], result_type: :date },
  ]
  Report.compile(inputs, formulas_of(definitions), functions)
}

pub fn formulas_of(definitions: [Str]) -> List<Formula> {
  definitions.map(definition => {
    (name, text) = definition.cut_text(": ")
    Formula { name, text: text else panic("a definition has a colon") }
  })
}

pub fn number(digits: Str) -> Value { :number(copy digits.bytes) }
pub fn text(words: Str) -> Value { :text(copy words.bytes) }
pub fn date(year: Int, month: Int, day: Int) -> Value { :date(Day { year, month, day }) }

// An unpaid invoice that was due on the first of December.
pub fn invoice(
  price: Value = number("80.00"),
  cost: Value = number("60.00"),
  currency: Value = text("EUR"),
  paid: Value = :boolean(false),
  due: Value = date(2026, 12, 1),
) -> List<Value> {
  [price, cost, currency, paid, due]
}

// The two functions of `compile`. Each currency but EUR gets another kind of blank from `rate`.
pub fn answer(function: Size, arguments: [Value]) -> Answer {
  if function == 1 { return :value(date(2027, 1, 6)) }
  if arguments == [text("EUR")] { return :value(number("1.10")) }
  if arguments == [text("XXX")] { return :failed(copy "the service is down".bytes) }
  if arguments == [text("BAD")] { return :value(text("1.10")) }
  :value(:blank)
}

// What becomes of a formula.
pub type Reading = computed(Value) | refused(List<Problem>)

// Works out the formula of a column called `a`, beside inputs that have these names and values.
// Each value is a number or a date.
pub fn reading_beside(cells: [(Text, Value)], formula: Str) -> Reading {
  inputs = cells.map(((name, value)) => Input {
    name,
    value_type: if value is :date(_) { :date } else { :number },
  })

  report = Report.compile(inputs, [Formula { name: "a", text: formula }], []) catch refusal {
    return :refused(refusal.problems)
  }

  :computed(report.fill(cells.map(((_, value)) => value), answer).value(cells.size))
}

// The reading of a formula that has a syntax mistake.
pub fn syntax_mistake(start: Size, end: Size, message: Str) -> Reading {
  :refused([Problem { kind: :bad_syntax, name: "a", span: Span { start, end }, message }])
}
