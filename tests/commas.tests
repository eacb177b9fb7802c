// Which commas part two arguments, and which are refused as thousands separators.

import ../columns { Report }
import ../src/exchange { Value }
import ../src/plan { Formula, Input, Problem }
import ../src/syntax { Span }
import ./helpers { answer, number, text }

type Reading = computed(Value) | refused(List<Problem>)

// `price` is 250.00, `q1` is 5, and the column named `1,000` is 7.
fn reading_of(formula: Str) -> Reading {
  inputs = ["price", "q1", "1,000"].map(name => Input { name, value_type: :number })
  report = Report.compile(inputs, [Formula { name: "a", text: formula }], []) catch refusal {
    return :refused(refusal.problems)
  }

  :computed(report.fill([number("250.00"), number("5"), number("7")], answer).value(3))
}

fn refused_at(comma: Size) -> Reading {
  :refused([
    Problem {
      kind: :bad_syntax,
      name: "a",
      span: Span { start: comma, end: comma + 1 },
      message: "this looks like a thousands separator: leave the comma out, or put a space after it",
    },
  ])
}

test "a thousands separator is refused, with advice" {
  expect reading_of("min(price, 1,000)") == refused_at(12)
  expect reading_of("min(price, 1,500)") == refused_at(12)
  expect reading_of("if(price > 100, 2,500.00)") == refused_at(17)
  expect reading_of("min(price, 1,00,000)") == refused_at(15)
  expect reading_of("price * 1,000") == refused_at(9)
}

test "any other comma parts two arguments" {
  expect reading_of("min(price, 1, 500)") == :computed(number("1"))
  expect reading_of(each("max(0,100)", "max(1.5,100)", "max(q1,100)")) == :computed(number("100"))
  expect reading_of("max(1,1000)") == :computed(number("1000"))
  expect reading_of("max(1,5)") == :computed(number("5"))
  expect reading_of("round(price * 100,2)") == :computed(number("25000.00"))
}

test "a comma in quotes or brackets is left alone" {
  expect reading_of(`"1,000"`) == :computed(text("1,000"))
  expect reading_of("[1,000]") == :computed(number("7"))
}
