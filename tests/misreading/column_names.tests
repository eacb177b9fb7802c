// Columns whose names are numbers, such as one for each year.

import ../helpers { Reading, answer, number, one_row, syntax_mistake, text }

const years = one_row([("2026", number("900")), ("2025", number("400"))])
const no_inputs = one_row([])

pub fn name_at(start: Size, name: Str) -> Reading {
  syntax_mistake(
    start,
    start + name.size,
    "a column has this name: write [{name}] for the column, or 0{name} for the number",
  )
}

test "a number that names a column is refused, with both ways out" {
  expect years.reading_of("2026 - 2025") == name_at(0, "2026")
  expect years.reading_of("[2026] - 2025") == name_at(9, "2025")
  expect years.reading_of("date(2026, 1, 6)") == name_at(5, "2026")
  expect years.reading_of("sum(2026)") == name_at(4, "2026")
}

test "a total's argument is told to use brackets only if it's just that number" {
  expect years.reading_of("sum([2026], 2025 )") == name_at(12, "2025")
  expect years.reading_of("sum([2026] where 2025)") == name_at(17, "2025")

  argument = each("2024", "2026 * 2", "-5", "1.2.3", "2027-01-06")
  oddly_named = one_row([("2026", number("1")), ("-5", number("1")), ("1.2.3", number("1"))])
  expect oddly_named.reading_of("sum({argument})") is :refused([problem])
    and problem.message.starts_with("a total takes only the names of columns")
}

test "brackets give the column, and any other spelling gives the number" {
  expect years.reading_of("[2026] - [2025]") == :computed(number("500"))
  expect years.reading_of("[2026] - 02025") == :computed(number("-1125"))
  expect years.reading_of("2026.0 - 2024") == :computed(number("2.0"))
  expect years.reading_of(`"2026"`) == :computed(text("2026"))
  expect no_inputs.reading_of("2026 - 2025") == :computed(number("1"))
}

const payment = one_row([("year", number("2026")), ("amount", number("70"))])
const by_year: List<Str> = ["2026: if(year = 2026, amount, 0)", "2025: if(year = 2025, amount, 0)"]

test "a formula may use the number that's its own name" {
  row = payment.compile(by_year + ["change: [2026] - [2025]"]).fill(payment.rows[0], answer)
  expect [2, 3, 4].map(column => row.value(column)) == [number("70"), number("0"), number("70")]
}

test "a formula's name counts too, wherever it's defined" {
  change: List<Str> = ["change: 2026 - 2025"]
  expect payment.problems_in(each(by_year + change, change + by_year)) is [problem]
    and (problem.name, problem.kind) == ("change", :bad_syntax)
}

// Several of these are the same number, and some are another with a zero in front.
const numbers: List<Text> = [
  "0", "00", "7", "07", "007", "2026", "02026", "1.5", "1.50", ".5", "0.5", "7.",
]

// A number may go in place of each #.
const places: List<Text> = [
  "#",
  "-#",
  "(#)*3",
  "3-#-3",
  "max(-3.5,#)",
  "if(false, #, 3)",
  "if(not # = 3,\n#)",
]

// What, if anything, has one of those numbers as its name.
type Owner = nothing | input | spaced_input | formula

// Works out a column called `own`. Every other column holds 900.
fn reading_among(owners: [Owner], own: Str, formula: Str) -> Reading {
  var inputs = List<Text>(), formulas = List<Text>()
  for at, name in numbers {
    if name == own { continue }
    match owners[at] {
      :nothing => {}
      :input => inputs.push(name)
      :spaced_input => inputs.push(" {name}\u{a0}")
      :formula => formulas.push("{name}: 900")
    }
  }

  beside = one_row(inputs.map(name => (name[..], number("900"))))
  beside.reading_of(formula, own, formulas.map(definition => definition[..]))
}

// What a message has between these two phrases.
fn between(message: Str, before: Str, after: Str) -> Text {
  (message.cut_text(before).1 else panic("{message} lacks {before}")).cut_text(after).0
}

test "a number is refused just when it's another column's name, and both ways out work" (
  owners: [Owner; 12],
  pick: u8,
) {
  own = numbers.get(Int(pick) % 16) else "a"
  for at, digits in numbers {
    for place in places {
      formula = place.replace("#", digits)
      reading = reading_among(owners, own, formula)
      if owners[at] == :nothing or digits == own {
        expect reading is :computed(_) and reading == no_inputs.reading_of(formula)
        continue
      }

      expect reading is :refused([_])
      :refused([problem]) = reading else return
      expect (problem.kind, problem.name) == (:bad_syntax, own)
      expect problem.span.start == place.find('#') and problem.span.within(formula) == digits

      as_column = between(problem.message, "write ", " for the column")
      expect reading_among(owners, own, place.replace("#", as_column))
        == no_inputs.reading_of(place.replace("#", "900"))

      as_number = between(problem.message, ", or ", " for the number")
      expect reading_among(owners, own, place.replace("#", as_number))
        == no_inputs.reading_of(formula)
    }
  }
}
