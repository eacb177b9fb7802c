// What `coalesce` hides when it's around a condition or a total, and the formulas that README.md
// gives instead.

import ../columns { Report }
import ../src/exchange { Value }
import ../src/plan { Input }
import ./helpers { answer, formulas_of, number, text }

// Returns the first formula's cell in each row. A blank shows its cause.
fn down(inputs: [Input], definitions: [Str], rows: [List<Value>]) -> List<Text> {
  report = Report.compile(inputs, formulas_of(definitions), [])
  filled = report.fill_table(rows, answer)
  List.filled_by(rows.size, row => match filled.value(row, inputs.size) {
    :number(digits) => digits.utf8_lossy()
    _ => (report.why_blank_in(filled, row, inputs.size) else panic("a blank has a cause")).message
  })
}

fn whole(given: u8?) -> Value { given.map(known => number("{known}")) else :blank }
fn truth(given: Bool?) -> Value { given.map(known => Value.boolean(known)) else :blank }

const safe_overdue = "coalesce(days > 30, false) or coalesce(disputed, false)"

fn owed(overdue: Str, rows: [List<Value>]) -> List<Text> {
  inputs = [
    Input { name: "amount", value_type: :number },
    Input { name: "days", value_type: :number },
    Input { name: "disputed", value_type: :boolean },
  ]
  definition = "overdue: {overdue}"
  down(inputs, ["it: sum(amount where overdue)", definition], rows)
}

test "coalesce around a whole condition drops a disputed invoice, and around each part doesn't" {
  rows: List<List<Value>> = [
    [number("100"), number("40"), :boolean(false)],
    [number("500"), :blank, :boolean(true)],
  ]
  expect owed("coalesce(days > 30 or disputed, false)", rows) == ["100", "100"]
  expect owed(safe_overdue, rows) == ["600", "600"]
}

test "the safe condition keeps each invoice that's known to be old or disputed" (
  invoices: List<(u8, u8?, Bool?)>,
) {
  var total = 0
  for (amount, days, disputed) in invoices {
    if disputed == true or (days is some(known) and known > 30) { total += Int(amount) }
  }

  rows: List<List<Value>> =
    invoices.map(((amount, days, disputed)) => [whole(amount), whole(days), truth(disputed)])
  expect owed(safe_overdue, rows) == List.filled(rows.size, "{total}")
}

const safe_highest =
  "if(count(late, customer where late) = 0, 0, highest(amount, customer where late))"

fn by_customer(formula: Str, rows: [List<Value>]) -> List<Text> {
  inputs = [
    Input { name: "customer", value_type: :text },
    Input { name: "amount", value_type: :number },
    Input { name: "late", value_type: :boolean },
  ]
  definition = "it: {formula}"
  down(inputs, [definition], rows)
}

test "coalesce around a total hides a missing amount, and counting the rows doesn't" {
  var rows: List<List<Value>> = [
    [text("Ann"), number("100.10"), :boolean(true)],
    [text("Bo"), number("50"), :boolean(false)],
    [text("Ann"), number("0.20"), :boolean(false)],
    [text("Ann"), number("49.7"), :boolean(true)],
  ]
  expect by_customer(safe_highest, rows) == ["100.10", "0", "100.10", "100.10"]

  rows[3][1] = :blank
  expect by_customer("coalesce(highest(amount, customer where late), 0)", rows)
    == ["0", "0", "0", "0"]

  above = "it needs amount in row 4, which is missing"
  expect by_customer(safe_highest, rows) == [above, "0", above, "it needs amount, which is missing"]
}

test "the safe total is a number only if nothing that it needs is missing" (
  invoices: List<(Bool, u8?, Bool?)>,
) {
  rows: List<List<Value>> = invoices.map(((is_ann, amount, late)) => [
    text(if is_ann { "Ann" } else { "Bo" }),
    whole(amount),
    truth(late),
  ])
  for row, cell in by_customer(safe_highest, rows) {
    maybe_late = invoices.filter(((is_ann, _, late)) => is_ann == invoices[row].0 and late != false)
    if maybe_late.any(((_, amount, late)) => amount is none or late is none) {
      expect cell.ends_with("which is missing")
    } else {
      expect cell == "{maybe_late.filter_map(((_, amount, _)) => amount).max() else 0}"
    }
  }
}
