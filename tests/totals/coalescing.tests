// What `coalesce` hides when it's around a condition or a total, and the formulas that README.md
// gives instead.

import ../../src/exchange { Value }
import ../helpers { Dataset, ann_and_bo, by_customer, inputs_of, number, text }

fn whole(given: u8?) -> Value { given.map(known => number("{known}")) else :blank }
fn truth(given: Bool?) -> Value { given.map(known => Value.boolean(known)) else :blank }

const safe_overdue = "coalesce(days > 30, false) or coalesce(disputed, false)"

fn owed(overdue: Str, rows: [List<Value>]) -> List<Text> {
  inputs = inputs_of([("amount", :number), ("days", :number), ("disputed", :boolean)])
  Dataset { inputs, rows }.down("sum(amount where overdue)", ["overdue: {overdue}"])
}

test "coalesce around a whole condition drops a disputed invoice, and around each part doesn't" {
  rows: List<List<Value>> = [
    [number("100"), number("40"), :boolean(false)],
    [number("500"), :blank, :boolean(true)],
  ]
  expect owed("coalesce(days > 30 or disputed, false)", rows) == ["100", "100"]
  expect owed(safe_overdue, rows) == ["600", "600"]
}

test "the safe condition keeps each invoice that's known to be old or disputed" (
  invoices: List<(u8, u8?, Bool?)>,
) {
  var total = 0
  for (amount, days, disputed) in invoices {
    if disputed == true or (days is some(known) and known > 30) { total += Int(amount) }
  }

  rows: List<List<Value>> =
    invoices.map(((amount, days, disputed)) => [whole(amount), whole(days), truth(disputed)])
  expect owed(safe_overdue, rows) == List.filled(rows.size, "{total}")
}

const safe_highest =
  "if(count(late, customer where late) = 0, 0, highest(amount, customer where late))"

test "coalesce around a total hides a missing amount, and counting the rows doesn't" {
  var invoices = ann_and_bo
  expect invoices.down(safe_highest) == by_customer("100.10", "0")

  invoices.rows[3][1] = :blank
  expect invoices.down("coalesce(highest(amount, customer where late), 0)")
    == invoices.everywhere("0")
  expect invoices.down(safe_highest) == by_customer("missing_input: amount in 4", "0")

  above = "it needs amount in row 4, which is missing"
  expect invoices.causes_down(safe_highest).map(cause => cause?.message else "")
    == [above, "", above, "it needs amount, which is missing", ""]
}

test "the safe total is a number only if nothing that it needs is missing" (
  invoices: List<(Bool, u8?, Bool?)>,
) {
  rows: List<List<Value>> = invoices.map(((is_ann, amount, late)) => [
    text(if is_ann { "Ann" } else { "Bo" }),
    whole(amount),
    truth(late),
  ])
  drawn = Dataset { ..ann_and_bo, rows }
  causes = drawn.causes_down(safe_highest)
  for row, cell in drawn.down(safe_highest) {
    maybe_late = invoices.filter(((is_ann, _, late)) => is_ann == invoices[row].0 and late != false)
    if maybe_late.any(((_, amount, late)) => amount is none or late is none) {
      expect causes[row] is some(cause) and cause.message.ends_with("which is missing")
    } else {
      expect cell == "{maybe_late.filter_map(((_, amount, _)) => amount).max() else 0}"
    }
  }
}
