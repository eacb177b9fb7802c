// When a total is blank, and which cell it blames: an amount, a key, a condition or itself.

import ../../src/exchange { Value }
import ../helpers { ann_and_bo, ann_and_bo_either_way, answer, by_customer, number, sales, text }

test "a missing amount makes its totals missing, and a damaged one makes them errors" {
  var spoiled = sales
  spoiled.rows[1][1] = :blank
  gone = "missing_input: amount in 2"
  expect spoiled.down("sum(amount)") == spoiled.everywhere(gone)
  expect spoiled.down("count(amount)") == spoiled.everywhere("3")
  expect spoiled.down("sum(amount, region)") == ["100.30", gone, "100.30", gone]
  expect spoiled.down("running_sum(amount)") == ["100.10", gone, gone, gone]
  expect spoiled.down("sum(known)", ["known: coalesce(amount, 0)"]) == spoiled.everywhere("150.00")

  spoiled.rows[3][1] = number("4x")
  bad = "bad_input: amount in 4"
  expect spoiled.down(each("coalesce(sum(amount), 0)", "count(amount)")) == spoiled.everywhere(bad)
  expect spoiled.down(`if(region = "North", 0, sum(amount))`) == ["0", bad, "0", bad]
}

test "a covered row's amount is still needed" {
  var invoices = ann_and_bo_either_way()
  invoices.rows[3][1] = :blank
  expect invoices.down("sum(amount where late)")
    == invoices.everywhere("missing_input: amount in 4")
  expect invoices.down("count(amount where late)") == invoices.everywhere("1")
}

test "a missing key leaves its row in no group, and a damaged one spoils every group" {
  var spoiled = sales
  spoiled.rows[2][0] = :blank
  expect spoiled.down("sum(amount)") == spoiled.everywhere("200.00")
  expect spoiled.down("sum(amount, region)")
    == ["100.10", "99.70", "missing_input: region in 3", "99.70"]
  expect spoiled.down("sum(amount, area)", [`area: coalesce(region, "(none)")`])
    == ["100.10", "99.70", "0.20", "99.70"]

  spoiled.rows[2][0] = number("1")
  bad = "bad_input: region in 3"
  expect spoiled.down("sum(amount, region)") == spoiled.everywhere(bad)
  expect spoiled.down("running_sum(amount, region)") == ["100.10", "50", bad, bad]
}

test "groups are formed from every row, even one that's left out" {
  var invoices = ann_and_bo
  invoices.rows[1][0] = :blank
  invoices.rows[1][2] = each(Value.boolean(false), :blank)
  expect invoices.down("sum(amount, customer where late)")
    == ["149.80", "missing_input: customer in 2", "149.80", "149.80", "0"]

  invoices.rows[1][0] = number("1")
  expect invoices.down("sum(amount, customer where late)")
    == invoices.everywhere("bad_input: customer in 2")
}

test "a missing condition doesn't count as false, unless a formula says so" {
  var invoices = ann_and_bo_either_way()
  invoices.rows[2][2] = :blank
  gone = "missing_input: late in 3"
  expect invoices.down("{each("sum", "count", "average", "lowest", "highest")}(amount where late)")
    == invoices.everywhere(gone)
  expect invoices.down("sum(amount, customer where late)") == by_customer(gone, "0")
  expect invoices.down("running_sum(amount where late)") == ["100.10", "100.10", gone, gone, gone]
  expect invoices.down("sum(amount where known)", ["known: coalesce(late, false)"])
    == invoices.everywhere("149.80")
}

test "an error in a condition or a covered amount comes before a missing one, and isn't hidden" {
  var invoices = ann_and_bo
  invoices.rows[0][each(1, 2)] = :blank
  (column, name) = each((1, "amount"), (2, "late"))
  invoices.rows[3][column] = text("?")
  expect invoices.down("coalesce(sum(amount, customer where late), 0)")
    == by_customer("bad_input: {name} in 4", "0")
}

test "a total that's missing for want of rows is its own cause" {
  formula = "{each("average", "lowest", "highest")}(amount, customer where late)"
  cause = try ann_and_bo_either_way().causes_down(formula)[1]
  expect cause.path == [3] and cause.rows == [1]
  expect cause.message == "it has no true condition in {formula}: no row met the condition"
}

test "a blank total is traced to its row, which is named wherever the path moves" {
  var spoiled = sales
  spoiled.rows[2][2] = :blank
  report = sales.compile(["part: profit / total", "total: sum(profit)", "profit: amount - cost"])
  filled = report.fill_table(spoiled.rows, answer)

  cause = try report.why_blank_in(filled, 0, 3)
  expect cause.path == [3, 4, 5, 2] and cause.rows == [0, 0, 2, 2]
  expect cause.message
    == "part needs total, which needs profit in row 3, which needs cost, which is missing"
  expect report.why_blank_in(filled, 2, 4)?.message
    == "total needs profit, which needs cost, which is missing"
}
