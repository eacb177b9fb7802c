// What each total comes to, with and without keys and `where`.

import ../../src/exchange { Value }
import ../helpers {
  Dataset, ann_and_bo, ann_and_bo_either_way, by_customer, inputs_of, number, sale, sales, text,
}

test "a total covers the table, or this row's group" {
  expect sales.down("sum(amount)") == sales.everywhere("200.00")
  expect sales.down("count(region)") == sales.everywhere("4")
  expect sales.down("lowest(amount)") == sales.everywhere("0.20")
  expect sales.down("highest(region)") == sales.everywhere(`"South"`)
  expect sales.down("sum(amount, region)") == ["100.30", "99.70", "100.30", "99.70"]
  expect sales.down("average(amount, region)") == ["50.15", "49.85", "50.15", "49.85"]
  expect sales.down("highest(amount, region)") == ["100.10", "50", "100.10", "50"]
  expect sales.down("running_sum(amount)") == ["100.10", "150.10", "150.30", "200.00"]
  expect sales.down("running_sum(amount, region)") == ["100.10", "50", "100.30", "99.70"]
}

test "a total's columns may be computed, and may use totals" {
  share = "round(100 * amount / sum(amount), 1)"
  expect sales.down(share) == ["50.1", "25.0", "0.1", "24.9"]
  expect sales.down("sum(share)", ["share: {share}"]) == sales.everywhere("100.1")
  expect sales.down("count(amount, region, big)", ["big: amount >= 50"]) == sales.everywhere("1")

  k = `k: if(region = "North", 1.5, 1.50)`
  expect sales.down("sum(amount, k)", [k]) == sales.everywhere("200.00")
  expect sales.down("lowest(k)", [k]) == sales.everywhere("1.50")
}

test "running sums can share out an amount so that the rounded shares add up" {
  a: List<Value> = [text("A"), number("10"), number("100.00")]
  shipments = Dataset {
    inputs: inputs_of([("invoice", :text), ("amount", :number), ("freight", :number)]),
    rows: [a, [text("B"), number("5"), number("7.50")], a, a],
  }

  to_here = "round(freight * running_sum(amount, invoice) / sum(amount, invoice), 2)"
  above = "round(freight * (running_sum(amount, invoice) - amount) / sum(amount, invoice), 2)"
  expect shipments.down("{to_here} - {above}") == ["33.33", "7.50", "33.34", "33.33"]
  expect shipments.down("sum(share, invoice)", ["share: {to_here} - {above}"])
    == ["100.00", "7.50", "100.00", "100.00"]
}

test "only a sum's final answer is held to 1,000 digits" {
  n = "9".repeat(1000)
  huge = Dataset { ..sales, rows: [sale("", n), sale("", n), sale("", "-{n}")] }
  expect huge.down("sum(amount)") == [n, n, n]
  expect huge.down("running_sum(amount)") == [n, "too_many_digits: it in 2", n]
}

test "a total covers just the rows where its condition is true, and needs no other amount" {
  invoices = ann_and_bo_either_way()
  expect invoices.down("sum(amount where late)") == invoices.everywhere("149.80")
  expect invoices.down("count(amount where late)") == invoices.everywhere("2")
  expect invoices.down("average(amount where late)") == invoices.everywhere("74.90")
  expect invoices.down("lowest(amount where late)") == invoices.everywhere("49.7")
  expect invoices.down("highest(amount where late)") == invoices.everywhere("100.10")
}

test "a row that's left out gets its group's total, and a group may have no row that's covered" {
  invoices = ann_and_bo_either_way()
  expect invoices.down("sum(amount, customer where late)") == by_customer("149.80", "0")
  expect invoices.down("count(amount, customer where late)") == by_customer("2", "0")
  expect invoices.down("average(amount, customer where late)")
    == ["74.90", "no_condition_held: it in 2", "74.90", "74.90", "no_condition_held: it in 5"]
  expect invoices.down("coalesce(highest(amount, customer where late), 0)")
    == by_customer("100.10", "0")
}

test "a running sum stands still in a row that's left out" {
  invoices = ann_and_bo_either_way()
  expect invoices.down("running_sum(amount where late)")
    == ["100.10", "100.10", "100.10", "149.80", "149.80"]
  expect invoices.down("running_sum(amount, customer where late)")
    == ["100.10", "0", "100.10", "149.80", "0"]
}

test "a condition may be computed from totals, or be called where" {
  expect ann_and_bo.down("sum(amount where big)", ["big: amount > average(amount)"])
    == ann_and_bo.everywhere("199.80")
  expect ann_and_bo.down("sum(amount WHERE where)", ["where: late"])
    == ann_and_bo.everywhere("149.80")
  expect ann_and_bo.down("sum(amount, where)", ["where: late"])
    == ["149.80", "80.20", "80.20", "149.80", "80.20"]
}

test "totals that differ only in their conditions are kept apart" {
  expect ann_and_bo.down("sum(amount) - sum(amount where late) - sum(amount where prompt)", [
    "prompt: not late",
  ]) == ann_and_bo.everywhere("0.00")
}
