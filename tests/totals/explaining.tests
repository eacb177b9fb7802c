// How a total is explained, and which rows it says that it covered.

import ../helpers { Dataset, Explained, ann_and_bo, number, sales }

test "a total is one step, which says what it covered" {
  expect sales.explained("sum(amount, region)", 1) == Explained {
    lines: ["it is 99.70", "  sum(amount, region) -> 99.70, over 2 rows"],
    covered: [some([1, 3])],
  }

  expect sales.explained("(running_sum(amount, region)) / count(cost)", 1) == Explained {
    lines: [
      "it is 12.5",
      "  (running_sum(amount, region)) / count(cost) -> 12.5",
      "    (running_sum(amount, region)) -> 50, over 1 row",
      "    count(cost) -> 4, over 4 rows",
    ],
    covered: [none, some([1]), some([0, 1, 2, 3])],
  }
}

test "a total that's skipped or blank gives no rows" {
  var spoiled = sales
  spoiled.rows[3][1] = number("4x")
  spoiled.rows[2][0] = :blank
  expect spoiled.explained(`if(region = "North", 0, sum(amount))`, 0).lines.last()
    == "    sum(amount) -> skipped"
  expect sales.explained("if(true, 0, sum(cost))", 0) == Explained {
    lines: ["it is 0", "  if(true, 0, sum(cost)) -> 0", "    sum(cost) -> skipped"],
    covered: [none, none],
  }

  damaged = spoiled.explained("sum(amount, region)", 1)
  expect damaged.lines[1] == "  sum(amount, region) -> blank, over 2 rows"
    and damaged.covered == [none]
  expect spoiled.explained("sum(amount, region)", 2).lines[1]
    == "  sum(amount, region) -> blank, over 0 rows"
}

// Checks how the line of a total's only step ends, and the rows that it covered.
fn expect_step(given: Dataset, total: Str, row: Size, ending: Str, covered: List<Size>?) {
  found = given.explained(total, row)
  expect found.lines[1] == "  {total} -> {ending}" and found.covered == [covered]
}

test "an explanation counts just the covered rows, and gives those on request" {
  var invoices = ann_and_bo
  expect_step(invoices, "sum(amount, customer where late)", 2, "149.80, over 2 rows", [0, 3])
  expect_step(invoices, "sum(amount, customer where late)", 1, "0, over 0 rows", [])
  expect_step(invoices, "lowest(amount, customer where late)", 1, "blank, over 0 rows", none)
  expect_step(invoices, "running_sum(amount where late)", 2, "100.10, over 1 row", [0])
  expect_step(invoices, "running_sum(amount where late)", 3, "149.80, over 2 rows", [0, 3])

  invoices.rows[0][1] = :blank
  expect_step(invoices, "count(amount where late)", 4, "1, over 2 rows", [0, 3])
  invoices.rows[0][2] = :blank
  expect_step(invoices, "count(amount where late)", 4, "blank, over 1 row", none)
}
