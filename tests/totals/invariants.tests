// The rules that totals must always keep, tried on random tables without the model.

import random
import ../../src/exchange { Value }
import ../../src/number as numbers { Number }
import ../../src/syntax { Aggregate }
import ../drawing { Drawer }
import ../helpers { Dataset, answer, inputs_of, number, text }

// The tests draw their own rows for this.
const ledger = Dataset {
  inputs: inputs_of([("amount", :number), ("year", :number), ("region", :text)]),
}

// The first three are one year, and the last two another.
const years: List<Text> = ["10", "10.0", "+010.00", "0", "-0.0"]

// Returns each row, and a number that's the same just for those in one group.
fn Drawer.sales(edit self) -> List<(List<Value>, Int)> {
  List.filled_by(1 + @below(12), _ => {
    (year, region) = (@below(years.size), @below(3))
    inputs: List<Value> = [
      @value(:number).as_value(),
      number(years[year]),
      text(["", "a", "A"][region]),
    ]
    (inputs, 2 * region + year / 3)
  })
}

fn exact(cell: Value) -> Number? {
  :number(digits) = cell else return none
  Number.read(digits)
}

// This cuts across the groups.
const positive = "positive: amount > 0"

test "the subtotals add up to the grand total, to the last place" {
  ending = each("", " where positive")
  report = ledger.compile([
    "sub: sum(amount, year, region{ending})",
    "grand: sum(amount{ending})",
    positive,
  ])
  var checked = 0
  for seed in 0..1000 {
    var drawer = Drawer { rng: random.new(u64(seed)) }
    sales = drawer.sales()
    filled = report.fill_table(sales.map(sale => sale.0), answer)

    var subtotals = Map<Int, Number?>()
    for row, (_, group) in sales { subtotals[group] = exact(filled.value(row, 3)) }

    // Some sums have too many digits.
    grand = exact(filled.value(0, 4)) else continue
    if subtotals.values().has(none) { continue }

    var sum = Number.whole(0)
    for subtotal in subtotals.values() { sum = sum.plus(try subtotal) }
    expect sum == grand
    checked += 1
  }

  expect checked > 800
}

// A few cells are missing or damaged.
fn Drawer.spoiled_sales(edit self) -> List<List<Value>> {
  var rows = @sales().map(sale => sale.0)
  for _ in 0..@below(4) {
    (row, column) = (@below(rows.size), @below(3))
    rows[row][column] = if @below(3) > 0 { :blank } else { :boolean(true) }
  }

  rows
}

test "reordering the rows changes no total, and no missing one into an error" (seed: u64) {
  var drawer = Drawer { rng: random.new(seed) }
  rows = drawer.spoiled_sales()
  var order = List.filled_by(rows.size, row => row)
  drawer.rng.shuffle(edit order)

  for aggregate in Aggregate.all.filter(other => other != :running_sum) {
    for arguments in [
      "amount",
      "year",
      "amount, region",
      "amount, region, year",
      "year where positive",
      "year, region where positive",
    ] {
      report = ledger.compile([
        "a: {aggregate.name}({arguments})",
        "b: is_missing(a)",
        "c: highest(a, year)",
        positive,
      ])
      before = report.fill_table(rows, answer)
      after = report.fill_table(order.map(row => rows[row]), answer)
      for now, was in order {
        for column in 3..6 { expect after.value(now, column) == before.value(was, column) }
      }
    }
  }
}

test "a blank total blames only cells that are at fault, until they've all been mended" (
  seed: u64,
) {
  var drawer = Drawer { rng: random.new(seed) }
  spoiled = drawer.spoiled_sales()
  ending = each("", " where positive")
  for aggregate in Aggregate.all {
    report = ledger.compile([
      "a: {aggregate.name}(copied, region, year{ending})",
      "copied: amount",
      positive,
    ])
    for row in 0..spoiled.size {
      var rows = copy spoiled
      while report.why_blank_in(report.fill_table(rows, answer), row, 3) is some(cause)
          and cause.reason != :too_many_digits {
        if not ending.is_empty() and cause.reason == :no_condition_held { break }

        (at, column) = (try cause.rows.last(), try cause.path.last())
        expect rows[at][column]
          == if cause.reason == :missing_input { :blank } else { :boolean(true) }

        // A missing key only matters in its own row, and a running sum never looks below.
        expect at == row or column == 0 or cause.reason == :bad_input
        expect at <= row or aggregate != :running_sum
        rows[at][column] = if column == 2 { text("a") } else { number("10") }
      }
    }
  }
}

test "the amount of a row that's left out changes no total, cause or explanation" (seed: u64) {
  var drawer = Drawer { rng: random.new(seed) }
  rows = drawer.spoiled_sales()
  var changed = copy rows
  for edit row in changed {
    if exact(row[1]) is some(year) and not year.units.is_zero() { continue }

    choices: List<Value> = [:blank, drawer.unusable(:number), drawer.value(:number).as_value()]
    row[0] = choices[drawer.below(3)]
  }

  for aggregate in Aggregate.all {
    for arguments in ["amount", "amount, region"] {
      report = ledger.compile(["a: {aggregate.name}({arguments} where dated)", "dated: year <> 0"])
      (before, after) = (report.fill_table(rows, answer), report.fill_table(changed, answer))
      for row in 0..rows.size {
        expect report.explain_in(after, row, 3) == report.explain_in(before, row, 3)
      }
    }
  }
}
