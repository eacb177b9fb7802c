// Works out a total for every row of a table at once, so that each row is counted only once.
//
// A `Total` is what a formula asks for, such as `sum(amount, region)`, and its `Breakdown` is the
// answer in each row. To make one, a `Grouping` puts the rows into groups, and a `Tally` goes down
// each group and gives a `Verdict`.

part specs/totaling, proofs/totaling

import ./evaluator { Outcome }
import ./grouping { Grouping }
import ./row { Row }
import ./syntax { Total }
import ./tally { Entry, Tally, Verdict }

// The totals that have been worked out. Formulas that have the same total share it.
pub type Breakdowns = Map<Total, Breakdown>

pub const no_breakdowns = Breakdowns()

// Each group has one verdict, or for a running sum, one for each of its rows. If the total has a
// condition, `met` has the rows of each group where that's true.
pub type Breakdown {
  is_running: Bool,
  grouping: Grouping,
  verdicts: List<List<Verdict>>,
  met: List<List<Size>>?,
}

// The total's columns have to have been worked out.
pub fn Breakdown.of(total: Total, rows: [Row]) -> Breakdown {
  claim result.is_of(total, rows)

  is_running = total.aggregate == :running_sum
  grouping = Grouping.of(total, rows)
  verdicts = grouping.groups.map(members => verdicts_down(total, members, rows))
  met = total.condition.map(_ => {
    grouping.groups.map(members => members.filter(row => meets(total, rows[row])))
  })

  Breakdown { is_running, grouping, verdicts, met }
}

fn verdicts_down(total: Total, members: [Size], rows: [Row]) -> List<Verdict> {
  claim are_verdicts_on(result, total, members, rows)

  is_running = total.aggregate == :running_sum
  var tally = Tally(total.aggregate), verdicts = List<Verdict>()
  for done, row in members {
    invariant tally.aggregate == total.aggregate
      and tally.entries == entries_of(total, members[..done], rows)
    invariant every at in members[..done] { is_worked_out(total, at, rows) }
    invariant if is_running { verdicts.size == done }

    if meets(total, rows[row]) {
      tally.add(row, total.column, rows[row].cell(total.column))
    } else if total.condition is some(column) and rows[row].cell(column) is :blank(_) {
      // Leaving this row out would count its blank as false.
      tally.add(row, column, rows[row].cell(column), is_condition: true)
    }

    if is_running { verdicts.push(tally.verdict()) }
  }

  if is_running { verdicts } else { [tally.verdict()] }
}

fn meets(total: Total, row: Row) -> Bool {
  column = total.condition else return true
  row.cell(column) is :known(:boolean(true))
}

pub fn Breakdown.verdict(self, row: Size) -> Verdict {
  claim result == @verdict_at(row)

  match @grouping.seats[row] {
    :member(group, position) => @verdicts[group][if @is_running { position } else { 0 }]
    :ungrouped(culprit) => :spoiled(culprit)
  }
}

// The rows that this row's total covers, from the top down. A row that's in no group has none.
pub fn Breakdown.covered(self, row: Size) -> [Size] {
  :member(group, _) = @grouping.seats[row] else return []
  members = if @met is some(met) { met[group][..] } else { @grouping.groups[group][..] }
  if @is_running { members[..members.partition_point(at => at <= row)] } else { members }
}
