// Works out a total for every row of a table at once, so that each row is counted only once.

import ./grouping { Grouping }
import ./row { Row }
import ./syntax { Total }
import ./tally { Tally, Verdict }

// The totals that have been worked out. Formulas that have the same total share it.
pub type Totals = Map<Total, Totaled>

pub const no_totals = Totals()

// Each group has one verdict, or for a running sum, one for each of its rows.
pub type Totaled { is_running: Bool, grouping: Grouping, verdicts: List<List<Verdict>> }

// The total's columns have to have been worked out.
pub fn Totaled.of(total: Total, rows: [Row]) -> Totaled {
  is_running = total.aggregate == :running_sum
  grouping = Grouping.of(total, rows)
  verdicts = grouping.groups.map(members => verdicts_down(total, members, rows))
  Totaled { is_running, grouping, verdicts }
}

fn verdicts_down(total: Total, members: [Size], rows: [Row]) -> List<Verdict> {
  is_running = total.aggregate == :running_sum
  var tally = Tally(total.aggregate), verdicts = List<Verdict>()
  for row in members {
    tally.add(row, total.column, rows[row].cell(total.column))
    if is_running { verdicts.push(tally.verdict()) }
  }

  if is_running { verdicts } else { [tally.verdict()] }
}

pub fn Totaled.verdict(self, row: Size) -> Verdict {
  claim result == @verdict_at(row)

  match @grouping.seats[row] {
    :member(group, position) => @verdicts[group][if @is_running { position } else { 0 }]
    :ungrouped(culprit) => :spoiled(culprit)
  }
}

// The rows that this row's total covers, from the top down. A row that's in no group has none.
pub fn Totaled.covered(self, row: Size) -> [Size] {
  match @grouping.seats[row] {
    :member(group, position) if @is_running => @grouping.groups[group][..position + 1]
    :member(group, _) => @grouping.groups[group]
    :ungrouped(_) => []
  }
}

// This is none if the table has no such row.
pub spec fn Totaled.verdict_at(self, row: Int) -> Verdict? {
  match try @grouping.seats.get(row) {
    :member(group, position) =>
      try (try @verdicts.get(group)).get(if @is_running { position } else { 0 })
    :ungrouped(culprit) => :spoiled(culprit)
  }
}
