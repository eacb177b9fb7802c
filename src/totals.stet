// Works out a total for every row of a table at once, so that each row is counted only once.
//
// A `Total` is what a formula asks for, such as `sum(amount, region)`, and its `Breakdown` is the
// answer in each row. To make one, a `Grouping` puts the rows into groups, and a `Tally` goes down
// each group and gives a `Verdict`.

part specs/totaling, proofs/totaling

import ./evaluator { Blank, Outcome }
import ./grouping { Grouping, Seat }
import ./row { Row }
import ./syntax { Total }
import ./tally { Entry, Tally, Verdict }

// The totals that have been worked out. Formulas that have the same total share it.
pub type Breakdowns = Map<Total, Breakdown>

pub const no_breakdowns = Breakdowns()

// `seats` says which group each row is in, and the other lists have an item for each group. A group
// has one verdict, or for a running sum, one for each of its rows. `grouping` is for proofs.
pub type Breakdown {
  is_running: Bool,
  seats: List<Seat>,
  verdicts: List<List<Verdict>>,
  covered_rows: List<List<Size>>,
  grouping: ProofOnly<Grouping>,
}

// What a total does with a row of its group. It's `undecided` if the condition, in that column, is
// blank.
type Coverage = covered | left_out | undecided(Size, read Blank)

fn coverage(total: Total, row: Row) -> Coverage {
  column = total.condition else return :covered
  match row.cell(column) {
    :known(:boolean(true)) => :covered
    :known(_) => :left_out
    :blank(blank) => :undecided(column, blank)
  }
}

// The total's columns have to have been worked out.
pub fn Breakdown.of(total: Total, rows: [Row]) -> Breakdown {
  claim result.is_of(total, rows)

  grouping = Grouping.of(total, rows)
  spec whole = grouping
  Grouping { seats, groups } = take grouping
  Breakdown {
    is_running: total.aggregate == :running_sum,
    seats,
    verdicts: groups.map(members => verdicts_down(total, members, rows)),
    covered_rows: only_covered(total, groups, rows),
    grouping: proof_only(whole),
  }
}

fn verdicts_down(total: Total, members: [Size], rows: [Row]) -> List<Verdict> {
  claim are_verdicts_on(result, total, members, rows)

  is_running = total.aggregate == :running_sum
  var tally = Tally(total.aggregate), verdicts = List<Verdict>()
  for done, row in members {
    invariant tally.aggregate == total.aggregate
      and tally.entries == entries_of(total, members[..done], rows)
    invariant every at in members[..done] { is_worked_out(total, at, rows) }
    invariant if is_running { verdicts.size == done }

    match coverage(total, rows[row]) {
      :covered => tally.add(row, total.column, rows[row].cell(total.column))
      :left_out => {}
      :undecided(column, blank) => tally.add_blank_condition(row, column, blank)
    }

    if is_running { verdicts.push(tally.verdict()) }
  }

  if is_running { verdicts } else { [tally.verdict()] }
}

fn only_covered(total: Total, take groups: List<List<Size>>, rows: [Row]) -> List<List<Size>> {
  if total.condition is none { return groups }

  for edit members in groups {
    members.retain(row => coverage(total, rows[row]) is :covered)
  }

  groups
}

pub fn Breakdown.verdict(self, row: Size) -> Verdict {
  claim result == @verdict_at(row)

  match @seats[row] {
    :member(group, position) => @verdicts[group][if @is_running { position } else { 0 }]
    :ungrouped(culprit) => :spoiled(culprit)
  }
}

// The rows that this row's total covers, from the top down. A row that's in no group has none.
pub fn Breakdown.covered(self, row: Size) -> [Size] {
  :member(group, _) = @seats[row] else return []
  rows = @covered_rows[group][..]
  if @is_running { rows[..rows.partition_point(at => at <= row)] } else { rows }
}
