// What a total means in a whole table, and the harm that none may do. None of this is ever run.

part of totals

// Whether this is what the total comes to in each of these rows.
pub spec fn Breakdown.is_of(self, total: Total, rows: [Row]) -> Bool {
  @is_running == (total.aggregate == :running_sum)
    and @seats == @grouping.seats
    and @grouping.counts_each_row_once()
    and @grouping.is_of(total, rows)
    and @verdicts.size == @grouping.groups.size
    and every group, members in @grouping.groups {
      are_verdicts_on(@verdicts[group], total, members, rows)
    }
}

spec fn are_verdicts_on(verdicts: [Verdict], total: Total, members: [Size], rows: [Row]) -> Bool {
  (every at in members { is_worked_out(total, at, rows) })
    and if total.aggregate == :running_sum {
      verdicts.size == members.size and every position, verdict in verdicts {
        verdict.is_total_of(:running_sum, entries_of(total, members[..position + 1], rows))
      }
    } else {
      verdicts.size == 1
        and verdicts[0].is_total_of(total.aggregate, entries_of(total, members, rows))
    }
}

// Whether this row has the cells that the total needs of it.
spec fn is_worked_out(total: Total, at: Size, rows: [Row]) -> Bool {
  (if total.condition is some(column) { cell_at(column, at, rows) is not none })
    and if is_met(total, at, rows) { cell_at(total.column, at, rows) is not none }
}

// Whether the total's condition is true in this row, if it has one.
spec fn is_met(total: Total, at: Int, rows: [Row]) -> Bool {
  if total.condition is some(column) { cell_at(column, at, rows) is some(:known(:boolean(true))) }
}

spec fn entries_of(total: Total, members: [Size], rows: [Row]) -> [Entry] {
  members.filter_map(at => entry_of(total, at, rows))
}

// A row whose condition is false has none.
spec fn entry_of(total: Total, at: Size, rows: [Row]) -> Entry? {
  if is_met(total, at, rows) {
    cell = try cell_at(total.column, at, rows)
    return Entry { row: at, column: total.column, cell, is_condition: false }
  }

  column = try total.condition
  some(:blank(blank)) = cell_at(column, at, rows) else return none
  Entry { row: at, column, cell: :blank(blank), is_condition: true }
}

spec fn cell_at(column: Size, at: Int, rows: [Row]) -> Outcome? {
  try (try rows.get(at)).cells.get(column)
}

// This is none if the table has no such row.
pub spec fn Breakdown.verdict_at(self, row: Int) -> Verdict? {
  match try @seats.get(row) {
    :member(group, position) =>
      try (try @verdicts.get(group)).get(if @is_running { position } else { 0 })
    :ungrouped(culprit) => :spoiled(culprit)
  }
}

// The harm that no total may do.

// A blank total never blames a cell that has a value, or gives a reason that isn't that cell's.
pub proof fn blame_is_real(breakdown: Breakdown, total: Total, rows: [Row], row: Int) {
  require breakdown.is_of(total, rows)

  claim if breakdown.verdict_at(row) is some(:spoiled(culprit)) {
    (culprit.column == total.column
        or total.keys.has(culprit.column)
        or culprit.column == total.condition)
      and rows.get(culprit.row) is some(blamed)
      and blamed.cells.get(culprit.column) is some(some(:blank(blank)))
      and blank.fault.reason == culprit.reason
  }
}

// What's right for one table is right for any other that has the same keys and conditions, and the
// same cell wherever the condition is true. So the cell of a row that's left out changes nothing.
pub proof fn left_out_cells_change_nothing(
  breakdown: Breakdown,
  total: Total,
  condition: Size,
  rows: [Row],
  other: [Row],
) {
  require breakdown.is_of(total, rows), total.condition == condition, other.size == rows.size
  require every at in 0..rows.size {
    (every key in total.keys { cell_at(key, at, other) == cell_at(key, at, rows) })
      and cell_at(condition, at, other) == cell_at(condition, at, rows)
      and if cell_at(condition, at, rows) is some(:known(:boolean(true))) {
        cell_at(total.column, at, other) == cell_at(total.column, at, rows)
      }
  }

  claim breakdown.is_of(total, other)

  prove every group, members in breakdown.grouping.groups {
    are_verdicts_on(breakdown.verdicts[group], total, members, other)
  } by {
    same_entries_same_verdicts(breakdown.verdicts[group], total, members, rows, other)
  }
}

// A blank condition never counts as false, or as true: each row with the same keys gets a blank
// total, unless that's a running sum which ends above it.
pub proof fn blank_condition_is_never_passed_over(
  breakdown: Breakdown,
  total: Total,
  rows: [Row],
  at: Size,
  row: Size,
) {
  require breakdown.is_of(total, rows), at < rows.size, row < rows.size
  require total.condition is some(column) and cell_at(column, at, rows) is some(:blank(_))
  require grouping.have_equal_keys(total.keys, rows[at], rows[row])
  require total.aggregate != :running_sum or at <= row

  claim breakdown.verdict_at(row) is some(:spoiled(_))

  if breakdown.grouping.seats[row] is :member(group, position) {
    members = breakdown.grouping.groups[group]
    seen = if breakdown.is_running { members[..position + 1] } else { members[..] }
    if (breakdown.verdict_at(row), entry_of(total, at, rows)) is (some(verdict), some(entry)) {
      tally.blank_condition_spoils(verdict, total.aggregate, entries_of(total, seen, rows), entry)
    }
  }
}

// No row is lost or counted twice: however a column is grouped, the groups' sums come to the same,
// to the last place, if they have the same condition. With no keys, that's the grand total.
pub proof fn subtotals_add_up(
  one: Breakdown,
  other: Breakdown,
  column: Size,
  keys: List<Size>,
  other_keys: List<Size>,
  condition: Size?,
  rows: [Row],
) {
  spec total = Total { aggregate: :sum, column, keys, condition }
  spec other_total = Total { aggregate: :sum, column, keys: other_keys, condition }

  require one.is_of(total, rows), one.has_no_blank()
  require other.is_of(other_total, rows), other.has_no_blank()

  claim one.sum_of_groups() == other.sum_of_groups()

  // Each side comes to the sum of the whole column.
  groups_add_up(one, total, rows)
  groups_add_up(other, other_total, rows)
}

spec fn Breakdown.has_no_blank(self) -> Bool {
  (every seat in @grouping.seats { seat is :member(_, _) })
    and every verdicts in @verdicts { verdicts.get(0) is some(:known(_)) }
}

// These count in 10^-1000, which is the last place that a cell can have.
spec fn Breakdown.sum_of_groups(self) -> Int {
  range_list(0, @verdicts.size).sum(group => @subtotal(group))
}

spec fn Breakdown.subtotal(self, group: Int) -> Int {
  if @verdicts.get(group) is some(verdicts) and verdicts.get(0) is some(verdict) {
    units(verdict)
  } else {
    0
  }
}

spec fn units(verdict: Verdict) -> Int {
  if verdict is :known(:number(x)) { x.in_places(1000) } else { 0 }
}
