// Proves that a total stays right while the rest of its table is filled in.

part of totals

pub proof fn more_cells_change_nothing(totaled: Totaled, total: Total, rows: [Row], later: [Row]) {
  require totaled.is_of(total, rows)
  require later.size == rows.size, every at in 0..rows.size { later[at].has_cells_of(rows[at]) }

  claim totaled.is_of(total, later)

  grouping.more_cells_change_nothing(totaled.grouping, total, rows, later)
  prove every group, members in totaled.grouping.groups {
    are_verdicts_on(totaled.verdicts[group], total, members, later)
  } by {
    prove entries_of(total.column, members, later) == entries_of(total.column, members, rows)
  }
}
