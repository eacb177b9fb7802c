// Proves that a total stays right while the rest of its table is filled in, and that subtotals
// add up.

part of totals

pub proof fn more_cells_change_nothing(totaled: Totaled, total: Total, rows: [Row], later: [Row]) {
  require totaled.is_of(total, rows)
  require later.size == rows.size, every at in 0..rows.size { later[at].has_cells_of(rows[at]) }

  claim totaled.is_of(total, later)

  grouping.more_cells_change_nothing(totaled.grouping, total, rows, later)
  prove every group, members in totaled.grouping.groups {
    are_verdicts_on(totaled.verdicts[group], total, members, later)
  } by {
    prove entries_of(total, members, later) == entries_of(total, members, rows)
  }
}

// The numbers of these rows, added up as counts of 10^-1000.
spec fn units_of(column: Size, members: [Size], rows: [Row]) -> Int {
  members.sum(at => unit_at(column, at, rows))
}

spec fn unit_at(column: Size, at: Int, rows: [Row]) -> Int {
  if rows.get(at) is some(row) and row.cells.get(column) is some(some(:known(:number(x)))) {
    x.in_places(1000)
  } else {
    0
  }
}

// A group's sum is that of the rows that are seated in it.
proof fn group_adds_up(totaled: Totaled, total: Total, rows: [Row], group: Int) {
  require totaled.is_of(total, rows), total.aggregate == :sum, 0 <= group < totaled.verdicts.size
  require totaled.verdicts[group][0] is :known(_)

  claim units(totaled.verdicts[group][0])
    == range_list(0, rows.size).sum(at => share(totaled.grouping, total.column, rows, group, at))

  members = totaled.grouping.groups[group]
  entries_add_up(total, members, rows)
  members_add_up(totaled.grouping, total.column, rows, group, members.size, rows.size)
}

proof fn entries_add_up(total: Total, members: [Size], rows: [Row]) {
  decreases members.size

  claim tally.units_in(1000, entries_of(total, members, rows))
    == units_of(total.column, members, rows)

  if members.size > 0 {
    rest = members[..members.size - 1]
    entries_add_up(total, rest, rows)
  }
}

spec fn share(made: Grouping, column: Size, rows: [Row], group: Int, at: Int) -> Int {
  if made.seats.get(at) is some(:member(own, _)) and own == group {
    unit_at(column, at, rows)
  } else {
    0
  }
}

// The group's first `count` members are those that it has above the row `end`.
proof fn members_add_up(
  made: Grouping,
  column: Size,
  rows: [Row],
  group: Int,
  count: Int,
  end: Int,
) {
  require made.counts_each_row_once(), 0 <= group < made.groups.size, 0 <= end
  require 0 <= count <= made.groups[group].size
  require every position, at in made.groups[group] { (position < count) == (at < end) }
  decreases end

  claim units_of(column, made.groups[group][..count], rows)
    == range_list(0, end).sum(at => share(made, column, rows, group, at))

  members = made.groups[group]
  if end > 0 {
    if count > 0 and members[count - 1] == end - 1 {
      members_add_up(made, column, rows, group, count - 1, end - 1)
    } else {
      members_add_up(made, column, rows, group, count, end - 1)
    }
  }
}

proof fn row_is_in_one_group(made: Grouping, column: Size, rows: [Row], at: Int, count: Int) {
  require count >= 0
  decreases count

  claim range_list(0, count).sum(group => share(made, column, rows, group, at))
    == if made.seats.get(at) is some(:member(own, _)) and own < count {
      unit_at(column, at, rows)
    } else {
      0
    }

  if count > 0 { row_is_in_one_group(made, column, rows, at, count - 1) }
}

proof fn groups_add_up(totaled: Totaled, total: Total, rows: [Row]) {
  require totaled.is_of(total, rows), total.aggregate == :sum, totaled.has_no_blank()

  claim totaled.sum_of_groups()
    == range_list(0, rows.size).sum(at => unit_at(total.column, at, rows))

  made = totaled.grouping
  count = totaled.verdicts.size
  prove every group in 0..count {
    units(totaled.verdicts[group][0])
      == range_list(0, rows.size).sum(at => share(made, total.column, rows, group, at))
  } by {
    group_adds_up(totaled, total, rows, group)
  }

  prove every at in 0..rows.size {
    unit_at(total.column, at, rows)
      == range_list(0, count).sum(group => share(made, total.column, rows, group, at))
  } by {
    row_is_in_one_group(made, total.column, rows, at, count)
  }

  sum_by_rows_or_columns(
    range_list(0, count),
    range_list(0, rows.size),
    (group, at) => share(made, total.column, rows, group, at),
    group => totaled.subtotal(group),
    at => unit_at(total.column, at, rows),
  )
}
