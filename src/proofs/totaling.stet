// Proves that a total stays right while the rest of its table is filled in, and that subtotals
// add up.

part of totals

pub proof fn more_cells_change_nothing(
  breakdown: Breakdown,
  total: Total,
  rows: [Row],
  later: [Row],
) {
  require breakdown.is_of(total, rows)
  require later.size == rows.size, every at in 0..rows.size { later[at].has_cells_of(rows[at]) }

  claim breakdown.is_of(total, later)

  grouping.more_cells_change_nothing(breakdown.grouping, total, rows, later)
  prove every group, members in breakdown.grouping.groups {
    are_verdicts_on(breakdown.verdicts[group], total, members, later)
  } by {
    same_entries_same_verdicts(breakdown.verdicts[group], total, members, rows, later)
  }
}

proof fn same_entries_same_verdicts(
  verdicts: [Verdict],
  total: Total,
  members: [Size],
  rows: [Row],
  other: [Row],
) {
  require are_verdicts_on(verdicts, total, members, rows)
  require every at in members {
    is_worked_out(total, at, other) and entry_of(total, at, other) == entry_of(total, at, rows)
  }

  claim are_verdicts_on(verdicts, total, members, other)

  prove entries_of(total, members, other) == entries_of(total, members, rows)
  prove every end in 1..=members.size {
    entries_of(total, members[..end], other) == entries_of(total, members[..end], rows)
  }
}

// The numbers of those of these rows that meet the condition, added up as counts of 10^-1000.
spec fn units_of(total: Total, members: [Size], rows: [Row]) -> Int {
  members.sum(at => unit_at(total, at, rows))
}

spec fn unit_at(total: Total, at: Int, rows: [Row]) -> Int {
  if is_met(total, at, rows) and cell_at(total.column, at, rows) is some(:known(:number(x))) {
    x.in_places(1000)
  } else {
    0
  }
}

// A group's sum is that of the rows that are seated in it.
proof fn group_adds_up(breakdown: Breakdown, total: Total, rows: [Row], group: Int) {
  require breakdown.is_of(total, rows),
    total.aggregate == :sum,
    0 <= group < breakdown.verdicts.size
  require breakdown.verdicts[group][0] is :known(_)

  claim units(breakdown.verdicts[group][0])
    == range_list(0, rows.size).sum(at => share(breakdown.grouping, total, rows, group, at))

  members = breakdown.grouping.groups[group]
  entries_add_up(total, members, rows)
  members_add_up(breakdown.grouping, total, rows, group, members.size, rows.size)
}

proof fn entries_add_up(total: Total, members: [Size], rows: [Row]) {
  decreases members.size

  claim tally.units_in(1000, entries_of(total, members, rows)) == units_of(total, members, rows)

  if members.size > 0 {
    rest = members[..members.size - 1]
    entries_add_up(total, rest, rows)
  }
}

spec fn share(made: Grouping, total: Total, rows: [Row], group: Int, at: Int) -> Int {
  if made.seats.get(at) is some(:member(own, _)) and own == group {
    unit_at(total, at, rows)
  } else {
    0
  }
}

// The group's first `count` members are those that it has above the row `end`.
proof fn members_add_up(
  made: Grouping,
  total: Total,
  rows: [Row],
  group: Int,
  count: Int,
  end: Int,
) {
  require made.counts_each_row_once(), 0 <= group < made.groups.size, 0 <= end
  require 0 <= count <= made.groups[group].size
  require every position, at in made.groups[group] { (position < count) == (at < end) }
  decreases end

  claim units_of(total, made.groups[group][..count], rows)
    == range_list(0, end).sum(at => share(made, total, rows, group, at))

  members = made.groups[group]
  if end > 0 {
    if count > 0 and members[count - 1] == end - 1 {
      members_add_up(made, total, rows, group, count - 1, end - 1)
    } else {
      members_add_up(made, total, rows, group, count, end - 1)
    }
  }
}

proof fn row_is_in_one_group(made: Grouping, total: Total, rows: [Row], at: Int, count: Int) {
  require count >= 0
  decreases count

  claim range_list(0, count).sum(group => share(made, total, rows, group, at))
    == if made.seats.get(at) is some(:member(own, _)) and own < count {
      unit_at(total, at, rows)
    } else {
      0
    }

  if count > 0 { row_is_in_one_group(made, total, rows, at, count - 1) }
}

proof fn groups_add_up(breakdown: Breakdown, total: Total, rows: [Row]) {
  require breakdown.is_of(total, rows), total.aggregate == :sum, breakdown.has_no_blank()

  claim breakdown.sum_of_groups() == range_list(0, rows.size).sum(at => unit_at(total, at, rows))

  made = breakdown.grouping
  count = breakdown.verdicts.size
  prove every group in 0..count {
    units(breakdown.verdicts[group][0])
      == range_list(0, rows.size).sum(at => share(made, total, rows, group, at))
  } by {
    group_adds_up(breakdown, total, rows, group)
  }

  prove every at in 0..rows.size {
    unit_at(total, at, rows)
      == range_list(0, count).sum(group => share(made, total, rows, group, at))
  } by {
    row_is_in_one_group(made, total, rows, at, count)
  }

  sum_by_rows_or_columns(
    range_list(0, count),
    range_list(0, rows.size),
    (group, at) => share(made, total, rows, group, at),
    group => breakdown.subtotal(group),
    at => unit_at(total, at, rows),
  )
}
