// Which rows belong in one group, and which key keeps a row out of any. None of this is ever run.

part of grouping

// Whether each row that has a seat in a group is there once, and the groups have no others.
pub spec fn Grouping.counts_each_row_once(self) -> Bool {
  (every at, seat in @seats {
    if seat is :member(group, position) {
      @groups.get(group) is some(members) and members.get(position) == at
    }
  })
    and every group, members in @groups {
      every position, at in members {
        @seats.get(at) is some(:member(own, place))
          and own == group
          and place == position
          and (position == 0 or members[position - 1] < at)
      }
    }
}

// Whether the rows that should be in groups are, and two share one just when their keys are equal.
pub spec fn Grouping.is_of(self, total: Total, rows: [Row]) -> Bool {
  @seats.size == rows.size
    and (every at, seat in @seats { is_seat_of(seat, total, rows, at) })
    and every a in 0..rows.size {
      every b in 0..rows.size {
        if (@seats[a], @seats[b]) is (:member(one, _), :member(other, _)) {
          (one == other) == have_equal_keys(total.keys, rows[a], rows[b])
        }
      }
    }
}

pub spec fn is_seat_of(seat: Seat, total: Total, rows: [Row], at: Int) -> Bool {
  seen = if total.aggregate == :running_sum { at + 1 } else { rows.size }
  own = rows.get(at) else return false
  match seat {
    :member(_, _) => has_no_error_above(seen, total.keys, rows) and are_known(total.keys, own)
    :ungrouped(culprit) => (culprit.row < seen and is_first_error(culprit, total.keys, rows))
      or (has_no_error_above(seen, total.keys, rows)
        and culprit.row == at
        and is_first_blank(culprit, total.keys, own))
  }
}

pub spec fn have_equal_keys(keys: [Size], a: Row, b: Row) -> Bool {
  every column in keys {
    a.cells.get(column) is some(some(:known(x)))
      and b.cells.get(column) is some(some(:known(y)))
      and are_equal(x, y)
  }
}

spec fn are_equal(x: Datum, y: Datum) -> Bool {
  if (x, y) is (:number(a), :number(b)) { number.exact_order(a, b) == 0 } else { x == y }
}

spec fn are_known(keys: [Size], row: Row) -> Bool {
  every column in keys { row.cells.get(column) is some(some(:known(_))) }
}

spec fn has_no_error(keys: [Size], row: Row) -> Bool {
  every column in keys {
    row.cells.get(column) is some(some(cell)) and (cell is :known(_) or meaning.is_missing(cell))
  }
}

spec fn has_no_error_above(end: Int, keys: [Size], rows: [Row]) -> Bool {
  every at in 0..min(end, rows.size) { has_no_error(keys, rows[at]) }
}

spec fn is_first_error(culprit: Culprit, keys: [Size], rows: [Row]) -> Bool {
  rows.get(culprit.row) is some(row)
    and has_no_error_above(culprit.row, keys, rows)
    and row.cells.get(culprit.column) is some(some(:blank(blank)))
    and blank.fault.reason == culprit.reason
    and not meaning.is_missing(:blank(blank))
    and any index, column in keys {
      column == culprit.column and has_no_error(keys[..index], row)
    }
}

spec fn is_first_blank(culprit: Culprit, keys: [Size], row: Row) -> Bool {
  row.cells.get(culprit.column) is some(some(:blank(blank)))
    and blank.fault.reason == culprit.reason
    and any index, column in keys { column == culprit.column and are_known(keys[..index], row) }
}

spec fn is_key_of(key: [Datum], keys: [Size], row: Row) -> Bool {
  key.size == keys.size and every index, column in keys {
    row.cells.get(column) is some(some(:known(datum))) and stands_for(key[index], datum)
  }
}

spec fn stands_for(part: Datum, datum: Datum) -> Bool {
  if datum is :number(long) {
    part is :number(short) and short.is_shortest_form_of(long)
  } else {
    part == datum
  }
}
