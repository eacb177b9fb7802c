// Puts a table's rows into groups by their keys.

part specs/keys, proofs/keys

import ./meaning
import ./number
import ./row { Row }
import ./syntax { Total }
import ./tally { Culprit }
import ./value { Datum }

// Where a row stands: at a position in a group, or in none because of a key that's blank.
pub type Seat = member(Size, Size) | ungrouped(Culprit)

// There's a seat for each row. Each group has its rows from the top down.
pub data Grouping { seats: List<Seat>, groups: List<List<Size>> }

// The keys' columns have to have been worked out.
pub fn Grouping.of(total: Total, rows: [Row]) -> Grouping {
  claim result.counts_each_row_once()
  claim result.is_of(total, rows)

  damaged = first_error(total.keys, rows)

  var seats = List<Seat>(), groups = Map<List<Datum>, List<Size>>()
  for at, row in rows {
    invariant seats.size == at
    invariant every above, seat in seats {
      if seat is :member(group, position) {
        group < groups.size and groups.value_at(group).get(position) == above
      }
    }

    invariant every above, seat in seats {
      if seat is :member(group, _) { is_key_of(groups.key_at(group), total.keys, rows[above]) }
    }

    // A row with a damaged key might belong to any group. A running sum doesn't look below its row.
    if damaged is some(culprit) and (total.aggregate != :running_sum or culprit.row <= at) {
      seats.push(:ungrouped(culprit))
      continue
    }

    key = key_of(total.keys, row, at) catch culprit {
      seats.push(:ungrouped(culprit))
      continue
    }

    group = groups.position_or_insert(key, [])
    edit members = groups.value_at(group)
    seats.push(:member(group, members.size))
    members.push(at)
  }

  prove every a in 0..rows.size {
    every b in 0..rows.size {
      if (seats[a], seats[b]) is (:member(one, _), :member(other, _)) {
        (one == other) == have_equal_keys(total.keys, rows[a], rows[b])
      }
    }
  } by {
    if (seats[a], seats[b]) is (:member(one, _), :member(other, _)) {
      same_key_if_equal(total.keys, rows[a], groups.key_at(one), rows[b], groups.key_at(other))
    }
  }

  Grouping { seats, groups: groups.values() }
}

fn first_error(keys: [Size], rows: [Row]) -> Culprit? {
  claim if result is some(culprit) {
    is_first_error(culprit, keys, rows)
  } else {
    has_no_error_above(rows.size, keys, rows)
  }

  for at, row in rows {
    for column in keys {
      if row.cell(column) is :blank(blank) and not blank.fault.reason.is_missing {
        return Culprit { row: at, column, reason: blank.fault.reason }
      }
    }
  }

  none
}

// Two rows get the same list just when their keys are equal, as by `=`.
fn key_of(keys: [Size], row: Row, at: Size) -> List<Datum> fails Culprit {
  claim if succeeds { is_key_of(result, keys, row) and are_known(keys, row) }
  claim if fails culprit { culprit.row == at and is_first_blank(culprit, keys, row) }

  var key = List<Datum>()
  for column in keys {
    match row.cell(column) {
      :known(:number(long)) => key.push(:number(long.shortest()))
      :known(datum) => key.push(datum)
      :blank(blank) => fail Culprit { row: at, column, reason: blank.fault.reason }
    }
  }

  key
}
