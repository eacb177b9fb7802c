// Puts a table's rows into groups by their keys.

import ./row { Row }
import ./syntax { Total }
import ./tally { Culprit }
import ./value { Datum }

// Where a row stands: at a position in a group, or in none because of a key that's blank.
pub type Seat = member(Size, Size) | ungrouped(Culprit)

// There's a seat for each row. Each group has its rows from the top down.
pub data Grouping { seats: List<Seat>, groups: List<List<Size>> }

// The keys' columns have to have been worked out.
pub fn Grouping.of(total: Total, rows: [Row]) -> Grouping {
  damaged = first_error(total.keys, rows)

  var seats = List<Seat>(), groups = Map<List<Datum>, List<Size>>()
  for at, row in rows {
    // A row with a damaged key might belong to any group. A running sum doesn't look below its row.
    if damaged is some(culprit) and (total.aggregate != :running_sum or culprit.row <= at) {
      seats.push(:ungrouped(culprit))
      continue
    }

    key = key_of(total.keys, row, at) catch culprit {
      seats.push(:ungrouped(culprit))
      continue
    }

    group = groups.position_or_insert(key, [])
    edit members = groups.value_at(group)
    seats.push(:member(group, members.size))
    members.push(at)
  }

  Grouping { seats, groups: groups.values() }
}

fn first_error(keys: [Size], rows: [Row]) -> Culprit? {
  for at, row in rows {
    for column in keys {
      if row.cell(column) is :blank(blank) and not blank.fault.reason.is_missing {
        return Culprit { row: at, column, reason: blank.fault.reason }
      }
    }
  }

  none
}

// Two rows get the same list just when their keys are equal, as by `=`.
fn key_of(keys: [Size], row: Row, at: Size) -> List<Datum> fails Culprit {
  var key = List<Datum>()
  for column in keys {
    match row.cell(column) {
      :known(:number(number)) => key.push(:number(number.shortest()))
      :known(datum) => key.push(datum)
      :blank(blank) => fail Culprit { row: at, column, reason: blank.fault.reason }
    }
  }

  key
}
