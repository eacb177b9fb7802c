// A plain calendar for the model. Days are counted from the first of January in the year 0.

import ../src/exchange { Day }

pub const last_day = 3_652_424

fn month_lengths(year: Int) -> [Int; 12] {
  is_leap = year % 4 == 0 and (year % 100 != 0 or year % 400 == 0)
  [31, if is_leap { 29 } else { 28 }, 31, 30, 31, 30, 31, 31, 30, 31, 30, 31]
}

fn days_before(year: Int) -> Int {
  365 * year + year.ceil_div(4) - year.ceil_div(100) + year.ceil_div(400)
}

// Returns none if there's no such day.
pub fn count_of(year: Int, month: Int, day: Int) -> Int? {
  if not (0 <= year <= 9999 and 1 <= month <= 12) { return none }
  if not 1 <= day <= month_lengths(year)[month - 1] { return none }
  days_before(year) + month_lengths(year)[..month - 1].sum() + day - 1
}

pub fn day_at(count: Int) -> Day {
  var year = count / 366
  while days_before(year + 1) <= count { year += 1 }

  var month = 1, rest = count - days_before(year)
  while rest >= month_lengths(year)[month - 1] {
    rest -= month_lengths(year)[month - 1]
    month += 1
  }

  Day { year, month, day: rest + 1 }
}

expect count_of(1970, 1, 1) == 719_528
  and day_at(last_day) == Day { year: 9999, month: 12, day: 31 }
