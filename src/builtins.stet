// The built-in functions that need all of their arguments. The evaluator has the others.

import time
import ./number { Number, max_digits }
import ./operators
import ./syntax { Builtin }
import ./value { Datum, Fault }

// The type check only lets these through.
pub fn takes(builtin: Builtin, arguments: [Datum]) -> Bool {
  match (builtin, arguments) {
    (:abs, [:number(_)]) | (:round, [:number(_), :number(_)]) => true
    (:date, [:number(_), :number(_), :number(_)]) => true
    (:min | :max, [first, ..]) => arguments.all(other => other.value_type() == first.value_type())
    else => false
  }
}

pub fn apply(builtin: Builtin, arguments: [Datum]) -> Datum fails Fault {
  require takes(builtin, arguments)

  // Each of their blanks is an error, which `coalesce` can't hide.
  claim if fails fault { fault.reason is :bad_argument | :too_many_digits }

  // `abs` only drops the sign.
  claim if builtin == :abs and arguments is [:number(x)] {
    succeeds
      and result is :number(size)
      and size.places == x.places
      and size.units.value() == x.units.value().abs()
  }

  // `round` goes by every digit, and only has no answer for bad places, or too many digits.
  claim if builtin == :round and arguments is [:number(x), :number(count)] {
    every places in -1000..=1000 {
      if count.equals_int(places) {
        if number.fits(x.nearest_units(places), places) {
          succeeds
            and result is :number(near)
            and near.places == max(places, 0)
            and near.units.value() == x.nearest_units(places)
        } else {
          fails Fault { reason: :too_many_digits, .. }
        }
      }
    }
  }

  claim if builtin == :round and arguments is [_, :number(count)] {
    (any places in -1000..=1000 { count.equals_int(places) })
      or fails Fault { reason: :bad_argument, .. }
  }

  // `min` and `max` give the first argument that no other is beyond.
  claim if builtin is :min | :max { succeeds and is_first_of_equals(result, arguments) }
  claim if builtin == :min and succeeds {
    every other in arguments { operators.order_of(other, result) >= 0 }
  }

  claim if builtin == :max and succeeds {
    every other in arguments { operators.order_of(other, result) <= 0 }
  }

  // `date` gives the day that it names, and never a nearby one.
  claim if builtin == :date and succeeds {
    result is :date(date)
      and arguments is [:number(year), :number(month), :number(day)]
      and year.equals_int(date.year)
      and month.equals_int(date.month)
      and day.equals_int(date.day)
  }

  // It gives one for every day that there is.
  claim if builtin == :date and arguments is [:number(y), :number(m), :number(d)] {
    every year: Int, month: Int, day: Int {
      if y.equals_int(year) and m.equals_int(month) and d.equals_int(day) {
        succeeds == value.is_day(year, month, day)
      }
    }
  }

  match builtin {
    :abs => :number(arguments[0].as_number().abs())
    :round => round(arguments[0].as_number(), arguments[1].as_number())
    :min => extreme(arguments, -1)
    :max => extreme(arguments, 1)
    :date => :date(date_of(arguments)
      else fail Fault { reason: :bad_argument, detail: "there's no such date" })
    :choice | :coalesce | :is_missing => panic("those are given their operands unevaluated")
  }
}

spec fn is_first_of_equals(found: Datum, values: [Datum]) -> Bool {
  any at, candidate in values {
    candidate == found and every earlier in values[..at] { operators.order_of(earlier, found) != 0 }
  }
}

fn round(exact: Number, places: Number) -> Datum fails Fault {
  if places.to_int() is some(count) and -max_digits <= count <= max_digits {
    return operators.limited(exact.rounded(count))
  }

  fail Fault {
    reason: :bad_argument,
    detail: "the places have to be a whole number from -{max_digits} to {max_digits}",
  }
}

// The first of the least values if `direction` is -1, or of the greatest if it's 1.
fn extreme(values: [Datum], direction: Int) -> Datum {
  proved require direction == 1 or direction == -1
  proved require not values.is_empty()

  claim is_first_of_equals(result, values)
  claim every other in values { operators.order_of(other, result) != direction }

  var best = 0
  for index in 1..values.size {
    invariant 0 <= best < index
    invariant every at in 0..index { values[at].value_type() == values[0].value_type() }
    invariant every at in 0..index { operators.order_of(values[at], values[best]) != direction }

    // Only a value that's strictly beyond takes over, so none before the best is equal to it.
    invariant every at in 0..best { operators.order_of(values[at], values[best]) != 0 }

    prove every at in 0..index {
      operators.order_of(values[at], values[index]) == -direction
        or operators.order_of(values[index], values[best]) != direction
        or values[index].value_type() != values[0].value_type()
    } by {
      operators.order_is_transitive(values[at], values[best], values[index])
    }

    if operators.compare(values[index], values[best]).sign() == direction { best = index }
  }

  values[best]
}

fn date_of(parts: [Datum]) -> time.Date? {
  year = try parts[0].as_number().to_int()
  month = try parts[1].as_number().to_int()
  time.Date.of(year, month, try parts[2].as_number().to_int())
}
