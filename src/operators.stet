// The operators that go between two values: how they're written, typed and worked out.

import time
import ./number { Number }
import ./value { Datum, Fault, Type }

// From the loosest to the tightest. Operators on one level go from left to right.
pub type Level = disjunction | conjunction | comparison | sum | product

// A formula may use either symbol, and messages use the first.
pub table Operator | symbol: Str | other_symbol: Str? | level: Level {
  either           | "or"        | none               | :disjunction
  both             | "and"       | none               | :conjunction
  equal            | "="         | "=="               | :comparison
  not_equal        | "<>"        | "!="               | :comparison
  less             | "<"         | none               | :comparison
  at_most          | "<="        | none               | :comparison
  greater          | ">"         | none               | :comparison
  at_least         | ">="        | none               | :comparison
  add              | "+"         | none               | :sum
  subtract         | "-"         | none               | :sum
  multiply         | "*"         | none               | :product
  divide           | "/"         | none               | :product
}

// A way to write an operator.
pub data Spelling { symbol: Text, operator: Operator }

// The spellings that begin with this byte, in either case. The longest come first, so that `<=`
// isn't taken for `<`.
pub fn spellings_from(first: u8) -> [Spelling] { spellings_by_first_byte[first] }

const spellings_by_first_byte: List<List<Spelling>> = List.filled_by(256, byte => {
  all_spellings()
    .filter(spelling => spelling.symbol[0] == u8(byte).lower_ascii())
    .sorted_by(spelling => -spelling.symbol.size)
})

fn all_spellings() -> List<Spelling> {
  var spellings = List<Spelling>()
  for operator in Operator.all {
    spellings.push(Spelling { symbol: operator.symbol, operator })
    if operator.other_symbol is some(symbol) { spellings.push(Spelling { symbol, operator }) }
  }

  spellings
}

// Returns none if the operator doesn't take those types.
pub fn Operator.result_type(self, left: Type, right: Type) -> Type? {
  match (self, left, right) {
    (:either | :both, :boolean, :boolean) => :boolean
    (:equal | :not_equal, _, _) if left == right => :boolean
    (:less | :at_most | :greater | :at_least, _, _) if left == right and left != :boolean =>
      :boolean
    (:add | :subtract | :multiply | :divide, :number, :number) => :number
    (:add | :subtract, :date, :number) | (:add, :number, :date) => :date
    (:subtract, :date, :date) => :number
    else => none
  }
}

pub fn Operator.apply(self, left: Datum, right: Datum) -> Datum fails Fault {
  require @result_type(left.value_type(), right.value_type()) is not none

  claim if succeeds {
    @result_type(left.value_type(), right.value_type()) == result.value_type()
  }

  // A sum, a difference or a product is exact, or else it's blank for having too many digits.
  claim if left is :number(a) and right is :number(b) {
    match self {
      :add => if succeeds { result is :number(c) and number.is_sum(c, a, b) }
      :subtract => if succeeds { result is :number(c) and number.is_difference(c, a, b) }
      :multiply => if succeeds { result is :number(c) and number.is_product(c, a, b) }
      else => true
    }
  }

  claim if left is :number(a) and right is :number(b) {
    match self {
      :add => succeeds == number.sum_fits(a, b, 1)
      :subtract => succeeds == number.sum_fits(a, b, -1)
      :multiply => succeeds == number.product_fits(a, b)
      else => true
    }
  }

  // A quotient is rounded as it should be, or else it's blank for having too many digits.
  claim if self == :divide and left is :number(a) and right is :number(b) {
    if succeeds {
      result is :number(c) and number.is_quotient(c, a, b)
    } else {
      b.units.value() == 0 or any c: Number {
        number.is_quotient(c, a, b) and not number.fits(c.units.value(), c.places)
      }
    }
  }

  // An operator's blank is an error, which `coalesce` can't hide.
  claim if fails fault {
    fault.reason == match (self, left, right) {
      (_, :date(_), _) | (_, _, :date(_)) => :bad_argument
      (:divide, _, :number(divisor)) if divisor.units.value() == 0 => :division_by_zero
      else => :too_many_digits
    }
  }

  // Dates are counted in whole days.
  claim if succeeds and self is :add | :subtract {
    sign = if self == :add { 1 } else { -1 }
    match (left, right, result) {
      (:date(from), :number(days), :date(to)) | (:number(days), :date(from), :date(to)) =>
        days.equals_int(sign * (time.epoch_day(to) - time.epoch_day(from)))
      (:date(to), :date(from), :number(days)) =>
        days.equals_int(time.epoch_day(to) - time.epoch_day(from))
      else => true
    }
  }

  // They have an answer whenever the calendar does.
  claim match (left, right) {
    (:date(_), :date(_)) => succeeds
    (:date(from), :number(days)) | (:number(days), :date(from)) => every count: Int {
      if days.equals_int(if self == :add { count } else { -count }) {
        succeeds == is_in_calendar(time.epoch_day(from) + count)
      }
    }
    else => true
  }

  claim if left is :boolean(a) and right is :boolean(b) and self is :either | :both {
    succeeds and result == :boolean(if self == :either { a or b } else { a and b })
  }

  // A comparison always has an answer, which goes by every digit.
  claim if @level == :comparison {
    succeeds and result == :boolean(holds(self, order_of(left, right)))
  }

  match (self, left, right) {
    (:either, :boolean(a), :boolean(b)) => :boolean(a or b)
    (:both, :boolean(a), :boolean(b)) => :boolean(a and b)
    (:equal, _, _) => :boolean(compare(left, right) == 0)
    (:not_equal, _, _) => :boolean(compare(left, right) != 0)
    (:less, _, _) => :boolean(compare(left, right) < 0)
    (:at_most, _, _) => :boolean(compare(left, right) <= 0)
    (:greater, _, _) => :boolean(compare(left, right) > 0)
    (:at_least, _, _) => :boolean(compare(left, right) >= 0)
    (:add, :number(a), :number(b)) => limited(a.plus(b))
    (:subtract, :number(a), :number(b)) => limited(a.minus(b))
    (:multiply, :number(a), :number(b)) => limited(a.times(b))
    (:divide, :number(a), :number(b)) =>
      limited(a.divided_by(b) else fail Fault { reason: :division_by_zero })
    (:add, :date(date), :number(days)) | (:add, :number(days), :date(date)) => moved(date, days)
    (:subtract, :date(date), :number(days)) => moved(date, days.negated())
    (:subtract, :date(a), :date(b)) => :number(Number.whole(time.days_between(b, a)))
    else => panic("result_type allows no other operands")
  }
}

// Whether a count of days from 1970 falls in the years 0 to 9999.
spec fn is_in_calendar(epoch_day: Int) -> Bool { -719_528 <= epoch_day <= 2_932_896 }

// Whether a comparison holds of two values that are in this order.
spec fn holds(comparison: Operator, order: Int) -> Bool {
  match order {
    -1 => comparison is :less | :at_most | :not_equal
    0 => comparison is :equal | :at_most | :at_least
    else => comparison is :greater | :at_least | :not_equal
  }
}

// This is -1, 0 or 1, as `left` comes before `right`, is the same or comes after it.
pub spec fn order_of(left: Datum, right: Datum) -> Int {
  match (left, right) {
    (:number(a), :number(b)) => number.exact_order(a, b)
    (:text(a), :text(b)) => if a == b { 0 } else if a < b { -1 } else { 1 }
    (:boolean(a), :boolean(b)) => if a == b { 0 } else if b { -1 } else { 1 }
    (:date(a), :date(b)) => (time.epoch_day(a) - time.epoch_day(b)).sign()
    else => 0
  }
}

pub proof fn order_is_transitive(a: Datum, b: Datum, c: Datum) {
  claim if a.value_type() == b.value_type()
      and order_of(b, c) != 0
      and order_of(a, b) != -order_of(b, c) {
    order_of(a, c) == order_of(b, c)
  }

  if (a, b, c) is (:number(x), :number(y), :number(z)) {
    places = max(x.places, max(y.places, z.places))
    number.order_in_more_places(x, y, places)
    number.order_in_more_places(y, z, places)
    number.order_in_more_places(x, z, places)
  }
}

// Returns -1, 0 or 1. Text is in the order of its code points.
pub fn compare(left: Datum, right: Datum) -> Int {
  require left.value_type() == right.value_type()

  claim result == order_of(left, right)

  match (left, right) {
    (:number(a), :number(b)) => a.compare(b)
    (:text(a), :text(b)) => Int(a > b) - Int(a < b)
    (:boolean(a), :boolean(b)) => Int(a) - Int(b)
    (:date(a), :date(b)) => a.compare(b)
    else => panic("the types are the same")
  }
}

// Every result that may have more digits than its operands goes through this.
pub fn limited(take exact: Number) -> Datum fails Fault {
  if not exact.is_within_limit() { fail Fault { reason: :too_many_digits } }
  :number(exact)
}

fn moved(date: time.Date, days: Number) -> Datum fails Fault {
  if days.to_int() is some(count) and date.plus_days(count) is some(later) { return :date(later) }

  fail Fault {
    reason: :bad_argument,
    detail: "a date can only move by whole days, within the years 0 to 9999",
  }
}
