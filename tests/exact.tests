// Slow, plain decimal arithmetic for the model. It shares nothing with src/number.stet.

import big { Integer }

pub data Exact { units: Integer, places: Int }

pub fn Exact.of(n: Int) -> Exact { Exact { units: Integer.from_int(n), places: 0 } }

pub fn Exact.written(self) -> Text {
  digits = @units.abs().decimal().pad_start(@places + 1, '0')
  point = digits.size - @places
  sign = if @units.sign() < 0 { "-" } else { "" }
  if @places == 0 { "{sign}{digits}" } else { "{sign}{digits[..point]}.{digits[point..]}" }
}

pub fn Exact.is_too_long(self) -> Bool { @places > 1000 or @digit_count() > 1000 }

fn Exact.digit_count(self) -> Int { @units.abs().decimal().size }

fn ten_to(power: Int) -> Integer {
  Integer.parse_decimal("1{"0".repeat(power)}") else panic("that's a number")
}

fn Exact.units_in(self, places: Int) -> Integer { @units.mul(ten_to(places - @places)) }

pub fn Exact.plus(self, other: Exact) -> Exact {
  places = max(@places, other.places)
  Exact { units: @units_in(places).add(other.units_in(places)), places }
}

pub fn Exact.times(self, other: Exact) -> Exact {
  Exact { units: @units.mul(other.units), places: @places + other.places }
}

pub fn Exact.negated(self) -> Exact { @times(Exact.of(-1)) }

// Returns -1, 0 or 1.
pub fn Exact.compared_with(self, other: Exact) -> Int { @plus(other.negated()).units.sign() }

// Divides to the nearest whole number. A half goes away from zero, or else to the even one.
fn nearest(dividend: Integer, divisor: Integer, is_half_to_even: Bool) -> Integer {
  division = dividend.abs().div_rem_floor(divisor.abs()) else panic("the divisor isn't zero")
  past_half = division.remainder.mul_int(2).compare(divisor.abs())
  is_odd = division.quotient.decimal().bytes.last() is some('1' | '3' | '5' | '7' | '9')
  goes_up = past_half > 0 or (past_half == 0 and (is_odd or not is_half_to_even))
  division.quotient.add_int(Int(goes_up)).mul_int(dividend.sign() * divisor.sign())
}

pub fn Exact.over(self, divisor: Exact) -> Exact {
  least_whole_digits = (@digit_count() - @places) - (divisor.digit_count() - divisor.places)
  var places = max(@places, 28 - least_whole_digits)
  var units = nearest(@units_in(places + divisor.places), divisor.units, is_half_to_even: true)
  while places > @places {
    division = units.div_rem_floor(ten_to(1)) else panic("ten isn't zero")
    if not division.remainder.is_zero() { break }
    (units, places) = (division.quotient, places - 1)
  }

  Exact { units, places }
}

pub fn Exact.rounded(self, places: Int) -> Exact {
  if places >= @places { return Exact { units: @units_in(places), places } }

  steps = nearest(@units, ten_to(@places - places), is_half_to_even: false)
  Exact { units: steps.mul(ten_to(max(-places, 0))), places: max(places, 0) }
}

// Returns none if it has a fraction, or is far too large to be a count of places or days.
pub fn Exact.whole(self) -> Int? {
  whole = @rounded(0)
  if whole.compared_with(self) != 0 or whole.digit_count() > 12 { return none }
  whole.units.to_int()
}
