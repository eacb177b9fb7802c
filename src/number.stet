// Decimal numbers of any size.

import big { Integer }

// The number `units` / 10^`places`. It keeps its trailing zeros, so 1.50 + 1.50 is 3.00, and two
// numbers have to be compared with `compare`.
pub data Number { units: Integer, places: Size }

// The most digits that a cell's number may have, both in all and after its point. Without a limit,
// a few dozen columns that each square the last would use up the host's memory.
pub const max_digits = 1000

// A quotient that doesn't come out exactly keeps at least this many significant digits.
const quotient_digits = 28

const too_many_units = Integer.from_int(10).pow(max_digits)

// The number as a count of 10^-`places`. That's exact if it has no more places of its own.
pub spec fn Number.in_places(self, places: Int) -> Int {
  @units.value() * big.power(10, places - @places)
}

pub spec fn is_sum(total: Number, a: Number, b: Number) -> Bool {
  total.places == max(a.places, b.places)
    and total.units.value() == a.in_places(total.places) + b.in_places(total.places)
}

pub spec fn is_difference(rest: Number, a: Number, b: Number) -> Bool {
  rest.places == max(a.places, b.places)
    and rest.units.value() == a.in_places(rest.places) - b.in_places(rest.places)
}

pub spec fn is_product(product: Number, a: Number, b: Number) -> Bool {
  product.places == a.places + b.places
    and product.units.value() == a.units.value() * b.units.value()
}

// Whether `quotient` is `a` / `b` rounded half to even, at 28 or 29 significant digits. It has more
// if that takes it to as many places as `a` has.
pub spec fn is_quotient(quotient: Number, a: Number, b: Number) -> Bool {
  any places: Int { is_quotient_to(places, quotient, a, b) }
}

spec fn is_quotient_to(places: Int, quotient: Number, a: Number, b: Number) -> Bool {
  dividend = b.units.value().sign() * a.in_places(places + b.places)
  divisor = b.units.value().abs()
  a.places <= quotient.places <= places
    and big.is_rounded_quotient(quotient.in_places(places), dividend, divisor, :half_even)
    and (dividend == 0 or dividend.abs() >= big.power(10, 27) * divisor)
    and (places == a.places or dividend.abs() < big.power(10, 29) * divisor)
    and (quotient.places == a.places or quotient.units.value() % 10 != 0)
}

// Whether a cell can hold `units` / 10^`places`.
pub spec fn fits(units: Int, places: Int) -> Bool {
  places <= 1000 and units.abs() < big.power(10, 1000)
}

pub spec fn sum_fits(a: Number, b: Number, sign: Int) -> Bool {
  places = max(a.places, b.places)
  fits(a.in_places(places) + sign * b.in_places(places), places)
}

pub spec fn product_fits(a: Number, b: Number) -> Bool {
  fits(a.units.value() * b.units.value(), a.places + b.places)
}

// This is -1, 0 or 1, as `a` is less than, equal to or greater than `b`, to the last digit.
pub spec fn exact_order(a: Number, b: Number) -> Int {
  places = max(a.places, b.places)
  (a.in_places(places) - b.in_places(places)).sign()
}

pub proof fn order_in_more_places(a: Number, b: Number, places: Int) {
  require places >= a.places, places >= b.places

  claim exact_order(a, b) == (a.in_places(places) - b.in_places(places)).sign()

  least = max(a.places, b.places)
  big.exponents_add(10, least - a.places, places - least)
  big.exponents_add(10, least - b.places, places - least)
  prove a.in_places(places) == a.in_places(least) * big.power(10, places - least)
  prove b.in_places(places) == b.in_places(least) * big.power(10, places - least)
}

pub proof fn sum_in_more_places(total: Number, a: Number, b: Number, places: Int) {
  require is_sum(total, a, b), places >= total.places

  claim total.in_places(places) == a.in_places(places) + b.in_places(places)

  big.exponents_add(10, total.places - a.places, places - total.places)
  big.exponents_add(10, total.places - b.places, places - total.places)
}

// The units of the nearest number that has `places` places, with a half going away from zero.
pub spec fn Number.nearest_units(self, places: Int) -> Int {
  if places >= @places { return @in_places(places) }

  step = big.power(10, @places - places)
  steps = (2 * @units.value().abs() + step) / (2 * step)
  @units.value().sign() * steps * big.power(10, max(-places, 0))
}

pub spec fn Number.equals_int(self, n: Int) -> Bool { @units.value() == n * big.power(10, @places) }

// Whether the text has just this number's sign, digits and places.
pub spec fn Number.is_written_as(self, text: [u8]) -> Bool {
  is_negative = text.starts_with("-")
  unsigned = if is_negative or text.starts_with("+") { text[1..] } else { text }
  point = unsigned.find_where(c => c == '.') else unsigned.size
  fraction = unsigned[min(point + 1, unsigned.size)..]
  digits = unsigned[..point] + fraction
  digits.size > 0
    and digits.all(c => '0' <= c <= '9')
    and @places == fraction.size
    and @units.value()
      == if is_negative { -value_of_digits(digits, 10) } else { value_of_digits(digits, 10) }
}

proof fn leading_zeros_add_nothing(digits: [u8], zeros: Int) {
  require 0 <= zeros <= digits.size, every at in 0..zeros { digits[at] == '0' }
  decreases digits.size

  claim value_of_digits(digits, 10) == value_of_digits(digits[zeros..], 10)

  if digits.size > 0 {
    leading_zeros_add_nothing(digits[..digits.size - 1], min(zeros, digits.size - 1))
  }
}

// Digits that don't begin with a zero are worth at least the power of ten that's as long.
proof fn least_value(digits: [u8]) {
  require digits.size > 0, digits[0] != '0', digits.all(c => '0' <= c <= '9')
  decreases digits.size

  claim value_of_digits(digits, 10) >= big.power(10, digits.size - 1)

  if digits.size > 1 { least_value(digits[..digits.size - 1]) }
}

proof fn long_digits_are_too_large(digits: [u8]) {
  claim if digits.size > 1000 and digits[0] != '0' and digits.all(c => '0' <= c <= '9') {
    value_of_digits(digits, 10) >= big.power(10, 1000)
  }

  if digits.size > 1000 and digits[0] != '0' and digits.all(c => '0' <= c <= '9') {
    least_value(digits)
  }
}

// Whether the text is a number that a cell can hold.
pub spec fn is_readable(text: [u8]) -> Bool {
  any number: Number {
    number.is_written_as(text) and fits(number.units.value(), number.places)
  }
}

pub fn Number.whole(n: Int) -> Number { Number { units: Integer.from_int(n), places: 0 } }

// Reads a number such as 12, -0.50 or +.5. Returns none for anything else, and for a number that's
// over the limit on digits.
pub fn Number.read(text: [u8]) -> Number? {
  claim if result is some(number) { number.is_written_as(text) }
  claim if is_readable(text) { result is not none }

  is_negative = text.starts_with("-")
  unsigned = if is_negative or text.starts_with("+") { text[1..] } else { text }
  (whole, after_point) = unsigned.cut('.')
  fraction = after_point else unsigned[..0]
  if fraction.size > max_digits or (whole.is_empty() and fraction.is_empty()) { return none }

  digits = concat([whole, fraction])
  significant = digits[digits.skip(0, "0")..]
  proof leading_zeros_add_nothing(digits, digits.skip(0, "0"))
  proof long_digits_are_too_large(significant)
  magnitude = if significant.is_empty() {
    big.Nat.zero()
  } else {
    try big.Nat.parse_decimal(try significant.utf8(), max_digits)
  }

  Number { units: Integer.from_sign_and_magnitude(is_negative, magnitude), places: fraction.size }
}

pub Number is Shown {
  fn text(self) -> Text {
    claim @is_written_as(result)

    var text = @units.magnitude.decimal().pad_start(@places + 1, '0')
    spec digits = text
    spec plain = decimal(@units.magnitude.value())
    prove digits.size > @places and digits[digits.size - plain.size..] == plain
    proof leading_zeros_add_nothing(digits, digits.size - plain.size)
    if @places > 0 { text.insert(text.size - @places, ".") }
    if @units.negative { text.insert(0, "-") }
    text
  }
}

pub fn Number.is_within_limit(self) -> Bool {
  claim result == fits(@units.value(), @places)

  @places <= max_digits and @units.magnitude.compare(too_many_units.magnitude) < 0
}

pub fn Number.plus(self, other: Number) -> Number {
  claim is_sum(result, self, other)

  if @places < other.places {
    Number { units: shift(@units, other.places - @places).add(other.units), places: other.places }
  } else if @places > other.places {
    Number { units: @units.add(shift(other.units, @places - other.places)), places: @places }
  } else {
    Number { units: @units.add(other.units), places: @places }
  }
}

pub fn Number.minus(self, other: Number) -> Number {
  claim is_difference(result, self, other)

  @plus(other.negated())
}

pub fn Number.negated(self) -> Number {
  claim result.places == @places and result.units.value() == -@units.value()

  Number { units: @units.neg(), places: @places }
}

pub fn Number.abs(self) -> Number { Number { units: @units.abs(), places: @places } }

pub fn Number.times(self, other: Number) -> Number {
  claim is_product(result, self, other)

  Number { units: @units.mul(other.units), places: @places + other.places }
}

// Returns the quotient, rounded half to even, or none if the divisor is zero. It has at least as
// many places as this number, and no trailing zeros beyond those.
pub fn Number.divided_by(self, divisor: Number) -> Number? {
  claim (result is none) == (divisor.units.value() == 0)
  claim if result is some(quotient) { is_quotient(quotient, self, divisor) }

  places = max(@places, quotient_digits - @whole_digits() + divisor.whole_digits())
  dividend = shift(@units, places - @places + divisor.places)
  units = try dividend.div_rounded(divisor.units, :half_even)
  proof quotient_size(
    @units.value().abs(),
    divisor.units.value().abs(),
    places - @places + divisor.places,
  )
  quotient = Number { units, places }.without_zeros_after(@places)
  prove is_quotient_to(places, quotient, self, divisor)
  quotient
}

proof fn digits_bound(n: Int) {
  require n >= 0
  decreases n

  claim n < big.power(10, decimal(n).size) and (n == 0 or big.power(10, decimal(n).size - 1) <= n)

  if n >= 10 { digits_bound(n / 10) }
}

// How many digits a quotient has, once this many zeros are put after its dividend.
proof fn quotient_size(a: Int, b: Int, zeros: Int) {
  spec least = 28 - decimal(a).size + decimal(b).size

  require a >= 0, b > 0, zeros >= 0, zeros >= least

  claim a == 0 or a * big.power(10, zeros) >= big.power(10, 27) * b
  claim zeros > least or a * big.power(10, zeros) < big.power(10, 29) * b

  (n, m) = (decimal(a).size, decimal(b).size)
  digits_bound(a)
  digits_bound(b)
  big.exponents_add(10, n - 1, zeros)
  big.exponents_add(10, 27 + m, zeros - least)
  big.exponents_add(10, 27, m)
}

// Rounds to exactly `places` places, with a half going away from zero, as on an invoice. With -2
// places, it rounds to hundreds.
pub fn Number.rounded(self, places: Int) -> Number {
  require -max_digits <= places <= max_digits

  claim result.places == max(places, 0)
  claim result.units.value() == @nearest_units(places)
  claim if places >= @places { result.units.value() == @in_places(places) }
  claim if 0 <= places < @places {
    big.is_rounded_quotient(
      result.units.value(),
      @units.value(),
      big.power(10, @places - places),
      :half_up,
    )
  }

  if places >= @places {
    return Number { units: shift(@units, places - @places), places }
  }

  units = @units.div_rounded(power_of_ten(@places - places), :half_up)
    else panic("a power of ten isn't zero")
  if places >= 0 {
    Number { units, places }
  } else {
    Number { units: shift(units, -places), places: 0 }
  }
}

// Returns none if the number has a fraction, or doesn't fit.
pub fn Number.to_int(self) -> Int? {
  claim if result is some(n) { @equals_int(n) }
  claim every n: Int {
    if @equals_int(n) { result == n }
  }

  whole = @without_zeros_after(0)
  prove every n: Int { @equals_int(n) == whole.equals_int(n) } by { same_int(self, whole, n) }
  if whole.places == 0 { whole.units.to_int() } else { none }
}

proof fn same_int(long: Number, short: Number, n: Int) {
  require short.places <= long.places, short.in_places(long.places) == long.units.value()

  claim long.equals_int(n) == short.equals_int(n)

  big.exponents_add(10, short.places, long.places - short.places)
}

// Returns -1, 0 or 1, as this number is less than, equal to or greater than the other.
pub fn Number.compare(self, other: Number) -> Int {
  claim result == exact_order(self, other)

  if @places < other.places {
    shift(@units, other.places - @places).compare(other.units)
  } else if @places > other.places {
    @units.compare(shift(other.units, @places - other.places))
  } else {
    @units.compare(other.units)
  }
}

// The same number, without the zeros at the end of its fraction.
pub fn Number.shortest(self) -> Number {
  claim result.is_shortest_form_of(self)

  @without_zeros_after(0)
}

pub spec fn Number.is_shortest_form_of(self, long: Number) -> Bool {
  @places <= long.places
    and @in_places(long.places) == long.units.value()
    and (@places == 0 or @units.value() % 10 != 0)
}

// Two numbers are equal just when their shortest forms are the same.
pub proof fn shortest_is_unique(a: Number, short_a: Number, b: Number, short_b: Number) {
  require short_a.is_shortest_form_of(a), short_b.is_shortest_form_of(b)

  claim (short_a == short_b) == (exact_order(a, b) == 0)

  places = max(a.places, b.places)
  big.exponents_add(10, a.places - short_a.places, places - a.places)
  big.exponents_add(10, b.places - short_b.places, places - b.places)
  order_in_more_places(short_a, short_b, places)

  // If they're equal, neither can have more places, since it would end in a zero.
  longer_ends_in_zero(short_a, short_b)
  longer_ends_in_zero(short_b, short_a)
  short_a.units.equals_by_value(short_b.units)
}

proof fn longer_ends_in_zero(short: Number, long: Number) {
  claim if short.places < long.places { short.in_places(long.places) % 10 == 0 }
}

// How many digits come before the point. That's 0 for 0.5, and -1 for 0.05.
fn Number.whole_digits(self) -> Int { @units.magnitude.decimal().size - @places }

// Drops the trailing zeros that come after the first `kept_places` places.
fn Number.without_zeros_after(self, kept_places: Size) -> Number {
  claim min(kept_places, @places) <= result.places <= @places
  claim result.in_places(@places) == @units.value()
  claim result.places <= kept_places or result.units.value() % 10 != 0

  if @places <= kept_places { return self }
  if @units.is_zero() { return Number { units: @units, places: kept_places } }

  digits = @units.magnitude.decimal()
  zeros = min(digits.size - digits.trim_chars("0").size, @places - kept_places)
  prove every at in digits.size - zeros..digits.size { digits[at] == '0' }
  spec rest = without_last_digits(@units.magnitude.value(), zeros)
  proof zeros_divide(@units.magnitude.value(), zeros)
  if zeros == 0 { return self }

  units = @units.div_rounded(power_of_ten(zeros), :down) else panic("a power of ten isn't zero")
  prove units.value().abs() == rest
  Number { units, places: @places - zeros }
}

spec fn without_last_digits(n: Int, count: Int) -> Int {
  if count <= 0 { n } else { without_last_digits(n / 10, count - 1) }
}

// A number that's written with zeros at its end is a multiple of that power of ten.
proof fn zeros_divide(n: Int, zeros: Int) {
  require n > 0, 0 <= zeros < decimal(n).size
  require every at in decimal(n).size - zeros..decimal(n).size { decimal(n)[at] == '0' }
  decreases zeros

  claim n == without_last_digits(n, zeros) * big.power(10, zeros)
  claim without_last_digits(n, zeros) % 10 == decimal(n)[decimal(n).size - zeros - 1] - '0'

  if zeros > 0 { zeros_divide(n / 10, zeros - 1) }
}

// Appends zeros to a whole number.
fn shift(units: Integer, zeros: Size) -> Integer {
  claim result.value() == units.value() * big.power(10, zeros)

  units.mul(power_of_ten(zeros))
}

fn power_of_ten(zeros: Size) -> Integer {
  claim result.value() == big.power(10, zeros)

  Integer.from_int(10).pow(zeros)
}
