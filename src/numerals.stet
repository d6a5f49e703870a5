// Reads and writes fractions as a teacher would.
import big { Integer, Nat }
import system
import ./fraction { Fraction, power_of_ten, whole }

// Reads a run of digits.
pub fn parse_count(text: Str) -> Nat? { Nat.parse_decimal(text, system.no_limit) }

// Reads a number such as 12, -0.25 or 98/3.
pub fn parse(text: Str) -> Fraction? {
  rest = text.strip_prefix("-") else text.strip_prefix("−") else return parse_unsigned(text)
  whole(0).minus(try parse_unsigned(rest))
}

fn parse_unsigned(text: Str) -> Fraction? {
  if text.cut('/') is (top, some(bottom)) {
    divisor = fraction.from_count(try parse_count(bottom))
    if divisor.is_zero() { return none }
    return fraction.from_count(try parse_count(top)).over(divisor)
  }

  (units, after_point) = text.cut('.')
  decimals = after_point else ""
  fraction.from_count(try parse_count("{units}{decimals}")).over(power_of_ten(decimals.size))
}

// Writes the exact value: as a decimal if that ends, and otherwise as a fraction such as 98/3.
pub fn exact(value: Fraction) -> Text { decimal(value) else with_slash(value) }

fn with_slash(value: Fraction) -> Text { "{signed(value.numerator)}/{value.denominator}" }

// Writes the value as a decimal, or returns none if that would never end.
pub fn decimal(value: Fraction) -> Text? {
  // A decimal that ends has fewer places than its denominator has bits.
  places = value.denominator.magnitude.bit_length()
  shifted = value.times(power_of_ten(places))
  if shifted.denominator != Integer.from_int(1) { return none }

  var text = with_point(shifted.numerator, places)
  while text.ends_with("0") { _ = text.pop() }
  text.trim_suffix(".")
}

// Writes "10–20", or "−10 to 0" where a dash would look like a minus sign.
pub fn range(lower: Fraction, upper: Fraction) -> Text {
  dash = if lower.is_negative() { " to " } else { "–" }
  "{exact(lower)}{dash}{exact(upper)}"
}

// How many decimal places the teacher wants in a result.
pub type Places = Int where 0 <= it <= 6

// A result as it's written. Each Text is one number, with no "=" or "≈".
pub type Numeral =
  | exact(Text)                                // 47, 34.05 or 98/3
  | estimated(fraction: Text, estimate: Text)  // 98/3 ≈ 32.67
  | rounded(decimal: Text, from: Fraction)     // ≈ 32.7

// Writes a result exactly, unless that takes more than `places`. Without `places`, a fraction also
// gets an estimate, if there's a `detail` to say how fine that has to be.
pub fn result_of(value: Fraction, places: Places?, detail: Fraction?) -> Numeral {
  claim (result is :rounded(_, _))
    == (places is some(wanted) and value.top() * big.power(10, wanted) % value.bottom() != 0)

  if places is some(count) and rounded_digits(value, count) is some(digits) {
    return :rounded(with_point(digits, count), value)
  }

  if decimal(value) is some(text) { return :exact(text) }

  match detail {
    some(size) => :estimated(with_slash(value), estimate(value, size))
    none => :exact(with_slash(value))
  }
}

// The result where it has no name, as in "47", "98/3 ≈ 32.67" or "≈ 32.7".
pub fn Numeral.alone(self) -> Text {
  match self {
    :exact(text) => text
    :estimated(fraction, estimate) => "{fraction} ≈ {estimate}"
    :rounded(decimal, _) => "≈ {decimal}"
  }
}

// What follows the result's name, as in "= 47", "= 98/3 ≈ 32.67" or "≈ 32.7".
pub fn Numeral.with_sign(self) -> Text {
  if self is :rounded(_, _) { @alone() } else { "= {@alone()}" }
}

// The result where there's little room, with any estimate on a line of its own.
pub fn Numeral.lines(self) -> List<Text> {
  :estimated(fraction, estimate) = self else return [@alone()]
  [fraction, "≈ {estimate}"]
}

// The result where it may have to be entered again, as in "47" or "98/3 ≈ 32.7". Only the exact
// value would be accepted, so that comes first.
pub fn Numeral.to_enter(self) -> Text {
  if self is :rounded(_, value) { "{exact(value)} {@alone()}" } else { @alone() }
}

// Whether two values come to the same number when they're rounded to `places`.
pub fn round_alike(a: Fraction, b: Fraction, places: Places) -> Bool {
  nearest_digits(a, places) == nearest_digits(b, places)
}

// Rounds the value to two places, or to more if it takes more to show a hundredth of `detail`.
fn estimate(value: Fraction, detail: Fraction) -> Text {
  require whole(0).is_below(detail)

  var places: Size = 2
  while detail.times(power_of_ten(places - 2)).is_below(whole(1)) { places += 1 }
  with_point(nearest_digits(value, places), places)
}

fn nearest_digits(value: Fraction, places: Size) -> Integer {
  value.times(power_of_ten(places)).rounded(:half_up)
}

// Returns the digits of the rounded value without their point, or none if it needs no rounding.
fn rounded_digits(value: Fraction, places: Places) -> Integer? {
  // The value is `scaled / value.bottom()` units of the last place.
  spec scaled = value.top() * big.power(10, places)
  claim (result is none) == (scaled % value.bottom() == 0)
  claim if result is some(found) {
    big.is_rounded_quotient(found.value(), scaled, value.bottom(), :half_up)
  }

  // No other number with so many places is nearer, and a value never changes its sign.
  claim if result is some(found) {
    every other: Int {
      (found.value() * value.bottom() - scaled).abs() <= (other * value.bottom() - scaled).abs()
    }
  }

  claim if result is some(found) { found.value() * value.top() >= 0 }

  shifted = value.numerator.mul(power_of_ten(places).numerator)
  digits = shifted.div_rounded(value.denominator, :half_up) else panic("a denominator isn't 0")
  if digits.mul(value.denominator).sub(shifted).is_zero() { none } else { digits }
}

fn signed(number: Integer) -> Text { "{sign(number)}{number.magnitude}" }

fn sign(number: Integer) -> Str {
  if number.negative { "−" } else { "" }
}

// Writes the digits with the last `places` of them after a decimal point.
fn with_point(number: Integer, places: Size) -> Text {
  if places == 0 { return signed(number) }

  digits = number.magnitude.decimal().pad_start(places + 1, '0')
  point = digits.size - places
  "{sign(number)}{digits[..point]}.{digits[point..]}"
}
