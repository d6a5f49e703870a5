// Exact fractions of any size.
import big { Integer, Nat }
import ./divisors { are_coprime }
import ./rational { Rational, exactly, integer }

pub type Fraction { pub readonly numerator: Integer, pub readonly denominator: Integer }
  claim @denominator.value() > 0
  // A fraction is always in lowest terms.
  claim are_coprime(@numerator.value(), @denominator.value())

// So `==` compares values.
pub proof fn equality_is_by_value(a: Fraction, b: Fraction) {
  claim (a == b) == (a.top() * b.bottom() == b.top() * a.bottom())

  if a.top() * b.bottom() == b.top() * a.bottom() {
    divisors.is_lowest(a.top(), a.bottom(), b.top(), b.bottom())
    divisors.is_lowest(b.top(), b.bottom(), a.top(), a.bottom())
    a.numerator.equals_by_value(b.numerator)
    a.denominator.equals_by_value(b.denominator)
  }
}

// The same for the results of two formulas.
pub proof fn equal_results(x: Fraction, a: Rational, y: Fraction, b: Rational) {
  require exactly(x).equals(a), exactly(y).equals(b)
  claim (x == y) == a.equals(b)

  equality_is_by_value(x, y)
  if a.equals(b) { rational.equality_chains(exactly(x), b, exactly(y)) }
}

// The numerator and the denominator as plain numbers, for claims.
pub spec fn Fraction.top(self) -> Int { @numerator.value() }
pub spec fn Fraction.bottom(self) -> Int { @denominator.value() }

// Whether this fraction is `top / bottom`.
pub spec fn Fraction.equals(self, top: Int, bottom: Int) -> Bool {
  bottom != 0 and @top() * bottom == top * @bottom()
}

pub spec fn Fraction.is_at_most(self, other: Fraction) -> Bool {
  @top() * other.bottom() <= other.top() * @bottom()
}

pub proof fn order_chains(a: Fraction, b: Fraction, c: Fraction) {
  require a.is_at_most(b), b.is_at_most(c)
  claim a.is_at_most(c)
  claim if c.is_at_most(a) { b.is_at_most(a) and c.is_at_most(b) }
}

pub fn whole(number: Int) -> Fraction {
  claim result.top() == number and result.bottom() == 1

  from_integer(Integer.from_int(number))
}

pub fn from_integer(take number: Integer) -> Fraction {
  claim result.top() == old number.value() and result.bottom() == 1

  proof divisors.coprime_with_one(number.value())
  Fraction { numerator: number, denominator: Integer.from_int(1) }
}

pub fn from_count(count: Nat) -> Fraction {
  claim result.top() == count.value() and result.bottom() == 1

  from_integer(count.to_integer())
}

// Returns `top / bottom` in lowest terms.
pub fn ratio(top: Integer, bottom: Integer) -> Fraction {
  require not bottom.is_zero()
  claim result.equals(top.value(), bottom.value())

  // The common factor takes the sign of `bottom`, which leaves the denominator positive.
  size = divisors.greatest_common(top.magnitude, bottom.magnitude)
  common = Integer.from_sign_and_magnitude(bottom.negative, size)
  proof divisors.cancels(top.value(), bottom.value(), common.value())
  Fraction { numerator: divide_exactly(top, common), denominator: divide_exactly(bottom, common) }
}

fn divide_exactly(number: Integer, factor: Integer) -> Integer {
  proved require factor.value() != 0
  spec quotient = number.value() / factor.value()
  proved require quotient * factor.value() == number.value()
  claim result.value() == quotient

  division = number.div_rem_floor(factor) else panic("a common factor isn't 0")
  division.quotient
}

pub fn Fraction.plus(self, other: Fraction) -> Fraction {
  claim result.equals(@top() * other.bottom() + other.top() * @bottom(), @bottom() * other.bottom())

  top = @numerator.mul(other.denominator).add(other.numerator.mul(@denominator))
  ratio(top, @denominator.mul(other.denominator))
}

pub fn Fraction.minus(self, other: Fraction) -> Fraction {
  claim result.equals(@top() * other.bottom() - other.top() * @bottom(), @bottom() * other.bottom())

  top = @numerator.mul(other.denominator).sub(other.numerator.mul(@denominator))
  ratio(top, @denominator.mul(other.denominator))
}

pub fn Fraction.times(self, other: Fraction) -> Fraction {
  claim result.equals(@top() * other.top(), @bottom() * other.bottom())

  ratio(@numerator.mul(other.numerator), @denominator.mul(other.denominator))
}

pub fn Fraction.over(self, other: Fraction) -> Fraction {
  require not other.is_zero()
  claim result.equals(@top() * other.bottom(), @bottom() * other.top())

  ratio(@numerator.mul(other.denominator), @denominator.mul(other.numerator))
}

// Returns the number that's `share` of the way from this one to `end`.
pub fn Fraction.toward(self, end: Fraction, share: Fraction) -> Fraction {
  claim exactly(result).equals(exactly(self).toward(exactly(end), exactly(share)))

  span = end.minus(self)
  step = share.times(span)
  reached = @plus(step)
  proof {
    spec whole_way = exactly(end).minus(exactly(self))
    rational.times_follows(step, share, exactly(share), span, whole_way)
    rational.plus_follows(reached, self, exactly(self), step, exactly(share).times(whole_way))
  }

  reached
}

pub fn Fraction.half(self) -> Fraction { @over(whole(2)) }

pub fn Fraction.midway_to(self, end: Fraction) -> Fraction {
  claim exactly(result).equals(exactly(self).plus(exactly(end)).over(integer(2)))

  sum = @plus(end)
  middle = sum.half()
  proof rational.over_follows(middle, sum, exactly(self).plus(exactly(end)), whole(2), integer(2))
  middle
}

pub fn Fraction.is_zero(self) -> Bool { @numerator.is_zero() }

pub fn Fraction.is_negative(self) -> Bool { @is_below(whole(0)) }

pub fn Fraction.is_below(self, other: Fraction) -> Bool {
  claim result == (@top() * other.bottom() < other.top() * @bottom())

  @numerator.mul(other.denominator).compare(other.numerator.mul(@denominator)) < 0
}

// Returns the fraction as a count, or none if it's negative or isn't whole.
pub fn Fraction.to_count(self) -> Nat? {
  claim if result is some(count) { @equals(count.value(), 1) }
  claim (result is none) == (@top() < 0 or @top() % @bottom() != 0)

  division = @numerator.div_rem_floor(@denominator) else panic("a denominator isn't 0")
  if @is_negative() { return none }
  if not division.remainder.is_zero() { return none }
  division.quotient.magnitude
}

pub fn Fraction.rounded(self, rounding: Round) -> Integer {
  claim big.is_rounded_quotient(result.value(), @top(), @bottom(), rounding)

  @numerator.div_rounded(@denominator, rounding) else panic("a denominator isn't 0")
}

pub fn power_of_ten(exponent: Size) -> Fraction {
  claim result.top() == big.power(10, exponent) and result.bottom() == 1

  from_integer(Integer.from_int(10).pow(exponent))
}

pub fn smallest(values: [Fraction]) -> Fraction {
  require values.size > 0
  claim values.has(result)

  var best = values[0]
  for value in values {
    if value.is_below(best) { best = value }
  }

  best
}

pub fn largest(values: [Fraction]) -> Fraction {
  require values.size > 0
  claim values.has(result) and every value in values { value.is_at_most(result) }

  var best = values[0]
  for value in values {
    if best.is_below(value) { best = value }
  }

  best
}
