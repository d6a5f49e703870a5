// Greatest common divisors, for putting fractions in lowest terms. The library has one too, but it
// isn't proved.
import big { Nat }

pub spec fn gcd(a: Int, b: Int) -> Int {
  require a >= 0, b >= 0
  decreases b

  if b == 0 { a } else { gcd(b, a % b) }
}

pub fn greatest_common(a: Nat, b: Nat) -> Nat {
  claim result.value() == gcd(a.value(), b.value())

  if a.to_u64() is some(x) and b.to_u64() is some(y) { return Nat.from_u64(of_words(x, y)) }

  var dividend = copy a, divisor = copy b
  while dividend.div_rem(divisor) is some(division) {
    invariant gcd(dividend.value(), divisor.value()) == gcd(a.value(), b.value())

    dividend = replace(edit divisor, division.remainder)
  }

  dividend
}

// Nearly all of a table's numbers are this small, and then nothing has to be allocated.
fn of_words(a: u64, b: u64) -> u64 {
  claim result == gcd(a, b)

  if b == 0 { a } else { of_words(b, a % b) }
}

spec data Weights { first: Int, second: Int }

// Two numbers have no common factor if some multiples of them add up to 1.
pub spec fn are_coprime(a: Int, b: Int) -> Bool {
  opaque
  any weights: Weights { weights.first * a + weights.second * b == 1 }
}

proof fn coprime_by(a: Int, b: Int, weights: Weights) {
  require weights.first * a + weights.second * b == 1
  claim are_coprime(a, b)
}

pub proof fn coprime_with_one(a: Int) {
  claim are_coprime(a, 1)

  coprime_by(a, 1, Weights { first: 0, second: 1 })
}

// What's left of two numbers once their gcd is taken out, and why that has no common factor.
spec data Cofactors { first: Int, second: Int, weights: Weights }

spec fn cofactors(a: Int, b: Int) -> Cofactors {
  require a >= 0, b >= 0
  decreases b
  claim a == result.first * gcd(a, b) and b == result.second * gcd(a, b)
  claim result.weights.first * result.first + result.weights.second * result.second == 1

  if b == 0 {
    return Cofactors { first: 1, second: 0, weights: Weights { first: 1, second: 0 } }
  }

  next = cofactors(b, a % b)
  Cofactors {
    first: a / b * next.first + next.second,
    second: next.first,
    weights: Weights {
      first: next.weights.second,
      second: next.weights.first - a / b * next.weights.second,
    },
  }
}

pub spec fn size_of(n: Int) -> Int {
  if n < 0 { -n } else { n }
}

// Dividing two numbers by their gcd, with either sign, is exact and leaves no common factor.
pub proof fn cancels(a: Int, b: Int, common: Int) {
  require b != 0, size_of(common) == gcd(size_of(a), size_of(b))
  claim common != 0 and a / common * common == a and b / common * common == b
  claim are_coprime(a / common, b / common)

  spec left = cofactors(size_of(a), size_of(b))
  spec a_sign = if (a < 0) == (common < 0) { 1 } else { -1 }
  spec b_sign = if (b < 0) == (common < 0) { 1 } else { -1 }
  quotient_is(a, common, a_sign * left.first)
  quotient_is(b, common, b_sign * left.second)
  coprime_by(a / common, b / common, Weights {
    first: a_sign * left.weights.first,
    second: b_sign * left.weights.second,
  })
}

pub proof fn quotient_is(n: Int, divisor: Int, quotient: Int) {
  require divisor != 0, n == quotient * divisor
  claim n / divisor == quotient
}

// No other way of writing `top / bottom` has a smaller denominator.
pub proof fn is_lowest(top: Int, bottom: Int, other_top: Int, other_bottom: Int) {
  require are_coprime(top, bottom), bottom > 0, other_bottom > 0
  require top * other_bottom == other_top * bottom
  claim bottom <= other_bottom

  // The other denominator is a multiple of this one.
  prove every weights: Weights {
    if weights.first * top + weights.second * bottom == 1 {
      other_bottom == bottom * (weights.first * other_top + weights.second * other_bottom)
    }
  }
}

test "the greatest common divisor agrees with the library's" (a: Nat, b: Nat, common: Nat) {
  expect greatest_common(a, b) == a.gcd(b)
  expect greatest_common(a.mul(common), b.mul(common)) == a.gcd(b).mul(common)
}
