fn of(top: Int, bottom: Int) -> Fraction { whole(top).over(whole(bottom)) }

expect of(1, 10).plus(of(2, 10)) == of(3, 10)
expect of(1, 3).minus(of(1, 2)) == of(1, -6)
expect of(2, 3).times(of(9, 4)) == of(3, 2)
expect of(-1, 2).is_below(of(-1, 3))
expect of(-7, 2).rounded(:floor) == Integer.from_int(-4)
expect of(12, 4).to_count() == Nat.from_u64(3)
expect of(each(-4, 5), 4).to_count() is none

test "a fraction is in lowest terms, with a positive denominator" (top: i32, bottom: i32) {
  if bottom == 0 { return }
  value = of(top, bottom)
  expect value.denominator.sign() == 1
  expect value.numerator.magnitude.gcd(value.denominator.magnitude) == Nat.from_u64(1)
}

test "nothing is lost in numbers that outgrow 64 bits" (a: Int, b: Int, c: Int) {
  if b == 0 or c == 0 { return }
  large = of(a, b).times(power_of_ten(30))
  expect large.plus(of(b, c)).minus(large) == of(b, c)
  expect large.times(of(b, c)).over(of(b, c)) == large
}
