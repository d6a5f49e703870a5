// Rational numbers as mathematics defines them, so that a claim can state a formula. None of this
// is built into the program.
import ./fraction { Fraction }

// Stands for `top / bottom`, and is never reduced.
pub spec data Rational { top: Int, bottom: Int }

pub spec fn exactly(value: Fraction) -> Rational {
  Rational { top: value.top(), bottom: value.bottom() }
}

pub spec fn integer(value: Int) -> Rational { Rational { top: value, bottom: 1 } }

pub spec fn Rational.plus(self, other: Rational) -> Rational {
  Rational { top: @top * other.bottom + other.top * @bottom, bottom: @bottom * other.bottom }
}

pub spec fn Rational.minus(self, other: Rational) -> Rational {
  Rational { top: @top * other.bottom - other.top * @bottom, bottom: @bottom * other.bottom }
}

pub spec fn Rational.times(self, other: Rational) -> Rational {
  Rational { top: @top * other.top, bottom: @bottom * other.bottom }
}

pub spec fn Rational.over(self, other: Rational) -> Rational {
  Rational { top: @top * other.bottom, bottom: @bottom * other.top }
}

// Whether both are defined, and are the same number.
pub spec fn Rational.equals(self, other: Rational) -> Bool {
  @bottom != 0 and other.bottom != 0 and @top * other.bottom == other.top * @bottom
}

// Each of these says that if x and y are a and b, then z, the result of an operation on x and y, is
// the result of that operation on a and b.

pub proof fn plus_follows(z: Fraction, x: Fraction, a: Rational, y: Fraction, b: Rational) {
  require exactly(x).equals(a), exactly(y).equals(b), exactly(z).equals(exactly(x).plus(exactly(y)))
  claim exactly(z).equals(a.plus(b))

  sums_agree(exactly(x), a, exactly(y), b)
  equality_chains(exactly(z), exactly(x).plus(exactly(y)), a.plus(b))
}

pub proof fn minus_follows(z: Fraction, x: Fraction, a: Rational, y: Fraction, b: Rational) {
  require exactly(x).equals(a),
    exactly(y).equals(b),
    exactly(z).equals(exactly(x).minus(exactly(y)))
  claim exactly(z).equals(a.minus(b))

  sums_agree(exactly(x), a, exactly(y), b)
  equality_chains(exactly(z), exactly(x).minus(exactly(y)), a.minus(b))
}

pub proof fn times_follows(z: Fraction, x: Fraction, a: Rational, y: Fraction, b: Rational) {
  require exactly(x).equals(a),
    exactly(y).equals(b),
    exactly(z).equals(exactly(x).times(exactly(y)))
  claim exactly(z).equals(a.times(b))

  products_agree(exactly(x), a, exactly(y), b)
  equality_chains(exactly(z), exactly(x).times(exactly(y)), a.times(b))
}

pub proof fn over_follows(z: Fraction, x: Fraction, a: Rational, y: Fraction, b: Rational) {
  require exactly(x).equals(a), exactly(y).equals(b), exactly(z).equals(exactly(x).over(exactly(y)))
  claim exactly(z).equals(a.over(b))

  products_agree(exactly(x), a, exactly(y), b)
  equality_chains(exactly(z), exactly(x).over(exactly(y)), a.over(b))
}

pub proof fn equality_chains(a: Rational, b: Rational, c: Rational) {
  require a.equals(b), b.equals(c)
  claim a.equals(c)

  multiply_both_sides(a.top * b.bottom, b.top * a.bottom, c.bottom)
  multiply_both_sides(b.top * c.bottom, c.top * b.bottom, a.bottom)
  prove (a.top * c.bottom - c.top * a.bottom) * b.bottom == 0
}

proof fn sums_agree(x: Rational, a: Rational, y: Rational, b: Rational) {
  require x.equals(a), y.equals(b)
  claim x.plus(y).equals(a.plus(b))
  claim x.minus(y).equals(a.minus(b))

  multiply_both_sides(x.top * a.bottom, a.top * x.bottom, y.bottom * b.bottom)
  multiply_both_sides(y.top * b.bottom, b.top * y.bottom, x.bottom * a.bottom)
}

proof fn products_agree(x: Rational, a: Rational, y: Rational, b: Rational) {
  require x.equals(a), y.equals(b)
  claim x.times(y).equals(a.times(b))
  claim if y.top != 0 { x.over(y).equals(a.over(b)) }

  multiply_both_sides(x.top * a.bottom, a.top * x.bottom, y.top * b.bottom)
  multiply_both_sides(y.top * b.bottom, b.top * y.bottom, a.top * x.bottom)
  multiply_both_sides(x.top * a.bottom, a.top * x.bottom, b.top * y.bottom)
}

pub proof fn division_undone(quotient: Rational, a: Rational, b: Rational) {
  require quotient.equals(a.over(b)), b.bottom != 0
  claim quotient.times(b).equals(a)
}
