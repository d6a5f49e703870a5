// Rational numbers as mathematics defines them, so that a claim can state a formula. None of this
// is built into the program.
import ./fraction { Fraction }

// Stands for `top / bottom`, and is never reduced.
pub spec data Rational { top: Int, bottom: Int }

pub spec fn exactly(value: Fraction) -> Rational {
  Rational { top: value.top(), bottom: value.bottom() }
}

pub spec fn integer(value: Int) -> Rational { Rational { top: value, bottom: 1 } }

pub spec fn Rational.plus(self, other: Rational) -> Rational {
  Rational { top: @top * other.bottom + other.top * @bottom, bottom: @bottom * other.bottom }
}

pub spec fn Rational.minus(self, other: Rational) -> Rational {
  Rational { top: @top * other.bottom - other.top * @bottom, bottom: @bottom * other.bottom }
}

pub spec fn Rational.times(self, other: Rational) -> Rational {
  Rational { top: @top * other.top, bottom: @bottom * other.bottom }
}

pub spec fn Rational.over(self, other: Rational) -> Rational {
  Rational { top: @top * other.bottom, bottom: @bottom * other.top }
}

// The number that's `share` of the way from this one to `end`.
pub spec fn Rational.toward(self, end: Rational, share: Rational) -> Rational {
  @plus(share.times(end.minus(self)))
}

// Whether both are defined, and are the same number.
pub spec fn Rational.equals(self, other: Rational) -> Bool {
  @bottom != 0 and other.bottom != 0 and @top * other.bottom == other.top * @bottom
}

// Whether both have positive denominators, and this one is no larger.
pub spec fn Rational.is_at_most(self, other: Rational) -> Bool {
  @bottom > 0 and other.bottom > 0 and @top * other.bottom <= other.top * @bottom
}

// Each of these says that if x and y are a and b, then z, the result of an operation on x and y, is
// the result of that operation on a and b.

pub proof fn plus_follows(z: Fraction, x: Fraction, a: Rational, y: Fraction, b: Rational) {
  require exactly(x).equals(a), exactly(y).equals(b), exactly(z).equals(exactly(x).plus(exactly(y)))
  claim exactly(z).equals(a.plus(b))
}

pub proof fn minus_follows(z: Fraction, x: Fraction, a: Rational, y: Fraction, b: Rational) {
  require exactly(x).equals(a),
    exactly(y).equals(b),
    exactly(z).equals(exactly(x).minus(exactly(y)))
  claim exactly(z).equals(a.minus(b))
}

pub proof fn times_follows(z: Fraction, x: Fraction, a: Rational, y: Fraction, b: Rational) {
  require exactly(x).equals(a),
    exactly(y).equals(b),
    exactly(z).equals(exactly(x).times(exactly(y)))
  claim exactly(z).equals(a.times(b))
}

pub proof fn over_follows(z: Fraction, x: Fraction, a: Rational, y: Fraction, b: Rational) {
  require exactly(x).equals(a), exactly(y).equals(b), exactly(z).equals(exactly(x).over(exactly(y)))
  claim exactly(z).equals(a.over(b))

  products_agree(exactly(x), a, exactly(y), b)
}

pub proof fn equality_chains(a: Rational, b: Rational, c: Rational) {
  require a.equals(b), b.equals(c)
  claim a.equals(c)
}

// Equal numbers compare with a third in the same way.
pub proof fn order_follows(a: Rational, b: Rational, c: Rational) {
  require a.equals(b), a.bottom > 0, b.bottom > 0
  claim a.is_at_most(c) == b.is_at_most(c) and c.is_at_most(a) == c.is_at_most(b)
}

pub proof fn moves_outward(a: Rational, step: Rational) {
  require a.bottom > 0, step.bottom > 0, step.top >= 0
  claim a.minus(step).is_at_most(a) and a.is_at_most(a.plus(step))
}

pub proof fn toward_stays_between(from: Rational, to: Rational, share: Rational) {
  require from.is_at_most(to), share.bottom > 0, 0 <= share.top <= share.bottom
  claim from.is_at_most(from.toward(to, share)) and from.toward(to, share).is_at_most(to)
}

proof fn sums_agree(x: Rational, a: Rational, y: Rational, b: Rational) {
  require x.equals(a), y.equals(b)
  claim x.plus(y).equals(a.plus(b))
  claim x.minus(y).equals(a.minus(b))
}

proof fn products_agree(x: Rational, a: Rational, y: Rational, b: Rational) {
  require x.equals(a), y.equals(b)
  claim x.times(y).equals(a.times(b))
  claim if y.top != 0 { x.over(y).equals(a.over(b)) }
}

pub proof fn division_undone(quotient: Rational, a: Rational, b: Rational) {
  require quotient.equals(a.over(b)), b.bottom != 0
  claim quotient.times(b).equals(a)
}

pub proof fn toward_follows(
  z: Fraction,
  from: Fraction,
  to: Fraction,
  share: Fraction,
  s: Rational,
) {
  require exactly(z).equals(exactly(from).toward(exactly(to), exactly(share)))
  require exactly(share).equals(s)
  claim exactly(z).equals(exactly(from).toward(exactly(to), s))

  spec span = exactly(to).minus(exactly(from))
  sums_agree(exactly(from), exactly(from), exactly(share).times(span), s.times(span))
  equality_chains(
    exactly(z),
    exactly(from).toward(exactly(to), exactly(share)),
    exactly(from).toward(exactly(to), s),
  )
}

// The same number as `from.toward(to, share)` with a common factor left out, which keeps a proof's
// products small.
spec fn shorter_toward(from: Rational, to: Rational, share: Rational) -> Rational {
  claim if from.bottom != 0 and to.bottom != 0 and share.bottom != 0 {
    result.equals(from.toward(to, share))
  }

  Rational {
    top: from.top * share.bottom * to.bottom + share.top * to.minus(from).top,
    bottom: from.bottom * share.bottom * to.bottom,
  }
}

// Lines from `before` to `top` and from `top` to `after` are equally high at a / (a + b) of the way
// across, where a and b are how far `top` is above the other two.
pub proof fn lines_meet(before: Rational, top: Rational, after: Rational, share: Rational) {
  require share == top.minus(before).over(top.minus(before).plus(top.minus(after)))
  require share.bottom != 0, before.bottom != 0, top.bottom != 0, after.bottom != 0
  claim before.toward(top, share).equals(top.toward(after, share))

  cross_multiplied(before, top, after, share)
}

proof fn cross_multiplied(before: Rational, top: Rational, after: Rational, share: Rational) {
  spec a = top.minus(before).top * after.bottom
  spec b = top.minus(after).top * before.bottom

  require share.top * (a + b) == share.bottom * a
  require share.bottom != 0, before.bottom != 0, top.bottom != 0, after.bottom != 0

  claim before.toward(top, share).equals(top.toward(after, share))

  spec rising = shorter_toward(before, top, share)
  spec falling = shorter_toward(top, after, share)
  prove rising.equals(falling)
}
