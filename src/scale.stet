// Chooses scales that suit paper ruled in centimetres, with five small squares to each.
import big { Integer }
import ./fraction { Fraction, power_of_ten, whole }
import ./numerals
import ./rational { Rational, exactly, integer }

pub const small_squares = 5

table Digit | value: Int {
  one       | 1
  two       | 2
  five      | 5
}

// What a centimetre stands for, which can only be 1, 2 or 5 times a power of ten.
pub type Unit { digit: Digit, exponent: Int }

// The unit as a number, for claims.
pub spec fn Unit.amount(self) -> Rational {
  claim @digit.value is 1 | 2 | 5
  claim result.top > 0 and result.bottom > 0

  if @exponent < 0 {
    Rational { top: @digit.value, bottom: big.power(10, -@exponent) }
  } else {
    integer(@digit.value * big.power(10, @exponent))
  }
}

pub fn Unit.value(self) -> Fraction {
  claim exactly(result).equals(@amount())

  power = power_of_ten(@exponent.abs())
  if @exponent < 0 { whole(@digit.value).over(power) } else { whole(@digit.value).times(power) }
}

fn Unit.next(self) -> Unit {
  match @digit {
    :one => Unit { ..self, digit: :two }
    :two => Unit { ..self, digit: :five }
    :five => Unit { digit: :one, exponent: @exponent + 1 }
  }
}

// An axis that begins at `start`, and is `squares` centimetres long.
pub data Scale { start: Fraction, unit: Unit, squares: Int }

// The number that's a whole number of units on from `start`.
spec fn stepped(start: Rational, unit: Rational, count: Int) -> Rational {
  start.plus(unit.times(integer(count)))
}

// Whether everything from `low` to `high` is on the axis.
pub spec fn Scale.covers(self, low: Fraction, high: Fraction) -> Bool {
  exactly(@start).is_at_most(exactly(low))
    and exactly(high).is_at_most(stepped(exactly(@start), @unit.amount(), @squares))
}

// The value at a centimetre line.
pub fn Scale.value_at(self, square: Int) -> Fraction {
  claim exactly(result).equals(stepped(exactly(@start), @unit.amount(), square))

  @unit.step_from(@start, Integer.from_int(square))
}

fn Unit.step_from(self, start: Fraction, count: Integer) -> Fraction {
  claim exactly(result).equals(stepped(exactly(start), @amount(), count.value()))

  (size, times) = (@value(), fraction.from_integer(count))
  length = size.times(times)
  reached = start.plus(length)
  proof {
    rational.times_follows(length, size, @amount(), times, exactly(times))
    rational.plus_follows(reached, start, exactly(start), length, @amount().times(exactly(times)))
  }

  reached
}

// How many units it is from `start` to `value`.
fn Unit.count_between(self, start: Fraction, value: Fraction) -> Fraction {
  claim exactly(result).equals(exactly(value).minus(exactly(start)).over(@amount()))

  (length, size) = (value.minus(start), @value())
  count = length.over(size)
  proof rational.over_follows(count, length, exactly(value).minus(exactly(start)), size, @amount())
  count
}

// How far along the axis a value is, in centimetres.
pub fn Scale.position(self, value: Fraction) -> Fraction {
  claim exactly(result).equals(exactly(value).minus(exactly(@start)).over(@unit.amount()))

  @unit.count_between(@start, value)
}

// Returns the largest scale that shows `low` to `high` in at most `max_squares` centimetres. Its
// centimetre lines are a whole number of units from `anchor`.
pub fn fit(low: Fraction, high: Fraction, max_squares: Int, anchor: Fraction) -> Scale {
  require low.is_below(high), max_squares >= 2
  claim result.squares <= max_squares and result.covers(low, high)

  var unit = unit_below(high.minus(low).over(whole(max_squares)))
  loop {
    (to_low, to_high) = (unit.count_between(anchor, low), unit.count_between(anchor, high))
    (first, last) = (to_low.rounded(:floor), to_high.rounded(:ceiling))
    if last.sub(first).to_int() is some(squares) and squares <= max_squares {
      start = unit.step_from(anchor, first)
      proof {
        spec (zero, size) = (exactly(anchor), unit.amount())
        compares_in_units(exactly(low), zero, size, exactly(to_low), first.value())
        compares_in_units(exactly(high), zero, size, exactly(to_high), last.value())
        rational.order_follows(exactly(start), stepped(zero, size, first.value()), exactly(low))
        steps_add_up(exactly(start), zero, size, first.value(), squares)
        rational.order_follows(
          stepped(exactly(start), size, squares),
          stepped(zero, size, last.value()),
          exactly(high),
        )
      }

      return Scale { start, unit, squares }
    }

    unit = unit.next()
  }
}

// A value that's `units` from `zero` compares with a line as `units` does with that line's number.
proof fn compares_in_units(
  value: Rational,
  zero: Rational,
  unit: Rational,
  units: Rational,
  line: Int,
) {
  require value.bottom > 0, zero.bottom > 0, unit.top > 0, unit.bottom > 0, units.bottom > 0
  require units.equals(value.minus(zero).over(unit))
  claim integer(line).is_at_most(units) == stepped(zero, unit, line).is_at_most(value)
  claim units.is_at_most(integer(line)) == value.is_at_most(stepped(zero, unit, line))

  rational.order_follows(units, value.minus(zero).over(unit), integer(line))
}

proof fn steps_add_up(start: Rational, zero: Rational, unit: Rational, first: Int, more: Int) {
  require start.equals(stepped(zero, unit, first))
  claim stepped(start, unit, more).equals(stepped(zero, unit, first + more))
}

// Returns a power of ten that's a little below `limit`, going by how many digits that has.
fn unit_below(limit: Fraction) -> Unit {
  Unit {
    digit: :one,
    exponent: limit.numerator.decimal().size - limit.denominator.decimal().size - 1,
  }
}

// Returns a scale that's numbered in round numbers, unless more of `marks` would fall on ruled
// lines if it were numbered from the first of them, as with the boundaries 9.5, 19.5 and 29.5.
pub fn fit_marks(low: Fraction, high: Fraction, max_squares: Int, marks: [Fraction]) -> Scale {
  claim result.squares <= max_squares and result.covers(low, high)

  round = fit(low, high, max_squares, whole(0))
  if numerals.decimal(marks[0]) is none { return round }

  shifted = fit(low, high, max_squares, marks[0])

  // The first mark is on a line by choice, so it's no reason to give up round numbers.
  if shifted.count_on_lines(marks[1..]) > round.count_on_lines(marks) { shifted } else { round }
}

fn Scale.count_on_lines(self, marks: [Fraction]) -> Int {
  marks.count(mark => @position(mark).times(whole(small_squares)).to_count() is not none)
}
