// Chooses scales that suit paper ruled in centimetres, with five small squares to each.
import ./fraction { Fraction, power_of_ten, whole }
import ./numerals

pub const small_squares = 5

table Digit | value: Int {
  one       | 1
  two       | 2
  five      | 5
}

// What a centimetre stands for, which can only be 1, 2 or 5 times a power of ten.
pub type Unit { digit: Digit, exponent: Int }

pub fn Unit.value(self) -> Fraction {
  power = power_of_ten(@exponent.abs())
  if @exponent < 0 { whole(@digit.value).over(power) } else { whole(@digit.value).times(power) }
}

fn Unit.next(self) -> Unit {
  match @digit {
    :one => Unit { ..self, digit: :two }
    :two => Unit { ..self, digit: :five }
    :five => Unit { digit: :one, exponent: @exponent + 1 }
  }
}

// An axis that begins at `start`, and is `squares` centimetres long.
pub data Scale { start: Fraction, unit: Unit, squares: Int }

// The value at a centimetre line.
pub fn Scale.value_at(self, square: Int) -> Fraction {
  @start.plus(@unit.value().times(whole(square)))
}

// How far along the axis a value is, in centimetres.
pub fn Scale.position(self, value: Fraction) -> Fraction { value.minus(@start).over(@unit.value()) }

// Returns the largest scale that shows `low` to `high` in at most `max_squares` centimetres. Its
// centimetre lines are a whole number of units from `anchor`.
pub fn fit(low: Fraction, high: Fraction, max_squares: Int, anchor: Fraction) -> Scale {
  require low.is_below(high), max_squares >= 2
  claim result.squares <= max_squares

  var unit = unit_below(high.minus(low).over(whole(max_squares)))
  loop {
    first = low.minus(anchor).over(unit.value()).rounded(:floor)
    last = high.minus(anchor).over(unit.value()).rounded(:ceiling)
    if last.sub(first).to_int() is some(squares) and squares <= max_squares {
      start = anchor.plus(fraction.from_integer(first).times(unit.value()))
      return Scale { start, unit, squares }
    }

    unit = unit.next()
  }
}

// Returns a power of ten that's a little below `limit`, going by how many digits that has.
fn unit_below(limit: Fraction) -> Unit {
  Unit {
    digit: :one,
    exponent: limit.numerator.decimal().size - limit.denominator.decimal().size - 1,
  }
}

// Returns a scale that's numbered in round numbers, unless more of `marks` would fall on ruled
// lines if it were numbered from the first of them, as with the boundaries 9.5, 19.5 and 29.5.
pub fn fit_marks(low: Fraction, high: Fraction, max_squares: Int, marks: [Fraction]) -> Scale {
  round = fit(low, high, max_squares, whole(0))
  if numerals.decimal(marks[0]) is none { return round }

  shifted = fit(low, high, max_squares, marks[0])

  // The first mark is on a line by choice, so it's no reason to give up round numbers.
  if shifted.count_on_lines(marks[1..]) > round.count_on_lines(marks) { shifted } else { round }
}

fn Scale.count_on_lines(self, marks: [Fraction]) -> Int {
  marks.count(mark => @position(mark).times(whole(small_squares)).to_count() is not none)
}
