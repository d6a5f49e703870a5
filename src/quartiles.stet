// Reads the median and the quartiles from the rising curve.
import big { Integer }
import ./distribution { Class, Distribution, Point }
import ./fraction { Fraction, whole }
import ./rational { exactly, integer }

pub table Quartile | quarters: Int {
  lower            | 1
  median           | 2
  upper            | 3
}

// The ruler goes across at `height`, meets the curve inside `class`, and comes down at `value`.
pub data Reading { quartile: Quartile, height: Fraction, class: Class, value: Fraction }

pub fn Reading.point(self) -> Point { Point { x: @value, y: @height } }

// Whether the point is on the line that the rising curve follows over `class`.
spec fn is_on_curve(point: Point, class: Class) -> Bool {
  point.is_on_line(
    exactly(class.lower),
    integer(class.before.value()),
    exactly(class.upper),
    integer(class.after()),
  )
}

// If the curve is level at that height, this is the first point that the ruler meets.
pub fn read_off(data: Distribution, quartile: Quartile) -> Reading {
  spec quarters = data.total.value() * quartile.quarters
  claim result.height.equals(quarters, 4)
  claim data.classes.has(result.class)
  claim 4 * result.class.before.value() < quarters <= 4 * result.class.after()
  claim is_on_curve(Point { x: result.value, y: result.height }, result.class)

  height = fraction.ratio(data.total.to_integer().mul_int(quartile.quarters), Integer.from_int(4))
  index = data.classes.find_where(class => not class.rise_to().is_below(height))
    else panic("the curve rises to the total")
  class = data.classes[index]
  proof {
    compares_as_quarters(height, quarters, class.after())
    compares_as_quarters(height, quarters, class.before.value())
    if index > 0 { prove data.classes[index - 1].rise_to().is_below(height) }
  }

  Reading { quartile, height, class, value: interpolate(class, height) }
}

proof fn compares_as_quarters(height: Fraction, quarters: Int, count: Int) {
  require height.equals(quarters, 4)
  claim (count * height.bottom() < height.top()) == (4 * count < quarters)
}

// Returns where the straight piece of the curve over `class` reaches `height`.
fn interpolate(class: Class, height: Fraction) -> Fraction {
  claim is_on_curve(Point { x: result, y: height }, class)

  climb = height.minus(class.rise_from())
  share = climb.over(class.frequency())
  value = class.lower.toward(class.upper, share)
  proof {
    spec before = integer(class.before.value())
    spec wanted = exactly(height).minus(before).over(integer(class.count.value()))
    rational.over_follows(
      share,
      climb,
      exactly(height).minus(before),
      class.frequency(),
      integer(class.count.value()),
    )
    rational.toward_follows(value, class.lower, class.upper, share, wanted)
    prove exactly(height).equals(before.toward(integer(class.after()), wanted))
  }

  value
}

// If empty classes keep the curve level after the reading, returns where it starts to rise again.
pub fn Reading.level_until(self, data: Distribution) -> Fraction? {
  next = try data.classes.first_where(class => @height.is_below(class.rise_to()))
  if @value.is_below(next.lower) { next.lower } else { none }
}
