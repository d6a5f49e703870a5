// Reads the median and the quartiles from the rising curve.
import ./distribution { Class, Distribution, Point }
import ./fraction { Fraction, whole }

pub table Quartile | quarters: Int {
  lower            | 1
  median           | 2
  upper            | 3
}

// The ruler goes across at `height`, meets the curve inside `class`, and comes down at `value`.
pub data Reading { quartile: Quartile, height: Fraction, class: Class, value: Fraction }

pub fn Reading.point(self) -> Point { Point { x: @value, y: @height } }

// If the curve is level at that height, this is the first point that the ruler meets.
pub fn read_off(data: Distribution, quartile: Quartile) -> Reading {
  height = fraction.from_count(data.total).times(whole(quartile.quarters)).over(whole(4))
  class = data.classes.first_where(class => not class.rise_to().is_below(height))
    else panic("the curve rises to the total")
  Reading { quartile, height, class, value: interpolate(class, height) }
}

// Returns where the straight piece of the curve over `class` reaches `height`.
fn interpolate(class: Class, height: Fraction) -> Fraction {
  share = height.minus(class.rise_from()).over(class.frequency())
  class.lower.plus(share.times(class.width()))
}

// If empty classes keep the curve level after the reading, returns where it starts to rise again.
pub fn Reading.level_until(self, data: Distribution) -> Fraction? {
  next = try data.classes.first_where(class => @height.is_below(class.rise_to()))
  if @value.is_below(next.lower) { next.lower } else { none }
}
