// Reads the median and the quartiles from the rising curve.
import big { Integer }
import ./curve { Reading, is_on_curve }
import ./distribution { Distribution, Point }
import ./fraction { Fraction }

pub table Quartile | quarters: Int {
  lower            | 1
  median           | 2
  upper            | 3
}

// If the curve is level at that height, this is the first point that the ruler meets.
pub fn read_off(data: Distribution, quartile: Quartile) -> Reading {
  spec quarters = data.total.value() * quartile.quarters
  claim result.height.equals(quarters, 4)
  claim data.classes.has(result.class)
  claim 4 * result.class.before.value() < quarters <= 4 * result.class.after()
  claim is_on_curve(Point { x: result.value, y: result.height }, result.class)
  claim result == curve.read_across(data, result.height)

  height = fraction.ratio(data.total.to_integer().mul_int(quartile.quarters), Integer.from_int(4))
  curve.read_across(data, height)
}
