// Reads the rising curve both ways: across from a height, and up from a value.
import ./distribution { Class, Distribution, Point }
import ./fraction { Fraction }
import ./rational { exactly, integer }

// The ruler meets the curve over `class`, at `height` above `value`.
pub data Reading { height: Fraction, class: Class, value: Fraction }

pub fn Reading.point(self) -> Point { Point { x: @value, y: @height } }

// Whether the point is on the line that the rising curve follows over `class`.
pub spec fn is_on_curve(point: Point, class: Class) -> Bool {
  point.is_on_line(
    exactly(class.lower),
    integer(class.before.value()),
    exactly(class.upper),
    integer(class.after()),
  )
}

// If the curve is level at that height, this is the first point that the ruler meets.
pub fn read_across(data: Distribution, height: Fraction) -> Reading {
  require not height.is_negative(), not height.is_zero()
  claim result.height == height and data.classes.has(result.class)
  claim result.class.before.value() * height.bottom() < height.top()
  claim height.top() <= result.class.after() * height.bottom()
  claim is_on_curve(Point { x: result.value, y: height }, result.class)

  index = data.classes.find_where(class => not class.rise_to().is_below(height))
    else panic("the curve rises to the total")
  class = data.classes[index]
  proof {
    if index > 0 { prove data.classes[index - 1].rise_to().is_below(height) }
  }

  Reading { height, class, value: interpolate(class, height) }
}

// Returns where the straight piece of the curve over `class` reaches `height`.
fn interpolate(class: Class, height: Fraction) -> Fraction {
  claim is_on_curve(Point { x: result, y: height }, class)

  climb = height.minus(class.rise_from())
  share = climb.over(class.frequency())
  value = class.lower.toward(class.upper, share)
  proof {
    spec before = integer(class.before.value())
    spec wanted = exactly(height).minus(before).over(integer(class.count.value()))
    rational.over_follows(
      share,
      climb,
      exactly(height).minus(before),
      class.frequency(),
      integer(class.count.value()),
    )
    rational.toward_follows(value, class.lower, class.upper, share, wanted)
    prove exactly(height).equals(before.toward(integer(class.after()), wanted))
  }

  value
}

// If empty classes keep the curve level after the reading, returns where it starts to rise again.
pub fn Reading.level_until(self, data: Distribution) -> Fraction? {
  next = try data.classes.first_where(class => @height.is_below(class.rise_to()))
  if @value.is_below(next.lower) { next.lower } else { none }
}

// Returns none if the value is outside the first and last boundaries. A boundary between two
// classes is read in the lower one.
pub fn read_up(data: Distribution, value: Fraction) -> Reading? {
  if value.is_below(data.first().lower) { return none }

  index = try data.classes.find_where(class => not class.upper.is_below(value))
  class = data.classes[index]
  Reading { height: height_in(class, value), class, value }
}

// Returns the height of the straight piece of the curve over `class`, at `value`.
fn height_in(class: Class, value: Fraction) -> Fraction {
  share = value.minus(class.lower).over(class.width())
  class.rise_from().toward(class.rise_to(), share)
}

pub fn Reading.is_on_boundary(self) -> Bool { @value == @class.lower or @value == @class.upper }
