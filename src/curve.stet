// Reads the rising curve both ways: across from a height, and up from a value.
import ./distribution { Class, Distribution, Point }
import ./fraction { Fraction }
import ./rational { Rational, exactly, integer }

// The ruler meets the curve over `class`, at `height` above `value`.
pub data Reading { height: Fraction, class: Class, value: Fraction }

pub fn Reading.point(self) -> Point { Point { x: @value, y: @height } }

// Whether the point is on the line that the rising curve follows over `class`.
pub spec fn is_on_curve(point: Point, class: Class) -> Bool {
  point.is_on_line(
    exactly(class.lower),
    integer(class.before.value()),
    exactly(class.upper),
    integer(class.after()),
  )
}

// The running total before a class, and as much of its count as there is of its width below
// `value`.
pub spec fn height_over(class: Class, value: Fraction) -> Rational {
  share = exactly(value).minus(exactly(class.lower)).over(class.span())
  integer(class.before.value()).plus(share.times(integer(class.count.value())))
}

// Whether the reading is a point of the table's rising curve.
pub spec fn is_read_from(reading: Reading, data: Distribution) -> Bool {
  class = reading.class
  data.classes.has(class)
    and class.lower.is_at_most(reading.value)
    and reading.value.is_at_most(class.upper)
    and exactly(reading.height).equals(height_over(class, reading.value))
}

// If the curve is level at that height, this is the first point that the ruler meets.
pub fn read_across(data: Distribution, height: Fraction) -> Reading {
  require not height.is_negative(), not height.is_zero()
  claim result.height == height and is_read_from(result, data)
  claim result.class.before.value() * height.bottom() < height.top()
  claim height.top() <= result.class.after() * height.bottom()
  claim is_on_curve(Point { x: result.value, y: height }, result.class)

  index = data.classes.find_where(class => not class.rise_to().is_below(height))
    else panic("the curve rises to the total")
  class = data.classes[index]
  proof {
    if index > 0 { prove data.classes[index - 1].rise_to().is_below(height) }
  }

  Reading { height, class, value: interpolate(class, height) }
}

// Returns where the straight piece of the curve over `class` reaches `height`.
fn interpolate(class: Class, height: Fraction) -> Fraction {
  proved require class.span().top > 0
  proved require class.before.value() * height.bottom()
    < height.top()
    <= class.after() * height.bottom()
  claim is_on_curve(Point { x: result, y: height }, class)
  claim class.lower.is_at_most(result) and result.is_at_most(class.upper)
  claim exactly(height).equals(height_over(class, result))

  climb = height.minus(class.rise_from())
  share = climb.over(class.frequency())
  value = class.lower.toward(class.upper, share)
  proof {
    spec before = integer(class.before.value())
    spec wanted = exactly(height).minus(before).over(integer(class.count.value()))
    rational.over_follows(
      share,
      climb,
      exactly(height).minus(before),
      class.frequency(),
      integer(class.count.value()),
    )
    rational.toward_follows(value, class.lower, class.upper, share, wanted)
    prove exactly(height).equals(before.toward(integer(class.after()), wanted))
    goes_back(class, height, value, wanted)
  }

  value
}

// If empty classes keep the curve level after the reading, returns where it starts to rise again.
pub fn Reading.level_until(self, data: Distribution) -> Fraction? {
  next = try data.classes.first_where(class => @height.is_below(class.rise_to()))
  if @value.is_below(next.lower) { next.lower } else { none }
}

// Returns none if the value is outside the first and last boundaries. A boundary between two
// classes is read in the lower one.
pub fn read_up(data: Distribution, value: Fraction) -> Reading? {
  claim (result is not none) == data.covers(value)
  claim if result is some(reading) { reading.value == value and is_read_from(reading, data) }

  if value.is_below(data.first().lower) { return none }

  index = try data.classes.find_where(class => not class.upper.is_below(value))
  class = data.classes[index]
  reading = Reading { height: height_in(class, value), class, value }
  proof is_within(reading, data)
  reading
}

// Returns the height of the straight piece of the curve over `class`, at `value`.
fn height_in(class: Class, value: Fraction) -> Fraction {
  claim exactly(result).equals(height_over(class, value))

  (run, width) = (value.minus(class.lower), class.width())
  share = run.over(width)
  climb = share.times(class.frequency())
  height = class.rise_from().plus(climb)
  proof {
    spec (along, count) = (exactly(value).minus(exactly(class.lower)), integer(class.count.value()))
    rational.over_follows(share, run, along, width, class.span())
    rational.times_follows(climb, share, along.over(class.span()), class.frequency(), count)
    rational.plus_follows(
      height,
      class.rise_from(),
      integer(class.before.value()),
      climb,
      along.over(class.span()).times(count),
    )
  }

  height
}

pub fn Reading.is_on_boundary(self) -> Bool { @value == @class.lower or @value == @class.upper }

// Every point of the curve is between the first and last boundaries.
pub proof fn is_within(reading: Reading, data: Distribution) {
  require is_read_from(reading, data)
  claim data.covers(reading.value)

  spec index = data.classes.find(reading.class) else 0
  data.is_in_order(0, index)
  data.is_in_order(index, data.classes.size - 1)
  fraction.order_chains(data.first().lower, reading.class.lower, reading.value)
  fraction.order_chains(reading.value, reading.class.upper, data.last().upper)
}

// The curve has one height at each value, even at a boundary, which is in two classes.
pub proof fn has_one_height(a: Reading, b: Reading, data: Distribution) {
  require is_read_from(a, data), is_read_from(b, data), a.value == b.value
  claim a.height == b.height

  spec (i, j) = (data.classes.find(a.class) else 0, data.classes.find(b.class) else 0)
  if i < j { meet_at_boundary(data, i, j, a.value) }
  if j < i { meet_at_boundary(data, j, i, a.value) }
  fraction.equal_results(
    a.height,
    height_over(a.class, a.value),
    b.height,
    height_over(b.class, a.value),
  )
}

proof fn meet_at_boundary(data: Distribution, i: Int, j: Int, value: Fraction) {
  require 0 <= i < j < data.classes.size
  require value.is_at_most(data.classes[i].upper), data.classes[j].lower.is_at_most(value)
  claim height_over(data.classes[i], value).equals(height_over(data.classes[j], value))

  spec (low, high) = (data.classes[i], data.classes[j])
  data.is_in_order(i, j - 1)
  fraction.order_chains(value, low.upper, high.lower)
  fraction.order_chains(high.lower, value, low.upper)
  if i < j - 1 {
    fraction.order_chains(low.upper, data.classes[j - 1].lower, high.lower)
  }

  prove j == i + 1
  fraction.equality_is_by_value(value, low.upper)
  ends_at_totals(low)
  ends_at_totals(high)
}

pub proof fn ends_at_totals(class: Class) {
  require class.span().top > 0
  claim height_over(class, class.lower).equals(integer(class.before.value()))
  claim height_over(class, class.upper).equals(integer(class.after()))
}

// The height's share of the way up a class is the value's share of the way across it.
proof fn goes_back(class: Class, height: Fraction, value: Fraction, share: Rational) {
  require class.span().top > 0, class.count.value() > 0
  require share
    == exactly(height).minus(integer(class.before.value())).over(integer(class.count.value()))
  require exactly(value).equals(exactly(class.lower).toward(exactly(class.upper), share))
  claim exactly(height).equals(height_over(class, value))
  claim if 0 <= share.top <= share.bottom {
    class.lower.is_at_most(value) and value.is_at_most(class.upper)
  }

  spec (lower, upper) = (exactly(class.lower), exactly(class.upper))
  if 0 <= share.top <= share.bottom { rational.toward_stays_between(lower, upper, share) }
}
