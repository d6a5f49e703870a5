// A finished frequency table, in which the classes touch and every count is known.
import big { Nat }
import ./boundaries { Boundaries }
import ./fraction { Fraction, whole }
import ./rational { Rational, exactly }
import ./refusal { Refusal }

// A point on a graph, in the units of its axes.
pub data Point { x: Fraction, y: Fraction }

// Whether the point is on the straight line through (x0, y0) and (x1, y1).
pub spec fn Point.is_on_line(self, x0: Rational, y0: Rational, x1: Rational, y1: Rational) -> Bool {
  any share: Rational {
    exactly(@x).equals(x0.toward(x1, share)) and exactly(@y).equals(y0.toward(y1, share))
  }
}

// `before` is the total count of the classes below this one.
pub data Class { lower: Fraction, upper: Fraction, count: Nat, before: Nat }

// The running total at the end of this class, for claims.
pub spec fn Class.after(self) -> Int { @before.value() + @count.value() }

// The same for its width.
pub spec fn Class.span(self) -> Rational { exactly(@upper).minus(exactly(@lower)) }

pub fn Class.width(self) -> Fraction { @upper.minus(@lower) }

pub fn Class.midpoint(self) -> Fraction { @lower.midway_to(@upper) }

pub fn Class.frequency(self) -> Fraction { fraction.from_count(@count) }

// The height of the rising curve at the start of this class, and at its end.
pub fn Class.rise_from(self) -> Fraction { fraction.from_count(@before) }
pub fn Class.rise_to(self) -> Fraction { fraction.from_count(@before.add(@count)) }

pub type Distribution {
  pub readonly classes: List<Class>,
  pub readonly total: Nat,
  pub readonly narrowest_width: Fraction,
}
  claim @total.value() > 0
  // Each class ends where the next begins, and carries its running total on to it.
  claim @classes.size > 0 and @classes[0].before.value() == 0
  claim every i in 1..@classes.size {
    @classes[i].lower == @classes[i - 1].upper
      and @classes[i].before.value() == @classes[i - 1].after()
  }
  claim @classes.size > 0 and @classes[@classes.size - 1].after() == @total.value()
  claim every class in @classes { class.lower.is_below(class.upper) }

pub fn Distribution.new(boundaries: Boundaries, counts: [Nat]) -> Distribution {
  require counts.size + 1 == boundaries.values.size
  claim if succeeds {
    result.classes.size == counts.size and every i, class in result.classes {
      class.count == counts[i]
        and class.lower == boundaries.values[i]
        and class.upper == boundaries.values[i + 1]
    }
  }

  var classes = List<Class>(), total = Nat.zero()
  for i, count in counts {
    invariant classes.size == i
    invariant total.value() == if i == 0 { 0 } else { classes[i - 1].after() }

    classes.push(Class {
      lower: boundaries.values[i],
      upper: boundaries.values[i + 1],
      count,
      before: total,
    })

    total = total.add(count)
  }

  if total.is_zero() {
    fail Refusal { message: "every count is 0, so there's nothing to draw" }
  }

  narrowest_width = fraction.smallest(classes.map(class => class.width()))
  Distribution { classes, total, narrowest_width }
}

pub fn Distribution.first(self) -> read Class { @classes[0] }
pub fn Distribution.last(self) -> read Class { @classes[@classes.size - 1] }

// Whether a value is on or between the first and last boundaries.
pub spec fn Distribution.covers(self, value: Fraction) -> Bool {
  @first().lower.is_at_most(value) and value.is_at_most(@last().upper)
}

// An earlier class ends no higher than a later one begins.
pub proof fn Distribution.is_in_order(self, i: Int, j: Int) {
  require 0 <= i <= j < @classes.size
  claim @classes[i].upper.is_at_most(@classes[j].upper)
  claim if i < j { @classes[i].upper.is_at_most(@classes[j].lower) }

  if i < j {
    @is_in_order(i, j - 1)
    fraction.order_chains(@classes[i].upper, @classes[j].lower, @classes[j].upper)
  }
}

spec fn Point.is_at(self, x: Fraction, height: Int) -> Bool { @x == x and @y.equals(height, 1) }

// The "less than" curve: how many values lie below each boundary.
pub fn Distribution.rising_curve(self) -> List<Point> {
  claim result.size == @classes.size + 1 and every i, class in @classes {
    result[i].is_at(class.lower, class.before.value())
      and result[i + 1].is_at(class.upper, class.after())
  }

  start: List<Point> = [Point { x: @first().lower, y: whole(0) }]
  start + @classes.map(class => Point { x: class.upper, y: class.rise_to() })
}

// The "more than" curve: how many values lie above each boundary.
pub fn Distribution.falling_curve(self) -> List<Point> {
  claim result.size == @classes.size + 1 and every i, class in @classes {
    result[i].is_at(class.lower, @total.value() - class.before.value())
      and result[i + 1].is_at(class.upper, @total.value() - class.after())
  }

  total = fraction.from_count(@total)
  start: List<Point> = [Point { x: @first().lower, y: total }]
  start + @classes.map(class => Point { x: class.upper, y: total.minus(class.rise_to()) })
}
