// Proves that a count from the rising curve agrees with the histogram. None of this is built into
// the program.
import ./answers { Answer, is_answer_to }
import ./curve { Reading, height_over, is_read_from }
import ./distribution { Class, Distribution }
import ./fraction { Fraction }
import ./histogram { Bar, Histogram, shows }
import ./questions { Question }
import ./rational { Rational, exactly, integer }

// The area of the part of a bar that's to the left of `value`.
spec fn area_of(bar: Bar, value: Fraction) -> Rational {
  if value.is_at_most(bar.left) { return integer(0) }

  end = if bar.right.is_at_most(value) { bar.right } else { value }
  exactly(bar.height).times(exactly(end).minus(exactly(bar.left)))
}

// The same for the first `count` bars.
spec fn area_below(bars: [Bar], count: Int, value: Fraction) -> Rational {
  if count <= 0 or count > bars.size { return integer(0) }
  area_below(bars, count - 1, value).plus(area_of(bars[count - 1], value))
}

// The share of the histogram's whole area that's between two values.
spec fn share_between(bars: [Bar], low: Fraction, high: Fraction) -> Rational {
  last = bars.last() else return integer(0)
  part = area_below(bars, bars.size, high).minus(area_below(bars, bars.size, low))
  part.over(area_below(bars, bars.size, last.right))
}

// The count between two values is the same share of the total as the histogram's area between them
// is of its whole area.
pub proof fn count_follows_area(data: Distribution, question: Question, found: Answer) {
  require is_answer_to(found, question, data)
  claim if question is :between(from, to)
      and found is :between(_, _, count)
      and Histogram.new(data) returns drawn {
    exactly(count).over(integer(data.total.value())).equals(share_between(drawn.bars, from, to))
  }

  if found is :between(low, high, count) and Histogram.new(data) returns drawn {
    share_follows_heights(data, drawn, low, high, count)
  }
}

spec fn is_histogram_of(drawn: Histogram, data: Distribution) -> Bool {
  drawn.bars.size == data.classes.size
    and drawn.area_per_count.top() > 0
    and every i, bar in drawn.bars { shows(bar, data.classes[i], drawn.area_per_count) }
}

proof fn share_follows_heights(
  data: Distribution,
  drawn: Histogram,
  low: Reading,
  high: Reading,
  count: Fraction,
) {
  require is_histogram_of(drawn, data), is_read_from(low, data), is_read_from(high, data)
  require exactly(count).equals(exactly(high.height).minus(exactly(low.height)))
  claim exactly(count)
    .over(integer(data.total.value()))
    .equals(share_between(drawn.bars, low.value, high.value))

  spec size = data.classes.size
  spec last = data.classes[size - 1]
  spec unit = exactly(drawn.area_per_count)
  area_follows_reading(data, drawn, low)
  area_follows_reading(data, drawn, high)
  area_follows_height(data, drawn, size - 1, last.upper, size)
  curve.ends_at_totals(last)
  rescaled(
    area_below(drawn.bars, size, last.upper),
    height_over(last, last.upper),
    integer(data.total.value()),
    unit,
  )
  difference_scales(
    area_below(drawn.bars, size, high.value),
    exactly(high.height),
    area_below(drawn.bars, size, low.value),
    exactly(low.height),
    unit,
  )
  spec part =
    area_below(drawn.bars, size, high.value).minus(area_below(drawn.bars, size, low.value))
  rescaled(part, exactly(high.height).minus(exactly(low.height)), exactly(count), unit)
  unit_cancels(
    part,
    exactly(count),
    area_below(drawn.bars, size, last.upper),
    data.total.value(),
    unit,
  )
}

proof fn area_follows_reading(data: Distribution, drawn: Histogram, reading: Reading) {
  spec area = area_below(drawn.bars, drawn.bars.size, reading.value)

  require is_histogram_of(drawn, data), is_read_from(reading, data)

  claim area.equals(exactly(reading.height).times(exactly(drawn.area_per_count)))

  area_follows_height(
    data,
    drawn,
    data.classes.find(reading.class) else 0,
    reading.value,
    drawn.bars.size,
  )
  rescaled(
    area,
    height_over(reading.class, reading.value),
    exactly(reading.height),
    exactly(drawn.area_per_count),
  )
}

// `value` is in the class at `index`. The bars before that add up to its running total, its own bar
// brings that up to the curve's height, and the later ones add nothing.
proof fn area_follows_height(
  data: Distribution,
  drawn: Histogram,
  index: Int,
  value: Fraction,
  count: Int,
) {
  require is_histogram_of(drawn, data),
    0 <= index < data.classes.size,
    0 <= count <= data.classes.size
  require data.classes[index].lower.is_at_most(value), value.is_at_most(data.classes[index].upper)

  spec height = if count <= index {
    integer(data.classes[count].before.value())
  } else {
    height_over(data.classes[index], value)
  }

  claim area_below(drawn.bars, count, value).equals(height.times(exactly(drawn.area_per_count)))

  if count > 0 {
    area_follows_height(data, drawn, index, value, count - 1)
    spec (bar, class) = (drawn.bars[count - 1], data.classes[count - 1])
    spec so_far = area_below(drawn.bars, count - 1, value)
    if count - 1 < index {
      data.is_in_order(count - 1, index)
      adds_whole_bar(so_far, bar, class, drawn.area_per_count, value)
    } else if count - 1 == index {
      adds_part_of_bar(so_far, bar, class, drawn.area_per_count, value)
    } else {
      data.is_in_order(index, count - 1)
      fraction.order_chains(value, data.classes[index].upper, class.lower)
      prove area_below(drawn.bars, count, value) == so_far
    }
  }
}

proof fn adds_whole_bar(so_far: Rational, bar: Bar, class: Class, unit: Fraction, value: Fraction) {
  require shows(bar, class, unit), class.span().top > 0, class.upper.is_at_most(value)
  require so_far.equals(integer(class.before.value()).times(exactly(unit)))
  claim so_far.plus(area_of(bar, value)).equals(integer(class.after()).times(exactly(unit)))

  if value.is_at_most(class.lower) { fraction.order_chains(class.upper, value, class.lower) }
  sum_scales(
    so_far,
    integer(class.before.value()),
    area_of(bar, value),
    integer(class.count.value()),
    exactly(unit),
  )
}

proof fn adds_part_of_bar(
  so_far: Rational,
  bar: Bar,
  class: Class,
  unit: Fraction,
  value: Fraction,
) {
  require shows(bar, class, unit), class.span().top > 0
  require class.lower.is_at_most(value), value.is_at_most(class.upper)
  require so_far.equals(integer(class.before.value()).times(exactly(unit)))
  claim so_far.plus(area_of(bar, value)).equals(height_over(class, value).times(exactly(unit)))

  spec run = exactly(value).minus(exactly(class.lower))
  spec within = run.over(class.span()).times(integer(class.count.value()))
  fraction.equality_is_by_value(value, class.upper)
  part_scales(exactly(bar.height), class.span(), run, class.count.value(), exactly(unit))
  sum_scales(so_far, integer(class.before.value()), area_of(bar, value), within, exactly(unit))
}

// The rest is algebra, about areas that are so many times a unit.

proof fn part_scales(height: Rational, width: Rational, run: Rational, count: Int, unit: Rational) {
  require height.times(width).equals(integer(count).times(unit)), width.top != 0, run.bottom != 0
  claim height.times(run).equals(run.over(width).times(integer(count)).times(unit))
}

proof fn sum_scales(x: Rational, a: Rational, y: Rational, b: Rational, unit: Rational) {
  require x.equals(a.times(unit)), y.equals(b.times(unit))
  claim x.plus(y).equals(a.plus(b).times(unit))
}

proof fn difference_scales(x: Rational, a: Rational, y: Rational, b: Rational, unit: Rational) {
  require x.equals(a.times(unit)), y.equals(b.times(unit))
  claim x.minus(y).equals(a.minus(b).times(unit))
}

proof fn rescaled(x: Rational, a: Rational, b: Rational, unit: Rational) {
  require x.equals(a.times(unit)), a.equals(b)
  claim x.equals(b.times(unit))
}

proof fn unit_cancels(part: Rational, count: Rational, all: Rational, total: Int, unit: Rational) {
  require part.equals(count.times(unit)), all.equals(integer(total).times(unit))
  require total > 0, unit.top > 0
  claim count.over(integer(total)).equals(part.over(all))
}
