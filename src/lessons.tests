// Generated tables as teachers write them, and what each should come to. The answers are worked out
// here from the recipe, with none of the program but its fractions and numerals.
import ./fraction { Fraction, whole }
import ./numerals
import ./samples { Sample }

// Every limit is a whole number of steps, and a step is `top / bottom`.
pub table Precision | top: Int | bottom: Int {
  ones              | 1        | 1
  tenths            | 1        | 10
  thousandths       | 1        | 1000
  tens              | 10       | 1
  thirds            | 1        | 3
}

pub table Stretch | factor: Int {
  narrow          | 1
  fives           | 5
  tens            | 10
  wide            | 250
}

// `shape` is scaled up, so its ties and empty classes are kept.
pub data Lesson {
  shape: Sample,
  precision: Precision = :ones,
  stretch: Stretch = :narrow,
  has_equal_widths: Bool = false,
  has_gaps: Bool = false,  // of one step, as in 10-19, 20-29
  gives_gap: Bool = false,
  has_large_counts: Bool = false,
  is_upside_down: Bool = false,
  hide: u8? = none,  // chooses the count that's missing
}

pub fn Lesson.size(self) -> Int { @shape.classes.size }

pub fn Lesson.count(self, index: Int) -> Int {
  count = @shape.classes[index].1
  if @has_large_counts { 37 * count * count + count } else { count }
}

pub fn Lesson.count_before(self, index: Int) -> Int { List.filled_by(index, i => @count(i)).sum() }

pub fn Lesson.total(self) -> Int { @count_before(@size()) }

fn Lesson.steps_in(self, index: Int) -> Int {
  steps = @shape.classes[if @has_equal_widths { 0 } else { index }].0 * @stretch.factor

  // Unless it's given, a gap of 10 is only repaired if the classes are written wider than that.
  if @precision is :tens and not @gives_gap { steps + 2 } else { steps }
}

fn Lesson.steps_before(self, index: Int) -> Int {
  Int(@shape.start) * @stretch.factor + List.filled_by(index, i => @steps_in(i)).sum()
}

fn Lesson.value_of(self, steps: Int) -> Fraction {
  whole(steps * @precision.top).over(whole(@precision.bottom))
}

// A table of one class has no gap, unless it's given.
fn Lesson.steps_between(self) -> Int {
  if @has_gaps and (@size() > 1 or @gives_gap) { 1 } else { 0 }
}

pub fn Lesson.gap(self) -> Fraction { @value_of(@steps_between()) }

// A class's limits as they're written.
pub fn Lesson.limits(self, index: Int) -> (Fraction, Fraction) {
  (@value_of(@steps_before(index)), @value_of(@steps_before(index + 1) - @steps_between()))
}

pub fn Lesson.boundary(self, index: Int) -> Fraction {
  @value_of(2 * @steps_before(index) - @steps_between()).over(whole(2))
}

// How the classes `start..end` are named, by their boundaries.
pub fn Lesson.label(self, start: Int, end: Int) -> Text {
  numerals.range(@boundary(start), @boundary(end))
}

pub fn Lesson.width(self, index: Int) -> Fraction { @value_of(@steps_in(index)) }

pub fn Lesson.midpoint(self, index: Int) -> Fraction {
  @boundary(index).plus(@width(index).over(whole(2)))
}

// The first class in which the running total reaches so many quarters of the total.
pub fn Lesson.class_of(self, quarters: Int) -> Int {
  var index = 0
  while 4 * @count_before(index + 1) < quarters * @total() { index += 1 }
  index
}

pub fn Lesson.quartile(self, quarters: Int) -> Fraction {
  index = @class_of(quarters)
  share = whole(quarters * @total() - 4 * @count_before(index)).over(whole(4 * @count(index)))
  @boundary(index).plus(share.times(@width(index)))
}

pub fn Lesson.shows_density(self) -> Bool {
  List.filled_by(@size(), i => @steps_in(i)).any(steps => steps != @steps_in(0))
}

// The height of a class's bar, which is 0 beyond the ends of the table.
pub fn Lesson.height(self, index: Int) -> Fraction {
  if not (0 <= index < @size()) { return whole(0) }
  if @shows_density() { whole(@count(index)).over(@width(index)) } else { whole(@count(index)) }
}

// The classes `start..end` make one tallest bar.
pub data Peak { start: Int, end: Int }

pub fn Lesson.peaks(self) -> List<Peak> {
  heights = List.filled_by(@size(), i => @height(i))
  if @size() > 1 and heights.all(height => height == heights[0]) { return [] }

  var peaks = List<Peak>()
  for i, height in heights {
    if heights.any(other => height.is_below(other)) { continue }
    if edit peaks.last() is some(peak) and peak.end == i {
      peak.end += 1
    } else {
      peaks.push(Peak { start: i, end: i + 1 })
    }
  }

  peaks
}

// The mode is the mean of the peak's edges, each weighted by the step down at the other edge.
pub fn Lesson.mode(self, peak: Peak) -> Fraction {
  a = @height(peak.start).minus(@height(peak.start - 1))
  b = @height(peak.start).minus(@height(peak.end))
  b.times(@boundary(peak.start)).plus(a.times(@boundary(peak.end))).over(a.plus(b))
}

// Which count is missing. None is hidden if the median wouldn't settle it.
pub fn Lesson.hidden(self) -> Int? {
  index = Int(try @hide) % @size()
  if @quartile(2) == @midpoint(index) { none } else { index }
}

fn Lesson.numeral(self, steps: Int) -> Text {
  sign = if steps < 0 { "-" } else { "" }
  size = steps.abs()
  match @precision {
    :ones | :tens => "{steps * @precision.top}"
    :tenths => "{sign}{size / 10}.{size % 10}"
    :thousandths => "{sign}{size / 1000}.{(size % 1000).zero_pad(3)}"
    :thirds => "{steps}/3"
  }
}

// What the teacher enters.
pub fn Lesson.text(self) -> Text {
  hidden = @hidden()
  var lines = List.filled_by(@size(), i => {
    lower = @numeral(@steps_before(i))
    upper = @numeral(@steps_before(i + 1) - @steps_between())
    count = if hidden == i { "?" } else { "{@count(i)}" }
    if lower == upper { "{lower} {count}" } else { "{lower}-{upper} {count}" }
  })

  if hidden is not none {
    median = @quartile(2)
    lines.push("median: {median.numerator}/{median.denominator}")
  }

  if @gives_gap { lines.push("gap: {@numeral(@steps_between())}") }
  if @is_upside_down { lines.reverse() }
  lines.join("\n")
}

test "a lesson is written as a teacher would write it" {
  lesson = Lesson {
    shape: Sample { start: -1, classes: [(1, 3), (2, 6), (1, 4)] },
    precision: :tenths,
    stretch: :fives,
    has_gaps: true,
    hide: 2,
  }

  expect lesson.text() == "-0.5--0.1 3\n0.0-0.9 6\n1.0-1.4 ?\nmedian: 8/15"
}
