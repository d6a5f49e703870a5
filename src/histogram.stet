// The bars of the histogram, the frequency polygon that joins their tops, and the mode.
import ./distribution { Class, Distribution, Point }
import ./fraction { Fraction, whole }
import ./rational { Rational, exactly, integer }

pub data Bar { left: Fraction, right: Fraction, height: Fraction }

pub fn Bar.width(self) -> Fraction { @right.minus(@left) }

pub data Histogram {
  bars: List<Bar>,
  // Whether a height is a frequency density. If the classes are equally wide, it's just the count.
  shows_density: Bool,
  area_per_count: Fraction,
}

// Whether the bar stands on the class, and height × width = count × `area_per_count`.
spec fn shows(bar: Bar, class: Class, area_per_count: Fraction) -> Bool {
  area = exactly(bar.height).times(exactly(class.upper).minus(exactly(class.lower)))
  bar.left == class.lower
    and bar.right == class.upper
    and area.equals(integer(class.count.value()).times(exactly(area_per_count)))
}

pub fn Histogram.new(data: Distribution) -> Histogram {
  claim result.bars.size == data.classes.size and result.area_per_count.top() > 0
  claim every i, bar in result.bars { shows(bar, data.classes[i], result.area_per_count) }

  first_width = data.first().width()
  shows_density = data.classes.any(class => class.width() != first_width)
  area_per_count = if shows_density { whole(1) } else { first_width }
  bars = data.classes.map(class => bar_for(class, area_per_count))
  Histogram { bars, shows_density, area_per_count }
}

fn bar_for(class: Class, area_per_count: Fraction) -> Bar {
  claim shows(result, class, area_per_count)

  area = class.frequency().times(area_per_count)
  width = class.width()
  height = area.over(width)
  proof {
    spec span = exactly(class.upper).minus(exactly(class.lower))
    spec wanted = integer(class.count.value()).times(exactly(area_per_count))
    rational.over_follows(height, area, wanted, width, span)
    rational.division_undone(exactly(height), wanted, span)
  }

  Bar { left: class.lower, right: class.upper, height }
}

pub fn Histogram.tallest(self) -> Fraction { fraction.largest(@bars.map(bar => bar.height)) }

// The middle of each bar's top. The polygon is closed by an empty class at each end, which is as
// wide as its neighbour.
pub fn Histogram.polygon(self) -> List<Point> {
  first = @bars[0]
  last = @bars[@bars.size - 1]
  var points: List<Point> = [Point { x: first.left.minus(first.width().half()), y: whole(0) }]
  for bar in @bars {
    points.push(Point { x: bar.left.plus(bar.right).half(), y: bar.height })
  }

  points.push(Point { x: last.right.plus(last.width().half()), y: whole(0) })
  points
}

// Two lines cross `peak`, from each top corner to the top of the neighbour on the other side.
// `before` and `after` are the heights of those neighbours, and the mode is `crossing.x`.
// The peak is made of `bar_count` bars.
pub data Mode { peak: Bar, bar_count: Int, before: Fraction, after: Fraction, crossing: Point }

spec fn is_on_both_lines(point: Point, peak: Bar, before: Fraction, after: Fraction) -> Bool {
  point.is_on_line(exactly(peak.left), exactly(before), exactly(peak.right), exactly(peak.height))
    and point.is_on_line(
      exactly(peak.left),
      exactly(peak.height),
      exactly(peak.right),
      exactly(after),
    )
}

// Returns a mode for each tallest bar. Neighbours that tie count as one wide bar, and if all the
// bars tie there's no mode.
pub fn Histogram.modes(self) -> List<Mode> {
  claim every mode in result {
    is_on_both_lines(mode.crossing, mode.peak, mode.before, mode.after)
  }

  var steps = List<Bar>(), bar_counts = List<Int>()
  for run in @bars.chunks_by(bar => bar.height) {
    steps.push(Bar { ..run[0], right: run[run.size - 1].right })
    bar_counts.push(run.size)
  }

  if steps.size == 1 and @bars.size > 1 { return [] }

  tallest = @tallest()
  var modes = List<Mode>()
  for i, peak in steps {
    if peak.height != tallest { continue }
    before = if i > 0 { steps[i - 1].height } else { whole(0) }
    after = if i + 1 < steps.size { steps[i + 1].height } else { whole(0) }
    modes.push(Mode {
      peak,
      bar_count: bar_counts[i],
      before,
      after,
      crossing: crossing(peak, before, after),
    })
  }

  modes
}

fn crossing(peak: Bar, before: Fraction, after: Fraction) -> Point {
  claim is_on_both_lines(result, peak, before, after)

  rise = peak.height.minus(before)
  fall = peak.height.minus(after)
  both = rise.plus(fall)
  share = rise.over(both)
  point = Point { x: peak.left.toward(peak.right, share), y: before.toward(peak.height, share) }
  proof {
    spec top = exactly(peak.height)
    spec a = top.minus(exactly(before))
    spec b = top.minus(exactly(after))
    spec wanted = a.over(a.plus(b))
    rational.plus_follows(both, rise, a, fall, b)
    rational.over_follows(share, rise, a, both, a.plus(b))
    rational.toward_follows(point.x, peak.left, peak.right, share, wanted)
    rational.toward_follows(point.y, before, peak.height, share, wanted)
    rational.lines_meet(exactly(before), top, exactly(after), wanted)
    rational.equality_chains(
      exactly(point.y),
      exactly(before).toward(top, wanted),
      top.toward(exactly(after), wanted),
    )
  }

  point
}
