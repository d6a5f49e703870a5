// The bars of the histogram, the frequency polygon that joins their tops, and the mode.
import ./distribution { Class, Distribution, Point }
import ./fraction { Fraction, whole }
import ./rational { Rational, exactly, integer }

pub data Bar { left: Fraction, right: Fraction, height: Fraction }

pub fn Bar.width(self) -> Fraction { @right.minus(@left) }

pub data Histogram {
  bars: List<Bar>,
  // Whether a height is a frequency density. If the classes are equally wide, it's just the count.
  shows_density: Bool,
  area_per_count: Fraction,
}

// Whether the bar stands on the class, and height × width = count × `area_per_count`.
pub spec fn shows(bar: Bar, class: Class, area_per_count: Fraction) -> Bool {
  area = exactly(bar.height).times(class.span())
  bar.left == class.lower
    and bar.right == class.upper
    and area.equals(integer(class.count.value()).times(exactly(area_per_count)))
}

pub fn Histogram.new(data: Distribution) -> Histogram {
  claim result.bars.size == data.classes.size and result.area_per_count.top() > 0
  claim every i, bar in result.bars { shows(bar, data.classes[i], result.area_per_count) }

  // If the widths differ, a bar's area is its count. Otherwise its height is.
  claim result.shows_density
    == any class in data.classes { not class.span().equals(data.classes[0].span()) }
  claim if result.shows_density {
    result.area_per_count.equals(1, 1)
  } else {
    exactly(result.area_per_count).equals(data.classes[0].span())
  }

  first = data.first()
  shows_density = data.classes.any(class => not are_equally_wide(class, first))
  area_per_count = if shows_density { whole(1) } else { first.width() }
  bars = data.classes.map(class => bar_for(class, area_per_count))
  Histogram { bars, shows_density, area_per_count }
}

fn are_equally_wide(a: Class, b: Class) -> Bool {
  claim result == a.span().equals(b.span())

  (a_width, b_width) = (a.width(), b.width())
  proof fraction.equal_results(a_width, a.span(), b_width, b.span())
  a_width == b_width
}

fn bar_for(class: Class, area_per_count: Fraction) -> Bar {
  claim shows(result, class, area_per_count)

  area = class.frequency().times(area_per_count)
  width = class.width()
  height = area.over(width)
  proof {
    spec wanted = integer(class.count.value()).times(exactly(area_per_count))
    rational.over_follows(height, area, wanted, width, class.span())
    rational.division_undone(exactly(height), wanted, class.span())
  }

  Bar { left: class.lower, right: class.upper, height }
}

pub fn Histogram.tallest(self) -> Fraction {
  claim any bar in @bars { bar.height == result }
  claim every bar in @bars { bar.height.is_at_most(result) }

  fraction.largest(@bars.map(bar => bar.height))
}

// The middle of each bar's top. The polygon is closed by an empty class at each end, which is as
// wide as its neighbour.
pub fn Histogram.polygon(self) -> List<Point> {
  claim result.size == @bars.size + 2 and every i, bar in @bars {
    exactly(result[i + 1].x).equals(exactly(bar.left).plus(exactly(bar.right)).over(integer(2)))
      and result[i + 1].y == bar.height
  }

  claim result[0].y.top() == 0 and result[result.size - 1].y.top() == 0

  first = @bars[0]
  last = @bars[@bars.size - 1]
  var points: List<Point> = [Point { x: first.left.minus(first.width().half()), y: whole(0) }]
  for bar in @bars {
    points.push(Point { x: bar.left.midway_to(bar.right), y: bar.height })
  }

  points.push(Point { x: last.right.plus(last.width().half()), y: whole(0) })
  points
}

// Two lines cross `peak`, from each top corner to the top of the neighbour on the other side.
// `before` and `after` are the heights of those neighbours, and the mode is `crossing.x`.
// The peak is made of the bars `start..end`.
pub data Mode {
  start: Size,
  end: Size,
  peak: Bar,
  before: Fraction,
  after: Fraction,
  crossing: Point,
}

spec fn is_on_both_lines(point: Point, peak: Bar, before: Fraction, after: Fraction) -> Bool {
  point.is_on_line(exactly(peak.left), exactly(before), exactly(peak.right), exactly(peak.height))
    and point.is_on_line(
      exactly(peak.left),
      exactly(peak.height),
      exactly(peak.right),
      exactly(after),
    )
}

spec fn is_tallest(height: Fraction, bars: [Bar]) -> Bool {
  every bar in bars { bar.height.is_at_most(height) }
}

spec fn all_tie(bars: [Bar]) -> Bool {
  bars.size > 1 and every bar in bars { bar.height == bars[0].height }
}

// Whether `height` is that of the bar at `index`, which isn't as tall as `peak`. Beyond the ends of
// the table, it's 0.
spec fn is_neighbour(height: Fraction, bars: [Bar], index: Int, peak: Bar) -> Bool {
  if 0 <= index < bars.size {
    height == bars[index].height and height != peak.height
  } else {
    height.top() == 0
  }
}

// Whether the mode's peak is a whole run of equally tall bars, between its real neighbours.
spec fn is_built_on(mode: Mode, bars: [Bar]) -> Bool {
  mode.start < mode.end <= bars.size
    and mode.peak.left == bars[mode.start].left
    and mode.peak.right == bars[mode.end - 1].right
    and is_neighbour(mode.before, bars, mode.start - 1, mode.peak)
    and is_neighbour(mode.after, bars, mode.end, mode.peak)
    and every i in mode.start..mode.end { bars[i].height == mode.peak.height }
}

// Returns a mode for each tallest bar. Neighbours that tie count as one wide bar, and if all the
// bars tie there's no mode.
pub fn Histogram.modes(self) -> List<Mode> {
  claim every mode in result {
    is_built_on(mode, @bars) and is_tallest(mode.peak.height, @bars)
  }

  claim every mode in result {
    is_on_both_lines(mode.crossing, mode.peak, mode.before, mode.after)
  }

  // No tallest bar is left out, and none is used twice.
  claim result.is_empty() == all_tie(@bars)
  claim all_tie(@bars) or every i, bar in @bars {
    if is_tallest(bar.height, @bars) {
      any mode in result { mode.start <= i < mode.end }
    }
  }

  claim every i in 1..result.size { result[i - 1].end < result[i].start }

  tallest = @tallest()
  if @bars.size > 1 and @bars.all(bar => bar.height == tallest) { return [] }

  prove every bar in @bars { is_tallest(bar.height, @bars) == (bar.height == tallest) } by {
    fraction.equality_is_by_value(bar.height, tallest)
  }

  // `start` is where the current run of tallest bars began.
  var modes = List<Mode>(), start: Size = 0
  for index, bar in @bars {
    invariant start <= index and every i in start..index { @bars[i].height == tallest }
    invariant start == index or (index < @bars.size and @bars[index].height == tallest)
    invariant start == 0
      or start == @bars.size
      or @bars[start - 1].height != tallest
      or @bars[start].height != tallest
    invariant every mode in modes {
      is_built_on(mode, @bars) and mode.peak.height == tallest and mode.end <= start
    }

    invariant every i in 0..start {
      if @bars[i].height == tallest {
        any mode in modes { mode.start <= i < mode.end }
      }
    }

    end = index + 1
    if bar.height != tallest {
      start = end
    } else if end == @bars.size or @bars[end].height != tallest {
      modes.push(@mode_over(start, end))
      start = end
    }
  }

  modes
}

fn Histogram.mode_over(self, start: Size, end: Size) -> Mode {
  peak = Bar { ..@bars[start], right: @bars[end - 1].right }
  before = if start > 0 { @bars[start - 1].height } else { whole(0) }
  after = if end < @bars.size { @bars[end].height } else { whole(0) }
  Mode { start, end, peak, before, after, crossing: crossing(peak, before, after) }
}

fn crossing(peak: Bar, before: Fraction, after: Fraction) -> Point {
  claim is_on_both_lines(result, peak, before, after)

  rise = peak.height.minus(before)
  fall = peak.height.minus(after)
  both = rise.plus(fall)
  share = rise.over(both)
  point = Point { x: peak.left.toward(peak.right, share), y: before.toward(peak.height, share) }
  proof {
    spec top = exactly(peak.height)
    spec a = top.minus(exactly(before))
    spec b = top.minus(exactly(after))
    spec wanted = a.over(a.plus(b))
    rational.plus_follows(both, rise, a, fall, b)
    rational.over_follows(share, rise, a, both, a.plus(b))
    rational.toward_follows(point.x, peak.left, peak.right, share, wanted)
    rational.toward_follows(point.y, before, peak.height, share, wanted)
    rational.lines_meet(exactly(before), top, exactly(after), wanted)
    rational.equality_chains(
      exactly(point.y),
      exactly(before).toward(top, wanted),
      top.toward(exactly(after), wanted),
    )
  }

  point
}
