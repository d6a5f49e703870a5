import ./numerals { exact }
import ./samples { Sample, table_of }

fn heights(rows: Str) -> Text {
  Histogram(table_of(rows)).bars.map(bar => exact(bar.height)).join(" ")
}

expect heights("0-9 4; 10-19 7") == "4 7"
expect heights("0-10 4; 10-13 7; 13-33 10") == "0.4 7/3 0.5"

test "the bars' areas are in the same proportion as the counts" (sample: Sample) {
  areas = Histogram(sample.data()).bars.map(bar => bar.height.times(bar.right.minus(bar.left)))
  known = sample.classes.find_where(class => class.1 > 0) else panic("some count isn't 0")
  expect whole(0).is_below(areas[known])
  for i, (_, count) in sample.classes {
    expect areas[i].times(whole(sample.classes[known].1)) == areas[known].times(whole(count))
  }
}

test "the polygon is closed at both ends" {
  points = Histogram(table_of("0-10 4; 10-14 8")).polygon()
  expect points.map(point => "{exact(point.x)},{exact(point.y)}").join(" ")
    == "−5,0 5,0.4 12,2 16,0"
}

fn modes_of(rows: Str) -> Text {
  Histogram(table_of(rows)).modes().map(mode => exact(mode.crossing.x)).join(" ")
}

expect modes_of("1-3 7; 3-5 8; 5-7 2; 7-9 2; 9-11 1") == "23/7"
expect modes_of("0-10 9; 10-20 3") == "6"
expect modes_of("0-10 3") == "5"

// The largest count is in the wide class, but the tallest bar isn't.
expect modes_of("0-10 10; 10-15 15; 15-35 40") == "40/3"

// Ties: apart, side by side, and everywhere.
expect modes_of("0-10 6; 10-20 2; 20-30 6") == "6 24"
expect modes_of("0-10 2; 10-20 6; 20-30 6; 30-40 5") == "26"
expect modes_of(each("0-10 6; 10-20 6", "0-10 3; 10-30 6")) == ""

fn is_on_line(point: Point, from: Point, to: Point) -> Bool {
  point.x.minus(from.x).times(to.y.minus(from.y)) == point.y.minus(from.y).times(to.x.minus(from.x))
}

test "a mode is inside a tallest bar, where both lines pass" (sample: Sample) {
  histogram = Histogram(sample.data())
  for Mode { peak, before, after, crossing, .. } in histogram.modes() {
    expect histogram.bars.all(bar => not peak.height.is_below(bar.height))
    expect peak.left.is_below(crossing.x) and crossing.x.is_below(peak.right)
    top = peak.height
    expect is_on_line(crossing, Point { x: peak.left, y: before }, Point { x: peak.right, y: top })
    expect is_on_line(crossing, Point { x: peak.left, y: top }, Point { x: peak.right, y: after })
  }
}
