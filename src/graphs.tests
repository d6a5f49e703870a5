import ./lessons { Lesson }
import ./ruler { Ruler, float, passes }
import ./samples { Sample, table_of }

test "a histogram says its scale, and what its heights are" {
  drawn = Ruler(histogram_of(table_of("0-10 10; 10-15 15; 15-35 40"), "Minutes", none))
  expect drawn.texts("scale") == ["Scale: 1 cm = 5 across, 1 cm = 0.5 up"]
  expect drawn.texts("axis") == ["Minutes", "Frequency density"]
  expect drawn.texts("tag") == ["Mode = 40/3 ≈ 13.33"]
  expect Ruler(histogram_of(table_of("0-9 1; 10-19 2"), "", none)).texts("axis")[1] == "Frequency"
}

test "the drawn bars stand on their classes, and their areas follow the counts" (lesson: Lesson) {
  drawn = Ruler.of_lesson(lesson, each(:histogram, :polygon))
  expect drawn.texts("axis")[1]
    == if lesson.shows_density() { "Frequency density" } else { "Frequency" }
  bars = drawn.values("bar")
  expect bars.size == lesson.size() and drawn.is_on_grid("bar")
  expect drawn.spots("outline") == drawn.spots("bar")
  for i, bar in bars {
    expect bar == rectangle(bar[0], bar[2])
    expect drawn.is_at(bar[0], lesson.boundary(i), whole(0))
    expect drawn.is_at(bar[2], lesson.boundary(i + 1), lesson.height(i))
  }
}

test "the mode's lines join corners of bars, and cross above the printed value" (lesson: Lesson) {
  drawn = Ruler.of_lesson(lesson, :histogram)
  expect drawn.drops_land_on_their_tags()
  diagonals = drawn.spots("diagonal")
  corners = drawn.spots("bar").flat_map(bar => bar)
  expect diagonals.all(line => line.all(end => corners.has(end)))
  for i, drop in drawn.spots("drop") {
    expect passes(diagonals[2 * i], drop[0]) and passes(diagonals[2 * i + 1], drop[0])
  }
}

test "every tallest bar has a construction, to its own neighbours" (lesson: Lesson) {
  drawn = Ruler.of_lesson(lesson, :histogram)
  peaks = lesson.peaks()
  diagonals = drawn.values("diagonal")
  drops = drawn.values("drop")
  expect drops.size == peaks.size and diagonals.size == 2 * peaks.size
  for i, peak in peaks {
    (left, right) = (lesson.boundary(peak.start), lesson.boundary(peak.end))
    top = lesson.height(peak.start)
    expect drawn.is_at(diagonals[2 * i][0], left, lesson.height(peak.start - 1))
    expect drawn.is_at(diagonals[2 * i][1], right, top)
    expect drawn.is_at(diagonals[2 * i + 1][0], left, top)
    expect drawn.is_at(diagonals[2 * i + 1][1], right, lesson.height(peak.end))
    expect drawn.is_at(drops[i][1], lesson.mode(peak), whole(0))
  }
}

test "the polygon joins the middles of the bars' tops, and is closed" (lesson: Lesson) {
  drawn = Ruler.of_lesson(lesson, :polygon)
  points = drawn.values("polygon")[0]
  expect points.size == lesson.size() + 2 and drawn.is_on_grid("polygon")
  expect points[0].y == 0.0 and points[points.size - 1].y == 0.0
  for i, bar in drawn.values("bar") {
    expect drawn.is_near(points[i + 1].x, (bar[0].x + bar[2].x) / 2.0)
    expect points[i + 1].y == bar[2].y
  }

  last = lesson.size() - 1
  expect drawn.is_at(points[0], lesson.midpoint(0).minus(lesson.width(0)), whole(0))
  expect drawn.is_at(points[last + 2], lesson.midpoint(last).plus(lesson.width(last)), whole(0))
}

test "the curves go through the running totals" (lesson: Lesson) {
  drawn = Ruler.of_lesson(lesson, :curves)
  expect drawn.is_on_grid("rising") and drawn.is_on_grid("falling")
  rising = drawn.values("rising")[0]
  falling = drawn.values("falling")[0]
  expect rising.size == lesson.size() + 1 and falling.size == rising.size
  for i in 0..=lesson.size() {
    below = lesson.count_before(i)
    expect drawn.is_at(rising[i], lesson.boundary(i), whole(below)) and falling[i].x == rising[i].x
    expect drawn.is_at(falling[i], lesson.boundary(i), whole(lesson.total() - below))
  }
}

test "each quartile's lines turn on the curve, and land on the printed value" (lesson: Lesson) {
  drawn = Ruler.of_lesson(lesson, :curves)
  drops = drawn.spots("drop")
  levels = drawn.spots("level")
  expect drops.size == 3 and levels.size == 3 and drawn.drops_land_on_their_tags()
  for i, level in levels {
    height = F64(lesson.total()) * F64(i + 1) / 4.0
    expect float(drawn.texts("height")[i].cut_last(' ').1 else "") == height
    expect drawn.is_near_up(drawn.values("level")[i][0].y, height)
    expect level[0].x == drawn.spots("axes")[0][0].x
    expect level[0].y == level[1].y and level[1] == drops[i][0]
    expect passes(drawn.spots("rising")[0], level[1])
    expect drawn.is_at(drawn.values("drop")[i][1], lesson.quartile(i + 1), whole(0))
  }

  expect passes(drawn.spots("falling")[0], drops[1][0])
}

test "each height is written at its own line, and the key has the curves' colours" (
  lesson: Lesson,
) {
  drawn = Ruler.of_lesson(lesson, :curves)
  expect drawn.texts("height").map(text => "{text.cut(' ').0}") == ["N/4", "N/2", "3N/4"]
  for i, y in drawn.lengths("height", "y") { expect (y - drawn.spots("level")[i][0].y).abs() < 1.5 }

  expect drawn.marks(["key"]).map(mark => mark.text)
    == ["", "rising (less than)", "", "falling (more than)"]
  keys = drawn.elements("key").filter(element => element.starts_with("<polyline"))
  for i, role in ["rising", "falling"] {
    expect keys[i].contains(" stroke=\"{drawn.attributes(role, "stroke")[0]}\"")
  }
}

test "dots mark the plotted points, and arrows where the constructions land" (lesson: Lesson) {
  drawn = Ruler.of_lesson(lesson, each(:histogram, :polygon, :curves))
  drops = drawn.spots("drop")
  plotted = ["polygon", "falling", "rising"].flat_map(role => drawn.spots(role))
  expected = plotted.flat_map(line => line) + drops.map(drop => drop[0])

  // Each step's number is on a dot too, and those come last.
  dots = drawn.dots()
  expect dots[..dots.size - drawn.texts("step").size] == expected
  expect drawn.spots("arrow").map(arrow => arrow[0]) == drops.map(drop => drop[1])
}

test "a graph takes up to 16 cm by 13 cm, and no more" {
  full = Ruler(histogram_of(table_of("0-16 13"), "", none))
  expect full.texts("scale") == ["Scale: 1 cm = 1 across, 1 cm = 1 up"]
  over = Ruler(histogram_of(table_of("0-17 14"), "", none))
  expect over.texts("scale") == ["Scale: 1 cm = 2 across, 1 cm = 2 up"]
}

test "values that floats can't tell apart are still drawn in the right places" {
  prefix = "1" + "0".repeat(30)
  far = Ruler(curves_of(table_of("{prefix}0-{prefix}4 3; {prefix}4-{prefix}8 4"), "", none))
  near = Ruler(curves_of(table_of("0-4 3; 4-8 4"), "", none))
  for i in 0..3 {
    far_x = far.spots("drop")[i][0].x - far.spots("axes")[0][0].x
    expect (far_x - (near.spots("drop")[i][0].x - near.spots("axes")[0][0].x)).abs() < 0.002
  }
}

test "a height is drawn in the right place when a millimetre stands for many values" {
  drawn = Ruler(curves_of(Sample { start: 0, classes: List.filled(145, (1, 9)) }.data(), "", none))
  expect drawn.texts("height")[0] == "N/4 = 326.25"
  expect drawn.is_near_up(drawn.values("level")[0][0].y, 326.25)
}

test "a height's label doesn't cover the falling curve's points" {
  drawn = Ruler(curves_of(table_of("0-4 14; 4-8 0; 8-12 5; 12-32 0; 32-36 19; 36-48 29"), "", none))
  for patch in drawn.spots("patch") {
    for point in drawn.spots("falling")[0] {
      expect not (patch[0].x < point.x < patch[2].x and patch[0].y < point.y < patch[2].y)
    }
  }
}
