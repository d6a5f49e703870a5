import ./ruler { Ruler, float, passes }
import ./samples { Sample, table_of }

test "a histogram says its scale, and what its heights are" {
  drawn = Ruler(histogram_of(table_of("0-10 10; 10-15 15; 15-35 40"), "Minutes"))
  expect drawn.texts("scale") == ["Scale: 1 cm = 5 across, 1 cm = 0.5 up"]
  expect drawn.texts("axis") == ["Minutes", "Frequency density"]
  expect drawn.texts("tag") == ["Mode = 40/3 ≈ 13.33"]
  expect Ruler(histogram_of(table_of("0-9 1; 10-19 2"), "")).texts("axis")[1] == "Frequency"
}

test "the drawn bars stand on their classes, and their areas follow the counts" (sample: Sample) {
  drawn = Ruler(histogram_of(sample.data(), ""))
  is_density = drawn.texts("axis").has("Frequency density")
  bars = drawn.values("bar")
  expect bars.size == sample.classes.size and drawn.is_on_grid("bar")
  for i, (width, count) in sample.classes {
    expect drawn.is_near(bars[i][0].x, F64(sample.boundary(i)))
    expect drawn.is_near(bars[i][2].x, F64(sample.boundary(i + 1)))
    expect is_density or width == sample.classes[0].0
    expect (bars[i][2].y * F64(if is_density { width } else { 1 }) - F64(count)).abs() < 0.001
  }
}

test "the mode's lines join corners of bars, and cross above the printed value" (sample: Sample) {
  drawn = Ruler(histogram_of(sample.data(), ""))
  expect drawn.drops_land_on_their_tags()
  diagonals = drawn.spots("diagonal")
  corners = drawn.spots("bar").flat_map(bar => bar)
  expect diagonals.all(line => line.all(end => corners.has(end)))
  for i, drop in drawn.spots("drop") {
    expect passes(diagonals[2 * i], drop[0]) and passes(diagonals[2 * i + 1], drop[0])
  }
}

test "the polygon joins the middles of the bars' tops, and is closed" (sample: Sample) {
  drawn = Ruler(polygon_of(sample.data(), ""))
  points = drawn.values("polygon")[0]
  expect points.size == sample.classes.size + 2 and drawn.is_on_grid("polygon")
  expect points[0].y == 0.0 and points[points.size - 1].y == 0.0
  for i, bar in drawn.values("bar") {
    expect drawn.is_near(points[i + 1].x, (bar[0].x + bar[2].x) / 2.0)
    expect points[i + 1].y == bar[2].y
  }
}

test "the curves go through the running totals" (sample: Sample) {
  drawn = Ruler(curves_of(sample.data(), ""))
  expect drawn.is_on_grid("rising") and drawn.is_on_grid("falling")
  rising = drawn.values("rising")[0]
  falling = drawn.values("falling")[0]
  for i in 0..=sample.classes.size {
    expect drawn.is_near(rising[i].x, F64(sample.boundary(i))) and falling[i].x == rising[i].x
    expect drawn.is_near_up(rising[i].y, F64(sample.classes[..i].sum(class => class.1)))
    expect drawn.is_near_up(falling[i].y, F64(sample.classes[i..].sum(class => class.1)))
  }
}

test "each quartile's lines turn on the curve, and land on the printed value" (sample: Sample) {
  drawn = Ruler(curves_of(sample.data(), ""))
  total = F64(sample.classes.sum(class => class.1))
  drops = drawn.spots("drop")
  expect drops.size == 3 and drawn.drops_land_on_their_tags()
  for i, level in drawn.spots("level") {
    height = total * F64(i + 1) / 4.0
    expect float(drawn.texts("height")[i].cut_last(' ').1 else "") == height
    expect drawn.is_near_up(drawn.values("level")[i][0].y, height)
    expect level[0].y == level[1].y and level[1] == drops[i][0]
    expect passes(drawn.spots("rising")[0], level[1])
  }

  expect passes(drawn.spots("falling")[0], drops[1][0])
}

test "values that floats can't tell apart are still drawn in the right places" {
  prefix = "1" + "0".repeat(30)
  far = Ruler(curves_of(table_of("{prefix}0-{prefix}4 3; {prefix}4-{prefix}8 4"), ""))
  near = Ruler(curves_of(table_of("0-4 3; 4-8 4"), ""))
  for i in 0..3 {
    far_x = far.spots("drop")[i][0].x - far.spots("axes")[0][0].x
    expect (far_x - (near.spots("drop")[i][0].x - near.spots("axes")[0][0].x)).abs() < 0.002
  }
}

test "a height is drawn in the right place when a millimetre stands for many values" {
  drawn = Ruler(curves_of(Sample { start: 0, classes: List.filled(145, (1, 9)) }.data(), ""))
  expect drawn.texts("height")[0] == "N/4 = 326.25"
  expect drawn.is_near_up(drawn.values("level")[0][0].y, 326.25)
}
