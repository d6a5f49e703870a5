import ./ruler { Ruler, passes }
import ./samples { Sample, table_of }

test "a histogram says its scale, and what its heights are" {
  drawn = Ruler(histogram_of(table_of("0-10 10; 10-15 15; 15-35 40"), "Minutes"))
  expect drawn.texts("scale") == ["Scale: 1 cm = 5 across, 1 cm = 0.5 up"]
  expect drawn.texts("axis") == ["Minutes", "Frequency density"]
  expect drawn.texts("tag") == ["Mode = 40/3 ≈ 13.33"]
  expect Ruler(histogram_of(table_of("0-9 1; 10-19 2"), "")).texts("axis")[1] == "Frequency"
}

test "the drawn bars stand on their classes, and their areas follow the counts" (sample: Sample) {
  drawn = Ruler(histogram_of(sample.data(), ""))
  is_density = drawn.texts("axis").has("Frequency density")
  bars = drawn.values("bar")
  expect bars.size == sample.classes.size and drawn.is_on_grid("bar")
  for i, (width, count) in sample.classes {
    expect drawn.is_near(bars[i][0].x, F64(sample.boundary(i)))
    expect drawn.is_near(bars[i][2].x, F64(sample.boundary(i + 1)))
    expect is_density or width == sample.classes[0].0
    expect (bars[i][2].y * F64(if is_density { width } else { 1 }) - F64(count)).abs() < 0.001
  }
}

test "the mode's lines join corners of bars, and cross above the printed value" (sample: Sample) {
  drawn = Ruler(histogram_of(sample.data(), ""))
  expect drawn.drops_land_on_their_tags()
  diagonals = drawn.spots("diagonal")
  corners = drawn.spots("bar").flat_map(bar => bar)
  expect diagonals.all(line => line.all(end => corners.has(end)))
  for i, drop in drawn.spots("drop") {
    expect passes(diagonals[2 * i], drop[0]) and passes(diagonals[2 * i + 1], drop[0])
  }
}
