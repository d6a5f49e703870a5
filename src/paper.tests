// These measure the paper itself. Their lengths are written out, so that they can't follow a slip
// in the program's constants.
import ./fraction { whole }
import ./lessons { Lesson }
import ./ruler { Graph, Ruler, touches }
import ./samples { number }

// The file gives each position to a thousandth of a millimetre.
fn is_same_length(a: F64, b: F64) -> Bool { (a - b).abs() < 0.0011 }

// Returns how many centimetres there are in a length that has to be a whole number of them.
fn centimetres(length: F64) -> Int {
  count = (length / 10.0).round()
  expect is_same_length(length, 10.0 * count)
  count.to_int() else panic("a length is finite")
}

// Expects a line every `spacing` millimetres, from one edge of the grid to the other, both ways.
fn expect_ruled(lines: [List<Spot>], axes: [Spot], spacing: F64) {
  (left, right, top, bottom) = (axes[0].x, axes[2].x, axes[0].y, axes[2].y)
  upright = lines.filter(line => line[0].x == line[1].x)
  level = lines.filter(line => line[0].y == line[1].y)
  expect upright.size + level.size == lines.size
  expect is_same_length(spacing * F64(upright.size - 1), right - left)
  expect is_same_length(spacing * F64(level.size - 1), bottom - top)
  for i, line in upright {
    expect is_same_length(line[0].x, left + spacing * F64(i))
    expect line.map(end => end.y) == [bottom, top]
  }

  for i, line in level {
    expect is_same_length(line[0].y, bottom - spacing * F64(i))
    expect line.map(end => end.x) == [left, right]
  }
}

test "the paper has heavy lines 1 cm apart, and fine ones 2 mm apart" (
  lesson: Lesson,
  graph: Graph,
) {
  drawn = Ruler.of_lesson(lesson, graph)
  axes = drawn.spots("axes")[0]
  expect drawn.is_life_size()
  expect centimetres(axes[2].x - axes[1].x) <= 16 and centimetres(axes[1].y - axes[0].y) <= 13

  widths = drawn.lengths("grid", "stroke-width")
  expect widths.all(width => width > 0.0)
  var heavy = List<List<Spot>>(), fine = List<List<Spot>>()
  for i, line in drawn.spots("grid") {
    if widths[i] == widths.max() { heavy.push(line) } else { fine.push(line) }
  }

  expect_ruled(heavy, axes, 10.0)
  expect_ruled(fine, axes, 2.0)
}

// Reads what a centimetre stands for from the caption, across and up.
fn units(drawn: Ruler) -> (Fraction, Fraction) {
  words = drawn.texts("scale")[0].words().list()
  ["Scale:", "1", "cm", "=", across, "across,", "1", "cm", "=", up, "up"] =
    words else panic("the caption gives both scales")
  expect [across, up].all(unit => unit.trim_chars(ascii_set("0.")) is "1" | "2" | "5")
  (number(across), number(up))
}

test "each number is at a centimetre line, and they go up as the caption says" (
  lesson: Lesson,
  graph: Graph,
) {
  drawn = Ruler.of_lesson(lesson, graph)
  origin = drawn.spots("axes")[0][1]
  (across_unit, up_unit) = units(drawn)

  across = drawn.texts("across").map(text => number(text))
  expect across.size >= 2 and drawn.attributes("across", "text-anchor").all(at => at == "middle")
  for i, x in drawn.lengths("across", "x") {
    expect across[i] == across[0].plus(across_unit.times(whole(centimetres(x - origin.x))))
  }

  // A number's baseline is a millimetre below its line, which centres it.
  up = drawn.texts("up").map(text => number(text))
  expect up.size >= 2
  for i, y in drawn.lengths("up", "y") {
    expect up[i] == up_unit.times(whole(centimetres(origin.y - (y - 1.0))))
  }

  ticks = drawn.spots("tick")
  expect ticks.size == across.size + up.size
  expect ticks[..across.size].map(tick => tick[0].x) == drawn.lengths("across", "x")
  for i, tick in ticks[across.size..] { expect centimetres(origin.y - tick[0].y) == i }
}

// Counts a question's line, those that overlap it, and those that overlap them.
fn overlapping(drawn: Ruler, role: Str, index: Int) -> Int {
  alike = if role == "level" { drawn.traces([role]) } else { drawn.traces(["drop", "riser"]) }
  starts = alike.map(line => line.from.x + line.from.y)
  own = drawn.traces([role])[index].from
  near = starts.filter(start => (start - (own.x + own.y)).abs() < 0.401)
  starts.count(start => near.any(other => (start - other).abs() < 0.401))
}

test "the constructions are dashed and on the grid, and the graph's own lines are solid" (
  lesson: Lesson,
  graph: Graph,
) {
  drawn = Ruler.of_lesson(lesson, graph)
  for role in ["diagonal", "level", "drop", "riser"] {
    expect drawn.is_on_grid(role) and drawn.lengths(role, "stroke-width").all(width => width > 0.0)
    for i, pattern in drawn.attributes(role, "stroke-dasharray") {
      // Questions whose lines overlap share their dashes out.
      sharing = if graph is :questions { overlapping(drawn, role, i) } else { 1 }
      expect pattern.words().filter_map(word => word.to_float()) is [dash, gap]
        and 0.5 <= dash <= 3.0
        and 0.5 <= gap <= 3.0 * F64(sharing)
    }
  }

  for role in ["grid", "axes", "outline", "polygon", "rising", "falling"] {
    expect drawn.attributes(role, "stroke-dasharray").all(pattern => pattern == "none")
  }
}

// The questions' labels go by other rules, which question_graphs.tests has.
type StandardGraph = Graph where it is not :questions

test "a construction leads to its own value, in the ink of its answer" (
  lesson: Lesson,
  graph: StandardGraph,
) {
  drawn = Ruler.of_lesson(lesson, graph)
  leaders = drawn.spots("leader")
  expect leaders.map(leader => leader[0]) == drawn.spots("drop").map(drop => drop[1])
  expect leaders.map(leader => leader[leader.size - 1].x) == drawn.lengths("tag", "x")

  inks = drawn.attributes("drop", "stroke")
  expect inks == drawn.attributes("tag", "fill")
  expect inks == drawn.attributes("answer", "fill")[..inks.size]
}

test "no lettering covers any of what's plotted" (lesson: Lesson, graph: Graph) {
  drawn = Ruler.of_lesson(lesson, graph)
  roles = ["outline", "polygon", "rising", "falling", "diagonal", "level", "drop", "arrow"]
  lines = roles.flat_map(role => drawn.spots(role))

  // Each step's number is on a dot too, and those come last.
  dots = drawn.dots()
  for patch in drawn.spots("patch") {
    for line in lines {
      for i in 1..line.size { expect not touches(line[i - 1], line[i], patch, 0.3) }
    }

    for dot in dots[..dots.size - drawn.texts("step").size] {
      expect not touches(dot, dot, patch, 0.9)
    }
  }
}
