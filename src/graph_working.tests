import server/scenarios { write_file }
import ./fraction { whole }
import ./lessons { Lesson }
import ./main { printed, with_tool }
import ./problem
import ./pupil { Names, equations, evaluate, holds, lines_of }
import ./samples { Count, Sample, Width, number, table_of }

const unequal = "0-10 10; 10-15 15; 15-35 40"

test "the heights and the mode are worked in full" {
  all = histogram_steps(table_of(unequal), none)
  expect all[0].plain_text(1).contains("   10–15: height = 15 ÷ 5 = 3\n")
  expect all[1].plain_text(2).ends_with("""
       a = 3 − 1 = 2
       b = 3 − 2 = 1
       Mode = L + a ÷ (a + b) × w
         = 10 + 2 ÷ (2 + 1) × 5
       Mode = 40/3 ≈ 13.33

    """)
}

expect histogram_steps(table_of("0-5 2; 5-10 2"), none)[1]
  .plain_text(2)
  .contains("there is no mode")

expect histogram_steps(table_of("0-5 2; 5-10 2; 10-15 1"), none)[1]
  .plain_text(2)
  .contains("one tallest bar, 0–10.")

expect histogram_steps(table_of("0-5 2; 5-10 0; 10-15 2"), none)[2].heading
  == "Construct mode 2 of 2"

expect polygon_steps(table_of(unequal))[1]
  .plain_text(2)
  .ends_with("5 − 10 = −5, so plot (−5, 0)\n   25 + 20 = 45, so plot (45, 0)\n")

expect polygon_steps(table_of(unequal))[0]
  .plain_text(1)
  .contains("(10 + 15) ÷ 2 = 12.5, so plot (12.5, 3)")

test "a quartile is worked in full" {
  expect curve_steps(table_of(unequal), none)[1].plain_text(2) == """
    2. Construct the lower quartile
       h = N/4 = 16.25 is reached in 10–15.
       Q₁ = 10 + (16.25 − 10) ÷ 15 × 5
       Q₁ = 145/12 ≈ 12.08

    """
}

expect curve_steps(table_of("0-5 2; 5-10 0; 10-15 2"), none)[2]
  .plain_text(3)
  .contains("as far as 10.")

test "an estimate has enough places for the narrowest class, or for a low bar" {
  expect curve_steps(table_of("0-0.01 3; 0.01-5 1"), none)[1]
    .plain_text(2)
    .contains("1/300 ≈ 0.0033\n")
  expect histogram_steps(table_of("0-1000 1; 1000-4000 1"), none)[0]
    .plain_text(1)
    .contains("1/3000 ≈ 0.000333\n")
}

test "each printed formula works out to the answer below it" (sample: Sample) {
  data = sample.data()
  for step in histogram_steps(data, none) + curve_steps(data, none) {
    lines = step.plain_text(1).lines().map(line => "{line}")
    for i, line in step.lines {
      if line is :answer(_, value) {
        formula = lines[i].cut('=').1 else panic("an equation comes before each answer")
        expect evaluate(formula) == number(value.alone().cut(' ').0)
      }
    }
  }
}

fn data_of(lesson: Lesson) -> Distribution { problem.solve(lesson.text()).data }

test "the working gives each bar's height" (lesson: Lesson) {
  step = histogram_steps(data_of(lesson), none)[0]
  if not lesson.shows_density() {
    expect lines_of(step)[0].starts_with("Every class is {exact(lesson.width(0))} wide,")
    return
  }

  rows = lines_of(step)[1..].map(line => line.cut_text(": "))
  expect rows.size == lesson.size()
  for i, (class, equation) in rows {
    expect class == lesson.label(i, i + 1)
    expect holds(equation else "", Map.of_pairs([("height", lesson.height(i))]))
  }
}

test "every equation for a mode is true" (lesson: Lesson) {
  all = histogram_steps(data_of(lesson), none)
  peaks = lesson.peaks()
  expect all.size == 1 + max(peaks.size, 1)
  expect lines_of(all[1])[0].contains("no mode") == peaks.is_empty()
  for i, peak in peaks {
    top = lesson.height(peak.start)
    names: Names = Map.of_pairs([
      ("L", lesson.boundary(peak.start)),
      ("w", lesson.boundary(peak.end).minus(lesson.boundary(peak.start))),
      ("a", top.minus(lesson.height(peak.start - 1))),
      ("b", top.minus(lesson.height(peak.end))),
      ("Mode", lesson.mode(peak)),
    ])
    step = all[i + 1]
    opening = lines_of(step)[0]
    expect opening.contains(" {lesson.label(peak.start, peak.end)}. ")
    expect opening.starts_with("Bars of the same height") == (peak.end - peak.start > 1)
    expect equations(step).size == 4
    for equation in equations(step) { expect holds(equation, names) }
  }
}

// Expects a true equation for `x`, and then the point to plot.
fn expect_plotted(line: Str, x: Fraction, y: Fraction) {
  (equation, point) = line.cut_text(", so plot ")
  expect holds("{equation} = {exact(x)}") and point == "({exact(x)}, {exact(y)})"
}

test "every point of the polygon is worked out" (lesson: Lesson) {
  [middles, ends] = polygon_steps(data_of(lesson)).map(step => equations(step))
    else panic("the polygon takes two steps")
  expect middles.size == lesson.size() and ends.size == 2
  for i, line in middles { expect_plotted(line, lesson.midpoint(i), lesson.height(i)) }

  last = lesson.size() - 1
  expect_plotted(ends[0], lesson.midpoint(0).minus(lesson.width(0)), whole(0))
  expect_plotted(ends[1], lesson.midpoint(last).plus(lesson.width(last)), whole(0))
}

test "every equation for a quartile is true" (lesson: Lesson, quartile: Quartile) {
  all = curve_steps(data_of(lesson), none)
  quarters = quartile.quarters
  class = lesson.class_of(quarters)
  names: Names = Map.of_pairs([
    ("N", whole(lesson.total())),
    ("h", whole(quarters * lesson.total()).over(whole(4))),
    ("L", lesson.boundary(class)),
    ("w", lesson.width(class)),
    ("f", whole(lesson.count(class))),
    ("F", whole(lesson.count_before(class))),
    ("value", lesson.quartile(quarters)),
    ("Q₁", lesson.quartile(1)),
    ("Median", lesson.quartile(2)),
    ("Q₃", lesson.quartile(3)),
    ("IQR", lesson.quartile(3).minus(lesson.quartile(1))),
  ])

  own = equations(all[quarters])
  (height, place) = own[0].cut_text(" is reached in ")
  expect holds(height, names)
  expect place is some(text) and text.starts_with("{lesson.label(class, class + 1)}.")
  expect own[2].starts_with(["Q₁ = ", "Median = ", "Q₃ = "][quarters - 1])

  others = equations(all[0]) + own[1..] + equations(all[4])
  expect all.size == 5 and others.size == 5
  for equation in others { expect holds(equation, names) }
}

fn expect_level_noted(lesson: Lesson, quartile: Quartile) {
  level = List.filled_by(lesson.size(), i => i).filter(i => {
    4 * lesson.count_before(i) == quartile.quarters * lesson.total() and lesson.count(i) == 0
  })

  last_line = lines_of(curve_steps(data_of(lesson), none)[quartile.quarters]).last() else ""
  expect last_line.cut_text("level as far as ").1
    == level.last().map(i => "{exact(lesson.boundary(i + 1))}. Its first point is taken.")
}

test "the working says how far the curve is level at a quartile" (
  lesson: Lesson,
  quartile: Quartile,
) {
  expect_level_noted(lesson, quartile)
}

// A generated table is seldom level at a quartile, but many of these are.
test "the working says how far the curve is level, in every table of five small counts" {
  for digits in 1..243 {
    classes = List<(Width, Count)>.filled_by(5, i => (2, digits / 3.pow(i) % 3))
    lesson = Lesson { shape: Sample { start: 0, classes }, has_gaps: true }
    for quartile in Quartile.all { expect_level_noted(lesson, quartile) }
  }
}

test "the polygon is worked from a file whose rows are untidy and out of order" with scenarios {
  with_tool(() => {
    write_file("times.csv", "\u{feff}# Minutes\n25-40;6\n0 to 10,4\n10–25 | 10\n")
    expect printed("times.csv --text --only polygon", "") == """
      1. Find the midpoints
         Plot the height of each bar at the middle of its class.
         (0 + 10) ÷ 2 = 5, so plot (5, 0.4)
         (10 + 25) ÷ 2 = 17.5, so plot (17.5, 2/3)
         (25 + 40) ÷ 2 = 32.5, so plot (32.5, 0.4)

      2. Close the polygon
         Add an empty class at each end, as wide as its neighbour, and join up the points.
         5 − 10 = −5, so plot (−5, 0)
         32.5 + 15 = 47.5, so plot (47.5, 0)

      """
  })
}

test "each of two modes is worked, and tied neighbours make one bar" with scenarios {
  with_tool(() => {
    expect printed("--text --only histogram", "0-10 7\n10-20 7\n20-30 2\n30-40 7\n") == """
      1. Find the heights of the bars
         Every class is 10 wide, so a bar's height can be its count.

      2. Construct mode 1 of 2
         Bars of the same height make one tallest bar, 0–20. Join each top corner to the top of the neighbour opposite, and go down from where the lines cross.
         The bar starts at L, is w wide, and stands a and b above its neighbours.
         a = 7 − 0 = 7
         b = 7 − 2 = 5
         Mode = L + a ÷ (a + b) × w
           = 0 + 7 ÷ (7 + 5) × 20
         Mode = 35/3 ≈ 11.67

      3. Construct mode 2 of 2
         One of the tallest bars is 30–40. Join each top corner to the top of the neighbour opposite, and go down from where the lines cross.
         The bar starts at L, is w wide, and stands a and b above its neighbours.
         a = 7 − 2 = 5
         b = 7 − 0 = 7
         Mode = L + a ÷ (a + b) × w
           = 30 + 5 ÷ (5 + 7) × 10
         Mode = 205/6 ≈ 34.17

      """
  })
}

test "bars of one height have no mode, though their counts differ" with scenarios {
  with_tool(() => {
    expect printed("--text --only histogram", "0-10 3\n10-30 6\n") == """
      1. Find the heights of the bars
         The widths differ, so height = count ÷ width. Then each bar's area is its count.
         0–10: height = 3 ÷ 10 = 0.3
         10–30: height = 6 ÷ 20 = 0.3

      2. Look for the mode
         All the bars are equally tall, so there is no mode.

      """
  })
}

test "the quartiles are worked on a curve that's level at the median" with scenarios {
  with_tool(() => {
    expect printed("--text --only curves", "0-10 4\n10-20 0\n20-30 3\n30-40 1\n") == """
      1. Join the running totals with a ruler
         Go across at a height h to the rising curve, then down. The class that you reach starts at L, is w wide, and has a count of f, with F below it.
         value = L + (h − F) ÷ f × w

      2. Construct the lower quartile
         h = N/4 = 2 is reached in 0–10.
         Q₁ = 0 + (2 − 0) ÷ 4 × 10
         Q₁ = 5

      3. Construct the median
         h = N/2 = 4 is reached in 0–10. The two curves cross here.
         Median = 0 + (4 − 0) ÷ 4 × 10
         Median = 10
         The curve stays level as far as 20. Its first point is taken.

      4. Construct the upper quartile
         h = 3N/4 = 6 is reached in 20–30.
         Q₃ = 20 + (6 − 4) ÷ 3 × 10
         Q₃ = 80/3 ≈ 26.67

      5. Find the interquartile range
         Q₃ − Q₁ = (80/3) − 5
         IQR = 65/3 ≈ 21.67

      """
  })
}
