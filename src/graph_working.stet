// The arithmetic that goes beside each graph.
import ./curve { Reading }
import ./distribution { Distribution, Point }
import ./fraction { Fraction }
import ./histogram { Histogram, Mode }
import ./numerals { Numeral, Places, exact, range }
import ./quartiles { Quartile }
import ./steps { Ink, Line, Step, equals, operand }

// How a quartile is written. `height` is the formula for the height of its construction.
pub data Notation { name: Str, symbol: Str, height: Str, ink: Ink }

pub fn notation(quartile: Quartile) -> Notation {
  match quartile {
    :lower => Notation { name: "lower quartile", symbol: "Q₁", height: "N/4", ink: :lower_quartile }
    :median => Notation { name: "median", symbol: "Median", height: "N/2", ink: :median }
    :upper => Notation {
      name: "upper quartile",
      symbol: "Q₃",
      height: "3N/4",
      ink: :upper_quartile,
    }
  }
}

// Writes a result the same way in the working and on the graph.
pub fn value_text(data: Distribution, value: Fraction, places: Places?) -> Numeral {
  numerals.result_of(value, places, data.narrowest_width)
}

pub fn histogram_steps(data: Distribution, places: Places?) -> List<Step> {
  bars = Histogram(data)
  modes = bars.modes()
  var all: List<Step> = [heights_step(data, bars)]
  for index, mode in modes { all.push(mode_step(data, mode, index, modes.size, places)) }
  if modes.is_empty() {
    all.push(Step {
      heading: "Look for the mode",
      ink: :mode,
      lines: [:prose("All the bars are equally tall, so there is no mode.")],
    })
  }

  all
}

fn heights_step(data: Distribution, bars: Histogram) -> Step {
  heading = "Find the heights of the bars"
  if not bars.shows_density {
    text = "Every class is {exact(data.first().width())} wide, so a bar's height can be its count."
    return Step { heading, lines: [:prose(text)] }
  }

  var lines: List<Line> = [
    :prose("The widths differ, so height = count ÷ width. Then each bar's area is its count."),
  ]
  for i, class in data.classes {
    // A height isn't one of the results that `places` rounds.
    height = bars.bars[i].height
    written = numerals.result_of(height, places: none, detail: height)
    lines.push(
      equals(
        "{range(class.lower, class.upper)}: height",
        "{class.count} ÷ {operand(class.width())} {written.with_sign()}",
      )
    )
  }

  Step { heading, lines }
}

fn mode_step(data: Distribution, mode: Mode, index: Int, count: Int, places: Places?) -> Step {
  peak = mode.peak
  subject = if mode.end - mode.start > 1 {
    "Bars of the same height make one tallest bar,"
  } else if count > 1 {
    "One of the tallest bars is"
  } else {
    "The tallest bar is"
  }

  rise = peak.height.minus(mode.before)
  fall = peak.height.minus(mode.after)
  Step {
    heading: if count > 1 { "Construct mode {index + 1} of {count}" } else { "Construct the mode" },
    ink: :mode,
    lines: [
      :prose(
        "{subject} {range(peak.left, peak.right)}. Join each top corner to the top of the "
          + "neighbour opposite, and go down from where the lines cross."
      ),
      :prose("The bar starts at L, is w wide, and stands a and b above its neighbours."),
      equals("a", "{operand(peak.height)} − {operand(mode.before)} = {exact(rise)}"),
      equals("b", "{operand(peak.height)} − {operand(mode.after)} = {exact(fall)}"),
      :equation([:run("Mode")], [:run("L +"), :over("a", "a + b"), :run("× w")]),
      :equation(
        [],
        [
          :run("{operand(peak.left)} +"),
          :over(operand(rise), "{operand(rise)} + {operand(fall)}"),
          :run("× {operand(peak.width())}"),
        ],
      ),
      :answer("Mode", value_text(data, mode.crossing.x, places)),
    ],
  }
}

pub fn polygon_steps(data: Distribution) -> List<Step> {
  points = Histogram(data).polygon()
  var midpoints: List<Line> = [:prose("Plot the height of each bar at the middle of its class.")]
  for i, class in data.classes {
    midpoints.push(plotting("({operand(class.lower)} + {operand(class.upper)}) ÷ 2", points[i + 1]))
  }

  first = data.first()
  last = data.last()
  ends: List<Line> = [
    :prose("Add an empty class at each end, as wide as its neighbour, and join up the points."),
    plotting("{operand(first.midpoint())} − {operand(first.width())}", points[0]),
    plotting("{operand(last.midpoint())} + {operand(last.width())}", points[points.size - 1]),
  ]
  [
    Step { heading: "Find the midpoints", lines: midpoints },
    Step { heading: "Close the polygon", lines: ends },
  ]
}

fn plotting(formula: Str, point: Point) -> Line {
  equals(formula, "{exact(point.x)}, so plot ({exact(point.x)}, {exact(point.y)})")
}

pub fn curve_steps(data: Distribution, places: Places?) -> List<Step> {
  readings = Quartile.all.map(quartile => quartiles.read_off(data, quartile))
  var all: List<Step> = [method_step()]
  for i, reading in readings {
    all.push(reading_step(data, Quartile.all[i], reading, places))
  }

  low = readings[0].value
  high = readings[2].value
  all.push(Step {
    heading: "Find the interquartile range",
    lines: [
      equals("Q₃ − Q₁", "{operand(high)} − {operand(low)}"),
      :answer("IQR", value_text(data, high.minus(low), places)),
    ],
  })

  all
}

pub const class_letters =
  "The class that you reach starts at L, is w wide, and has a count of f, with F below it."

pub fn value_formula() -> Line {
  :equation([:run("value")], [:run("L +"), :over("h − F", "f"), :run("× w")])
}

fn method_step() -> Step {
  Step {
    heading: "Join the running totals with a ruler",
    lines: [
      :prose("Go across at a height h to the rising curve, then down. {class_letters}"),
      value_formula(),
    ],
  }
}

fn reading_step(data: Distribution, quartile: Quartile, reading: Reading, places: Places?) -> Step {
  written = notation(quartile)
  class = reading.class
  height = exact(reading.height)
  crossing = if quartile is :median { " The two curves cross here." } else { "" }
  opening: List<Line> = [
    :prose(
      "h = {written.height} = {height} is reached in {range(class.lower, class.upper)}.{crossing}"
    ),
  ]
  lines = opening + value_lines(data, reading, written.symbol, places)
  Step { heading: "Construct the {written.name}", ink: written.ink, lines }
}

// Works out the value at which the curve reaches a height, and calls it `symbol`.
pub fn value_lines(
  data: Distribution,
  reading: Reading,
  symbol: Str,
  places: Places?,
) -> List<Line> {
  class = reading.class
  var lines: List<Line> = [
    :equation(
      [:run(symbol)],
      [
        :run("{operand(class.lower)} +"),
        :over("{operand(reading.height)} − {class.before}", "{class.count}"),
        :run("× {operand(class.width())}"),
      ],
    ),
    :answer(symbol, value_text(data, reading.value, places)),
  ]
  if reading.level_until(data) is some(end) {
    lines.push(:prose("The curve stays level as far as {exact(end)}. Its first point is taken."))
  }

  lines
}
