// Draws the graphs, with their ruler constructions.
import ./answers { Answer }
import ./constructions { Construction }
import ./curve { Reading }
import ./distribution { Distribution, Point }
import ./drawing { Drawing, Pen, rectangle }
import ./fraction { Fraction, whole }
import ./graph_working { notation, value_text }
import ./histogram { Bar, Histogram, Mode }
import ./numerals { Places, exact }
import ./paper { Axis, Paper }
import ./quartiles { Quartile }
import ./question_working { count_text, inks, symbol }
import ./scale
import ./steps { Ink }

// The most centimetres that a graph takes, so that it fits on A4 with its lettering.
const max_across = 16
const max_up = 13

const blue = "#1f5f9e"
const orange = "#c96a00"

fn across_axis(data: Distribution, title: Str, low: Fraction, high: Fraction) -> Axis {
  boundaries = data.rising_curve().map(point => point.x)
  Axis { title, scale: scale.fit_marks(low, high, max_across, boundaries) }
}

fn up_axis(title: Str, high: Fraction) -> Axis {
  Axis { title, scale: scale.fit(whole(0), high, max_up, whole(0)) }
}

fn height_axis(bars: Histogram) -> Axis {
  up_axis(if bars.shows_density { "Frequency density" } else { "Frequency" }, bars.tallest())
}

fn draw_bar(edit graph: Paper, bar: Bar, opacity: F64) {
  corners = rectangle(
    graph.spot(Point { x: bar.left, y: whole(0) }),
    graph.spot(Point { x: bar.right, y: bar.height }),
  )
  graph.drawing.shape("bar", corners, "#5b9bd5", opacity)
  graph.drawing.line(corners, Pen { role: "outline", color: blue, width: opacity })
}

pub fn histogram_of(data: Distribution, variable: Str, places: Places?) -> Drawing {
  bars = Histogram(data)
  var graph =
    Paper(across_axis(data, variable, data.first().lower, data.last().upper), height_axis(bars))
  for bar in bars.bars { draw_bar(edit graph, bar, 0.35) }
  modes = bars.modes().map(mode => mode_construction(data, mode, places))
  constructions.draw(edit graph, modes, :standard)
  graph.finish()
}

fn mode_construction(data: Distribution, mode: Mode, places: Places?) -> Construction {
  Bar { left, right, height } = mode.peak
  Construction {
    corner: mode.crossing,
    route: :down_from_crossing([
      (Point { x: left, y: mode.before }, Point { x: right, y: height }),
      (Point { x: left, y: height }, Point { x: right, y: mode.after }),
    ]),
    value: "Mode {value_text(data, mode.crossing.x, places).with_sign()}",
    ink: :mode,
  }
}

// Joins the points with straight lines. A smooth curve would move the constructions off the values
// that the arithmetic gives.
fn plot(edit graph: Paper, role: Str, points: [Point], color: Str) {
  spots = points.map(point => graph.spot(point))
  graph.join(spots, Pen { role, color, width: 0.55 })
  for spot in spots { graph.dot(spot, 0.7, color) }
}

pub fn polygon_of(data: Distribution, variable: Str) -> Drawing {
  bars = Histogram(data)
  points = bars.polygon()
  across = across_axis(data, variable, points[0].x, points[points.size - 1].x)
  var graph = Paper(across, height_axis(bars))
  for bar in bars.bars { draw_bar(edit graph, bar, 0.13) }
  plot(edit graph, "polygon", points, blue)
  graph.draw_axes()
  graph.finish()
}

fn curve_axes(data: Distribution, variable: Str) -> (Axis, Axis) {
  (
    across_axis(data, variable, data.first().lower, data.last().upper),
    up_axis("Cumulative frequency", fraction.from_count(data.total)),
  )
}

pub fn curves_of(data: Distribution, variable: Str, places: Places?) -> Drawing {
  (across, up) = curve_axes(data, variable)
  var graph = Paper(across, up)
  plot(edit graph, "falling", data.falling_curve(), orange)
  plot(edit graph, "rising", data.rising_curve(), blue)
  all = Quartile.all.map(quartile => quartile_construction(data, quartile, places))
  constructions.draw(edit graph, all, :standard)
  graph.add_key("rising (less than)", blue)
  graph.add_key("falling (more than)", orange)
  graph.finish()
}

fn quartile_construction(data: Distribution, quartile: Quartile, places: Places?) -> Construction {
  reading = quartiles.read_off(data, quartile)
  written = notation(quartile)
  Construction {
    corner: reading.point(),
    route: :across_and_down,
    value: "{written.symbol} {value_text(data, reading.value, places).with_sign()}",
    height: ["{written.height} = {exact(reading.height)}"],
    ink: written.ink,
  }
}

// Returns as many graphs of the rising curve as it takes to give each answer its own ink.
pub fn questions_of(
  data: Distribution,
  all: [Answer],
  variable: Str,
  places: Places?,
) -> List<Drawing> {
  (across, up) = curve_axes(data, variable)
  all.chunks(inks.size).map(group => {
    var asked = List<Construction>()
    for i, answer in group {
      asked.append(question_constructions(data, answer, inks[i], places))
    }

    var graph = Paper(across, up, constructions.margin_for(asked))
    plot(edit graph, "rising", data.rising_curve(), blue)
    constructions.draw(edit graph, asked, :question)
    graph.add_key("rising (less than)", blue)
    graph.finish()
  })
}

fn question_constructions(
  data: Distribution,
  answer: Answer,
  ink: Ink,
  places: Places?,
) -> List<Construction> {
  match answer {
    :percentile(found) | :top(_, found) => [
      Construction {
        corner: found.reading.point(),
        route: :across_and_down,
        value: "{symbol(found)} {value_text(data, found.reading.value, places).with_sign()}",
        height: [exact(found.reading.height)],
        ink,
      },
    ]
    :below(reading) | :above(reading, _) => [upward(reading, ink, places)]
    :between(low, high, _) => [upward(low, ink, places), upward(high, ink, places)]
  }
}

fn upward(reading: Reading, ink: Ink, places: Places?) -> Construction {
  Construction {
    corner: reading.point(),
    route: :up_and_across,
    value: exact(reading.value),
    height: count_text(reading.height, places).lines(),
    ink,
  }
}
