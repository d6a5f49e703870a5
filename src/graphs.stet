// Draws the graphs, with their ruler constructions.
import ./distribution { Distribution, Point }
import ./drawing { Drawing, Pen, rectangle }
import ./fraction { Fraction, whole }
import ./graph_working { value_text }
import ./histogram { Bar, Histogram }
import ./paper { Axis, Paper, dashed }
import ./scale

// The most centimetres that a graph takes, so that it fits on half a page of squared paper.
const max_across = 16
const max_up = 14

const blue = "#1f5f9e"

fn across_axis(data: Distribution, title: Str, low: Fraction, high: Fraction) -> Axis {
  boundaries = data.rising_curve().map(point => point.x)
  Axis { title, scale: scale.fit_marks(low, high, max_across, boundaries) }
}

fn up_axis(title: Str, high: Fraction) -> Axis {
  Axis { title, scale: scale.fit(whole(0), high, max_up, whole(0)) }
}

fn height_axis(bars: Histogram) -> Axis {
  up_axis(if bars.shows_density { "Frequency density" } else { "Frequency" }, bars.tallest())
}

fn draw_bar(edit sheet: Paper, bar: Bar, opacity: F64) {
  corners = rectangle(
    sheet.spot(Point { x: bar.left, y: whole(0) }),
    sheet.spot(Point { x: bar.right, y: bar.height }),
  )
  sheet.drawing.shape("bar", corners, "#5b9bd5", opacity)
  sheet.drawing.line(corners, Pen { role: "outline", color: blue, width: opacity })
}

pub fn histogram_of(data: Distribution, variable: Str) -> Drawing {
  bars = Histogram(data)
  var sheet =
    Paper(across_axis(data, variable, data.first().lower, data.last().upper), height_axis(bars))
  for bar in bars.bars { draw_bar(edit sheet, bar, 0.35) }

  for mode in bars.modes() {
    Bar { left, right, height } = mode.peak
    pen = dashed("diagonal", :mode)
    sheet.join([Point { x: left, y: mode.before }, Point { x: right, y: height }], pen)
    sheet.join([Point { x: left, y: height }, Point { x: right, y: mode.after }], pen)
    sheet.drop_from(mode.crossing, "Mode = {value_text(data, mode.crossing.x)}", :mode)
  }

  sheet.finish()
}
