// Measures a finished SVG as a pupil would, knowing only the numbers that are printed on its axes.
import ./drawing { Anchor, Drawing, Spot, rectangle }
import ./fraction { Fraction }
import ./lessons { Lesson }
import ./lettering { Font }
import ./problem
import ./quizzes { short_quiz }
import ./sections { Section }
import ./sheet

// A section that has a graph.
pub type Graph = Section where it is not :totals

pub type Ruler { svg: Text }

pub fn Ruler.new(graph: Drawing) -> Ruler { Ruler { svg: graph.svg("") } }

pub fn Ruler.of_svg(svg: Str) -> Ruler { Ruler { svg } }

// Takes a table all the way from its text to these sections of the sheet.
pub fn Ruler.of_table(text: Str, chosen: [Section]) -> Ruler {
  Ruler { svg: sheet.svg(problem.solve(text), chosen) }
}

// The lesson only has questions if that section needs them.
pub fn Ruler.of_lesson(lesson: Lesson, section: Section) -> Ruler {
  text = if section is :questions { short_quiz(lesson).text() } else { lesson.text() }
  Ruler.of_table(text, [section])
}

pub fn Ruler.elements(self, role: Str) -> List<Str> {
  @svg.lines().filter(line => line.contains(" class=\"{role}\""))
}

fn between(text: Str, start: Str, end: Str) -> Text {
  rest = text.cut_text(start).1 else panic("no {start} in {text}")
  rest.cut_text(end).0
}

// Reads "−2.5" or "98/3".
pub fn float(text: Str) -> F64 {
  if text.cut('/') is (top, some(bottom)) { return float(top) / float(bottom) }
  text.replace("−", "-").to_float() else panic("not a number: {text}")
}

pub fn Ruler.texts(self, role: Str) -> List<Text> {
  @elements(role).map(element => between(element, ">", "<"))
}

// The results in a page's working, as in "Q₃ ≈ 58.1".
pub fn Ruler.results(self) -> List<Text> {
  (names, values) = (@texts("name"), @texts("answer"))
  List.filled_by(names.size, i => "{names[i]} {values[i]}")
}

pub fn Ruler.attributes(self, role: Str, name: Str) -> List<Text> {
  @elements(role).map(element => between(element, " {name}=\"", "\""))
}

pub fn Ruler.lengths(self, role: Str, name: Str) -> List<F64> {
  @attributes(role, name).map(text => float(text))
}

// A piece of lettering, or a line, which has no text and is at its first point.
pub data Mark { role: Text, at: Spot, text: Text }

// Everything that has one of these roles, in the file's order, and where it is on the whole page.
pub fn Ruler.marks(self, roles: [Str]) -> List<Mark> {
  var found = List<Mark>(), corners: List<Spot> = [Spot { x: 0.0, y: 0.0 }]
  for line in @svg.lines() {
    if follow_groups(edit corners, line) { continue }
    if roles.any(role => line.contains(" class=\"{role}\"")) {
      corner = corners[corners.size - 1]
      is_text = line.starts_with("<text")
      at = if is_text { spot_in(line, "x", "y") } else { points(line)[0] }
      found.push(Mark {
        role: between(line, " class=\"", "\""),
        at: Spot { x: corner.x + at.x, y: corner.y + at.y },
        text: if is_text { between(line, ">", "<").replace("&#39;", "'") } else { "" },
      })
    }
  }

  found
}

// Keeps the place on the page of each group that's open. Returns whether the line opens or closes
// one.
fn follow_groups(edit corners: List<Spot>, line: Str) -> Bool {
  if line == "</g>" {
    _ = corners.pop()
    return true
  }

  if not line.starts_with("<g ") { return false }

  corner = corners[corners.size - 1]
  (x, y) = between(line, "translate(", ")").cut(' ')
  corners.push(Spot { x: corner.x + float(x), y: corner.y + float(y else "") })
  true
}

fn spot_in(element: Str, x: Str, y: Str) -> Spot {
  Spot { x: float(between(element, " {x}=\"", "\"")), y: float(between(element, " {y}=\"", "\"")) }
}

pub fn Ruler.page_corner(self) -> Spot {
  spot_in(@svg.cut('>').0.replace("mm", ""), "width", "height")
}

pub fn Ruler.dots(self) -> List<Spot> {
  @svg.lines().filter(line => line.starts_with("<circle")).map(line => spot_in(line, "cx", "cy"))
}

// Whether the file's units are real millimetres, and its groups are moved but never resized.
pub fn Ruler.is_life_size(self) -> Bool {
  size = "{between(@svg, " width=\"", "mm\"")} {between(@svg, " height=\"", "mm\"")}"
  between(@svg, " viewBox=\"", "\"") == "0 0 {size}"
    and @svg.lines().filter(line => line.contains("transform")).all(line => {
      line.starts_with("<g transform=\"translate(")
        and line.cut(')').1 is some(rest)
        and (rest == "\">" or rest == " rotate(-90)\">")
    })
}

// Returns what a millimetre stands for on an axis, and the value where the axes meet.
fn Ruler.scale_of(self, role: Str, attribute: Str) -> (F64, F64) {
  values = @texts(role).map(text => float(text))
  places = @lengths(role, attribute)
  last = values.size - 1
  ((values[last] - values[0]) / (places[last] - places[0]), values[0])
}

// The corners of each line or shape with this role, in millimetres.
pub fn Ruler.spots(self, role: Str) -> List<List<Spot>> {
  @elements(role).map(element => points(element))
}

fn points(element: Str) -> List<Spot> {
  between(element, "points=\"", "\"").words().map(pair => {
    (x, y) = pair.cut(',')
    Spot { x: float(x), y: float(y else panic("a point has a comma")) }
  })
}

// A straight piece of a line. If it's dashed, `dashes` has the lengths of a dash and a gap.
pub data Trace { from: Spot, to: Spot, color: Text, width: F64, dashes: List<F64> }

// The straight pieces of the lines that have one of these roles, in the order that they're painted.
pub fn Ruler.traces(self, roles: [Str]) -> List<Trace> {
  @svg.lines()
    .filter(line => roles.any(role => line.contains(" class=\"{role}\"")))
    .flat_map(line => {
      spots = points(line)
      List.filled_by(spots.size - 1, i => Trace {
        from: spots[i],
        to: spots[i + 1],
        color: between(line, " stroke=\"", "\""),
        width: float(between(line, " stroke-width=\"", "\"")),
        dashes: between(line, " stroke-dasharray=\"", "\"")
          .words()
          .filter_map(word => word.to_float()),
      })
    })
}

pub fn Trace.length(self) -> F64 { (@to.x - @from.x).hypot(@to.y - @from.y) }

pub fn Trace.paints(self, spot: Spot) -> Bool {
  length = @length()
  if length == 0.0 { return false }

  (dx, dy) = ((@to.x - @from.x) / length, (@to.y - @from.y) / length)
  along = (spot.x - @from.x) * dx + (spot.y - @from.y) * dy
  aside = (spot.x - @from.x) * dy - (spot.y - @from.y) * dx
  if aside.abs() > @width / 2.0 or not (0.0 <= along <= length) { return false }

  [dash, gap] = @dashes else return true
  along - (along / (dash + gap)).floor() * (dash + gap) <= dash
}

// The same, as they'd be read from the axes.
pub fn Ruler.values(self, role: Str) -> List<List<Spot>> {
  origin = @spots("axes")[0][1]
  (x_step, x_start) = @scale_of("across", "x")
  (y_step, y_start) = @scale_of("up", "y")
  @spots(role).map(spots => spots.map(spot => Spot {
    x: x_start + (spot.x - origin.x) * x_step,
    y: y_start + (spot.y - origin.y) * y_step,
  }))
}

// Whether two x values are within a five-hundredth of a millimetre on the paper.
pub fn Ruler.is_near(self, a: F64, b: F64) -> Bool {
  (a - b).abs() <= @scale_of("across", "x").0 / 500.0
}

// Whether two y values are within a thousandth of a millimetre.
pub fn Ruler.is_near_up(self, a: F64, b: F64) -> Bool {
  (a - b).abs() <= @scale_of("up", "y").0.abs() / 1000.0
}

// Whether a spot, as it's read from the axes, is at this point.
pub fn Ruler.is_at(self, spot: Spot, x: Fraction, y: Fraction) -> Bool {
  @is_near(spot.x, to_float(x)) and @is_near_up(spot.y, to_float(y))
}

fn to_float(value: Fraction) -> F64 { float("{value.numerator}/{value.denominator}") }

// Whether a line passes within a five-hundredth of a millimetre of a spot.
pub fn passes(line: [Spot], spot: Spot) -> Bool {
  for i in 1..line.size {
    (a, b) = (line[i - 1], line[i])
    (dx, dy) = (b.x - a.x, b.y - a.y)
    along = (((spot.x - a.x) * dx + (spot.y - a.y) * dy) / (dx * dx + dy * dy)).clamp(0.0, 1.0)
    if (a.x + along * dx - spot.x).hypot(a.y + along * dy - spot.y) <= 0.002 { return true }
  }

  false
}

// Whether each dashed drop goes straight down to the axis, at the value that's printed for it.
pub fn Ruler.drops_land_on_their_tags(self) -> Bool {
  tags = @texts("tag")
  drops = @values("drop")
  tags.size == drops.size and List.filled_by(tags.size, i => i).all(i => {
    [top, foot] = drops[i] else panic("a drop has two ends")
    top.x == foot.x and foot.y == 0.0 and @is_near(foot.x, float(between(tags[i], "= ", " ")))
  })
}

pub fn Ruler.is_on_grid(self, role: Str) -> Bool {
  axes = @spots("axes")[0]
  @spots(role).all(spots => spots.all(spot => {
    axes[0].x <= spot.x <= axes[2].x and axes[0].y <= spot.y <= axes[2].y
  }))
}

// Whether any of the straight line from `a` to `b` is within `margin` of a rectangle. It misses
// only if it's off to one side, or has all four corners on the same side of it.
pub fn touches(a: Spot, b: Spot, corners: [Spot], margin: F64) -> Bool {
  low = Spot { x: corners[0].x - margin, y: corners[0].y - margin }
  high = Spot { x: corners[2].x + margin, y: corners[2].y + margin }
  if max(a.x, b.x) < low.x or min(a.x, b.x) > high.x { return false }
  if max(a.y, b.y) < low.y or min(a.y, b.y) > high.y { return false }

  sides = rectangle(low, high).map(c => (b.x - a.x) * (c.y - a.y) - (b.y - a.y) * (c.x - a.x))
  sides.any(side => side <= 0.0) and sides.any(side => side >= 0.0)
}

pub fn are_apart(a: [Spot], b: [Spot]) -> Bool {
  a[2].x < b[0].x or b[2].x < a[0].x or a[2].y < b[0].y or b[2].y < a[0].y
}

// `box` is a rectangle on the page, from the top of the capitals to the bottom of the brackets.
pub data Label { role: Text, text: Text, box: List<Spot> }

// All of the lettering, as wide as the program estimates it.
pub fn Ruler.lettering(self) -> List<Label> { @lettering_by((font, text) => font.width_of(text)) }

pub fn Ruler.lettering_by(self, width_of: fn(Font, Str) -> F64) -> List<Label> {
  var labels = List<Label>(), corners: List<Spot> = [Spot { x: 0.0, y: 0.0 }], is_upward = false
  for line in @svg.lines() {
    if follow_groups(edit corners, line) { is_upward = line.contains("rotate(-90)") }
    if not line.starts_with("<text") { continue }

    size = float(between(line, "font-size=\"", "\""))
    text = between(line, ">", "<").replace("&amp;", "&")
    width = width_of(Font { size, is_bold: line.contains("\"bold\"") }, text)
    anchor = Anchor.from_name(between(line, "text-anchor=\"", "\"")) else panic("no such anchor")
    at = spot_in(line, "x", "y")
    right = at.x + width * anchor.share_after
    (left, top, bottom) = (right - width, at.y - 0.8 * size, at.y + 0.22 * size)
    Spot { x, y } = corners[corners.size - 1]
    box = if is_upward {
      rectangle(Spot { x: x + top, y: y - right }, Spot { x: x + bottom, y: y - left })
    } else {
      rectangle(Spot { x: x + left, y: y + top }, Spot { x: x + right, y: y + bottom })
    }

    labels.push(Label { role: between(line, " class=\"", "\""), text, box })
  }

  labels
}
