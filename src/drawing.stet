// Builds SVG. Every length is in millimetres, and y runs down the page.
import markup
import ./lettering { Font }

pub data Spot { x: F64, y: F64 }

const dash_length = 1.6
const dash_gap = 1.0

// `role` becomes the element's class, so that it can be found or restyled. A dashed line leaves
// out `skipped_dashes` after each one that it draws.
pub data Pen {
  role: Text,
  color: Text,
  width: F64,
  is_dashed: Bool = false,
  skipped_dashes: Size = 0,
}

// Each dash that's left out takes its own gap with it, so the rest stay in step with the dashes of
// a line beneath. That's how both colours show where two lines overlap.
fn Pen.dash_pattern(self) -> Text {
  if not @is_dashed { return "none" }
  "{dash_length} {short(dash_gap + (dash_length + dash_gap) * F64(@skipped_dashes))}"
}

// Which part of a text is at its position, and how much of the text is to the right of that.
pub table Anchor | share_after: F64 {
  start          | 1.0
  middle         | 0.5
  end            | 0.0
}

// `width` and `height` grow to take in whatever is drawn.
pub type Drawing { parts: List<Html>, pub readonly width: F64, pub readonly height: F64 }

pub fn Drawing.new() -> Drawing { Drawing { parts: [], width: 0.0, height: 0.0 } }

pub fn Drawing.reach(edit self, spot: Spot) {
  @width = max(@width, spot.x)
  @height = max(@height, spot.y)
}

pub fn Drawing.line(edit self, spots: [Spot], pen: Pen) {
  for spot in spots { @reach(spot) }
  @parts.push("""
    <polyline class="{pen.role}" points="{listed(spots)}" fill="none" stroke="{pen.color}" stroke-width="{pen.width}" stroke-dasharray="{pen.dash_pattern()}"/>

    """)
}

pub fn Drawing.shape(edit self, role: Str, spots: [Spot], color: Str, opacity: F64 = 1.0) {
  for spot in spots { @reach(spot) }
  @parts.push("""
    <polygon class="{role}" points="{listed(spots)}" fill="{color}" fill-opacity="{opacity}"/>

    """)
}

// The corners of a rectangle, starting and ending at `from`.
pub fn rectangle(from: Spot, to: Spot) -> List<Spot> {
  [from, Spot { x: from.x, y: to.y }, to, Spot { x: to.x, y: from.y }, from]
}

pub fn Drawing.dot(edit self, at: Spot, radius: F64, color: Str) {
  @reach(at)
  @parts.push("""
    <circle cx="{short(at.x)}" cy="{short(at.y)}" r="{radius}" fill="{color}"/>

    """)
}

// Writes one line of text, with its baseline at `at`.
pub fn Drawing.write(
  edit self,
  role: Str,
  at: Spot,
  text: Str,
  font: Font,
  anchor: Anchor = :start,
) {
  @reach(Spot { x: at.x + font.width_of(text) * anchor.share_after, y: at.y + font.size * 0.25 })
  weight = if font.is_bold { "bold" } else { "normal" }
  @parts.push("""
    <text class="{role}" x="{short(at.x)}" y="{short(at.y)}" font-size="{font.size}" font-weight="{weight}" fill="{font.color}" text-anchor="{anchor.name}">{text}</text>

    """)
}

// Writes text that reads upward, centred on `at`.
pub fn Drawing.write_upward(edit self, role: Str, at: Spot, text: Str, font: Font) {
  var label = Drawing()
  label.write(role, Spot { x: 0.0, y: 0.0 }, text, font, :middle)
  transform = "translate({short(at.x)} {short(at.y)}) rotate(-90)"
  @parts.push("<g transform=\"{transform}\">\n{label.parts}</g>\n")
}

// Draws `other` with its top left corner at `at`.
pub fn Drawing.place(edit self, at: Spot, other: Drawing) {
  @reach(Spot { x: at.x + other.width, y: at.y + other.height })
  transform = "translate({short(at.x)} {short(at.y)})"
  @parts.push("<g transform=\"{transform}\">\n{other.parts}</g>\n")
}

// The whole file. Its size is in real millimetres, so that it prints to scale.
pub fn Drawing.svg(self, title: Str) -> Text {
  width = @width.ceil()
  height = @height.ceil()
  page: Html = """
    <svg xmlns="http://www.w3.org/2000/svg" width="{width}mm" height="{height}mm" viewBox="0 0 {width} {height}" font-family="Arial, Helvetica, 'Liberation Sans', sans-serif" stroke-linejoin="round">
    <title>{title}</title>
    <rect width="{width}" height="{height}" fill="white"/>
    {@parts}</svg>

    """
  page.xml()
}

fn listed(spots: [Spot]) -> Text {
  spots.map(spot => "{short(spot.x)},{short(spot.y)}").join(" ")
}

// This is the only place where a position is rounded, and it's to a thousandth of a millimetre.
fn short(length: F64) -> F64 { (length * 1000.0).round() / 1000.0 }

test "a drawing takes in its parts, and escapes its text" {
  var inner = Drawing(), page = Drawing()
  inner.line([Spot { x: 0.0, y: 0.0 }, Spot { x: 10.0 / 3.0, y: 20.0 }], Pen {
    role: "edge",
    color: "red",
    width: 0.5,
  })

  inner.write("note", Spot { x: 3.0, y: 5.0 }, "a < b & c", Font {}, :end)
  page.place(Spot { x: 5.0, y: 7.0 }, inner)
  svg = page.svg("</title>\u{1}")
  expect svg.contains(`width="9mm" height="27mm" viewBox="0 0 9 27"`)
  expect svg.contains(`points="0,0 3.333,20"`)
  expect svg.contains(">a &lt; b &amp; c</text>")
  expect svg.contains("<title>&lt;/title&gt;\u{fffd}</title>")
}
