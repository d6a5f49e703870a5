// Builds SVG. Every length is in millimetres, and y runs down the page.
import markup
import unicode

pub data Spot { x: F64, y: F64 }

// `role` becomes the element's class, so that it can be found or restyled. A dashed line leaves
// out `skipped_dashes` after each one that it draws.
pub data Pen {
  role: Text,
  color: Text,
  width: F64,
  is_dashed: Bool = false,
  skipped_dashes: Size = 0,
}

// Which part of a text is at its position, and how much of the text is to the right of that.
pub table Anchor | share_after: F64 {
  start          | 1.0
  middle         | 0.5
  end            | 0.0
}

pub data Font { size: F64 = 3.5, color: Text = "#1f2933", is_bold: Bool = false }

// Estimates the width of some text in Arial or Helvetica, erring on the wide side. A few letters
// are wider than this, but only by what the page's margins can take.
pub fn Font.width_of(self, text: Str) -> F64 {
  var ems = 0.0
  for c in text.chars { ems += width_in_ems(c, @is_bold) }
  ems * @size * (if @is_bold { 1.06 } else { 1.0 })
}

fn width_in_ems(c: Char, is_bold: Bool) -> F64 {
  match c {
    ':' | 'f' | 't' if is_bold => 0.31
    'r' if is_bold => 0.36
    ' ' | '.' | ',' | ':' | '/' | 'f' | 'i' | 'j' | 'l' | 't' | 'I' | '\'' => 0.28
    '(' | ')' | '-' | 'r' => 0.34
    '+' | '=' | '−' | '×' | '÷' | '≈' => 0.59
    '@' => 1.02
    'm' | 'M' | 'W' | '%' => 0.9
    'w' | '&' | 'A'..='Z' => 0.73
    '!'..='~' | '–' | '₁' | '₃' => 0.56
    else => most_ems(c)
  }
}

// Any other character may be shown in whichever font has it, so it's given room for the widest of
// its kind.
fn most_ems(c: Char) -> F64 {
  match c {
    // These are whole words or phrases in Arabic, very long dashes, and cuneiform.
    '\u{fdfd}' => 12.0
    '\u{fdf0}'..='\u{fdfc}' | '\u{2e3a}' | '\u{2e3b}' | '\u{12000}'..='\u{1254f}' => 5.0
    _ if unicode.category(c) is :nonspacing_mark | :format => 0.7
    // These are the everyday letters of Latin, Greek, Cyrillic and Hebrew.
    '\u{a0}'..='\u{17f}' | '\u{1e00}'..='\u{1eff}' | '\u{370}'..='\u{45f}'
      | '\u{590}'..='\u{5ff}' => if unicode.is_lower(c) { 0.9 } else { 1.1 }
    // These are Armenian, Thai, Lao and Georgian, and then Chinese, Japanese and Korean.
    '\u{530}'..='\u{58f}' | '\u{e00}'..='\u{eff}' | '\u{10a0}'..='\u{10ff}' => 1.1
    _ if unicode.char_width(c) > 1 and unicode.is_letter(c) => 1.1
    // The scripts with the widest letters, such as Tamil, begin here.
    else => if c < '\u{b80}' { 1.4 } else { 1.75 }
  }
}

// `width` and `height` grow to take in whatever is drawn.
pub type Drawing { parts: List<Html>, pub readonly width: F64, pub readonly height: F64 }

pub fn Drawing.new() -> Drawing { Drawing { parts: [], width: 0.0, height: 0.0 } }

pub fn Drawing.reach(edit self, spot: Spot) {
  @width = max(@width, spot.x)
  @height = max(@height, spot.y)
}

pub fn Drawing.line(edit self, spots: [Spot], pen: Pen) {
  for spot in spots { @reach(spot) }
  dashes = if pen.is_dashed { "1.6 {short(1.0 + 2.6 * F64(pen.skipped_dashes))}" } else { "none" }
  @parts.push("""
    <polyline class="{pen.role}" points="{listed(spots)}" fill="none" stroke="{pen.color}" stroke-width="{pen.width}" stroke-dasharray="{dashes}"/>

    """)
}

pub fn Drawing.shape(edit self, role: Str, spots: [Spot], color: Str, opacity: F64 = 1.0) {
  for spot in spots { @reach(spot) }
  @parts.push("""
    <polygon class="{role}" points="{listed(spots)}" fill="{color}" fill-opacity="{opacity}"/>

    """)
}

// The corners of a rectangle, starting and ending at `from`.
pub fn rectangle(from: Spot, to: Spot) -> List<Spot> {
  [from, Spot { x: from.x, y: to.y }, to, Spot { x: to.x, y: from.y }, from]
}

pub fn Drawing.dot(edit self, at: Spot, radius: F64, color: Str) {
  @reach(at)
  @parts.push("""
    <circle cx="{short(at.x)}" cy="{short(at.y)}" r="{radius}" fill="{color}"/>

    """)
}

// Writes one line of text, with its baseline at `at`.
pub fn Drawing.write(
  edit self,
  role: Str,
  at: Spot,
  text: Str,
  font: Font,
  anchor: Anchor = :start,
) {
  @reach(Spot { x: at.x + font.width_of(text) * anchor.share_after, y: at.y + font.size * 0.25 })
  weight = if font.is_bold { "bold" } else { "normal" }
  @parts.push("""
    <text class="{role}" x="{short(at.x)}" y="{short(at.y)}" font-size="{font.size}" font-weight="{weight}" fill="{font.color}" text-anchor="{anchor.name}">{text}</text>

    """)
}

// Writes text that reads upward, centred on `at`.
pub fn Drawing.write_upward(edit self, role: Str, at: Spot, text: Str, font: Font) {
  var label = Drawing()
  label.write(role, Spot { x: 0.0, y: 0.0 }, text, font, :middle)
  transform = "translate({short(at.x)} {short(at.y)}) rotate(-90)"
  @parts.push("<g transform=\"{transform}\">\n{label.parts}</g>\n")
}

// Draws `other` with its top left corner at `at`.
pub fn Drawing.place(edit self, at: Spot, other: Drawing) {
  @reach(Spot { x: at.x + other.width, y: at.y + other.height })
  transform = "translate({short(at.x)} {short(at.y)})"
  @parts.push("<g transform=\"{transform}\">\n{other.parts}</g>\n")
}

// The whole file. Its size is in real millimetres, so that it prints to scale.
pub fn Drawing.svg(self, title: Str) -> Text {
  width = @width.ceil()
  height = @height.ceil()
  page: Html = """
    <svg xmlns="http://www.w3.org/2000/svg" width="{width}mm" height="{height}mm" viewBox="0 0 {width} {height}" font-family="Arial, Helvetica, 'Liberation Sans', sans-serif" stroke-linejoin="round">
    <title>{title}</title>
    <rect width="{width}" height="{height}" fill="white"/>
    {@parts}</svg>

    """
  page.xml()
}

fn listed(spots: [Spot]) -> Text {
  spots.map(spot => "{short(spot.x)},{short(spot.y)}").join(" ")
}

// This is the only place where a position is rounded, and it's to a thousandth of a millimetre.
fn short(length: F64) -> F64 { (length * 1000.0).round() / 1000.0 }

test "a drawing takes in its parts, and escapes its text" {
  var inner = Drawing(), page = Drawing()
  inner.line([Spot { x: 0.0, y: 0.0 }, Spot { x: 10.0 / 3.0, y: 20.0 }], Pen {
    role: "edge",
    color: "red",
    width: 0.5,
  })

  inner.write("note", Spot { x: 3.0, y: 5.0 }, "a < b & c", Font {}, :end)
  page.place(Spot { x: 5.0, y: 7.0 }, inner)
  svg = page.svg("</title>\u{1}")
  expect svg.contains(`width="9mm" height="27mm" viewBox="0 0 9 27"`)
  expect svg.contains(`points="0,0 3.333,20"`)
  expect svg.contains(">a &lt; b &amp; c</text>")
  expect svg.contains("<title>&lt;/title&gt;\u{fffd}</title>")
}
