// Squared paper with numbered axes, on which a graph is plotted in its own units.
part axes

import ./distribution { Point }
import ./drawing { Anchor, Drawing, Pen, Spot, rectangle }
import ./fraction { Fraction }
import ./lettering { Font }
import ./numerals { exact }
import ./scale { Scale, small_squares }
import ./steps { Ink }
import ./strokes { Stroke, clearance }

const square = 10.0  // millimetres
const caption_height = 7.0

// `origin` is where the axes meet.
pub type Paper {
  across: Axis,
  up: Axis,
  pub readonly origin: Spot,
  plotted: List<Stroke> = [],
  keys: List<(Text, Text)> = [],
  pub drawing: Drawing,
}

// `margin` is left free between the vertical axis's title and its numbers.
pub fn Paper.new(across: Axis, up: Axis, margin: F64 = 0.0) -> Paper {
  left = max(up.widest_number() + 8.0 + margin, across.widest_number() / 2.0)
  origin = Spot { x: left, y: caption_height + up.length() }
  var paper = Paper { across, up, origin, drawing: Drawing() }
  paper.rule_lines(small_squares, Pen { role: "grid", color: "#cfe6ee", width: 0.1 })
  paper.rule_lines(1, Pen { role: "grid", color: "#9cc7d6", width: 0.2 })
  paper
}

pub fn Paper.far_corner(self) -> Spot {
  Spot { x: @origin.x + @across.length(), y: caption_height }
}

fn Paper.rule_lines(edit self, per_square: Int, pen: Pen) {
  far = @far_corner()
  for i in 0..=@across.scale.squares * per_square {
    x = @origin.x + F64(i) * square / F64(per_square)
    @drawing.line([Spot { x, y: @origin.y }, Spot { x, y: far.y }], pen)
  }

  for i in 0..=@up.scale.squares * per_square {
    y = @origin.y - F64(i) * square / F64(per_square)
    @drawing.line([Spot { x: @origin.x, y }, Spot { x: far.x, y }], pen)
  }
}

// Where a point goes. It stays exact until it's a distance along the paper, so values that are
// huge or very close together lose nothing.
pub fn Paper.spot(self, point: Point) -> Spot {
  Spot {
    x: @origin.x + millimetres(@across.scale.position(point.x)),
    y: @origin.y - millimetres(@up.scale.position(point.y)),
  }
}

fn millimetres(squares: Fraction) -> F64 {
  length =
    squares.numerator.divide_to_float(squares.denominator) else panic("a point is on the paper")
  length * square
}

pub fn Paper.join(edit self, spots: [Spot], pen: Pen) {
  @drawing.line(spots, pen)
  for i in 1..spots.size {
    @plotted.push(Stroke { from: spots[i - 1], to: spots[i], radius: pen.width / 2.0 })
  }
}

pub fn Paper.dot(edit self, at: Spot, radius: F64, color: Str) {
  @drawing.dot(at, radius, color)
  @plotted.push(Stroke { from: at, to: at, radius })
}

// The top left and bottom right corners of the patch behind a label.
fn patch_for(at: Spot, text: Str, font: Font, anchor: Anchor) -> (Spot, Spot) {
  width = font.width_of(text)
  right = at.x + width * anchor.share_after
  (
    Spot { x: right - width - 0.3, y: at.y - font.size * 0.85 },
    Spot { x: right + 0.3, y: at.y + font.size * 0.2 },
  )
}

// Returns the first place, going right from `at`, where a label can start and cover nothing that
// has been plotted.
pub fn Paper.room_for(self, at: Spot, text: Str, font: Font) -> Spot {
  (from, to) = patch_for(at, text, font, :start)
  Spot { x: at.x + strokes.shift_to_clear(@plotted, from, to), y: at.y }
}

// Writes on a white patch, so that the grid doesn't run through the text.
pub fn Paper.label(edit self, role: Str, at: Spot, text: Str, font: Font, anchor: Anchor) {
  (from, to) = patch_for(at, text, font, anchor)
  @drawing.shape("patch", rectangle(from, to), "white", 0.9)
  @drawing.write(role, at, text, font, anchor)
}

// Adds a line to the key under the graph.
pub fn Paper.add_key(edit self, name: Str, color: Str) { @keys.push((name, color)) }

// Letters the axes, which have to have been drawn, and adds the key.
pub fn Paper.finish(take self) -> Drawing {
  @write_numbers()
  baseline = @write_titles()
  @write_scale()
  @write_keys(baseline + 6.0)
  @drawing
}

fn Paper.write_keys(edit self, baseline: F64) {
  var x = @origin.x
  for (name, color) in @keys {
    y = baseline - 1.0
    @drawing.line([Spot { x, y }, Spot { x: x + 7.0, y }], Pen { role: "key", color, width: 0.55 })
    @drawing.write("key", Spot { x: x + 8.5, y: baseline }, name, number_font)
    x += number_font.width_of(name) + 14.0
  }
}
