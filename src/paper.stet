// Squared paper with numbered axes, on which a graph is plotted in its own units.
part axes, constructions

import ./distribution { Point }
import ./drawing { Anchor, Drawing, Pen, Spot, rectangle }
import ./fraction { Fraction, whole }
import ./lettering { Font }
import ./numerals { exact }
import ./scale { Scale, small_squares }
import ./slots { Slot, spread }
import ./steps { Ink }
import ./strokes { Stroke, clearance }

const square = 10.0  // millimetres
const caption_height = 7.0
const dash_width = 0.4
const tag_font = Font { size: 3.3, is_bold: true }

// A value that a construction lands on, to be written under the axis at `x`.
data Tag { x: F64, text: Text, ink: Ink }

fn Tag.slot(self) -> Slot { Slot { at: @x, reach: tag_font.width_of(@text) / 2.0 + 1.5 } }

// `origin` is where the axes meet.
pub type Paper {
  across: Axis,
  up: Axis,
  pub readonly origin: Spot,
  plotted: List<Stroke> = [],
  tags: List<Tag> = [],
  keys: List<(Text, Text)> = [],
  pub drawing: Drawing,
}

// `margin` is left free between the vertical axis's title and its numbers.
pub fn Paper.new(across: Axis, up: Axis, margin: F64 = 0.0) -> Paper {
  left = max(up.widest_number() + 8.0 + margin, across.widest_number() / 2.0)
  origin = Spot { x: left, y: caption_height + up.length() }
  var paper = Paper { across, up, origin, drawing: Drawing() }
  paper.rule_lines(small_squares, Pen { role: "grid", color: "#cfe6ee", width: 0.1 })
  paper.rule_lines(1, Pen { role: "grid", color: "#9cc7d6", width: 0.2 })
  paper
}

fn Paper.far_corner(self) -> Spot { Spot { x: @origin.x + @across.length(), y: caption_height } }

fn Paper.rule_lines(edit self, per_square: Int, pen: Pen) {
  far = @far_corner()
  for i in 0..=@across.scale.squares * per_square {
    x = @origin.x + F64(i) * square / F64(per_square)
    @drawing.line([Spot { x, y: @origin.y }, Spot { x, y: far.y }], pen)
  }

  for i in 0..=@up.scale.squares * per_square {
    y = @origin.y - F64(i) * square / F64(per_square)
    @drawing.line([Spot { x: @origin.x, y }, Spot { x: far.x, y }], pen)
  }
}

// Where a point goes. It stays exact until it's a distance along the paper, so values that are
// huge or very close together lose nothing.
pub fn Paper.spot(self, point: Point) -> Spot {
  Spot {
    x: @origin.x + millimetres(@across.scale.position(point.x)),
    y: @origin.y - millimetres(@up.scale.position(point.y)),
  }
}

fn millimetres(squares: Fraction) -> F64 {
  length =
    squares.numerator.divide_to_float(squares.denominator) else panic("a point is on the paper")
  length * square
}

pub fn Paper.join(edit self, points: [Point], pen: Pen) {
  spots = points.map(point => @spot(point))
  @drawing.line(spots, pen)
  for i in 1..spots.size {
    @plotted.push(Stroke { from: spots[i - 1], to: spots[i], radius: pen.width / 2.0 })
  }
}

pub fn Paper.dot(edit self, point: Point, radius: F64, color: Str) {
  at = @spot(point)
  @drawing.dot(at, radius, color)
  @plotted.push(Stroke { from: at, to: at, radius })
}

pub fn dashed(role: Str, ink: Ink, skipped_dashes: Size = 0) -> Pen {
  Pen { role, color: ink.color, width: dash_width, is_dashed: true, skipped_dashes }
}

// Draws a dashed line from `point` down to the axis, and writes `text` under where it lands. These
// have to be added from left to right.
pub fn Paper.drop_from(edit self, point: Point, text: Str, ink: Ink) {
  landing = Point { x: point.x, y: whole(0) }
  @join([point, landing], dashed("drop", ink))
  @dot(point, 0.9, ink.color)
  foot = @spot(landing)
  @drawing.shape("arrow", arrow_down(foot), ink.color)
  @tags.push(Tag { x: foot.x, text, ink })
}

fn arrow_down(tip: Spot) -> List<Spot> {
  [tip, Spot { x: tip.x - 0.9, y: tip.y - 2.4 }, Spot { x: tip.x + 0.9, y: tip.y - 2.4 }]
}

fn arrow_left(tip: Spot) -> List<Spot> {
  [tip, Spot { x: tip.x + 2.4, y: tip.y - 0.9 }, Spot { x: tip.x + 2.4, y: tip.y + 0.9 }]
}

// The top left and bottom right corners of the patch behind a label.
fn patch_for(at: Spot, text: Str, font: Font, anchor: Anchor) -> (Spot, Spot) {
  width = font.width_of(text)
  right = at.x + width * anchor.share_after
  (
    Spot { x: right - width - 0.3, y: at.y - font.size * 0.85 },
    Spot { x: right + 0.3, y: at.y + font.size * 0.2 },
  )
}

// Returns the first place, going right from `at`, where a label can start and cover nothing that
// has been plotted.
pub fn Paper.room_for(self, at: Spot, text: Str, font: Font) -> Spot {
  (from, to) = patch_for(at, text, font, :start)
  Spot { x: at.x + strokes.shift_to_clear(@plotted, from, to), y: at.y }
}

// Writes on a white patch, so that the grid doesn't run through the text.
pub fn Paper.label(edit self, role: Str, at: Spot, text: Str, font: Font, anchor: Anchor) {
  (from, to) = patch_for(at, text, font, anchor)
  @drawing.shape("patch", rectangle(from, to), "white", 0.9)
  @drawing.write(role, at, text, font, anchor)
}

// Adds a line to the key under the graph.
pub fn Paper.add_key(edit self, name: Str, color: Str) { @keys.push((name, color)) }

// Adds the axes and their lettering, over whatever has been plotted. The constructions go over the
// axes, since one may run along them.
pub fn Paper.finish(take self, constructions: [Construction] = []) -> Drawing {
  @draw_axes()
  @construct(constructions)
  @write_tags(@tags, avoids_numbers: false)
  @write_numbers()
  baseline = @write_titles()
  @write_scale()
  @write_keys(baseline + 6.0)
  @drawing
}

fn Paper.write_keys(edit self, baseline: F64) {
  var x = @origin.x
  for (name, color) in @keys {
    y = baseline - 1.0
    @drawing.line([Spot { x, y }, Spot { x: x + 7.0, y }], Pen { role: "key", color, width: 0.55 })
    @drawing.write("key", Spot { x: x + 8.5, y: baseline }, name, number_font)
    x += number_font.width_of(name) + 14.0
  }
}

// The tags have to go from left to right. A leader passes behind the axis's numbers, unless
// `avoids_numbers` is set. Then it starts below any that's in its way.
fn Paper.write_tags(edit self, tags: [Tag], avoids_numbers: Bool) {
  centres = spread(tags.map(tag => tag.slot()), @far_corner().x + 4.0)
  y = @origin.y
  for i, tag in tags {
    x = centres[i]
    pen = Pen { role: "leader", color: tag.ink.color, width: 0.2 }
    path = [Spot { x: tag.x, y }, Spot { x: tag.x, y: y + 5.5 }, Spot { x, y: y + 9.0 }]
    @drawing.line(
      if avoids_numbers and @has_number_under(tag.x) { path[1..] } else { path[..] },
      pen,
    )
    font = Font { ..tag_font, color: tag.ink.color }
    @drawing.write("tag", Spot { x, y: y + 12.3 }, tag.text, font, :middle)
  }
}

test "a crowd of tags is centred under its constructions" {
  centres = spread([79.0, 80.0, 81.0].map(x => Tag { x, text: "Mode", ink: :mode }.slot()), 160.0)
  expect (centres[1] - 80.0).abs() < 0.001
}

test "tags never overlap or leave the left edge" (places: List<u8>) {
  wanted = places.sorted().map(x => Tag { x: F64(x), text: "Mode = {x}", ink: :mode }.slot())
  var edge = 0.0
  for i, centre in spread(wanted, 160.0) {
    expect centre - wanted[i].reach >= edge - 0.001
    edge = centre + wanted[i].reach
  }
}
