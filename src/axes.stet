// The paper's two axes, with their numbers, titles and scale.
part of paper

const number_font = Font { size: 3.0 }

pub data Axis { title: Text, scale: Scale }

fn Axis.length(self) -> F64 { F64(@scale.squares) * square }

fn Axis.numbers(self) -> List<Text> {
  List.filled_by(@scale.squares + 1, i => exact(@scale.value_at(i)))
}

fn Axis.widest_number(self) -> F64 {
  @numbers().map(text => number_font.width_of(text)).max() else panic("an axis has a start")
}

// The axes cover whatever has been plotted along them so far.
pub fn Paper.draw_axes(edit self) {
  far = @far_corner()
  corner = [Spot { x: @origin.x, y: far.y }, @origin, Spot { x: far.x, y: @origin.y }]
  @drawing.line(corner, Pen { role: "axes", color: Ink.plain.color, width: 0.4 })
}

// The numbers along the axis across, with where they're written. Long ones don't fit under every
// line.
fn Paper.numbers_across(self) -> List<(Spot, Text)> {
  stride =
    ((@across.widest_number() + 1.5) / square).ceil().to_int() else panic("a width is finite")
  var shown = List<(Spot, Text)>()
  for i, text in @across.numbers() {
    if i % stride != 0 { continue }
    shown.push((Spot { x: @origin.x + F64(i) * square, y: @origin.y + 4.4 }, text))
  }

  shown
}

fn Paper.write_numbers(edit self) {
  tick = Pen { role: "tick", color: Ink.plain.color, width: 0.3 }
  for (at, text) in @numbers_across() {
    @drawing.line([Spot { x: at.x, y: @origin.y }, Spot { x: at.x, y: @origin.y + 1.2 }], tick)
    @label("across", at, text, number_font, :middle)
  }

  for i, text in @up.numbers() {
    y = @origin.y - F64(i) * square
    @drawing.line([Spot { x: @origin.x - 1.2, y }, Spot { x: @origin.x, y }], tick)
    @drawing.write("up", Spot { x: @origin.x - 1.8, y: y + 1.0 }, text, number_font, :end)
  }
}

pub fn Paper.has_number_under(self, x: F64) -> Bool {
  @numbers_across().any(((at, text)) => {
    (from, to) = patch_for(at, text, number_font, :middle)
    from.x - clearance <= x <= to.x + clearance
  })
}

// The width of the widest number beside the vertical axis.
pub fn Paper.widest_number_up(self) -> F64 { @up.widest_number() }

// Every centimetre line has a number, which is centred on it.
pub fn Paper.has_number_beside(self, y: F64) -> Bool {
  squares = (@origin.y - y) / square
  (squares - squares.round()).abs() * square < number_font.size / 2.0 + 2.0 * clearance
}

// The title across goes under all that's been drawn. Returns the baseline of its last line.
fn Paper.write_titles(edit self) -> F64 {
  far = @far_corner()
  middle = Spot { x: (@origin.x + far.x) / 2.0, y: (@origin.y + far.y) / 2.0 }
  var baseline = @drawing.height
  for line in lettering.fitted(@across.title, Font {}, @across.length()) {
    baseline += 4.8
    @drawing.write("axis", Spot { x: middle.x, y: baseline }, line, Font {}, :middle)
  }

  @drawing.write_upward("axis", Spot { x: 3.0, y: middle.y }, @up.title, Font {})
  baseline
}

fn Paper.write_scale(edit self) {
  caption = "Scale: 1 cm = {exact(@across.scale.unit.value())} across, "
    + "1 cm = {exact(@up.scale.unit.value())} up"
  @drawing.write("scale", Spot { x: @origin.x, y: 4.0 }, caption, number_font)
}
