// The numbers at the ends of a construction: its value, on a tag under the graph, and its height.
part of constructions

const tag_font = Font { size: 3.3, is_bold: true }
const height_font = Font { size: 3.1, is_bold: true }
const height_spacing = 3.4
const leader_length = 3.5  // of the slanting part, between the axis's numbers and a height

fn tag_slot(x: F64, text: Str) -> Slot {
  Slot { at: x, reach: tag_font.width_of(text) / 2.0 + 1.5 }
}

// The constructions have to go from left to right.
fn write_values(edit graph: Paper, all: [Construction], style: Style) {
  wanted = all.map(each => tag_slot(graph.spot(each.corner).x, each.value))
  centres = spread(wanted, graph.far_corner().x + 4.0)
  y = graph.origin.y
  for i, each in all {
    x = wanted[i].at
    path = [Spot { x, y }, Spot { x, y: y + 5.5 }, Spot { x: centres[i], y: y + 9.0 }]
    pen = Pen { role: "leader", color: each.ink.color, width: 0.2 }
    avoids_number = style is :question and graph.has_number_under(x)
    graph.drawing.line(if avoids_number { path[1..] } else { path[..] }, pen)

    font = Font { ..tag_font, color: each.ink.color }
    graph.drawing.write("tag", Spot { x: centres[i], y: y + 12.3 }, each.value, font, :middle)
  }
}

// Writes each height above its level line, or if there's no room there, beyond its end.
fn write_heights_on_grid(edit graph: Paper, all: [Construction]) {
  for each in all {
    if each.height.is_empty() { continue }

    text = each.height.join(" ")
    font = Font { ..height_font, color: each.ink.color }
    corner = graph.spot(each.corner)
    above = graph.room_for(Spot { x: graph.origin.x + 1.5, y: corner.y - 1.3 }, text, font)
    at = if above.x + font.width_of(text) < corner.x {
      above
    } else {
      graph.room_for(Spot { x: corner.x + 2.5, y: corner.y + 1.0 }, text, font)
    }

    graph.label("height", at, text, font, :start)
  }
}

// The margin that a Paper needs for the heights of these questions.
pub fn margin_for(all: [Construction]) -> F64 {
  widths = all.flat_map(each => each.height).map(line => height_font.width_of(line))
  widths.max().map(width => width + leader_length) else 0.0
}

// Writes the heights from the top down, outside the grid, where nothing that's plotted can be in
// their way. A leader starts beyond any of the axis's numbers that's in its way.
fn write_heights_in_margin(edit graph: Paper, falling: [Construction]) {
  wanted = falling.map(each => Slot {
    at: graph.spot(each.corner).y,
    reach: F64(each.height.size) * height_spacing / 2.0 + 0.6,
  })

  // They stop short of the numbers under the axis, of which a long one may reach into the margin.
  centres = spread(wanted, graph.origin.y + 2.0)
  x = graph.origin.x
  bend = x - graph.widest_number_up() - 2.5
  end = bend - leader_length
  for i, each in falling {
    y = wanted[i].at
    path = [Spot { x, y }, Spot { x: bend, y }, Spot { x: end + 0.7, y: centres[i] }]
    pen = Pen { role: "side-leader", color: each.ink.color, width: 0.2 }
    graph.drawing.line(if graph.has_number_beside(y) { path[1..] } else { path[..] }, pen)

    font = Font { ..height_font, color: each.ink.color }
    first = centres[i] + 1.1 - F64(each.height.size - 1) * height_spacing / 2.0
    for row, line in each.height {
      role = if row == 0 { "height" } else { "estimate" }
      at = Spot { x: end, y: first + F64(row) * height_spacing }
      graph.drawing.write(role, at, line, font, :end)
    }
  }
}

test "a crowd of tags is centred under its constructions" {
  centres = spread([79.0, 80.0, 81.0].map(x => tag_slot(x, "Mode")), 160.0)
  expect (centres[1] - 80.0).abs() < 0.001
}

test "tags never overlap or leave the left edge" (places: List<u8>) {
  wanted = places.sorted().map(x => tag_slot(F64(x), "Mode = {x}"))
  var edge = 0.0
  for i, centre in spread(wanted, 160.0) {
    expect centre - wanted[i].reach >= edge - 0.001
    edge = centre + wanted[i].reach
  }
}
