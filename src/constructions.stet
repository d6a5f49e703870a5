// Constructions that go from one axis to the other, and are labelled at both ends. The labels are
// all outside the grid, where nothing that's plotted can be in their way, however crowded it is.
part of paper

const height_font = Font { size: 3.1, is_bold: true }
const height_spacing = 3.4
const leader_length = 3.5  // of the slanting part, between the axis's numbers and a height

pub type Direction = across_and_down | up_and_across

// A dashed line that turns at `corner`. `value` and `height` are written at its ends, and
// `height` may take more than one line.
pub data Construction {
  corner: Point,
  direction: Direction,
  value: Text,
  height: List<Text>,
  ink: Ink,
}

// The margin that a Paper needs for the heights of these constructions.
pub fn margin_for(all: [Construction]) -> F64 {
  widths = all.flat_map(each => each.height).map(line => height_font.width_of(line))
  widths.max().map(width => width + leader_length) else 0.0
}

// Draws all of a graph's constructions, whose corners have to be on a curve that never falls.
fn Paper.construct(edit self, all: [Construction]) {
  var levels = List<Track>(), uprights = List<Track>()
  for each in all {
    corner = @spot(each.corner)
    level = track_over(levels, corner.y, each.ink)
    upright = track_over(uprights, corner.x, each.ink)
    @draw_construction(each, level, upright)
    levels.push(level)
    uprights.push(upright)
  }

  // From left to right is then also from the bottom to the top.
  var rising = copy all
  rising.sort_with((a, b) => a.corner.x.is_below(b.corner.x))
  tags = rising.map(each => Tag { x: @spot(each.corner).x, text: each.value, ink: each.ink })
  @write_tags(tags, avoids_numbers: true)
  @write_heights(rising.reversed())
}

// One of a construction's two lines, which leaves an axis `at` this place on the paper.
data Track { at: F64, ink: Ink, skipped_dashes: Size }

// A line leaves out more dashes than any in another ink that it overlaps, so that they still show.
fn track_over(earlier: [Track], at: F64, ink: Ink) -> Track {
  beneath = earlier.filter(track => track.ink != ink and (track.at - at).abs() < dash_width)
  Track { at, ink, skipped_dashes: beneath.map(track => track.skipped_dashes + 1).max() else 0 }
}

// Both lines start at their axes, whichever way they're read. That keeps the dashes of overlapping
// lines in step, so one can't fall across the gaps that another has left.
fn Paper.draw_construction(edit self, construction: Construction, level: Track, upright: Track) {
  Construction { corner, direction, ink, .. } = construction
  side = Point { x: @across.scale.start, y: corner.y }
  foot = Point { x: corner.x, y: whole(0) }
  (role, arrow) = match direction {
    :across_and_down => ("drop", arrow_down(@spot(foot)))
    :up_and_across => ("riser", arrow_left(@spot(side)))
  }

  @join([side, corner], dashed("level", ink, level.skipped_dashes))
  @join([foot, corner], dashed(role, ink, upright.skipped_dashes))
  @drawing.shape("arrow", arrow, ink.color)
  @dot(corner, 0.9, ink.color)
}

// Writes the heights in the margin, from the top down. A leader starts beyond any of the axis's
// numbers that's in its way.
fn Paper.write_heights(edit self, falling: [Construction]) {
  wanted = falling.map(each => Slot {
    at: @spot(each.corner).y,
    reach: F64(each.height.size) * height_spacing / 2.0 + 0.6,
  })

  // They stop short of the numbers under the axis, of which a long one may reach into the margin.
  centres = spread(wanted, @origin.y + 2.0)
  bend = @origin.x - @up.widest_number() - 2.5
  end = bend - leader_length
  for i, each in falling {
    y = wanted[i].at
    path = [Spot { x: @origin.x, y }, Spot { x: bend, y }, Spot { x: end + 0.7, y: centres[i] }]
    pen = Pen { role: "side-leader", color: each.ink.color, width: 0.2 }
    @drawing.line(if @has_number_beside(y) { path[1..] } else { path[..] }, pen)

    lines = each.height
    font = Font { ..height_font, color: each.ink.color }
    first = centres[i] + 1.1 - F64(lines.size - 1) * height_spacing / 2.0
    for row, line in lines {
      role = if row == 0 { "height" } else { "estimate" }
      @drawing.write(role, Spot { x: end, y: first + F64(row) * height_spacing }, line, font, :end)
    }
  }
}
