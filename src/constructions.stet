// The dashed ruler constructions, for a mode, a quartile or one of the teacher's questions.
part construction_labels

import ./distribution { Point }
import ./drawing { Pen, Spot }
import ./lettering { Font }
import ./paper { Paper }
import ./slots { Slot, spread }
import ./steps { Ink }

const dash_width = 0.4
const dot_radius = 0.9

// How a construction gets to its corner, and which axis it lands on.
pub type Route =
  | down_from_crossing(diagonals: List<(Point, Point)>)
  | across_and_down
  | up_and_across

pub data Construction {
  corner: Point,
  route: Route,
  value: Text,              // written under the graph
  height: List<Text> = [],  // the lines of the label for its level line, if it has one
  ink: Ink,
}

// Modes and quartiles are `standard`, and have to be given from left to right. A question can be
// anywhere on the rising curve, even along an axis or on top of another, so it's drawn with more
// care. These are all the differences:
//
//                       standard                    question
//   Its lines           go under the axes           go over them
//   Its dashes          are all drawn               are shared out where lines overlap
//   Its upright line    starts at the corner        starts at the axis
//   Its arrow           is drawn after its dot      is drawn before it
//   Its value's leader  passes behind a number      starts below one that's in its way
//   Its height          is written on the grid      is written in the margin
pub type Style = standard | question

// Draws all of a graph's constructions with their labels, and its axes.
pub fn draw(edit graph: Paper, all: [Construction], style: Style) {
  match style {
    :standard => {
      for each in all { draw_one(edit graph, each, Skips {}, style) }
      write_heights_on_grid(edit graph, all)
      graph.draw_axes()
      write_values(edit graph, all, style)
    }
    :question => {
      graph.draw_axes()
      for i, skips in share_dashes(graph, all) { draw_one(edit graph, all[i], skips, style) }

      // The curve never falls, so from left to right is also from the bottom to the top.
      var rising = copy all
      rising.sort_with((a, b) => a.corner.x.is_below(b.corner.x))
      write_values(edit graph, rising, style)
      write_heights_in_margin(edit graph, rising.reversed())
    }
  }
}

fn draw_one(edit graph: Paper, construction: Construction, skips: Skips, style: Style) {
  Construction { route, ink, .. } = construction
  corner = graph.spot(construction.corner)
  side = Spot { x: graph.origin.x, y: corner.y }
  foot = Spot { x: corner.x, y: graph.origin.y }
  if route is :down_from_crossing(diagonals) {
    for (from, to) in diagonals {
      graph.join([graph.spot(from), graph.spot(to)], dashed("diagonal", ink, 0))
    }
  } else {
    graph.join([side, corner], dashed("level", ink, skips.level))
  }

  (role, arrow) = match route {
    :down_from_crossing(_) | :across_and_down => ("drop", arrow_down(foot))
    :up_and_across => ("riser", arrow_left(side))
  }

  // Both of a question's lines start at their axes, whichever way they're read. That keeps the
  // dashes of overlapping lines in step, so one can't fall across the gaps that another has left.
  upright = if style is :question { [foot, corner] } else { [corner, foot] }
  graph.join(upright, dashed(role, ink, skips.upright))

  if style is :standard { graph.dot(corner, dot_radius, ink.color) }
  graph.drawing.shape("arrow", arrow, ink.color)
  if style is :question { graph.dot(corner, dot_radius, ink.color) }
}

fn dashed(role: Str, ink: Ink, skipped_dashes: Size) -> Pen {
  Pen { role, color: ink.color, width: dash_width, is_dashed: true, skipped_dashes }
}

fn arrow_down(tip: Spot) -> List<Spot> {
  [tip, Spot { x: tip.x - 0.9, y: tip.y - 2.4 }, Spot { x: tip.x + 0.9, y: tip.y - 2.4 }]
}

fn arrow_left(tip: Spot) -> List<Spot> {
  [tip, Spot { x: tip.x + 2.4, y: tip.y - 0.9 }, Spot { x: tip.x + 2.4, y: tip.y + 0.9 }]
}

// How many dashes each of a construction's two lines leaves out, after each one that it draws.
data Skips { level: Size = 0, upright: Size = 0 }

fn share_dashes(graph: Paper, all: [Construction]) -> List<Skips> {
  var levels = List<Track>(), uprights = List<Track>()
  for each in all {
    corner = graph.spot(each.corner)
    levels.push(track_over(levels, corner.y, each.ink))
    uprights.push(track_over(uprights, corner.x, each.ink))
  }

  List.filled_by(all.size, i => Skips {
    level: levels[i].skipped_dashes,
    upright: uprights[i].skipped_dashes,
  })
}

// One of a construction's two lines, which leaves an axis `at` this place on the paper.
data Track { at: F64, ink: Ink, skipped_dashes: Size }

// A line leaves out more dashes than any in another ink that it overlaps, so that they still show.
fn track_over(earlier: [Track], at: F64, ink: Ink) -> Track {
  beneath = earlier.filter(track => track.ink != ink and (track.at - at).abs() < dash_width)
  Track { at, ink, skipped_dashes: beneath.map(track => track.skipped_dashes + 1).max() else 0 }
}
