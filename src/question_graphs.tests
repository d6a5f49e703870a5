// Measures the graphs that answer the teacher's questions.
import ./distribution { Point }
import ./drawing { Spot }
import ./fraction { whole }
import ./graphs
import ./numerals { Places }
import ./problem
import ./pupil { holds }
import ./quizzes { Quiz }
import ./ruler { Ruler, Trace, are_apart, passes, touches }
import ./samples { number }

fn graphs_for(text: Str) -> List<Ruler> {
  solved = problem.solve(text)
  graphs.questions_of(solved.data, solved.answers, "Mark", solved.entry.places)
    .map(graph => Ruler(graph))
}

// What one construction should be. `question` counts from the first on its graph.
data Wanted { question: Int, corner: Point, is_count: Bool }

fn wanted_on(quiz: Quiz, graph: Int) -> List<Wanted> {
  var all = List<Wanted>()
  for i in 3 * graph..min(3 * graph + 3, quiz.asks.size) {
    is_count = quiz.count(i) is not none
    for corner in quiz.points(i) { all.push(Wanted { question: i % 3, corner, is_count }) }
  }

  all
}

test "each graph has the rising curve alone, on the scale of the two curves" (quiz: Quiz) {
  both = Ruler.of_lesson(quiz.lesson, :curves)
  all = graphs_for(quiz.text())
  expect all.size == quiz.asks.size.ceil_div(3)
  for drawn in all {
    for role in ["scale", "across", "up"] { expect drawn.texts(role) == both.texts(role) }
    expect drawn.spots("falling").is_empty() and drawn.spots("rising").size == 1
    for i, spot in drawn.values("rising")[0] {
      expect drawn.is_at(spot, quiz.lesson.boundary(i), whole(quiz.lesson.count_before(i)))
    }
  }
}

test "a construction goes from one axis to the curve, and on to an arrow at the other" (
  quiz: Quiz,
) {
  for graph, drawn in graphs_for(quiz.text()) {
    wanted = wanted_on(quiz, graph)
    origin = drawn.spots("axes")[0][1]
    var drops = drawn.spots("drop").reversed(), risers = drawn.spots("riser").reversed()
    expect drawn.spots("level").size == wanted.size and drawn.spots("arrow").size == wanted.size
    for i, each in wanted {
      level = drawn.spots("level")[i]
      corner = level[1]
      expect drawn.is_at(drawn.values("level")[i][1], each.corner.x, each.corner.y)
      expect passes(drawn.spots("rising")[0], corner) and drawn.dots().has(corner)

      (side, foot) = (Spot { x: origin.x, y: corner.y }, Spot { x: corner.x, y: origin.y })
      arrow = drawn.spots("arrow")[i]
      expect level == [side, corner]
      if each.is_count {
        expect risers.pop() == [foot, corner]
        expect arrow[0] == side and arrow[1..].all(barb => barb.x > side.x + 1.0)
      } else {
        expect drops.pop() == [foot, corner]
        expect arrow[0] == foot and arrow[1..].all(barb => barb.y < foot.y - 1.0)
      }
    }

    expect drops.is_empty() and risers.is_empty()
    for role in ["level", "drop", "riser"] {
      expect drawn.is_on_grid(role) and not drawn.attributes(role, "stroke-dasharray").has("none")
    }
  }
}

test "a construction's ends lead to their own numbers, in an ink that only their question has" (
  quiz: Quiz,
) {
  for graph, drawn in graphs_for(quiz.text()) {
    wanted = wanted_on(quiz, graph)
    inks = drawn.attributes("level", "stroke")
    expect drawn.attributes("arrow", "fill") == inks
    expect drawn.texts("tag").size == wanted.size and drawn.texts("height").size == wanted.size
    for i, each in wanted {
      for j, other in wanted {
        expect (inks[i] == inks[j]) == (each.question == other.question)
      }

      corner = drawn.spots("level")[i][1]
      expect drawn.attributes(if each.is_count { "riser" } else { "drop" }, "stroke").has(inks[i])
      expect List.filled_by(wanted.size, k => k).any(k => {
        leader = drawn.spots("leader")[k]
        drawn.attributes("tag", "fill")[k] == inks[i]
          and leader[0].x == corner.x
          and leader[leader.size - 1].x == drawn.lengths("tag", "x")[k]
          and number(drawn.texts("tag")[k].cut_text(" ≈ ").0.words().last() else "")
            == each.corner.x
      })

      expect List.filled_by(wanted.size, k => k).any(k => {
        leader = drawn.spots("side-leader")[k]
        drawn.attributes("height", "fill")[k] == inks[i]
          and leader[0].y == corner.y
          and (leader[leader.size - 1].y - drawn.lengths("height", "y")[k]).abs() < 1.5
          and number(drawn.texts("height")[k]) == each.corner.y
      })
    }
  }
}

test "a count's estimate is under its fraction" {
  drawn = graphs_for("0-0.3 1\n0.3-0.6 1\nask: above 0.1\nask: percentile 100/3")[0]
  labels = drawn.marks(["height", "estimate", "tag"])
  expect labels.map(mark => mark.text) == ["0.1", "P(100/3) = 0.2", "2/3", "1/3", "≈ 0.33"]
  expect holds("1/3 = {labels[3].text} {labels[4].text}")
  expect labels[4].at.x == labels[3].at.x and 3.0 < labels[4].at.y - labels[3].at.y < 4.0
}

test "a count is rounded beside its graph, and a height h or a value that was asked isn't" {
  drawn = graphs_for("0-0.3 1\n0.3-0.6 1\nask: above 0.25\nask: percentile 100/3\nplaces: 1")[0]
  labels = drawn.marks(["height", "estimate", "tag"])
  expect labels.map(mark => mark.text) == ["P(100/3) = 0.2", "0.25", "≈ 0.8", "2/3"]
}

test "constructions that coincide leave gaps for each other's dashes" {
  drawn = graphs_for("0-10 4\nask: below 5\nask: between 2 and 5\nask: above 5")[0]
  expect drawn.attributes(each("riser", "level"), "stroke-dasharray")
    == ["1.6 1", "1.6 1", "1.6 3.6", "1.6 6.2"]
}

// Returns the colour that's seen at every tenth of a millimetre along a construction's line,
// starting from its axis. The constructions that only cross it are left out.
fn seen_along(drawn: Ruler, line: Trace) -> List<Text> {
  is_level = line.from.y == line.to.y
  painted = if is_level {
    drawn.traces(["rising", "axes", "level"])
  } else {
    drawn.traces(["rising", "axes", "drop", "riser"])
  }

  start = Spot { x: min(line.from.x, line.to.x), y: max(line.from.y, line.to.y) }
  tenths = (10.0 * line.length()).floor().to_int() else panic("a length is finite")
  List.filled_by(tenths, i => {
    far = (F64(i) + 0.5) / 10.0
    spot = if is_level {
      Spot { ..start, x: start.x + far }
    } else {
      Spot { ..start, y: start.y - far }
    }

    painted.last_where(trace => trace.paints(spot))?.color else "white"
  })
}

test "two questions that go across at one height both show there" {
  drawn = graphs_for("0-10 5\n10-30 0\n30-40 15\nask: below 12\nask: below 25")[0]
  levels = drawn.traces(["level"])
  seen = seen_along(drawn, levels[0])
  for level in levels {
    expect seen.count(color => color == level.color) > seen.size / 4
  }
}

// Each line has to show a whole dash within 8 mm of its axis, and then in every 16 mm, where it
// still has to look dashed.
fn expect_every_line_seen(drawn: Ruler) {
  for line in drawn.traces(["level", "drop", "riser"]) {
    seen = seen_along(drawn, line)
    if seen.size >= 80 { expect seen[..80].count(color => color == line.color) >= 15 }
    for end in 160..=seen.size by 20 {
      expect 15 <= seen[end - 160..end].count(color => color == line.color) <= 110
    }
  }
}

test "every construction can be seen all along both of its lines" (quiz: Quiz) {
  for drawn in graphs_for(quiz.text()) { expect_every_line_seen(drawn) }
}

// These are on or beside the level part of a curve, its steep part and its axes.
const close_values: List<Text> = ["0.01", "3", "10", "12", "12.05", "12.1", "25", "30", "30.01"]
const close_percents: List<Text> = ["0.1", "25", "25.2", "25.4", "50", "75"]

type CloseAsk = percentile(u8) | below(u8) | between(u8, u8)

fn CloseAsk.line(self) -> Text {
  last = close_values.size - 1
  match self {
    :percentile(pick) => "ask: percentile {close_percents[Int(pick) % close_percents.size]}"
    :below(pick) => "ask: below {close_values[Int(pick) % close_values.size]}"
    :between(pick, more) => {
      low = Int(pick) % last
      "ask: between {close_values[low]} and {close_values[low + 1 + Int(more) % (last - low)]}"
    }
  }
}

test "questions that share a line, or part of one, or nearly do, can all be seen" (
  asks: [CloseAsk; 3],
) {
  counts = each((250, 0), (250, 4), (0, 0))
  rows = "0-10 {counts.0}\n10-30 {counts.1}\n30-30.01 500\n30.01-40 250\n"
  expect_every_line_seen(graphs_for(rows + asks.map(ask => ask.line()).join("\n"))[0])
}

fn expect_nothing_covered(drawn: Ruler) {
  plotted = ["rising", "level", "drop", "riser", "arrow", "axes", "tick", "leader", "side-leader"]
  lines = plotted.flat_map(role => drawn.spots(role))
  dots = drawn.dots()
  boxes = drawn.lettering().map(label => label.box)
  for index, box in boxes {
    expect box[0].x >= 0.0 and box[0].y >= 0.0
    for other in boxes[..index] { expect are_apart(box, other) }
    for dot in dots { expect not touches(dot, dot, box, 0.9) }
    for line in lines {
      for i in 1..line.size { expect not touches(line[i - 1], line[i], box, 0.2) }
    }
  }
}

test "no label covers another, a line or a point" (quiz: Quiz) {
  for drawn in graphs_for(quiz.text()) { expect_nothing_covered(drawn) }
}

test "no label covers anything when the questions' results are rounded" (
  quiz: Quiz,
  places: Places,
) {
  for drawn in graphs_for("{quiz.text()}\nplaces: {places}") { expect_nothing_covered(drawn) }
}

test "no label covers anything when the questions are the same, close together or at an edge" {
  rows = each(
    "0-30 7\n30-60 20",
    "0-1 900\n1-60 1",
    "0-59 0\n59-60 1",
    "0-30 123456789012\n30-60 7",
    "-1000000000000 to 0 1\n0-60 2",
  )
  question = each(
    "between 0 and 1/7",
    "between 1/7 and 2/7",
    "between 30 and 30.001",
    "between 419/7 and 60",
    "percentile 1/3",
    "percentile 50",
    "top 1/7%",
  )
  expect_nothing_covered(graphs_for(rows + "\nask: {question}".repeat(3))[0])
}
