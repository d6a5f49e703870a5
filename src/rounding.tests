// Compares a sheet that has a `places` line with the exact one, which the other tests check.
import ./graphs
import ./numerals { Places }
import ./problem
import ./pupil { round_by_hand }
import ./quizzes { Quiz }
import ./ruler { Ruler }
import ./sections { Section }
import ./sheet

fn with_places(quiz: Quiz, places: Places) -> Text { "places: {places}\n{quiz.text()}" }

const result_names: List<Text> = ["Mode", "Q₁", "Median", "Q₃", "IQR", "Below", "Above", "Between"]

// Corrects a line such as "Q₃ = 1279/22 ≈ 58.14" by hand. Any other, such as a sum, is left alone.
fn corrected(line: Str, places: Places) -> Text {
  (name, some(rest)) = line.cut_text(" = ") else return line
  value = numerals.parse(rest.cut_text(" ≈ ").0) else return line

  // A percentile and a percentage both begin with P.
  word = name.trim().cut(' ').0
  if not result_names.has(word) and not word.starts_with("P") { return line }
  "{name} {round_by_hand(value, places)}"
}

test "each result in the working is rounded from its exact value, and nothing else changes" (
  quiz: Quiz,
  places: Places,
) {
  (exact, rounded) = (problem.solve(quiz.text()), problem.solve(with_places(quiz, places)))
  expect sections.plain_text(rounded, Section.all)
    == sections.plain_text(exact, Section.all)
      .split('\n')
      .map(line => corrected(line, places))
      .join("\n")
}

test "a result has the same digits on its graph as in the working" (quiz: Quiz, places: Places) {
  chosen: List<Section> = [:histogram, :curves, :questions]
  before = Ruler.of_table(quiz.text(), chosen)
  after = Ruler.of_table(with_places(quiz, places), chosen)
  results = after.results()
  expect results == before.results().map(result => corrected(result, places))
  expect after.texts("tag") == before.texts("tag").map(tag => corrected(tag, places))
  expect after.texts("tag").all(tag => not tag.has(' ') or results.has(tag))
}

test "a count beside a graph has the digits of its working, and a height h is exact" (
  quiz: Quiz,
  places: Places,
) {
  page = Ruler.of_table(with_places(quiz, places), [:questions])
  results = page.results()
  var expected = List<Text>()
  for i in 0..quiz.asks.size {
    for point in quiz.points(i) {
      if quiz.count(i) is none {
        expected.push(numerals.exact(point.y))
      } else {
        count = round_by_hand(point.y, places)
        expect results.has("Below {numerals.exact(point.x)} {count}")
        expected.push(count.trim_prefix("= "))
      }
    }
  }

  expect page.texts("height").sorted() == expected.sorted() and page.texts("estimate").is_empty()
}

const plotted: List<Text> = [
  "bar", "diagonal", "rising", "falling", "level", "drop", "riser", "arrow",
]

test "nothing is drawn from a rounded number" (quiz: Quiz, places: Places) {
  (exact, rounded) = (quiz.text(), with_places(quiz, places))
  expect sheet.svg(problem.solve(rounded), [:totals, :polygon])
    == sheet.svg(problem.solve(exact), [:totals, :polygon])

  chosen: List<Section> = [:histogram, :curves]
  (before, after) = (Ruler.of_table(exact, chosen), Ruler.of_table(rounded, chosen))
  for role in plotted + ["across", "up", "scale", "height"] {
    expect after.elements(role) == before.elements(role)
  }
}

// These graphs move sideways with the width of their labels, so they're read from their axes.
test "a question's construction isn't drawn from a rounded number" (quiz: Quiz, places: Places) {
  solved = problem.solve(with_places(quiz, places))
  var corners = List.filled_by(quiz.asks.size, i => i).flat_map(i => quiz.points(i)).reversed()
  for graph in graphs.questions_of(solved.data, solved.answers, "Mark", places) {
    drawn = Ruler(graph)
    for level in drawn.values("level") {
      point = corners.pop() else panic("each level line has a question")
      expect drawn.is_at(level[1], point.x, point.y)
    }

    expect ["level", "drop", "riser"].all(role => drawn.is_on_grid(role))
  }

  expect corners.is_empty()
}
