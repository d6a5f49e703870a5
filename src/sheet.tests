import ./lessons { Lesson }
import ./problem
import ./quizzes { Quiz, short_quiz }
import ./ruler { Mark, Ruler }
import ./samples { spring_marks }
import ./sections

test "the values under the graphs are the answers in the working beside them" (lesson: Lesson) {
  page = Ruler.of_table(lesson.text(), [:histogram, :curves])
  var answers = page.results()
  expect answers.pop() is some(last) and last.starts_with("IQR = ")
  expect page.texts("tag") == answers
}

test "a sheet is as wide as A4 on its side, and numbers its steps straight through" {
  solved = problem.solve("title: Marks\n10-19 3\n20-29 5\n30-39 4")
  text = svg(solved, sections.choose(solved, []))
  expect text.contains(` width="297mm" `) and text.contains(`viewBox="0 0 297 `)
  expect Ruler.of_svg(text).texts("title") == ["Marks"]
  expect Ruler.of_svg(text).texts("step").join(" ") == "1 2 3 4 5 6 7 8 9 10 11"
}

// Turns each built-up fraction into one piece of text, which is at its bar.
fn with_fractions_read(marks: [Mark]) -> List<Mark> {
  var pieces = List<Mark>(), i = 0
  while i < marks.size {
    if marks[i..] is [top, bar, bottom, ..] and top.role == "term" and bar.role == "rule" {
      expect top.at.y < bar.at.y < bottom.at.y and bar.at.x < top.at.x and top.at.x == bottom.at.x
      parts = [top.text, bottom.text].map(part => if part.has(' ') { "({part})" } else { part })
      pieces.push(Mark { ..bar, text: parts.join(" ÷ ") })
      i += 3
    } else {
      if marks[i].role != "rule" { pieces.push(marks[i]) }
      i += 1
    }
  }

  pieces
}

test "the sheet's working reads the same as the plain text" (lesson: Lesson, section: Section) {
  page = Ruler.of_lesson(lesson, section)
  roles = ["section", "step", "heading", "prose", "term", "rule", "name", "answer"]
  pieces = with_fractions_read(page.marks(roles))
  expect pieces[0].text == section.heading

  // Each piece is to the right of the one before, or on a lower line.
  for i in 2..pieces.size {
    (from, to) = (pieces[i - 1].at, pieces[i].at)
    expect to.y - from.y > 3.0 or (to.x > from.x and (to.y - from.y).abs() < 1.5)
  }

  words = pieces[1..].map(piece => if piece.role == "step" { "{piece.text}." } else { piece.text })
  expect words.join(" ")
    == sections.plain_text(problem.solve(short_quiz(lesson).text()), [section])
      .words()
      .list()
      .join(" ")
}

test "each cell on the sheet is in its own row, under its own heading" (lesson: Lesson) {
  page = Ruler.of_lesson(lesson, :totals)
  columns = table_working.columns(problem.solve(lesson.text()))
  drawn = page.marks(["header", "cell"]).sorted_by(mark => (mark.at.x, mark.at.y))
  stacks = drawn.chunks_by(mark => mark.at.x)
  expect stacks.size == columns.size
  for i, column in columns {
    headings: List<Text> = [column.heading.0, column.heading.1]
    expect stacks[i].map(mark => mark.text) == headings + column.cells
    expect stacks[i].map(mark => mark.at.y) == stacks[0].map(mark => mark.at.y)
  }

  for row in 1..stacks[0].size { expect stacks[0][row].at.y - stacks[0][row - 1].at.y > 3.5 }
}

test "each section has its working beside its figure, and they're all on the page" (
  lesson: Lesson,
) {
  page = Ruler.of_table(short_quiz(lesson).text(), Section.all)
  figure_roles = [
    "cell", "grid", "across", "up", "tag", "height", "estimate", "scale", "axis", "key",
  ]
  working_roles = ["step", "heading", "prose", "term", "name", "answer"]
  marks = page.marks(["section"][..] + figure_roles + working_roles)
  corner = page.page_corner()
  expect page.is_life_size()
  expect marks.all(mark => 0.0 < mark.at.x < corner.x and 0.0 < mark.at.y < corner.y)

  headings = marks.filter(mark => mark.role == "section")
  expect headings.size == Section.all.size
  for i, section in marks[1..].split_where(mark => mark.role == "section") {
    top = headings[i].at.y
    bottom = headings.get(i + 1)?.at.y else corner.y
    expect section.all(mark => top < mark.at.y < bottom)

    first_step = section.first_where(mark => mark.role == "step") else panic("there's working")
    expect first_step.at.y < top + 15.0
    for mark in section {
      expect (mark.at.x < first_step.at.x) == figure_roles.has(mark.role)
    }
  }
}

test "everyday questions fit on A4 beside the widest graph, and are numbered on" {
  asks = [
    "percentile 90",
    "top 25%",
    "below 55",
    "above 39.5",
    each("between 35 and 55", "between 31.1 and 60.5"),
  ]
  solved = problem.solve(spring_marks + asks.map(ask => "ask: {ask}\n").join(""))
  page = Ruler.of_svg(svg(solved, sections.choose(solved, [])))
  expect page.page_corner().x == 297.0
  expect page.texts("section").last() == "Questions from the curve"
  expect page.texts("step") == List.filled_by(18, i => "{i + 1}")
}

test "each question's step is beside its own graph, which has its numbers in its ink" (quiz: Quiz) {
  roles = ["grid", "scale", "key", "tag", "height", "step", "prose", "term", "answer"]
  marks = Ruler.of_table(quiz.text(), [:questions]).marks(roles)

  // In the file, each graph begins with its grid, and is followed by its steps.
  var panels = List<List<Mark>>()
  for i, mark in marks {
    if mark.role == "grid" and (i == 0 or marks[i - 1].role != "grid") { panels.push([]) }
    panels[panels.size - 1].push(mark)
  }

  expect panels.size == quiz.asks.size.ceil_div(3)
  for graph, panel in panels {
    numbers = panel.filter(mark => mark.role == "step")
    asked = List.filled_by(min(3, quiz.asks.size - 3 * graph), i => "{3 * graph + i + 2}")
    expect numbers.map(mark => mark.text) == if graph == 0 { ["1"] + asked } else { asked }
    expect (
      numbers[0].at.y - (panel.first_where(mark => mark.role == "scale")?.at.y else 0.0)
    ).abs() < 1.0
    for mark in panel {
      expect (mark.at.x < numbers[0].at.x) == roles[..5].has(mark.role)
      expect graph == 0 or panels[graph - 1].all(above => above.at.y + 5.0 < mark.at.y)
    }
  }
}

test "a question's labels have the ink and the numbers of its step" (lesson: Lesson) {
  page = Ruler.of_lesson(lesson, :questions)
  inks = page.attributes("heading", "fill")[1..]
  expect page.attributes("level", "stroke") == [inks[0], inks[1], inks[2], inks[2]]

  results = page.results()
  expect page.texts("tag").has(results[0])
  heights = page.marks(["height", "estimate"]).map(mark => mark.text).join(" ").replace(" ≈ ", "≈")
  for result in results.filter(result => result.starts_with("Below ")) {
    (value, height) = result.trim_prefix("Below ").cut_text(" = ")
    expect page.texts("tag").has(value)
      and heights.words().has((height else "").replace(" ≈ ", "≈"))
  }
}

test "a rounded result is written alike under its graph and in the working" {
  text = "{spring_marks}ask: percentile 90\nplaces: 1"
  page = Ruler.of_table(text, [:histogram, :curves, :questions])
  expect page.texts("tag") == ["Mode ≈ 46.2", "Q₁ = 36", "Median = 47", "Q₃ ≈ 58.1", "P90 ≈ 66.2"]
  expect page.texts("answer") == ["≈ 46.2", "= 36", "= 47", "≈ 58.1", "≈ 22.1", "≈ 66.2"]
}
