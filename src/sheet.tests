import ./lessons { Lesson }
import ./problem
import ./ruler { Mark, Ruler }
import ./sections

test "the values under the graphs are the answers in the working beside them" (lesson: Lesson) {
  page = Ruler.of_svg(svg(problem.solve(lesson.text()), [:histogram, :curves]))
  names = page.texts("name")
  var answers = List.filled_by(names.size, i => "{names[i]} {page.texts("answer")[i]}")
  expect answers.pop() is some(last) and last.starts_with("IQR = ")
  expect page.texts("tag") == answers
}

test "a sheet is as wide as A4 on its side, and numbers its steps straight through" {
  text = svg(problem.solve("title: Marks\n10-19 3\n20-29 5\n30-39 4"), Section.all)
  expect text.contains(` width="297mm" `) and text.contains(`viewBox="0 0 297 `)
  expect Ruler.of_svg(text).texts("title") == ["Marks"]
  expect Ruler.of_svg(text).texts("step").join(" ") == "1 2 3 4 5 6 7 8 9 10 11"
}

// Turns each built-up fraction into one piece of text, which is at its bar.
fn with_fractions_read(marks: [Mark]) -> List<Mark> {
  var pieces = List<Mark>(), i = 0
  while i < marks.size {
    if marks[i..] is [top, bar, bottom, ..] and top.role == "term" and bar.role == "rule" {
      expect top.at.y < bar.at.y < bottom.at.y and bar.at.x < top.at.x and top.at.x == bottom.at.x
      parts = [top.text, bottom.text].map(part => if part.has(' ') { "({part})" } else { part })
      pieces.push(Mark { ..bar, text: parts.join(" ÷ ") })
      i += 3
    } else {
      if marks[i].role != "rule" { pieces.push(marks[i]) }
      i += 1
    }
  }

  pieces
}

test "the sheet's working reads the same as the plain text" (lesson: Lesson, section: Section) {
  page = Ruler.of_lesson(lesson, section)
  roles = ["section", "step", "heading", "prose", "term", "rule", "name", "answer"]
  pieces = with_fractions_read(page.marks(roles))
  expect pieces[0].text == section.heading

  // Each piece is to the right of the one before, or on a lower line.
  for i in 2..pieces.size {
    (from, to) = (pieces[i - 1].at, pieces[i].at)
    expect to.y - from.y > 3.0 or (to.x > from.x and (to.y - from.y).abs() < 1.5)
  }

  words = pieces[1..].map(piece => if piece.role == "step" { "{piece.text}." } else { piece.text })
  expect words.join(" ")
    == sections.plain_text(problem.solve(lesson.text()), [section]).words().list().join(" ")
}

test "each cell on the sheet is in its own row, under its own heading" (lesson: Lesson) {
  page = Ruler.of_lesson(lesson, :totals)
  columns = table_working.columns(problem.solve(lesson.text()))
  drawn = page.marks(["header", "cell"]).sorted_by(mark => (mark.at.x, mark.at.y))
  stacks = drawn.chunks_by(mark => mark.at.x)
  expect stacks.size == columns.size
  for i, column in columns {
    headings: List<Text> = [column.heading.0, column.heading.1]
    expect stacks[i].map(mark => mark.text) == headings + column.cells
    expect stacks[i].map(mark => mark.at.y) == stacks[0].map(mark => mark.at.y)
  }

  for row in 1..stacks[0].size { expect stacks[0][row].at.y - stacks[0][row - 1].at.y > 3.5 }
}

test "each section has its working beside its figure, and they're all on the page" (
  lesson: Lesson,
) {
  page = Ruler.of_svg(svg(problem.solve(lesson.text()), Section.all))
  figure_roles = ["cell", "grid", "across", "up", "tag", "height", "scale", "axis", "key"]
  working_roles = ["step", "heading", "prose", "term", "name", "answer"]
  marks = page.marks(["section"][..] + figure_roles + working_roles)
  corner = page.page_corner()
  expect page.is_life_size()
  expect marks.all(mark => 0.0 < mark.at.x < corner.x and 0.0 < mark.at.y < corner.y)

  headings = marks.filter(mark => mark.role == "section")
  expect headings.size == Section.all.size
  for i, section in marks[1..].split_where(mark => mark.role == "section") {
    top = headings[i].at.y
    bottom = headings.get(i + 1)?.at.y else corner.y
    expect section.all(mark => top < mark.at.y < bottom)

    first_step = section.first_where(mark => mark.role == "step") else panic("there's working")
    expect first_step.at.y < top + 15.0
    for mark in section {
      expect (mark.at.x < first_step.at.x) == figure_roles.has(mark.role)
    }
  }
}
