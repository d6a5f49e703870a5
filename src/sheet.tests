import ./lessons { Lesson }
import ./problem
import ./ruler { Ruler }

test "the values under the graphs are the answers in the working beside them" (lesson: Lesson) {
  page = Ruler.of_svg(svg(problem.solve(lesson.text()), [:histogram, :curves]))
  names = page.texts("name")
  var answers = List.filled_by(names.size, i => "{names[i]} {page.texts("answer")[i]}")
  expect answers.pop() is some(last) and last.starts_with("IQR = ")
  expect page.texts("tag") == answers
}

test "a sheet is as wide as A4 on its side, and numbers its steps straight through" {
  text = svg(problem.solve("title: Marks\n10-19 3\n20-29 5\n30-39 4"), Section.all)
  expect text.contains(` width="297mm" `) and text.contains(`viewBox="0 0 297 `)
  expect Ruler.of_svg(text).texts("title") == ["Marks"]
  expect Ruler.of_svg(text).texts("step").join(" ") == "1 2 3 4 5 6 7 8 9 10 11"
}
