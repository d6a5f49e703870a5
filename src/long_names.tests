// Checks that the teacher's own words, which can be of any length, stay on the page.
import ./drawing { Font }
import ./problem
import ./ruler { Ruler }
import ./sections { Section }
import ./sheet

const rows = "0-10 5\n10-20 8\n20-30 6\n30-40 3\nask: below 12\n"

type Graph = Section where it is not :totals

test "a long name without spaces is on the page under every graph" (graph: Graph) {
  name = "Time_taken_to_complete_mathematics_homework_on_an_average_school_night_in_minutes"
  page = Ruler.of_svg(sheet.svg(problem.solve("{rows}variable: {name}"), [graph]))

  // The last of these is the other axis's title.
  titles = page.marks(["axis"])
  lines = titles[..titles.size - 1]
  expect lines.map(line => line.text).join("") == name
  for line in lines { expect Font {}.width_of(line.text) / 2.0 <= line.at.x }
}
