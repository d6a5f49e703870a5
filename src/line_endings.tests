// Writes the same lines with every mixture of endings, and compares them with plain LF.
import ./entry
import ./problem
import ./quizzes { Quiz }
import ./sections { Section }
import ./sheet

table Ending          | text: Str {
  line_feed           | "\n"
  carriage_return     | "\r"
  both                | "\r\n"
  vertical_tab        | "\u{b}"
  form_feed           | "\u{c}"
  next_line           | "\u{85}"
  line_separator      | "\u{2028}"
  paragraph_separator | "\u{2029}"
}

type Endings = List<Ending> where it.size > 0

// The endings are used in turn, as often as it takes.
fn ended(lines: [Str], endings: Endings) -> Text {
  List.filled_by(lines.size, i => "{lines[i]}{endings[i % endings.size].text}").join("")
}

test "the same lines give the same sheet, whichever endings they have" (
  quiz: Quiz,
  endings: Endings,
) {
  text = "title: Year 9\nvariable: Mark\n{quiz.text()}".replace("\n", "\n# a comment\n")
  expect sheet.svg(problem.solve(ended(text.lines(), endings)), Section.all)
    == sheet.svg(problem.solve(text), Section.all)
}

test "each ending counts as one line, even when there's nothing before the next" {
  (first, second) = (each(Ending.all), each(Ending.all))
  rows = entry.parse("0-10 5{first.text}{second.text}10-20 6").rows
  is_one_ending = first is :carriage_return and second is :line_feed
  expect rows.map(row => row.line_number) == [1, if is_one_ending { 2 } else { 3 }]
}

test "nothing else ends a line" {
  between = each("\t", "\u{0}", "\u{1c}", "\u{1e}", "\u{a0}", "Å", "…", "\u{2027}", "\u{202a}")
  expect entry.parse("title: a{between}b\n0-10 5").title == "a{between}b"
}
