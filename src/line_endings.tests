// Writes the same lines with every mixture of endings, and compares them with plain LF.
import server/scenarios { CommandResult, run_command }
import ./entry
import ./main { just_totals, printed, with_tool }
import ./problem
import ./quizzes { Quiz }
import ./sections { Section }
import ./sheet

table Ending          | text: Str {
  line_feed           | "\n"
  carriage_return     | "\r"
  both                | "\r\n"
  vertical_tab        | "\u{b}"
  form_feed           | "\u{c}"
  next_line           | "\u{85}"
  line_separator      | "\u{2028}"
  paragraph_separator | "\u{2029}"
}

type Endings = List<Ending> where it.size > 0

// The endings are used in turn, as often as it takes.
fn ended(lines: [Str], endings: Endings) -> Text {
  List.filled_by(lines.size, i => "{lines[i]}{endings[i % endings.size].text}").join("")
}

test "the same lines give the same sheet, whichever endings they have" (
  quiz: Quiz,
  endings: Endings,
) {
  text = "title: Year 9\nvariable: Mark\n{quiz.text()}".replace("\n", "\n# a comment\n")
  expect sheet.svg(problem.solve(ended(text.lines(), endings)), Section.all)
    == sheet.svg(problem.solve(text), Section.all)
}

test "each ending counts as one line, even when there's nothing before the next" {
  (first, second) = (each(Ending.all), each(Ending.all))
  rows = entry.parse("0-10 5{first.text}{second.text}10-20 6").rows
  is_one_ending = first is :carriage_return and second is :line_feed
  expect rows.map(row => row.line_number) == [1, if is_one_ending { 2 } else { 3 }]
}

test "only the eight endings end a line" {
  between = each("\t", "\u{0}", "\u{1c}", "\u{1e}", "\u{a0}", "Å", "…", "\u{2027}", "\u{202a}")
  expect entry.parse("title: a{between}b\n0-10 5").title == "a{between}b"
}

test "no row is lost after a comment or a title, however its line ends" with scenarios {
  with_tool(() => {
    input = each(
      "# Year 9\r0-10 5\n10-20 6\n20-30 4\n",
      "title: Year 9\u{2028}0-10 5\r10-20 6\r\n# the last\u{b}20-30 4\r",
    )
    expect printed(just_totals, input) == """
      1. Check the class boundaries
         There are no gaps to close, so the limits are already the boundaries.

      2. Add up the counts
         Running totals from the first class give the count below each upper boundary, and from the last class the count above each lower boundary. Both end at 5 + 6 + 4.
         N = 15

      """
  })
}

test "a refusal counts lines that end in different ways" with scenarios {
  with_tool(() => {
    input = "# Year 9\r0-10 5\r\n10-20 6\u{2029}20-30 four\n"
    expect run_command(just_totals, input: input) == CommandResult {
      exit_code: 1,
      stderr: "ogive: line 4: a count has to be a whole number, 0 or more, or ? if it's missing\n",
    }
  })
}
