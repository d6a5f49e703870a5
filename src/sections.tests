// Which sections the command writes, with and without `--only`.
import server/scenarios { CommandResult, run_command }
import ./main { just_questions, just_totals, marks, with_tool }
import ./samples { spring_marks }

test "--text prints the working, and --only chooses sections" with scenarios {
  with_tool(() => {
    working = run_command("marks --text --only curves --only histogram").stdout
    expect working.starts_with("1. Find the heights of the bars\n")
    expect working.contains("IQR") and not working.contains("midpoints")
  })
}

test "a bad question refuses the table, even if its section is left out" with scenarios {
  with_tool(() => {
    options = each(just_totals, just_questions, "")
    expect run_command(options, input: "{spring_marks}ask: above 90\n") == CommandResult {
      exit_code: 1,
      stderr: "ogive: line 8: 90 is outside the boundaries, which run from 9.5 to 89.5\n",
    }

    expect run_command(options, input: "0-10 4\n10-20 6\nask: percentile 100\n") == CommandResult {
      exit_code: 1,
      stderr: "ogive: line 3: a percentile or a top share has to be above 0 and below 100\n",
    }
  })
}

test "without a question there's no such section, and asking for it is refused" with scenarios {
  with_tool(() => {
    input = "0-10 4\n10-20 6\n"
    expect not run_command("", input: input).stdout.contains("Questions")
    options = each(just_questions, "--only questions --only curves")
    expect run_command(options, input: input) == CommandResult {
      exit_code: 1,
      stderr: "ogive: the table has no questions. To ask one, add a line such as ask: percentile 90\n",
    }
  })
}

test "a question changes nothing in the other sections" with scenarios {
  with_tool(() => {
    others = "--only totals --only histogram --only polygon --only curves"
    format = each("", "--text")
    expect run_command("{format} {others}", input: "{marks}ask: below 22\n")
      == run_command(format, input: marks)
  })
}
