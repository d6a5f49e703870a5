// These tests run the real main on a simulated machine.
import server/scenarios { CommandResult, main_host, read_file, run_command, write_file }
import ./samples { spring_marks }

const marks = "median: 27.5\n10-19 3\n20-29 5\n30-39 ?\n"

pub const just_totals = "--text --only totals"

pub fn with_tool(scene: fn()) {
  scenarios.run(main, autostart: false, files: [("marks", marks), ("old", "kept")], scene)
}

// Runs the command, which has to succeed, and returns what it printed.
pub fn printed(options: Str, input: Str) -> Text {
  ended = run_command(options, input: input)
  expect ended.exit_code == 0
  ended.stdout
}

test "a table comes from a file or standard input, and is printed or saved" with scenarios {
  with_tool(() => {
    ended = run_command("marks")
    expect ended.stdout.starts_with("<svg ") and ended.stdout.ends_with("</svg>\n")
    expect ended.stdout.contains(">x = 6<") and ended.stdout.contains(">= 27.5<")
    expect run_command("", input: marks) == ended
    expect run_command("marks -o sheet") == CommandResult {}
    expect read_file("sheet") == ended.stdout
  })
}

test "--text prints the working, and --only chooses sections" with scenarios {
  with_tool(() => {
    working = run_command("marks --text --only curves --only histogram").stdout
    expect working.starts_with("1. Find the heights of the bars\n")
    expect working.contains("IQR") and not working.contains("midpoints")
  })
}

const questions = "--text --only questions"

test "percentiles are worked from the finished table" with scenarios {
  with_tool(() => {
    input = "{spring_marks}ask: percentile 90\nask: top 25%\n"
    ended = run_command(questions, input: input)
    expect ended.exit_code == 0
    expect ended.stdout == """
      1. Read the rising curve both ways
         The class that you reach starts at L, is w wide, and has a count of f, with F below it.
         value = L + (h − F) ÷ f × w
         count below = F + (value − L) ÷ w × f

      2. Find percentile 90
         h = 90% of 50 = 45 is reached in 59.5–69.5.
         P90 = 59.5 + (45 − 39) ÷ 9 × 10
         P90 = 397/6 ≈ 66.17

      3. Find where the top 25% begins
         h = 75% of 50 = 37.5 is reached in 49.5–59.5.
         P75 = 49.5 + (37.5 − 28) ÷ 11 × 10
         P75 = 1279/22 ≈ 58.14

      """
  })
}

test "counts are worked in the order asked, and the gap doesn't move a value" with scenarios {
  with_tool(() => {
    input = "ask: below 55\nask: above 39.5\nask: between 35 and 55\nask: below 40\n{spring_marks}"
    ended = run_command(questions, input: input)
    expect ended.exit_code == 0
    expect ended.stdout == """
      1. Read the rising curve both ways
         The class that you reach starts at L, is w wide, and has a count of f, with F below it.
         value = L + (h − F) ÷ f × w
         count below = F + (value − L) ÷ w × f

      2. Count below 55
         55 is in 49.5–59.5.
         Below 55 = 28 + (55 − 49.5) ÷ 10 × 11
         Below 55 = 34.05
         Percentage = 34.05 ÷ 50 × 100
         Percentage = 68.1

      3. Count above 39.5
         39.5 is a boundary, so take its running total.
         Below 39.5 = 16
         Above 39.5 = 50 − 16
         Above 39.5 = 34
         Percentage = 34 ÷ 50 × 100
         Percentage = 68

      4. Count between 35 and 55
         35 is in 29.5–39.5.
         Below 35 = 6 + (35 − 29.5) ÷ 10 × 10
         Below 35 = 11.5
         55 is in 49.5–59.5.
         Below 55 = 28 + (55 − 49.5) ÷ 10 × 11
         Below 55 = 34.05
         Between 35 and 55 = 34.05 − 11.5
         Between 35 and 55 = 22.55
         Percentage = 22.55 ÷ 50 × 100
         Percentage = 45.1

      5. Count below 40
         40 is in 39.5–49.5.
         Below 40 = 16 + (40 − 39.5) ÷ 10 × 12
         Below 40 = 16.6
         Percentage = 16.6 ÷ 50 × 100
         Percentage = 33.2

      """
  })
}

test "questions on a level curve, and on the outer boundaries" with scenarios {
  with_tool(() => {
    input = "0-10 4\n10-20 0\n20-30 6\nask: top 60%\nask: below 15\nAsk: Between 0 and 30\n"
    ended = run_command(questions, input: input)
    expect ended.exit_code == 0
    expect ended.stdout == """
      1. Read the rising curve both ways
         The class that you reach starts at L, is w wide, and has a count of f, with F below it.
         value = L + (h − F) ÷ f × w
         count below = F + (value − L) ÷ w × f

      2. Find where the top 60% begins
         h = 40% of 10 = 4 is reached in 0–10.
         P40 = 0 + (4 − 0) ÷ 4 × 10
         P40 = 10
         The curve stays level as far as 20. Its first point is taken.

      3. Count below 15
         15 is in 10–20.
         Below 15 = 4 + (15 − 10) ÷ 10 × 0
         Below 15 = 4
         Percentage = 4 ÷ 10 × 100
         Percentage = 40

      4. Count between 0 and 30
         0 is a boundary, so take its running total.
         Below 0 = 0
         30 is a boundary, so take its running total.
         Below 30 = 10
         Between 0 and 30 = 10 − 0
         Between 0 and 30 = 10
         Percentage = 10 ÷ 10 × 100
         Percentage = 100

      """
  })
}

test "questions with fractions and negative numbers" with scenarios {
  with_tool(() => {
    input = "-10 to -4 4\n-4 to 2 5\n2-5 2\nask: percentile 100/3\nask: between -8 and 1/3\n"
    ended = run_command(questions, input: input)
    expect ended.exit_code == 0
    expect ended.stdout == """
      1. Read the rising curve both ways
         The class that you reach starts at L, is w wide, and has a count of f, with F below it.
         value = L + (h − F) ÷ f × w
         count below = F + (value − L) ÷ w × f

      2. Find percentile 100/3
         h = (100/3)% of 11 = 11/3 is reached in −10 to −4.
         P(100/3) = (−10) + ((11/3) − 0) ÷ 4 × 6
         P(100/3) = −4.5

      3. Count between −8 and 1/3
         −8 is in −10 to −4.
         Below −8 = 0 + ((−8) − (−10)) ÷ 6 × 4
         Below −8 = 4/3 ≈ 1.33
         1/3 is in −4 to 2.
         Below 1/3 = 4 + ((1/3) − (−4)) ÷ 6 × 5
         Below 1/3 = 137/18 ≈ 7.61
         Between −8 and 1/3 = (137/18) − (4/3)
         Between −8 and 1/3 = 113/18 ≈ 6.28
         Percentage = (113/18) ÷ 11 × 100
         Percentage = 5650/99 ≈ 57.07

      """
  })
}

test "the questions come last, and are numbered on from the sections before" with scenarios {
  with_tool(() => {
    input = "1.5-1.6 3\n1.6-1.9 7\nask: percentile 97.5\nask: above 1.7\n"
    ended = run_command("{questions} --only totals", input: input)
    expect ended.exit_code == 0
    expect ended.stdout == """
      1. Check the class boundaries
         There are no gaps to close, so the limits are already the boundaries.

      2. Add up the counts
         Running totals from the first class give the count below each upper boundary, and from the last class the count above each lower boundary. Both end at 3 + 7.
         N = 10

      3. Read the rising curve both ways
         The class that you reach starts at L, is w wide, and has a count of f, with F below it.
         value = L + (h − F) ÷ f × w
         count below = F + (value − L) ÷ w × f

      4. Find percentile 97.5
         h = 97.5% of 10 = 9.75 is reached in 1.6–1.9.
         P97.5 = 1.6 + (9.75 − 3) ÷ 7 × 0.3
         P97.5 = 529/280 ≈ 1.889

      5. Count above 1.7
         1.7 is in 1.6–1.9.
         Below 1.7 = 3 + (1.7 − 1.6) ÷ 0.3 × 7
         Below 1.7 = 16/3 ≈ 5.33
         Above 1.7 = 10 − (16/3)
         Above 1.7 = 14/3 ≈ 4.67
         Percentage = (14/3) ÷ 10 × 100
         Percentage = 140/3 ≈ 46.67

      """
  })
}

test "a bad question refuses the table, even if its section is left out" with scenarios {
  with_tool(() => {
    options = each(just_totals, questions, "")
    expect run_command(options, input: "{spring_marks}ask: above 90\n") == CommandResult {
      exit_code: 1,
      stderr: "ogive: line 8: 90 is outside the boundaries, which run from 9.5 to 89.5\n",
    }

    expect run_command(options, input: "0-10 4\n10-20 6\nask: percentile 100\n") == CommandResult {
      exit_code: 1,
      stderr: "ogive: line 3: a percentile or a top share has to be above 0 and below 100\n",
    }
  })
}

test "without a question there's no such section, and asking for it is refused" with scenarios {
  with_tool(() => {
    input = "0-10 4\n10-20 6\n"
    expect not run_command("", input: input).stdout.contains("Questions")
    options = each(questions, "--only questions --only curves")
    expect run_command(options, input: input) == CommandResult {
      exit_code: 1,
      stderr: "ogive: the table has no questions. To ask one, add a line such as ask: percentile 90\n",
    }
  })
}

test "a question changes nothing in the other sections" with scenarios {
  with_tool(() => {
    others = "--only totals --only histogram --only polygon --only curves"
    format = each("", "--text")
    expect run_command("{format} {others}", input: "{marks}ask: below 22\n")
      == run_command(format, input: marks)
  })
}

test "the quartiles are rounded, and their range is worked from the exact ones" with scenarios {
  with_tool(() => {
    input = "{spring_marks}places: 1\n"
    ended = run_command("--text --only curves", input: input)
    expect ended.exit_code == 0
    expect ended.stdout == """
      1. Join the running totals with a ruler
         Go across at a height h to the rising curve, then down. The class that you reach starts at L, is w wide, and has a count of f, with F below it.
         value = L + (h − F) ÷ f × w

      2. Construct the lower quartile
         h = N/4 = 12.5 is reached in 29.5–39.5.
         Q₁ = 29.5 + (12.5 − 6) ÷ 10 × 10
         Q₁ = 36

      3. Construct the median
         h = N/2 = 25 is reached in 39.5–49.5. The two curves cross here.
         Median = 39.5 + (25 − 16) ÷ 12 × 10
         Median = 47

      4. Construct the upper quartile
         h = 3N/4 = 37.5 is reached in 49.5–59.5.
         Q₃ = 49.5 + (37.5 − 28) ÷ 11 × 10
         Q₃ ≈ 58.1

      5. Find the interquartile range
         Q₃ − Q₁ = (1279/22) − 36
         IQR ≈ 22.1

      """
  })
}

test "the mode is rounded, and the bars' heights aren't" with scenarios {
  with_tool(() => {
    input = "0-10 4\n10-25 7\n25-30 6\nplaces: 1\n"
    ended = run_command("--text --only histogram --only curves", input: input)
    expect ended.exit_code == 0
    expect ended.stdout == """
      1. Find the heights of the bars
         The widths differ, so height = count ÷ width. Then each bar's area is its count.
         0–10: height = 4 ÷ 10 = 0.4
         10–25: height = 7 ÷ 15 = 7/15 ≈ 0.467
         25–30: height = 6 ÷ 5 = 1.2

      2. Construct the mode
         The tallest bar is 25–30. Join each top corner to the top of the neighbour opposite, and go down from where the lines cross.
         The bar starts at L, is w wide, and stands a and b above its neighbours.
         a = 1.2 − (7/15) = 11/15
         b = 1.2 − 0 = 1.2
         Mode = L + a ÷ (a + b) × w
           = 25 + (11/15) ÷ ((11/15) + 1.2) × 5
         Mode ≈ 26.9

      3. Join the running totals with a ruler
         Go across at a height h to the rising curve, then down. The class that you reach starts at L, is w wide, and has a count of f, with F below it.
         value = L + (h − F) ÷ f × w

      4. Construct the lower quartile
         h = N/4 = 4.25 is reached in 10–25.
         Q₁ = 10 + (4.25 − 4) ÷ 7 × 15
         Q₁ ≈ 10.5

      5. Construct the median
         h = N/2 = 8.5 is reached in 10–25. The two curves cross here.
         Median = 10 + (8.5 − 4) ÷ 7 × 15
         Median ≈ 19.6

      6. Construct the upper quartile
         h = 3N/4 = 12.75 is reached in 25–30.
         Q₃ = 25 + (12.75 − 11) ÷ 6 × 5
         Q₃ ≈ 26.5

      7. Find the interquartile range
         Q₃ − Q₁ = (635/24) − (295/28)
         IQR ≈ 15.9

      """
  })
}

test "a half goes away from zero, and a rounded zero has no sign" with scenarios {
  with_tool(() => {
    input =
      "-10 to 0 5\n0-10 5\nask: percentile 28.75\nask: percentile 49.8\nask: top 0.2%\nplaces: 1\n"
    ended = run_command(questions, input: input)
    expect ended.exit_code == 0
    expect ended.stdout == """
      1. Read the rising curve both ways
         The class that you reach starts at L, is w wide, and has a count of f, with F below it.
         value = L + (h − F) ÷ f × w
         count below = F + (value − L) ÷ w × f

      2. Find percentile 28.75
         h = 28.75% of 10 = 2.875 is reached in −10 to 0.
         P28.75 = (−10) + (2.875 − 0) ÷ 5 × 10
         P28.75 ≈ −4.3

      3. Find percentile 49.8
         h = 49.8% of 10 = 4.98 is reached in −10 to 0.
         P49.8 = (−10) + (4.98 − 0) ÷ 5 × 10
         P49.8 ≈ 0.0

      4. Find where the top 0.2% begins
         h = 99.8% of 10 = 9.98 is reached in 0–10.
         P99.8 = 0 + (9.98 − 5) ÷ 5 × 10
         P99.8 ≈ 10.0

      """
  })
}

test "a count is rounded, and stays exact inside a sum" with scenarios {
  with_tool(() => {
    input = "{spring_marks}ask: percentile 90\nask: between 35 and 55\nplaces: 1\n"
    ended = run_command(questions, input: input)
    expect ended.exit_code == 0
    expect ended.stdout == """
      1. Read the rising curve both ways
         The class that you reach starts at L, is w wide, and has a count of f, with F below it.
         value = L + (h − F) ÷ f × w
         count below = F + (value − L) ÷ w × f

      2. Find percentile 90
         h = 90% of 50 = 45 is reached in 59.5–69.5.
         P90 = 59.5 + (45 − 39) ÷ 9 × 10
         P90 ≈ 66.2

      3. Count between 35 and 55
         35 is in 29.5–39.5.
         Below 35 = 6 + (35 − 29.5) ÷ 10 × 10
         Below 35 = 11.5
         55 is in 49.5–59.5.
         Below 55 = 28 + (55 − 49.5) ÷ 10 × 11
         Below 55 ≈ 34.1
         Between 35 and 55 = 34.05 − 11.5
         Between 35 and 55 ≈ 22.6
         Percentage = 22.55 ÷ 50 × 100
         Percentage = 45.1

      """
  })
}

test "with no places there's no point, and the counts are rounded too" with scenarios {
  with_tool(() => {
    input = "0-10 4\n10-20 6\nask: percentile 10\nask: above 12.5\nPlaces: 0\n"
    ended = run_command(questions, input: input)
    expect ended.exit_code == 0
    expect ended.stdout == """
      1. Read the rising curve both ways
         The class that you reach starts at L, is w wide, and has a count of f, with F below it.
         value = L + (h − F) ÷ f × w
         count below = F + (value − L) ÷ w × f

      2. Find percentile 10
         h = 10% of 10 = 1 is reached in 0–10.
         P10 = 0 + (1 − 0) ÷ 4 × 10
         P10 ≈ 3

      3. Count above 12.5
         12.5 is in 10–20.
         Below 12.5 = 4 + (12.5 − 10) ÷ 10 × 6
         Below 12.5 ≈ 6
         Above 12.5 = 10 − 5.5
         Above 12.5 ≈ 5
         Percentage = 4.5 ÷ 10 × 100
         Percentage = 45

      """
  })
}

test "the places are the same however narrow the classes are" with scenarios {
  with_tool(() => {
    input =
      "1.5-1.6 3\n1.6-1.9 7\nask: percentile 97.5\nask: below 1.55\nask: above 1.7\nplaces: 4\n"
    ended = run_command(questions, input: input)
    expect ended.exit_code == 0
    expect ended.stdout == """
      1. Read the rising curve both ways
         The class that you reach starts at L, is w wide, and has a count of f, with F below it.
         value = L + (h − F) ÷ f × w
         count below = F + (value − L) ÷ w × f

      2. Find percentile 97.5
         h = 97.5% of 10 = 9.75 is reached in 1.6–1.9.
         P97.5 = 1.6 + (9.75 − 3) ÷ 7 × 0.3
         P97.5 ≈ 1.8893

      3. Count below 1.55
         1.55 is in 1.5–1.6.
         Below 1.55 = 0 + (1.55 − 1.5) ÷ 0.1 × 3
         Below 1.55 = 1.5
         Percentage = 1.5 ÷ 10 × 100
         Percentage = 15

      4. Count above 1.7
         1.7 is in 1.6–1.9.
         Below 1.7 = 3 + (1.7 − 1.6) ÷ 0.3 × 7
         Below 1.7 ≈ 5.3333
         Above 1.7 = 10 − (16/3)
         Above 1.7 ≈ 4.6667
         Percentage = (14/3) ÷ 10 × 100
         Percentage ≈ 46.6667

      """
  })
}

test "too many places, or a second places line, refuses the table" with scenarios {
  with_tool(() => {
    expect run_command("--text", input: "0-10 4\n10-20 6\nplaces: 7\n") == CommandResult {
      exit_code: 1,
      stderr: "ogive: line 3: the number of places has to be a whole number from 0 to 6\n",
    }

    expect run_command("--text", input: "places: 1\n0-10 4\n10-20 6\nplaces: 1\n")
      == CommandResult {
        exit_code: 1,
        stderr: "ogive: line 4: the number of places is given twice\n",
      }
  })
}

test "a table that's refused leaves the output file alone" with scenarios {
  with_tool(() => {
    expect run_command("-o old", input: "0-10 1\n5-15 1")
      == CommandResult { exit_code: 1, stderr: "ogive: line 2: 5–15 overlaps 0–10\n" }
    expect read_file("old") == "kept"
  })
}

test "files that can't be read or written" with scenarios {
  with_tool(() => {
    expect run_command("x")
      == CommandResult { exit_code: 2, stderr: "ogive: \"x\": no such file or folder\n" }
    expect run_command("marks -o marks")
      == CommandResult { exit_code: 2, stderr: "ogive: --out would overwrite the table\n" }
    write_file("binary", [u8(0xff)])
    expect run_command("binary")
      == CommandResult { exit_code: 2, stderr: "ogive: the table isn't UTF-8 text\n" }
    expect run_command("marks -o nowhere/sheet").exit_code == 3
  })
}

test "whatever is wrong with the output, and wherever the table is from, it exits with 3"
    with scenarios {
  with_tool(() => {
    main_host().edit_disk(disk => { disk.denied = ["closed"] })
    out = each("nowhere/sheet", "old/sheet", ".", "closed", "n".repeat(300))
    ended = run_command("{each("marks", "")} -o {out}", input: marks)
    expect ended.exit_code == 3 and ended.stderr.starts_with("ogive: can't write the output: ")
  })
}

// Changes one byte of a valid table, or cuts the table off there.
test "a damaged table is worked or refused" (position: u16, new_byte: u8?) {
  var input = concat([marks, each("", "ask: top 25%\nask: between 12 and 100/3\n")])
  index = Int(position) % input.size
  if new_byte is some(byte) { input[index] = byte } else { input.truncate(index) }
  solved = problem.solve(input.utf8_lossy()) catch _ { return }
  chosen = sections.choose(solved, [])
  expect sections.plain_text(solved, chosen).contains("IQR = ")
  expect sheet.svg(solved, chosen).contains(">IQR<")
}
