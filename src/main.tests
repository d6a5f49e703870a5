// Files, exit codes and `--out`. These tests run the real main on a simulated machine, and so do
// those of other subjects that call `with_tool`.
import server/scenarios { CommandResult, main_host, read_file, run_command, write_file }

pub const marks = "median: 27.5\n10-19 3\n20-29 5\n30-39 ?\n"

pub const just_totals = "--text --only totals"
pub const just_questions = "--text --only questions"

pub fn with_tool(scene: fn()) {
  scenarios.run(main, autostart: false, files: [("marks", marks), ("old", "kept")], scene)
}

// Runs the command, which has to succeed, and returns what it printed.
pub fn printed(options: Str, input: Str) -> Text {
  ended = run_command(options, input: input)
  expect ended.exit_code == 0
  ended.stdout
}

test "a table comes from a file or standard input, and is printed or saved" with scenarios {
  with_tool(() => {
    ended = run_command("marks")
    expect ended.stdout.starts_with("<svg ") and ended.stdout.ends_with("</svg>\n")
    expect ended.stdout.contains(">x = 6<") and ended.stdout.contains(">= 27.5<")
    expect run_command("", input: marks) == ended
    expect run_command("marks -o sheet") == CommandResult {}
    expect read_file("sheet") == ended.stdout
  })
}

const example: [u8] = embed "../examples/marks.txt"

test "the example in README.md saves its sheet, and prints its working" with scenarios {
  with_tool(() => {
    write_file("marks.txt", example)
    expect run_command("marks.txt --out marks.svg") == CommandResult {}
    expect read_file("marks.svg") is some(svg) and svg.contains(">x = 12<")
    expect printed("marks.txt --text --only curves", "") == """
      1. Join the running totals with a ruler
         Go across at a height h to the rising curve, then down. The class that you reach starts at L, is w wide, and has a count of f, with F below it.
         value = L + (h − F) ÷ f × w

      2. Construct the lower quartile
         h = N/4 = 12.5 is reached in 29.5–39.5.
         Q₁ = 29.5 + (12.5 − 6) ÷ 10 × 10
         Q₁ = 36

      3. Construct the median
         h = N/2 = 25 is reached in 39.5–49.5. The two curves cross here.
         Median = 39.5 + (25 − 16) ÷ 12 × 10
         Median = 47

      4. Construct the upper quartile
         h = 3N/4 = 37.5 is reached in 49.5–59.5.
         Q₃ = 49.5 + (37.5 − 28) ÷ 11 × 10
         Q₃ = 1279/22 ≈ 58.14

      5. Find the interquartile range
         Q₃ − Q₁ = (1279/22) − 36
         IQR = 487/22 ≈ 22.14

      """
  })
}

const three_classes = "10-19 3\n20-29 5\n30-39 6\n"

test "--out that names the table is refused, and the table is kept" with scenarios {
  with_tool(() => {
    write_file("marks.txt", three_classes)
    expect run_command("marks.txt --out marks.txt")
      == CommandResult { exit_code: 2, stderr: "ogive: --out would overwrite the table\n" }
    expect read_file("marks.txt") == three_classes
  })
}

test "--text with --out saves the working that would have been printed" with scenarios {
  with_tool(() => {
    write_file("marks.txt", three_classes)
    expect run_command("marks.txt --text --out working.txt") == CommandResult {}
    expect read_file("working.txt") == printed("marks.txt --text", "")
  })
}

test "a table that's refused leaves the output file alone" with scenarios {
  with_tool(() => {
    expect run_command("-o old", input: "0-10 1\n5-15 1")
      == CommandResult { exit_code: 1, stderr: "ogive: line 2: 5–15 overlaps 0–10\n" }
    expect read_file("old") == "kept"
  })
}

test "a file that can't be read, or is the table, exits with 2, and a failed write with 3"
    with scenarios {
  with_tool(() => {
    expect run_command("x")
      == CommandResult { exit_code: 2, stderr: "ogive: \"x\": no such file or folder\n" }
    expect run_command("marks -o marks")
      == CommandResult { exit_code: 2, stderr: "ogive: --out would overwrite the table\n" }
    write_file("binary", [u8(0xff)])
    expect run_command("binary")
      == CommandResult { exit_code: 2, stderr: "ogive: the table isn't UTF-8 text\n" }
    expect run_command("marks -o nowhere/sheet").exit_code == 3
  })
}

test "output that can't be written exits with 3, wherever the table is from" with scenarios {
  with_tool(() => {
    main_host().edit_disk(disk => { disk.denied = ["closed"] })
    out = each("nowhere/sheet", "old/sheet", ".", "closed", "n".repeat(300))
    ended = run_command("{each("marks", "")} -o {out}", input: marks)
    expect ended.exit_code == 3 and ended.stderr.starts_with("ogive: can't write the output: ")
  })
}

// Changes one byte of a valid table, or cuts the table off there.
test "a damaged table is worked or refused" (position: u16, new_byte: u8?) {
  var input = concat([marks, each("", "ask: top 25%\nask: between 12 and 100/3\n")])
  index = Int(position) % input.size
  if new_byte is some(byte) { input[index] = byte } else { input.truncate(index) }
  solved = problem.solve(input.utf8_lossy()) catch _ { return }
  chosen = sections.choose(solved, [])
  expect sections.plain_text(solved, chosen).contains("IQR = ")
  expect sheet.svg(solved, chosen).contains(">IQR<")
}
