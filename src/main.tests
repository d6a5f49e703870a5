// These tests run the real main on a simulated machine.
import server/scenarios { CommandResult, main_host, read_file, run_command, write_file }

const marks = "median: 27.5\n10-19 3\n20-29 5\n30-39 ?\n"

fn with_tool(scene: fn()) {
  scenarios.run(main, autostart: false, files: [("marks", marks), ("old", "kept")], scene)
}

test "a table comes from a file or standard input, and is printed or saved" with scenarios {
  with_tool(() => {
    printed = run_command("marks")
    expect printed.stdout.starts_with("<svg ") and printed.stdout.ends_with("</svg>\n")
    expect printed.stdout.contains(">x = 6<") and printed.stdout.contains(">= 27.5<")
    expect run_command("", input: marks) == printed
    expect run_command("marks -o sheet") == CommandResult {}
    expect read_file("sheet") == printed.stdout
  })
}

test "--text prints the working, and --only chooses sections" with scenarios {
  with_tool(() => {
    printed = run_command("marks --text --only curves --only histogram").stdout
    expect printed.starts_with("1. Find the heights of the bars\n")
    expect printed.contains("IQR") and not printed.contains("midpoints")
  })
}

const totals = "--text --only totals"

test "a table of midpoints is worked with the gap that's given" with scenarios {
  with_tool(() => {
    ended = run_command(totals, input: "gap: 10\nmedian: 27.5\n10 4\n20 ?\n30 12\n40 4\n")
    expect ended.exit_code == 0
    expect ended.stdout == """
      1. Repair the class boundaries
         gap = 20 − 10 = 10
         Move every limit outward by half of the gap. For 10:
         lower = 10 − 5 = 5
         upper = 10 + 5 = 15

      2. Find the missing count
         Call it x, so the total is 20 + x. The median, 27.5, is in the class 25–35, and the share of that class below it is:
         share = (27.5 − 25) ÷ 10 = 0.25
         Half of the total lies below the median: the earlier classes, and that share.
         (20 + x) ÷ 2 = 4 + x + 0.25 × 12
         20 + x = 14 + 2x
         x = 6

      3. Add up the counts
         Running totals from the first class give the count below each upper boundary, and from the last class the count above each lower boundary. Both end at 4 + 6 + 12 + 4.
         N = 26

      """
  })
}

test "a table of one class has no subtraction for its gap" with scenarios {
  with_tool(() => {
    ended = run_command(totals, input: "10-19 7\ngap: 1\n")
    expect ended.exit_code == 0
    expect ended.stdout == """
      1. Repair the class boundaries
         gap = 1
         Move every limit outward by half of the gap. For 10–19:
         lower = 10 − 0.5 = 9.5
         upper = 19 + 0.5 = 19.5

      2. Add up the counts
         Running totals from the first class give the count below each upper boundary, and from the last class the count above each lower boundary. Both end at 7.
         N = 7

      """
  })
}

test "a table without the gap that's given is refused" with scenarios {
  with_tool(() => {
    expect run_command(totals, input: "gap: 1\n10-19 3\n25-39 5\n") == CommandResult {
      exit_code: 1,
      stderr: "ogive: line 3: the gap between 10–19 and 25–39 is 6, but you gave a gap of 1\n",
    }
  })
}

test "a gap that only the guess refuses is named in a line to add" with scenarios {
  with_tool(() => {
    input = each("1.40-1.54 3\n1.60-1.64 5\n", "1.50-1.54 3\n1.60-1.74 5\n")
    ended = run_command(totals, input: input)
    expect ended.exit_code == 1 and ended.stdout == ""
    expect ended.stderr.ends_with(". If no class is missing, add the line gap: 0.06\n")
    expect run_command(totals, input: "{input}gap: 0.06\n").exit_code == 0
  })
}

test "a rounded median is refused, and the one that's suggested is accepted" with scenarios {
  with_tool(() => {
    rows = "0-10 5\n10-20 ?\n20-30 18\n30-40 15\n40-50 7\n"
    (rounded, median, count) =
      each(("28.33", "85/3", 5), ("26.25", "235/9", 13), ("29.8", "535/18", 0))
    ended = run_command(totals, input: "median: {rounded}\n{rows}")
    expect ended.exit_code == 1 and ended.stdout == ""
    expect ended.stderr.contains(". A count of {count} would give a median of {median} ≈ ")
    expect run_command(totals, input: "median: {median}\n{rows}").stdout.contains(" x = {count}\n")
  })
}

test "a table that's refused leaves the output file alone" with scenarios {
  with_tool(() => {
    expect run_command("-o old", input: "0-10 1\n5-15 1")
      == CommandResult { exit_code: 1, stderr: "ogive: line 2: 5–15 overlaps 0–10\n" }
    expect read_file("old") == "kept"
  })
}

test "files that can't be read or written" with scenarios {
  with_tool(() => {
    expect run_command("x")
      == CommandResult { exit_code: 2, stderr: "ogive: \"x\": no such file or folder\n" }
    expect run_command("marks -o marks")
      == CommandResult { exit_code: 2, stderr: "ogive: --out would overwrite the table\n" }
    write_file("binary", [u8(0xff)])
    expect run_command("binary")
      == CommandResult { exit_code: 2, stderr: "ogive: the table isn't UTF-8 text\n" }
    expect run_command("marks -o nowhere/sheet").exit_code == 3
  })
}

test "whatever is wrong with the output, and wherever the table is from, it exits with 3"
    with scenarios {
  with_tool(() => {
    main_host().edit_disk(disk => { disk.denied = ["closed"] })
    out = each("nowhere/sheet", "old/sheet", ".", "closed", "n".repeat(300))
    ended = run_command("{each("marks", "")} -o {out}", input: marks)
    expect ended.exit_code == 3 and ended.stderr.starts_with("ogive: can't write the output: ")
  })
}

// Changes one byte of a valid table, or cuts the table off there.
test "a damaged table is worked or refused" (position: u16, new_byte: u8?) {
  var input = copy marks.bytes
  index = Int(position) % input.size
  if new_byte is some(byte) { input[index] = byte } else { input.truncate(index) }
  solved = problem.solve(input.utf8_lossy()) catch _ { return }
  expect sections.plain_text(solved, Section.all).contains("IQR = ")
  expect sheet.svg(solved, Section.all).contains(">IQR<")
}
