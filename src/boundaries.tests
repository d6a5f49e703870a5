import server/scenarios { CommandResult, run_command }
import ./entry
import ./lessons { Lesson, Precision }
import ./main { just_totals, printed, with_tool }
import ./samples { number }

// Takes classes with spaces between them, and returns their boundaries or the refusal.
fn repaired(classes: Str, setting: Str = "") -> Text {
  entered = entry.parse(classes.words().map(class => "{class} 1\n").join("") + setting)
  boundaries = repair(entered.rows, entered.gap) catch e { return e.message }
  boundaries.values.map(value => exact(value)).join(" ")
}

expect repaired("0-10 10-15 15-40") == "0 10 15 40"
expect repaired("10-19 20-24 25-39") == "9.5 19.5 24.5 39.5"
expect repaired("25-39 10-19 20-24") == "9.5 19.5 24.5 39.5"
expect repaired("1.0-1.4 1.5-1.9") == "0.95 1.45 1.95"
expect repaired("100-190 200-290") == "95 195 295"
expect repaired("0.1 0.3 0.5") == "0 0.2 0.4 0.6"
expect repaired("3-3.5 4-4.5") == "2.75 3.75 4.75"
expect repaired("0 1 2-4") == "−0.5 0.5 1.5 4.5"
expect repaired("10-19") == "10 19"

expect repaired("0-10 5-15") == "line 2: 5–15 overlaps 0–10"
expect repaired("0-10 0-10") == "line 2: 0–10 overlaps 0–10"
expect repaired("0-10 10 10-20") == "line 2: the class 10 has no width"
expect repaired("7") == "line 1: the class 7 has no width"

expect repaired("0-9 20-29 30-39")
  .starts_with("line 2: the gaps differ: 11 between 0–9 and 20–29, but 1 between 20–29 and 30–39")

expect repaired("0-10 10-20 21-30")
  .starts_with("line 2: the gaps differ: 0 between 0–10 and 10–20, but 1 between 10–20 and 21–30")

expect repaired("0-10 20-30").starts_with("line 2: the gap of 10 between 0–10 and 20–30 can't")
expect repaired("1.50-1.54 1.60-1.64").starts_with("line 2: the gap of 0.06 between 1.5–1.54 and")

// Only the class after the gap is too narrow for it, and then only the class before.
expect repaired("1.40-1.54 1.60-1.64").starts_with("line 2: the gap of 0.06 between 1.4–1.54 and")
expect repaired("1.50-1.54 1.60-1.74").starts_with("line 2: the gap of 0.06 between 1.5–1.54 and")

// The wide class is 30 units across, and the other one is `narrow`. The gap is 6.
test "a gap is refused if it's wider than the class on either side of it" {
  unit = each("/1", "/10", "/100")  // The gap is above 1 only in the first of these.
  narrow = each(1..=12)
  (before, after) = each((narrow, 30), (30, narrow))
  found = repaired("0-{before}{unit} {before + 6}{unit}-{before + 6 + after}{unit}")
  expect found.starts_with("line 2: the gap of") == (narrow < 6 or (narrow == 6 and unit == "/1"))
}

test "each whole-number class becomes as wide as the number of values in it" (
  start: i16,
  first: u8,
  second: u8,
  more: List<u8>,
) {
  var classes = "", next = Int(start), expected: List<Text> = [exact(whole(2 * next - 1).half())]
  for extra in [first, second][..] + more {
    classes.add("{next}-{next + extra} ")
    next += Int(extra) + 1
    expected.push(exact(whole(2 * next - 1).half()))
  }

  expect repaired(classes) == expected.join(" ")
}

// The gaps that remain are all the same, so comparing them doesn't give this away. Classes of one
// value are tried above: 0.1, 0.3, 0.5 could be a whole table.
test "a table with every other class left out is refused, whatever its units" (given: Lesson) {
  lesson = Lesson { ..given, has_equal_widths: true, has_gaps: true }
  if lesson.size() < 3 or lesson.limits(0).0 == lesson.limits(0).1 { return }

  var kept = List<Text>()
  for i in 0..lesson.size() by 2 {
    (lower, upper) = lesson.limits(i)
    kept.push("{exact(lower)}–{exact(upper)}")
  }

  gap = exact(lesson.gap().plus(lesson.width(1)))
  expect repaired(kept.join(" "))
    .ends_with("add it with a count of 0. If no class is missing, add the line gap: {gap}")
}

expect repaired("10 20 30")
  == "line 2: the gap of 10 between 10 and 20 can't be repaired. Check the limits, or if a class "
    + "was left out, add it with a count of 0. If no class is missing, add the line gap: 10"

// No setting would help with unequal gaps, even if the first of them looks like a missing class.
expect repaired(each("10 20 40", "10 30 40", "0-9 10-19 30-39")).ends_with("with a count of 0")

test "a gap is suggested just when the table is refused without it and accepted with it" {
  unit = each("/1", "/3", "/10")
  width = each(0, 1, 4, 20)
  first_gap = each(0, 1, 4, 11)
  second_gap = each(0, 1, 4, 11)
  starts = [0, width + first_gap, 2 * width + first_gap + second_gap]
  classes = starts.map(start => "{start}{unit}-{start + width}{unit}").join(" ")
  setting = "gap: {exact(number("{first_gap}{unit}"))}"
  unaided = repaired(classes)
  would_help = unaided.starts_with("line") and not repaired(classes, setting).starts_with("line")
  expect unaided.cut_text("add the line ").1 == if would_help { setting } else { none }
}

// Classes in rising order, each `width` units across, with these gaps between them.
data Spaced { width: Units, gaps: List<Units>, precision: Precision }

type Units = Int where 0 <= it <= 12

fn Spaced.written(self, units: Int) -> Text {
  exact(whole(units * @precision.top).over(whole(@precision.bottom)))
}

fn Spaced.class(self, index: Int) -> Text {
  lower = index * @width + @gaps[..index].sum()
  if @width == 0 { @written(lower) } else { "{@written(lower)}–{@written(lower + @width)}" }
}

fn Spaced.classes(self) -> List<Text> { List.filled_by(@gaps.size + 1, i => @class(i)) }

fn Spaced.gap_named(self, index: Int) -> Text {
  "{@written(@gaps[index])} between {@class(index)} and {@class(index + 1)}"
}

test "if just one gap differs from the rest, the two classes beside it are named" (
  width: Units,
  precision: Precision,
  usual: Units,
  odd: Units,
) {
  if odd == usual { return }

  size = each(2..=5)
  for at in 0..size {
    spaced = Spaced {
      width,
      precision,
      gaps: List.filled_by(size, i => if i == at { odd } else { usual }),
    }

    expect repaired(spaced.classes().join(" ")).contains(spaced.gap_named(at))
    expect repaired(spaced.classes().reversed().join(" ")).contains(spaced.gap_named(at))
  }
}

test "the lowest class whose two gaps differ is named, and only if there is one" (spaced: Spaced) {
  found = repaired(spaced.classes().join(" "))
  if spaced.gaps.find_where(gap => gap != spaced.gaps[0]) is some(class) {
    expect found.starts_with(
      "line {class + 1}: the gaps differ: {spaced.gap_named(class - 1)}, but "
        + "{spaced.gap_named(class)}. "
    )
  } else {
    expect not found.contains("differ")
  }
}

// An overlap comes first, even if it's further on.
expect repaired("0-9 10-20 20-29 25-39") == "line 4: 25–39 overlaps 20–29"

// With a gap that's given, nothing is guessed.
expect repaired("10 20 30", "gap: 10") == "5 15 25 35"
expect repaired("30 10 20", "gap: 10.0") == "5 15 25 35"
expect repaired("0-10 20-30", "gap: 10") == "−5 15 35"
expect repaired("1.50-1.54 1.60-1.64", "gap: 0.06") == "1.47 1.57 1.67"
expect repaired("0 1/3", "gap: 2/6") == "−1/6 1/6 0.5"
expect repaired("0-10 10-15", "gap: {each("0", "-0")}") == "0 10 15"
expect repaired("10-19", "gap: 1") == "9.5 19.5"
expect repaired("10-19", "gap: 0") == "10 19"
expect repaired("7", "gap: 1") == "6.5 7.5"

expect repaired("10-19 25-39", "gap: 1")
  == "line 2: the gap between 10–19 and 25–39 is 6, but you gave a gap of 1"

expect repaired("10-19 20-29", "gap: 0")
  == "line 2: the gap between 10–19 and 20–29 is 1, but you gave a gap of 0"

// The first two that are wrong are named, whatever is wrong further on.
expect repaired("{each("50-59", "35-49")} 29-39 20-29 10-19", "gap: 1")
  == "line 2: the gap between 20–29 and 29–39 is 0, but you gave a gap of 1"

expect repaired("0-10 5-15", "gap: {each(0, 5)}") == "line 2: 5–15 overlaps 0–10"
expect repaired("0-10 10 10-20", "gap: 0") == "line 2: the class 10 has no width"
expect repaired("7", "gap: 0") == "line 1: the class 7 has no width"

test "with the gap given, a row that's dropped from the middle is always noticed" (
  given: Lesson,
  pick: u8,
) {
  lesson = Lesson { ..given, gives_gap: true }
  if lesson.size() < 3 { return }

  var classes = List.filled_by(lesson.size(), i => {
    (lower, upper) = lesson.limits(i)
    "{exact(lower)}–{exact(upper)}"
  })

  dropped = 1 + Int(pick) % (lesson.size() - 2)
  _ = classes.remove(dropped)
  hole = lesson.gap().plus(lesson.width(dropped))
  found = repaired(classes.join(" "), "gap: {exact(lesson.gap())}")
  expect found.starts_with("line {dropped + 1}: the gap between ")
  expect found.ends_with(" is {exact(hole)}, but you gave a gap of {exact(lesson.gap())}")
}

test "a table of midpoints is worked with the gap that's given" with scenarios {
  with_tool(() => {
    expect printed(just_totals, "gap: 10\nmedian: 27.5\n10 4\n20 ?\n30 12\n40 4\n") == """
      1. Repair the class boundaries
         gap = 20 − 10 = 10
         Move every limit outward by half of the gap. For 10:
         lower = 10 − 5 = 5
         upper = 10 + 5 = 15

      2. Find the missing count
         Call it x, so the total is 20 + x. The median, 27.5, is in the class 25–35, and the share of that class below it is:
         share = (27.5 − 25) ÷ 10 = 0.25
         Half of the total lies below the median: the earlier classes, and that share.
         (20 + x) ÷ 2 = 4 + x + 0.25 × 12
         20 + x = 14 + 2x
         x = 6

      3. Add up the counts
         Running totals from the first class give the count below each upper boundary, and from the last class the count above each lower boundary. Both end at 4 + 6 + 12 + 4.
         N = 26

      """
  })
}

test "a table of one class has no subtraction for its gap" with scenarios {
  with_tool(() => {
    expect printed(just_totals, "10-19 7\ngap: 1\n") == """
      1. Repair the class boundaries
         gap = 1
         Move every limit outward by half of the gap. For 10–19:
         lower = 10 − 0.5 = 9.5
         upper = 19 + 0.5 = 19.5

      2. Add up the counts
         Running totals from the first class give the count below each upper boundary, and from the last class the count above each lower boundary. Both end at 7.
         N = 7

      """
  })
}

test "a table without the gap that's given is refused" with scenarios {
  with_tool(() => {
    expect run_command(just_totals, input: "gap: 1\n10-19 3\n25-39 5\n") == CommandResult {
      exit_code: 1,
      stderr: "ogive: line 3: the gap between 10–19 and 25–39 is 6, but you gave a gap of 1\n",
    }
  })
}

test "a mistyped or repeated row is named where the gaps change" with scenarios {
  with_tool(() => {
    (input, gaps) = each(
      (
        "10-19 2\n20-29 3\n30-39 4\n40-50 1\n50-59 2\n",
        "1 between 30–39 and 40–50, but 0 between 40–50 and 50–59",
      ),
      ("0 4\n1 7\n2 9\n3 5\n3 5\n4 1\n", "1 between 2 and 3, but 0 between 3 and 3"),
      (
        "30-39 4\n10-20 2\n40-49 2\n20-29 3\n",
        "0 between 10–20 and 20–29, but 1 between 20–29 and 30–39",
      ),
    )
    expect run_command(just_totals, input: input) == CommandResult {
      exit_code: 1,
      stderr: "ogive: line 4: the gaps differ: {gaps}. Check the limits, or if a class was left "
        + "out, add it with a count of 0\n",
    }
  })
}

test "a gap that only the guess refuses is named in a line to add" with scenarios {
  with_tool(() => {
    input = each("1.40-1.54 3\n1.60-1.64 5\n", "1.50-1.54 3\n1.60-1.74 5\n")
    ended = run_command(just_totals, input: input)
    expect ended.exit_code == 1 and ended.stdout == ""
    expect ended.stderr.ends_with(". If no class is missing, add the line gap: 0.06\n")
    expect run_command(just_totals, input: "{input}gap: 0.06\n").exit_code == 0
  })
}
