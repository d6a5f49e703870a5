import server/scenarios { CommandResult, run_command }
import ./entry
import ./fraction { whole }
import ./lessons { Lesson }
import ./main { just_totals, with_tool }
import ./problem
import ./pupil
import ./samples { Count, Sample, Width, number, refusal_of, with_count }

// The refusal of a count that works out to `root`, as it is with no suggestion.
fn plain(root: Str) -> Text {
  "the missing count works out to {root}, but it has to be a whole number, 0 or more"
}

const marks = "0-10 5; 10-20 ?; 20-30 18; 30-40 15; 40-50 7"

expect refusal_of("median: 28.33; {marks}")
  == plain("5.012") + ". A count of 5 would give a median of 85/3 ≈ 28.33"

expect refusal_of("median: 29.8; {marks}")
  == plain("−0.28") + ". A count of 0 would give a median of 535/18 ≈ 29.72"

// A half goes up, on either side of 0.
expect refusal_of("median: 26.25; {marks}")
  == plain("12.5") + ". A count of 13 would give a median of 235/9 ≈ 26.11"

expect refusal_of("median: 9.375; 0-10 4; 10-20 4; 20-30 ?")
  == plain("−0.5") + ". A count of 0 would give a median of 10"

// An estimate has more places if a class is narrower than 1, as it does in the working.
expect refusal_of("median: -0.067; -0.2--0.1 1; -0.1-0 3; 0-0.1 ?")
  == plain("−0.02") + ". A count of 0 would give a median of −1/15 ≈ −0.067"

// With `places`, the median to enter is still exact, and the count isn't a result.
expect refusal_of("median: 28.3; {marks}; places: 1")
  == plain("5.12") + ". A count of 5 would give a median of 85/3 ≈ 28.3"

expect refusal_of("median: 27.4; 10-19 3; 20-29 5; 30-39 ?; places: 0")
  == plain("5.9") + ". A count of 6 would give a median of 27.5 ≈ 28"

expect refusal_of("median: 27.4; 10-19 3; 20-29 5; 30-39 ?; places: {each(1, 6)}")
  == plain("5.9") + ". A count of 6 would give a median of 27.5"

// The nearest number is negative.
expect refusal_of("median: 9.37; 0-10 4; 10-20 4; 20-30 ?") == plain("−0.504")

// A count of 0 leaves the curve level, and the median that's suggested is its first point.
expect refusal_of("median: 20.1; 0-10 4; 10-20 ?; 20-30 4")
  == plain("−0.08") + ". A count of 0 would give a median of 10"

test "a count isn't suggested if its median wouldn't find it" {
  // Any count above 0 gives this table a median of 15. In the second, 0 gives no median at all.
  (text, count) = each(("0-10 4\n10-20 ?\n20-30 4", "3.2"), ("0-10 0\n10-20 ?", "0.2"))
  rows = entry.parse(text).rows
  counts = rows.map(row => row.count)
  expect near_miss(boundaries.repair(rows, none), counts, number(count), none) == plain(count)
}

// With no count missing, there's nothing to suggest but the median itself.
expect refusal_of("median: 28.33; {marks.replace("?", "5")}")
  == "these counts have a median of 85/3, not 28.33"

// The lesson's table with every count, and its rows first and in order.
fn in_full(lesson: Lesson) -> Text {
  Lesson { ..lesson, hide: none, is_upside_down: false }.text()
}

// A median that's near the lesson's own, and seldom fits it.
fn nudged_median(lesson: Lesson, nudge: i8) -> Text {
  exact(lesson.quartile(2).plus(lesson.width(0).times(whole(nudge)).over(whole(101))))
}

// Enters the median, and then any that's suggested. Returns whether one was.
fn check_advice(lesson: Lesson, index: Int, median: Str) -> Bool {
  rows = in_full(lesson)
  (opening, rest) = refusal_of(with_count(rows, index, "?", median)).cut_text(", but it has to be")
  suggestion = (rest else return false).cut_text(". A count of ").1
  root = number(opening.trim_prefix("the missing count works out to "))
  expect (suggestion is none) == root.is_below(number("-0.5"))

  [count, written] = (suggestion else return false).split_text(" would give a median of ")
    else panic("a suggestion has a count and a median")
  excess = number(count).minus(root)
  expect number("-0.5").is_below(excess) and not number("0.5").is_below(excess)

  (to_enter, estimate) = written.cut_text(" ≈ ")
  expect (estimate is not none) == to_enter.has('/') and pupil.holds("{to_enter} = {written}")
  solved = problem.solve(with_count(rows, index, "?", to_enter))
  expect "{solved.data.classes[index].count}" == count
  true
}

test "a suggestion has the nearest count, and entering its median finds that count" (
  lesson: Lesson,
  pick: u8,
  nudge: i8,
) {
  _ = check_advice(lesson, Int(pick) % lesson.size(), nudged_median(lesson, nudge))
}

test "places don't change the median that's suggested, and it's accepted with them" (
  lesson: Lesson,
  pick: u8,
  nudge: i8,
  places: Places,
) {
  index = Int(pick) % lesson.size()
  rows = in_full(lesson)
  text = with_count(rows, index, "?", nudged_median(lesson, nudge))
  (_, advice) = refusal_of(text).cut_text(". A count of ")
  (count, some(written)) = (advice else return).cut_text(" would give a median of ")
    else panic("a suggestion has a count and a median")
  to_enter = written.cut(' ').0
  rounded = pupil.round_by_hand(number(to_enter), places)
  expect refusal_of("{text}\nplaces: {places}").cut_text(" would give a median of ").1
    == if rounded.starts_with("≈") { "{to_enter} {rounded}" } else { "{to_enter}" }

  solved = problem.solve("{with_count(rows, index, "?", to_enter)}\nplaces: {places}")
  expect "{solved.data.classes[index].count}" == count
}

// This goes by no message's wording, so it covers any refusal that gives a median.
test "if a refusal rounds a median, it also has one that's accepted as it's written" (
  lesson: Lesson,
  hide: u8?,
  nudge: i8,
  places: Places,
) {
  median = nudged_median(lesson, nudge)
  text = match hide {
    some(pick) => with_count(in_full(lesson), Int(pick) % lesson.size(), "?", "M")
    none => Lesson { ..lesson, hide: none }.text() + "\nmedian: M"
  }

  with_places = "{text}\nplaces: {places}"
  refusal = refusal_of(with_places.replace("M", median))
  if not refusal.contains("≈") { return }

  expect refusal.words().any(word => refusal_of(with_places.replace("M", word)).is_empty())
}

// The median is tried at every eighth of a class. Small counts make halves, empty classes and level
// curves common.
test "in every small table, entering a suggested median finds the nearest count" {
  index = each(0..=2)
  var suggestions = 0
  for first in 0..=3 {
    for second in 0..=3 {
      var classes: List<(Width, Count)> = [(1, first), (1, second)]
      classes.insert(index, (1, 1))
      lesson = Lesson { shape: Sample { start: 0, classes } }
      for eighths in 1..=24 {
        if check_advice(lesson, index, exact(whole(eighths).over(whole(8)))) { suggestions += 1 }
      }
    }
  }

  expect suggestions > 0
}

test "a rounded median is refused, and the one that's suggested is accepted" with scenarios {
  with_tool(() => {
    rows = "0-10 5\n10-20 ?\n20-30 18\n30-40 15\n40-50 7\n"
    (rounded, median, count) =
      each(("28.33", "85/3", 5), ("26.25", "235/9", 13), ("29.8", "535/18", 0))
    ended = run_command(just_totals, input: "median: {rounded}\n{rows}")
    expect ended.exit_code == 1 and ended.stdout == ""
    expect ended.stderr.contains(". A count of {count} would give a median of {median} ≈ ")
    expect run_command(just_totals, input: "median: {median}\n{rows}").stdout
      .contains(" x = {count}\n")
  })
}

test "a wrong median is refused with the exact one, before its rounded value" with scenarios {
  with_tool(() => {
    (rows, given, ending) = each(
      ("10-20 3\n20-30 3\n30-40 5", "28.3", "85/3 ≈ 28.3, not exactly 28.3"),
      ("10-20 3\n20-30 3\n30-40 5", "30", "85/3 ≈ 28.3, not 30"),
      ("0-10 3\n10-20 8\n20-30 2", "15", "14.375 ≈ 14.4, not 15"),
    )
    expect run_command(just_totals, input: "{rows}\nplaces: 1\nmedian: {given}\n")
      == CommandResult { exit_code: 1, stderr: "ogive: these counts have a median of {ending}\n" }
  })
}

test "a median that any count would give is refused" with scenarios {
  with_tool(() => {
    expect run_command("--text", input: "median: 15\n0-10 4\n10-20 ?\n20-30 4\n") == CommandResult {
      exit_code: 1,
      stderr: "ogive: the missing count can't be found, since every count above 0 gives a median "
        + "of 15\n",
    }
  })
}

test "a median at the far end of a level curve is refused, with where it's read" with scenarios {
  with_tool(() => {
    input = "places: 0\nmedian: 19.5\n0-9 4\n10-19 ?\n20-29 4\n"
    expect run_command("--text", input: input) == CommandResult {
      exit_code: 1,
      stderr: "ogive: the missing count works out to 0, but the curve is then level from 9.5 to "
        + "19.5, and the median is read at ≈ 10\n",
    }
  })
}
