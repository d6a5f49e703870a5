import ./fraction { whole }
import ./lessons { Lesson }
import ./numerals { exact }
import ./samples { Sample, refusal_of, solving, with_count }

// Returns the finished counts or the refusal.
fn counts(lines: Str) -> Text {
  problem = solving(lines) catch e { return e.message }
  problem.data.classes.map(class => "{class.count}").join(" ")
}

// The missing class is below the median's class, is that class, and is above it.
expect counts("median: 28.5; 0-10 5; 10-20 ?; 20-30 20; 30-40 15; 40-60 12") == "5 8 20 15 12"
expect counts("median: 24; 0-10 5; 10-20 25; 20-30 ?; 30-40 18; 40-50 7") == "5 25 25 18 7"
expect counts("median: 28.5; 0-10 5; 10-20 8; 20-30 20; 30-40 ?; 40-60 12") == "5 8 20 15 12"

// The median is measured against the repaired boundaries.
expect counts("median: 269/12; 10-19 3; 20-24 6; 25-39 ?") == "3 6 4"
expect counts("median: 10; 0-10 4; 10-20 4; 20-30 ?") == "4 4 0"

expect counts("median: 22.42; 10-19 3; 20-24 6; 25-39 ?")
  == "the missing count works out to 4.008, but it has to be a whole number, 0 or more. "
    + "A count of 4 would give a median of 269/12 ≈ 22.42"

expect counts("median: 5; 0-10 4; 10-20 4; 20-30 ?")
  == "the missing count works out to −4, but it has to be a whole number, 0 or more"

expect counts("median: 15; 0-10 4; 10-20 ?; 20-30 4")
  == "the missing count can't be found, since every count above 0 gives a median of 15"

expect counts("median: 15; 0-10 4; 10-20 ?; 20-30 5")
  == "the missing count can't be found, since no count gives a median of 15"

expect counts("median: 20; 0-10 4; 10-20 ?; 20-30 4")
  == "the missing count works out to 0, but the curve is then level from 10 to 20, and the median is read at 10"

expect counts("median: {each(-1, 0, 21)}; 0-10 4; 10-20 ?")
  == "the median has to lie inside the classes, which cover 0–20"

expect counts("median: 3; 0-10 ?") == "every count is 0, so there's nothing to draw"

expect counts("0-10 4; 10-20 ?")
  == "line 2: to find this count, give the median on a line such as median: 32.5"

expect counts("median: 9; 0-10 ?; 10-20 ?") == "line 3: only one count can be missing"

expect counts("median: 10; 0-10 4; 10-20 4") == "4 4"
expect counts("median: 11; 0-10 4; 10-20 4") == "these counts have a median of 10, not 11"

// With `places`, the table's median is rounded, but a boundary isn't, nor the median that was
// given.
expect counts("places: 1; median: 12.25; 0-10 4; 10-20 6")
  == "these counts have a median of 35/3 ≈ 11.7, not 12.25"

expect counts("places: 1; median: 10.01; 0-10 4; 10-20 4")
  == "these counts have a median of 10, not 10.01"

expect counts("places: 0; median: 19.5; 0-9 4; 10-19 ?; 20-29 4")
  == "the missing count works out to 0, but the curve is then level from 9.5 to 19.5, and the median is read at ≈ 10"

test "a given median has to be exact, however few places there are" {
  given = each("11.7", "11.67")
  expect counts("places: 1; median: {given}; 0-10 4; 10-20 6")
    == "these counts have a median of 35/3 ≈ 11.7, not exactly {given}"
  expect counts("places: 1; median: 35/3; 0-10 4; 10-20 6") == "4 6"
}

expect counts("places: 1; median: 10; 0-10 400; 10-20 401")
  == "these counts have a median of 4015/401 ≈ 10.0, not exactly 10"

test "a hidden count is found again, unless any count would do" (sample: Sample, pick: u8) {
  data = sample.data()
  index = Int(pick) % data.classes.size
  median = quartiles.read_off(data, :median).value
  found = counts(with_count(sample.text(), index, "?", exact(median)))
  if median == data.classes[index].midpoint() {
    expect found.contains("every count above 0 gives")
  } else {
    expect found == sample.classes.map(class => "{class.1}").join(" ")
  }
}

test "a median is refused only if no single count gives it" (sample: Sample, pick: u8, step: u8) {
  index = Int(pick) % sample.classes.size
  median = whole(2 * Int(sample.start) + Int(step) % 40).half()
  found = counts(with_count(sample.text(), index, "?", exact(median)))
  if found[0].is_digit() or found.contains("every count above 0 gives") { return }

  for count in 0..30 {
    expect not refusal_of(with_count(sample.text(), index, "{count}", exact(median))).is_empty()
  }
}

test "a table is accepted, with the boundaries and the counts that it was made from" (
  lesson: Lesson,
) {
  solved = solve(lesson.text())
  expect solved.gap == lesson.gap() and solved.data.classes.size == lesson.size()
  for i, class in solved.data.classes {
    expect class.lower == lesson.boundary(i) and class.upper == lesson.boundary(i + 1)
    expect class.frequency() == whole(lesson.count(i))
  }
}
