import ./lessons { Lesson }
import ./pupil { Names, equations, evaluate, holds, lines_of }
import ./samples { solving }

test "the repair and the missing count are worked in full" {
  all = steps_for(solving("median: 27.5; 10-19 3; 20-29 5; 30-39 ?"))
  expect all[0].plain_text(1) == """
    1. Repair the class boundaries
       gap = 20 − 19 = 1
       Move every limit outward by half of the gap. For 10–19:
       lower = 10 − 0.5 = 9.5
       upper = 19 + 0.5 = 19.5

    """
  expect all[1].plain_text(2) == """
    2. Find the missing count
       Call it x, so the total is 8 + x. The median, 27.5, is in the class 19.5–29.5, and the share of that class below it is:
       share = (27.5 − 19.5) ÷ 10 = 0.8
       Half of the total lies below the median: the earlier classes, and that share.
       (8 + x) ÷ 2 = 3 + 0.8 × 5
       8 + x = 14
       x = 6

    """
}

test "the missing count is worked when x is on both sides of its equation" {
  below = steps_for(solving("median: 14; 0-10 ?; 10-20 5; 20-30 2"))[1].plain_text(2)
  expect below.ends_with("(7 + x) ÷ 2 = x + 0.4 × 5\n   7 + x = 4 + 2x\n   x = 3\n")
  within = steps_for(solving("median: 14; 0-10 3; 10-20 ?; 20-30 2"))[1].plain_text(2)
  expect within.ends_with("(5 + x) ÷ 2 = 3 + 0.4 × x\n   5 + x = 6 + 0.8x\n   0.2x = 1\n   x = 5\n")
}

test "a coefficient that's a fraction is in brackets" {
  text = steps_for(solving("median: 40/3; 0-10 3; 10-20 ?; 20-30 2"))[1].plain_text(2)
  expect text.ends_with("= 3 + (1/3) × x\n   5 + x = 6 + (2/3)x\n   (1/3)x = 1\n   x = 3\n")
}

test "every equation of the repair is true" (lesson: Lesson) {
  step = steps_for(problem.solve(lesson.text()))[0]
  names: Names = Map.of_pairs([
    ("gap", lesson.gap()),
    ("lower", lesson.boundary(0)),
    ("upper", lesson.boundary(1)),
  ])
  expect equations(step).size == if lesson.gap().is_zero() { 0 } else { 3 }
  for equation in equations(step) { expect holds(equation, names) }
}

test "every equation for the missing count is true of it, and not of the next count" (
  given: Lesson,
  hide: u8,
) {
  lesson = Lesson { ..given, hide }
  count = lesson.count(lesson.hidden() else return)
  step = steps_for(problem.solve(lesson.text()))[1]
  median = lesson.quartile(2)
  class = lesson.class_of(2)
  share = median.minus(lesson.boundary(class)).over(lesson.width(class))
  names: Names = Map.of_pairs([("x", whole(count)), ("share", share)])

  total = lines_of(step)[0].trim_prefix("Call it x, so the total is ").cut('.').0
  expect evaluate(total, names) == whole(lesson.total())
  expect lines_of(step)[0]
    .contains("median, {exact(median)}, is in the class {lesson.label(class, class + 1)},")

  all = equations(step)
  expect all.size >= 4 and all.last() == "x = {count}"
  for equation in all { expect holds(equation, names) }
  for equation in all[1..] {
    expect not holds(equation, Map.of_pairs([("x", whole(count + 1))]))
  }
}

test "the counts that are added up are the table's" (lesson: Lesson) {
  step = steps_for(problem.solve(lesson.text())).last() else panic("there are steps")
  counts = List.filled_by(lesson.size(), i => "{lesson.count(i)}")
  expect lines_of(step)[0].ends_with("Both end at {counts.join(" + ")}.")
  expect equations(step) == ["N = {lesson.total()}"]
}

test "the finished table shows a missing count as x, with its value" {
  all = columns(solving("median: 27.5; 10-19 3; 20-29 5; 30-39 ?"))
  expect all.map(column => column.cells[2]).join("|") == "30–39|29.5–39.5|10|x = 6|14|6"
}

test "every cell of the finished table is right, under its heading" (lesson: Lesson) {
  all = columns(problem.solve(lesson.text()))
  expect all.map(column => "{column.heading.0} {column.heading.1}").join("|")
    == "Class as given|Class boundaries|Width w|Count f|Less than upper|More than lower"
  expect all.all(column => column.cells.size == lesson.size())
  for i in 0..lesson.size() {
    (lower, upper) = lesson.limits(i)
    expect all.map(column => column.cells[i]) == [
      if lower == upper { exact(lower) } else { range(lower, upper) },
      lesson.label(i, i + 1),
      exact(lesson.width(i)),
      if lesson.hidden() == i { "x = {lesson.count(i)}" } else { "{lesson.count(i)}" },
      "{lesson.count_before(i + 1)}",
      "{lesson.total() - lesson.count_before(i)}",
    ]
  }
}
