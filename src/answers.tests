import ./histogram { Histogram }
import ./lessons { Lesson }
import ./numerals { exact }
import ./problem
import ./quartiles { Quartile }
import ./quizzes { Place, Quiz, Thirds }
import ./refusal { Refusal }
import ./samples { refusal_of }

fn only_answer(text: Str) -> Answer {
  [found] = problem.solve(text).answers else panic("there's one question")
  found
}

test "each question is answered, in the order written" (quiz: Quiz) {
  found = problem.solve(quiz.text()).answers
  expect found.size == quiz.asks.size
  for i, each in found {
    (readings, count): (List<Reading>, Fraction?) = match each {
      :percentile(start) | :top(_, start) => ([start.reading], none)
      :below(reading) => ([reading], reading.height)
      :above(from, above) => ([from], above)
      :between(low, high, between) => ([low, high], between)
    }

    expect readings.map(reading => reading.point()) == quiz.points(i) and count == quiz.count(i)
  }
}

test "the count below percentile p is p% of the total" (lesson: Lesson, thirds: Thirds) {
  :percentile(found) =
    only_answer("{lesson.text()}\nask: percentile {thirds}/3") else panic("a percentile was asked")
  :below(back) = only_answer("{lesson.text()}\nask: below {exact(found.reading.value)}")
    else panic("a count was asked")
  expect back.height == whole(thirds * lesson.total()).over(whole(300))
}

test "percentiles 25, 50 and 75 are the quartiles" (lesson: Lesson, quartile: Quartile) {
  expect only_answer("{lesson.text()}\nask: percentile {25 * quartile.quarters}")
      is :percentile(found)
    and found.reading.value == lesson.quartile(quartile.quarters)
}

test "the count between two values follows the histogram's area" (
  lesson: Lesson,
  one: Place,
  other: Place,
) {
  solved = problem.solve(Quiz { lesson, asks: [:between(one, other)] }.text())
  [:between(low, high, count)] = solved.answers else panic("a count was asked")
  var part = whole(0), all = whole(0)
  for bar in Histogram(solved.data).bars {
    width =
      fraction.smallest([bar.right, high.value]).minus(fraction.largest([bar.left, low.value]))
    if not width.is_negative() { part = part.plus(width.times(bar.height)) }
    all = all.plus(bar.width().times(bar.height))
  }

  expect percentage(solved.data, count) == part.over(all).times(whole(100))
}

test "a value has to be within the repaired boundaries" {
  within = each("below 9.5", "above 29.5", "between 9.5 and 29.5")
  expect refusal_of("10-19 3; ask: {within}; 20-29 5") == ""

  (question, value) = each(
    ("below 9.49", "9.49"),
    ("above 29.51", "29.51"),
    ("between -1 and 20", "−1"),
    ("between 20 and 30", "30"),
  )
  expect refusal_of("10-19 3; ask: {question}; 20-29 5")
    == "line 2: {value} is outside the boundaries, which run from 9.5 to 29.5"
}

test "no median is suggested for a table that a question would still refuse" {
  rounded = "median: 22.42\n10-19 3\n20-24 6\n25-39 ?\n"
  expect problem.solve("{rounded}ask: below 50") fails Refusal {
    message: "line 5: 50 is outside the boundaries, which run from 9.5 to 39.5",
  }
}
