import server/scenarios
import ./main { just_questions, printed, with_tool }
import ./problem
import ./pupil { Names, equations, holds, lines_of }
import ./quizzes { Quiz }
import ./samples { spring_marks }

// The steps after the method.
fn worked(text: Str) -> List<Step> {
  solved = problem.solve(text)
  copy steps_by_graph(solved.data, solved.answers, none).flat_map(beside => beside)[1..]
}

test "a share that's a fraction is bracketed, and a level curve is remarked on" {
  expect worked("0-10 4\n10-20 0\n20-30 2\nask: top 100/3%")[0].plain_text(2) == """
    2. Find where the top (100/3)% begins
       h = (200/3)% of 6 = 4 is reached in 0–10.
       P(200/3) = 0 + (4 − 0) ÷ 4 × 10
       P(200/3) = 10
       The curve stays level as far as 20. Its first point is taken.

    """
}

test "in narrow classes a percentile's estimate has more places, and a count's doesn't" {
  all = worked("0-0.003 1\n0.003-0.01 6\nask: percentile 50\nask: below 0.001")
  expect lines_of(all[0])[2] == "P50 = 71/12000 ≈ 0.00592"
  expect lines_of(all[1])[2] == "Below 0.001 = 1/3 ≈ 0.33"
  expect lines_of(all[1])[4] == "Percentage = 100/21 ≈ 4.76"
}

// What each name in a question's step should stand for, and the one that the step ends with.
fn names_in(quiz: Quiz, index: Int) -> (Names, Text) {
  points = quiz.points(index)
  var names: Names = Map.of(points, point => ("Below {exact(point.x)}", point.y))
  count = quiz.count(index) else {
    name = "P{operand(points[0].y.times(whole(100)).over(whole(quiz.lesson.total())))}"
    return (Map.of_pairs([(name, points[0].x)]), name)
  }

  match quiz.question(index) {
    :above(value) => names["Above {exact(value)}"] = count
    :between(low, high) => names["Between {exact(low)} and {exact(high)}"] = count
    else => {}
  }

  names["Percentage"] = count.times(whole(100)).over(whole(quiz.lesson.total()))
  (names, "Percentage")
}

test "every equation for a question is true, and every result is given" (quiz: Quiz) {
  all = worked(quiz.text())
  expect all.size == quiz.asks.size
  for i, step in all {
    (names, last_name) = names_in(quiz, i)
    var named = List<Text>()
    for equation in equations(step) {
      (name, some(sides)) = equation.cut_text(" = ") else panic("an equation has two sides")
      if name == "h" {
        height = sides.cut_text(" is reached in ").0.replace("% of", " ÷ 100 ×")
        expect holds("h = {height}", Map.of_pairs([("h", quiz.points(i)[0].y)]))
      } else {
        expect holds("it = {sides}", Map.of_pairs([("it", names.get(name) else panic("{name}?"))]))
        named.push_unique(name)
      }
    }

    expect named == names.keys() and named.last() == last_name
  }
}

test "a value is placed in its class, or on a boundary" (quiz: Quiz) {
  lesson = quiz.lesson
  edges = List.filled_by(lesson.size() + 1, i => lesson.boundary(i))
  for i, step in worked(quiz.text()) {
    if quiz.count(i) is none { continue }

    expected = quiz.points(i).map(point => {
      end = edges.count(edge => edge.is_below(point.x))
      if edges.has(point.x) {
        "{exact(point.x)} is a boundary, so take its running total."
      } else {
        "{exact(point.x)} is in {lesson.label(end - 1, end)}."
      }
    })

    expect lines_of(step).filter(line => not line.has('=')) == expected
  }
}

// The step that the command prints before the first question.
pub fn method_text(number: Int) -> Text {
  """
    {number}. Read the rising curve both ways
       The class that you reach starts at L, is w wide, and has a count of f, with F below it.
       value = L + (h − F) ÷ f × w
       count below = F + (value − L) ÷ w × f
    """
}

test "percentiles are worked from the finished table" with scenarios {
  with_tool(() => {
    input = "{spring_marks}ask: percentile 90\nask: top 25%\n"
    expect printed(just_questions, input) == """
      {method_text(1)}

      2. Find percentile 90
         h = 90% of 50 = 45 is reached in 59.5–69.5.
         P90 = 59.5 + (45 − 39) ÷ 9 × 10
         P90 = 397/6 ≈ 66.17

      3. Find where the top 25% begins
         h = 75% of 50 = 37.5 is reached in 49.5–59.5.
         P75 = 49.5 + (37.5 − 28) ÷ 11 × 10
         P75 = 1279/22 ≈ 58.14

      """
  })
}

test "counts are worked in the order asked, and the gap doesn't move a value" with scenarios {
  with_tool(() => {
    input = "ask: below 55\nask: above 39.5\nask: between 35 and 55\nask: below 40\n{spring_marks}"
    expect printed(just_questions, input) == """
      {method_text(1)}

      2. Count below 55
         55 is in 49.5–59.5.
         Below 55 = 28 + (55 − 49.5) ÷ 10 × 11
         Below 55 = 34.05
         Percentage = 34.05 ÷ 50 × 100
         Percentage = 68.1

      3. Count above 39.5
         39.5 is a boundary, so take its running total.
         Below 39.5 = 16
         Above 39.5 = 50 − 16
         Above 39.5 = 34
         Percentage = 34 ÷ 50 × 100
         Percentage = 68

      4. Count between 35 and 55
         35 is in 29.5–39.5.
         Below 35 = 6 + (35 − 29.5) ÷ 10 × 10
         Below 35 = 11.5
         55 is in 49.5–59.5.
         Below 55 = 28 + (55 − 49.5) ÷ 10 × 11
         Below 55 = 34.05
         Between 35 and 55 = 34.05 − 11.5
         Between 35 and 55 = 22.55
         Percentage = 22.55 ÷ 50 × 100
         Percentage = 45.1

      5. Count below 40
         40 is in 39.5–49.5.
         Below 40 = 16 + (40 − 39.5) ÷ 10 × 12
         Below 40 = 16.6
         Percentage = 16.6 ÷ 50 × 100
         Percentage = 33.2

      """
  })
}

test "questions are worked on a level curve, and on the outer boundaries" with scenarios {
  with_tool(() => {
    input = "0-10 4\n10-20 0\n20-30 6\nask: top 60%\nask: below 15\nAsk: Between 0 and 30\n"
    expect printed(just_questions, input) == """
      {method_text(1)}

      2. Find where the top 60% begins
         h = 40% of 10 = 4 is reached in 0–10.
         P40 = 0 + (4 − 0) ÷ 4 × 10
         P40 = 10
         The curve stays level as far as 20. Its first point is taken.

      3. Count below 15
         15 is in 10–20.
         Below 15 = 4 + (15 − 10) ÷ 10 × 0
         Below 15 = 4
         Percentage = 4 ÷ 10 × 100
         Percentage = 40

      4. Count between 0 and 30
         0 is a boundary, so take its running total.
         Below 0 = 0
         30 is a boundary, so take its running total.
         Below 30 = 10
         Between 0 and 30 = 10 − 0
         Between 0 and 30 = 10
         Percentage = 10 ÷ 10 × 100
         Percentage = 100

      """
  })
}

test "questions are worked with fractions and negative numbers" with scenarios {
  with_tool(() => {
    input = "-10 to -4 4\n-4 to 2 5\n2-5 2\nask: percentile 100/3\nask: between -8 and 1/3\n"
    expect printed(just_questions, input) == """
      {method_text(1)}

      2. Find percentile 100/3
         h = (100/3)% of 11 = 11/3 is reached in −10 to −4.
         P(100/3) = (−10) + ((11/3) − 0) ÷ 4 × 6
         P(100/3) = −4.5

      3. Count between −8 and 1/3
         −8 is in −10 to −4.
         Below −8 = 0 + ((−8) − (−10)) ÷ 6 × 4
         Below −8 = 4/3 ≈ 1.33
         1/3 is in −4 to 2.
         Below 1/3 = 4 + ((1/3) − (−4)) ÷ 6 × 5
         Below 1/3 = 137/18 ≈ 7.61
         Between −8 and 1/3 = (137/18) − (4/3)
         Between −8 and 1/3 = 113/18 ≈ 6.28
         Percentage = (113/18) ÷ 11 × 100
         Percentage = 5650/99 ≈ 57.07

      """
  })
}

test "the questions come last, and are numbered on from the sections before" with scenarios {
  with_tool(() => {
    input = "1.5-1.6 3\n1.6-1.9 7\nask: percentile 97.5\nask: above 1.7\n"
    expect printed("{just_questions} --only totals", input) == """
      1. Check the class boundaries
         There are no gaps to close, so the limits are already the boundaries.

      2. Add up the counts
         Running totals from the first class give the count below each upper boundary, and from the last class the count above each lower boundary. Both end at 3 + 7.
         N = 10

      {method_text(3)}

      4. Find percentile 97.5
         h = 97.5% of 10 = 9.75 is reached in 1.6–1.9.
         P97.5 = 1.6 + (9.75 − 3) ÷ 7 × 0.3
         P97.5 = 529/280 ≈ 1.889

      5. Count above 1.7
         1.7 is in 1.6–1.9.
         Below 1.7 = 3 + (1.7 − 1.6) ÷ 0.3 × 7
         Below 1.7 = 16/3 ≈ 5.33
         Above 1.7 = 10 − (16/3)
         Above 1.7 = 14/3 ≈ 4.67
         Percentage = (14/3) ÷ 10 × 100
         Percentage = 140/3 ≈ 46.67

      """
  })
}
