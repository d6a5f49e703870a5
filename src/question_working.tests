import ./problem
import ./pupil { Names, equations, holds, lines_of }
import ./quizzes { Quiz }

// The steps after the method.
fn worked(text: Str) -> List<Step> {
  solved = problem.solve(text)
  copy steps_by_graph(solved.data, solved.answers, none).flat_map(beside => beside)[1..]
}

test "a share that's a fraction is bracketed, and a level curve is remarked on" {
  expect worked("0-10 4\n10-20 0\n20-30 2\nask: top 100/3%")[0].plain_text(2) == """
    2. Find where the top (100/3)% begins
       h = (200/3)% of 6 = 4 is reached in 0–10.
       P(200/3) = 0 + (4 − 0) ÷ 4 × 10
       P(200/3) = 10
       The curve stays level as far as 20. Its first point is taken.

    """
}

test "in narrow classes a percentile's estimate has more places, and a count's doesn't" {
  all = worked("0-0.003 1\n0.003-0.01 6\nask: percentile 50\nask: below 0.001")
  expect lines_of(all[0])[2] == "P50 = 71/12000 ≈ 0.00592"
  expect lines_of(all[1])[2] == "Below 0.001 = 1/3 ≈ 0.33"
  expect lines_of(all[1])[4] == "Percentage = 100/21 ≈ 4.76"
}

// What each name in a question's step should stand for, and the one that the step ends with.
fn names_in(quiz: Quiz, index: Int) -> (Names, Text) {
  points = quiz.points(index)
  var names: Names = Map.of(points, point => ("Below {exact(point.x)}", point.y))
  count = quiz.count(index) else {
    name = "P{operand(points[0].y.times(whole(100)).over(whole(quiz.lesson.total())))}"
    return (Map.of_pairs([(name, points[0].x)]), name)
  }

  match quiz.question(index) {
    :above(value) => names["Above {exact(value)}"] = count
    :between(low, high) => names["Between {exact(low)} and {exact(high)}"] = count
    else => {}
  }

  names["Percentage"] = count.times(whole(100)).over(whole(quiz.lesson.total()))
  (names, "Percentage")
}

test "every equation for a question is true, and every result is given" (quiz: Quiz) {
  all = worked(quiz.text())
  expect all.size == quiz.asks.size
  for i, step in all {
    (names, last_name) = names_in(quiz, i)
    var named = List<Text>()
    for equation in equations(step) {
      (name, some(sides)) = equation.cut_text(" = ") else panic("an equation has two sides")
      if name == "h" {
        height = sides.cut_text(" is reached in ").0.replace("% of", " ÷ 100 ×")
        expect holds("h = {height}", Map.of_pairs([("h", quiz.points(i)[0].y)]))
      } else {
        expect holds("it = {sides}", Map.of_pairs([("it", names.get(name) else panic("{name}?"))]))
        named.push_unique(name)
      }
    }

    expect named == names.keys() and named.last() == last_name
  }
}

test "a value is placed in its class, or on a boundary" (quiz: Quiz) {
  lesson = quiz.lesson
  edges = List.filled_by(lesson.size() + 1, i => lesson.boundary(i))
  for i, step in worked(quiz.text()) {
    if quiz.count(i) is none { continue }

    expected = quiz.points(i).map(point => {
      end = edges.count(edge => edge.is_below(point.x))
      if edges.has(point.x) {
        "{exact(point.x)} is a boundary, so take its running total."
      } else {
        "{exact(point.x)} is in {lesson.label(end - 1, end)}."
      }
    })

    expect lines_of(step).filter(line => not line.has('=')) == expected
  }
}
