// What the command prints for a table with a `places` line. rounding.tests tries generated ones.
import server/scenarios { CommandResult, run_command }
import ./main { just_questions, printed, with_tool }
import ./question_working { method_text }
import ./samples { spring_marks }

test "the quartiles are rounded, and their range is worked from the exact ones" with scenarios {
  with_tool(() => {
    input = "{spring_marks}places: 1\n"
    expect printed("--text --only curves", input) == """
      1. Join the running totals with a ruler
         Go across at a height h to the rising curve, then down. The class that you reach starts at L, is w wide, and has a count of f, with F below it.
         value = L + (h − F) ÷ f × w

      2. Construct the lower quartile
         h = N/4 = 12.5 is reached in 29.5–39.5.
         Q₁ = 29.5 + (12.5 − 6) ÷ 10 × 10
         Q₁ = 36

      3. Construct the median
         h = N/2 = 25 is reached in 39.5–49.5. The two curves cross here.
         Median = 39.5 + (25 − 16) ÷ 12 × 10
         Median = 47

      4. Construct the upper quartile
         h = 3N/4 = 37.5 is reached in 49.5–59.5.
         Q₃ = 49.5 + (37.5 − 28) ÷ 11 × 10
         Q₃ ≈ 58.1

      5. Find the interquartile range
         Q₃ − Q₁ = (1279/22) − 36
         IQR ≈ 22.1

      """
  })
}

test "the mode is rounded, and the bars' heights aren't" with scenarios {
  with_tool(() => {
    input = "0-10 4\n10-25 7\n25-30 6\nplaces: 1\n"
    expect printed("--text --only histogram --only curves", input) == """
      1. Find the heights of the bars
         The widths differ, so height = count ÷ width. Then each bar's area is its count.
         0–10: height = 4 ÷ 10 = 0.4
         10–25: height = 7 ÷ 15 = 7/15 ≈ 0.467
         25–30: height = 6 ÷ 5 = 1.2

      2. Construct the mode
         The tallest bar is 25–30. Join each top corner to the top of the neighbour opposite, and go down from where the lines cross.
         The bar starts at L, is w wide, and stands a and b above its neighbours.
         a = 1.2 − (7/15) = 11/15
         b = 1.2 − 0 = 1.2
         Mode = L + a ÷ (a + b) × w
           = 25 + (11/15) ÷ ((11/15) + 1.2) × 5
         Mode ≈ 26.9

      3. Join the running totals with a ruler
         Go across at a height h to the rising curve, then down. The class that you reach starts at L, is w wide, and has a count of f, with F below it.
         value = L + (h − F) ÷ f × w

      4. Construct the lower quartile
         h = N/4 = 4.25 is reached in 10–25.
         Q₁ = 10 + (4.25 − 4) ÷ 7 × 15
         Q₁ ≈ 10.5

      5. Construct the median
         h = N/2 = 8.5 is reached in 10–25. The two curves cross here.
         Median = 10 + (8.5 − 4) ÷ 7 × 15
         Median ≈ 19.6

      6. Construct the upper quartile
         h = 3N/4 = 12.75 is reached in 25–30.
         Q₃ = 25 + (12.75 − 11) ÷ 6 × 5
         Q₃ ≈ 26.5

      7. Find the interquartile range
         Q₃ − Q₁ = (635/24) − (295/28)
         IQR ≈ 15.9

      """
  })
}

test "a half goes away from zero, and a rounded zero has no sign" with scenarios {
  with_tool(() => {
    input =
      "-10 to 0 5\n0-10 5\nask: percentile 28.75\nask: percentile 49.8\nask: top 0.2%\nplaces: 1\n"
    expect printed(just_questions, input) == """
      {method_text(1)}

      2. Find percentile 28.75
         h = 28.75% of 10 = 2.875 is reached in −10 to 0.
         P28.75 = (−10) + (2.875 − 0) ÷ 5 × 10
         P28.75 ≈ −4.3

      3. Find percentile 49.8
         h = 49.8% of 10 = 4.98 is reached in −10 to 0.
         P49.8 = (−10) + (4.98 − 0) ÷ 5 × 10
         P49.8 ≈ 0.0

      4. Find where the top 0.2% begins
         h = 99.8% of 10 = 9.98 is reached in 0–10.
         P99.8 = 0 + (9.98 − 5) ÷ 5 × 10
         P99.8 ≈ 10.0

      """
  })
}

test "a count is rounded, and stays exact inside a sum" with scenarios {
  with_tool(() => {
    input = "{spring_marks}ask: percentile 90\nask: between 35 and 55\nplaces: 1\n"
    expect printed(just_questions, input) == """
      {method_text(1)}

      2. Find percentile 90
         h = 90% of 50 = 45 is reached in 59.5–69.5.
         P90 = 59.5 + (45 − 39) ÷ 9 × 10
         P90 ≈ 66.2

      3. Count between 35 and 55
         35 is in 29.5–39.5.
         Below 35 = 6 + (35 − 29.5) ÷ 10 × 10
         Below 35 = 11.5
         55 is in 49.5–59.5.
         Below 55 = 28 + (55 − 49.5) ÷ 10 × 11
         Below 55 ≈ 34.1
         Between 35 and 55 = 34.05 − 11.5
         Between 35 and 55 ≈ 22.6
         Percentage = 22.55 ÷ 50 × 100
         Percentage = 45.1

      """
  })
}

test "with no places there's no point, and the counts are rounded too" with scenarios {
  with_tool(() => {
    input = "0-10 4\n10-20 6\nask: percentile 10\nask: above 12.5\nPlaces: 0\n"
    expect printed(just_questions, input) == """
      {method_text(1)}

      2. Find percentile 10
         h = 10% of 10 = 1 is reached in 0–10.
         P10 = 0 + (1 − 0) ÷ 4 × 10
         P10 ≈ 3

      3. Count above 12.5
         12.5 is in 10–20.
         Below 12.5 = 4 + (12.5 − 10) ÷ 10 × 6
         Below 12.5 ≈ 6
         Above 12.5 = 10 − 5.5
         Above 12.5 ≈ 5
         Percentage = 4.5 ÷ 10 × 100
         Percentage = 45

      """
  })
}

test "the places are the same however narrow the classes are" with scenarios {
  with_tool(() => {
    input =
      "1.5-1.6 3\n1.6-1.9 7\nask: percentile 97.5\nask: below 1.55\nask: above 1.7\nplaces: 4\n"
    expect printed(just_questions, input) == """
      {method_text(1)}

      2. Find percentile 97.5
         h = 97.5% of 10 = 9.75 is reached in 1.6–1.9.
         P97.5 = 1.6 + (9.75 − 3) ÷ 7 × 0.3
         P97.5 ≈ 1.8893

      3. Count below 1.55
         1.55 is in 1.5–1.6.
         Below 1.55 = 0 + (1.55 − 1.5) ÷ 0.1 × 3
         Below 1.55 = 1.5
         Percentage = 1.5 ÷ 10 × 100
         Percentage = 15

      4. Count above 1.7
         1.7 is in 1.6–1.9.
         Below 1.7 = 3 + (1.7 − 1.6) ÷ 0.3 × 7
         Below 1.7 ≈ 5.3333
         Above 1.7 = 10 − (16/3)
         Above 1.7 ≈ 4.6667
         Percentage = (14/3) ÷ 10 × 100
         Percentage ≈ 46.6667

      """
  })
}

test "too many places, or a second places line, refuses the table" with scenarios {
  with_tool(() => {
    expect run_command("--text", input: "0-10 4\n10-20 6\nplaces: 7\n") == CommandResult {
      exit_code: 1,
      stderr: "ogive: line 3: the number of places has to be a whole number from 0 to 6\n",
    }

    expect run_command("--text", input: "places: 1\n0-10 4\n10-20 6\nplaces: 1\n")
      == CommandResult {
        exit_code: 1,
        stderr: "ogive: line 4: the number of places is given twice\n",
      }
  })
}
