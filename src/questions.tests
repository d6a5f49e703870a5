import ./samples { number }

fn read(text: Str) -> Question { parse(1, text).question }

fn refusal(text: Str) -> Text? {
  _ = parse(7, text) catch e { return e.message }
  none
}

expect read(each("percentile 97.5", "PERCENTILE  195/2")) == :percentile(number("97.5"))
expect read(each("top 25%", "Top\t25 %")) == :top(number("25"))
expect read(each("below -8", "Below −8")) == :below(number("-8"))
expect read("above 1/3") == :above(number("1/3"))
expect read("Between -1 AND 0.5") == :between(number("-1"), number("0.5"))

test "a question that can't be read is refused with the five forms" {
  text = each(
    "",
    "mean",
    "below",
    "below ten",
    "below 1/0",
    "below 5 6",
    "above 5%",
    "percentile 90%",
    "top 25",
    "top %",
    "top 25%%",
    "between 1 2",
    "between 1 to 2",
    "between 1 and",
  )
  expect refusal(text)
    == "line 7: expected a question such as percentile 90, top 25%, below 55, above 39.5 or "
      + "between 35 and 55"
}

test "a percentage has to be strictly between 0 and 100" {
  (before, after) = each(("percentile ", ""), ("top ", "%"))
  expect refusal("{before}{each("0", "-5", "100", "300/3", "100.1")}{after}")
    == "line 7: a percentile or a top share has to be above 0 and below 100"
  expect refusal("{before}{each("0.0001", "99.9999")}{after}") is none
}

expect refusal("between 5 and 3") == "line 7: the first value, 5, has to be below the second, 3"
expect refusal("between 5 and 10/2") == "line 7: the first value, 5, has to be below the second, 5"

test "any question is read or refused" (text: Text) { _ = refusal(text) }
