// The questions that the teacher can ask on an `ask:` line.
import ./fraction { Fraction, whole }
import ./numerals { exact }
import ./refusal { at_line }

pub const max_questions = 12

pub type Percent = Fraction where whole(0).is_below(it) and it.is_below(whole(100))

pub type Question =
  | percentile(Percent)
  | top(Percent)
  | below(Fraction)
  | above(Fraction)
  | between(low: Fraction, high: Fraction)

pub data Asked { line_number: Int, question: Question }

// Reads what comes after "ask:".
pub fn parse(line_number: Int, text: Str) -> Asked {
  lowered = text.lower_ascii()
  question: Question = match lowered.words().list() {
    ["percentile", percent] => :percentile(parse_percent(line_number, percent))
    ["top", percent, "%"] => :top(parse_percent(line_number, percent))
    ["top", share] if share.strip_suffix("%") is some(percent) =>
      :top(parse_percent(line_number, percent))
    ["below", value] => :below(parse_number(line_number, value))
    ["above", value] => :above(parse_number(line_number, value))
    ["between", low, "and", high] =>
      :between(parse_number(line_number, low), parse_number(line_number, high))
    else => fail at_line(line_number, unreadable)
  }

  if question is :between(low, high) and not low.is_below(high) {
    fail at_line(
      line_number,
      "the first value, {exact(low)}, has to be below the second, {exact(high)}",
    )
  }

  Asked { line_number, question }
}

const unreadable = "expected a question such as percentile 90, top 25%, below 55, above 39.5 or "
  + "between 35 and 55"

fn parse_number(line_number: Int, text: Str) -> Fraction {
  numerals.parse(text) else fail at_line(line_number, unreadable)
}

fn parse_percent(line_number: Int, text: Str) -> Percent {
  Percent.of(parse_number(line_number, text))
    else fail at_line(line_number, "a percentile or a top share has to be above 0 and below 100")
}

// Refuses a question that has a value outside the first and last boundaries.
pub fn check_range(asked: Asked, first: Fraction, last: Fraction) {
  claim succeeds == match asked.question {
    :percentile(_) | :top(_) => true
    :below(value) | :above(value) => is_within(value, first, last)
    :between(low, high) => is_within(low, first, last) and is_within(high, first, last)
  }

  values: List<Fraction> = match asked.question {
    :percentile(_) | :top(_) => []
    :below(value) | :above(value) => [value]
    :between(low, high) => [low, high]
  }

  if values.first_where(value => value.is_below(first) or last.is_below(value)) is some(outside) {
    fail at_line(
      asked.line_number,
      "{exact(outside)} is outside the boundaries, which run from {exact(first)} to {exact(last)}",
    )
  }
}

spec fn is_within(value: Fraction, first: Fraction, last: Fraction) -> Bool {
  first.is_at_most(value) and value.is_at_most(last)
}
