// Reads the table as the teacher entered it. README.md describes the format.
import big { Nat }
import unicode
import ./fraction { Fraction }
import ./numerals { Places }
import ./questions { Asked, max_questions }
import ./refusal { Refusal, at_line }

// A class with its limits as they were written. Its count is none if it's missing.
pub data Row { line_number: Int, lower: Fraction, upper: Fraction, count: Nat? }

// What there is between the end of one class and the start of the next.
pub type Gap = Fraction where not it.is_negative()

pub data Entry {
  title: Text? = none,
  variable: Text? = none,  // what was measured, such as "Height (cm)"
  median: Fraction? = none,
  gap: Gap? = none,
  places: Places? = none,
  rows: List<Row> = [],  // lowest class first, in whatever order they were written
  asked: List<Asked> = [],
}

// What may stand between a class and its count, and between the two limits of a class.
const separators = ascii_set(" \t,;:|")
const dashes: List<Text> = ["to", "–", "—"]

// What ends a line, apart from LF. CR LF has to come before CR, since it's one ending.
const line_endings: List<Text> = ["\r\n", "\r", "\u{b}", "\u{c}", "\u{85}", "\u{2028}", "\u{2029}"]

fn with_line_feeds(take text: Text) -> Text {
  for ending in line_endings { text = text.replace(ending, "\n") }
  text
}

pub fn parse(text: Str) -> Entry {
  var entry = Entry {}
  for index, written in with_line_feeds(text.trim_prefix("\u{feff}")).lines() {
    line = unicode.trim(written)
    if line.is_empty() or line.starts_with("#") { continue }

    if line[0].is_letter() and line.cut(':') is (name, some(value)) {
      entry.set(index + 1, name.trim().lower_ascii(), unicode.trim(value))
    } else {
      entry.rows.push(parse_row(index + 1, line))
    }
  }

  if entry.rows.is_empty() { fail Refusal { message: "the table has no classes" } }
  entry.rows.sort_with((a, b) => a.lower.is_below(b.lower))
  entry
}

fn Entry.set(edit self, line_number: Int, name: Str, value: Str) {
  match name {
    "title" => set_once(edit @title, value, line_number, "title")
    "variable" => set_once(edit @variable, value, line_number, "variable")
    "median" => {
      median = numerals.parse(value)
        else fail at_line(line_number, "the median has to be a number, such as 32.5 or 98/3")
      set_once(edit @median, median, line_number, "median")
    }
    "gap" => {
      gap = parse_gap(value)
        else fail at_line(line_number, "the gap has to be a number, 0 or more, such as 1 or 0.1")
      set_once(edit @gap, gap, line_number, "gap")
    }
    "places" => {
      places = parse_places(value)
        else fail at_line(line_number, "the number of places has to be a whole number from 0 to 6")
      set_once(edit @places, places, line_number, "number of places")
    }
    "ask" => @add_question(line_number, value)
    else => fail at_line(
      line_number,
      "the settings are title, variable, median, gap and places, and a question begins with ask:",
    )
  }
}

fn set_once<T>(edit setting: T?, take value: T, line_number: Int, name: Str) {
  if setting is not none { fail at_line(line_number, "the {name} is given twice") }
  setting = value
}

fn Entry.add_question(edit self, line_number: Int, text: Str) {
  if @asked.size == max_questions {
    fail at_line(line_number, "a table can have at most {max_questions} questions")
  }

  @asked.push(questions.parse(line_number, text))
}

fn parse_gap(text: Str) -> Gap? { Gap.of(try numerals.parse(text)) }

fn parse_places(text: Str) -> Places? { Places.of(try text.parse_digits(10)) }

fn parse_row(line_number: Int, line: Str) -> Row {
  unreadable = at_line(line_number, "expected a class and its count, such as 10-19 7")
  separator_at = line.bytes.find_last_where(byte => separators.has(byte)) else fail unreadable
  (lower, upper) = parse_limits(line[..separator_at].trim_chars(separators)) else fail unreadable
  if upper.is_below(lower) { fail at_line(line_number, "the class ends before it begins") }

  written = line[separator_at + 1..]
  count = numerals.parse_count(written)
  if count is none and written != "?" and written != "x" {
    fail at_line(line_number, "a count has to be a whole number, 0 or more, or ? if it's missing")
  }

  Row { line_number, lower, upper, count }
}

// Reads "10-19", "-5 to 0", or "3" for a class of one value.
fn parse_limits(text: Str) -> (Fraction, Fraction)? {
  if numerals.parse(text) is some(value) { return (value, value) }

  (lower, upper) = try cut_at_dash(text)
  (try numerals.parse(lower.trim()), try numerals.parse(upper.trim()))
}

fn cut_at_dash(text: Str) -> (Str, Str)? {
  for dash in dashes {
    if text.cut_text(dash) is (lower, some(upper)) { return (lower, upper) }
  }

  // A hyphen at the very start is a minus sign.
  (_, after) = text.trim_prefix("-").cut('-')
  upper = try after
  (text[..text.size - upper.size - 1], upper)
}

// The class as it was written, such as "10–19".
pub fn Row.label(self) -> Text {
  if @lower == @upper { numerals.exact(@lower) } else { numerals.range(@lower, @upper) }
}
