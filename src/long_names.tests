// Checks that the lettering stays on the page, even the teacher's own words, in any script.
import ./lettering { Font }
import ./quizzes { Quiz }
import ./ruler { Graph, Label, Ruler, are_apart }
import ./sections { Section }

const rows = "0-10 5\n10-20 8\n20-30 6\n30-40 3\nask: below 12\n"

test "a long name without spaces is on the page under every graph" (graph: Graph) {
  name = "Time_taken_to_complete_mathematics_homework_on_an_average_school_night_in_minutes"
  page = Ruler.of_table("{rows}variable: {name}", [graph])

  // The last of these is the other axis's title.
  titles = page.marks(["axis"])
  lines = titles[..titles.size - 1]
  expect lines.map(line => line.text).join("") == name
  for line in lines { expect Font {}.width_of(line.text) / 2.0 <= line.at.x }
}

// Widths in ems, as Chromium measured them in Liberation Sans, which has Arial's, or in the font
// that it fell back on. The Chinese character's is the usual one, and wasn't measured.
table Glyph        | letter: Char | plain: F64 | bold: F64 {
  space            | ' '          | 0.278      | 0.278
  small_i          | 'i'          | 0.222      | 0.278
  small_n          | 'n'          | 0.556      | 0.611
  small_r          | 'r'          | 0.333      | 0.389
  small_t          | 't'          | 0.278      | 0.333
  capital_o        | 'O'          | 0.778      | 0.778
  capital_w        | 'W'          | 0.944      | 0.944
  underscore       | '_'          | 0.556      | 0.556
  ampersand        | '&'          | 0.667      | 0.722
  at_sign          | '@'          | 1.015      | 0.975
  small_ash        | 'æ'          | 0.889      | 0.889
  greek            | 'ω'          | 0.781      | 0.845
  small_cyrillic   | 'ш'          | 0.802      | 0.833
  capital_cyrillic | 'Ю'          | 1.01       | 1.031
  hebrew           | '\u{5e9}'    | 0.708      | 0.708
  arabic           | '\u{634}'    | 1.221      | 1.221
  inuktitut        | 'ᙶ'          | 1.632      | 1.632
  chinese          | '漢'         | 1.0        | 1.0
  long_dash        | '—'          | 1.0        | 1.0
  emoji            | '😀'         | 1.248      | 1.248
}

// Any character that wasn't measured is taken at the program's estimate.
fn real_width(font: Font, text: Str) -> F64 {
  text.char_list().sum(c => match Glyph.all.first_where(glyph => glyph.letter == c) {
    some(glyph) => font.size * (if font.is_bold { glyph.bold } else { glyph.plain })
    none => font.width_of("{c}")
  })
}

fn lettering_on_page(text: Str, chosen: [Section]) -> List<Label> {
  page = Ruler.of_table(text, chosen)
  corner = page.page_corner()
  labels = page.lettering_by((font, words) => real_width(font, words))
  for Label { box, .. } in labels {
    expect 0.0 <= box[0].x and box[2].x <= corner.x and 0.0 <= box[0].y and box[2].y <= corner.y
  }

  labels
}

test "nothing that's written on the sheet is off the page" (quiz: Quiz) {
  _ = lettering_on_page(quiz.text(), Section.all)
}

// Whether the lines are the whole name, broken at a space or between two characters.
fn spells(lines: [Label], name: Str) -> Bool {
  var rest = name.words().list().join(" ")
  for line in lines {
    after = rest.strip_prefix(line.text) else return false
    rest = after.trim_start()
  }

  rest.is_empty()
}

// Gives the name as the title too.
fn expect_whole_and_clear(name: Str, table_text: Str, graph: Graph) {
  labels = lettering_on_page("title: {name}\nvariable: {name}\n{table_text}", [graph])
  titles = labels.filter(label => label.role == "title")
  axes = labels.filter(label => label.role == "axis")
  lines = axes[..axes.size - 1]
  expect spells(titles, name) and spells(lines, name)

  for line in titles + lines {
    expect labels.count(other => not are_apart(line.box, other.box)) == 1
  }

  // The name is below all that's plotted, and left of the dots that have the steps' numbers.
  for line in lines {
    for other in labels {
      if other.role is "across" | "tag" { expect other.box[2].y < line.box[0].y }
      if other.role == "step" { expect line.box[2].x < other.box[0].x - 2.0 }
    }
  }
}

type Runs = List<(Glyph, u8)> where it.size <= 6

test "any name is whole, on the page and covers nothing" (runs: Runs, graph: Graph) {
  name = runs.map(((glyph, length)) => "{glyph.letter}".repeat(length)).join("")
  expect_whole_and_clear(name, rows, graph)
}

test "a name of one repeated letter is whole and clear, under a narrow graph or the widest" {
  name = "{each(Glyph.all).letter}".repeat(300)
  expect_whole_and_clear(name, each(rows, "0-8 1\n8-16 2"), :histogram)
}
