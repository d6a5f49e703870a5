// The pieces that written working is made of, and their form as plain text.
import ./fraction { Fraction }
import ./numerals { Numeral }

// A step is written in the same ink as its construction on the graph.
pub table Ink     | color: Str {
  plain           | "#1f2933"
  mode            | "#c2185b"
  lower_quartile  | "#1b7a3d"
  median          | "#c62828"
  upper_quartile  | "#6a3fb5"
  first_question  | "#b45309"
  second_question | "#15803d"
  third_question  | "#a21caf"
}

// Part of a formula. `over` is a built-up fraction.
pub type Term = run(Text) | over(top: Text, bottom: Text)

pub type Line =
  | prose(Text)
  | equation(left: List<Term>, right: List<Term>)  // `left` is empty if it continues the line above
  | answer(name: Text, value: Numeral)

// The equals signs in the first `lead_in` lines are lined up apart from the rest.
pub data Step { heading: Text, ink: Ink = :plain, lines: List<Line>, lead_in: Size = 0 }

pub fn equals(left: Str, right: Str) -> Line { :equation([:run(left)], [:run(right)]) }

// Writes a number that's next to an operator, in brackets if it has a sign or a slash of its own.
pub fn operand(value: Fraction) -> Text {
  text = numerals.exact(value)
  if value.is_negative() or text.has('/') { "({text})" } else { text }
}

pub fn Step.plain_text(self, number: Int) -> Text {
  var text = "{number}. {@heading}\n"
  for line in @lines { text.add("   {line.plain_text()}\n") }
  text
}

fn Line.plain_text(self) -> Text {
  match self {
    :prose(text) => text
    :equation(left, right) => "{if left.is_empty() { " " } else { flat(left) }} = {flat(right)}"
    :answer(name, value) => "{name} {value.with_sign()}"
  }
}

fn flat(terms: [Term]) -> Text {
  terms
    .map(term => match term {
      :run(text) => text
      :over(top, bottom) => "{bracketed(top)} ÷ {bracketed(bottom)}"
    })
    .join(" ")
}

fn bracketed(text: Str) -> Text {
  if text.has(' ') { "({text})" } else { text }
}

test "a built-up fraction keeps its meaning on one line" {
  line: Line = :equation([:run("m")], [:run("20 +"), :over("30 − 13", "20"), :run("× 10")])
  expect line.plain_text() == "m = 20 + (30 − 13) ÷ 20 × 10"
}
