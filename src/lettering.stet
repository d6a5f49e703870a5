// Measures text, and breaks it into lines that fit. Every length is in millimetres.
import unicode

pub data Font { size: F64 = 3.5, color: Text = "#1f2933", is_bold: Bool = false }

// Estimates the width of some text in Arial or Helvetica, erring on the wide side. A few letters
// are wider than this, but only by what the page's margins can take.
pub fn Font.width_of(self, text: Str) -> F64 {
  var ems = 0.0
  for c in text.chars { ems += width_in_ems(c, @is_bold) }
  ems * @size * (if @is_bold { 1.06 } else { 1.0 })
}

fn width_in_ems(c: Char, is_bold: Bool) -> F64 {
  match c {
    ':' | 'f' | 't' if is_bold => 0.31
    'r' if is_bold => 0.36
    ' ' | '.' | ',' | ':' | '/' | 'f' | 'i' | 'j' | 'l' | 't' | 'I' | '\'' => 0.28
    '(' | ')' | '-' | 'r' => 0.34
    '+' | '=' | '−' | '×' | '÷' | '≈' => 0.59
    '@' => 1.02
    'm' | 'M' | 'W' | '%' => 0.9
    'w' | '&' | 'A'..='Z' => 0.73
    '!'..='~' | '–' | '₁' | '₃' => 0.56
    else => most_ems(c)
  }
}

// Any other character may be shown in whichever font has it, so it's given room for the widest of
// its kind.
fn most_ems(c: Char) -> F64 {
  match c {
    // These are whole words or phrases in Arabic, very long dashes, and cuneiform.
    '\u{fdfd}' => 12.0
    '\u{fdf0}'..='\u{fdfc}' | '\u{2e3a}' | '\u{2e3b}' | '\u{12000}'..='\u{1254f}' => 5.0
    _ if unicode.category(c) is :nonspacing_mark | :format => 0.7
    // These are the everyday letters of Latin, Greek, Cyrillic and Hebrew.
    '\u{a0}'..='\u{17f}' | '\u{1e00}'..='\u{1eff}' | '\u{370}'..='\u{45f}'
      | '\u{590}'..='\u{5ff}' => if unicode.is_lower(c) { 0.9 } else { 1.1 }
    // These are Armenian, Thai, Lao and Georgian, and then Chinese, Japanese and Korean.
    '\u{530}'..='\u{58f}' | '\u{e00}'..='\u{eff}' | '\u{10a0}'..='\u{10ff}' => 1.1
    _ if unicode.char_width(c) > 1 and unicode.is_letter(c) => 1.1
    // The scripts with the widest letters, such as Tamil, begin here.
    else => if c < '\u{b80}' { 1.4 } else { 1.75 }
  }
}

// Breaks text into lines at its spaces. A long number is left whole, or it would read as two.
pub fn wrapped(text: Str, font: Font, width: F64) -> List<Text> {
  fill_lines(text.words().list(), " ", font, width)
}

// Breaks the teacher's own words into lines that all fit, inside a word if that's what it takes.
pub fn fitted(text: Str, font: Font, width: F64) -> List<Text> {
  wrapped(text, font, width).flat_map(line => {
    if font.width_of(line) <= width { return [line] }
    fill_lines(letters_of(line, font, width), "", font, width)
  })
}

// A letter keeps its accents, unless there are so many that they'd fill a line.
fn letters_of(text: Str, font: Font, width: F64) -> List<Str> {
  var letters = List<Str>()
  for letter in unicode.graphemes(text) {
    if font.width_of(letter) <= width {
      letters.push(letter)
    } else {
      for (at, c) in unicode.char_indices(letter) { letters.push(letter[at..at + c.utf8_size()]) }
    }
  }

  letters
}

// Puts as many pieces on each line as will fit, and at least one, with `joint` between them.
fn fill_lines(pieces: [Str], joint: Str, font: Font, width: F64) -> List<Text> {
  var lines = List<Text>(), line = ""
  for piece in pieces {
    if not line.is_empty() and font.width_of("{line}{joint}{piece}") > width {
      lines.push(replace(edit line, ""))
    }

    if not line.is_empty() { line.add(joint) }
    line.add(piece)
  }

  lines.push(line)
  lines
}

expect wrapped("one two three four", Font {}, 20.0) == ["one two", "three four"]
expect wrapped("unbreakable a", Font {}, 5.0) == ["unbreakable", "a"]
expect fitted("a unbreakable a", Font {}, 12.0) == ["a", "unbrea", "kable", "a"]
expect fitted("e\u{301}".repeat(3), Font {}, 7.0) == List.filled(3, "e\u{301}")
expect fitted("e" + "\u{301}".repeat(3), Font {}, 7.0) == ["e\u{301}\u{301}", "\u{301}"]
