// Reads printed working as a pupil would, by the usual rules of notation. It has its own way of
// reading numerals, and fails on anything that could be read in two ways, such as 2/3x.
import ./fraction { Fraction, power_of_ten, whole }
import ./steps { Step }

// What each letter or name stands for.
pub type Names = Map<Text, Fraction>

pub data Unreadable { formula: Text }

// `tokens` is what's left to read, with the next one last.
type Reader { formula: Str, tokens: List<Text>, names: Names }

// Works out a formula such as "10 + (16.25 − 10) ÷ 15 × 5" or "4 + (2/3)x".
pub fn evaluate(formula: Str, names: Names = Map()) -> Fraction fails Unreadable {
  var reader = Reader { formula, tokens: tokens_of(formula).reversed(), names }
  value = reader.sum()
  if not reader.tokens.is_empty() { fail Unreadable { formula } }
  value
}

// Puts a "·" wherever a letter is written right after a number or a bracket.
fn tokens_of(formula: Str) -> List<Text> {
  var spaced = "", previous = ' '
  for c in formula.chars {
    if c is 'a'..='z' | 'A'..='Z' and previous is '0'..='9' | ')' { spaced.add(" · ") }
    spaced.add(if c is '(' | ')' | '/' | '−' { " {c} " } else { "{c}" })
    previous = c
  }

  spaced.words().map(word => "{word}")
}

fn Reader.skip(edit self, token: Str) -> Bool {
  is_next = @tokens.last() == token
  if is_next { _ = @tokens.pop() }
  is_next
}

// A minus sign can only open a sum, so 5 − −3 isn't read.
fn Reader.sum(edit self) -> Fraction fails Unreadable {
  var value = if @skip("−") { whole(0).minus(@product()) } else { @product() }
  while @tokens.last() is some("+" | "−") {
    adds = @tokens.pop() == "+"
    value = if adds { value.plus(@product()) } else { value.minus(@product()) }
  }

  value
}

// A slash is a division like any other, so 6 ÷ 2/3 is 1.
fn Reader.product(edit self) -> Fraction fails Unreadable {
  var value = @factor(), has_divided = false
  while @tokens.last() is some("×" | "·" | "÷" | "/") {
    sign = @tokens.pop()
    if sign == "·" and has_divided { fail Unreadable { formula: @formula } }
    has_divided = sign is some("÷" | "/")
    value = if has_divided { value.over(@factor()) } else { value.times(@factor()) }
  }

  value
}

fn Reader.factor(edit self) -> Fraction fails Unreadable {
  unreadable = Unreadable { formula: @formula }
  token = @tokens.pop() else fail unreadable
  if token != "(" {
    return @names.get(token) else decimal(token) else fail unreadable
  }

  value = @sum()
  if not @skip(")") { fail unreadable }
  value
}

fn decimal(numeral: Str) -> Fraction? {
  var digits = whole(0)
  for byte in numeral.replace(".", "").bytes {
    digits = digits.times(whole(10)).plus(whole(try byte.to_digit(10)))
  }

  digits.over(power_of_ten(places(numeral)))
}

fn places(numeral: Str) -> Size { (numeral.cut('.').1 else "").size }

// Whether all the sides of "a = b = c" are exactly equal, and any "≈ d" after them is right to its
// last digit.
pub fn holds(equation: Str, names: Names = Map()) -> Bool {
  (exact, estimate) = equation.cut_text(" ≈ ")
  sides = exact.split_text(" = ").map(side => evaluate(side, names))
  if sides.size < 2 or sides.any(side => side != sides[0]) { return false }

  rounded = estimate else return true
  error = evaluate(rounded).minus(sides[0]).times(power_of_ten(places(rounded)))
  not whole(1).is_below(error.times(error).times(whole(4)))
}

// Rounds as at school: divides to one more place than is wanted, and goes up if that digit is 5 or
// more. Returns "= 47" or "≈ 58.1".
pub fn round_by_hand(value: Fraction, wanted: Int) -> Text {
  top = value.numerator.abs().to_int() else panic("a test's numbers are small")
  bottom = value.denominator.to_int() else panic("a test's numbers are small")
  var units = top / bottom, left = top % bottom, decimals = 0, done = 0
  while done < wanted and left > 0 {
    decimals = 10 * decimals + 10 * left / bottom
    left = 10 * left % bottom
    done += 1
  }

  if 10 * left / bottom >= 5 { decimals += 1 }
  if decimals == 10.pow(done) {
    units += 1
    decimals = 0
  }

  sign = if value.is_negative() and units + decimals > 0 { "−" } else { "" }
  tail = if done == 0 { "" } else { ".{decimals.zero_pad(done)}" }
  "{if left == 0 { "=" } else { "≈" }} {sign}{units}{tail}"
}

// A step's lines as they're printed, without its heading.
pub fn lines_of(step: Step) -> List<Text> {
  step.plain_text(1).lines()[1..].map(line => "{line.trim()}")
}

// Every line of a step that has an equals sign. One that begins with it is joined to the line
// above.
pub fn equations(step: Step) -> List<Text> {
  var found = List<Text>()
  for line in lines_of(step).filter(line => line.has('=')) {
    if line.starts_with("=") { found[found.size - 1].add(" {line}") } else { found.push(line) }
  }

  found
}

expect holds(each("1 + 2 × 3 = 7", "6 ÷ 2/3 = 1", "(−1) − (−3.5) = 5/2", "−2/3 = −4/6 ≈ −0.67"))
expect not holds(each("1 + 1 = 2 = 3", "2/3 = 0.67", "2/3 = 4/6 ≈ 0.66", "2"))
expect holds("(2/3)x = 3x/4 − 0.5", Map.of_pairs([("x", whole(6))]))
expect evaluate(each("2/3x", "5 − −3", "(1", "1 2", "y"), Map.of_pairs([("x", whole(1))])) fails _
