import ./samples { Sample, number, table_of }

const unequal = "0-10 10; 10-15 15; 15-35 40"

test "the heights and the mode are worked in full" {
  all = histogram_steps(table_of(unequal))
  expect all[0].plain_text(1).contains("   10–15: height = 15 ÷ 5 = 3\n")
  expect all[1].plain_text(2).ends_with("""
       a = 3 − 1 = 2
       b = 3 − 2 = 1
       Mode = L + a ÷ (a + b) × w
         = 10 + 2 ÷ (2 + 1) × 5
       Mode = 40/3 ≈ 13.33

    """)
}

expect histogram_steps(table_of("0-5 2; 5-10 2"))[1].plain_text(2).contains("there is no mode")

expect histogram_steps(table_of("0-5 2; 5-10 2; 10-15 1"))[1]
  .plain_text(2)
  .contains("one tallest bar, 0–10.")

expect histogram_steps(table_of("0-5 2; 5-10 0; 10-15 2"))[2].heading == "Construct mode 2 of 2"

expect polygon_steps(table_of(unequal))[1]
  .plain_text(2)
  .ends_with("5 − 10 = −5, so plot (−5, 0)\n   25 + 20 = 45, so plot (45, 0)\n")

expect polygon_steps(table_of(unequal))[0]
  .plain_text(1)
  .contains("(10 + 15) ÷ 2 = 12.5, so plot (12.5, 3)")

test "a quartile is worked in full" {
  expect curve_steps(table_of(unequal))[1].plain_text(2) == """
    2. Construct the lower quartile
       h = N/4 = 16.25 is reached in 10–15.
       Q₁ = 10 + (16.25 − 10) ÷ 15 × 5
       Q₁ = 145/12 ≈ 12.08

    """
}

expect curve_steps(table_of("0-5 2; 5-10 0; 10-15 2"))[2].plain_text(3).contains("as far as 10.")

// Works out a printed formula such as "10 + (16.25 − 10) ÷ 15 × 5", as a pupil would.
fn evaluate(formula: Str) -> Fraction {
  var tokens = formula.replace("(", " ( ").replace(")", " ) ").words().map(word => "{word}")
  tokens.reverse()
  sum(edit tokens)
}

fn sum(edit tokens: List<Text>) -> Fraction {
  var value = product(edit tokens)
  while tokens.last() is some("+" | "−") {
    adds = tokens.pop() == "+"
    value = if adds { value.plus(product(edit tokens)) } else { value.minus(product(edit tokens)) }
  }

  value
}

fn product(edit tokens: List<Text>) -> Fraction {
  var value = factor(edit tokens)
  while tokens.last() is some("×" | "÷") {
    grows = tokens.pop() == "×"
    value = if grows { value.times(factor(edit tokens)) } else { value.over(factor(edit tokens)) }
  }

  value
}

fn factor(edit tokens: List<Text>) -> Fraction {
  token = tokens.pop() else panic("the formula stops short")
  if token != "(" { return number(token) }
  value = sum(edit tokens)
  _ = tokens.pop()
  value
}

test "each printed formula works out to the answer below it" (sample: Sample) {
  data = sample.data()
  for step in histogram_steps(data) + curve_steps(data) {
    lines = step.plain_text(1).lines().map(line => "{line}")
    for i, line in step.lines {
      if line is :answer(_, value) {
        formula = lines[i].cut('=').1 else panic("an equation comes before each answer")
        expect evaluate(formula) == number(value.cut(' ').0)
      }
    }
  }
}
