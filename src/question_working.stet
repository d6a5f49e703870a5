// The arithmetic for the teacher's own questions.
import ./answers { Answer, Percentile }
import ./curve { Reading }
import ./distribution { Distribution }
import ./fraction { Fraction, whole }
import ./graph_working
import ./numerals { Numeral, Places, exact, range }
import ./steps { Ink, Line, Step, equals, operand }

// A graph holds one question for each of these.
pub const inks: List<Ink> = [:first_question, :second_question, :third_question]

pub fn symbol(percentile: Percentile) -> Text { "P{operand(percentile.percent)}" }

// Writes a count or a percentage the same way in the working and on the graph. Without `places`,
// its estimate has two, however narrow the classes are.
pub fn count_text(count: Fraction, places: Places?) -> Numeral {
  numerals.result_of(count, places, whole(1))
}

// Returns the steps that go beside each graph. The method is beside the first.
pub fn steps_by_graph(data: Distribution, all: [Answer], places: Places?) -> List<List<Step>> {
  var graphs = List<List<Step>>()
  for group in all.chunks(inks.size) {
    var beside: List<Step> = if graphs.is_empty() { [method_step()] } else { [] }
    for i, answer in group { beside.push(answer_step(data, answer, inks[i], places)) }
    graphs.push(beside)
  }

  graphs
}

fn method_step() -> Step {
  Step {
    heading: "Read the rising curve both ways",
    lines: [
      :prose(graph_working.class_letters),
      graph_working.value_formula(),
      :equation([:run("count below")], [:run("F +"), :over("value − L", "w"), :run("× f")]),
    ],
  }
}

fn answer_step(data: Distribution, answer: Answer, ink: Ink, places: Places?) -> Step {
  (heading, lines) = match answer {
    :percentile(found) =>
      ("Find percentile {exact(found.percent)}", percentile_lines(data, found, places))
    :top(share, start) =>
      ("Find where the top {operand(share)}% begins", percentile_lines(data, start, places))
    :below(reading) => (
      "Count below {exact(reading.value)}",
      below_lines(reading, places) + percentage_lines(data, reading.height, places),
    )
    :above(from, count) => {
      value = exact(from.value)
      total = fraction.from_count(data.total)
      rest = difference_lines(data, "Above {value}", total, from.height, count, places)
      ("Count above {value}", below_lines(from, places) + rest)
    }
    :between(low, high, count) => {
      values = "{exact(low.value)} and {exact(high.value)}"
      rest = difference_lines(data, "Between {values}", high.height, low.height, count, places)

      // Lined up with so long a name, the heights' formulas would run off the page.
      heights = below_lines(low, places) + below_lines(high, places)
      return Step {
        heading: "Count between {values}",
        ink,
        lines: heights + rest,
        lead_in: heights.size,
      }
    }
  }

  Step { heading, ink, lines }
}

fn percentile_lines(data: Distribution, found: Percentile, places: Places?) -> List<Line> {
  Reading { height, class, .. } = found.reading
  opening: List<Line> = [
    :prose(
      "h = {operand(found.percent)}% of {data.total} = {exact(height)} is reached in "
        + "{range(class.lower, class.upper)}."
    ),
  ]
  opening + graph_working.value_lines(data, found.reading, symbol(found), places)
}

fn below_lines(reading: Reading, places: Places?) -> List<Line> {
  Reading { height, class, value } = reading
  name = "Below {exact(value)}"
  answer: Line = :answer(name, count_text(height, places))
  if reading.is_on_boundary() {
    return [:prose("{exact(value)} is a boundary, so take its running total."), answer]
  }

  [
    :prose("{exact(value)} is in {range(class.lower, class.upper)}."),
    :equation(
      [:run(name)],
      [
        :run("{class.before} +"),
        :over("{operand(value)} − {operand(class.lower)}", operand(class.width())),
        :run("× {class.count}"),
      ],
    ),
    answer,
  ]
}

// Shows that `count` is `larger` less `smaller`, and then its percentage.
fn difference_lines(
  data: Distribution,
  name: Str,
  larger: Fraction,
  smaller: Fraction,
  count: Fraction,
  places: Places?,
) -> List<Line> {
  subtraction: List<Line> = [
    equals(name, "{operand(larger)} − {operand(smaller)}"),
    :answer(name, count_text(count, places)),
  ]
  subtraction + percentage_lines(data, count, places)
}

fn percentage_lines(data: Distribution, count: Fraction, places: Places?) -> List<Line> {
  [
    :equation([:run("Percentage")], [:over(operand(count), "{data.total}"), :run("× 100")]),
    :answer("Percentage", count_text(answers.percentage(data, count), places)),
  ]
}
