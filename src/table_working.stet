// The working that finishes the table: its boundaries, its missing count and its totals.
import ./fraction { Fraction, whole }
import ./missing { Equation, Linear }
import ./numerals { exact, range }
import ./problem { Problem }
import ./steps { Line, Step, equals, operand }

pub fn steps_for(solved: Problem) -> List<Step> {
  var all: List<Step> = [repair_step(solved)]
  if solved.equation is some(equation) { all.push(missing_step(solved, equation)) }
  all.push(totals_step(solved))
  all
}

fn repair_step(solved: Problem) -> Step {
  if solved.gap.is_zero() {
    return Step {
      heading: "Check the class boundaries",
      lines: [:prose("There are no gaps to close, so the limits are already the boundaries.")],
    }
  }

  first = solved.entry.rows[0]
  subtraction = match solved.entry.rows {
    [_, second, ..] => "{operand(second.lower)} − {operand(first.upper)} = "
    else => ""  // A class by itself has just the gap that was given.
  }

  class = solved.data.first()
  half = operand(solved.gap.half())
  Step {
    heading: "Repair the class boundaries",
    lines: [
      equals("gap", "{subtraction}{exact(solved.gap)}"),
      :prose("Move every limit outward by half of the gap. For {first.label()}:"),
      equals("lower", "{operand(first.lower)} − {half} = {exact(class.lower)}"),
      equals("upper", "{operand(first.upper)} + {half} = {exact(class.upper)}"),
    ],
  }
}

fn missing_step(solved: Problem, equation: Equation) -> Step {
  class = solved.data.classes[equation.class_index]
  median = equation.median
  index = solved.entry.rows.find_where(row => row.count is none) else panic("a count is missing")
  total = written(equation.total)
  height = "{written(equation.before)} + {operand(equation.share)} × {written(equation.within)}"
  var lines: List<Line> = [
    :prose(
      "Call it x, so the total is {total}. The median, {exact(median)}, is in the class "
        + "{range(class.lower, class.upper)}, and the share of that class below it is:"
    ),
    :equation(
      [:run("share")],
      [
        :over("{operand(median)} − {operand(class.lower)}", operand(class.width())),
        :run("= {exact(equation.share)}"),
      ],
    ),
    :prose("Half of the total lies below the median: the earlier classes, and that share."),
    :equation([:over(total, "2")], [:run(height)]),
    equals(total, written(equation.twice_height())),
  ]
  (slope, difference) = equation.collected()
  if slope != whole(1) { lines.push(equals("{operand(slope)}x", exact(difference))) }
  lines.push(:answer("x", :exact("{solved.data.classes[index].count}")))
  Step { heading: "Find the missing count", ink: :median, lines }
}

// Writes "12", "x" or "12 + 2x".
fn written(amount: Linear) -> Text {
  if amount.unknown.is_zero() { return exact(amount.known) }

  term = if amount.unknown == whole(1) { "x" } else { "{operand(amount.unknown)}x" }
  if amount.known.is_zero() { term } else { "{exact(amount.known)} + {term}" }
}

fn totals_step(solved: Problem) -> Step {
  counts = solved.data.classes.map(class => "{class.count}").join(" + ")
  Step {
    heading: "Add up the counts",
    lines: [
      :prose(
        "Running totals from the first class give the count below each upper boundary, and from "
          + "the last class the count above each lower boundary. Both end at {counts}."
      ),
      :answer("N", :exact("{solved.data.total}")),
    ],
  }
}

// A column of the finished table. Its heading takes two lines.
pub data Column { heading: (Text, Text), cells: List<Text> }

pub fn columns(solved: Problem) -> List<Column> {
  classes = solved.data.classes
  rows = solved.entry.rows
  total = fraction.from_count(solved.data.total)
  counts = List.filled_by(rows.size, i => {
    if rows[i].count is none { "x = {classes[i].count}" } else { "{classes[i].count}" }
  })

  [
    Column { heading: ("Class", "as given"), cells: rows.map(row => row.label()) },
    Column { heading: ("Class", "boundaries"), cells: classes.map(c => range(c.lower, c.upper)) },
    Column { heading: ("Width", "w"), cells: classes.map(c => exact(c.width())) },
    Column { heading: ("Count", "f"), cells: counts },
    Column { heading: ("Less than", "upper"), cells: classes.map(c => exact(c.rise_to())) },
    Column {
      heading: ("More than", "lower"),
      cells: classes.map(c => exact(total.minus(c.rise_from()))),
    },
  ]
}
