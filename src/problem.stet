// Takes a table from what the teacher entered to a finished distribution.
import ./boundaries
import ./distribution { Distribution }
import ./entry { Entry }
import ./fraction { Fraction }
import ./missing { Equation }
import ./numerals { exact }
import ./quartiles
import ./refusal { Refusal, at_line }

pub data Problem {
  entry: Entry,
  gap: Fraction,        // what there was between the classes before the repair
  equation: Equation?,  // what gave the missing count, if there was one
  data: Distribution,   // has a class for each of the entry's rows
}

pub fn solve(text: Str) -> Problem {
  entered = entry.parse(text)
  repaired = boundaries.repair(entered.rows)
  match entered.rows.filter(row => row.count is none) {
    [] => {
      data = Distribution(repaired, entered.rows.filter_map(row => row.count))
      if entered.median is some(median) { check_median(data, median) }
      Problem { entry: entered, gap: repaired.gap, equation: none, data }
    }
    [row] => {
      median = entered.median else fail at_line(
        row.line_number,
        "to find this count, give the median on a line such as median: 32.5",
      )
      solved = missing.solve(repaired, entered.rows.map(each => each.count), median)
      Problem { entry: entered, gap: repaired.gap, equation: solved.equation, data: solved.data }
    }
    [_, second, ..] => fail at_line(second.line_number, "only one count can be missing")
  }
}

fn check_median(data: Distribution, given: Fraction) {
  actual = quartiles.read_off(data, :median).value
  if actual != given {
    fail Refusal { message: "these counts have a median of {exact(actual)}, not {exact(given)}" }
  }
}
