// Takes a table from what the teacher entered to a finished distribution.
import ./answers { Answer, is_answer_to }
import ./boundaries { is_gap_of, is_repair_of }
import ./distribution { Distribution }
import ./entry { Entry }
import ./fraction { Fraction }
import ./missing { Equation, LevelCurve }
import ./near_miss
import ./numerals { Places, exact, result_of }
import ./quartiles
import ./questions
import ./refusal { Refusal, at_line }

pub type Problem {
  pub readonly entry: Entry,
  pub readonly gap: Fraction,        // what there was between the classes before the repair
  pub readonly equation: Equation?,  // what gave the missing count, if there was one
  pub readonly data: Distribution,
  pub readonly answers: List<Answer>,
}
  // The finished table has a class for each row that was entered, and no count has changed.
  claim @data.classes.size == @entry.rows.size
    and every i, row in @entry.rows { row.count is none or row.count == @data.classes[i].count }
  // Each limit has moved outward by half of the gap that was left between the rows, which is
  // exactly any gap that was given.
  claim is_gap_of(@gap, @entry.rows, @entry.gap)
  claim @data.classes.size == @entry.rows.size and every i, row in @entry.rows {
    is_repair_of(@data.classes[i].lower, @data.classes[i].upper, row, @gap)
  }
  // At most one count was worked out, and only if a median was given.
  claim @entry.rows.count(row => row.count is none) == if @equation is none { 0 } else { 1 }
  claim if @equation is some(equation) { @entry.median == equation.median }
  // Each question is answered from the finished table, in the order written.
  claim @answers.size == @entry.asked.size
    and every i, asked in @entry.asked { is_answer_to(@answers[i], asked.question, @data) }

pub fn solve(text: Str) -> Problem {
  claim if succeeds {
    entry.parse(text) returns as_read and result.entry == as_read
  }

  // The finished table has any median that was given. This is checked on every call.
  claim if succeeds and result.entry.median is some(median) {
    quartiles.read_off(result.data, :median).value == median
  }

  entered = entry.parse(text)
  repaired = boundaries.repair(entered.rows, entered.gap)

  // This comes before the missing count, so that a median is never suggested for a table that would
  // then be refused for its questions.
  edges = repaired.values
  for asked in entered.asked {
    questions.check_range(asked, edges[0], edges[edges.size - 1])
  }

  (equation, data): (Equation?, Distribution) = match entered.rows.filter(
    row => row.count is none
  ) {
    [] => {
      complete = Distribution(repaired, entered.rows.filter_map(row => row.count))
      if entered.median is some(median) { check_median(complete, median, entered.places) }
      (none, complete)
    }
    [row] => {
      median = entered.median else fail at_line(
        row.line_number,
        "to find this count, give the median on a line such as median: 32.5",
      )
      counts = entered.rows.map(each => each.count)
      solved = missing.solve(repaired, counts, median) catch failure {
        fail match failure {
          missing.NotACount(e) => near_miss.refuse(repaired, counts, e.root, entered.places)
          LevelCurve(level) => refuse_level(level, median, entered.places)
          Refusal(refusal) => refusal
        }
      }

      (solved.equation, solved.data)
    }
    [_, second, ..] => fail at_line(second.line_number, "only one count can be missing")
  }

  answered = entered.asked.map(asked => answers.answer(data, asked.question))
  Problem { entry: entered, gap: repaired.gap, equation, data, answers: answered }
}

fn check_median(data: Distribution, given: Fraction, places: Places?) {
  actual = quartiles.read_off(data, :median).value
  if actual == given { return }

  // "≈ 28.3, not 28.3" would seem to contradict itself.
  written = result_of(actual, places, detail: none)
  is_close = written is :rounded(_, _)
    and places is some(count)
    and numerals.round_alike(actual, given, count)
  denial = if is_close { "not exactly" } else { "not" }
  fail Refusal {
    message: "these counts have a median of {written.to_enter()}, {denial} {exact(given)}",
  }
}

fn refuse_level(level: LevelCurve, given: Fraction, places: Places?) -> Refusal {
  median = result_of(level.start, places, detail: none).alone()
  Refusal {
    message: "the missing count works out to {level.count}, but the curve is then level from "
      + "{exact(level.start)} to {exact(given)}, and the median is read at {median}",
  }
}
