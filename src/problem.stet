// Takes a table from what the teacher entered to a finished distribution.
import ./answers { Answer, is_answer_to }
import ./boundaries { Boundaries, is_gap_of, is_repair_of }
import ./distribution { Distribution }
import ./entry { Entry }
import ./fraction { Fraction }
import ./median_refusals
import ./missing { Equation, Misfit, Solved }
import ./quartiles
import ./questions
import ./refusal { at_line }

pub type Problem {
  pub readonly entry: Entry,
  pub readonly gap: Fraction,        // what there was between the classes before the repair
  pub readonly equation: Equation?,  // what gave the missing count, if there was one
  pub readonly data: Distribution,
  pub readonly answers: List<Answer>,
}
  // The finished table has a class for each row that was entered, and no count has changed.
  claim @data.classes.size == @entry.rows.size
    and every i, row in @entry.rows { row.count is none or row.count == @data.classes[i].count }
  // Each limit has moved outward by half of the gap that was left between the rows, which is
  // exactly any gap that was given.
  claim is_gap_of(@gap, @entry.rows, @entry.gap)
  claim @data.classes.size == @entry.rows.size and every i, row in @entry.rows {
    is_repair_of(@data.classes[i].lower, @data.classes[i].upper, row, @gap)
  }
  // At most one count was worked out, and only if a median was given.
  claim @entry.rows.count(row => row.count is none) == if @equation is none { 0 } else { 1 }
  claim if @equation is some(equation) { @entry.median == equation.median }
  // Each question is answered from the finished table, in the order written.
  claim @answers.size == @entry.asked.size
    and every i, asked in @entry.asked { is_answer_to(@answers[i], asked.question, @data) }

pub fn solve(text: Str) -> Problem {
  claim if succeeds {
    entry.parse(text) returns as_read and result.entry == as_read
  }

  // The finished table has any median that was given. This is checked on every call.
  claim if succeeds and result.entry.median is some(median) {
    quartiles.read_off(result.data, :median).value == median
  }

  entered = entry.parse(text)
  repaired = boundaries.repair(entered.rows, entered.gap)

  // This comes before the missing count, so that a median is never suggested for a table that would
  // then be refused for its questions.
  check_questions(entered, repaired)

  (equation, data) = finish_counts(entered, repaired)
  answered = entered.asked.map(asked => answers.answer(data, asked.question))
  Problem { entry: entered, gap: repaired.gap, equation, data, answers: answered }
}

fn check_questions(entered: Entry, repaired: Boundaries) {
  edges = repaired.values
  for asked in entered.asked {
    questions.check_range(asked, edges[0], edges[edges.size - 1])
  }
}

// Whether the table has those boundaries, and any counts and median that were entered.
spec fn is_table_for(data: Distribution, entered: Entry, repaired: Boundaries) -> Bool {
  (entered.median is none or entered.median == quartiles.read_off(data, :median).value)
    and data.classes.size == entered.rows.size
    and every i, class in data.classes {
      (entered.rows[i].count is none or entered.rows[i].count == class.count)
        and class.lower == repaired.values[i]
        and class.upper == repaired.values[i + 1]
    }
}

// Returns the finished table, after the equation for its missing count if it had one.
fn finish_counts(entered: Entry, repaired: Boundaries) -> (Equation?, Distribution) {
  claim if succeeds { is_table_for(result.1, entered, repaired) }
  claim if succeeds {
    entered.rows.count(row => row.count is none) == if result.0 is none { 0 } else { 1 }
  }

  claim if succeeds and result.0 is some(equation) { entered.median == equation.median }

  match entered.rows.filter(row => row.count is none) {
    [] => (none, with_given_counts(entered, repaired))
    [row] => {
      solved = with_missing_count(entered, repaired, row.line_number)
      (solved.equation, solved.data)
    }
    [_, second, ..] => fail at_line(second.line_number, "only one count can be missing")
  }
}

fn with_given_counts(entered: Entry, repaired: Boundaries) -> Distribution {
  data = Distribution(repaired, entered.rows.filter_map(row => row.count))
  if entered.median is some(given) {
    actual = quartiles.read_off(data, :median).value
    if actual != given {
      fail median_refusals.wrong_median(actual, given, entered.places)
    }
  }

  data
}

// The count that's missing is on this line.
fn with_missing_count(entered: Entry, repaired: Boundaries, line_number: Int) -> Solved {
  median = entered.median else fail median_refusals.no_median(line_number)
  counts = entered.rows.map(row => row.count)
  missing.solve(repaired, counts, median) catch Misfit(misfit) {
    fail median_refusals.count_not_found(misfit, repaired, counts, median, entered.places)
  }
}
