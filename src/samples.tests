// Tables for the other modules' tests, and short ways to solve them.
import ./boundaries
import ./distribution { Distribution }
import ./entry
import ./fraction { Fraction, whole }
import ./numerals
import ./problem { Problem }

pub fn number(text: Str) -> Fraction { numerals.parse(text) else panic("not a number: {text}") }

// The table in examples/marks.txt. Its missing count is 12.
pub const spring_marks = "median: 47\n10-29 6\n30-39 10\n40-49 ?\n50-59 11\n60-69 9\n70-89 2\n"

// A semicolon ends a line in each of these helpers, as in "0-10 4; 10-20 7".
fn as_entered(lines: Str) -> Text { lines.replace(";", "\n") }

pub fn solving(lines: Str) -> Problem { problem.solve(as_entered(lines)) }

// Returns the refusal's message, or "" if the table is accepted.
pub fn refusal_of(lines: Str) -> Text {
  _ = solving(lines) catch e { return e.message }
  ""
}

pub fn table_of(rows: Str) -> Distribution {
  entered = entry.parse(as_entered(rows)).rows
  counts = entered.map(row => row.count else panic("every count is given"))
  Distribution(boundaries.repair(entered, none), counts)
}

// Puts another count, or "?" to hide it, in the row at `index`, and adds a line with the median.
pub fn with_count(rows: Str, index: Int, count: Str, median: Str) -> Text {
  var lines = rows.lines().map(line => "{line}")
  lines[index] = "{lines[index].cut_last(' ').0} {count}"
  "{lines.join("\n")}\nmedian: {median}"
}

// Few widths and counts, so that ties and empty classes are common.
pub type Width = Int where 1 <= it <= 6
pub type Count = Int where 0 <= it <= 9

// A generated table, whose boundaries are whole numbers.
pub data Sample { start: i8, classes: List<(Width, Count)> } where classes.any(class => class.1 > 0)

pub fn Sample.boundary(self, index: Int) -> Int {
  Int(@start) + @classes[..index].sum(class => class.0)
}

pub fn Sample.text(self) -> Text {
  List
    .filled_by(@classes.size, i => "{@boundary(i)} to {@boundary(i + 1)} {@classes[i].1}")
    .join("\n")
}

pub fn Sample.data(self) -> Distribution { table_of(@text()) }

// Counts the values below `limit`, supposing that each class's values are spread evenly over it.
pub fn Sample.count_below(self, limit: Fraction) -> Fraction {
  var total = whole(0)
  for i, (width, count) in @classes {
    var covered = limit.minus(whole(@boundary(i)))
    if covered.is_negative() { break }
    if whole(width).is_below(covered) { covered = whole(width) }
    total = total.plus(covered.times(whole(count)).over(whole(width)))
  }

  total
}
