// Tables for the other modules' tests.
import ./boundaries
import ./distribution { Distribution }
import ./entry
import ./fraction { Fraction, whole }
import ./numerals

pub fn number(text: Str) -> Fraction { numerals.parse(text) else panic("not a number: {text}") }

// Takes rows with semicolons between them, as in "0-10 4; 10-20 7".
pub fn table_of(rows: Str) -> Distribution {
  entered = entry.parse(rows.replace(";", "\n")).rows
  counts = entered.map(row => row.count else panic("every count is given"))
  Distribution(boundaries.repair(entered, none), counts)
}

// Few widths and counts, so that ties and empty classes are common.
pub type Width = Int where 1 <= it <= 6
pub type Count = Int where 0 <= it <= 9

// A generated table, whose boundaries are whole numbers.
pub data Sample { start: i8, classes: List<(Width, Count)> } where classes.any(class => class.1 > 0)

pub fn Sample.boundary(self, index: Int) -> Int {
  Int(@start) + @classes[..index].sum(class => class.0)
}

pub fn Sample.rows(self) -> List<Text> {
  List.filled_by(@classes.size, i => "{@boundary(i)} to {@boundary(i + 1)} {@classes[i].1}")
}

pub fn Sample.data(self) -> Distribution { table_of(@rows().join(";")) }

// Counts the values below `limit`, supposing that each class's values are spread evenly over it.
pub fn Sample.count_below(self, limit: Fraction) -> Fraction {
  var total = whole(0)
  for i, (width, count) in @classes {
    var covered = limit.minus(whole(@boundary(i)))
    if covered.is_negative() { break }
    if whole(width).is_below(covered) { covered = whole(width) }
    total = total.plus(covered.times(whole(count)).over(whole(width)))
  }

  total
}
