// Refuses a missing count that doesn't work out whole. Books round their medians, so the refusal
// says which exact median would give the nearest count.
import big { Nat }
import ./boundaries { Boundaries }
import ./distribution { Distribution }
import ./fraction { Fraction, whole }
import ./missing { Solved }
import ./numerals { exact, with_estimate }
import ./quartiles
import ./refusal { Refusal }

// `root` is what the missing count worked out to.
pub fn refuse(boundaries: Boundaries, counts: [Nat?], root: Fraction) -> Refusal {
  var message =
    "the missing count works out to {exact(root)}, but it has to be a whole number, 0 or more"
  if nearest_count(root) is some(count) and solved_as(boundaries, counts, count) is some(solved) {
    median = with_estimate(solved.equation.median, solved.data.narrowest_width)
    message.add(". A count of {count} would give a median of {median}")
  }

  Refusal { message }
}

// Returns the nearest whole number, or none if that's negative. A half goes up, even from −0.5.
fn nearest_count(root: Fraction) -> Nat? {
  fraction.from_integer(root.plus(whole(1).half()).rounded(:floor)).to_count()
}

// Solves the table again from the median that `count` would give it. Returns none unless that finds
// `count`.
fn solved_as(boundaries: Boundaries, counts: [Nat?], count: Nat) -> Solved? {
  data = Distribution(boundaries, counts.map(each => each else count)) catch _ { return none }
  median = quartiles.read_off(data, :median).value
  solved = missing.solve(boundaries, counts, median) catch _ { return none }
  if solved.count == count { solved } else { none }
}
