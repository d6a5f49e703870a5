// Refuses a missing count that doesn't work out whole. Books round their medians, so the refusal
// says which exact median would give the nearest count.
import big { Nat }
import ./boundaries { Boundaries }
import ./distribution { Distribution }
import ./fraction { Fraction }
import ./missing { Solved }
import ./numerals { Places, exact }
import ./quartiles
import ./refusal { Refusal }

// `root` is what the missing count worked out to.
pub fn refuse(boundaries: Boundaries, counts: [Nat?], root: Fraction, places: Places?) -> Refusal {
  var message =
    "the missing count works out to {exact(root)}, but it has to be a whole number, 0 or more"
  if nearest_count(root) is some(count) and solved_as(boundaries, counts, count) is some(solved) {
    message.add(". A count of {count} would give a median of {median_to_enter(solved, places)}")
  }

  Refusal { message }
}

fn median_to_enter(solved: Solved, places: Places?) -> Text {
  numerals.result_of(solved.equation.median, places, solved.data.narrowest_width).to_enter()
}

// Returns the nearest whole number, or none if that's negative. A half goes up, even from −0.5.
fn nearest_count(root: Fraction) -> Nat? {
  claim (result is none) == (2 * root.top() < -root.bottom())
  claim if result is some(count) {
    -root.bottom() < 2 * (count.value() * root.bottom() - root.top()) <= root.bottom()
  }

  // These two roundings take a half toward 0, and away from it.
  nearest = root.rounded(if root.is_negative() { :half_down } else { :half_up })
  fraction.from_integer(nearest).to_count()
}

// Solves the table again from the median that `count` would give it. Returns none unless that finds
// `count`.
fn solved_as(boundaries: Boundaries, counts: [Nat?], count: Nat) -> Solved? {
  // Entering that median gives this table, with that count. This is checked on every call.
  claim if result is some(found) {
    found.count == count
      and missing.solve(boundaries, counts, found.equation.median) returns again
      and again == found
  }

  data = Distribution(boundaries, counts.map(each => each else count)) catch _ { return none }
  median = quartiles.read_off(data, :median).value
  solved = missing.solve(boundaries, counts, median) catch _ { return none }
  if solved.count == count { solved } else { none }
}
