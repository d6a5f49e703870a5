// All that's said about a median that doesn't fit the table, or that a missing count needs.
import big { Nat }
import ./boundaries { Boundaries }
import ./distribution { Distribution }
import ./fraction { Fraction }
import ./missing { Misfit, Solved }
import ./numerals { Places, exact, range, result_of }
import ./quartiles
import ./refusal { Refusal, at_line }

// No count is missing, and the table's median is `actual`.
pub fn wrong_median(actual: Fraction, given: Fraction, places: Places?) -> Refusal {
  written = result_of(actual, places, detail: none)

  // "≈ 28.3, not 28.3" would seem to contradict itself.
  is_close = written is :rounded(_, _)
    and places is some(count)
    and numerals.round_alike(actual, given, count)
  denial = if is_close { "not exactly" } else { "not" }
  Refusal { message: "these counts have a median of {written.to_enter()}, {denial} {exact(given)}" }
}

// The count on this line is missing, and there's no median to find it from.
pub fn no_median(line_number: Int) -> Refusal {
  at_line(line_number, "to find this count, give the median on a line such as median: 32.5")
}

// One of the counts is missing, and the median that was given doesn't find it.
pub fn count_not_found(
  misfit: Misfit,
  boundaries: Boundaries,
  counts: [Nat?],
  given: Fraction,
  places: Places?,
) -> Refusal {
  edges = boundaries.values
  message = match misfit {
    :outside_classes => "the median has to lie inside the classes, which cover "
      + range(edges[0], edges[edges.size - 1])
    :every_count_fits => unsettled("every count above 0", given)
    :no_count_fits => unsettled("no count", given)
    :not_a_count(root) => near_miss(boundaries, counts, root, places)
    :level_curve(count, start) => level_curve(count, start, given, places)
  }

  Refusal { message }
}

fn unsettled(which: Str, given: Fraction) -> Text {
  "the missing count can't be found, since {which} gives a median of {exact(given)}"
}

fn level_curve(count: Nat, start: Fraction, given: Fraction, places: Places?) -> Text {
  median = result_of(start, places, detail: none).alone()
  "the missing count works out to {count}, but the curve is then level from {exact(start)} to "
    + "{exact(given)}, and the median is read at {median}"
}

// `root` is what the missing count worked out to. Books round their medians, so this says which
// exact median would give the nearest count.
fn near_miss(boundaries: Boundaries, counts: [Nat?], root: Fraction, places: Places?) -> Text {
  var message =
    "the missing count works out to {exact(root)}, but it has to be a whole number, 0 or more"
  if nearest_count(root) is some(count) and solved_as(boundaries, counts, count) is some(solved) {
    median = result_of(solved.equation.median, places, solved.data.narrowest_width)
    message.add(". A count of {count} would give a median of {median.to_enter()}")
  }

  message
}

// Returns the nearest whole number, or none if that's negative. A half goes up, even from −0.5.
fn nearest_count(root: Fraction) -> Nat? {
  claim (result is none) == (2 * root.top() < -root.bottom())
  claim if result is some(count) {
    -root.bottom() < 2 * (count.value() * root.bottom() - root.top()) <= root.bottom()
  }

  // These two roundings take a half toward 0, and away from it.
  nearest = root.rounded(if root.is_negative() { :half_down } else { :half_up })
  fraction.from_integer(nearest).to_count()
}

// Solves the table again from the median that `count` would give it. Returns none unless that finds
// `count`.
fn solved_as(boundaries: Boundaries, counts: [Nat?], count: Nat) -> Solved? {
  // Entering that median gives this table, with that count. This is checked on every call.
  claim if result is some(found) {
    found.count == count
      and missing.solve(boundaries, counts, found.equation.median) returns again
      and again == found
  }

  data = Distribution(boundaries, counts.map(each => each else count)) catch _ { return none }
  median = quartiles.read_off(data, :median).value
  solved = missing.solve(boundaries, counts, median) catch _ { return none }
  if solved.count == count { solved } else { none }
}
