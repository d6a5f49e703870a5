// Turns the limits that the teacher wrote into class boundaries that touch.
import ./entry { Gap, Row }
import ./fraction { Fraction, whole }
import ./numerals { exact }
import ./rational { Rational, exactly, integer }
import ./refusal { Refusal, at_line }

// Class i runs from `values[i]` to `values[i + 1]`, so the classes can't overlap or leave a gap.
// `gap` is what there was between them before the repair.
pub type Boundaries { pub readonly values: List<Fraction>, pub readonly gap: Fraction }
  claim @values.size >= 2
  // Every class has some width.
  claim every i in 1..@values.size { @values[i - 1].is_below(@values[i]) }

// Whether `gap` is what the teacher left between each class and the next, and is any that was
// given. One class has no gap unless it's given.
pub spec fn is_gap_of(gap: Fraction, rows: [Row], given: Gap?) -> Bool {
  is_as_given = if given is some(stated) { gap == stated } else { rows.size > 1 or gap.top() == 0 }
  gap.top() >= 0 and is_as_given and every i in 1..rows.size {
    exactly(gap).equals(exactly(rows[i].lower).minus(exactly(rows[i - 1].upper)))
  }
}

spec fn half_of(gap: Fraction) -> Rational { exactly(gap).over(integer(2)) }

// Whether `lower` and `upper` are the row's limits, each moved outward by half of the gap.
pub spec fn is_repair_of(lower: Fraction, upper: Fraction, row: Row, gap: Fraction) -> Bool {
  exactly(lower).equals(exactly(row.lower).minus(half_of(gap)))
    and exactly(upper).equals(exactly(row.upper).plus(half_of(gap)))
}

// So a value that was counted in a class is still in that class after the repair.
pub proof fn no_value_is_left_out(lower: Fraction, upper: Fraction, row: Row, gap: Fraction) {
  require is_repair_of(lower, upper, row, gap), gap.top() >= 0
  claim exactly(lower).is_at_most(exactly(row.lower))
  claim exactly(row.upper).is_at_most(exactly(upper))

  rational.moves_outward(exactly(row.lower), half_of(gap))
  rational.moves_outward(exactly(row.upper), half_of(gap))
}

// Closes the gap between the classes, or refuses the table if it can't be closed.
pub fn repair(rows: [Row], given: Gap?) -> Boundaries {
  require rows.size > 0
  claim if succeeds {
    result.values.size == rows.size + 1
      and is_gap_of(result.gap, rows, given)
      and every i, row in rows {
        is_repair_of(result.values[i], result.values[i + 1], row, result.gap)
      }
  }

  gap = if given is some(stated) { confirm_gap(rows, stated) } else { guess_gap(rows) }
  half = gap.half()
  var values: List<Fraction> = [rows[0].lower.minus(half)]
  proof rational.minus_follows(values[0], rows[0].lower, exactly(rows[0].lower), half, half_of(gap))
  for index, row in rows {
    invariant values.size == index + 1

    upper = row.upper.plus(half)
    proof {
      rational.plus_follows(upper, row.upper, exactly(row.upper), half, half_of(gap))
      if index > 0 {
        halves_meet(values[index], rows[index - 1].upper, row.lower, gap)
      }
    }

    if not values[index].is_below(upper) {
      fail at_line(row.line_number, "the class {row.label()} has no width")
    }

    values.push(upper)
  }

  Boundaries { values, gap }
}

// Half of a gap above where it begins is half of it below where it ends.
proof fn halves_meet(middle: Fraction, from: Fraction, to: Fraction, gap: Fraction) {
  require exactly(gap).equals(exactly(to).minus(exactly(from)))
  require exactly(middle).equals(exactly(from).plus(half_of(gap)))
  claim exactly(middle).equals(exactly(to).minus(half_of(gap)))

  rational.equality_chains(
    exactly(middle),
    exactly(from).plus(half_of(gap)),
    exactly(to).minus(half_of(gap)),
  )
}

// Returns the gap that was given, if it's what there is between each class and the next.
fn confirm_gap(rows: [Row], given: Gap) -> Fraction {
  claim if succeeds { is_gap_of(result, rows, given) }

  // Nothing is guessed, so the right gap is never refused.
  claim if is_gap_of(given, rows, given) { succeeds }

  for i in 1..rows.size {
    gap = rows[i].lower.minus(rows[i - 1].upper)
    proof if is_gap_of(given, rows, given) {
      spec between = exactly(rows[i].lower).minus(exactly(rows[i - 1].upper))
      fraction.equal_results(gap, between, given, between)
    }

    if gap.is_negative() { fail overlap(rows[i - 1], rows[i]) }
    if gap != given {
      fail at_line(
        rows[i].line_number,
        "the gap between {rows[i - 1].label()} and {rows[i].label()} is {exact(gap)}, but you gave "
          + "a gap of {exact(given)}",
      )
    }
  }

  given
}

// Returns the gap between one class and the next, which has to be the same all the way along, and
// mustn't look like a class that was left out.
fn guess_gap(rows: [Row]) -> Fraction {
  claim if succeeds { is_gap_of(result, rows, none) }

  if rows.size == 1 { return whole(0) }

  gap = common_gap(rows)
  for i in 1..rows.size {
    if is_hole(gap, rows[i - 1], rows[i]) {
      fail at_line(
        rows[i].line_number,
        "the gap of {gap_text(gap, rows[i - 1], rows[i])} can't be repaired. {advice}. If no class "
          + "is missing, add the line gap: {exact(gap)}",
      )
    }
  }

  gap
}

// If the gaps differ, there's no telling which is the slip, so the refusal gives both.
fn common_gap(rows: [Row]) -> Fraction {
  require rows.size > 1
  claim if succeeds { is_gap_of(result, rows, none) }

  gaps = List.filled_by(rows.size - 1, i => rows[i + 1].lower.minus(rows[i].upper))
  for i, gap in gaps {
    invariant i == 0 or gaps[0].top() >= 0

    if gap.is_negative() { fail overlap(rows[i], rows[i + 1]) }
  }

  first = gaps[0]
  for i, gap in gaps {
    invariant every j in 1..i + 1 {
      exactly(first).equals(exactly(rows[j].lower).minus(exactly(rows[j - 1].upper)))
    }

    if gap != first {
      fail at_line(
        rows[i].line_number,
        "the gaps differ: {gap_text(first, rows[i - 1], rows[i])}, but "
          + "{gap_text(gap, rows[i], rows[i + 1])}. {advice}",
      )
    }
  }

  first
}

const advice = "Check the limits, or if a class was left out, add it with a count of 0"

fn gap_text(gap: Fraction, before: Row, after: Row) -> Text {
  "{exact(gap)} between {before.label()} and {after.label()}"
}

fn overlap(before: Row, after: Row) -> Refusal {
  at_line(after.line_number, "{after.label()} overlaps {before.label()}")
}

// A gap is the step that the values were rounded to, as in 100-190 and 200-290, so a class of more
// than one value is at least that wide. If a neighbouring class would fit in a gap above 1, as with
// 0-10 and 20-30, it's also far likelier that a class was left out.
fn is_hole(gap: Fraction, before: Row, after: Row) -> Bool {
  [before, after].any(row => {
    width = row.upper.minus(row.lower)
    if whole(1).is_below(gap) { return not gap.is_below(width) }
    not width.is_zero() and width.is_below(gap)
  })
}
