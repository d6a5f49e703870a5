// Turns the limits that the teacher wrote into class boundaries that touch.
import ./entry { Row }
import ./fraction { Fraction, whole }
import ./numerals { exact }
import ./refusal { at_line }

// Class i runs from `values[i]` to `values[i + 1]`, so the classes can't overlap or leave a gap.
// `gap` is what there was between them before the repair.
pub type Boundaries { pub readonly values: List<Fraction>, pub readonly gap: Fraction }
  claim @values.size >= 2
  // Every class has some width.
  claim every i in 1..@values.size { @values[i - 1].is_below(@values[i]) }

// Moves each limit outward by half of the gap between the classes.
pub fn repair(rows: [Row]) -> Boundaries {
  require rows.size > 0
  claim if succeeds { result.values.size == rows.size + 1 }

  gap = common_gap(rows)
  var values: List<Fraction> = [rows[0].lower.minus(gap.half())]
  for index, row in rows {
    upper = row.upper.plus(gap.half())
    if not values[index].is_below(upper) {
      fail at_line(row.line_number, "the class {row.label()} has no width")
    }

    values.push(upper)
  }

  Boundaries { values, gap }
}

// Returns the gap between one class and the next, which has to be the same all the way along.
fn common_gap(rows: [Row]) -> Fraction {
  if rows.size == 1 { return whole(0) }

  gaps = List.filled_by(rows.size - 1, i => rows[i + 1].lower.minus(rows[i].upper))
  for i, gap in gaps {
    if gap.is_negative() {
      fail at_line(rows[i + 1].line_number, "{rows[i + 1].label()} overlaps {rows[i].label()}")
    }
  }

  smallest = fraction.smallest(gaps)
  for i, gap in gaps {
    if gap != smallest or is_hole(gap, rows[i], rows[i + 1]) {
      fail at_line(
        rows[i + 1].line_number,
        "the gap of {exact(gap)} between {rows[i].label()} and {rows[i + 1].label()} can't be "
          + "repaired. Check the limits, or if a class was left out, add it with a count of 0",
      )
    }
  }

  smallest
}

// A gap above 1 can come from rounding, as in 100-190 and 200-290. But if a neighbouring class
// would fit in it, as with 0-10 and 20-30, it's far likelier that a class was left out.
fn is_hole(gap: Fraction, before: Row, after: Row) -> Bool {
  whole(1).is_below(gap)
    and [before, after].any(row => not gap.is_below(row.upper.minus(row.lower)))
}
