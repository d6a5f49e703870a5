// Solves for one missing count, from the median.
import big { Nat }
import ./boundaries { Boundaries }
import ./distribution { Distribution }
import ./fraction { Fraction, whole }
import ./quartiles

// A total that may include the missing count x. It stands for `known + unknown × x`.
pub data Linear { known: Fraction, unknown: Fraction }

// Says that at the median, the rising curve is at half of `total`.
pub data Equation {
  median: Fraction,
  class_index: Size,  // the class that the median is in
  share: Fraction,    // how far through that class it is, up to 1
  total: Linear,
  before: Linear,  // the counts below that class
  within: Linear,  // that class's own count
}

// Twice the height of the curve at the median, which has to equal the total.
pub fn Equation.twice_height(self) -> Linear {
  Linear {
    known: @before.known.plus(@share.times(@within.known)).times(whole(2)),
    unknown: @before.unknown.plus(@share.times(@within.unknown)).times(whole(2)),
  }
}

// Collects the equation's terms into `a × x = b`, and returns a and b. a is never negative.
pub fn Equation.collected(self) -> (Fraction, Fraction) {
  height = @twice_height()
  if @total.unknown.is_below(height.unknown) {
    return (height.unknown.minus(@total.unknown), @total.known.minus(height.known))
  }

  (@total.unknown.minus(height.unknown), height.known.minus(@total.known))
}

pub data Solved { equation: Equation, count: Nat, data: Distribution }

// Why the median doesn't give a count. median_refusals.stet puts each of these into words.
pub type Misfit =
  | outside_classes
  | every_count_fits
  | no_count_fits
  | not_a_count(root: Fraction)               // it works out negative, or isn't whole
  | level_curve(count: Nat, start: Fraction)  // the curve is then level from `start` to the median

// Fills in the one count that's none.
pub fn solve(boundaries: Boundaries, counts: [Nat?], median: Fraction) -> Solved {
  require counts.size + 1 == boundaries.values.size
  require counts.count(count => count is none) == 1

  // The finished table has the median that was given. This is checked on every call.
  claim if succeeds { quartiles.read_off(result.data, :median).value == median }
  claim if succeeds { result.equation.median == median }

  // It has the boundaries and the counts that were given, and the count that was found.
  claim if succeeds {
    result.data.classes.size == counts.size and every i, class in result.data.classes {
      class.count == (counts[i] else result.count)
        and class.lower == boundaries.values[i]
        and class.upper == boundaries.values[i + 1]
    }
  }

  equation = equation_for(boundaries.values, counts, median)
  root = equation.root()
  count = root.to_count() else fail Misfit.not_a_count(root)

  // The equation can also hold further along a level stretch of the curve than the median.
  data = Distribution(boundaries, counts.map(each => each else count))
  actual = quartiles.read_off(data, :median).value
  if actual != median { fail Misfit.level_curve(count, actual) }

  Solved { equation, count, data }
}

fn equation_for(edges: [Fraction], counts: [Nat?], median: Fraction) -> Equation {
  end = edges.find_where(edge => not edge.is_below(median))
  if end is not some(index) or index == 0 { fail Misfit.outside_classes }

  class_index = index - 1
  Equation {
    median,
    class_index,
    share: median.minus(edges[class_index]).over(edges[index].minus(edges[class_index])),
    total: sum_of(counts),
    before: sum_of(counts[..class_index]),
    within: sum_of(counts[class_index..index]),
  }
}

fn sum_of(counts: [Nat?]) -> Linear {
  var known = Nat.zero()
  for each in counts {
    if each is some(count) { known = known.add(count) }
  }

  Linear { known: fraction.from_count(known), unknown: whole(counts.count(each => each is none)) }
}

fn Equation.root(self) -> Fraction {
  (slope, difference) = @collected()

  // x cancels out if the median is the midpoint of the class whose count is missing.
  if slope.is_zero() {
    fail if difference.is_zero() { Misfit.every_count_fits } else { Misfit.no_count_fits }
  }

  difference.over(slope)
}
