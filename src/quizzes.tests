// Generated lessons with questions, and what each should come to. As with a lesson, the answers are
// worked out here from the recipe.
import ./distribution { Point }
import ./fraction { Fraction, whole }
import ./lessons { Lesson }
import ./numerals { exact }
import ./questions { Question }

// So many thirds of one percent.
pub type Thirds = Int where 1 <= it <= 299

// So many sixths of the way through a class. There are few places, so questions often coincide.
pub data Place { class: u8, sixths: Int } where 0 <= sixths <= 6

pub type Ask =
  | percentile(Thirds)
  | top(Thirds)
  | below(Place)
  | above(Place)
  | between(Place, Place)

pub data Quiz { lesson: Lesson, asks: List<Ask> } where 1 <= asks.size <= 12

// The lesson with one graph's worth of questions, for the tests that go through every section.
pub fn short_quiz(lesson: Lesson) -> Quiz {
  (early, late) = (Place { class: 0, sixths: 2 }, Place { class: 5, sixths: 5 })
  Quiz { lesson, asks: [:top(30), :above(late), :between(early, late)] }
}

fn Quiz.value_at(self, place: Place) -> Fraction {
  index = Int(place.class) % @lesson.size()
  @lesson.boundary(index).plus(@lesson.width(index).times(whole(place.sixths)).over(whole(6)))
}

pub fn Quiz.question(self, index: Int) -> Question {
  match @asks[index] {
    :percentile(thirds) => :percentile(whole(thirds).over(whole(3)))
    :top(thirds) => :top(whole(thirds).over(whole(3)))
    :below(place) => :below(@value_at(place))
    :above(place) => :above(@value_at(place))
    :between(one, other) => {
      (a, b) = (@value_at(one), @value_at(other))
      if a == b {
        return :between(@lesson.boundary(0), @lesson.boundary(@lesson.size()))
      }

      if a.is_below(b) { :between(a, b) } else { :between(b, a) }
    }
  }
}

// What the teacher enters.
pub fn Quiz.text(self) -> Text {
  lines = List.filled_by(@asks.size, i => match @question(i) {
    :percentile(percent) => "ask: percentile {exact(percent)}"
    :top(share) => "ask: top {exact(share)}%"
    :below(value) => "ask: below {exact(value)}"
    :above(value) => "ask: above {exact(value)}"
    :between(low, high) => "ask: between {exact(low)} and {exact(high)}"
  })

  "{@lesson.text()}\n{lines.join("\n")}"
}

// Supposes that each class's values are spread evenly over it.
fn Quiz.count_between(self, low: Fraction, high: Fraction) -> Fraction {
  var total = whole(0), lower = @lesson.boundary(0)
  for i in 0..@lesson.size() {
    upper = lower.plus(@lesson.width(i))
    covered = fraction.smallest([high, upper]).minus(fraction.largest([low, lower]))
    if not covered.is_negative() {
      total = total.plus(whole(@lesson.count(i)).times(covered).over(@lesson.width(i)))
    }

    lower = upper
  }

  total
}

fn Quiz.point_above(self, value: Fraction) -> Point {
  Point { x: value, y: @count_between(@lesson.boundary(0), value) }
}

// Counts off values from the lowest, until so many three-hundredths of them are gone.
fn Quiz.point_after(self, thirds: Int) -> Point {
  var left = thirds * @lesson.total(), index = 0
  while left > 300 * @lesson.count(index) {
    left -= 300 * @lesson.count(index)
    index += 1
  }

  share = whole(left).over(whole(300 * @lesson.count(index)))
  Point {
    x: @lesson.boundary(index).plus(share.times(@lesson.width(index))),
    y: whole(thirds * @lesson.total()).over(whole(300)),
  }
}

// Where a question's constructions meet the curve.
pub fn Quiz.points(self, index: Int) -> List<Point> {
  match (@asks[index], @question(index)) {
    (:percentile(thirds), _) => [@point_after(thirds)]
    (:top(thirds), _) => [@point_after(300 - thirds)]
    (_, :below(value) | :above(value)) => [@point_above(value)]
    (_, :between(low, high)) => [@point_above(low), @point_above(high)]
    else => panic("a question is of the kind that was asked")
  }
}

// The count that's asked for, or none for a percentile.
pub fn Quiz.count(self, index: Int) -> Fraction? {
  match @question(index) {
    :percentile(_) | :top(_) => none
    :below(value) => @count_between(@lesson.boundary(0), value)
    :above(value) => @count_between(value, @lesson.boundary(@lesson.size()))
    :between(low, high) => @count_between(low, high)
  }
}
