// Answers the teacher's questions from the rising curve of the finished table.
import ./curve { Reading, is_read_from }
import ./distribution { Distribution }
import ./fraction { Fraction, whole }
import ./quartiles { Quartile }
import ./questions { Question }
import ./rational { Rational, exactly, integer }

// Where the curve first reaches `percent` of the total.
pub data Percentile { percent: Fraction, reading: Reading }

pub type Answer =
  | percentile(Percentile)
  | top(share: Fraction, start: Percentile)
  | below(Reading)
  | above(from: Reading, count: Fraction)
  | between(low: Reading, high: Reading, count: Fraction)

spec fn percent_of(percent: Fraction, data: Distribution) -> Rational {
  exactly(percent).times(integer(data.total.value())).over(integer(100))
}

// Whether the reading is at that percentage of the total, and no earlier class gets so high.
spec fn is_percentile(found: Percentile, data: Distribution) -> Bool {
  height = found.reading.height
  is_read_from(found.reading, data)
    and exactly(height).equals(percent_of(found.percent, data))
    and found.reading.class.before.value() * height.bottom() < height.top()
}

spec fn is_read_at(reading: Reading, value: Fraction, data: Distribution) -> Bool {
  reading.value == value and is_read_from(reading, data)
}

pub spec fn is_answer_to(found: Answer, question: Question, data: Distribution) -> Bool {
  match question {
    :percentile(percent) =>
      found is :percentile(at) and at.percent == percent and is_percentile(at, data)
    :top(wanted) => found is :top(share, start)
      and share == wanted
      and exactly(start.percent).equals(integer(100).minus(exactly(share)))
      and is_percentile(start, data)
    :below(value) => found is :below(reading) and is_read_at(reading, value, data)
    :above(value) => found is :above(from, count)
      and is_read_at(from, value, data)
      and exactly(count).equals(integer(data.total.value()).minus(exactly(from.height)))
    :between(from, to) => found is :between(low, high, count)
      and is_read_at(low, from, data)
      and is_read_at(high, to, data)
      and exactly(count).equals(exactly(high.height).minus(exactly(low.height)))
  }
}

// The question's values have to be within the boundaries, which `questions.check_range` sees to.
pub fn answer(data: Distribution, question: Question) -> Answer {
  claim is_answer_to(result, question, data)

  match question {
    :percentile(percent) => :percentile(percentile(data, percent))
    :top(share) => :top(share, percentile(data, whole(100).minus(share)))
    :below(value) => :below(read_at(data, value))
    :above(value) => {
      from = read_at(data, value)
      :above(from, fraction.from_count(data.total).minus(from.height))
    }
    :between(from, to) => {
      (low, high) = (read_at(data, from), read_at(data, to))
      :between(low, high, high.height.minus(low.height))
    }
  }
}

fn percentile(data: Distribution, percent: Fraction) -> Percentile {
  claim result.percent == percent and is_percentile(result, data)
  claim result.reading == curve.read_across(data, result.reading.height)

  hundredfold = percent.times(fraction.from_count(data.total))
  height = hundredfold.over(whole(100))
  proof rational.over_follows(
    height,
    hundredfold,
    exactly(percent).times(integer(data.total.value())),
    whole(100),
    integer(100),
  )
  Percentile { percent, reading: curve.read_across(data, height) }
}

fn read_at(data: Distribution, value: Fraction) -> Reading {
  curve.read_up(data, value) else panic("a value is within the boundaries")
}

// What percentage of the total a count is.
pub fn percentage(data: Distribution, count: Fraction) -> Fraction {
  spec exact_share = exactly(count).over(integer(data.total.value()))
  claim exactly(result).equals(exact_share.times(integer(100)))

  share = count.over(fraction.from_count(data.total))
  percent = share.times(whole(100))
  proof rational.times_follows(percent, share, exact_share, whole(100), integer(100))
  percent
}

// The count below percentile p is exactly p% of the total.
pub proof fn directions_agree(data: Distribution, percent: Fraction) {
  claim if percentile(data, percent) returns found
      and curve.read_up(data, found.reading.value) returns back {
    back is some(reading) and exactly(reading.height).equals(percent_of(percent, data))
  }

  if percentile(data, percent) returns found
      and curve.read_up(data, found.reading.value) returns back {
    curve.is_within(found.reading, data)
    if back is some(reading) { curve.has_one_height(reading, found.reading, data) }
  }
}

// Percentiles 25, 50 and 75 are the quartiles.
pub proof fn includes_quartiles(data: Distribution, percent: Fraction, quartile: Quartile) {
  require percent.equals(25 * quartile.quarters, 1)
  claim if percentile(data, percent) returns found
      and quartiles.read_off(data, quartile) returns reading {
    found.reading == reading
  }

  if percentile(data, percent) returns found
      and quartiles.read_off(data, quartile) returns reading {
    fraction.equal_results(
      found.reading.height,
      percent_of(percent, data),
      reading.height,
      Rational { top: data.total.value() * quartile.quarters, bottom: 4 },
    )
  }
}
