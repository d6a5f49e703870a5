// Answers the teacher's questions from the rising curve of the finished table.
import ./curve { Reading }
import ./distribution { Distribution }
import ./fraction { Fraction, whole }
import ./numerals { exact }
import ./questions { Asked }
import ./refusal { at_line }

// Where the curve first reaches `percent` of the total.
pub data Percentile { percent: Fraction, reading: Reading }

pub type Answer =
  | percentile(Percentile)
  | top(share: Fraction, start: Percentile)
  | below(Reading)
  | above(from: Reading, count: Fraction)
  | between(low: Reading, high: Reading, count: Fraction)

pub fn answer(data: Distribution, asked: Asked) -> Answer {
  match asked.question {
    :percentile(percent) => :percentile(percentile(data, percent))
    :top(share) => :top(share, percentile(data, whole(100).minus(share)))
    :below(value) => :below(read_at(data, value, asked.line_number))
    :above(value) => {
      from = read_at(data, value, asked.line_number)
      :above(from, fraction.from_count(data.total).minus(from.height))
    }
    :between(from, to) => {
      low = read_at(data, from, asked.line_number)
      high = read_at(data, to, asked.line_number)
      :between(low, high, high.height.minus(low.height))
    }
  }
}

fn percentile(data: Distribution, percent: Fraction) -> Percentile {
  height = percent.times(fraction.from_count(data.total)).over(whole(100))
  Percentile { percent, reading: curve.read_across(data, height) }
}

fn read_at(data: Distribution, value: Fraction, line_number: Int) -> Reading {
  curve.read_up(data, value) else fail at_line(
    line_number,
    "{exact(value)} is outside the boundaries, which run from {exact(data.first().lower)} to "
      + exact(data.last().upper),
  )
}

// What percentage of the total a count is.
pub fn percentage(data: Distribution, count: Fraction) -> Fraction {
  count.over(fraction.from_count(data.total)).times(whole(100))
}
