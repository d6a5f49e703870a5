import ./numerals { exact }
import ./samples { number }

fn described(values: Str) -> Text {
  marks = values.words().map(word => number(word))
  scale = fit_marks(marks[0], marks[marks.size - 1], 16, marks)
  "{exact(scale.start)} to {exact(scale.value_at(scale.squares))} by {exact(scale.unit.value())}"
}

expect described("0 40 80") == "0 to 80 by 5"
expect described("0 40 81") == "0 to 90 by 10"
expect described("-7 0 21") == "−8 to 22 by 2"
expect described("9.5 29.5 59.5") == "9.5 to 59.5 by 5"
expect described("1/3 4/3 7/3") == "0.2 to 2.4 by 0.2"
expect described("1000.001 1000.004") == "1000.001 to 1000.004 by 0.0002"

test "having the marks on lines comes before having the largest scale" {
  marks = List.filled_by(16, i => whole(10 * i + 5))
  expect fit(whole(0), whole(160), 16, whole(0)).unit.value() == whole(10)
  expect fit_marks(whole(0), whole(160), 16, marks).unit.value() == whole(20)
}

test "an axis covers its values, fits the paper, and uses a good part of it" (
  start: i32,
  length: u32,
  divisor: u16,
  anchor: i8,
) {
  low = whole(start).over(whole(Int(divisor) + 1))
  high = low.plus(whole(Int(length) + 1).over(whole(Int(divisor) + 1)))
  scale = fit(low, high, 16, whole(anchor).half())
  expect not scale.position(low).is_negative()
  expect not whole(scale.squares).is_below(scale.position(high))
  expect 7 <= scale.squares <= 16
  expect exact(scale.unit.value()).trim_chars(ascii_set("0.")) is "1" | "2" | "5"
}

test "an axis has the largest scale that fits" (start: i16, length: u16, divisor: u8, anchor: i8) {
  low = whole(start).over(whole(Int(divisor) + 1))
  high = low.plus(whole(Int(length) + 1).over(whole(Int(divisor) + 1)))
  zero = whole(anchor).half()
  unit = fit(low, high, 16, zero).unit.value()
  finer = unit.times(number(if exact(unit).has('5') { "0.4" } else { "0.5" }))
  lines_below = low.minus(zero).over(finer).rounded(:floor)
  end = zero.plus(fraction.from_integer(lines_below.add_int(16)).times(finer))
  expect end.is_below(high)
}
