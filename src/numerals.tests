fn of(top: Int, bottom: Int) -> Fraction { whole(top).over(whole(bottom)) }

expect parse("12") == whole(12)
expect parse(each("-0.25", "−.250", "-1/4")) == of(-1, 4)
expect parse(each("", "-", ".", "1/0", "1/", "1.2.3", "--1", "1e3", "1 2", "1.-2", "1/-2")) is none

expect exact(whole(0)) == "0"
expect exact(whole(1200)) == "1200"
expect exact(of(-1, 2)) == "−0.5"
expect exact(of(1, 1024)) == "0.0009765625"
expect exact(of(-98, 3)) == "−98/3"

expect with_estimate(of(65, 2), whole(10)) == "32.5"
expect with_estimate(of(98, 3), whole(10)) == "98/3 ≈ 32.67"
expect with_estimate(of(-2, 3), of(1, 100)) == "−2/3 ≈ −0.6667"

test "what's written reads back as the same number" (top: Int, bottom: u16) {
  value = of(top, Int(bottom) + 1)
  expect parse(exact(value)) == value
}

test "an estimate is within half a hundredth of the detail" (top: i32, bottom: u16, parts: u16) {
  value = of(top, Int(bottom) + 1)
  detail = of(100, Int(parts) + 1)
  shown = parse(estimate(value, detail)) else panic("an estimate is a number")
  allowed = detail.over(whole(200))
  expect not allowed.is_below(shown.minus(value)) and not allowed.is_below(value.minus(shown))
}
