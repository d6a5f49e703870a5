import ./pupil { round_by_hand }

fn of(top: Int, bottom: Int) -> Fraction { whole(top).over(whole(bottom)) }

expect parse("12") == whole(12)
expect parse(each("-0.25", "−.250", "-1/4")) == of(-1, 4)
expect parse(each("", "-", ".", "1/0", "1/", "1.2.3", "--1", "1e3", "1 2", "1.-2", "1/-2")) is none

expect exact(whole(0)) == "0"
expect exact(whole(1200)) == "1200"
expect exact(of(-1, 2)) == "−0.5"
expect exact(of(1, 1024)) == "0.0009765625"
expect exact(of(-98, 3)) == "−98/3"

expect result_of(of(65, 2), none, whole(10)).alone() == "32.5"
expect result_of(of(98, 3), none, whole(10)).alone() == "98/3 ≈ 32.67"
expect result_of(of(-2, 3), none, of(1, 100)).alone() == "−2/3 ≈ −0.6667"

test "what's written reads back as the same number" (top: Int, bottom: u16) {
  value = of(top, Int(bottom) + 1)
  expect parse(exact(value)) == value
}

test "an estimate is within half a hundredth of the detail" (top: i32, bottom: u16, parts: u16) {
  value = of(top, Int(bottom) + 1)
  detail = of(100, Int(parts) + 1)
  shown = parse(estimate(value, detail)) else panic("an estimate is a number")
  allowed = detail.over(whole(200))
  expect not allowed.is_below(shown.minus(value)) and not allowed.is_below(value.minus(shown))
}

fn written(value: Str, places: Places?) -> Text {
  result_of(parse(value) else panic("not a number"), places, of(1, 1000)).with_sign()
}

expect written("47", each(0, 1, 6)) == "= 47"
expect written("34.05", each(2, 6)) == "= 34.05"
expect written("34.05", 1) == "≈ 34.1"
expect written("1279/22", 1) == "≈ 58.1"
expect written("1/3", 6) == "≈ 0.333333"
expect written("1/3", none) == "= 1/3 ≈ 0.33333"

// A half goes away from zero, and a rounded zero has no sign.
expect written("-4.25", 1) == "≈ −4.3"
expect written("2.5", 0) == "≈ 3"
expect written("-0.5", 0) == "≈ −1"
expect written("-0.04", 1) == "≈ 0.0"
expect written("-0.4", 0) == "≈ 0"

// Zeros at the end are kept, and a value isn't rounded in stages.
expect written("9.96", 1) == "≈ 10.0"
expect written("99.5", 0) == "≈ 100"
expect written("0.449", 1) == "≈ 0.4"

expect result_of(of(98, 3), 1, none).alone() == "≈ 32.7"
expect result_of(of(98, 3), none, none).alone() == "98/3"

expect result_of(of(98, 3), none, whole(10)).lines() == ["98/3", "≈ 32.67"]
expect result_of(of(98, 3), 1, whole(10)).lines() == ["≈ 32.7"]

expect result_of(of(98, 3), none, whole(10)).to_enter() == "98/3 ≈ 32.67"
expect result_of(of(98, 3), 1, whole(10)).to_enter() == "98/3 ≈ 32.7"
expect result_of(of(65, 2), each(none, 1), whole(10)).to_enter() == "32.5"

expect round_alike(of(85, 3), each(of(283, 10), of(113, 4)), 1)
expect not round_alike(of(85, 3), of(567, 20), 1)
expect round_alike(of(-1, 30), of(1, 30), 1)

test "a result is rounded as it is by hand" (top: i32, bottom: u16, places: Places) {
  value = of(top, Int(bottom) + 1)
  expect result_of(value, places, none).with_sign() == round_by_hand(value, places)
}

// A generated value is seldom a half, but many of these are.
test "every small decimal is rounded as it is by hand" {
  places = each(0..=6)
  for top in -1100..=1100 {
    value = of(top, 10.pow(places + 2))
    expect result_of(value, places, none).with_sign() == round_by_hand(value, places)
  }
}
