import ./fraction { whole }
import ./numerals { exact }
import ./samples { Sample, number, table_of }

fn quartiles_of(rows: Str) -> Text {
  data = table_of(rows)
  Quartile.all.map(quartile => exact(read_off(data, quartile).value)).join(" ")
}

expect quartiles_of("0-10 5; 10-20 8; 20-30 20; 30-40 15; 40-50 7; 50-60 5") == "21 28.5 38"
expect quartiles_of("10-19 3; 20-24 6; 25-39 4") == "473/24 269/12 27.3125"
expect quartiles_of("0-10 0; 10-20 1; 20-30 0") == "12.5 15 17.5"

test "a level curve is read at its first point" {
  data = table_of("0-10 5; 10-20 0; 20-30 0; 30-40 5")
  expect read_off(data, :median).value == number("10")
  expect read_off(data, :median).level_until(data) == number("30")
  expect read_off(data, :lower).level_until(data) is none
}

test "a quartile is the lowest value with its share of the data below it" (
  sample: Sample,
  quartile: Quartile,
) {
  share = whole(sample.classes.sum(class => class.1) * quartile.quarters).over(whole(4))
  value = read_off(sample.data(), quartile).value
  expect sample.count_below(value) == share
  expect sample.count_below(value.minus(number("0.001"))).is_below(share)
}
