import ./fraction { whole }
import ./numerals { exact }
import ./samples { Sample, number, table_of }

fn height_at(value: Str) -> Text? {
  read_up(table_of("0-10 4; 10-20 0; 20-23 2"), number(value)).map(reading => exact(reading.height))
}

test height_at {
  "-0.001" => none
  "0"      => "0"
  "2.5"    => "1"
  "10"     => "4"
  "15"     => "4"
  "21"     => "14/3"
  "23"     => "6"
  "23.001" => none
}

test "the height at a value is the count below it" (sample: Sample, sixths: u8) {
  value = whole(6 * Int(sample.start) + Int(sixths) - 3).over(whole(6))
  is_outside = value.is_below(whole(sample.boundary(0)))
    or whole(sample.boundary(sample.classes.size)).is_below(value)
  expect read_up(sample.data(), value)?.height
    == if is_outside { none } else { sample.count_below(value) }
}

test "going across from a height, and back up, gives that height" (sample: Sample, pick: u16) {
  data = sample.data()
  thirds = Int(pick) % (3 * sample.classes.sum(class => class.1)) + 1
  reading = read_across(data, whole(thirds).over(whole(3)))
  expect read_up(data, reading.value) == reading
}
