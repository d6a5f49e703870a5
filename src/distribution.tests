import ./numerals { exact }
import ./samples { table_of }

fn listed(points: [Point]) -> Text {
  points.map(point => "({exact(point.x)}, {exact(point.y)})").join(" ")
}

test "the curves are plotted at the repaired boundaries" {
  data = table_of("10-19 4; 20-24 0; 25-39 6")
  expect listed(data.rising_curve()) == "(9.5, 0) (19.5, 4) (24.5, 4) (39.5, 10)"
  expect listed(data.falling_curve()) == "(9.5, 10) (19.5, 6) (24.5, 6) (39.5, 0)"
}

expect table_of("0-10 0; 10-20 0") fails Refusal {
  message: "every count is 0, so there's nothing to draw",
}
