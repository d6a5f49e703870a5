import ./fraction { whole }

fn described(text: Str) -> Text {
  entry = parse(text) catch e { return e.message }
  entry.rows.map(row => "{row.label()}: {row.count?.decimal() else "?"}").join(", ")
}

expect described(each("10-19 7", "10 - 19, 7", "10–19\t7", "10 to 19 | 7", "10-19: 7"))
  == "10–19: 7"

expect described(each("-10--5 2", "-10 to -5 2", "−10 - −5 2")) == "−10 to −5: 2"
expect described("\u{feff}# Shoes\r\n\r\n3 1\r\n3.5-4.5 ?\r\n5-6 x") == "3: 1, 3.5–4.5: ?, 5–6: ?"

test "a setting is read in capitals or not, and with spaces around its colon" {
  entry = parse("Title: Test 2: marks\nvariable : Mark\n0-10 4\nmedian: 5\nGap : 20/2")
  expect entry.title == "Test 2: marks"
  expect entry.variable == "Mark"
  expect entry.median == whole(5)
  expect entry.gap == whole(10)
}

test "questions can go anywhere, and are kept in order with their lines" {
  expect parse("ASK: above 7\n0-10 4\n\nAsk : below 2\n10-20 1\nask:above 7").asked == [
    Asked { line_number: 1, question: :above(whole(7)) },
    Asked { line_number: 4, question: :below(whole(2)) },
    Asked { line_number: 6, question: :above(whole(7)) },
  ]
}

expect parse("0-9 1" + "\nask: below 5".repeat(12)).asked.size == 12

expect described("0-9 1" + "\nask: below 5".repeat(each(13, 14)))
  == "line 14: a table can have at most 12 questions"

expect described(each("", "title: Empty")) == "the table has no classes"
expect described("0-1 1\n9-5 1") == "line 2: the class ends before it begins"
expect described("median: 1\nmedian: 1") == "line 2: the median is given twice"
expect described("median: ?") == "line 1: the median has to be a number, such as 32.5 or 98/3"

expect described("mean: 4")
  == "line 1: the settings are title, variable, median, gap and places, and a question begins with ask:"

expect described("gap: 1\n0-9 1\ngap: {each(1, 2)}") == "line 3: the gap is given twice"

expect described("0-9 1\ngap: {each("-1", "−0.5", "-1/3", "", "?", "ten", "1/0", "1 cm")}")
  == "line 2: the gap has to be a number, 0 or more, such as 1 or 0.1"

test "places is a whole number from 0 to 6, and can be left out" {
  places = each(0..=6)
  expect parse("0-9 1\n{each("places: ", "Places : ", "PLACES:")}{places}").places == places
  expect parse("0-9 1").places is none
}

test "places that aren't a whole number from 0 to 6 are refused" {
  value = each("7", "-1", "-0", "+1", "1.5", "1.0", "2/2", "", "one", "1 dp", "1 2", "9".repeat(30))
  expect described("0-9 1\nplaces: {value}")
    == "line 2: the number of places has to be a whole number from 0 to 6"
}

expect described("places: 0\n0-9 1\nplaces: {each(0, 2)}")
  == "line 3: the number of places is given twice"

expect described(each("10-19", "60+ 4", "10- 4", "10 19 4", "0-9 1,200", "Marks, Pupils", ", 4"))
  == "line 1: expected a class and its count, such as 10-19 7"

expect described(each("0-9 -1", "0-9 2.5", "0-9 many", "0-9,"))
  == "line 1: a count has to be a whole number, 0 or more, or ? if it's missing"

test "any text is read or refused" (text: Text) { _ = described(text) }
