# ogive

Draws worked graphs from a grouped frequency table, for teaching. It repairs the class boundaries, solves for a missing count, and makes one SVG sheet with a histogram, a frequency polygon, and the rising and falling cumulative curves. Dashed ruler constructions find the mode, the median and the quartiles, with the arithmetic beside them, step by step, in exact fractions. It also answers your own questions from the curve, such as how many scored above 55.

## Running it
Build it with `stet build`, which writes tmp/main. Then:

    tmp/main examples/marks.txt --out marks.svg
    tmp/main examples/heights.txt --only curves > curves.svg
    printf '0-10 10\n10-15 15\n15-35 40\n' | tmp/main --text

`--only` keeps one section, and can be repeated: `totals`, `histogram`, `polygon`, `curves` or `questions`. `--text` gives just the working, as plain text. The SVG is measured in millimetres, so at 100% its squares are real centimetres. The whole sheet is long, but one section usually fits on A4 on its side, unless it has many questions.

It exits with 1 if the table is refused or has no questions for `--only questions`, with 2 for a wrong option, a file that can't be read or an `--out` that would overwrite the table, and with 3 if the output can't be written.

## Writing a table
    title: Marks in the spring test
    variable: Mark
    median: 47

    10-29   6
    30-39   10
    40-49   ?
    50-59   11
    60-69   9
    70-89   2

- Each row has a class and its count, with spaces, a tab, a comma, a semicolon, a colon or `|` between them. Rows can be in any order, and a line that starts with `#` is a comment.
- A line ends with LF, CR, CR LF (which is one ending), a vertical tab, a form feed, U+0085, U+2028 or U+2029, in any mixture. Messages number the lines that way.
- A class is `10-19`, `-5 to 0`, or a single value such as `3`. Limits, the median and the gap can be decimals, or fractions such as `98/3`.
- If there's the same gap between all the classes, each limit moves outward by half of it, so 10-29 becomes 9.5–29.5. If the gaps differ, or are so wide that a class seems to be missing, the table is refused.
- Whether a class is missing is a guess, and it can be wrong either way: the midpoints `10`, `20`, `30` are refused, and `10-19`, `25-39` is repaired though you may have dropped a row. To settle it, give the gap on a line such as `gap: 10`. Then the table is refused unless every gap is exactly that, and each limit moves outward by half of it, even if there's only one class.
- One count can be `?` or `x`, if you give the `median`. It's accepted only if it works out to a whole number, 0 or more. If it doesn't, as when a book has rounded the median, the refusal gives the nearest count and the exact median to enter for it, if there is one. The settings are otherwise optional.
- If the widths differ, a bar's height is its frequency density, and the mode is in the tallest bar, which may not have the largest count.

NOTES.md says how ties, empty classes and other odd tables are treated.

## Asking questions
Up to twelve `ask:` lines can go anywhere in the table, in capitals or not. Their numbers can be decimals or fractions.

    ask: percentile 90
    ask: top 25%
    ask: below 55
    ask: above 39.5
    ask: between 35 and 55

They're answered in the order written, from the finished table, in a last section that has three to a graph. examples/questions.txt has these five.

- `percentile p` is where the rising curve first reaches p% of N, and `top p%` is percentile 100 − p. p has to be above 0 and below 100.
- `below` is the rising curve's height at that value, `above` is N less that, and `between` is the difference of two heights, with the lower value written first. Each ends with its percentage of N. A count isn't rounded to a whole number, unless you give `places: 0`.
- A value is a place on the axis, from the first boundary to the last, and the gap never moves it. With whole marks in 30-39 and 40-49, ask `below 39.5` for those who missed a pass mark of 40.

## Rounding the results
To give the answers as a mark scheme does, add one line anywhere in the table, with a whole number from 0 to 6:

    places: 1

It applies to each mode, the median, the quartiles, the interquartile range, and each question's percentile, counts and percentage, in the working, on the graphs and in messages.

- A result that's exact in that many places is written as it is, with no added zeros: `Median = 47`.
- Any other is just `≈` and exactly that many places: `Q₃ ≈ 58.1` in place of `Q₃ = 1279/22 ≈ 58.14`. A half goes away from zero, so −4.25 gives `≈ −4.3`, and a rounded zero has no minus sign.
- The numbers inside a sum stay exact, as in `Q₃ − Q₁ = (1279/22) − 36`. So do the heights h, the boundaries, the bars' heights, the plotted points, the axes and the finished table. Nothing is worked out or drawn from a rounded number.
- A `median` that you give still has to be exact. So a refusal that gives the table's median, or suggests one for a missing count, puts its exact value first, as in `85/3 ≈ 28.3`.

## How far it can be trusted
**Proved,** for every table that's accepted and every run that finishes. These proofs are about the arithmetic alone. Reading your rows, settings and questions is only tested, and so is writing or drawing those numbers on the sheet.
- Adding, subtracting, multiplying, dividing and comparing fractions is exact. They're always in lowest terms.
- The finished table has one class for each row, with the count that you gave. The rows all have the same gap between them, and each limit has moved outward by exactly half of it. If you gave a `gap`, it's exactly that one.
- Each class has some width and ends where the next begins, and the running totals add up.
- Each bar stands on its class. If the widths differ, its area is its count, and otherwise its height is.
- Each tallest bar gives one mode, and no other bar does. Neighbours that tie count as one wide bar, and if there are several bars and all of them tie, there's no mode.
- A mode is exactly where its two construction lines cross. They go from its bar's top corners to the tops of the neighbouring bars, or to 0 at an end of the table.
- The polygon goes through the middle of each bar's top, and both of its ends have a height of 0. How far out they are is only tested.
- The rising and falling curves have the counts below and above each boundary. The lower quartile, the median and the upper quartile are exactly where the rising curve first reaches N/4, N/2 and 3N/4, where N is the total count. The interquartile range is only tested.
- Each question has one answer, in the order written. A percentile is exactly where the rising curve first reaches p% of N, and `top p%` is percentile 100 − p. `below` is the curve's height at your value, `above` is N less that, and `between` is the difference of two heights.
- The count below percentile p is exactly p% of N, and percentiles 25, 50 and 75 are the quartiles.
- The count between two values is the same share of N as the histogram's area between them is of its whole area.
- Rounding to `places` gives the nearest number with that many places, and a half goes away from zero. A value that's already exact in that many is left alone. Which numbers on the sheet get rounded is only tested.
- On every axis, a centimetre stands for 1, 2 or 5 times a power of ten. The axis covers the range that it was chosen for, but that this takes in the whole graph, and fits the page, is only tested.

**Checked on every run:** a missing count is a whole number, 0 or more, and the finished table has any median that you gave, so a count is never rounded to fit. Before a refusal suggests a median, the table is solved again from it, and has to give the count that's named.

**Only tested:**
- Reading the table and sorting its rows, that a valid table is accepted, telling a gap from a class that was left out, and that a missing count is found whenever there's just one answer.
- That the same lines give the same sheet, whichever endings they have.
- Reading `places` and the questions, and which of them are refused.
- What a refusal says: which classes it names, the `gap` line that it offers, that it suggests the nearest count, and that you can enter its median as it's written.
- That `--out` doesn't overwrite the table.
- The written working, with its percentages and rounded estimates. The tests work out every printed equation as a pupil would, check every cell of the finished table, and read both back from the sheet.
- That `places` rounds every result from its exact value, to the same digits on its graph as in the working, and changes no other number and moves no construction. The tests round the exact sheet by long division, and compare.
- All of the drawing. The tests measure the SVG against the numbers on its axes, and find each bar, curve and construction within 0.002 mm of where it belongs. They also measure the squares against real centimetres and the printed scale, and check that the constructions are dashed and have their working beside them, and that no label covers a line or a point. On the questions' graphs they check too that each construction stays on the grid and leads to its own two numbers, that no label covers another, and that each colour shows where lines are shared. They don't render it, so lettering that overlaps in your font could go unnoticed.
- That all the lettering is on the page, and that a long `variable` or `title` is whole and covers nothing. The tests use the real widths of some letters from several scripts, and the program's estimate for the rest, so a font with far wider letters could still overrun.

The generated tables for those tests have whole-number, decimal and fractional limits, narrow and wide classes, gaps that are given or guessed, ties, missing counts, and questions that coincide or are on a boundary.
