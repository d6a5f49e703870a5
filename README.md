# ogive

ogive is a command for mathematics teachers. You give it a grouped frequency table, and it makes a worked sheet, as an SVG picture that you can open in a browser or print. The sheet has a histogram, a frequency polygon, and the rising and falling cumulative curves, all on squared paper. Dashed ruler constructions find the mode, the median and the quartiles, and the arithmetic is written beside them, step by step, in exact fractions.

It closes the gaps between classes such as 10-29 and 30-39, and it can work out one missing count from the median. It can also answer your own questions from the curve, such as how many scored above 55.

## Making a sheet
Write your table in a text file, with a class and its count on each line. This one is examples/marks.txt:

    # Whole-number classes with gaps, unequal widths, and a missing count.
    title: Marks in the spring test
    variable: Mark
    median: 47

    10-29   6
    30-39   10
    40-49   ?
    50-59   11
    60-69   9
    70-89   2

From the top of this project, build the program and then give it the table:

    stet build
    tmp/main examples/marks.txt --out tmp/marks.svg

The second command prints nothing, and saves the sheet as tmp/marks.svg. Printed at 100%, its squares are real centimetres. To read the working for the curves without the pictures, run:

    tmp/main examples/marks.txt --text --only curves

It finds that the missing count is 12, so that the total N is 50, and prints:

    1. Join the running totals with a ruler
       Go across at a height h to the rising curve, then down. The class that you reach starts at L, is w wide, and has a count of f, with F below it.
       value = L + (h − F) ÷ f × w

    2. Construct the lower quartile
       h = N/4 = 12.5 is reached in 29.5–39.5.
       Q₁ = 29.5 + (12.5 − 6) ÷ 10 × 10
       Q₁ = 36

    3. Construct the median
       h = N/2 = 25 is reached in 39.5–49.5. The two curves cross here.
       Median = 39.5 + (25 − 16) ÷ 12 × 10
       Median = 47

    4. Construct the upper quartile
       h = 3N/4 = 37.5 is reached in 49.5–59.5.
       Q₃ = 49.5 + (37.5 − 28) ÷ 11 × 10
       Q₃ = 1279/22 ≈ 58.14

    5. Find the interquartile range
       Q₃ − Q₁ = (1279/22) − 36
       IQR = 487/22 ≈ 22.14

## What is proved, and what is only tested
**The arithmetic is proved** by the compiler, for every table that's accepted and every run that finishes:
- Adding, subtracting, multiplying, dividing and comparing fractions is exact.
- The finished table keeps your counts. Each limit moves outward by half of the gap, the classes touch, and the running totals add up.
- A bar's area is its count if the widths differ, and otherwise its height is. Each mode is where its two construction lines cross, and the polygon goes through the middle of each bar's top.
- The curves have the counts below and above each boundary. The quartiles and the median are where the rising curve first reaches N/4, N/2 and 3N/4.
- The percentiles and counts that you ask for are read exactly from that curve, and they agree with the quartiles and with the histogram's areas.
- Rounding to `places` gives the nearest number, and a half goes away from zero.
- On every axis, a centimetre stands for 1, 2 or 5 times a power of ten.

**The median is checked on every run.** A missing count has to be a whole number, 0 or more, and the finished table has to have any median that you gave. A median that a refusal suggests has to give the count that it names.

**Everything else is only tested,** on worked examples and on generated tables:
- Reading your table, settings and questions is only tested. So are accepting every valid table, finding a missing count whenever there's just one answer, what a refusal says, and that `--out` doesn't overwrite the table.
- The written working is only tested, along with the interquartile range and the choice of which numbers to round. The tests work out every printed equation as a pupil would.
- All of the drawing is only tested, including that it fits the grid and the page. The tests measure the SVG against the numbers on its axes. They don't display it, so lettering that overlaps or runs off the page in your font could go unnoticed.

## Options and exit codes
If you name no file, the table is read from standard input, and without `--out` the result is printed. `--text` gives just the working, as plain text.

`--only` keeps one section, and you can repeat it. The sections are `totals`, `histogram`, `polygon`, `curves` and `questions`. The whole sheet is long, but one section usually fits on A4 on its side, unless it has many questions.

The command exits with 1 if the table is refused or has no questions for `--only questions`. It exits with 2 for a wrong option, a file that can't be read or an `--out` that would overwrite the table, and with 3 if the output can't be written.

## Writing a table
- `title` is written at the top of the sheet, and `variable` under each graph.
- Each row has a class and its count, with spaces, a tab, a comma, a semicolon, a colon or `|` between them. Rows can be in any order, and a line that starts with `#` is a comment.
- A line ends with LF, CR, CR LF (which is one ending), a vertical tab, a form feed, U+0085, U+2028 or U+2029, in any mixture. Messages number the lines that way.
- A class is `10-19`, `-5 to 0`, or a single value such as `3`. Limits, the median and the gap can be decimals, or fractions such as `98/3`.
- If there's the same gap between all the classes, each limit moves outward by half of it, so 10-29 becomes 9.5–29.5. If the gaps differ, or are so wide that a class seems to be missing, the table is refused.
- Whether a class is missing is a guess, and it can be wrong either way: the midpoints `10`, `20`, `30` are refused, and `10-19`, `25-39` is repaired though you may have dropped a row. To settle it, give the gap on a line such as `gap: 10`. Then the table is refused unless every gap is exactly that, and each limit moves outward by half of it, even if there's only one class.
- One count can be `?` or `x`, if you give the `median`. It's accepted only if it works out to a whole number, 0 or more. If it doesn't, as when a book has rounded the median, the refusal gives the nearest count and the exact median to enter for it, if there is one. The settings are otherwise optional.
- If the widths differ, a bar's height is its frequency density, and the mode is in the tallest bar, which may not have the largest count.

NOTES.md says how ties, empty classes and other odd tables are treated.

## Asking questions
Up to twelve `ask:` lines can go anywhere in the table, in capitals or not. Their numbers can be decimals or fractions.

    ask: percentile 90
    ask: top 25%
    ask: below 55
    ask: above 39.5
    ask: between 35 and 55

They're answered in the order written, from the finished table, in a last section that has three to a graph. examples/questions.txt has these five.

- `percentile p` is where the rising curve first reaches p% of N, and `top p%` is percentile 100 − p. p has to be above 0 and below 100.
- `below` is the rising curve's height at that value, `above` is N less that, and `between` is the difference of two heights, with the lower value written first. Each ends with its percentage of N. A count isn't rounded to a whole number, unless you give `places: 0`.
- A value is a place on the axis, from the first boundary to the last, and the gap never moves it. With whole marks in 30-39 and 40-49, ask `below 39.5` for those who missed a pass mark of 40.

## Rounding the results
To give the answers as a mark scheme does, add one line anywhere in the table, with a whole number from 0 to 6:

    places: 1

It applies to each mode, the median, the quartiles, the interquartile range, and each question's percentile, counts and percentage, in the working, on the graphs and in messages.

- A result that's exact in that many places is written as it is, with no added zeros: `Median = 47`.
- Any other is just `≈` and exactly that many places: `Q₃ ≈ 58.1` in place of `Q₃ = 1279/22 ≈ 58.14`. A half goes away from zero, so −4.25 gives `≈ −4.3`, and a rounded zero has no minus sign.
- The numbers inside a sum stay exact, as in `Q₃ − Q₁ = (1279/22) − 36`. So do the heights h, the boundaries, the bars' heights, the plotted points, the axes and the finished table. Nothing is worked out or drawn from a rounded number.
- A `median` that you give still has to be exact. So a refusal that gives the table's median, or suggests one for a missing count, puts its exact value first, as in `85/3 ≈ 28.3`.
