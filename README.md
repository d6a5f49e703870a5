# ogive

Draws worked graphs from a grouped frequency table, for teaching. It repairs the class boundaries, solves for a missing count, and makes one SVG sheet with a histogram, a frequency polygon, and the rising and falling cumulative curves. Dashed ruler constructions find the mode, the median and the quartiles, with the arithmetic beside them, step by step, in exact fractions.

## Running it
Build it with `stet build`, which writes tmp/main. Then:

    tmp/main examples/marks.txt --out marks.svg
    tmp/main examples/heights.txt --only curves > curves.svg
    printf '0-10 10\n10-15 15\n15-35 40\n' | tmp/main --text

`--only` keeps one section, and can be repeated: `totals`, `histogram`, `polygon` or `curves`. `--text` gives just the working, as plain text. The SVG is measured in millimetres, so at 100% its squares are real centimetres. The whole sheet is long, but one section usually fits on A4 on its side.

It exits with 1 if the table is refused, with 2 for a wrong option or a file that can't be read, and with 3 if the output can't be written.

## Writing a table
    title: Marks in the spring test
    variable: Mark
    median: 47

    10-29   6
    30-39   10
    40-49   ?
    50-59   11
    60-69   9
    70-89   2

- Each row has a class and its count, with spaces, a tab, a comma, a semicolon, a colon or `|` between them. Rows can be in any order, and a line that starts with `#` is a comment.
- A class is `10-19`, `-5 to 0`, or a single value such as `3`. Limits and the median can be decimals, or fractions such as `98/3`.
- If there's the same gap between all the classes, each limit moves outward by half of it, so 10-29 becomes 9.5–29.5.
- One count can be `?` or `x`, if you give the `median`. It's accepted only if it works out to a whole number, 0 or more. The settings are otherwise optional.
- If the widths differ, a bar's height is its frequency density, and the mode is in the tallest bar, which may not have the largest count.

NOTES.md says how ties, empty classes and other odd tables are treated.

## How far it can be trusted
**Proved,** for every run that finishes:
- Adding, subtracting, multiplying, dividing and comparing fractions is exact.
- In the finished table, each class has some width and ends where the next begins, and the running totals add up.
- Each bar stands on its class, and its area is its count times a positive number that's the same for all the bars.
- The lower quartile, the median and the upper quartile are exactly where the rising curve reaches N/4, N/2 and 3N/4.
- Each mode is exactly on both of its construction lines. Choosing the tallest bar and its neighbours is only tested.

**Checked on every run:** a missing count is a whole number, 0 or more, and the finished table has the median that you gave.

**Only tested:** reading the table, how far the boundaries move, that a missing count is found whenever there's just one answer, the points of the polygon and of the curves, the scales, the written working, and all of the drawing. The tests measure the SVG of generated tables against the numbers on its axes, and find each construction within 0.002 mm of its printed value.
