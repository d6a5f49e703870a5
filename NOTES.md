# Notes

## Rules that must always hold
1. The arithmetic is exact. A rounded number is only ever shown after "≈", and a result has the same digits on its graph as in the working.
2. Nothing is worked out or drawn from a rounded number. A result is rounded once, from its exact value, and each dashed construction lands on the numbers that are printed for it, as they were before any rounding.
3. A bar's area follows its count, whatever the widths of the classes. The count between two values is the same share of N as the histogram's area between them is of its whole area.
4. A missing count is accepted only if it's a whole number, 0 or more, and the finished table really has the median that I gave. It's never rounded into an accepted table. If I enter the median that a refusal suggests, the table is accepted, with the count that it named.
5. After the repair, each class ends where the next begins, and no count has changed. If I give a gap, an accepted table has exactly that gap between all its classes, and every limit has moved by exactly half of it.
6. I can copy each graph onto squared paper: a centimetre stands for 1, 2 or 5 times a power of ten, and everything fits on the grid, the constructions included. Nothing that's written on the sheet is off the page.
7. The two directions agree: the count below percentile p is exactly p% of N, and percentiles 25, 50 and 75 are the quartiles.
8. The same lines give the same sheet, whichever endings they have.
9. With no `gap` line, if just one gap differs from the rest, the refusal names the two classes beside it.

## Other rules
### Classes and gaps
- Classes that overlap are refused, as are a class with no width, an open class such as "60+", and a table whose counts are all 0.
- A `gap` that's negative, unreadable or given twice is refused, with its line. If the classes don't have that gap, the refusal names the first two that don't, their gap and mine. If those two overlap, it says that instead.
- Without a `gap`, neither of two unequal gaps is taken to be the right one. The refusal names the lowest class whose gaps below and above differ, with its line and both gaps. An overlap anywhere is reported first.
- Without a `gap`, a gap above 1 is repaired only if it's narrower than the classes beside it. So 100-190, 200-290 is repaired, and 0-10, 20-30 is refused. A gap of 1 or less is repaired unless it's wider than a class beside it that has more than one value. So 3-3.5, 4-4.5 is repaired, and 1.50-1.54, 1.60-1.64 is refused. Such a refusal ends with the `gap` line to add if no class is missing.
- The working for a table of one class begins with just `gap = 1`, or whatever I gave. Without a `gap`, its limits are taken as its boundaries.

### The median and a missing count
- If a median is given and no count is missing, it has to be exactly the table's. If the table's is rounded in the refusal, and mine rounds to the same number, the refusal ends "not exactly 28.3" in place of "not 28.3".
- A missing count is refused if the median doesn't settle it, which happens when the median is the midpoint of that count's class.
- The count that a refusal suggests is the nearest with a half going up, so 12.5 gives 13, and −0.5 gives 0. Without `places`, its median is followed by any estimate. Nothing is suggested if that count is negative, or if entering that median wouldn't find it.
- A level curve is read at its first point, and the working says so. So 0-10 4, 10-20 ?, 20-30 4 with a median of 20 is refused, and so is 0-10 4, 10-20 0, 20-30 ? with a median of 15.

### Numbers
- A value is written as a decimal if that ends, and otherwise as a fraction. Without `places`, a result that's a fraction also gets an estimate, to two places, or more if a class is narrower than 1. The estimate of a question's count or percentage always has two.
- `places` is written in digits alone, as a count is, so `1.0` and `+1` are refused.

### Graphs and the page
- Each bar that ties for tallest gives a mode, and neighbours that tie count as one wide bar. If there are several bars and all of them tie, there's no mode.
- Beyond the first and last bars, the mode's construction and the polygon suppose an empty class. The polygon's is as wide as its neighbour, even if that takes it below 0.
- The points of a cumulative curve are joined by straight lines.
- Each graph has its own scale, the largest that fits in 16 cm by 13 cm. The axis across is numbered from the first boundary, as in 9.5, 14.5, only if that puts more of the other boundaries on ruled lines than round numbers put of all of them, the first included. Then it is, even where it takes a smaller scale to fit, unless the first boundary is a fraction such as 1/3.
- The `variable` is written whole under every graph, on as many lines as it takes to stay within the axis, and the `title` is within the width of A4. They're broken at spaces, and a word that's too long for a line is broken between letters, with no hyphen. Lines in scripts other than Latin may be broken early, since their font isn't known.
- A crowded sheet, such as one with many tied modes, or long fractions or many places in its questions, may be wider than A4.

### Questions
- A bad question refuses the table, with its line, even if `--only` leaves its section out. If it can't be read, as with `top 25` or `percentile 90%`, the message lists the five forms. If it has a value outside the first and last boundaries, the message gives both.
- A bad question is reported before any trouble with the median or a missing count, so that a median that's suggested is always accepted.
- With no `ask:` line, `--only questions` is refused even beside another `--only`, and the message says how to ask.
- The questions' working has one step for the method, then one for each question. A value on a boundary just takes its running total. A percentage that's a fraction is bracketed, as in "the top (100/3)%".
- The questions are drawn on the rising curve alone, on the same scale as in `curves`. Each has its own colour there, and its step is beside that graph in the same colour. A question that's asked twice is answered and labelled twice.
- Where questions share a line, or part of one, or lie closer than its thickness, the later ones leave out dashes along that line, so that each colour shows. One that's under 8 mm long may not have room for them all. A line that runs along an axis is drawn over it.
- A percentile is drawn across and down, and a count up and across, with an arrow where it lands. Its value is written under the graph, and its height to the left of it, which for `above` and `between` is the count below. No label there covers another, a line or a point.

### Saving
- `--out` takes any file that holds exactly the table that was read to be that table, whether it came from FILE or from standard input. A table that's refused doesn't touch the `--out` file.
