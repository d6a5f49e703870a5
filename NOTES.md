# Notes

## Open questions about the spec
There are none.

## Rules that must always hold
1. The arithmetic is exact. A rounded number is only ever shown after "≈".
2. Each dashed construction lands on the value that's printed beside it. If that's rounded, it lands on the exact one.
3. A bar's area follows its count, whatever the widths of the classes.
4. A missing count is accepted only if it's a whole number, 0 or more, and the finished table really has the median that I gave. It's never rounded into an accepted table.
5. After the repair, each class ends where the next begins, and no count has changed.
6. I can copy each graph onto squared paper: a centimetre stands for 1, 2 or 5 times a power of ten, and everything fits on the grid.
7. If I give a gap, an accepted table has exactly that gap between all its classes, and every limit has moved by exactly half of it.
8. If I enter the median that a refusal suggests, the table is accepted, with the count that it named.
9. The two directions agree: the count below percentile p is exactly p% of N, and percentiles 25, 50 and 75 are the quartiles.
10. The count between two values is the same share of N as the histogram's area between them is of its whole area.
11. Each question's construction lands on the numbers printed for it, as they were before any rounding, and stays on the grid.
12. A result is rounded once, from its exact value. Nothing is worked out or drawn from a rounded number.
13. A result has the same digits on its graph as in the working.
14. The same lines give the same sheet, whichever endings they have.
15. With no `gap` line, if just one gap differs from the rest, the refusal names the two classes beside it.
16. Nothing that's written on the sheet is off the page.

## Other rules
- Classes that overlap are refused, as are a class with no width, an open class such as "60+", and a table whose counts are all 0.
- Unequal gaps are refused, as in 10-19, 20-29, 40-49, and no class is invented. Without a `gap`, neither gap is taken to be the right one: the refusal names the lowest class whose gaps below and above differ, with its line and both gaps. An overlap anywhere is reported first.
- A `gap` that's negative, unreadable or given twice is refused, with its line.
- With a `gap`, nothing is guessed, however narrow the classes are. A refusal names the first two classes whose gap isn't mine, their gap and mine. If those two overlap, it says that instead.
- Without a `gap`, a gap above 1 is repaired only if it's narrower than the classes beside it. So 100-190, 200-290 is repaired, and 0-10, 20-30 is refused. A gap of 1 or less is repaired unless it's wider than a class beside it that has more than one value. So 3-3.5, 4-4.5 is repaired, and 1.50-1.54, 1.60-1.64 is refused.
- If all the gaps are equal and only that guess refuses them, the message ends with the `gap` line to add if no class is missing.
- The limits of a table of one class move by half of the `gap`, and its working begins with just `gap = 1`, or whatever I gave. Without a `gap`, its limits are taken as its boundaries.
- If a median is given and no count is missing, it has to be exactly the table's median.
- A missing count is refused if the median doesn't settle it, which happens when the median is the midpoint of that count's class.
- If a missing count doesn't work out whole, the refusal names the nearest whole number, and the exact median that it would give. After that comes its estimate, or with `places` its rounded value, if it has one. A half goes up, so 12.5 gives 13, and −0.5 gives 0. Nothing is suggested if that number is negative, or if entering that median wouldn't find it.
- A level curve is read at its first point, and the working says so. So 0-10 4, 10-20 ?, 20-30 4 with a median of 20 is refused, and so is 0-10 4, 10-20 0, 20-30 ? with a median of 15.
- Each bar that ties for tallest gives a mode, and neighbours that tie count as one wide bar. If there are several bars and all of them tie, there's no mode.
- The quartiles are read at N/4 and 3N/4, and not at (N + 1)/4, from curves whose points are joined by straight lines.
- Beyond the first and last bars, the mode's construction and the polygon suppose an empty class. The polygon's is as wide as its neighbour, even if that takes it below 0.
- A value is written as a decimal if that ends, and otherwise as a fraction. Without `places`, a result that's a fraction also gets an estimate, to two places, or more if a class is narrower than 1. The estimate of a question's count or percentage always has two.
- `places` is written in digits alone, as a count is, so `1.0` and `+1` are refused.
- `places` leaves alone the numbers that I gave, such as a question's values, or my median where it's quoted or used to find a count. It also leaves what a missing count works out to.
- A result that falls on a boundary is rounded like any other. A count beside a graph, or a median in a message, has its "≈" too.
- If the median that I gave is wrong, and the table's is rounded, the refusal gives its exact value first: "85/3 ≈ 28.3, not 30". If mine rounds to the same number, it ends "not exactly 28.3".
- Each graph has its own scale, the largest that fits in 16 cm by 13 cm. The axis across is numbered from the first boundary, as in 9.5, 14.5, if that puts more of the other boundaries on ruled lines, even where it then takes a smaller scale to fit.
- A question refuses the table, with its line, even if `--only` leaves its section out, if:
  - it can't be read, as with `top 25` or `percentile 90%`, when the message lists the five forms;
  - its percentile or top share isn't strictly between 0 and 100;
  - it has a value outside the first and last boundaries, when the message gives both;
  - it's a `between` whose first value isn't below its second;
  - it's the thirteenth.
- A bad question is reported before any trouble with the median or a missing count, so that rule 8 holds.
- With no `ask:` line there's no `questions` section, and `--only questions` is refused, even beside another `--only`, saying how to ask.
- The questions' working has one step for the method, then one for each question. A value on a boundary just takes its running total. A percentage that's a fraction is bracketed, as in "the top (100/3)%".
- The questions are drawn on the rising curve alone, on the same scale as in `curves`, three to a graph. Each has its own colour there, and its step is beside that graph in the same colour. A question that's asked twice is answered and labelled twice. Where questions share a line, or part of one, or lie closer than its thickness, the later ones leave out dashes along that line, so that each colour shows. One that's under 8 mm long may not have room for them all. A line that runs along an axis is drawn over it.
- A percentile is drawn across and down, and a count up and across, with an arrow where it lands. Its value is written under the graph, and its height to the left of it, which for `above` and `between` is the count below. No label there covers another, a line or a point.
- The `variable` is written whole under every graph, on as many lines as it takes to stay within the axis, and the `title` is within the width of A4. They're broken at spaces, and a word that's too long for a line is broken between letters, with no hyphen. Lines in scripts other than Latin may be broken early, since their font isn't known.
- A crowded sheet, such as one with many tied modes, or long fractions or many places in its questions, may be wider than A4.
- `--out` never overwrites a file that holds exactly the table that was read, whether that came from FILE or from standard input. It's also left alone if the table is refused.
