# Notes

## Open questions about the spec
None.

## Rules that must always hold
1. The arithmetic is exact. A rounded number is only ever shown after "≈".
2. Each dashed construction lands on the value that's printed beside it.
3. A bar's area follows its count, whatever the widths of the classes.
4. A missing count is accepted only if it's a whole number, 0 or more, and the finished table really has the median that I gave. It's never rounded into an accepted table.
5. After the repair, each class ends where the next begins, and no count has changed.
6. I can copy each graph onto squared paper: a centimetre stands for 1, 2 or 5 times a power of ten, and everything fits on the grid.
7. If I give a gap, an accepted table has exactly that gap between all its classes, and every limit has moved by exactly half of it.
8. If I enter the median that a refusal suggests, the table is accepted, with the count that it named.

## Other rules
- Classes that overlap are refused, as are a class with no width, an open class such as "60+", and a table whose counts are all 0.
- Unequal gaps are refused, as in 10-19, 20-29, 40-49, and no class is invented.
- A `gap` that's negative, unreadable or given twice is refused, with its line.
- With a `gap`, nothing is guessed, however narrow the classes are. A refusal names the first two classes whose gap isn't mine, their gap and mine. If those two overlap, it says that instead.
- Without a `gap`, a gap above 1 is repaired only if it's narrower than the classes beside it. So 100-190, 200-290 is repaired, and 0-10, 20-30 is refused. A gap of 1 or less is repaired unless it's wider than a class beside it that has more than one value. So 3-3.5, 4-4.5 is repaired, and 1.50-1.54, 1.60-1.64 is refused.
- If all the gaps are equal and only that guess refuses them, the message ends with the `gap` line to add if no class is missing.
- The limits of a table of one class move by half of the `gap`, and its working begins with just `gap = 1`, or whatever I gave. Without a `gap`, its limits are taken as its boundaries.
- If a median is given and no count is missing, it has to be exactly the table's median.
- A missing count is refused if the median doesn't settle it, which happens when the median is the midpoint of that count's class.
- If a missing count doesn't work out whole, the refusal names the nearest whole number, and the median that it would give, written like any other result. A half goes up, so 12.5 gives 13, and −0.5 gives 0. Nothing is suggested if that number is negative, or if entering that median wouldn't find it.
- A level curve is read at its first point, and the working says so. So 0-10 4, 10-20 ?, 20-30 4 with a median of 20 is refused, and so is 0-10 4, 10-20 0, 20-30 ? with a median of 15.
- Each bar that ties for tallest gives a mode, and neighbours that tie count as one wide bar. If there are several bars and all of them tie, there's no mode.
- The quartiles are read at N/4 and 3N/4, and not at (N + 1)/4, from curves whose points are joined by straight lines.
- Beyond the first and last bars, the mode's construction and the polygon suppose an empty class. The polygon's is as wide as its neighbour, even if that takes it below 0.
- A value is written as a decimal if that ends, and otherwise as a fraction. A result that's a fraction also gets an estimate, to two places, or more if a class is narrower than 1.
- Each graph has its own scale, the largest that fits in 16 cm by 13 cm. The axis across is numbered from the first boundary, as in 9.5, 14.5, if that puts more of the other boundaries on ruled lines, even where it then takes a smaller scale to fit.
- A crowded sheet, such as one with many tied modes, may be wider than A4.
- `--out` never overwrites a file that holds exactly the table that was read, whether that came from FILE or from standard input. It's also left alone if the table is refused.
