# Reviews

## 2027-01-09, of fd880c9, after `places`
No wrong number, lost data or panic was found. There's one small bug, in the drawing.

### Bug: one question's line can hide another's over an empty class
With `--only questions`:

    0-10 5
    10-30 0
    30-40 15
    ask: below 12
    ask: below 25

- **Right answer:** both constructions go across at a height of 5, and both colours show there. NOTES.md says "Where constructions coincide, the later ones leave out dashes, so that each colour shows."
- **What it did:** the green line leaves out no dashes, and each one lands exactly on an orange one. So the orange construction for `below 12` goes up to the curve, and none of its line across can be seen. The numbers and labels are right.

### For the owner to decide
README.md or NOTES.md names each of these, so none is counted as a bug.
- **A dropped row can be taken for a gap.** `0-20 5`, `30-50 6`, with 20-30 forgotten, exits with 0 and is drawn as −5 to 25 and 25–55, with `Median = 27.5`. The only sign is `gap = 30 − 20 = 10` in the first step, which `--only curves` leaves out. Should a guessed gap above 1 bring a warning?
- **A level curve is read at its first point.** `0-10 4`, `10-20 0`, `20-30 4` gives `Median = 10`, though the table is symmetrical about 15, and `median: 15` is refused. A mark scheme may take the middle. Also, with `?` for the 0 and `median: 12`, the refusal says that the curve is "level from 10 to 12", when it stays level as far as 20.
- **With `places`, a refusal can hide the one median that would be accepted.** `10-20 3`, `20-30 3`, `30-40 5` with `places: 1` and `median: 28.3` says "these counts have a median of ≈ 28.3, not exactly 28.3", and never shows 85/3. This is the second open question in NOTES.md.

### What was tried
- 6,000 random tables against a separate model in exact fractions. They had ties, empty classes, unequal widths, negative and fractional limits, a missing count, up to twelve questions, and `places` of 0, 1, 2, 3, 6 or none. Every result agreed, in the working and under the graphs, and every bar's height and construction was in its place. All 431 suggested medians were accepted when entered. The only valid tables refused were those whose median is the midpoint of the missing count's class.
- 379 of those sheets in Chromium, measuring the real lettering. None of it overlapped or ran off the page. Japanese lettering couldn't be tried, for want of a font.
- The edges of `places`: halves, negative values, rounded zeros, carries as in 9.975, and unreadable or huge settings.
- Odd text: thousands separators, a forgotten count, CR LF, byte-order marks, markup and control characters in the title, a table given twice or cut short, and the program's own output as its input.
- `--out` through links, onto the table, onto a folder and twice over, and a full or closed standard output.
- Numbers of 400 digits, 40,000 shuffled classes with twelve questions (2.8 s), and 100,000 classes with 50,000 modes (7.8 s, 1.4 GB).
