# Reviews

## 2027-01-09, of fd880c9, after `places`
No wrong number, lost data or panic was found. There's one small bug, in the drawing.

### Bug: one question's line can hide another's over an empty class
With `--only questions`:

    0-10 5
    10-30 0
    30-40 15
    ask: below 12
    ask: below 25

- **Right answer:** both constructions go across at a height of 5, and both colours show there. NOTES.md says "Where constructions coincide, the later ones leave out dashes, so that each colour shows."
- **What it did:** the green line leaves out no dashes, and each one lands exactly on an orange one. So the orange construction for `below 12` goes up to the curve, and none of its line across can be seen. The numbers and labels are right.

### For the owner to decide
README.md or NOTES.md names each of these, so none is counted as a bug.
- **A dropped row can be taken for a gap.** `0-20 5`, `30-50 6`, with 20-30 forgotten, exits with 0 and is drawn as −5 to 25 and 25–55, with `Median = 27.5`. The only sign is `gap = 30 − 20 = 10` in the first step, which `--only curves` leaves out. Should a guessed gap above 1 bring a warning?
- **A level curve is read at its first point.** `0-10 4`, `10-20 0`, `20-30 4` gives `Median = 10`, though the table is symmetrical about 15, and `median: 15` is refused. A mark scheme may take the middle. Also, with `?` for the 0 and `median: 12`, the refusal says that the curve is "level from 10 to 12", when it stays level as far as 20.
- **With `places`, a refusal can hide the one median that would be accepted.** `10-20 3`, `20-30 3`, `30-40 5` with `places: 1` and `median: 28.3` says "these counts have a median of ≈ 28.3, not exactly 28.3", and never shows 85/3. This is the second open question in NOTES.md.

### What was tried
- 6,000 random tables against a separate model in exact fractions. They had ties, empty classes, unequal widths, negative and fractional limits, a missing count, up to twelve questions, and `places` of 0, 1, 2, 3, 6 or none. Every result agreed, in the working and under the graphs, and every bar's height and construction was in its place. All 431 suggested medians were accepted when entered. The only valid tables refused were those whose median is the midpoint of the missing count's class.
- 379 of those sheets in Chromium, measuring the real lettering. None of it overlapped or ran off the page. Japanese lettering couldn't be tried, for want of a font.
- The edges of `places`: halves, negative values, rounded zeros, carries as in 9.975, and unreadable or huge settings.
- Odd text: thousands separators, a forgotten count, CR LF, byte-order marks, markup and control characters in the title, a table given twice or cut short, and the program's own output as its input.
- `--out` through links, onto the table, onto a folder and twice over, and a full or closed standard output.
- Numbers of 400 digits, 40,000 shuffled classes with twelve questions (2.8 s), and 100,000 classes with 50,000 modes (7.8 s, 1.4 GB).

## 2027-01-09, of e000392, a second look
The code is the same as in the review above, so this one looked elsewhere: at whether a refusal is true, the rules for gaps and axes, the size of the page, and failing writes. No wrong arithmetic, damaged file or panic was found. There are three small bugs, worst first.

### Bug: one mistyped row makes the refusal blame two good ones
    10-19 2
    20-29 3
    30-39 4
    40-50 1
    50-59 2

- **Right answer:** a refusal that points to 40–50 and 50–59, on line 4 or 5. Every other gap is 1, and with 40-49 the table is accepted. With `gap: 1` added, the refusal does name those two.
- **What it did:** "line 2: the gap of 1 between 10–19 and 20–29 can't be repaired. Check the limits, or if a class was left out, add it with a count of 0". Those two rows are right, no class was left out, and nothing says that the gaps differ or where.
- A row that's given twice does the same. `0 4`, `1 7`, `2 9`, `3 5`, `3 5`, `4 1` gets "line 2: the gap of 1 between 0 and 1 can't be repaired", and the repeated 3 isn't mentioned.

### Bug: a long `variable` without spaces is cut off by the page's left edge
With `--only histogram`:

    variable: Time_taken_to_complete_mathematics_homework_on_an_average_school_night_in_minutes
    0-10 5
    10-20 8
    20-30 6
    30-40 3

- **Right answer:** the whole name is on the sheet, as it is when it has spaces.
- **What it did:** in Chromium it begins at "ken_to_complete", and the rest is off the page, with no warning.
- Chinese or Japanese, which have no spaces, should meet this sooner. A name of 43 Chinese characters is written on one line, centred 60 mm from the edge, which leaves room for 34. That's worked out from the SVG, as there was no font to see it in.

### Bug: an axis isn't numbered from the first boundary when NOTES.md says it is
With `--only curves`:

    2-12 3
    12-22 5
    22-27 4
    27-42 6
    42-82 2

- **Right answer:** an axis from 2 to 82, at 1 cm = 5. NOTES.md says that it's numbered from the first boundary "if that puts more of the other boundaries on ruled lines". That puts all five on them, against four, and it's the larger scale too.
- **What it did:** an axis from 0 to 90, at 1 cm = 10, with 27 between two lines. The graph is correct, but half as wide.

### For the owner to decide
- **An uncrowded section can be wider than A4.** `20-39 37`, `40-59 17`, `60-79 28`, `80-99 16` with just `ask: between 25 and 85` is 302 mm wide. README.md says only that a section "usually" fits, and NOTES.md that a crowded sheet may not. Of 2,000 tables like a textbook's, with one to three questions, the `questions` section was too wide for 7% and too tall for 28%, and the histogram or the polygon was too wide for about 1.5% each. If such a sheet is shrunk to fit, its squares are no longer centimetres.
- **A stray line break can lose a row silently.** If `# Year 9` ends with a lone CR or U+2028, and `0-10 5`, `10-20 6`, `20-30 4` end with LF, the first row is taken as part of the comment. It exits with 0 and `N = 10`, though an editor may show three rows that total 15. A table with CR throughout is refused. Should this one be?
- **"every count is 0" is said of a table with a `?`.** `0-10 0`, `10-20 ?`, `20-30 0` with `median: 12` is rightly refused, but the reason is that no count gives that median.

### What was tried
- 30,000 damaged copies of five tables. Each gave well-formed XML, or one line of refusal and no output.
- 6,000 shuffled tables against the rules for gaps in NOTES.md. All agreed, and all 2,023 `gap` lines that were offered got the table accepted.
- 768 small tables with a missing count, against a search of the counts up to 199. It was found whenever there was just one, and refused otherwise.
- The axis across and the page's size for those 2,000 textbook tables. Every axis followed NOTES.md, so the third bug is rare.
- By eye in Chromium: very skewed tables, questions at both ends of the axis or nearly coinciding, and Arabic and Cyrillic titles.
- `--out` when the write fails partway, and with three runs at once. The old file or one whole sheet was always left, and a private file stayed private. Also misspelt options, UTF-16, and rows of totals.
