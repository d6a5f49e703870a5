# Notes

## Open questions about the spec
SPEC.md is a short brief, so these were decided here.
- **What if the gaps between classes differ,** as in 10-19, 20-29, 40-49? That's usually a row that was left out, so the table is refused, and no class is invented.
- **What if the rising curve is level at the height that's wanted,** because a class is empty? Books differ. The value is the first point that the ruler meets, and the working says so.
- **What if several bars tie for tallest?** Each gives a mode, and neighbours that tie count as one wide bar. If there are several bars and all of them tie, there's no mode.
- **What if the given median was rounded,** so that the missing count is only nearly whole? It's refused, as the spec says.

## Rules that must always hold
1. The arithmetic is exact. A rounded number is only ever shown after "≈".
2. Each dashed construction lands on the value that's printed beside it.
3. A bar's area follows its count, whatever the widths of the classes.
4. A missing count is accepted only if it's a whole number, 0 or more, and the finished table really has the median that I gave.
5. After the repair, each class ends where the next begins, and no count has changed.
6. I can copy each graph onto squared paper: a centimetre stands for 1, 2 or 5 times a power of ten, and everything fits on the grid.
