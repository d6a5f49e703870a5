# Whole-number classes with gaps, unequal widths, and a missing count.
title: Marks in the spring test
variable: Mark
median: 47

10-29   6
30-39   10
40-49   ?
50-59   11
60-69   9
70-89   2
