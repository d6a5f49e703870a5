# The table in marks.txt, with a question of each kind.
title: Marks in the spring test
variable: Mark
median: 47

10-29   6
30-39   10
40-49   ?
50-59   11
60-69   9
70-89   2

ask: percentile 90
ask: top 25%
ask: below 55
ask: above 39.5
ask: between 35 and 55
