#!/bin/sh
# Runs tables far larger than any lesson's through the built program, $PROGRAM.
set -eu

# 40,000 classes, of which every other one ties for the mode, and the last count is missing.
awk 'BEGIN {
  print "median: 200004.5"
  for (i = 0; i < 40000; i++) print i * 10 "-" i * 10 + 9, 2 - i % 2
  print "400000-400009 ?"
}' > many
timeout 60 "$PROGRAM" many --out many.svg
grep -qF '>x = 2<' many.svg
test "$(grep -c 'class="drop"' many.svg)" = 20004

# Limits and counts of 3,000 digits. The counts are equal, so the median is the shared boundary.
long=$(awk 'BEGIN { for (i = 0; i < 3000; i++) printf "7" }')
printf '0-%s %s\n%s-%s0 %s\n' "$long" "$long" "$long" "$long" "$long" > long
timeout 60 "$PROGRAM" long --out long.svg
grep -qF ">Median = $long<" long.svg

# Runs a table that has to be refused, and saves the message in the file err.
expect_refusal() {
  code=0
  timeout 60 "$PROGRAM" "$1" > out 2> err || code=$?
  test "$code" = 1
  test ! -s out
}

# 40,000 midpoints, with a rounded median. What each refusal says to enter is then entered.
awk 'BEGIN { for (i = 0; i < 40000; i++) print i * 10, 3; print "400000 ?" }' > midpoints
expect_refusal midpoints
sed 's/.*add the line //' err >> midpoints
{ cat midpoints; echo 'median: 200001.67'; } > rounded
expect_refusal rounded
grep -qF 'A count of 4 would give a median of 600005/3 ≈ 200001.67' err
echo 'median: 600005/3' >> midpoints
timeout 60 "$PROGRAM" midpoints --text --only totals > out
grep -qx '   x = 4' out

# A suggested median of 3,000 digits is printed in full.
printf '0-%s 3\n%s-%s0 ?\n' "$long" "$long" "$long" > hidden
{ cat hidden; echo "median: $long.1"; } > rounded
expect_refusal rounded
grep -q "A count of 3 would give a median of $long\$" err

# Twelve questions of the 40,000 classes, most of them at the far end of the curve.
for question in 'percentile 50' 'top 1/7%' 'above 399999.5' 'between 1/3 and 400009.5'; do
  printf 'ask: %s\n' "$question" "$question" "$question"
done >> many
timeout 60 "$PROGRAM" many --only questions --out many.svg
test "$(grep -c 'class="rising"' many.svg)" = 4
test "$(grep -c '>P50 = 200004.5<' many.svg)" = 3

# With places, each of its 20,001 modes is rounded, in the working and under the graph.
{ cat many; echo 'places: 0'; } > whole
timeout 60 "$PROGRAM" whole --out many.svg
test "$(grep -c '>Mode ≈ [0-9]*<' many.svg)" = 20001
test "$(grep -c '>P50 ≈ 200005<' many.svg)" = 3

# A result of 3,000 digits loses none of them to the rounding.
printf '%s-%s8 3\nask: percentile 100/3\nplaces: 6\n' "${long}7" "$long" > thirds
timeout 60 "$PROGRAM" thirds --out long.svg
grep -qF ">P(100/3) ≈ ${long}7.333333<" long.svg
grep -qF ">≈ ${long}7.333333<" long.svg

# Questions of 3,000 digits are answered, and a value beyond them is refused.
printf 'ask: top 0.%s%%\nask: between 1/%s and %s1/3\nask: above %s\n' \
  "$long" "$long" "$long" "$long" >> long
timeout 60 "$PROGRAM" long --only questions --out long.svg
grep -qF ">Above $long<" long.svg
grep -qF '>= 50<' long.svg
echo "ask: below ${long}1" >> long
expect_refusal long
grep -q "from 0 to ${long}0\$" err

# A slip in the last of 40,000 rows that end with CR is named, with its line.
awk 'BEGIN { for (i = 0; i < 39999; i++) printf "%d-%d 1\r", i * 10, i * 10 + 9 }' > slipped
printf '399989-399999 1\r' >> slipped
expect_refusal slipped
grep -qF 'line 39999: the gaps differ: 1 between 399970–399979 and 399980–399989, but 0 ' err

# A name of a million letters is whole under its graph.
awk 'BEGIN { printf "0-10 1\nvariable: "; for (i = 0; i < 1000000; i++) printf "7" }' > named
timeout 60 "$PROGRAM" named --only histogram --out named.svg
test "$(grep 'class="axis"' named.svg | sed 's/<[^>]*>//g' | tr -cd 7 | wc -c)" -eq 1000000
