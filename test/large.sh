#!/bin/sh
# Runs tables far larger than any lesson's through the built program, $PROGRAM.
set -eu

# 40,000 classes, of which every other one ties for the mode, and the last count is missing.
awk 'BEGIN {
  print "median: 200004.5"
  for (i = 0; i < 40000; i++) print i * 10 "-" i * 10 + 9, 2 - i % 2
  print "400000-400009 ?"
}' > many
timeout 60 "$PROGRAM" many --out many.svg
grep -qF '>x = 2<' many.svg
test "$(grep -c 'class="drop"' many.svg)" = 20004

# Limits and counts of 3,000 digits. The counts are equal, so the median is the shared boundary.
long=$(awk 'BEGIN { for (i = 0; i < 3000; i++) printf "7" }')
printf '0-%s %s\n%s-%s0 %s\n' "$long" "$long" "$long" "$long" "$long" > long
timeout 60 "$PROGRAM" long --out long.svg
grep -qF ">Median = $long<" long.svg
