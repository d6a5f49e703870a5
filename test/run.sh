#!/bin/sh
# Tests the output and exit codes of the built program, $PROGRAM. It runs in an empty folder.
set -eu

# Runs a command, saves what it prints in the files out and err, and checks its exit code.
expect_exit() {
  expected_code=$1
  shift
  code=0
  "$@" > out 2> err || code=$?
  if [ "$code" != "$expected_code" ]; then
    echo "$*: expected exit code $expected_code, but got $code: $(cat err)"
    exit 1
  fi
}

expect_text() {
  grep -qF -- "$2" "$1" || { echo "expected '$2' in $1, but got: $(cat "$1")"; exit 1; }
}

printf 'median: 27.5\n10-19 3\n20-29 5\n30-39 ?\n' > marks
expect_exit 0 "$PROGRAM" marks
expect_text out 'x = 6'
expect_exit 0 "$PROGRAM" --text --out saved < marks
expect_text saved 'Median = 27.5'

printf 'median: 27.4\n10-19 3\n20-29 5\n30-39 ?\n' > rounded
expect_exit 1 "$PROGRAM" rounded
expect_text err 'the missing count works out to 5.9'

expect_exit 2 "$PROGRAM" missing
expect_text err 'no such file or folder'

cp marks only_copy
expect_exit 2 "$PROGRAM" --out only_copy < only_copy
cmp marks only_copy

# However the table gets in, and whichever of its names --out has, it's kept.
ln -s only_copy soft
ln only_copy hard
for name in only_copy ./only_copy "$PWD/only_copy" soft hard; do
  for command in \
    '"$0" only_copy --out "$1"' \
    '"$0" soft --out "$1"' \
    '"$0" --out "$1" < only_copy' \
    '"$0" /dev/stdin --out "$1" < only_copy' \
    'cat only_copy | "$0" --out "$1"' \
    'cat only_copy | "$0" /dev/stdin --out "$1"'
  do
    expect_exit 2 sh -c "$command" "$PROGRAM" "$name"
    expect_text err 'would overwrite the table'
    cmp marks "$name"
  done
done

# Any other output is written, even a file of the table's size, or a pipe.
tr 3 4 < marks > other
expect_exit 0 "$PROGRAM" --out other < marks
expect_text other '</svg>'
expect_exit 0 "$PROGRAM" --out /dev/stdout < marks
expect_text out '</svg>'
mkfifo pipe
timeout 30 cat pipe > piped &
expect_exit 0 timeout 30 "$PROGRAM" --out pipe < marks
wait
expect_text piped '</svg>'

ln -s loop loop
expect_exit 3 "$PROGRAM" marks --out loop
expect_text err "can't write the output"

expect_exit 0 "$PROGRAM" --help
expect_text out usage
