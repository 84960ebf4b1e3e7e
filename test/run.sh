#!/bin/sh
# Tests the output and exit codes of the built program, $PROGRAM. It runs in an empty folder.
set -eu

# Runs a command, saves what it prints in the files out and err, and checks its exit code.
expect_exit() {
  expected_code=$1
  shift
  code=0
  "$@" > out 2> err || code=$?
  if [ "$code" != "$expected_code" ]; then
    echo "$*: expected exit code $expected_code, but got $code: $(cat err)"
    exit 1
  fi
}

expect_text() {
  grep -qF -- "$2" "$1" || { echo "expected '$2' in $1, but got: $(cat "$1")"; exit 1; }
}

printf 'chapter a: b\nchapter b: a\n' > sound
expect_exit 0 "$PROGRAM" sound
expect_text out 'Trust is sound'

printf 'chapter a: a\nchapter b: b\n' > split
expect_exit 1 "$PROGRAM" split
expect_text out '{a}'
expect_text out '{b}'

expect_exit 2 "$PROGRAM" missing
expect_text err 'no such file or folder'

expect_exit 0 "$PROGRAM" --help
expect_text out usage

# Output that can't be written isn't passed off as a result.
for file in sound split; do
  expect_exit 3 sh -c '"$0" "$1" > /dev/full' "$PROGRAM" "$file"
  expect_text err 'the output is incomplete'
done

# The largest council: ten chapters with 126 slices each, on the worst network. Any six are a quorum.
all='a b c d e f g h i j'
for chapter in $all; do
  echo "chapter $chapter: 5 of $(echo "$all" | tr -d "$chapter")"
done > largest
for question in $(seq 50); do
  printf 'question Won %s\nproposal x: e f g h i j\nproposal y: a b c d\n' "$question"
  printf 'question Tied %s\nproposal x: a b c d e\nproposal y: f g h i j\n' "$question"
done >> largest
expect_exit 0 "$PROGRAM" largest --loss 99
test "$(grep -c '^10 of 10 confirmed x' out)" = 50
test "$(grep -c 'stuck: no quorum voted the same way' out)" = 500

# A second run prints the same bytes.
mv out first
expect_exit 0 "$PROGRAM" largest --loss 99
cmp first out

# A file's questions all start from one seed, so it takes other seeds to lose other messages.
head -n 16 largest > pair
for seed in $(seq 2 50); do
  expect_exit 0 "$PROGRAM" pair --loss 99 --seed "$seed"
  test "$(grep -c '^10 of 10 confirmed x' out)" = 1
  test "$(grep -c 'stuck: no quorum voted the same way' out)" = 10
done

# The same council takes 50 fallbacks that are one voter short, and then one that has enough.
{
  head -n 10 largest
  printf 'question Tied\nproposal x: a b c d e\nproposal y: f g h i j\n'
  seq -f 'proposal z%g:' 50
  seq -f 'fallback z%g: a b c d e' 50
  echo 'fallback y: a'
} > fallbacks
expect_exit 0 "$PROGRAM" fallbacks --loss 99
expect_text out 'Ballot 52, from tick'
expect_text out '10 of 10 confirmed y'

# With j down, x is in doubt, so only a unanimous fallback gets a ballot.
sed 's/^fallback y: a$/fallback y: a b c d e/' fallbacks > unanimous
expect_exit 0 "$PROGRAM" unanimous --loss 99 --crash j@0
test "$(grep -c '^No ballot on z' out)" = 50
expect_text out '9 of 10 confirmed y'

# With four peers to a slice, two groups of five are disjoint quorums.
sed 's/5 of/4 of/' largest > halves
expect_exit 1 "$PROGRAM" halves
expect_text out '{a, b, c, d, e}'
expect_text out '{f, g, h, i, j}'
