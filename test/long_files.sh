#!/bin/sh
# Tests that the built program, $PROGRAM, takes time in proportion to its file. Each of these runs
# takes about a second, and would take minutes if each line were compared with all those before it.
set -eu

# Runs the program on the file `in`, with any options, and checks that it prints a line that matches.
expect_soon() {
  timeout 30 "$PROGRAM" in ${3-} > out || { echo "$1: exit code $?, where 124 is a timeout"; exit 1; }
  grep -q -- "$2" out || { echo "$1: expected '$2'"; exit 1; }
}

{
  printf 'chapter a: a\nquestion Q\n'
  seq -f 'proposal ref=%06g:' 400000
  echo 'proposal last: a'
} > in
expect_soon 'many proposals' '^1 of 1 confirmed last'

{
  echo 'chapter a: a'
  seq -f 'question Number %06g' 200000
  printf 'question Last\nproposal last: a\n'
} > in
expect_soon 'many questions' '^1 of 1 confirmed last'

{
  seq -f '# Comment %06g' 400000
  printf 'chapter b: a\nchapter a: '
  yes 'a b |' | head -n 400000 | tr -d '\n'
  echo a
} > in
expect_soon 'many comments and slices' '^Trust is sound: 2 chapters'

{
  printf 'chapter a: b\nchapter b: a\nquestion Q\n'
  seq -f 'proposal ref=%06g:' 100000
  echo 'proposal last: a'
  seq -f 'fallback ref=%06g:' 100000
  echo 'fallback last: b'
} > in
expect_soon 'many ballots' '^2 of 2 confirmed last'
expect_soon 'many skipped ballots' '^Ballot 2, from tick 1: last' '--crash b@0'
expect_soon 'many doubts, then unanimity' '^Ballot 2, from tick 1: last' '--crash a@0 --crash b@0'
sed 's/^fallback last: b$/fallback last:/' in > ordinary
mv ordinary in
expect_soon 'many doubts' '^No ballot on last: .* voted for ref=000001' '--crash a@0 --crash b@0'

# Each of these ballots adds a doubt that comes before all the others in the file.
{
  printf 'chapter a: b\nchapter b: a\nquestion Q\n'
  seq -f 'proposal ref=%06g:' 100000
  echo 'proposal last: a'
  seq -f 'fallback ref=%06g: a b' 100000 -1 1
  echo 'fallback last:'
} > in
expect_soon 'many unanimous ballots' '^No ballot on last: .* voted for ref=000001' '--crash b@0'

# Here a accepts last, which stops every one of those ballots.
sed 's/^proposal last: a$/proposal last: a b/' in > accepted
mv accepted in
expect_soon 'many unanimous skips' '^No ballot on ref=000001: a has already accepted last' \
  '--loss 0 --crash b@1'
