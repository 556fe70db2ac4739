#!/bin/sh
# Tries windows and splits with the built program, $PROGRAM, at the limit on lines and in very deep
# nesting. Each run takes about a second at most, and would take hours if its work went by passes.
set -eu
. "$(dirname "$0")/helpers.sh"

patterns() { timeout 60 "$PROGRAM" patterns in.seq "$@" > out; }

# Checks the number of lines of a split by level, and the sum of their frames.
expect_split() {
  expected=$1
  shift
  patterns --by level "$@"
  expect_equal "$(awk 'NR > 1 { sum += $3 } END { printf "%d %.0f", NR - 1, sum }' out)" "$expected"
}

expect_too_many() {
  code=0
  patterns --by level "$@" 2> err || code=$?
  expect_equal "$code $(grep -c 'too many lines' err) $(cat out)" '1 1 '
}

# The limit is on the lines of the window.
echo 'setting level 0; repeat 100_001 step level by 1 { rest 2 }' > in.seq
expect_too_many
expect_too_many --from 1
expect_split '100000 200000' --from 2
expect_split '100000 200000' --to 200000

# A line counts once, whether its value was set or stepped to.
echo 'setting level 0; repeat 2 step level by 1 {
  repeat 99_999 step level by 1 { rest 1 }
  repeat 100_000 step level from 0 by 1 { rest 1 }
}' > in.seq
expect_split '100000 399998'

# Every pattern's lines count toward the limit, and there's none without --by.
{ echo 'setting level 0'; seq 100001 | sed 's/.*/show p& 1/'; } > in.seq
expect_too_many
patterns --from 0
expect_equal "$(grep -c '^p[0-9]' out)" 100001

# Three ramps of one setting overlap in 27 trillion passes.
{ echo 'setting level 0'; copies 3 'repeat 30_000 step level by 1 {'; echo 'rest 1 }}}'; } > in.seq
expect_split '89998 27000000000000'
expect_split '82219 19999876543334' --from 123456789 --to 20000000000123

# A large table isn't gone through again at each level, whether the ramp is outside or inside.
ramp='repeat 100_000 step level by 1 {'
{
  echo "setting level 0 $ramp"
  copies 200000 '{ add level 1'
  echo 'rest 1'
  copies 200001 '}'
} > in.seq
expect_split '99999 99999' --from 1
{
  echo 'setting level 0'
  copies 200000 '{ add level 1'
  echo "$ramp rest 1"
  copies 200001 '}'
} > in.seq
expect_split '89999 89999' --from 1 --to 90000

# Nor is it if each level adds a line.
{
  echo 'setting level 0 repeat 2 {'
  copies 100000 '{ add level 1; rest 1'
  copies 100001 '}'
} > in.seq
expect_split '100000 199995' --from 5

# These are the last 11 of 10^10000 frames.
{
  echo 'setting level 0'
  copies 10000 'repeat 10 step level by 1 {'
  echo 'rest 1'
  copies 10000 '}'
} > in.seq
expect_split '10 11' --from "$(copies 9998 9 | tr -d '\n')89"
expect_equal "$(tail -n 2 out | tr -s ' \n' ' ')" 'rest 89999 2 18.18% rest 90000 1 9.09% '

# Braces around each run of a large sweep don't make the split go through it again each time.
sweep='setting level 0; sequence sweep { repeat 65_536 step level by 1 { show gray 1 } }'
{ echo "$sweep setting cycle 0"; seq 50000 | sed 's/.*/{ set cycle &; run sweep }/'; } > in.seq
(ulimit -t 10; expect_split '65536 3276800000')
