#!/bin/sh
# Tries the built program, $PROGRAM, with real pipes and very deep nesting.
set -eu
. "$(dirname "$0")/helpers.sh"

# Any depth works, and each level's step ends with its block.
{
  echo 'setting level 0'
  copies 200000 'repeat 1 step level by 1 { add level 1'
  echo 'show red 2'
  copies 200000 '}'
  echo 'rest 1'
} > deep.seq
expect_equal "$("$PROGRAM" length deep.seq)" '3 frames'
expect_equal "$("$PROGRAM" at deep.seq 1 2 | grep level: | tr -d '\n')" '  level: 200000  level: 0'
expect_equal "$("$PROGRAM" expand deep.seq | tr '\n' ' ')" 'pattern,frames,level red,2,200000 rest,1,0 '

# This lasts 10^10000 frames. At the last one, each of its repeats has stepped nine times.
{
  echo 'setting level 0'
  copies 10000 'repeat 10 step level by 1 {'
  echo 'show red 1'
  copies 10000 '}'
} > long.seq
length=1$(copies 10000 0 | tr -d '\n')
last=$(copies 10000 9 | tr -d '\n')
expect_equal "$("$PROGRAM" length long.seq)" "$length frames"
expect_equal "$("$PROGRAM" at long.seq "$last" | grep level:)" '  level: 90000'
expect_equal "$("$PROGRAM" patterns long.seq | tail -n 1 | tr -s ' ')" "red $length 100.00%"

# An expansion is streamed, and stops when its reader does.
expect_equal "$("$PROGRAM" expand long.seq | head -n 3 | tail -n 1)" 'red,1,1'

# Lost output is reported.
if [ -w /dev/full ]; then
  for command in length expand; do
    code=0
    "$PROGRAM" "$command" long.seq > /dev/full 2> err || code=$?
    expect_equal "$code" 3
  done

  code=0
  "$PROGRAM" length deep.seq > /dev/full 2> err || code=$?
  expect_equal "$code" 3
fi
