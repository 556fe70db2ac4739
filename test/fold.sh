#!/bin/sh
# Folds recordings of a million rows with the built program, $PROGRAM, and expands them again.
set -eu

# Takes the awk statement that prints row i.
round_trip() {
  awk "BEGIN { print \"pattern,frames,level,heat\"; for (i = 0; i < 1000000; i++) { $1 } }" > log.csv
  "$PROGRAM" fold log.csv > folded.seq
  "$PROGRAM" expand folded.seq | cmp - log.csv
}

# A log with a row for each frame comes back as the loops that made it.
round_trip 'print (i % 1000 < 900 ? "white,1," 20 * (int(i / 1000) % 5 + 1) : "rest,1,0") "," int(i / 100000)'
diff - folded.seq <<'END'
setting level 20
setting heat 0

repeat 10 step heat from 0 by 1 {
  repeat 20 {
    repeat 5 step level from 20 by 20 {
      repeat 900 { show white 1 }
      set level 0
      repeat 100 { rest 1 }
    }
  }
}
END

# Noise has a great many short runs, and a slope that's rounded has overlapping ones at every scale.
round_trip 'x = (x * 48271 + 1) % 2147483647; print (int(x / 8) % 2 ? "red" : "rest") ",1," x % 2 ",0"'
round_trip 'print "red,1," int(i * 0.6180339887) ",0"'

# Each sixteen rows are two identical passes that also fit a shorter period, at a heat of their own.
round_trip 'split("12 5 6 15 0 9 10 3", levels); print "red,1," levels[i % 8 + 1] "," int(i / 16) ^ 2 % 1000003'
[ "$(grep -c '^repeat 2 {' folded.seq)" = 62500 ]

# Every length up to a million frames comes back from a fold with a rate. At 60, a third are times.
round_trip 'print "red," i + 1 ",0,0"'
"$PROGRAM" fold log.csv --rate 60 > timed.seq
"$PROGRAM" expand timed.seq | cmp - log.csv
[ "$(grep -c '[hms]$' timed.seq)" = 333333 ]

# A wide log whose columns all rise becomes one repeat with a great many steps.
awk 'BEGIN {
  for (row = 0; row < 4; row++) {
    printf (row ? "red,1" : "pattern,frames")
    for (column = 0; column < 500000; column++) printf ",%s", (row ? row : "zone" column)
    print ""
  }
}' > wide.csv
(ulimit -t 20; "$PROGRAM" fold wide.csv > folded.seq; "$PROGRAM" expand folded.seq | cmp - wide.csv)
[ "$(grep -c '^repeat 3 step zone0 from 1 by 1 step ' folded.seq)" = 1 ]
