#!/bin/sh
# Folds logs whose level goes round a short cycle that's upset halfway, with the built program,
# $PROGRAM. An upset can leave long runs of a great many periods, which all overlap.
set -eu

# Each log takes a second or two. Work that grows with the square of the rows takes a minute.
cpu_seconds=20

# Takes the cycle, then the level and the heat at row i, as awk expressions. Volts never changes.
fold_in_time() {
  awk "
    function cycle(row) { return levels[row % size + 1] }
    BEGIN {
      size = split(\"$1\", levels)
      half = 250000
      print \"pattern,frames,volts,level,heat\"
      for (i = 0; i < 2 * half; i++) print \"red,1,5,\" ($2) \",\" ($3)
    }" > log.csv
  (ulimit -t "$cpu_seconds"; "$PROGRAM" fold log.csv > folded.seq) || {
    echo "fold failed or ran out of time, with the cycle '$1', the level '$2' and the heat '$3'"
    exit 1
  }
}

dropped_row='cycle(i < half ? i : i + 1)'
stray_row='i == half ? 99 : cycle(i)'
wider_swing='i < half ? cycle(i) : -3 * cycle(i)'

for cycle in '-1 1' '-1 1 2'; do
  for level in "$dropped_row" "$stray_row" "$wider_swing"; do
    for heat in 0 i; do
      fold_in_time "$cycle" "$level" "$heat"
      [ "$(wc -l < folded.seq)" -lt 40 ] || { echo "'$cycle', '$level', '$heat' stayed flat"; exit 1; }
    done

    # No repeat can step the heat unevenly, so here every run is turned down.
    fold_in_time "$cycle" "$level" 'i * (1 + i % 3)'
  done
done
