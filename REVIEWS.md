# Reviews

## 2027-01-07, at 09fd64f
**No bug found.**

### What I tried
All of it ran against the built program. The models were written for this review, in Python.
- 6,000 generated sequences, against a model that unrolls them: `expand`, windows and splits, and
  `fold` with and without `--rate`, at eight rates. A rate changed only the lengths and first line.
- About 4,000 splits with up to 320 passes a repeat. Just the 25 with too many lines were refused.
- About 3,400 recordings made from known loops. No fold had three times the lines of its source.
- 34 logs of a million rows, with slips, counters, curves, mixed slopes and fingerprints that
  collide. Each folded in under 3 s and about 1 GB at most. `length`, `at` and splits each
  took under 0.2 s on ramps nested 25,000 deep.
- Malformed rates, times and options; keywords, braces and wide characters as names; files cut short,
  joined to themselves, given to the wrong command or reached by a link or a pipe; and a full disk.

### For the owner to decide
The program does what README.md and NOTES.md say, or leave open, in each of these. Worst first.

1. **A printed time, typed back in, can mean the frame before.** Take `rate 59.94`, `show red 600`
   and `show green 600`. `at FILE 600` says green, at 0:00:10.010, but `at FILE 0:00:10.010` says
   red, at frame 599. `length` says 1200 frames (0:00:20.020), but `patterns --to 0:00:20.020` counts
   1199. Times are cut off when printed and again when read, so this hits every frame that doesn't
   begin on a whole millisecond: two in three at rate 60. Should a printed time lead back to its frame?
2. **A recording that's cut off inside its last number is folded without warning.** If the last row
   `red,60,100` is cut to `red,60,10`, the fold has `set brightness 10`, and the exit code is 0. The
   only sign is the missing line end, which is allowed. Should `fold` warn of it?
3. **At 59.94, `fold --rate` writes hardly any times.** Only multiples of 2,997 frames have a whole
   one. The expansion of examples/aging.seq folds to `show red 600` and `rest 900`, with no time at
   all, so it still needs a calculator. This bears on the open question in NOTES.md.
4. **Names that look alike are counted apart.** `red`, and `red` followed by a zero-width space, give
   two lines of `patterns` that both read `red`, with 50% each. Should such a name be refused?
5. **Two slopes in one setting stop a log from folding.** A million rows that alternate between two
   patterns, where one's level rises by 2 a pass and the other's by 4, fold to two million lines.
6. **A recording whose lines end with CR alone is refused, though a sequence file may have them.** For
   examples/log.csv saved that way, the message doesn't mention line ends: `expected a setting's name,
   but found "brightness\x0dwhite"`. Should `fold` take it?

## 2027-01-07, second review, at 5e92eba
**One small bug: `fold` can miss a plain repeat.** I saw no wrong count, lost data or crash.

### What I tried
All of it ran against the built program, and looks where the review above didn't.
- 30,000 generated sequence files, most with a typo put in, against a parser and model written for
  this review. They mixed line ends, and had numbers at the edges of 2^31 up to 2^192. About 14,000
  were refused, each on the right line. For the rest, `length`, `at`, windows and splits matched to
  the byte, including passes, order, shares, times and alignment.
- Every recording of up to ten rows with one pattern and three levels, and 23,000 of two passes.
  Each came back exactly, and had a repeat if one was possible. Then 499 logs of ramps that wrap
  around, and logs built to fit two periods at once.
- Splits with many named sequences, many blocks, deep nests that stay under the limit on lines, and
  steps of 2^64. A count of a million digits, and `at` with a thousand times.
- Every Unicode character as a pattern's name. Odd file names, option values that begin with a dash,
  closed standard streams, slow non-blocking pipes, and a file replaced during `expand`.

### Bug
1. **Two identical passes can be left wholly unfolded.** It's minor: the output still expands to the
   recording, and I only saw it in logs that were built to fit two periods at once.

   ```sh
   { echo pattern,frames,level
     printf 'gray,60,%s\n' 12 5 6 15 0 9 10 3  12 5 6 15 0 9 10 3; } | panelseq fold -
   ```

   The right answer is a `repeat 2` of eight shows, since README.md says that `fold` "finds a repeat
   from two passes", and it chose no other loop for these rows. The program printed all 16 shows, in
   33 lines with no repeat. With both 3s changed to 4, it does print `repeat 2`, in 19 lines.

### For the owner to decide
These are besides the six above, worst first. Rule 5 of NOTES.md lets a wait grow with the file and
the table, so I don't count the waits as bugs.

1. **A split of a 62 KB file can take 6.8 GB.** This plays 1,000 named days, and then plays them again
   in a block. `patterns --by level` takes 6.8 GB and 17 s. Without that last pair of braces, the same
   table takes 33 MB and 5 s. With 365 days it's 2.4 GB. README.md gives no figure for a split's
   memory, so it isn't among those that you accepted, and a laptop could run out. Is it acceptable?

   ```sh
   days() { seq 1000 | sed 's/.*/run day&/'; }
   { echo 'setting level 0; sequence sweep { repeat 65_536 step level by 1 { show gray 1 } }'
     seq 1000 | sed 's/.*/sequence day& { run sweep; rest & }/'
     days; echo '{'; days; echo '}'; } > days.seq
   ```
2. **Braces can turn a split of 0.1 s into one of 139 s.** Take that `sweep`, a setting `cycle`, and
   50,000 lines of `{ set cycle N; run sweep }`. `--by level` takes 139 s, and gives the same table in
   0.1 s without the braces. README.md warns only of runs that use a block's lines differently, and
   these all play the same levels. With 1,024 levels it's 1.5 s. Do you generate plans that large?
3. **Deeply nested ramps are slow if their table is under the limit.** With `repeat 2 step level by 1`
   nested 8,000 deep around `rest 1`, `--by level` takes 35 s for 8,001 lines. At 25,000 deep, I
   stopped it after 130 s. So the 0.2 s in the review above doesn't hold for every nest of ramps.
4. **`at` pays for the whole file again for each time that it's given.** On the fold of a noisy log
   of a million rows, one time takes 0.5 s and a thousand take 30 s. README.md names this cost.
5. **`fold FILE --rate -fast` exits 2 without showing `-fast`,** though the ticket has the message
   show a bad R. It says that a value with a dash has to be joined to its option. `--rate=-fast` and
   `--rate -60` do show theirs. Is that enough?
