# Reviews

## 2027-01-07, at 09fd64f
**No bug found.**

### What I tried
All of it ran against the built program. The models were written for this review, in Python.
- 6,000 generated sequences, against a model that unrolls them: `expand`, windows and splits, and
  `fold` with and without `--rate`, at eight rates. A rate changed only the lengths and first line.
- About 4,000 splits with up to 320 passes a repeat. Just the 25 with too many lines were refused.
- About 3,400 recordings made from known loops. No fold had three times the lines of its source.
- 34 logs of a million rows, with slips, counters, curves, mixed slopes and fingerprints that
  collide. Each folded in under 3 s and about 1 GB at most. `length`, `at` and splits each
  took under 0.2 s on ramps nested 25,000 deep.
- Malformed rates, times and options; keywords, braces and wide characters as names; files cut short,
  joined to themselves, given to the wrong command or reached by a link or a pipe; and a full disk.

### For the owner to decide
The program does what README.md and NOTES.md say, or leave open, in each of these. Worst first.

1. **A printed time, typed back in, can mean the frame before.** Take `rate 59.94`, `show red 600`
   and `show green 600`. `at FILE 600` says green, at 0:00:10.010, but `at FILE 0:00:10.010` says
   red, at frame 599. `length` says 1200 frames (0:00:20.020), but `patterns --to 0:00:20.020` counts
   1199. Times are cut off when printed and again when read, so this hits every frame that doesn't
   begin on a whole millisecond: two in three at rate 60. Should a printed time lead back to its frame?
2. **A recording that's cut off inside its last number is folded without warning.** If the last row
   `red,60,100` is cut to `red,60,10`, the fold has `set brightness 10`, and the exit code is 0. The
   only sign is the missing line end, which is allowed. Should `fold` warn of it?
3. **At 59.94, `fold --rate` writes hardly any times.** Only multiples of 2,997 frames have a whole
   one. The expansion of examples/aging.seq folds to `show red 600` and `rest 900`, with no time at
   all, so it still needs a calculator. This bears on the open question in NOTES.md.
4. **Names that look alike are counted apart.** `red`, and `red` followed by a zero-width space, give
   two lines of `patterns` that both read `red`, with 50% each. Should such a name be refused?
5. **Two slopes in one setting stop a log from folding.** A million rows that alternate between two
   patterns, where one's level rises by 2 a pass and the other's by 4, fold to two million lines.
6. **A recording whose lines end with CR alone is refused, though a sequence file may have them.** For
   examples/log.csv saved that way, the message doesn't mention line ends: `expected a setting's name,
   but found "brightness\x0dwhite"`. Should `fold` take it?
