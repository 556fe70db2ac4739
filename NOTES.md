# Notes

## Open questions
SPEC.md is a brief, so these were decided here. Each is the owner's to overrule.
- **What does the equipment's log look like?** No sample was given. A recording is taken to be CSV,
  with a row for each stretch of one pattern.
- **Does "exactly the recording" include its line ends?** No. A log with CR LF, a byte-order mark or
  no final line end comes back with the same rows, but with LF and no mark, so `cmp` tells them
  apart. The alternatives are to refuse such a log, or to note its form in the fold.
- **May a setting be called `pattern` or `frames`?** Yes. But `expand` then writes two columns of
  that name, which may mislead a program that reads them by name, and a setting called `pattern`
  gives `at` two such lines. The alternative is to refuse those two names.
- **Are names that look alike the same?** No, only the same bytes are. So `red` with a stray space,
  no-break space or zero-width space after it gets its own line in `patterns`. The alternative is to
  refuse such names.
- **Is the first frame 0 or 1?** It's 0, so that frame N is what shows once N frames have passed.
- **Do settings need fractions, words or limits?** They're whole numbers of any size, so 3.3 V is
  written in millivolts, and nothing stops a brightness from stepping past 100.
- **Does a change carry over from one pass to the next?** No. Each pass is a block of its own, and
  only a repeat's `step` makes one pass differ from another.

## Rules that must always hold
1. The length of a test is exact to the frame, however long the test is.
2. The state reported for a frame is the one that I'd reach by playing the test from its start.
3. Every frame is counted once, under the pattern that it shows.
4. A setting changed inside a block has its outer value again after the block.
5. I never wait for repeats to be unrolled to get a length, a frame or the time on each pattern,
   however many passes they have and however deeply they nest.
6. A folded sequence expands to exactly the recording that it came from, apart from its line ends
   and byte-order mark.
7. A mistake in my file is refused with its line, and never guessed at or rounded away.

## Other rules
- A `show` lasts at least one frame, and its time has to be a whole number of frames. `repeat 0` and
  empty blocks are allowed, and play nothing.
- A time given to `at` means the frame that's showing then. A time has one unit, so an hour and a
  half is `1.5h` or `90m`. If any of its frames is refused, `at` prints none of them.
- Times are printed as hours:minutes:seconds, cut off at the millisecond. Shares are rounded, so
  they may not add up to 100%.
- `patterns` lists the longest first, then by name, and leaves out a pattern that's never played.
- A line of a sequence file ends with LF, CR LF or CR. A comment is refused if it goes on after any
  other kind of line break, such as a form feed or U+2028, since that could hide a statement.
- A statement may go on over several lines, or past a semicolon. One that's unfinished is refused on
  the line where it breaks off. A word such as `rest` that begins a line or follows a semicolon
  always begins a statement, unless it's in quotes.
- Names are case-sensitive, and can't hold a comma, a quote, a control character, a line break or a
  mark that changes the direction of text.
- A sequence can't run itself, since it has to be finished above the line that runs it.
- `expand` writes a row for each `show`, and never merges rows. A recording has no rate or names of
  sequences, so a fold has neither.
- One repeat steps a setting by one amount. Rows that step it by different amounts stay unfolded.
