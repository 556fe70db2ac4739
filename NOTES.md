# Notes

## Rules that must always hold
1. The length of a test is exact to the frame, however long the test is.
2. The state reported for a frame is the one that I'd reach by playing the test from its start.
3. Every frame is counted once, under the pattern that it shows. Each line of `patterns` counts
   exactly those frames of the window for which `at` gives that pattern and those values. So windows
   that meet add up, with no frame lost or counted twice.
4. A setting changed inside a block has its outer value again after the block.
5. I never wait for repeats to be unrolled to get a length, a frame, a table of patterns or a
   refusal, however many passes they have and however deeply they nest. The wait may grow with the
   file and the table, but not with the number of passes played.
6. A folded sequence expands to exactly the recording that it came from. A recording is its header
   and rows: line ends and a byte-order mark are no part of it, and all else must come back exactly.
7. A mistake in my file is refused with its line, and never guessed at or rounded away.
8. The time that's printed for a frame or for the test's length, typed back in, means exactly that
   frame or length, at every rate.

## Other rules
### Sequence files
- A line ends with LF, CR LF or CR. A comment is refused if it goes on after any other kind of line
  break, such as a form feed or U+2028, since that could hide a statement.
- A statement may go on over several lines, or past a semicolon. One that's unfinished is refused on
  the line where it breaks off. A word such as `rest` that begins a line or follows a semicolon
  always begins a statement, unless it's in quotes.
- A name can't hold a comma, a quote, a control character, a line break or a mark that changes the
  direction of text. Names match by their bytes, so case counts, and so does a no-break space, a
  zero-width space or a space around a name in `--by`. A setting may be called `pattern` or
  `frames`, and `expand` and `--by` then have two such columns.
- A `show` lasts at least one frame, and its time has to be a whole number of frames. `repeat 0` and
  empty blocks are allowed, and play nothing.
- A sequence can't run itself, since it has to be finished above the line that runs it.

### The command line
- A refusal prints nothing on standard output, so if any of its frames is refused, `at` prints none.
- `patterns` and `fold` report a malformed option before they read the file. An option can't be
  given twice.
- A time has one unit or is a clock time, so an hour and a half is `1.5h`, `90m` or `1:30:00`. A
  clock time has no underscores.

### The table of patterns
- `patterns` lists the longest first, then by name, and leaves out a pattern that's never played.
  Shares are rounded, so they may not add up to 100%.
- A window's START and END become frames before they're compared with the length or each other. So a
  time that's less than a frame past the end of the test means the end.
- Only lines that would be printed count toward a split's limit. Without `--by` there's no limit.

### Recordings
- `expand` writes a row for each `show`, and never merges rows.
- A fold names no sequences. Each of its repeats steps a setting by one amount, so rows that step it
  by different amounts stay unfolded.
- A fold has a rate only if `--rate` gives one, as the number alone, with no quotes, spaces or
  comment around it. That changes only the lengths and the lines above the statements.
- The warning that a recording may be cut off is one line, with the file and line as in a refusal.
  It comes before the sequence, so it's seen even if the reader stops early. A refused recording
  gets only its refusal, and a cut-off sequence file gets no warning.
