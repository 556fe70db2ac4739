# panelseq

A command for the aging tests of display panels. It reads a test that's written as nested repeats,
and reports its length, the state at any frame and the time spent on each pattern, without unrolling
it. It also folds a flat recording back into nested repeats.

Build it with `stet build -o tmp/panelseq`, and put that file on your PATH.

| Command | What it prints |
|-|-|
| `panelseq length FILE` | The total length |
| `panelseq at FILE FRAME...` | The state at each frame, counted from 0, or at each time, such as `1.5h` |
| `panelseq patterns FILE` | The time spent on each pattern |
| `panelseq expand FILE` | The whole test, as a flat recording |
| `panelseq fold FILE` | A flat recording, as nested repeats |

A FILE of `-` is standard input. The exit code is 1 for a mistake in the file or a frame that it
doesn't have, 2 for a bad command line or a file that can't be read, and 3 if output was lost.
If its reader stops early, as `head` does, it ends quietly with 141.

## Sequence files
This is examples/aging.seq.

```
# An aging test that cycles through colors, brightness levels and rests.
rate 60
setting brightness 50
setting temperature 25

sequence colors {
  show red 10s
  show green 10s
  show blue 10s
}

repeat 4 step temperature by 15 {
  repeat 2_500 {
    repeat 5 step brightness from 20 by 20 {
      run colors
    }
    show white 15s  # at brightness 50 again
    { set brightness 0; rest 15s }
  }
}
```

```console
$ panelseq length examples/aging.seq
108000000 frames (500:00:00.000)
$ panelseq at examples/aging.seq 125.5h
frame 27108000 (125:30:00.000)
  pattern: red (frames 27108000 to 27108599)
  brightness: 20
  temperature: 40
  in line 12: pass 2 of 4
  in line 13: pass 11 of 2500
  in line 14: pass 1 of 5
  in line 15: run colors
$ panelseq patterns examples/aging.seq
pattern    frames   share           time
blue     30000000  27.78%  138:53:20.000
green    30000000  27.78%  138:53:20.000
red      30000000  27.78%  138:53:20.000
rest      9000000   8.33%   41:40:00.000
white     9000000   8.33%   41:40:00.000
```

| Statement | Meaning |
|-|-|
| `show PATTERN LENGTH` | Shows a pattern for a number of frames, or for a time in `ms`, `s`, `m`, `h` or `d` |
| `rest LENGTH` | The same as `show rest LENGTH` |
| `set SETTING N`, `add SETTING N` | Changes a setting for the rest of the block |
| `repeat N { … }` | Plays a block N times. Each pass starts with the settings from outside it |
| `repeat N step SETTING by D { … }` | Each pass starts with the setting D higher than the last one did. With `from X` before `by`, the first starts at X. A repeat can have several steps |
| `run NAME` | Plays a named sequence as a block, with the settings as they are here |
| `{ … }` | Plays a block once |
| `sequence NAME { … }` | Defines a named sequence |
| `setting NAME N` | Defines a setting, and its value at the start |
| `rate R` | Gives the frames per second, such as `60`, `59.94` or `60000/1001`. Times need it |

The last three go outside any block, and above their first use. Settings are whole numbers, and may
be negative. Numbers can be of any size, and blocks can nest to any depth. `#` starts a comment, and
semicolons are optional. Put a name in quotes if it has a space or one of `#;{}`.

## Recordings
A recording is CSV, with a row for each stretch of frames and a column for each setting.

```console
$ cat examples/log.csv
pattern,frames,brightness
white,300,100
red,60,20
green,60,20
rest,30,0
red,60,40
green,60,40
rest,30,0
red,60,60
green,60,60
rest,30,0
$ panelseq fold examples/log.csv
setting brightness 100

show white 300
repeat 3 step brightness from 20 by 20 {
  show red 60
  show green 60
  set brightness 0
  rest 30
}
$ panelseq fold examples/log.csv | panelseq expand - | cmp - examples/log.csv
```

Expanding a fold gives back the same bytes, except that every line ends with LF and there's no
byte-order mark. So `fold` refuses what couldn't come back, such as a blank line, a quoted cell or
`007`. It finds a repeat from two passes, and a step from three. The result is short, but not always
the shortest possible.

## Time and memory
- `fold` takes a few seconds for a million rows. With one or two settings, it needs about 300 MB if
  they fold well, and up to 1 GB if they don't. With eight that change in every row, it's 2.7 GB.
- Each block's length is kept in full, so memory grows with the square of the depth if every level
  multiplies the length. `repeat 10` takes 150 MB when it's nested 25,000 deep, and 2 GB at 100,000.
- `expand` keeps a copy of the settings for each block that it's inside.
- `at` goes through the statements above each frame, which takes about 25 ms for a million of them.

## What's proved and what's tested
**Proved,** whenever an answer is given. These start from the parsed file, and compare the answer
with the fully unrolled test, which src/meaning.stet defines.
- The length is the number of frames in the unrolled test.
- A lookup gives that frame's pattern and settings, its place in its `show`, and each pass and `run`
  that it's inside, with the line that the parser noted. It says that there's no such frame only if
  the test has ended.
- Each pattern's total is the number of frames that show it.
- `expand` prints the header and a row for each `show` that's played, and nothing else. Holding each
  row for its frames gives the patterns and settings of the unrolled test.
- In the unrolled test, a setting has its outer value again after each block, even if a `from` or a
  `step` changed it: what follows plays as if only the outer block's own `set` and `add` had come
  before. A pass starts a stepped setting at its `from`, or else at its outer value, plus a step for
  each earlier pass.

These are proved of the code that reads the input.
- A recording that's accepted is written back as the same text, apart from its line ends and
  byte-order mark. If its lines all end with LF and it has no such mark, that's the same bytes.
- Reading a word of a sequence file as a whole number gives the value of its digits, or refuses it.
  Plain digits are read however many there are, and so is a plainly written number in a recording.
- Given a time and a rate as fractions, the count of whole frames is right, and so is whether any
  time is left over.

**Checked on every run:** `fold` parses and plays its own output, and prints it only if that gives
the recording. The check itself is proved: if it passes, `expand` prints the recording's text for
that output, with LF line ends and no byte-order mark. If it didn't pass, `fold` would crash and
print no sequence.

**Only tested:**
- Parsing a sequence file: splitting it into lines, comments and words, which statements and blocks
  those make, their line numbers, and reading times and rates. Generated sequences are compared with
  a plain model that unrolls everything, and times with plain arithmetic.
- That a mistake is refused, and with the right line. Bad lines are put into generated files.
- The wording of `length`, `at` and `patterns`, including the range of frames, clock times,
  percentages and order. It's compared with the model, or with plain arithmetic.
- Reading the file and the command line, and handing each command's answer to the code that prints.
- That a good file gets an answer, with no crash, and that `expand` comes to an end.
- That `fold` finds the loops, and always passes its check.
- That `fold` stays quick on regular and noisy logs, on cycles that slip partway, and on wide logs.
- That nothing is unrolled, in one file with 200,000 levels of nesting and another with 10^10000
  frames.
