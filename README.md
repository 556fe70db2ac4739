# panelseq

A command for the aging tests of display panels. It reads a test that's written as nested repeats,
and reports its length, the state at any frame and the time spent on each pattern, without unrolling
it. It also folds a flat recording back into nested repeats.

Build it with `stet build -o tmp/panelseq`, and put that file on your PATH.

| Command | What it prints |
|-|-|
| `panelseq length FILE` | The total length |
| `panelseq at FILE FRAME...` | The state at each frame, counted from 0, or at each time, such as `1.5h` |
| `panelseq patterns FILE` | The time spent on each pattern |
| `panelseq expand FILE` | The whole test, as a flat recording |
| `panelseq fold FILE` | A flat recording, as nested repeats |

A FILE of `-` is standard input. The exit code is 1 for a mistake in the file or a frame that it
doesn't have, 2 for a bad command line or a file that can't be read, and 3 if output was lost.

## Sequence files
This is examples/aging.seq.

```
# An aging test that cycles through colors, brightness levels and rests.
rate 60
setting brightness 50
setting temperature 25

sequence colors {
  show red 10s
  show green 10s
  show blue 10s
}

repeat 4 step temperature by 15 {
  repeat 2_500 {
    repeat 5 step brightness from 20 by 20 {
      run colors
    }
    show white 15s  # at brightness 50 again
    { set brightness 0; rest 15s }
  }
}
```

```console
$ panelseq length examples/aging.seq
108000000 frames (500:00:00.000)
$ panelseq at examples/aging.seq 125.5h
frame 27108000 (125:30:00.000)
  pattern: red (frames 27108000 to 27108599)
  brightness: 20
  temperature: 40
  in line 12: pass 2 of 4
  in line 13: pass 11 of 2500
  in line 14: pass 1 of 5
  in line 15: run colors
$ panelseq patterns examples/aging.seq
pattern    frames   share           time
blue     30000000  27.78%  138:53:20.000
green    30000000  27.78%  138:53:20.000
red      30000000  27.78%  138:53:20.000
rest      9000000   8.33%   41:40:00.000
white     9000000   8.33%   41:40:00.000
```

| Statement | Meaning |
|-|-|
| `show PATTERN LENGTH` | Shows a pattern for a number of frames, or for a time in `ms`, `s`, `m`, `h` or `d` |
| `rest LENGTH` | The same as `show rest LENGTH` |
| `set SETTING N`, `add SETTING N` | Changes a setting for the rest of the block |
| `repeat N { … }` | Plays a block N times. Each pass starts with the settings from outside it |
| `repeat N step SETTING by D { … }` | Each pass starts with the setting D higher than the last one did. With `from X` before `by`, the first starts at X. A repeat can have several steps |
| `run NAME` | Plays a named sequence as a block, with the settings as they are here |
| `{ … }` | Plays a block once |
| `sequence NAME { … }` | Defines a named sequence |
| `setting NAME N` | Defines a setting, and its value at the start |
| `rate R` | Gives the frames per second, such as `60`, `59.94` or `60000/1001`. Times need it |

The last three go outside any block, and above their first use. Settings are whole numbers, and may
be negative. Numbers can be of any size, and blocks can nest to any depth. `#` starts a comment, and
semicolons are optional. Put a name in quotes if it has a space or one of `#;{}`.

## Recordings
A recording is CSV, with a row for each stretch of frames and a column for each setting.

```console
$ cat examples/log.csv
pattern,frames,brightness
white,300,100
red,60,20
green,60,20
rest,30,0
red,60,40
green,60,40
rest,30,0
red,60,60
green,60,60
rest,30,0
$ panelseq fold examples/log.csv
setting brightness 100

show white 300
repeat 3 step brightness from 20 by 20 {
  show red 60
  show green 60
  set brightness 0
  rest 30
}
$ panelseq fold examples/log.csv | panelseq expand - | cmp - examples/log.csv
```

Expanding a fold gives back the same bytes, except that every line ends with LF and there's no
byte-order mark. So `fold` refuses what couldn't come back, such as a blank line, a quoted cell or
`007`. It finds a repeat from two passes, and a step from three. The result is short, but not always
the shortest possible. A million rows take a few seconds, and 300 to 700 MB.

## What's proved and what's tested
**Proved,** once a file has been parsed, and whenever an answer is given. These compare the answer
with the fully unrolled test, in which a setting has its outer value again after each block.
- The length is the number of frames in the unrolled test.
- A lookup gives the pattern and the settings of that frame, and says that there's no such frame
  only if the test has ended.
- Each pattern's total is the number of frames that show it.
- Given a time and a rate as fractions, the count of whole frames is right, and so is whether any
  time is left over.

**Checked on every run:** `fold` parses and expands its own output, and prints it only if that gives
the recording's columns and rows. The check uses the code of `expand`, which is only tested.

**Only tested:**
- Parsing (including what `from` means), expanding and printing. Generated sequences are compared
  with a plain model that unrolls everything.
- The passes and the range of frames that `at` prints, clock times and percentages.
- That `fold` finds the loops and always passes its check, and that its rows come back byte for byte.
- That nothing is unrolled, with 200,000 levels of nesting and with 10^10000 frames.
