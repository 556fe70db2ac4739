# panelseq

Display panels go through aging tests that cycle through colors, brightness levels and rests for
hundreds of hours. `panelseq` is a command for engineers who write those tests as nested repeats.
It reports a test's length, the state at any frame and the time spent on each pattern, without
unrolling the repeats. It also folds a flat recording of a test back into nested repeats.

## Building and running it
You need the Stet toolchain. Run these in this folder, to build the command and put it on your PATH.

```sh
stet build -o tmp/panelseq
export PATH="$PWD/tmp:$PATH"
```

Then give it a test. This one shows white for 45 seconds and rests for 15, a thousand times over.

```console
$ echo 'rate 60; repeat 1000 { show white 45s; rest 15s }' | panelseq patterns -
pattern   frames   share          time
white    2700000  75.00%  12:30:00.000
rest      900000  25.00%   4:10:00.000
```

There are five commands.

| Command | What it prints |
|-|-|
| `panelseq length FILE` | The total length |
| `panelseq at FILE FRAME...` | The state at each frame, counted from 0, or at each time, such as `1.5h` or `1:30:00` |
| `panelseq patterns FILE` | The time spent on each pattern. `--from` and `--to` choose a window, and `--by` splits it by settings |
| `panelseq expand FILE` | The whole test, as a flat recording |
| `panelseq fold FILE` | A flat recording, as nested repeats. `--rate` writes its lengths as times |

A FILE of `-` is standard input. The exit code is 1 for a mistake in the file, a frame, window or
setting that it doesn't have, or a split with too many lines. It's 2 for a bad command line or a
file that can't be read, and 3 if output was lost. If its reader stops early, as `head` does, it
ends quietly with 141.

## Sequence files
This is examples/aging.seq.

```
# An aging test that cycles through colors, brightness levels and rests.
rate 60
setting brightness 50
setting temperature 25

sequence colors {
  show red 10s
  show green 10s
  show blue 10s
}

repeat 4 step temperature by 15 {
  repeat 2_500 {
    repeat 5 step brightness from 20 by 20 {
      run colors
    }
    show white 15s  # at brightness 50 again
    { set brightness 0; rest 15s }
  }
}
```

```console
$ panelseq length examples/aging.seq
108000000 frames (500:00:00.000)
$ panelseq at examples/aging.seq 125.5h
frame 27108000 (125:30:00.000)
  pattern: red (frames 27108000 to 27108599)
  brightness: 20
  temperature: 40
  in line 12: pass 2 of 4
  in line 13: pass 11 of 2500
  in line 14: pass 1 of 5
  in line 15: run colors
$ panelseq patterns examples/aging.seq
pattern    frames   share           time
blue     30000000  27.78%  138:53:20.000
green    30000000  27.78%  138:53:20.000
red      30000000  27.78%  138:53:20.000
rest      9000000   8.33%   41:40:00.000
white     9000000   8.33%   41:40:00.000
```

| Statement | Meaning |
|-|-|
| `show PATTERN LENGTH` | Shows a pattern for a number of frames, or for a time in `ms`, `s`, `m`, `h` or `d` |
| `rest LENGTH` | The same as `show rest LENGTH` |
| `set SETTING N`, `add SETTING N` | Changes a setting for the rest of the block |
| `repeat N { … }` | Plays a block N times. Each pass starts with the settings from outside it |
| `repeat N step SETTING by D { … }` | Each pass starts with the setting D higher than the last one did. With `from X` before `by`, the first starts at X. A repeat can have several steps |
| `run NAME` | Plays a named sequence as a block, with the settings as they are here |
| `{ … }` | Plays a block once |
| `sequence NAME { … }` | Defines a named sequence |
| `setting NAME N` | Defines a setting, and its value at the start |
| `rate R` | Gives the frames per second, such as `60`, `59.94` or `60000/1001`. Times need it |

The last three go outside any block, and above their first use. Settings are whole numbers, and may
be negative. Numbers can be of any size, and blocks can nest to any depth. `#` starts a comment, and
semicolons are optional. Put a name in quotes if it has a space or one of `#;{}`.

## What a panel went through
Say that a panel fails at 312:47:15 of that test. `at` says what it was showing.

```console
$ panelseq at examples/aging.seq 312:47:15
frame 67562100 (312:47:15.000)
  pattern: green (frames 67561800 to 67562399)
  brightness: 100
  temperature: 55
  in line 12: pass 3 of 4
  in line 13: pass 1256 of 2500
  in line 14: pass 5 of 5
  in line 15: run colors
```

End the window there to get its hours on each pattern, at each temperature.

```console
$ panelseq patterns examples/aging.seq --to 312:47:15 --by temperature
pattern  temperature   frames   share          time
red               25  7500000  11.10%  34:43:20.000
red               40  7500000  11.10%  34:43:20.000
red               55  3768000   5.58%  17:26:40.000
green             25  7500000  11.10%  34:43:20.000
green             40  7500000  11.10%  34:43:20.000
green             55  3767700   5.58%  17:26:35.000
blue              25  7500000  11.10%  34:43:20.000
blue              40  7500000  11.10%  34:43:20.000
blue              55  3767400   5.58%  17:26:30.000
rest              25  2250000   3.33%  10:25:00.000
rest              40  2250000   3.33%  10:25:00.000
rest              55  1129500   1.67%   5:13:45.000
white             25  2250000   3.33%  10:25:00.000
white             40  2250000   3.33%  10:25:00.000
white             55  1129500   1.67%   5:13:45.000
```

So it had shown green for nearly 17.5 hours at 55 degrees, and never reached 70. To see its last
minute by brightness too, start the window later and name both settings.

```console
$ panelseq patterns examples/aging.seq --from 312:46:15 --to 312:47:15 --by brightness,temperature
pattern  brightness  temperature  frames   share         time
blue             60           55     600  16.67%  0:00:10.000
blue             80           55     600  16.67%  0:00:10.000
green            60           55     300   8.33%  0:00:05.000
green            80           55     600  16.67%  0:00:10.000
green           100           55     300   8.33%  0:00:05.000
red              80           55     600  16.67%  0:00:10.000
red             100           55     600  16.67%  0:00:10.000
```

The options go in any combination and order, before or after FILE.

| Option | Meaning |
|-|-|
| `--from START` | The window's first frame. The default is 0 |
| `--to END` | The first frame after the window, so windows that meet add up. The default is the test's length |
| `--by SETTING,SETTING` | A column for each setting, and a line for each combination of pattern and values that's played |

START and END are frames or times, as for `at`. A time stands for the whole frames that have passed
by then, and needs a rate. A clock time has hours, two digits each for minutes and seconds, and
optional decimals, as in `0:00:02.75`. Sequence files don't take that form.

Every command rounds a printed time up, unless it's exact, so it means the same frame when it's
typed back in. It has three decimals at rates up to 1,000, four up to 10,000, and so on.

Frames, shares, times and order go by the window alone. A pattern's lines stay together, with the
lowest values first, and the first named setting decides first. A split of more than 100,000 lines
is refused, so narrow the window or split by another setting.

## Recordings
A recording is CSV, with a row for each stretch of frames and a column for each setting. Its lines
end with LF or CR LF, and not with CR alone.

```console
$ cat examples/log.csv
pattern,frames,brightness
white,300,100
red,60,20
green,60,20
rest,30,0
red,60,40
green,60,40
rest,30,0
red,60,60
green,60,60
rest,30,0
$ panelseq fold examples/log.csv
setting brightness 100

show white 300
repeat 3 step brightness from 20 by 20 {
  show red 60
  show green 60
  set brightness 0
  rest 30
}
$ panelseq fold examples/log.csv | panelseq expand - | cmp - examples/log.csv
```

Expanding a fold gives back the same bytes, except that every line ends with LF and there's no
byte-order mark. So `fold` refuses what couldn't come back, such as a blank line, a quoted cell or
`007`. It finds a repeat from two passes, and a step from three. It never leaves a stretch of rows
and an identical one just after it wholly outside any repeat. The result is short, but not always
the shortest possible.

If the last line has no line end, the recording may be cut off, as when `red,60,100` has become
`red,60,10`. `fold` still prints its sequence and exits with 0, but warns of that on standard error.
A cut just after a line end can't be noticed, since what's left is a whole recording.

To read times instead of frame counts, give the recording's rate with `--rate R`, before or after
FILE. R is written as in a `rate` statement, and goes on the first line, so `at` takes times too.

```console
$ panelseq fold examples/log.csv --rate 60
rate 60
setting brightness 100

show white 5s
repeat 3 step brightness from 20 by 20 {
  show red 1s
  show green 1s
  set brightness 0
  rest 500ms
}
```

Each length is in the largest of `h`, `m`, `s` and `ms` that gives a whole number. At rate 60, 90
frames are `1500ms`, and two days are `48h`. Nothing is rounded, so if no unit gives a whole number,
that length stays in frames. One frame at rate 60 is 16.66… ms, and is still written `show red 1`.

## Time and memory
- `fold` takes a few seconds for a million rows. With one or two settings, it needs about 300 MB if
  they fold well, and up to 1 GB if they don't. With eight that change in every row, it's 2.7 GB.
- Each block's length is kept in full, so memory grows with the square of the depth if every level
  multiplies the length. `repeat 10` takes 150 MB when it's nested 25,000 deep, and 2 GB at 100,000.
- `expand` keeps a copy of the settings for each block that it's inside.
- `at` goes through the statements above each frame, which takes about 25 ms for a million of them.
- A window copies the blocks that hold its edges. In the deepest files, that nearly triples memory.
- A split of 100,000 lines takes about 0.1 s. A block's lines are gone through again for each repeat
  or `run` that uses them differently, so 1,000 runs of a 65,536-level sweep take about 15 s if each
  starts at another level. Runs that play the same levels are counted together, in braces or not.
  The exception is a block that's played 2^128 times or more, whose runs may be counted apart.
- A split of that size by one setting takes 30 to 70 MB, plus 1 or 2 KB for each block in the file.
  More tables wait in memory if many large sequences are each played at many different levels. For
  60 sequences of 65,536 lines, at 30 levels each, that's 400 MB.
- Ramps of a setting in `--by` are slow to split if they nest thousands deep. With two passes each,
  that's about 1 s at 2,000 deep, 20 to 35 s at 8,000, and three minutes at 16,000.
- A split's work can double with each setting in `--by`, if a sequence starts with several values of
  it, and sets it in some of its plays but not in others. A file that's built to do that takes under
  a second with 16 such settings, and 20 s with 20.

## What's proved and what's only tested
The main proofs compare an answer with the fully unrolled test, which src/meaning.stet defines. They
start once the file has been parsed, and hold whenever an answer is given. They show that the
length, the state at a frame, each pattern's total and the rows of `expand` are those of that test,
and that a window has exactly its frames, so windows that meet add up. A stepped setting starts each
pass one step further on, and every setting has its outer value again after a block. It's also
proved that a whole number in a file is read as the value of its digits or refused, and that an
accepted recording is written back as the same text, apart from line ends and a byte-order mark. The
arithmetic on times is proved too: a time becomes the right count of whole frames, the time that's
worked out for printing leads back to the same frame, and each that `fold --rate` finds is exact.

Two answers are checked on every run, by checks that are proved. A fold has to expand to its
recording, and a split's lines have to add up to each pattern's total. If either check failed, the
command would crash and print no answer.

The rest is only tested, mostly on generated inputs, against plain arithmetic or a model that
unrolls everything. That includes reading the command line, sequence files, times and rates,
refusing a mistake with its line, and wording the warning and the answers, down to the digits of a
time. It includes which line of a split a frame goes under, the limit on those lines, and that
`fold` finds the loops. (It searches by 61-bit fingerprints, so a log that's built against those
could hide one.) It's also only tested that a good file gets an answer with no crash, that nothing
is unrolled to get a length, a frame or a table, and that splits and folds stay quick.
