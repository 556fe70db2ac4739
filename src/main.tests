// These tests run the real main on a simulated machine.
import server/scenarios { CommandResult, run_command, write_file }

const aging: Str = embed "../examples/aging.seq"

fn with_tool(scene: fn()) {
  scenarios.run(main, autostart: false, files: [("aging.seq", aging)], scene)
}

fn printed(stdout: Str) -> CommandResult { CommandResult { stdout } }

fn refused(message: Str) -> CommandResult {
  CommandResult { exit_code: 1, stderr: "panelseq: {message}\n" }
}

fn misused(message: Str) -> CommandResult { CommandResult { ..refused(message), exit_code: 2 } }

test "length reads a file or standard input" with scenarios {
  with_tool(() => {
    expect run_command("length aging.seq") == printed("108000000 frames (500:00:00.000)\n")
    expect run_command("length -", input: "\u{feff}rest 5") == printed("5 frames\n")
  })
}

test "a bad file exits with 1, and a missing file or a bad command with 2" with scenarios {
  with_tool(() => {
    expect run_command("length -", input: "rest 1\n}")
      == refused("-:2: this brace has no block to close")
    expect run_command("length -", input: "\u{feff}\n\n}")
      == refused("-:3: this brace has no block to close")
    expect run_command("length -", input: ['\n', 0xff])
      == refused("-:2: this line isn't UTF-8 text")
    expect run_command("length -", input: ['\r', '\r', '\n', '\n', 0xff])
      == refused("-:4: this line isn't UTF-8 text")
    expect run_command("length x")
      == CommandResult { exit_code: 2, stderr: "panelseq: \"x\": no such file or folder\n" }
    expect run_command("measure aging.seq").exit_code == 2
  })
}

test "at prints the pattern, the settings and the passes" with scenarios {
  with_tool(() => {
    expect run_command("at aging.seq 27_002_400 107999999") == printed("""
      frame 27002400 (125:00:40.000)
        pattern: green (frames 27002400 to 27002999)
        brightness: 40
        temperature: 40
        in line 12: pass 2 of 4
        in line 13: pass 1 of 2500
        in line 14: pass 2 of 5
        in line 15: run colors
      frame 107999999 (499:59:59.984)
        pattern: rest (frames 107999100 to 107999999)
        brightness: 0
        temperature: 70
        in line 12: pass 4 of 4
        in line 13: pass 2500 of 2500

      """)
  })
}

test "at prints nothing if any frame is wrong" with scenarios {
  with_tool(() => {
    expect run_command("at aging.seq 0 108000000")
      == refused("there's no frame 108000000: the test has 108000000 frames, counted from 0")
    expect run_command("at aging.seq 0 -1")
      == CommandResult { exit_code: 2, stderr: "panelseq: \"-1\" isn't a frame or a time\n" }
  })
}

test "patterns lists what's played, longest first and then by name" with scenarios {
  with_tool(() => {
    expect run_command("patterns aging.seq") == printed("""
      pattern    frames   share           time
      blue     30000000  27.78%  138:53:20.000
      green    30000000  27.78%  138:53:20.000
      red      30000000  27.78%  138:53:20.000
      rest      9000000   8.33%   41:40:00.000
      white     9000000   8.33%   41:40:00.000

      """)
    expect run_command("patterns -", input: `sequence a { show red 1 } repeat 0 { rest 1 }`)
      == printed("pattern  frames  share\n")
  })
}

test "frames, shares, times and order go by the window alone" with scenarios {
  with_tool(() => {
    input = `rate 59.94; repeat 10 { show white 100; show gray 30; rest 20 } show black 5`
    for arguments in [
      "--from 1.5s --to 0:00:02.75 -",
      "--to 164 - --from 0:00:01.5",
      "- --from=89 --to=2750ms",
    ] {
      expect run_command("patterns {arguments}", input: input) == printed("""
        pattern  frames   share         time
        gray         30  40.00%  0:00:00.501
        white        25  33.33%  0:00:00.418
        rest         20  26.67%  0:00:00.334

        """)
    }
  })
}

const short = "show white 100\nrest 50\n"

test "a window reaches either end of the test by default, and may be empty" with scenarios {
  with_tool(() => {
    expect run_command("patterns - --from 149", input: short)
      == printed("pattern  frames    share\nrest          1  100.00%\n")
    expect run_command("patterns - --to 100", input: short)
      == printed("pattern  frames    share\nwhite       100  100.00%\n")
    expect run_command("patterns aging.seq --from 0 --to 500h") == run_command("patterns aging.seq")
    for options in ["--to 0", "--from 150", "--from 7 --to 7"] {
      expect run_command("patterns - {options}", input: short)
        == printed("pattern  frames  share\n")
    }

    // These times are compared as frames, so they aren't out of order or past the end.
    for options in ["--from 1.01s --to 1s", "--from 500:00:00.01 --to 500:00:00.01"] {
      expect run_command("patterns aging.seq {options}")
        == printed("pattern  frames  share  time\n")
    }
  })
}

test "a window that the test doesn't have exits with 1, and a malformed one with 2" with scenarios {
  with_tool(() => {
    expect run_command("patterns - --to 151", input: short)
      == refused("the window ends at frame 151, but the test has 150 frames")
    for options in ["--from 151", "--from 151 --to 3"] {
      expect run_command("patterns - {options}", input: short)
        == refused("the window starts at frame 151, but the test has 150 frames")
    }

    expect run_command("patterns - --from 4 --to 3", input: short)
      == refused("the window starts at frame 4, after its end at frame 3")
    for option in ["--from", "--to"] {
      expect run_command("patterns - {option} 0:00:00", input: short)
        == refused("a time needs a rate in the file")
      for bad in ["", "-1", "1.5", "1:00", "0:00:60"] {
        expect run_command("patterns - {option} '{bad}'", input: short)
          == misused("\"{bad}\" isn't a frame or a time")
      }
    }

    expect run_command("patterns - --from 151 --to x", input: short)
      == misused("\"x\" isn't a frame or a time")
  })
}

test "a split gives the hours at each temperature, up to a failure" with scenarios {
  with_tool(() => {
    expect run_command("patterns aging.seq --to 312:47:15 --by temperature") == printed("""
      pattern  temperature   frames   share          time
      red               25  7500000  11.10%  34:43:20.000
      red               40  7500000  11.10%  34:43:20.000
      red               55  3768000   5.58%  17:26:40.000
      green             25  7500000  11.10%  34:43:20.000
      green             40  7500000  11.10%  34:43:20.000
      green             55  3767700   5.58%  17:26:35.000
      blue              25  7500000  11.10%  34:43:20.000
      blue              40  7500000  11.10%  34:43:20.000
      blue              55  3767400   5.58%  17:26:30.000
      rest              25  2250000   3.33%  10:25:00.000
      rest              40  2250000   3.33%  10:25:00.000
      rest              55  1129500   1.67%   5:13:45.000
      white             25  2250000   3.33%  10:25:00.000
      white             40  2250000   3.33%  10:25:00.000
      white             55  1129500   1.67%   5:13:45.000

      """)
  })
}

test "a split's columns are in the order named, and its lines go by value" with scenarios {
  with_tool(() => {
    input = """
      setting level 5
      setting "gate bias" -2
      sequence pulse \{
        show red 2
        add level 95
        show red 1
      }
      run pulse
      repeat 2 step level from -10 by 15 \{
        run pulse
        set "gate bias" -30
        show blue 4
      }
      repeat 0 \{ show green 9 }
      show blue 3
      """
    expect run_command("patterns - --by 'gate bias,level'", input: input) == printed("""
      pattern  gate bias  level  frames   share
      blue           -30    -10       4  20.00%
      blue           -30      5       4  20.00%
      blue            -2      5       3  15.00%
      red             -2    -10       2  10.00%
      red             -2      5       4  20.00%
      red             -2     85       1   5.00%
      red             -2    100       2  10.00%

      """)
  })
}

test "a split adds up passes that overlap, however many there are" with scenarios {
  with_tool(() => {
    input = """
      setting level 0
      setting cycle 0
      repeat 1_000_000_000_000 \{
        repeat 3 step level by 10 \{
          repeat 2 step level by 10 \{
            repeat 1_000_000_000_000 step cycle by 1 \{ show checker 1; show inverse 2 }
          }
        }
      }
      """
    expect run_command("patterns - --by level --from 2", input: input) == printed("""
      pattern  level                     frames   share
      inverse      0  1999999999999999999999999  11.11%
      inverse     10  4000000000000000000000000  22.22%
      inverse     20  4000000000000000000000000  22.22%
      inverse     30  2000000000000000000000000  11.11%
      checker      0   999999999999999999999999   5.56%
      checker     10  2000000000000000000000000  11.11%
      checker     20  2000000000000000000000000  11.11%
      checker     30  1000000000000000000000000   5.56%

      """)
  })
}

test "a split counts a sequence's runs, in braces or not" with scenarios {
  with_tool(() => {
    input = """
      setting level 0
      setting cycle 0
      sequence sweep \{ repeat 3 step level by 1 \{ show gray 1 } }
      sequence day1 \{ run sweep; rest 1 }
      sequence day2 \{ run sweep; rest 2 }
      run day1; run day2
      \{ run day1; run day2 }
      \{ set cycle 1; run sweep }
      \{ set cycle 2; run sweep }
      \{ set cycle 3; add level 2; run sweep }
      run day1
      """
    expect run_command("patterns - --by level", input: input) == printed("""
      pattern  level  frames   share
      gray         0       7  22.58%
      gray         1       7  22.58%
      gray         2       8  25.81%
      gray         3       1   3.23%
      gray         4       1   3.23%
      rest         0       7  22.58%

      """)
  })
}

test "an enormous ramp is refused, unless the window covers little of it" with scenarios {
  with_tool(() => {
    input = """
      setting heat 0
      repeat 1_000_000_000_000_000_000_000_000 step heat by 1 \{
        show red 3
        rest 2
      }
      """
    expect run_command(
      "patterns - --by heat --from 500000000000000000004 --to 500000000000000000012",
      input: input,
    )
      == printed("""
        pattern                   heat  frames   share
        red      100000000000000000001       3  37.50%
        red      100000000000000000002       2  25.00%
        rest     100000000000000000000       1  12.50%
        rest     100000000000000000001       2  25.00%

        """)
    expect run_command("patterns - --by heat", input: input)
      == refused("too many lines: the split has more than 100,000")
  })
}

test "a setting that isn't defined exits with 1, and an empty or repeated name with 2"
    with scenarios {
  with_tool(() => {
    for options in ["--by brightness,Heat", "--by Heat --to 0"] {
      expect run_command("patterns aging.seq {options}")
        == refused("the file has no setting \"Heat\"")
    }

    for names in ["", ",", "brightness,", ",brightness", "heat,,brightness"] {
      expect run_command("patterns aging.seq --by '{names}'") == misused("--by has an empty name")
    }

    expect run_command("patterns aging.seq --by heat,brightness,heat")
      == misused("--by names \"heat\" twice")
  })
}

test "an option that's given twice exits with 2, so that neither is ignored" with scenarios {
  with_tool(() => {
    for options in ["--from 1 --from 2", "--to 1 --to 2", "--by brightness --by temperature"] {
      answer = run_command("patterns aging.seq {options}")
      expect answer.exit_code == 2 and answer.stdout == ""
      expect answer.stderr.contains("{options.cut(' ').0} was given twice")
    }
  })
}

test "a split may be empty, and its settings may be called pattern or frames" with scenarios {
  with_tool(() => {
    input = "setting frames 3; setting pattern 4; rest 2"
    expect run_command("patterns --by pattern,frames -", input: input) == printed(
      "pattern  pattern  frames  frames    share\nrest           4       3       2  100.00%\n"
    )
    expect run_command("patterns --by temperature --to 0 aging.seq")
      == printed("pattern  temperature  frames  share  time\n")
  })
}

test "expand prints a row for each show, and skips repeats that have no frames" with scenarios {
  with_tool(() => {
    input = `setting level 5; repeat 2 step level by 1 { rest 1; rest 1 } show "full red" 3`
    expect run_command("expand -", input: input)
      == printed("pattern,frames,level\nrest,1,5\nrest,1,5\nrest,1,6\nrest,1,6\nfull red,3,5\n")
    expect run_command("expand -", input: `repeat 1_000_000_000_000_000 { repeat 0 { rest 1 } }`)
      == printed("pattern,frames\n")
  })
}

test "at takes a time, if the file has a rate" with scenarios {
  with_tool(() => {
    expect run_command("at - 1.75s", input: "rate 2; rest 1s; show red 1s")
      == printed("frame 3 (0:00:01.500)\n  pattern: red (frames 2 to 3)\n")
    expect run_command("at - 1s", input: "rest 100") == refused("a time needs a rate in the file")
  })
}

test "at takes a clock time, but a sequence file doesn't" with scenarios {
  with_tool(() => {
    input = "rate 60\nshow red 90m\nshow green 1h\n"
    expect run_command("at - 1:29:59.999 1:30:00", input: input) == printed("""
      frame 323999 (1:29:59.984)
        pattern: red (frames 0 to 323999)
      frame 324000 (1:30:00.000)
        pattern: green (frames 324000 to 539999)

      """)
    expect run_command("at - 1:60:00", input: input)
      == misused("\"1:60:00\" isn't a frame or a time")
    expect run_command("at - 0:00:01", input: "rest 100")
      == refused("a time needs a rate in the file")
    expect run_command("length -", input: "rate 60; rest 0:00:01")
      == refused("-:1: expected a number of frames or a time, but found \"0:00:01\"")
  })
}

const two_colors = "rate 59.94\nshow red 600\nshow green 600\n"

test "a printed time, typed back in, means the same frame or length" with scenarios {
  with_tool(() => {
    expect run_command("at - 600 0:00:10.011 0:00:10.010 0", input: two_colors) == printed("""
      frame 600 (0:00:10.011)
        pattern: green (frames 600 to 1199)
      frame 600 (0:00:10.011)
        pattern: green (frames 600 to 1199)
      frame 599 (0:00:09.994)
        pattern: red (frames 0 to 599)
      frame 0 (0:00:00.000)
        pattern: red (frames 0 to 599)

      """)
    expect run_command("length -", input: two_colors) == printed("1200 frames (0:00:20.021)\n")
    expect run_command("patterns - --to 0:00:20.021", input: two_colors) == printed("""
      pattern  frames   share         time
      green       600  50.00%  0:00:10.011
      red         600  50.00%  0:00:10.011

      """)
  })
}

test "rounding up carries into the hours, and a fast rate gets more decimals" with scenarios {
  with_tool(() => {
    expect run_command("length -", input: "rate 60000/1001\nshow white 3020979\n")
      == printed("3020979 frames (14:00:00.000)\n")

    input = "rate 1440\nshow red 1\nshow green 1\nshow blue 1440\n"
    expect run_command("at - 1 0:00:00.0007 2 1440", input: input) == printed("""
      frame 1 (0:00:00.0007)
        pattern: green (frames 1 to 1)
      frame 1 (0:00:00.0007)
        pattern: green (frames 1 to 1)
      frame 2 (0:00:00.0014)
        pattern: blue (frames 2 to 1441)
      frame 1440 (0:00:01.0000)
        pattern: blue (frames 2 to 1441)

      """)
  })
}

const log: Str = embed "../examples/log.csv"

test "fold prints a sequence that expand turns back into the recording" with scenarios {
  with_tool(() => {
    folded = run_command("fold -", input: log)
    expect folded == printed("""
      setting brightness 100

      show white 300
      repeat 3 step brightness from 20 by 20 \{
        show red 60
        show green 60
        set brightness 0
        rest 30
      }

      """)
    expect run_command("expand -", input: folded.stdout) == printed(log)
    expect run_command("fold -", input: "{log}red,60\n")
      == refused("-:12: expected 3 cells, but found 2")
    expect run_command("fold -", input: "{log}\n")
      == refused("-:12: a recording can't have a blank line")
  })
}

test "a fold with a rate has times, expands to the recording and lets at take a time"
    with scenarios {
  with_tool(() => {
    folded = run_command("fold - --rate 60", input: log)
    expect folded == printed("""
      rate 60
      setting brightness 100

      show white 5s
      repeat 3 step brightness from 20 by 20 \{
        show red 1s
        show green 1s
        set brightness 0
        rest 500ms
      }

      """)
    expect run_command("expand -", input: folded.stdout) == printed(log)
    expect run_command("at - 2s", input: folded.stdout)
      == printed("frame 120 (0:00:02.000)\n  pattern: white (frames 0 to 299)\n  brightness: 100\n")
  })
}

test "each length gets its own unit, or stays in frames if no time is exact" with scenarios {
  with_tool(() => {
    input = """
      pattern,frames
      red,90
      green,5400
      blue,7200
      gray 50,324000
      rest,432000
      white,10368000

      """
    folded = """
      rate 60

      show red 1500ms
      show green 90s
      show blue 2m
      show "gray 50" 90m
      rest 2h
      show white 48h

      """
    expect run_command("fold --rate 60 -", input: input) == printed(folded)
    expect run_command("fold --rate 60 -", input: "{input}rest,61\n")
      == printed("{folded}rest 61\n")
  })
}

test "a fold's rate is written as it was typed" with scenarios {
  with_tool(() => {
    cycles = "pattern,frames,level\n" + "600,60,60\nrest,60000,60\n".repeat(3)
    expect run_command("fold - --rate 60000/1001", input: cycles) == printed("""
      rate 60000/1001
      setting level 60

      repeat 3 \{
        show 600 1001ms
        rest 1001s
      }

      """)

    ramp = """
      pattern,frames,temperature
      white,2997,25
      white,2997,40
      white,2997,55
      white,2997,70
      rest,215784,25

      """
    expect run_command("fold - --rate 59.94", input: ramp) == printed("""
      rate 59.94
      setting temperature 25

      repeat 4 step temperature from 25 by 15 \{ show white 50s }
      rest 1h

      """)
    expect run_command("fold - --rate 01_000", input: "pattern,frames\nrest,1001\n")
      == printed("rate 01_000\n\nrest 1001ms\n")
  })
}

test "a fold with a rate and no rows has no blank line" with scenarios {
  with_tool(() => {
    expect run_command("fold - --rate 50.0", input: "pattern,frames,brightness\n")
      == printed("rate 50.0\nsetting brightness 0\n")
    expect run_command("fold - --rate 60", input: "pattern,frames\n") == printed("rate 60\n")
  })
}

test "a bad rate exits with 2 before the file is read, and a bad recording with 1" with scenarios {
  with_tool(() => {
    for bad in ["fast", "0", "", "-60", "1/0", "59.94/2", "60 ", `"60"`, "60 # Hz", "60; rest 1"] {
      for file in ["missing.csv", "-"] {
        expect run_command("fold {file} --rate '{bad}'", input: log)
          == misused("\"{bad}\" isn't a rate such as 60, 59.94 or 60000/1001")
      }
    }

    twice = run_command("fold --rate 60 - --rate 60", input: log)
    expect twice.exit_code == 2 and twice.stdout == ""
    expect twice.stderr.contains("--rate was given twice")

    expect run_command("fold - --rate 60", input: "pattern,frames\nred,60\ngreen,1s\n")
      == refused("-:3: expected a whole number, but found \"1s\"")
  })
}

fn cut_off_warning(place: Str) -> Text {
  "panelseq: {place}: warning: this line has no line end, so the recording may be cut off\n"
}

test "a recording whose last line has no line end is folded with a warning" with scenarios {
  with_tool(() => {
    write_file("log.csv", "pattern,frames,brightness\nred,60,100\nred,60,10")
    expect run_command("fold log.csv") == CommandResult {
      stdout: "setting brightness 100\n\nshow red 60\nset brightness 10\nshow red 60\n",
      stderr: cut_off_warning("log.csv:3"),
    }

    expect run_command("fold - --rate 60", input: "pattern,frames\r\nred,60\r\ngreen,6")
      == CommandResult {
        stdout: "rate 60\n\nshow red 1s\nshow green 100ms\n",
        stderr: cut_off_warning("-:3"),
      }

    expect run_command("fold -", input: "pattern,frames")
      == CommandResult { stderr: cut_off_warning("-:1") }
    expect run_command("fold -", input: "pattern,frames,level\nred,60")
      == refused("-:2: expected 3 cells, but found 2")
  })
}

type Rows = List<(u8, i8)> where it.size <= 2

// Wherever a recording is cut, nothing but its own whole rows is folded without a word.
test "a cut recording is refused or warned of, unless the cut is after a line end" (
  rows: Rows,
  has_cr: Bool,
  has_mark: Bool,
  has_rate: Bool,
) with scenarios {
  var whole = "pattern,frames,level\n"
    + rows.map(((frames, level)) => "grün,{Int(frames) + 1},{level}\n").join("")
  if has_cr { whole = whole.replace("\n", "\r\n") }
  if has_mark { whole = "\u{feff}{whole}" }

  command = if has_rate { "fold - --rate 60" } else { "fold -" }
  with_tool(() => {
    for size in 0..=whole.size {
      cut = whole.bytes[..size]
      answer = run_command(command, input: cut)
      place = "-:{cut.count(byte => byte == '\n') + 1}"
      if cut.ends_with("\n") {
        expect answer.exit_code == 0 and answer.stderr == ""
      } else if answer.exit_code == 0 {
        ended = run_command(command, input: concat([cut, "\n"]))
        expect answer == CommandResult { stdout: ended.stdout, stderr: cut_off_warning(place) }
      } else {
        expect answer.exit_code == 1 and answer.stdout == "" and answer.stderr.lines().size == 1
        expect answer.stderr.starts_with("panelseq: {place}: ")
          and not answer.stderr.contains("cut off")
      }
    }
  })
}

// Changes one byte of a valid file, or cuts the file off there.
fn damaged(text: Str, position: u16, new_byte: u8?) -> List<u8> {
  var bytes = copy text.bytes
  index = Int(position) % bytes.size
  if new_byte is some(byte) { bytes[index] = byte } else { bytes.truncate(index) }

  bytes
}

test "a damaged file is answered or refused" (position: u16, new_byte: u8?) with scenarios {
  with_tool(() => {
    for command in [
      "length -",
      "at - 5000",
      "patterns -",
      "patterns - --from 7 --to 1h --by brightness",
    ] {
      expect run_command(command, input: damaged(aging, position, new_byte)).exit_code is 0 | 1
    }

    expect run_command("fold -", input: damaged(log, position, new_byte)).exit_code is 0 | 1
  })
}
