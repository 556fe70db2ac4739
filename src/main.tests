// These tests run the real main on a simulated machine.
import server/scenarios { CommandResult, run_command }

const aging: Str = embed "../examples/aging.seq"

fn with_tool(scene: fn()) {
  scenarios.run(main, autostart: false, files: [("aging.seq", aging)], scene)
}

fn printed(stdout: Str) -> CommandResult { CommandResult { stdout } }

fn refused(message: Str) -> CommandResult {
  CommandResult { exit_code: 1, stderr: "panelseq: {message}\n" }
}

fn misused(message: Str) -> CommandResult { CommandResult { ..refused(message), exit_code: 2 } }

test "length reads a file or standard input" with scenarios {
  with_tool(() => {
    expect run_command("length aging.seq") == printed("108000000 frames (500:00:00.000)\n")
    expect run_command("length -", input: "\u{feff}rest 5") == printed("5 frames\n")
  })
}

test "a bad file exits with 1, and a missing file or a bad command with 2" with scenarios {
  with_tool(() => {
    expect run_command("length -", input: "rest 1\n}")
      == refused("-:2: this brace has no block to close")
    expect run_command("length -", input: "\u{feff}\n\n}")
      == refused("-:3: this brace has no block to close")
    expect run_command("length -", input: ['\n', 0xff])
      == refused("-:2: this line isn't UTF-8 text")
    expect run_command("length -", input: ['\r', '\r', '\n', '\n', 0xff])
      == refused("-:4: this line isn't UTF-8 text")
    expect run_command("length x")
      == CommandResult { exit_code: 2, stderr: "panelseq: \"x\": no such file or folder\n" }
    expect run_command("measure aging.seq").exit_code == 2
  })
}

test "at prints the pattern, the settings and the passes" with scenarios {
  with_tool(() => {
    expect run_command("at aging.seq 27_002_400 107999999") == printed("""
      frame 27002400 (125:00:40.000)
        pattern: green (frames 27002400 to 27002999)
        brightness: 40
        temperature: 40
        in line 12: pass 2 of 4
        in line 13: pass 1 of 2500
        in line 14: pass 2 of 5
        in line 15: run colors
      frame 107999999 (499:59:59.983)
        pattern: rest (frames 107999100 to 107999999)
        brightness: 0
        temperature: 70
        in line 12: pass 4 of 4
        in line 13: pass 2500 of 2500

      """)
  })
}

test "at prints nothing if any frame is wrong" with scenarios {
  with_tool(() => {
    expect run_command("at aging.seq 0 108000000")
      == refused("there's no frame 108000000: the test has 108000000 frames, counted from 0")
    expect run_command("at aging.seq 0 -1")
      == CommandResult { exit_code: 2, stderr: "panelseq: \"-1\" isn't a frame or a time\n" }
  })
}

test "patterns lists what's played, longest first and then by name" with scenarios {
  with_tool(() => {
    expect run_command("patterns aging.seq") == printed("""
      pattern    frames   share           time
      blue     30000000  27.78%  138:53:20.000
      green    30000000  27.78%  138:53:20.000
      red      30000000  27.78%  138:53:20.000
      rest      9000000   8.33%   41:40:00.000
      white     9000000   8.33%   41:40:00.000

      """)
    expect run_command("patterns -", input: `sequence a { show red 1 } repeat 0 { rest 1 }`)
      == printed("pattern  frames  share\n")
  })
}

test "frames, shares, times and order go by the window alone" with scenarios {
  with_tool(() => {
    input = `rate 59.94; repeat 10 { show white 100; show gray 30; rest 20 } show black 5`
    for arguments in [
      "--from 1.5s --to 0:00:02.75 -",
      "--to 164 - --from 0:00:01.5",
      "- --from=89 --to=2750ms",
    ] {
      expect run_command("patterns {arguments}", input: input) == printed("""
        pattern  frames   share         time
        gray         30  40.00%  0:00:00.500
        white        25  33.33%  0:00:00.417
        rest         20  26.67%  0:00:00.333

        """)
    }
  })
}

const short = "show white 100\nrest 50\n"

test "a window reaches either end of the test by default, and may be empty" with scenarios {
  with_tool(() => {
    expect run_command("patterns - --from 149", input: short)
      == printed("pattern  frames    share\nrest          1  100.00%\n")
    expect run_command("patterns - --to 100", input: short)
      == printed("pattern  frames    share\nwhite       100  100.00%\n")
    expect run_command("patterns aging.seq --from 0 --to 500h") == run_command("patterns aging.seq")
    for options in ["--to 0", "--from 150", "--from 7 --to 7"] {
      expect run_command("patterns - {options}", input: short)
        == printed("pattern  frames  share\n")
    }

    // These times are compared as frames, so they aren't out of order or past the end.
    for options in ["--from 1.01s --to 1s", "--from 500:00:00.01 --to 500:00:00.01"] {
      expect run_command("patterns aging.seq {options}")
        == printed("pattern  frames  share  time\n")
    }
  })
}

test "a window that the test doesn't have exits with 1, and a malformed one with 2" with scenarios {
  with_tool(() => {
    expect run_command("patterns - --to 151", input: short)
      == refused("the window ends at frame 151, but the test has 150 frames")
    for options in ["--from 151", "--from 151 --to 3"] {
      expect run_command("patterns - {options}", input: short)
        == refused("the window starts at frame 151, but the test has 150 frames")
    }

    expect run_command("patterns - --from 4 --to 3", input: short)
      == refused("the window starts at frame 4, after its end at frame 3")
    for option in ["--from", "--to"] {
      expect run_command("patterns - {option} 0:00:00", input: short)
        == refused("a time needs a rate in the file")
      for bad in ["", "-1", "1.5", "1:00", "0:00:60"] {
        expect run_command("patterns - {option} '{bad}'", input: short)
          == misused("\"{bad}\" isn't a frame or a time")
      }
    }

    expect run_command("patterns - --from 151 --to x", input: short)
      == misused("\"x\" isn't a frame or a time")
  })
}

test "expand prints a row for each show, and skips repeats that have no frames" with scenarios {
  with_tool(() => {
    input = `setting level 5; repeat 2 step level by 1 { rest 1; rest 1 } show "full red" 3`
    expect run_command("expand -", input: input)
      == printed("pattern,frames,level\nrest,1,5\nrest,1,5\nrest,1,6\nrest,1,6\nfull red,3,5\n")
    expect run_command("expand -", input: `repeat 1_000_000_000_000_000 { repeat 0 { rest 1 } }`)
      == printed("pattern,frames\n")
  })
}

test "at takes a time, if the file has a rate" with scenarios {
  with_tool(() => {
    expect run_command("at - 1.75s", input: "rate 2; rest 1s; show red 1s")
      == printed("frame 3 (0:00:01.500)\n  pattern: red (frames 2 to 3)\n")
    expect run_command("at - 1s", input: "rest 100") == refused("a time needs a rate in the file")
  })
}

test "at takes a clock time, but a sequence file doesn't" with scenarios {
  with_tool(() => {
    input = "rate 60\nshow red 90m\nshow green 1h\n"
    expect run_command("at - 1:29:59.999 1:30:00", input: input) == printed("""
      frame 323999 (1:29:59.983)
        pattern: red (frames 0 to 323999)
      frame 324000 (1:30:00.000)
        pattern: green (frames 324000 to 539999)

      """)
    expect run_command("at - 1:60:00", input: input)
      == misused("\"1:60:00\" isn't a frame or a time")
    expect run_command("at - 0:00:01", input: "rest 100")
      == refused("a time needs a rate in the file")
    expect run_command("length -", input: "rate 60; rest 0:00:01")
      == refused("-:1: expected a number of frames or a time, but found \"0:00:01\"")
  })
}

const log: Str = embed "../examples/log.csv"

test "fold prints a sequence that expand turns back into the recording" with scenarios {
  with_tool(() => {
    folded = run_command("fold -", input: log)
    expect folded == printed("""
      setting brightness 100

      show white 300
      repeat 3 step brightness from 20 by 20 \{
        show red 60
        show green 60
        set brightness 0
        rest 30
      }

      """)
    expect run_command("expand -", input: folded.stdout) == printed(log)
    expect run_command("fold -", input: "{log}red,60\n")
      == refused("-:12: expected 3 cells, but found 2")
    expect run_command("fold -", input: "{log}\n")
      == refused("-:12: a recording can't have a blank line")
  })
}

// Changes one byte of a valid file, or cuts the file off there.
fn damaged(text: Str, position: u16, new_byte: u8?) -> List<u8> {
  var bytes = copy text.bytes
  index = Int(position) % bytes.size
  if new_byte is some(byte) { bytes[index] = byte } else { bytes.truncate(index) }

  bytes
}

test "a damaged file is answered or refused" (position: u16, new_byte: u8?) with scenarios {
  with_tool(() => {
    for command in ["length -", "at - 5000", "patterns -"] {
      expect run_command(command, input: damaged(aging, position, new_byte)).exit_code is 0 | 1
    }

    expect run_command("fold -", input: damaged(log, position, new_byte)).exit_code is 0 | 1
  })
}
