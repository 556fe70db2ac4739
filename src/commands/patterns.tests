// The `patterns` command, with or without a window.
import server/scenarios { run_command }
import /src/main { misused, printed, refused, with_tool }

test "patterns lists what's played, longest first and then by name" with scenarios {
  with_tool(() => {
    expect run_command("patterns aging.seq") == printed("""
      pattern    frames   share           time
      blue     30000000  27.78%  138:53:20.000
      green    30000000  27.78%  138:53:20.000
      red      30000000  27.78%  138:53:20.000
      rest      9000000   8.33%   41:40:00.000
      white     9000000   8.33%   41:40:00.000

      """)
    expect run_command("patterns -", input: `sequence a { show red 1 } repeat 0 { rest 1 }`)
      == printed("pattern  frames  share\n")
  })
}

test "a share that's halfway between two hundredths goes to the even one" with scenarios {
  with_tool(() => {
    expect run_command("patterns -", input: "rest 1\nshow white 31\n") == printed("""
      pattern  frames   share
      white        31  96.88%
      rest          1   3.12%

      """)
  })
}

test "frames, shares, times and order go by the window alone" with scenarios {
  with_tool(() => {
    input = `rate 59.94; repeat 10 { show white 100; show gray 30; rest 20 } show black 5`
    for arguments in [
      "--from 1.5s --to 0:00:02.75 -",
      "--to 164 - --from 0:00:01.5",
      "- --from=89 --to=2750ms",
    ] {
      expect run_command("patterns {arguments}", input: input) == printed("""
        pattern  frames   share         time
        gray         30  40.00%  0:00:00.501
        white        25  33.33%  0:00:00.418
        rest         20  26.67%  0:00:00.334

        """)
    }
  })
}

const short = "show white 100\nrest 50\n"

test "a window reaches either end of the test by default, and may be empty" with scenarios {
  with_tool(() => {
    expect run_command("patterns - --from 149", input: short)
      == printed("pattern  frames    share\nrest          1  100.00%\n")
    expect run_command("patterns - --to 100", input: short)
      == printed("pattern  frames    share\nwhite       100  100.00%\n")
    expect run_command("patterns aging.seq --from 0 --to 500h") == run_command("patterns aging.seq")
    for options in ["--to 0", "--from 150", "--from 7 --to 7"] {
      expect run_command("patterns - {options}", input: short)
        == printed("pattern  frames  share\n")
    }

    // These times are compared as frames, so they aren't out of order or past the end.
    for options in ["--from 1.01s --to 1s", "--from 500:00:00.01 --to 500:00:00.01"] {
      expect run_command("patterns aging.seq {options}")
        == printed("pattern  frames  share  time\n")
    }
  })
}

test "a window that the test doesn't have exits with 1, and a malformed one with 2" with scenarios {
  with_tool(() => {
    expect run_command("patterns - --to 151", input: short)
      == refused("the window ends at frame 151, but the test has 150 frames")
    for options in ["--from 151", "--from 151 --to 3"] {
      expect run_command("patterns - {options}", input: short)
        == refused("the window starts at frame 151, but the test has 150 frames")
    }

    expect run_command("patterns - --from 4 --to 3", input: short)
      == refused("the window starts at frame 4, after its end at frame 3")
    for option in ["--from", "--to"] {
      expect run_command("patterns - {option} 0:00:00", input: short)
        == refused("a time needs a rate in the file")
      for bad in ["", "-1", "1.5", "1:00", "0:00:60"] {
        expect run_command("patterns - {option} '{bad}'", input: short)
          == misused("\"{bad}\" isn't a frame or a time")
      }
    }

    expect run_command("patterns - --from 151 --to x", input: short)
      == misused("\"x\" isn't a frame or a time")
  })
}

test "an option that's given twice exits with 2, so that neither is ignored" with scenarios {
  with_tool(() => {
    for options in ["--from 1 --from 2", "--to 1 --to 2", "--by brightness --by temperature"] {
      answer = run_command("patterns aging.seq {options}")
      expect answer.exit_code == 2 and answer.stdout == ""
      expect answer.stderr.contains("{options.cut(' ').0} was given twice")
    }
  })
}
