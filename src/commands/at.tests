// The `at` command, and the times that it takes from the others.
import server/scenarios { CommandResult, run_command }
import /src/main { misused, printed, refused, with_tool }

test "at prints the pattern, the settings and the passes" with scenarios {
  with_tool(() => {
    expect run_command("at aging.seq 27_002_400 107999999") == printed("""
      frame 27002400 (125:00:40.000)
        pattern: green (frames 27002400 to 27002999)
        brightness: 40
        temperature: 40
        in line 12: pass 2 of 4
        in line 13: pass 1 of 2500
        in line 14: pass 2 of 5
        in line 15: run colors
      frame 107999999 (499:59:59.984)
        pattern: rest (frames 107999100 to 107999999)
        brightness: 0
        temperature: 70
        in line 12: pass 4 of 4
        in line 13: pass 2500 of 2500

      """)
  })
}

test "at counts lines that end with CR, and lists no pass for a plain block" with scenarios {
  with_tool(() => {
    input = """
      setting heat 25 # degrees
      sequence flash \{ add heat 1; show white 4 }
      repeat 3 step heat by 15 \{
        \{ run flash }
        rest 1
      }
      show black 2

      """
    expect run_command("at - 13 14 15", input: input.replace("\n", "\r")) == printed("""
      frame 13
        pattern: white (frames 10 to 13)
        heat: 56
        in line 3: pass 3 of 3
        in line 4: run flash
      frame 14
        pattern: rest (frames 14 to 14)
        heat: 55
        in line 3: pass 3 of 3
      frame 15
        pattern: black (frames 15 to 16)
        heat: 25

      """)
  })
}

test "at prints nothing if any frame is wrong" with scenarios {
  with_tool(() => {
    expect run_command("at aging.seq 0 108000000")
      == refused("there's no frame 108000000: the test has 108000000 frames, counted from 0")
    expect run_command("at - 0 150", input: "show white 100\nrest 50\n")
      == refused("there's no frame 150: the test has 150 frames, counted from 0")
    expect run_command("at aging.seq 0 -1")
      == CommandResult { exit_code: 2, stderr: "panelseq: \"-1\" isn't a frame or a time\n" }
  })
}

test "at takes a time, if the file has a rate" with scenarios {
  with_tool(() => {
    expect run_command("at - 1.75s", input: "rate 2; rest 1s; show red 1s")
      == printed("frame 3 (0:00:01.500)\n  pattern: red (frames 2 to 3)\n")
    expect run_command("at - 1s", input: "rest 100") == refused("a time needs a rate in the file")
  })
}

test "at takes a clock time, but a sequence file doesn't" with scenarios {
  with_tool(() => {
    input = "rate 60\nshow red 90m\nshow green 1h\n"
    expect run_command("at - 1:29:59.999 1:30:00", input: input) == printed("""
      frame 323999 (1:29:59.984)
        pattern: red (frames 0 to 323999)
      frame 324000 (1:30:00.000)
        pattern: green (frames 324000 to 539999)

      """)
    expect run_command("at - 1:60:00", input: input)
      == misused("\"1:60:00\" isn't a frame or a time")
    expect run_command("at - 0:00:01", input: "rest 100")
      == refused("a time needs a rate in the file")
    expect run_command("length -", input: "rate 60; rest 0:00:01")
      == refused("-:1: expected a number of frames or a time, but found \"0:00:01\"")
  })
}

const two_colors = "rate 59.94\nshow red 600\nshow green 600\n"

test "a printed time, typed back in, means the same frame or length" with scenarios {
  with_tool(() => {
    expect run_command("at - 600 0:00:10.011 0:00:10.010 0", input: two_colors) == printed("""
      frame 600 (0:00:10.011)
        pattern: green (frames 600 to 1199)
      frame 600 (0:00:10.011)
        pattern: green (frames 600 to 1199)
      frame 599 (0:00:09.994)
        pattern: red (frames 0 to 599)
      frame 0 (0:00:00.000)
        pattern: red (frames 0 to 599)

      """)
    expect run_command("length -", input: two_colors) == printed("1200 frames (0:00:20.021)\n")
    expect run_command("patterns - --to 0:00:20.021", input: two_colors) == printed("""
      pattern  frames   share         time
      green       600  50.00%  0:00:10.011
      red         600  50.00%  0:00:10.011

      """)
  })
}

test "rounding up carries into the hours, and a fast rate gets more decimals" with scenarios {
  with_tool(() => {
    expect run_command("length -", input: "rate 60000/1001\nshow white 3020979\n")
      == printed("3020979 frames (14:00:00.000)\n")

    input = "rate 1440\nshow red 1\nshow green 1\nshow blue 1440\n"
    expect run_command("at - 1 0:00:00.0007 2 1440", input: input) == printed("""
      frame 1 (0:00:00.0007)
        pattern: green (frames 1 to 1)
      frame 1 (0:00:00.0007)
        pattern: green (frames 1 to 1)
      frame 2 (0:00:00.0014)
        pattern: blue (frames 2 to 1441)
      frame 1440 (0:00:01.0000)
        pattern: blue (frames 2 to 1441)

      """)
  })
}
