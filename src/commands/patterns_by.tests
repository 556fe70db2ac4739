// The `patterns` command, split by settings.
import server/scenarios { run_command }
import /src/main { misused, printed, refused, with_tool }

test "a split gives the hours at each temperature, up to a failure" with scenarios {
  with_tool(() => {
    expect run_command("patterns aging.seq --to 312:47:15 --by temperature") == printed("""
      pattern  temperature   frames   share          time
      red               25  7500000  11.10%  34:43:20.000
      red               40  7500000  11.10%  34:43:20.000
      red               55  3768000   5.58%  17:26:40.000
      green             25  7500000  11.10%  34:43:20.000
      green             40  7500000  11.10%  34:43:20.000
      green             55  3767700   5.58%  17:26:35.000
      blue              25  7500000  11.10%  34:43:20.000
      blue              40  7500000  11.10%  34:43:20.000
      blue              55  3767400   5.58%  17:26:30.000
      rest              25  2250000   3.33%  10:25:00.000
      rest              40  2250000   3.33%  10:25:00.000
      rest              55  1129500   1.67%   5:13:45.000
      white             25  2250000   3.33%  10:25:00.000
      white             40  2250000   3.33%  10:25:00.000
      white             55  1129500   1.67%   5:13:45.000

      """)
  })
}

test "a split's columns are in the order named, and its lines go by value" with scenarios {
  with_tool(() => {
    input = """
      setting level 5
      setting "gate bias" -2
      sequence pulse \{
        show red 2
        add level 95
        show red 1
      }
      run pulse
      repeat 2 step level from -10 by 15 \{
        run pulse
        set "gate bias" -30
        show blue 4
      }
      repeat 0 \{ show green 9 }
      show blue 3
      """
    expect run_command("patterns - --by 'gate bias,level'", input: input) == printed("""
      pattern  gate bias  level  frames   share
      blue           -30    -10       4  20.00%
      blue           -30      5       4  20.00%
      blue            -2      5       3  15.00%
      red             -2    -10       2  10.00%
      red             -2      5       4  20.00%
      red             -2     85       1   5.00%
      red             -2    100       2  10.00%

      """)
  })
}

test "a split adds up passes that overlap, however many there are" with scenarios {
  with_tool(() => {
    input = """
      setting level 0
      setting cycle 0
      repeat 1_000_000_000_000 \{
        repeat 3 step level by 10 \{
          repeat 2 step level by 10 \{
            repeat 1_000_000_000_000 step cycle by 1 \{ show checker 1; show inverse 2 }
          }
        }
      }
      """
    expect run_command("patterns - --by level --from 2", input: input) == printed("""
      pattern  level                     frames   share
      inverse      0  1999999999999999999999999  11.11%
      inverse     10  4000000000000000000000000  22.22%
      inverse     20  4000000000000000000000000  22.22%
      inverse     30  2000000000000000000000000  11.11%
      checker      0   999999999999999999999999   5.56%
      checker     10  2000000000000000000000000  11.11%
      checker     20  2000000000000000000000000  11.11%
      checker     30  1000000000000000000000000   5.56%

      """)
  })
}

test "a split counts a sequence's runs, in braces or not" with scenarios {
  with_tool(() => {
    input = """
      setting level 0
      setting cycle 0
      sequence sweep \{ repeat 3 step level by 1 \{ show gray 1 } }
      sequence day1 \{ run sweep; rest 1 }
      sequence day2 \{ run sweep; rest 2 }
      run day1; run day2
      \{ run day1; run day2 }
      \{ set cycle 1; run sweep }
      \{ set cycle 2; run sweep }
      \{ set cycle 3; add level 2; run sweep }
      run day1
      """
    expect run_command("patterns - --by level", input: input) == printed("""
      pattern  level  frames   share
      gray         0       7  22.58%
      gray         1       7  22.58%
      gray         2       8  25.81%
      gray         3       1   3.23%
      gray         4       1   3.23%
      rest         0       7  22.58%

      """)
  })
}

test "a split counts sequences that are used alike, and a block that's played over 2^128 times"
    with scenarios {
  with_tool(() => {
    input = """
      setting level 0
      sequence sweep \{ repeat 2 step level by 1 \{ show gray 1 } }
      sequence a \{ run sweep; rest 1 }
      sequence b \{ run sweep; rest 2 }
      run a; repeat 3 \{ run b }
      add level 1
      run a; repeat 3 \{ run b }
      repeat 10_000_000_000_000_000_000_000_000_000_000_000_000_000 \{ run sweep; rest 1 }
      """
    expect run_command("patterns - --by level", input: input) == printed("""
      pattern  level                                     frames   share
      gray         0                                          4   0.00%
      gray         1  10000000000000000000000000000000000000008  33.33%
      gray         2  10000000000000000000000000000000000000004  33.33%
      rest         0                                          7   0.00%
      rest         1  10000000000000000000000000000000000000007  33.33%

      """)
  })
}

test "a split may be empty, and its settings may be called pattern or frames" with scenarios {
  with_tool(() => {
    input = "setting frames 3; setting pattern 4; rest 2"
    expect run_command("patterns --by pattern,frames -", input: input) == printed(
      "pattern  pattern  frames  frames    share\nrest           4       3       2  100.00%\n"
    )
    expect run_command("patterns --by temperature --to 0 aging.seq")
      == printed("pattern  temperature  frames  share  time\n")
  })
}

test "an enormous ramp is refused, unless the window covers little of it" with scenarios {
  with_tool(() => {
    input = """
      setting heat 0
      repeat 1_000_000_000_000_000_000_000_000 step heat by 1 \{
        show red 3
        rest 2
      }
      """
    expect run_command(
      "patterns - --by heat --from 500000000000000000004 --to 500000000000000000012",
      input: input,
    )
      == printed("""
        pattern                   heat  frames   share
        red      100000000000000000001       3  37.50%
        red      100000000000000000002       2  25.00%
        rest     100000000000000000000       1  12.50%
        rest     100000000000000000001       2  25.00%

        """)
    expect run_command("patterns - --by heat", input: input)
      == refused("too many lines: the split has more than 100,000")
  })
}

test "a setting that isn't defined exits with 1, and an empty or repeated name with 2"
    with scenarios {
  with_tool(() => {
    for options in ["--by brightness,Heat", "--by Heat --to 0"] {
      expect run_command("patterns aging.seq {options}")
        == refused("the file has no setting \"Heat\"")
    }

    for names in ["", ",", "brightness,", ",brightness", "heat,,brightness"] {
      expect run_command("patterns aging.seq --by '{names}'") == misused("--by has an empty name")
    }

    expect run_command("patterns aging.seq --by heat,brightness,heat")
      == misused("--by names \"heat\" twice")
  })
}
