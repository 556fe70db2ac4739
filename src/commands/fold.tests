// The `fold` command.
import server/scenarios { CommandResult, run_command, write_file }
import /src/main { log, misused, printed, refused, with_tool }

test "fold prints a sequence that expand turns back into the recording" with scenarios {
  with_tool(() => {
    folded = run_command("fold -", input: log)
    expect folded == printed("""
      setting brightness 100

      show white 300
      repeat 3 step brightness from 20 by 20 \{
        show red 60
        show green 60
        set brightness 0
        rest 30
      }

      """)
    expect run_command("expand -", input: folded.stdout) == printed(log)
    expect run_command("fold -", input: "{log}red,60\n")
      == refused("-:12: expected 3 cells, but found 2")
    expect run_command("fold -", input: "{log}\n")
      == refused("-:12: a recording can't have a blank line")
  })
}

test "fold finds a step within a step, around a row that follows neither" with scenarios {
  with_tool(() => {
    passes = [10, 110, 210].map(
      level => "red,1,{level}\nred,1,{level + 2}\nred,1,{level + 4}\nrest,5,0\nblue,2,{level + 50}\n"
    )
    expect run_command("fold -", input: "pattern,frames,level\n{passes.join("")}") == printed("""
      setting level 10

      repeat 3 step level from 10 by 100 \{
        repeat 3 step level by 2 \{ show red 1 }
        \{ set level 0; rest 5 }
        add level 50
        show blue 2
      }

      """)
  })
}

test "fold refuses a recording whose lines end with CR alone" with scenarios {
  with_tool(() => {
    write_file("log.csv", "pattern,frames,level\rred,60,7\rred,60,7\r")
    expect run_command("fold log.csv")
      == refused(`log.csv:1: expected a setting's name, but found "level\x0dred"`)
  })
}

test "a fold with a rate has times, expands to the recording and lets at take a time"
    with scenarios {
  with_tool(() => {
    folded = run_command("fold - --rate 60", input: log)
    expect folded == printed("""
      rate 60
      setting brightness 100

      show white 5s
      repeat 3 step brightness from 20 by 20 \{
        show red 1s
        show green 1s
        set brightness 0
        rest 500ms
      }

      """)
    expect run_command("expand -", input: folded.stdout) == printed(log)
    expect run_command("at - 2s", input: folded.stdout)
      == printed("frame 120 (0:00:02.000)\n  pattern: white (frames 0 to 299)\n  brightness: 100\n")
  })
}

test "each length gets its own unit, or stays in frames if no time is exact" with scenarios {
  with_tool(() => {
    input = """
      pattern,frames
      red,90
      green,5400
      blue,7200
      gray 50,324000
      rest,432000
      white,10368000

      """
    folded = """
      rate 60

      show red 1500ms
      show green 90s
      show blue 2m
      show "gray 50" 90m
      rest 2h
      show white 48h

      """
    expect run_command("fold --rate 60 -", input: input) == printed(folded)
    expect run_command("fold --rate 60 -", input: "{input}rest,61\n")
      == printed("{folded}rest 61\n")
  })
}

test "a fold's rate is written as it was typed" with scenarios {
  with_tool(() => {
    cycles = "pattern,frames,level\n" + "600,60,60\nrest,60000,60\n".repeat(3)
    expect run_command("fold - --rate 60000/1001", input: cycles) == printed("""
      rate 60000/1001
      setting level 60

      repeat 3 \{
        show 600 1001ms
        rest 1001s
      }

      """)

    ramp = """
      pattern,frames,temperature
      white,2997,25
      white,2997,40
      white,2997,55
      white,2997,70
      rest,215784,25

      """
    expect run_command("fold - --rate 59.94", input: ramp) == printed("""
      rate 59.94
      setting temperature 25

      repeat 4 step temperature from 25 by 15 \{ show white 50s }
      rest 1h

      """)
    expect run_command("fold - --rate 01_000", input: "pattern,frames\nrest,1001\n")
      == printed("rate 01_000\n\nrest 1001ms\n")
  })
}

test "a fold with a rate and no rows has no blank line" with scenarios {
  with_tool(() => {
    expect run_command("fold - --rate 50.0", input: "pattern,frames,brightness\n")
      == printed("rate 50.0\nsetting brightness 0\n")
    expect run_command("fold - --rate 60", input: "pattern,frames\n") == printed("rate 60\n")
  })
}

test "a bad rate exits with 2 before the file is read, and a bad recording with 1" with scenarios {
  with_tool(() => {
    for bad in ["fast", "0", "", "-60", "1/0", "59.94/2", "60 ", `"60"`, "60 # Hz", "60; rest 1"] {
      for file in ["missing.csv", "-"] {
        expect run_command("fold {file} --rate '{bad}'", input: log)
          == misused("\"{bad}\" isn't a rate such as 60, 59.94 or 60000/1001")
      }
    }

    twice = run_command("fold --rate 60 - --rate 60", input: log)
    expect twice.exit_code == 2 and twice.stdout == ""
    expect twice.stderr.contains("--rate was given twice")

    expect run_command("fold - --rate 60", input: "pattern,frames\nred,60\ngreen,1s\n")
      == refused("-:3: expected a whole number, but found \"1s\"")
  })
}

fn cut_off_warning(place: Str) -> Text {
  "panelseq: {place}: warning: this line has no line end, so the recording may be cut off\n"
}

test "a recording whose last line has no line end is folded with a warning" with scenarios {
  with_tool(() => {
    write_file("log.csv", "pattern,frames,brightness\nred,60,100\nred,60,10")
    expect run_command("fold log.csv") == CommandResult {
      stdout: "setting brightness 100\n\nshow red 60\nset brightness 10\nshow red 60\n",
      stderr: cut_off_warning("log.csv:3"),
    }

    expect run_command("fold - --rate 60", input: "pattern,frames\r\nred,60\r\ngreen,6")
      == CommandResult {
        stdout: "rate 60\n\nshow red 1s\nshow green 100ms\n",
        stderr: cut_off_warning("-:3"),
      }

    expect run_command("fold -", input: "pattern,frames")
      == CommandResult { stderr: cut_off_warning("-:1") }
    expect run_command("fold -", input: "pattern,frames,level\nred,60")
      == refused("-:2: expected 3 cells, but found 2")
  })
}

type Rows = List<(u8, i8)> where it.size <= 2

// Wherever a recording is cut, nothing but its own whole rows is folded without a word.
test "a cut recording is refused or warned of, unless the cut is after a line end" (
  rows: Rows,
  has_cr: Bool,
  has_mark: Bool,
  has_rate: Bool,
) with scenarios {
  var whole = "pattern,frames,level\n"
    + rows.map(((frames, level)) => "grün,{Int(frames) + 1},{level}\n").join("")
  if has_cr { whole = whole.replace("\n", "\r\n") }
  if has_mark { whole = "\u{feff}{whole}" }

  command = if has_rate { "fold - --rate 60" } else { "fold -" }
  with_tool(() => {
    for size in 0..=whole.size {
      cut = whole.bytes[..size]
      answer = run_command(command, input: cut)
      place = "-:{cut.count(byte => byte == '\n') + 1}"
      if cut.ends_with("\n") {
        expect answer.exit_code == 0 and answer.stderr == ""
      } else if answer.exit_code == 0 {
        ended = run_command(command, input: concat([cut, "\n"]))
        expect answer == CommandResult { stdout: ended.stdout, stderr: cut_off_warning(place) }
      } else {
        expect answer.exit_code == 1 and answer.stdout == "" and answer.stderr.lines().size == 1
        expect answer.stderr.starts_with("panelseq: {place}: ")
          and not answer.stderr.contains("cut off")
      }
    }
  })
}
