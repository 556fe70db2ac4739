// The `expand` command.
import server/scenarios { run_command }
import /src/main { printed, with_tool }

test "expand prints a row for each show, and skips repeats that have no frames" with scenarios {
  with_tool(() => {
    input = `setting level 5; repeat 2 step level by 1 { rest 1; rest 1 } show "full red" 3`
    expect run_command("expand -", input: input)
      == printed("pattern,frames,level\nrest,1,5\nrest,1,5\nrest,1,6\nrest,1,6\nfull red,3,5\n")
    expect run_command("expand -", input: `repeat 1_000_000_000_000_000 { repeat 0 { rest 1 } }`)
      == printed("pattern,frames\n")
  })
}

test "expand gives each block the settings from outside it, and turns times into frames"
    with scenarios {
  with_tool(() => {
    input = """
      rate 50
      setting level 50
      sequence dip \{ add level -5; show "gray 50" 1s }
      repeat 2 step level from 10 by 20 \{
        run dip
        rest 1
        rest 1
        set level 99
      }
      repeat 0 \{ show red 1 }
      show white 3
      """
    expect run_command("expand -", input: input) == printed("""
      pattern,frames,level
      gray 50,50,5
      rest,1,10
      rest,1,10
      gray 50,50,25
      rest,1,30
      rest,1,30
      white,3,50

      """)
  })
}
