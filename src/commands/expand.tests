// The `expand` command.
import server/scenarios { run_command }
import /src/main { printed, with_tool }

test "expand prints a row for each show, and skips repeats that have no frames" with scenarios {
  with_tool(() => {
    input = `setting level 5; repeat 2 step level by 1 { rest 1; rest 1 } show "full red" 3`
    expect run_command("expand -", input: input)
      == printed("pattern,frames,level\nrest,1,5\nrest,1,5\nrest,1,6\nrest,1,6\nfull red,3,5\n")
    expect run_command("expand -", input: `repeat 1_000_000_000_000_000 { repeat 0 { rest 1 } }`)
      == printed("pattern,frames\n")
  })
}
