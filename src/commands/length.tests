// The `length` command.
import server/scenarios { run_command }
import /src/main { printed, with_tool }

test "length reads a file or standard input" with scenarios {
  with_tool(() => {
    expect run_command("length aging.seq") == printed("108000000 frames (500:00:00.000)\n")
    expect run_command("length -", input: "\u{feff}rest 5") == printed("5 frames\n")
  })
}
