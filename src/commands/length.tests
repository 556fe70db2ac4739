// The `length` command.
import server/scenarios { run_command, write_file }
import /src/main { printed, refused, with_tool }

test "length reads a file or standard input" with scenarios {
  with_tool(() => {
    expect run_command("length aging.seq") == printed("108000000 frames (500:00:00.000)\n")
    expect run_command("length -", input: "\u{feff}rest 5") == printed("5 frames\n")
  })
}

test "length refuses a time that's no whole number of frames, with its file and line"
    with scenarios {
  with_tool(() => {
    write_file("t.seq", "rate 59.94\nshow red 100s\nshow green 10s\n")
    expect run_command("length t.seq")
      == refused("t.seq:3: this time is between 599 frames and the next whole number")
  })
}
