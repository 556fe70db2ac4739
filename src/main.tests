// These tests run the real main on a simulated machine.
import server/scenarios { CommandResult, run_command }

const aging: Str = embed "../examples/aging.seq"

fn with_tool(scene: fn()) {
  scenarios.run(main, autostart: false, files: [("aging.seq", aging)], scene)
}

fn printed(stdout: Str) -> CommandResult { CommandResult { stdout } }

fn refused(message: Str) -> CommandResult {
  CommandResult { exit_code: 1, stderr: "panelseq: {message}\n" }
}

test "length reads a file or standard input" with scenarios {
  with_tool(() => {
    expect run_command("length aging.seq") == printed("108000000 frames\n")
    expect run_command("length -", input: "\u{feff}rest 5") == printed("5 frames\n")
  })
}

test "a bad file exits with 1, and a missing file or a bad command with 2" with scenarios {
  with_tool(() => {
    expect run_command("length -", input: "rest 1\n}")
      == refused("-:2: this brace has no block to close")
    expect run_command("length -", input: ['\n', 0xff])
      == refused("-:2: this line isn't UTF-8 text")
    expect run_command("length x")
      == CommandResult { exit_code: 2, stderr: "panelseq: \"x\": no such file or folder\n" }
    expect run_command("measure aging.seq").exit_code == 2
  })
}
