// Runs the real main on a simulated machine. The tests here apply to every command, and each
// command's own are in commands/.
import server/scenarios { CommandResult, run_command }

const aging: Str = embed "../examples/aging.seq"
pub const log: Str = embed "../examples/log.csv"

pub fn with_tool(scene: fn()) {
  scenarios.run(main, autostart: false, files: [("aging.seq", aging)], scene)
}

pub fn printed(stdout: Str) -> CommandResult { CommandResult { stdout } }

pub fn refused(message: Str) -> CommandResult {
  CommandResult { exit_code: 1, stderr: "panelseq: {message}\n" }
}

pub fn misused(message: Str) -> CommandResult { CommandResult { ..refused(message), exit_code: 2 } }

test "a bad file exits with 1, and a missing file or a bad command with 2" with scenarios {
  with_tool(() => {
    expect run_command("length -", input: "rest 1\n}")
      == refused("-:2: this brace has no block to close")
    expect run_command("length -", input: "\u{feff}\n\n}")
      == refused("-:3: this brace has no block to close")
    expect run_command("length -", input: ['\n', 0xff])
      == refused("-:2: this line isn't UTF-8 text")
    expect run_command("length -", input: ['\r', '\r', '\n', '\n', 0xff])
      == refused("-:4: this line isn't UTF-8 text")
    expect run_command("length x")
      == CommandResult { exit_code: 2, stderr: "panelseq: \"x\": no such file or folder\n" }
    expect run_command("measure aging.seq").exit_code == 2
  })
}

// Changes one byte of a valid file, or cuts the file off there.
fn damaged(text: Str, position: u16, new_byte: u8?) -> List<u8> {
  var bytes = copy text.bytes
  index = Int(position) % bytes.size
  if new_byte is some(byte) { bytes[index] = byte } else { bytes.truncate(index) }

  bytes
}

test "a damaged file is answered or refused" (position: u16, new_byte: u8?) with scenarios {
  with_tool(() => {
    for command in [
      "length -",
      "at - 5000",
      "patterns -",
      "patterns - --from 7 --to 1h --by brightness",
    ] {
      expect run_command(command, input: damaged(aging, position, new_byte)).exit_code is 0 | 1
    }

    expect run_command("fold -", input: damaged(log, position, new_byte)).exit_code is 0 | 1
  })
}
