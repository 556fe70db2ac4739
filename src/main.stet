// The panelseq command. Only this module reads files or prints.
import big { Nat }
import cli
import io
import system
import ./expand
import ./fold
import ./lookup
import ./meaning
import ./outline { WrittenRate }
import ./parser
import ./plan { Plan }
import ./recording
import ./report
import ./split
import ./tally
import ./timing { Span }
import ./tokens { Mistake }
import ./window

// Answers questions about a display panel's test sequence. A FILE of - is standard input.
type Command =
  | length(file: cli.FileOrDash)                 // print the total length
  | at(file: cli.FileOrDash, frames: Positions)  // print the state at each frame or time
  | patterns(file: cli.FileOrDash, Scope)        // print the time spent on each pattern
  | expand(file: cli.FileOrDash)                 // unroll a sequence into a CSV recording
  | fold(file: cli.FileOrDash, Notation)         // turn a CSV recording into nested repeats

// Frames or times, as they were typed.
type Positions = List<Text> where it.size > 0

data Scope {
  from: Text?,  // start at this frame or time, such as 600, 1.5h or 312:47:15
  to: Text?,    // stop just before this frame or time
  by: Text?,    // split each pattern's time by the values of these settings
}

data Notation {
  rate: Text?,  // write lengths as times, at a rate such as 60, 59.94 or 60000/1001
}

Command is cli.Cli

Scope is cli.Cli {
  from as "--from START", to as "--to END", by as "--by SETTING,SETTING"
}

Notation is cli.Cli { rate as "--rate R" }

type Failure = refused(Text) | bad_argument(Text) | read_failed(Text) | write_failed(Text)

// Passes a file's text to `convert`, and adds the file's name to any mistake that it finds.
fn read_file<T: Owned>(file: cli.FileOrDash, convert: fn(Str) -> T fails Mistake) -> T {
  bytes = io.reader_or_stdin(file.path()).read_all() catch e { fail Failure.read_failed("{e}") }
  convert(decode(bytes)) catch e { fail Failure.refused(at_line(file, e.line, e.message)) }
}

fn at_line(file: cli.FileOrDash, line: Int, message: Str) -> Text {
  "{file.text()}:{line}: {message}"
}

// Spreadsheets and some editors begin a file with a byte-order mark, which is dropped.
fn decode(bytes: [u8]) -> Str {
  if bytes.utf8() is some(text) { return text.trim_prefix("\u{feff}") }

  with_plain_ends = bytes.replace("\r\n", "\n").replace("\r", "\n")
  index = with_plain_ends.split('\n').list().find_where(line => line.utf8() is none)
    else panic("text is UTF-8 if all of its lines are")
  fail Mistake { line: index + 1, message: "this line isn't UTF-8 text" }
}

fn read_plan(file: cli.FileOrDash) -> Plan { read_file(file, parser.parse) }

fn print(text: Str) {
  claim if succeeds { io.printed() == text.bytes }

  io.with_stdout(add => add(text)) catch e { fail Failure.write_failed("{e}") }
}

fn print_expansion(plan: Plan) {
  claim if succeeds { io.printed() == expand.expansion(plan) }

  io.with_stdout(add => expand.write_recording(plan, add)) catch e {
    fail Failure.write_failed("{e}")
  }
}

fn read_position(argument: Str) -> Span {
  timing.parse_position(argument)
    else fail Failure.bad_argument("\"{argument}\" isn't a frame or a time")
}

// A time that's partway through a frame means that frame.
fn frame_number(plan: Plan, position: Span) -> Nat {
  position.frame_count(plan.rate)?.whole
    else fail Failure.refused("a time needs a rate in the file")
}

fn describe_frame(plan: Plan, argument: Str) -> Text {
  number = frame_number(plan, read_position(argument))
  frame = lookup.state_at(plan, number) else fail Failure.refused(
    "there's no frame {number}: the test has {plan.length()} frames, counted from 0"
  )
  report.state(plan, number, frame)
}

fn cut_window(take plan: Plan, start: Nat, end: Nat) -> Plan {
  spec all = meaning.states(meaning.unrolled(old plan))
  claim succeeds == (start.value() <= end.value() <= all.size)
  claim if succeeds {
    meaning.states(meaning.unrolled(result)) == all[start.value()..end.value()]
  }

  length = plan.length()
  if start.compare(length) > 0 {
    fail Failure.refused("the window starts at frame {start}, but the test has {length} frames")
  }

  if end.compare(length) > 0 {
    fail Failure.refused("the window ends at frame {end}, but the test has {length} frames")
  }

  if start.compare(end) > 0 {
    fail Failure.refused("the window starts at frame {start}, after its end at frame {end}")
  }

  window.between(plan, start, end)
}

fn read_names(argument: Str) -> List<Text> {
  var names = Set<Text>()
  for name in argument.split(',') {
    if name.is_empty() { fail Failure.bad_argument("--by has an empty name") }
    if names.has(name) { fail Failure.bad_argument("--by names \"{name}\" twice") }

    names.add(name)
  }

  names.keys()
}

fn find_settings(plan: Plan, names: [Text]) -> List<Size> {
  var indexes = Map<Text, Size>()
  for index, setting in plan.settings { indexes[setting.name] = index }

  names.map(
    name => indexes.get(name) else fail Failure.refused("the file has no setting \"{name}\"")
  )
}

fn break_down(plan: Plan, names: [Text]) -> split.Breakdown {
  if names.is_empty() { return split.unsplit(plan) }

  split.by_settings(plan, find_settings(plan, names)) catch tally.TooManyLines(_) {
    fail Failure.refused("too many lines: the split has more than {split.max_lines.with_commas()}")
  }
}

fn describe_patterns(file: cli.FileOrDash, scope: Scope) -> Text {
  from = scope.from.map(argument => read_position(argument))
  to = scope.to.map(argument => read_position(argument))
  names = scope.by.map(argument => read_names(argument)) else []

  whole = read_plan(file)
  start = if from is some(position) { frame_number(whole, position) } else { Nat.zero() }
  end = if to is some(position) { frame_number(whole, position) } else { whole.length() }
  plan = cut_window(whole, start, end)

  report.patterns(plan, names, break_down(plan, names))
}

fn read_rate(argument: Str) -> WrittenRate {
  value = timing.parse_rate(argument)
    else fail Failure.bad_argument("\"{argument}\" isn't a rate such as 60, 59.94 or 60000/1001")
  WrittenRate { value, text: argument }
}

fn fold_file(file: cli.FileOrDash, rate: WrittenRate?) -> Text {
  (folded, unended_line) =
    read_file(file, csv => (fold.fold(csv, rate), recording.unended_line(csv)))
  if unended_line is some(line) {
    warning = "warning: this line has no line end, so the recording may be cut off"
    Log.line(message_line(at_line(file, line, warning)))
  }

  folded
}

fn run(command: Command) {
  match command {
    :length(file) => print(report.length(read_plan(file)))
    :at(file, frames) => {
      plan = read_plan(file)
      print(frames.map(frame => describe_frame(plan, frame)).join(""))
    }
    :patterns(file, scope) => print(describe_patterns(file, scope))
    :expand(file) => print_expansion(read_plan(file))
    :fold(file, notation) => {
      rate = notation.rate.map(argument => read_rate(argument))
      print(fold_file(file, rate))
    }
  }
}

fn message_line(message: Str) -> LogLine { "panelseq: {system.unquoted_line(message)}" }

fn report_error(exit_code: u8, message: Str) -> u8 { io.report(exit_code, message_line(message)) }

fn main() -> u8 {
  command = cli.read<Command>("panelseq", reject_repeats: true) catch e { return cli.report(e) }
  run(command) catch failure {
    return match failure {
      :refused(message) => report_error(1, message)
      :bad_argument(message) | :read_failed(message) => report_error(2, message)
      :write_failed(message) => report_error(3, "the output is incomplete: {message}")
    }
  }

  0
}
