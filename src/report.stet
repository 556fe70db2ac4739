// Words the answers that the command prints.
import big { Nat }
import unicode
import ./lookup { Pass, State }
import ./plan { Plan }
import ./timing

pub fn length(plan: Plan) -> Text { "{plan.length()} frames{time_note(plan, plan.length())}\n" }

fn time_note(plan: Plan, frames: Nat) -> Text {
  if plan.rate is some(rate) { " ({timing.clock_time(frames, rate)})" } else { "" }
}

pub fn state(plan: Plan, frame: Nat, state: State) -> Text {
  first = frame.to_integer().sub(state.frames_shown.to_integer())
  last = first.add(state.frames.to_integer()).sub_int(1)
  var text = "frame {frame}{time_note(plan, frame)}\n"
  text.add("  pattern: {state.pattern} (frames {first} to {last})\n")
  for index, setting in plan.settings { text.add("  {setting.name}: {state.values[index]}\n") }
  for pass in state.passes { text.add(pass_line(pass)) }

  text
}

// People count passes from 1.
fn pass_line(pass: Pass) -> Text {
  match pass.origin {
    :repeat(line) => "  in line {line}: pass {pass.index.add(Nat.from_u64(1))} of {pass.count}\n"
    :run(line, name) => "  in line {line}: run {name}\n"
    :plain_block => ""
  }
}

// Lists the patterns that are played, with the longest first.
pub fn patterns(plan: Plan, totals: Map<Text, Nat>) -> Text {
  var played = totals.entry_list().filter(entry => not entry.value.is_zero())
  played.sort_by(entry => entry.key[..])
  played.sort_with((a, b) => a.value.compare(b.value) > 0)

  whole = plan.length()
  var rows: List<List<Text>> = [["pattern", "frames", "share"]]
  if plan.rate is not none { rows[0].push("time") }
  for entry in played {
    var row: List<Text> = [entry.key, "{entry.value}", percentage(entry.value, whole)]
    if plan.rate is some(rate) { row.push(timing.clock_time(entry.value, rate)) }
    rows.push(row)
  }

  unicode.format_table(rows, [:left, :right, :right, :right])
}

fn percentage(part: Nat, whole: Nat) -> Text {
  rounded = part.to_integer().mul_int(10_000).div_rounded(whole.to_integer(), :half_even)
  hundredths = rounded?.to_int() else panic("a pattern that's played is a part of the whole")
  "{hundredths / 100}.{(hundredths % 100).zero_pad(2)}%"
}
