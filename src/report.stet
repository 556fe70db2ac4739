// Words the answers that the command prints.
import big { Integer, Nat }
import unicode
import ./lookup { Frame, Pass }
import ./plan { Plan }
import ./split { Breakdown }
import ./timing

pub fn length(plan: Plan) -> Text { "{plan.length()} frames{time_note(plan, plan.length())}\n" }

fn time_note(plan: Plan, frames: Nat) -> Text {
  if plan.rate is some(rate) { " ({timing.clock_time(frames, rate)})" } else { "" }
}

pub fn state(plan: Plan, number: Nat, frame: Frame) -> Text {
  first = number.to_integer().sub(frame.frames_shown.to_integer())
  last = first.add(frame.frames.to_integer()).sub_int(1)
  var text = "frame {number}{time_note(plan, number)}\n"
  text.add("  pattern: {frame.pattern} (frames {first} to {last})\n")
  for index, setting in plan.settings { text.add("  {setting.name}: {frame.values[index]}\n") }
  for pass in frame.passes { text.add(pass_line(pass)) }

  text
}

// People count passes from 1.
fn pass_line(pass: Pass) -> Text {
  match pass.origin {
    :repeat(line) => "  in line {line}: pass {pass.index.add(Nat.from_u64(1))} of {pass.count}\n"
    :run(line, name) => "  in line {line}: run {name}\n"
    :plain_block => ""
  }
}

// Lists the patterns that are played, with the longest first. Each has a line for every combination
// of the named settings' values, or just its total if it isn't split.
pub fn patterns(plan: Plan, names: [Text], breakdown: Breakdown) -> Text {
  var by_pattern = breakdown.lines.group_by(((line, _)) => line.pattern)
  var rows: List<List<Text>> = [heading(plan, names)]
  for total in longest_first(breakdown.totals) {
    if edit by_pattern.get(total.key) is some(lines) {
      lines.sort_with((a, b) => is_lower(a.0.values, b.0.values))
      for (line, frames) in lines { rows.push(row(plan, line.pattern, line.values, frames)) }
    } else {
      rows.push(row(plan, total.key, [], total.value))
    }
  }

  aligned(rows)
}

fn longest_first(totals: Map<Text, Nat>) -> List<MapEntry<Text, Nat>> {
  var played = totals.entry_list().filter(entry => not entry.value.is_zero())
  played.sort_by(entry => entry.key[..])
  played.sort_with((a, b) => a.value.compare(b.value) > 0)
  played
}

// The first value that differs decides.
fn is_lower(values: [Integer], others: [Integer]) -> Bool {
  for index, value in values {
    if value != others[index] { return value.compare(others[index]) < 0 }
  }

  false
}

fn heading(plan: Plan, names: [Text]) -> List<Text> {
  var cells: List<Text> = ["pattern"]
  cells.extend(names)
  cells.append(["frames", "share"])
  if plan.rate is not none { cells.push("time") }

  cells
}

fn row(plan: Plan, pattern: Text, values: [Integer], frames: Nat) -> List<Text> {
  var cells: List<Text> = [pattern]
  for value in values { cells.push("{value}") }
  cells.push("{frames}")
  cells.push(percentage(frames, plan.length()))
  if plan.rate is some(rate) { cells.push(timing.clock_time(frames, rate)) }

  cells
}

fn aligned(rows: [List<Text>]) -> Text {
  unicode.format_table(rows, List.filled_by(rows[0].size, column => if column == 0 {
    unicode.Align.left
  } else {
    :right
  }))
}

fn percentage(part: Nat, whole: Nat) -> Text {
  rounded = part.to_integer().mul_int(10_000).div_rounded(whole.to_integer(), :half_even)
  hundredths = rounded?.to_int() else panic("a pattern that's played is a part of the whole")
  "{hundredths / 100}.{(hundredths % 100).zero_pad(2)}%"
}
