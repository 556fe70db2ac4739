// Words the answers that the command prints.
import big { Nat }
import ./lookup { Pass, State }
import ./plan { Plan }

pub fn length(plan: Plan) -> Text { "{plan.length()} frames\n" }

pub fn state(plan: Plan, frame: Nat, state: State) -> Text {
  first = frame.to_integer().sub(state.frames_shown.to_integer())
  last = first.add(state.frames.to_integer()).sub_int(1)
  var text = "frame {frame}\n  pattern: {state.pattern} (frames {first} to {last})\n"
  for index, setting in plan.settings { text.add("  {setting.name}: {state.values[index]}\n") }
  for pass in state.passes { text.add(pass_line(pass)) }

  text
}

// People count passes from 1.
fn pass_line(pass: Pass) -> Text {
  match pass.origin {
    :repeat(line) => "  in line {line}: pass {pass.index.add(Nat.from_u64(1))} of {pass.count}\n"
    :run(line, name) => "  in line {line}: run {name}\n"
    :plain_block => ""
  }
}
