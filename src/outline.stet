// The statements that folding produces, and how they're laid out as a sequence file.
import big { Integer, Nat }
import ./timing { Rate }
import ./tokens { spelled }

pub type Statement =
  | show(pattern: Text, frames: Nat)
  | set(setting: Text, value: Integer)
  | add(setting: Text, amount: Integer)
  | block(List<Statement>)
  | repeat(count: Int, steps: List<Step>, body: List<Statement>)

pub data Step { setting: Text, start: Integer?, amount: Integer }

// A rate, and how the user typed it.
pub data WrittenRate { value: Rate, text: Text }

pub fn write(
  settings: [Text],
  initial_values: [Integer],
  statements: [Statement],
  rate: WrittenRate? = none,
) -> Text {
  var text = ""
  if rate is some(written) { text.add("rate {written.text}\n") }

  for index, name in settings {
    text.add("setting {spelled(name)} {initial_values[index]}\n")
  }

  if not text.is_empty() and not statements.is_empty() { text.add("\n") }

  write_lines(edit text, statements, "", rate?.value)
  text
}

fn write_lines(edit text: Text, statements: [Statement], indent: Str, rate: Rate?) {
  for statement in statements {
    if statement is :repeat(count, steps, body) and body is not [:show(_, _)] {
      text.add("{indent}{heading(count, steps)} \{\n")
      write_lines(edit text, body, "{indent}  ", rate)
      text.add("{indent}}\n")
    } else {
      text.add("{indent}{one_line(statement, rate)}\n")
    }
  }
}

fn one_line(statement: Statement, rate: Rate?) -> Text {
  match statement {
    :show("rest", frames) => "rest {length(frames, rate)}"
    :show(pattern, frames) => "show {spelled(pattern)} {length(frames, rate)}"
    :set(setting, value) => "set {spelled(setting)} {value}"
    :add(setting, amount) => "add {spelled(setting)} {amount}"
    :block(body) => in_braces(body, rate)
    :repeat(count, steps, body) => "{heading(count, steps)} {in_braces(body, rate)}"
  }
}

fn in_braces(body: [Statement], rate: Rate?) -> Text {
  "\{ {body.map(statement => one_line(statement, rate)).join("; ")} }"
}

fn length(frames: Nat, rate: Rate?) -> Text {
  if rate is some(known_rate) {
    timing.spelled_length(frames, known_rate)
  } else {
    frames.decimal()
  }
}

fn heading(count: Int, steps: [Step]) -> Text {
  var text = "repeat {count}"
  for step in steps {
    text.add(" step {spelled(step.setting)}")
    if step.start is some(value) { text.add(" from {value}") }
    text.add(" by {step.amount}")
  }

  text
}

test "a repeat takes one line if it only has a show, and names are quoted where they need it" {
  five = Integer.from_int(5)
  rest: Statement = :show("rest", Nat.from_u64(9))
  inner: Statement = :repeat(3, [Step { setting: "a b", start: five, amount: five }], [rest])
  scoped: Statement = :block([:set("a b", five), :show("#f00", Nat.from_u64(1))])
  expect write(["a b"], [five], [:repeat(2, [], [inner, :add("a b", five), scoped])]).lines() == [
    `setting "a b" 5`,
    "",
    `repeat 2 {`,
    `  repeat 3 step "a b" from 5 by 5 { rest 9 }`,
    `  add "a b" 5`,
    `  { set "a b" 5; show "#f00" 1 }`,
    `}`,
  ]
}
