// A slow, plain model of the language, written from its description. It shares no code with the
// program, and unrolls everything.

pub type Pattern = red | green | rest
pub type Knob = level | heat
pub type Amount = Int where -3 <= it <= 3
pub type Frames = Int where 1 <= it <= 3
pub type Count = Int where 0 <= it <= 4
pub data Ramp { start: Amount?, amount: Amount }

pub type Statement =
  | show(Pattern, Frames)
  | set(Knob, Amount)
  | add(Knob, Amount)
  | block(List<Statement>)
  | repeat(count: Count, level: Ramp?, heat: Ramp?, body: List<Statement>)
  | run_twice(List<Statement>)  // A named sequence, with `level` raised between its two runs.

pub data Hold { pattern: Text, frames: Int, level: Int, heat: Int }

pub fn holds(statements: [Statement]) -> List<Hold> { play(statements, 10, 20) }

fn play(statements: [Statement], outer_level: Int, outer_heat: Int) -> List<Hold> {
  var all = List<Hold>(), level = outer_level, heat = outer_heat
  for statement in statements {
    match statement {
      :show(pattern, frames) => all.push(Hold { pattern: pattern.name, frames, level, heat })
      :set(:level, value) => level = value
      :set(:heat, value) => heat = value
      :add(:level, amount) => level += amount
      :add(:heat, amount) => heat += amount
      :block(body) => all.append(play(body, level, heat))
      :repeat(count, level_ramp, heat_ramp, body) => for pass in 0..count {
        all.append(play(body, ramped(level, level_ramp, pass), ramped(heat, heat_ramp, pass)))
      }
      :run_twice(body) => {
        all.append(play(body, level, heat))
        level += 1
        all.append(play(body, level, heat))
      }
    }
  }

  all
}

fn ramped(outer: Int, ramp: Ramp?, pass: Int) -> Int {
  given = ramp else return outer
  start = if given.start is some(value) { Int(value) } else { outer }
  start + pass * given.amount
}

pub fn csv(all: [Hold]) -> Text {
  rows = all.map(hold => "{hold.pattern},{hold.frames},{hold.level},{hold.heat}\n")
  "pattern,frames,level,heat\n{rows.join("")}"
}

// Returns the text of a sequence file.
pub fn source(statements: [Statement]) -> Text {
  var sequences = List<Text>()
  main = write(statements, edit sequences)
  "setting level 10\nsetting heat 20\n{sequences.join("")}{main}"
}

fn write(statements: [Statement], edit sequences: List<Text>) -> Text {
  var text = ""
  for statement in statements {
    match statement {
      :show(:rest, frames) => text.add("rest {frames}\n")
      :show(pattern, frames) => text.add("show {pattern.name} {frames}\n")
      :set(knob, value) => text.add("set {knob.name} {value}\n")
      :add(knob, amount) => text.add("add {knob.name} {amount}\n")
      :block(body) => text.add("\{\n{write(body, edit sequences)}}\n")
      :repeat(count, level, heat, body) => {
        steps = step_text(:level, level) + step_text(:heat, heat)
        text.add("repeat {count}{steps} \{\n{write(body, edit sequences)}}\n")
      }
      :run_twice(body) => {
        inside = write(body, edit sequences)
        name = "s{sequences.size}"
        sequences.push("sequence {name} \{\n{inside}}\n")
        text.add("run {name}\nadd level 1\nrun {name}\n")
      }
    }
  }

  text
}

fn step_text(knob: Knob, ramp: Ramp?) -> Text {
  given = ramp else return ""
  start = if given.start is some(value) { " from {value}" } else { "" }
  " step {knob.name}{start} by {given.amount}"
}
