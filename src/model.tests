// A slow, plain model of the language, written from its description. It shares no code with the
// program, and unrolls everything.

pub type Pattern = red | green | rest
pub type Knob = level | heat
pub type Amount = Int where -3 <= it <= 3
pub type Frames = Int where 1 <= it <= 3
pub type Count = Int where 0 <= it <= 4
pub data Ramp { start: Amount?, amount: Amount }

pub type Statement =
  | show(Pattern, Frames)
  | set(Knob, Amount)
  | add(Knob, Amount)
  | block(List<Statement>)
  | repeat(count: Count, level: Ramp?, heat: Ramp?, body: List<Statement>)
  | run_twice(List<Statement>)  // A named sequence, with `level` raised between its two runs.

pub data Hold { pattern: Text, frames: Int, level: Int, heat: Int, passes: List<Pass> = [] }

// A repeat or a run that's being played. `label` says where it is in the tree of statements, and
// `source` puts that in a comment on its line.
pub data Pass { label: Text, wording: Text }

pub fn holds(statements: [Statement]) -> List<Hold> { play(statements, "s", 10, 20) }

fn play(statements: [Statement], parent: Str, outer_level: Int, outer_heat: Int) -> List<Hold> {
  var all = List<Hold>(), level = outer_level, heat = outer_heat
  for index, statement in statements {
    label = "{parent}.{index}"
    match statement {
      :show(pattern, frames) => all.push(Hold { pattern: pattern.name, frames, level, heat })
      :set(:level, value) => level = value
      :set(:heat, value) => heat = value
      :add(:level, amount) => level += amount
      :add(:heat, amount) => heat += amount
      :block(body) => all.append(play(body, label, level, heat))
      :repeat(count, level_ramp, heat_ramp, body) => for pass in 0..count {
        inner = play(body, label, ramped(level, level_ramp, pass), ramped(heat, heat_ramp, pass))
        all.append(inside(label, "pass {pass + 1} of {count}", inner))
      }
      :run_twice(body) => {
        all.append(inside("{label} first", "run {label}", play(body, label, level, heat)))
        level += 1
        all.append(inside("{label} second", "run {label}", play(body, label, level, heat)))
      }
    }
  }

  all
}

fn inside(label: Str, wording: Str, all: [Hold]) -> List<Hold> {
  outer: List<Pass> = [Pass { label, wording }]
  all.map(hold => Hold { ..hold, passes: outer + hold.passes })
}

fn ramped(outer: Int, ramp: Ramp?, pass: Int) -> Int {
  given = ramp else return outer
  start = if given.start is some(value) { Int(value) } else { outer }
  start + pass * given.amount
}

// Returns a hold of one frame for each frame.
pub fn frames(all: [Hold]) -> List<Hold> {
  all.flat_map(hold => List.filled(hold.frames, Hold { ..hold, frames: 1, passes: [] }))
}

// Counts frames by their pattern and their values of these knobs.
pub fn split(all: [Hold], knobs: [Knob]) -> Map<(Text, List<Int>), Int> {
  var counts = Map<(Text, List<Int>), Int>()
  for hold in all {
    values = knobs.map(knob => if knob is :level { hold.level } else { hold.heat })
    counts.get_or_insert((hold.pattern, values), 0) += hold.frames
  }

  counts
}

pub const splits: List<List<Knob>> = [[:level], [:heat], [:level, :heat], [:heat, :level]]

// Returns every way to nest three kinds of block. Generated statements are seldom this deep and
// also have frames at the bottom.
pub fn nestings() -> List<List<Statement>> {
  innermost: List<Statement> = [:show(:red, 1), :add(:level, 1), :set(:heat, 0), :show(:green, 2)]
  wrappings(innermost).flat_map(wrappings).flat_map(wrappings)
}

fn wrappings(body: [Statement]) -> List<List<Statement>> {
  after: Statement = :show(:rest, 2)
  [
    [:block(body), after],
    [:run_twice(body), after],
    [:set(:level, 3), :repeat(2, none, none, body), after],
    [:repeat(3, Ramp { start: none, amount: 2 }, none, body), after],
    [:repeat(2, Ramp { start: -1, amount: 3 }, Ramp { start: none, amount: -1 }, body), after],
  ]
}

pub fn csv(all: [Hold]) -> Text {
  rows = all.map(hold => "{hold.pattern},{hold.frames},{hold.level},{hold.heat}\n")
  "pattern,frames,level,heat\n{rows.join("")}"
}

// Returns what `at` prints for each frame of the file `text`, which came from `source`.
pub fn states(text: Str, all: [Hold]) -> List<Text> {
  var line_of = Map<Text, Int>(), printed = List<Text>()
  for index, line in text.lines() {
    if line.cut('#').1 is some(label) { line_of[label] = index + 1 }
  }

  for hold in all {
    (first, last) = (printed.size, printed.size + hold.frames - 1)
    passes = hold.passes.map(pass => "  in line {line_of[pass.label]}: {pass.wording}\n").join("")
    for frame in first..=last {
      printed.push(
        "frame {frame}\n  pattern: {hold.pattern} (frames {first} to {last})\n"
          + "  level: {hold.level}\n  heat: {hold.heat}\n{passes}"
      )
    }
  }

  printed
}

// Returns the text of a sequence file.
pub fn source(statements: [Statement]) -> Text {
  var sequences = List<Text>()
  main = write(statements, "s", edit sequences)
  "setting level 10\nsetting heat 20\n{sequences.join("")}{main}"
}

fn write(statements: [Statement], parent: Str, edit sequences: List<Text>) -> Text {
  var text = ""
  for index, statement in statements {
    label = "{parent}.{index}"
    match statement {
      :show(:rest, frames) => text.add("rest {frames}\n")
      :show(pattern, frames) => text.add("show {pattern.name} {frames}\n")
      :set(knob, value) => text.add("set {knob.name} {value}\n")
      :add(knob, amount) => text.add("add {knob.name} {amount}\n")
      :block(body) => text.add("\{\n{write(body, label, edit sequences)}}\n")
      :repeat(count, level, heat, body) => {
        steps = step_text(:level, level) + step_text(:heat, heat)
        text.add("repeat {count} #{label}\n{steps} \{\n{write(body, label, edit sequences)}}\n")
      }
      :run_twice(body) => {
        inner = write(body, label, edit sequences)
        sequences.push("sequence {label} \{\n{inner}}\n\n")
        text.add("run #{label} first\n{label}\nadd level 1; run {label} #{label} second\n")
      }
    }
  }

  text
}

fn step_text(knob: Knob, ramp: Ramp?) -> Text {
  given = ramp else return ""
  start = if given.start is some(value) { " from {value}" } else { "" }
  " step {knob.name}{start} by {given.amount}"
}
