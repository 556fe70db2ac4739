import tasks
import ./expand
import ./helpers { nat }
import ./model { Statement }
import ./parser
import ./tally { TooManyLines }
import ./window

fn worded(lines: [(Line, Nat)]) -> List<Text> {
  lines.map(((line, frames)) => "{line.pattern} {line.values} {frames}").sorted()
}

// Also checks that the limit is met exactly: the lines are allowed, and one fewer isn't.
fn expect_model(statements: [Statement], first: Int, trimmed: Int) {
  frames = model.frames(model.holds(statements))
  start = first % (frames.size + 1)
  end = frames.size - trimmed % (frames.size - start + 1)
  whole = parser.parse(model.source(statements))
  plan = window.between(whole, nat(start), nat(end))
  for knobs in model.splits {
    settings = knobs.map(knob => Size(Int(knob)))
    expected = model.split(frames[start..end], knobs)
    expect worded(by_settings(plan, settings, expected.size).lines)
      == expected.map(((pattern, values), count) => "{pattern} {values} {count}").sorted()
    if not expected.is_empty() {
      expect by_settings(plan, settings, expected.size - 1) fails TooManyLines {}
    }
  }
}

test "a split matches the model" (statements: List<Statement>, first: u16, trimmed: u16) {
  expect_model(statements, 0, 0)
  expect_model(statements, first, trimmed)
}

test "a split of every nesting matches the model, whole and in a window" {
  for index, statements in model.nestings() {
    expect_model(statements, 0, 0)
    expect_model(statements, index % 11, index % 7)
  }
}

fn lines_of(text: Str, settings: [Size]) -> List<Text> {
  worded(by_settings(parser.parse(text), settings).lines)
}

const many = "1000000000000000000000"

test "an enormous ramp is fine if its values don't reach the table" {
  top = "setting a 0; setting b 0; repeat {many} step a by 1"
  expect lines_of("{top} \{ rest 1 }", [1]) == ["rest [0] {many}"]
  expect lines_of("{top} \{ set a 4; rest 1 }", [0]) == ["rest [4] {many}"]
  expect lines_of("{top} \{ repeat 2 step a from 4 by 1 \{ rest 1 } }", [0])
    == ["rest [4] {many}", "rest [5] {many}"]
  expect lines_of("{top} \{ repeat 0 \{ rest 1 } }", [0]).is_empty()
  expect lines_of("{top} step b by 0 \{ rest 1 }", [1]) == ["rest [0] {many}"]
  expect lines_of("setting a 0; sequence unused \{ repeat {many} step a by 1 \{ rest 1 } }", [0])
    .is_empty()
  expect by_settings(parser.parse("{top} \{ rest 1 }"), [0], 50) fails TooManyLines {}
}

test "two ramps that never show together give the sum of their lines, not the product" {
  text = `setting a 0; setting b 0; repeat 500 step a by 1 { repeat 500 step b by 1 {`
    + ` { set a -1; rest 1 } { set b -1; rest 1 } } }`
  lines = by_settings(parser.parse(text), [0, 1]).lines
  expect lines.size == 1000 and lines.all(((_, frames)) => frames == nat(500))
}

test "2^60 ways to set settings to the values that they already have are one line" {
  var text = `sequence s0 { rest 1 }`
  for level in 0..60 {
    text.add(" setting a{level} 7")
    text.add(" sequence s{level + 1} \{ run s{level}; set a{level} 7; run s{level} }")
  }

  all = List.filled_by(60, setting => Size(setting))
  expect lines_of("{text} run s60", all) == ["rest {List.filled(60, 7)} {2.pow(60)}"]
}

test "ramps that are nested 12,000 deep are refused without tallying each level" {
  text = "setting a 0 {"repeat 10 step a by 1 \{".repeat(12_000)} rest 1 {"}".repeat(12_000)}"
  expect by_settings(parser.parse(text), [0]) fails TooManyLines {}
}

// Returns a copy of the text for each number from 1, with that number in place of each N.
fn numbered(count: Int, text: Str) -> Text {
  List.filled_by(count, index => text.replace("N", "{index + 1}")).join("\n")
}

// The plans below are real ones in miniature, and so is their limit on lines.
const sweep = "setting level 0; sequence sweep \{ repeat 1000 step level by 1 \{ show gray 1 } }"

// Counts the lines of a split by level. The test fails if that goes over the limits.
fn lines_within(limits: tasks.Limits, plan: Plan) -> Int {
  tasks.isolated(limits: limits, () => by_settings(plan, [0], limit: 1500).lines.size)
}

// That's room for about 30 tables of the sweep.
const few_tables = tasks.Limits { memory: 3 << 20 }

test "days that are played again in braces don't each keep a table" {
  top = "{sweep} {numbered(100, `sequence dayN { run sweep; rest N }`)}"
  days = numbered(100, "run dayN")
  again = each(days, "\{ {days} }")
  expect lines_within(few_tables, parser.parse("{top} {days} {again}")) == 1001
}

table Day  | statements: Str {
  shared   | `run sweep; rest N`
  shifted  | `run sweep; add level 1; run sweep`
  own_ramp | `repeat 1000 step level by 1 { show gray N }`
}

// What's put around some statements. None of these changes the levels that they play, except in the
// same way for every N.
table Wrapper | before: Str                  | after: Str {
  nothing     | ""                           | ""
  braces      | `{`                          | `}`
  twice       | `repeat 2 {`                 | `}`
  raised      | `{ add level 1`              | `}`
  fixed       | `{ set level 7`              | `}`
  ramp        | `repeat 3 step level by 1 {` | `}`
  labeled     | `{ set cycle N`              | `}`
  resting     | `{ rest N`                   | `}`
  repeated    | `repeat N {`                 | `}`
  counted     | `repeat 2 step cycle by N {` | `}`
}

// These have no N for `numbered` to fill in.
type PlainWrapper = Wrapper where not it.before.has('N')

fn Wrapper.around(self, statements: Str) -> Text { "{@before} {statements} {@after}" }

// One way to play 60 days: in groups of some size, with something around each and around them all.
// If the level drifts, it rises after each group, so no two groups are played alike.
data Round {
  days_in_group: GroupSize,
  group: PlainWrapper,
  all: PlainWrapper,
  is_backward: Bool,
  drifts: Bool,
}

type GroupSize = Int where 1 <= it <= 6
type Rounds = List<Round> where 2 <= it.size <= 3

fn Round.statements(self) -> Text {
  var days = List.filled_by(60, index => "run day{index + 1}")
  if @is_backward { days.reverse() }

  groups = days.chunks(@days_in_group).map(group => @group.around(group.join("\n")))
  @all.around(groups.join(if @drifts { "\nadd level 1\n" } else { "\n" }))
}

test "a split keeps just a few tables, however its days are played again" (
  day: Day,
  rounds: Rounds,
  skipped: u8,
) {
  top = "{sweep} {numbered(60, "sequence dayN \{ {day.statements} }")}"
  whole = parser.parse("{top} {rounds.map(round => round.statements()).join("\n")}")
  plan = window.between(whole, nat(skipped), whole.length())
  expect lines_within(few_tables, plan) >= 1000
}

// In the model, a sequence is only run from one block. Here each may run any of those above it.
type Part =
  | show(model.Frames)
  | add(model.Amount)
  | set(model.Amount)
  | run(above: u8, PlainWrapper)

type Parts = List<Part> where it.size <= 4
type Sequences = List<Parts> where it.size <= 5

fn with_shared_sequences(sequences: Sequences) -> Text {
  var text = "setting level 7; sequence s0 \{ rest 1 }\n"
  for index, parts in sequences {
    statements = parts.map(part => match part {
      :show(frames) => "show red {frames}"
      :add(amount) => "add level {amount}"
      :set(value) => "set level {value}"
      :run(above, wrapper) => wrapper.around("run s{index - Int(above) % (index + 1)}")
    })

    text.add("sequence s{index + 1} \{ run s{index}; {statements.join("; ")} }\n")
  }

  text + "run s{sequences.size}"
}

test "a split of sequences that share others matches their expansion" (
  sequences: Sequences,
  skipped: u8,
) {
  whole = parser.parse(with_shared_sequences(sequences))
  start = nat(skipped).div_rem(whole.length())?.remainder else panic("s0 has a frame")
  plan = window.between(whole, start, whole.length())
  var player = expand.Player(plan), expected = Map<Line, Nat>()
  while player.next() is some(row) {
    edit frames =
      expected.get_or_insert(Line { pattern: row.pattern, values: row.values }, Nat.zero())
    frames = frames.add(row.frames)
  }

  // The limit decides which tallies are large.
  expect Map.of_pairs(by_settings(plan, [0], each(expected.size, max_lines)).lines) == expected
  expect by_settings(plan, [0], expected.size - 1) fails TooManyLines {}
}

// A test counts this time in steps. It's too little to go through the sweep a thousand times.
const few_steps = tasks.Limits { cpu: :total(50ms) }

type Wrappers = List<Wrapper> where 1 <= it.size <= 3

test "runs that play the same levels are gone through once, whatever is around each" (
  wrappers: Wrappers,
  is_named: Bool,
) {
  var line = "run sweep"
  for wrapper in wrappers { line = wrapper.around(line) }
  if is_named { line = "sequence dayN \{ {line} } run dayN" }

  plan = parser.parse("{sweep} setting cycle 0 {numbered(1000, line)}")
  expect lines_within(few_steps, plan) >= 1000
}

// A window's edge copies the block around the runs, so each of them is then played in two ways.
test "runs that play the same levels are counted together in any block that a window cuts" (
  outer: PlainWrapper,
  wrapper: Wrapper,
) {
  line = wrapper.around("run sweep")
  whole = parser.parse("{sweep} setting cycle 0 {outer.around(numbered(1000, line))}")
  expect lines_within(few_steps, window.between(whole, one, whole.length())) >= 1000
}
