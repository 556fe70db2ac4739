import ./helpers { frame_of, nat }
import ./model { Statement }
import ./parser

table LineEnd | text: Str {
  lf          | "\n"
  cr_lf       | "\r\n"
  cr          | "\r"
}

fn expect_states(statements: [Statement], line_end: LineEnd) {
  source = model.source(statements)
  plan = parser.parse(source.replace("\n", line_end.text))
  for index, expected in model.states(source, model.holds(statements)) {
    expect state(plan, nat(index), frame_of(plan, index)) == expected
  }
}

test "all that's printed about a frame matches the model" (
  statements: List<Statement>,
  line_end: LineEnd,
) {
  expect_states(statements, line_end)
}

test "all that's printed about a frame matches the model, however blocks nest" {
  for statements in model.nestings() { expect_states(statements, :lf) }
}

test "each line of the patterns matches the model" (statements: List<Statement>) {
  holds = model.holds(statements)
  whole = holds.sum(hold => hold.frames)
  played =
    holds.group_by(hold => hold.pattern).map((name, own) => (own.sum(hold => hold.frames), name))

  plan = parser.parse(model.source(statements))
  lines = patterns(plan, [], split.unsplit(plan)).lines()
  expect length(plan) == "{whole} frames\n" and lines.size == played.size + 1
  for index, (frames, name) in played.sorted_by(((frames, name)) => (-frames, name[..])) {
    share = frames.mul_div(10_000, whole, :half_even) else panic("it's at most 10,000")
    expect lines[index + 1].words().list().join(" ")
      == "{name} {frames} {share / 100}.{(share % 100).zero_pad(2)}%"
  }
}

test "each line of a split matches the model, and is in order" (statements: List<Statement>) {
  holds = model.holds(statements)
  whole = holds.sum(hold => hold.frames)
  plan = parser.parse(model.source(statements))
  for knobs in model.splits {
    expected = model.split(holds, knobs).map(((name, values), frames) => {
      pattern_frames = holds.filter(hold => hold.pattern == name).sum(hold => hold.frames)
      (-pattern_frames, name, values, frames)
    })

    found = split.by_settings(plan, knobs.map(knob => Size(Int(knob))))
    names = knobs.map(knob => Text(knob.name))
    lines = patterns(plan, names, found).lines()
    expect lines.size == expected.size + 1
    for index, (_, name, values, frames) in expected.sorted() {
      share = frames.mul_div(10_000, whole, :half_even) else panic("it's at most 10,000")
      cells = values.map(value => "{value}").join(" ")
      expect lines[index + 1].words().list().join(" ")
        == "{name} {cells} {frames} {share / 100}.{(share % 100).zero_pad(2)}%"
    }
  }
}
