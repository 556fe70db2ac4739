import ./lookup
import ./model { Statement }
import ./parser
import ./totals

test "the expansion matches the model" (statements: List<Statement>) {
  var written = List<u8>()
  write_recording(parser.parse(model.source(statements)), line => written.extend(line))
  expect written.utf8_lossy() == model.csv(model.holds(statements))
}

test "the length, the totals and every frame match the model" (statements: List<Statement>) {
  plan = parser.parse(model.source(statements))
  var frame: u64 = 0, expected_totals = Map<Text, Int>()
  for hold in model.holds(statements) {
    for shown in 0..hold.frames {
      state = lookup.state_at(plan, Nat.from_u64(frame)) else panic("frame {frame} is missing")
      expect "{state.pattern} {state.values} {state.frames_shown} {state.frames}"
        == "{hold.pattern} {[hold.level, hold.heat]} {shown} {hold.frames}"
      expected_totals.increment(hold.pattern)
      frame += 1
    }
  }

  expect plan.length() == Nat.from_u64(frame)
  expect lookup.state_at(plan, Nat.from_u64(frame)) is none

  found = totals.frames_by_pattern(plan)
  for pattern in model.Pattern.all {
    expect "{found.get(pattern.name) else Nat.zero()}"
      == "{expected_totals.get(pattern.name) else 0}"
  }
}
