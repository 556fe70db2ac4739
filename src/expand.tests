import ./helpers { expanded, frame_of, nat }
import ./lookup
import ./model { Statement }
import ./parser
import ./totals

test "the expansion matches the model" (statements: List<Statement>) {
  expect expanded(parser.parse(model.source(statements))) == model.csv(model.holds(statements))
}

test "the length, the totals and every frame match the model" (statements: List<Statement>) {
  plan = parser.parse(model.source(statements))
  var frame = 0, expected_totals = Map<Text, Int>()
  for hold in model.holds(statements) {
    for shown in 0..hold.frames {
      found = frame_of(plan, frame)
      expect "{found.pattern} {found.values} {found.frames_shown} {found.frames}"
        == "{hold.pattern} {[hold.level, hold.heat]} {shown} {hold.frames}"
      expected_totals.increment(hold.pattern)
      frame += 1
    }
  }

  expect plan.length() == nat(frame)
  expect lookup.state_at(plan, nat(frame)) is none

  by_pattern = totals.frames_by_pattern(plan)
  for pattern in model.Pattern.all {
    expect "{by_pattern.get(pattern.name) else Nat.zero()}"
      == "{expected_totals.get(pattern.name) else 0}"
  }
}
