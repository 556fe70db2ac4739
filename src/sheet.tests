import ./recording

fn recorded(rows: Str) -> Recording {
  recording.parse("pattern,frames,level\n{rows.replace(" ", "\n")}")
}

// Describes how the loop at the start of the sheet steps its one setting.
fn Sheet.step_of(self, period: Int, count: Int) -> Text {
  found = @loop_at(0, period, count) else return "no loop"
  ramp = found.ramps[0] else return "no step"
  "from {ramp.first.value} by {ramp.amount}"
}

fn step_of(rows: Str, period: Int, count: Int) -> Text {
  all = recorded(rows)
  Sheet(all).step_of(period, count)
}

test "a loop's rows either keep a setting or all step it by one amount" {
  expect step_of("a,1,5 b,1,6 a,1,5 b,1,6", 2, 2) == "no step"
  expect step_of("a,1,0 b,1,6 a,1,0 b,1,4 a,1,0 b,1,2", 2, 3) == "from 6 by -2"
  expect step_of("a,1,0 b,1,0 a,1,1 b,1,2 a,1,2 b,1,4", 2, 3) == "no loop"
}

test "rows that differ in any other way aren't a loop, whatever their fingerprints" {
  expect step_of("a,1,1 a,1,2 {each("a,1,4", "b,1,3", "a,2,3")}", 1, 3) == "no loop"
}

test "rows that an outer loop steps don't repeat rows that it leaves alone" {
  all = recorded("a,1,0 a,1,0 a,1,0 a,1,1 a,1,0 a,1,2")
  var sheet = Sheet(all)
  expect sheet.step_of(1, 2) == "no step" and sheet.fingerprints[0] == sheet.fingerprints[1]

  sheet.enter(sheet.loop_at(0, 2, 3) else panic("the second row of each pass steps"))
  expect not sheet.is_relative(0, 0) and sheet.is_relative(1, 0)
  expect sheet.step_of(1, 2) == "no loop"
  expect sheet.fingerprints[0].linear != sheet.fingerprints[1].linear
  expect sheet.fingerprints[0].scrambled != sheet.fingerprints[1].scrambled
}
