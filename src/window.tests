import ./expand
import ./lookup
import ./model { Hold, Statement }
import ./parser

fn of(plan: Plan, start: Int, end: Int) -> Plan {
  between(plan, Nat.from_u64(u64(start)), Nat.from_u64(u64(end)))
}

fn expect_frames(plan: Plan, expected: [Hold]) {
  expect plan.length() == Nat.from_u64(u64(expected.size))
  for frame, hold in expected {
    state = lookup.state_at(plan, Nat.from_u64(u64(frame))) else panic("frame {frame} is missing")
    expect "{state.pattern} {state.values}" == "{hold.pattern} {[hold.level, hold.heat]}"
  }
}

test "a window plays the model's frames" (statements: List<Statement>, first: u16, size: u16) {
  frames = model.frames(model.holds(statements))
  start = Int(first) % (frames.size + 1)
  end = start + Int(size) % (frames.size - start + 1)
  expect_frames(of(parser.parse(model.source(statements)), start, end), frames[start..end])
}

test "so does a short window at each frame of every nesting" {
  for statements in model.nestings() {
    plan = parser.parse(model.source(statements))
    frames = model.frames(model.holds(statements))
    for start in 0..=frames.size {
      end = min(start + start % 7, frames.size)
      expect_frames(of(plan, start, end), frames[start..end])
    }
  }
}

test "a window is cut from more passes than could ever be unrolled" {
  plan = parser.parse(`setting n 0; repeat 1_000_000_000_000_000_000_000 step n by 7 { rest 3 }`)
  start = Nat.from_u64(10).pow(21)
  var written = List<u8>()
  window = between(plan, start, start.add(Nat.from_u64(6)))
  expand.write_recording(window, line => written.extend(line))
  expect written.utf8_lossy() == """
    pattern,frames,n
    rest,2,2333333333333333333331
    rest,3,2333333333333333333338
    rest,1,2333333333333333333345

    """
}
