import ./helpers { expanded, frame_of, nat }
import ./model { Hold, Statement }
import ./parser

fn of(plan: Plan, start: Int, end: Int) -> Plan { between(plan, nat(start), nat(end)) }

fn expect_frames(plan: Plan, expected: [Hold]) {
  expect plan.length() == nat(expected.size)
  for number, hold in expected {
    frame = frame_of(plan, number)
    expect "{frame.pattern} {frame.values}" == "{hold.pattern} {[hold.level, hold.heat]}"
  }
}

test "a window plays the model's frames" (statements: List<Statement>, first: u16, size: u16) {
  frames = model.frames(model.holds(statements))
  start = Int(first) % (frames.size + 1)
  end = start + Int(size) % (frames.size - start + 1)
  expect_frames(of(parser.parse(model.source(statements)), start, end), frames[start..end])
}

test "a short window at each frame of every nesting plays the model's frames" {
  for statements in model.nestings() {
    plan = parser.parse(model.source(statements))
    frames = model.frames(model.holds(statements))
    for start in 0..=frames.size {
      end = min(start + start % 7, frames.size)
      expect_frames(of(plan, start, end), frames[start..end])
    }
  }
}

test "a window is cut from more passes than could ever be unrolled" {
  plan = parser.parse(`setting n 0; repeat 1_000_000_000_000_000_000_000 step n by 7 { rest 3 }`)
  start = nat(10).pow(21)
  expect expanded(between(plan, start, start.add(nat(6)))) == """
    pattern,frames,n
    rest,2,2333333333333333333331
    rest,3,2333333333333333333338
    rest,1,2333333333333333333345

    """
}
