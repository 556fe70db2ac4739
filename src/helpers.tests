// Shorthands that several modules' tests share. Unlike model.tests, these call the program's code.
import big { Nat }
import ./expand
import ./lookup
import ./plan { Plan }

pub fn nat(number: Int) -> Nat { Nat.from_u64(u64(number)) }

// Returns all that `expand` prints.
pub fn expanded(plan: Plan) -> Text {
  var written = List<u8>()
  expand.write_recording(plan, line => written.extend(line))
  written.utf8_lossy()
}

// The test fails if the plan has no such frame.
pub fn frame_of(plan: Plan, number: Int) -> lookup.Frame {
  lookup.state_at(plan, nat(number)) else panic("frame {number} is missing")
}
