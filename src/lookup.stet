// Finds what happens at a frame. It goes down through the blocks that hold the frame, and picks
// each one's pass by dividing, so its work doesn't depend on how many passes there are.
import big { Integer, Nat }
import ./plan { Item, Origin, Plan }

pub data State {
  pattern: Text,
  values: List<Integer>,  // of each of the plan's settings
  frames_shown: Nat,      // by this `show`, before this frame
  frames: Nat,            // of this `show` in all
  passes: List<Pass>,     // that the frame is in, outermost first
}

// `index` counts from 0.
pub data Pass { origin: Origin, index: Nat, count: Nat }

// Returns none if the test has ended by then. The first frame is 0.
pub fn state_at(plan: Plan, frame: Nat) -> State? {
  if frame.compare(plan.length()) >= 0 { return none }

  var block = plan.blocks.size - 1, offset = frame
  var values = plan.initial_values(), passes = List<Pass>()
  loop {
    items = plan.blocks[block].items
    match items[skip_items(plan, items, edit offset, edit values)] {
      :show(pattern, frames) => return State {
        pattern,
        values,
        frames_shown: offset,
        frames,
        passes,
      }
      :change(_) => panic("a change has no frames")
      :repeat(repeat) => {
        division = offset.div_rem(plan.blocks[repeat.body].length)
          else panic("a block that holds a frame isn't empty")
        repeat.advance(edit values, division.quotient)
        passes.push(Pass { origin: repeat.origin, index: division.quotient, count: repeat.count })
        block = repeat.body
        offset = division.remainder
      }
    }
  }
}

// Returns the index of the item that holds the frame at `offset`, and leaves `offset` and `values`
// as they are for that item.
fn skip_items(plan: Plan, items: [Item], edit offset: Nat, edit values: List<Integer>) -> Size {
  for index, item in items {
    offset = offset.checked_sub(plan.length_of(item)) else return index
    if item is :change(change) { change.apply(edit values) }
  }

  panic("the frame is within the block")
}
